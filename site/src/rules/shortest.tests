// Compares the planner's sequences with the shortest there are, in a world that's small enough to
// try them all. Each of its dyes holds back one kind of light, so a color has just one recipe.
import colors { Color }
import ./cloth { Cloth }
import ./color { from_hex }
import ./dye { Dye }
import ./plan { Goal }
import ./planner
import ./samples { dip, dyed, on_white }

const dyes: List<Dye> = [
  Dye { name: "Yellow", color: from_hex(0xffff60) },
  Dye { name: "Cyan", color: from_hex(0x80ffff) },
  Dye { name: "Magenta", color: from_hex(0xff80ff) },
]

// A mix has a bit for each dye that it takes a full bath of, and a set has a bit for each mix.
fn has(bits: Int, at: Int) -> Bool { ((bits >> at) & 1) == 1 }

fn color_of(mix: Int) -> Color {
  dyed([0, 1, 2].filter(at => has(mix, at)).map(at => dip(dyes[at])))
}

fn work(baths: Int, boil_outs: Int) -> Int { 2 * baths + 3 * boil_outs }

// The mix that each region has taken, and the set of regions that are waxed.
data State { taken: List<Int>, waxed: Int }

// Tries every series of baths and boil-outs, the least work first. Wax goes on a region when a
// bath would spoil it.
fn least_work(wanted: [Int]) -> Int {
  var seen = Set<State>(), reached = Map<Int, List<State>>(), spent = 0
  reached[0] = [State { taken: List.filled(wanted.size, 0), waxed: 0 }]
  loop {
    for state in reached.swap_remove(spent) else [] {
      if state.taken == wanted and state.waxed == 0 { return spent }
      if not seen.add(state) { continue }
      reached.get_or_insert(spent + work(0, 1), []).push(State { ..state, waxed: 0 })
      for dye_at in 0..dyes.size {
        reached.get_or_insert(spent + work(1, 0), []).push(state.dipped(dye_at, wanted))
      }
    }

    spent += 1
  }
}

fn State.dipped(take self, dye_at: Int, wanted: [Int]) -> State {
  for region, mix in wanted {
    if has(@taken[region], dye_at) or not has(mix, dye_at) { @waxed |= 1 << region }
    if not has(@waxed, region) { @taken[region] |= 1 << dye_at }
  }

  self
}

test "every choice of the eight colors that three dyes make gets the shortest sequence" {
  chosen = each(1..256)
  wanted = [0, 1, 2, 3, 4, 5, 6, 7].filter(mix => has(chosen, mix))
  goal = Goal { targets: wanted.map(color_of), tolerance: :strict }
  found = planner.usual_plan(on_white(goal, dyes))
  expect found.flagged.is_empty()
  expect work(found.bath_count(), found.boil_out_count()) == least_work(wanted)
}
