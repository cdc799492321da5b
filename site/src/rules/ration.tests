import colors { Color }
import ./amounts
import ./cloth { Cloth, Step }
import ./color { Tolerance, from_hex }
import ./dye { Dye }
import ./plan { Goal }
import ./samples {
  Pick, blue, can_reach_within, dip, distinct_dyes, dyed, green, is_workable, measured, mixed,
  on_white, spread, white, within_jars, yellow,
}
import ./stock { Supply }

fn plans_for(targets: [Color], dyes: [Dye], holds: [Int], tolerance: Tolerance = :strict) -> Plans {
  find(on_white(Goal { targets, tolerance }, dyes, measured(dyes, holds)))
}

test "a short jar gives a weaker bath, and an empty one gives none" {
  (holds, strengths): (Int, List<Int>) = each((210, [4]), (209, [3]), (53, [1]), (52, []), (0, []))
  found = plans_for([blue.color], [blue], [holds])
  expect found.fitted.baths_on(0).map(bath => Int(bath.strength)) == strengths
  expect found.fitted.flagged.is_empty() == (holds == 210) and found.usual.flagged.is_empty()
}

test "another dye makes up for one that has run out" {
  ready_mixed = Dye { name: "Green", color: green }
  found = plans_for([green], [ready_mixed, yellow, blue], [0])
  expect found.usual.bath_count() == 1
  expect found.fitted.bath_count() == 2 and found.fitted.flagged.is_empty()
}

test "a bath that the usual plan repeats to save a boil-out is shared when its jar is short" {
  red = Dye { name: "Red", color: from_hex(0xff6060) }
  dyes = [yellow, blue, red]
  mixes: List<List<Step>> = [
    [dip(yellow)],
    [dip(blue)],
    [dip(yellow), dip(red)],
    [dip(blue), dip(red)],
    [],
  ]
  found = plans_for(mixes.map(mix => dyed(mix)), dyes, [210, 210, 210])
  expect (found.usual.bath_count(), found.usual.boil_out_count()) == (4, 2)
  expect (found.fitted.bath_count(), found.fitted.boil_out_count()) == (3, 3)
  expect found.fitted.flagged.is_empty()
}

test "with blank jars, the plan is the planner's own, whatever the weight" (
  mixes: [[Pick?; 3]; 5],
  dye_seeds: [u32; 4],
  weight: amounts.Weight,
) {
  dyes = distinct_dyes(dye_seeds)
  goal = Goal { targets: mixes.map(mix => mixed(mix, dyes)), tolerance: :close }
  steps = find(on_white(goal, dyes[..3], Supply { weight })).fitted.steps
  expect steps.map(step => if step is :dip(bath) { dip(bath.dye, bath.strength) } else { step })
    == planner.usual_plan(on_white(goal, dyes[..3])).steps
}

test "a plan fits the jars, and can be followed" (
  mixes: [[Pick?; 3]; 6],
  dye_seeds: [u32; 3],
  jar_seeds: [u16; 3],
  tolerance: Tolerance,
) {
  (dyes, holds) = (distinct_dyes(dye_seeds), jar_seeds.map(spread))
  targets = mixes.map(mix => mixed(mix, dyes))
  found = plans_for(targets, dyes, holds, tolerance).fitted
  expect is_workable(found.start, found.steps) and within_jars(found.steps, dyes, holds)
}

test "a lone color is met with none to spare" (
  mix: [Pick?; 3],
  dye_seeds: [u32; 3],
  quarters: [u8; 3],
) {
  (dyes, holds) = (distinct_dyes(dye_seeds), quarters.map(dose => (Int(dose % 9) * 105 + 1) / 2))
  goal = Goal { targets: [mixed(mix, dyes)], tolerance: :strict }
  expect plans_for(goal.targets, dyes, holds).fitted.flagged.is_empty()
    == can_reach_within(Cloth(white, 1), goal, dyes, holds, 3)
}

// The slow way, which tries every series of baths that the jar allows. `sums` has each dose that a
// region could take from those so far.
fn can_give(doses: [Int], sums: Set<Int>, holds: Int) -> Bool {
  if holds < 0 { return false }
  if doses.all(dose => sums.has(dose)) { return true }
  [(1, 53), (2, 105), (3, 158), (4, 210)].any(((strength, takes)) => {
    can_give(doses, sums.union(Set.of(sums.map(sum => sum + strength))), holds - takes)
  })
}

test "shades of one dye are all met if any baths that fit the jar would do it, to the last tenth" {
  chosen = each(1..64)
  doses = [1, 2, 3, 4, 5, 6].filter(dose => ((chosen >> (dose - 1)) & 1) == 1)
  targets = doses.map(dose => dyed(List.filled(dose, dip(blue, 1))))
  least = (doses[doses.size - 1] * 105) / 2
  for holds in least - 1..=least + 3 {
    expect plans_for(targets, [blue], [holds]).fitted.flagged.is_empty()
      == can_give(doses, Set.of([0]), holds)
  }
}

test "another dye does no harm whatever its jar holds, and a usual plan that does none is kept" (
  mixes: [[Pick?; 3]; 5],
  dye_seeds: [u32; 4],
  jar_seeds: [u16; 4],
) {
  (dyes, holds) = (distinct_dyes(dye_seeds), jar_seeds.map(seed => 2 * spread(seed)))
  targets = mixes.map(mix => mixed(mix, dyes))
  (before, after) =
    (plans_for(targets, dyes[..3], holds[..3]).fitted, plans_for(targets, dyes, holds))
  expect is_harmless(after.fitted, before)
  if within_jars(after.usual.steps, dyes, holds) and is_harmless(after.usual, before) {
    expect after.fitted == after.usual
  }
}

fn is_harmless(after: Plan, before: Plan) -> Bool {
  extra_work = 2 * (after.bath_count() - before.bath_count())
    + 3 * (after.boil_out_count() - before.boil_out_count())
  after.flagged.all(region => before.flagged.has(region))
    and (extra_work <= 0 or [0, 1, 2, 3, 4].any(at => after.gap_at(at) < before.gap_at(at)))
}
