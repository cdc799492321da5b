// Dyes whose mixes are easy to work out by hand, for the tests of the rules to share.
import colors { Color }
import ./brief { Brief }
import ./cloth { Cloth, Step }
import ./color { from_hex, to_hex }
import ./dye { Bath, Dye, Strength }
import ./plan { Goal }
import ./stock { Stock, Supply }

pub const white = from_hex(0xffffff)
pub const green = from_hex(0x337a29)  // This is the yellow times the blue.
pub const yellow = Dye { name: "Yellow", color: from_hex(0xffcc33) }
pub const blue = Dye { name: "Blue", color: from_hex(0x3399cc) }

pub fn dip(chosen: Dye, strength: Strength = 4) -> Step { :dip(Bath { dye: chosen, strength }) }

// The color that these baths give a white scrap.
pub fn dyed(baths: [Step]) -> Color { Cloth(white, 1).after_all(baths).color_of(0) }

// A generated bath, whose number picks one of the dyes.
pub type Pick = (u8, Strength)

// A pick that's none is left out, so that the number of baths varies.
pub fn dips(picks: [Pick?], dyes: [Dye]) -> List<Step> {
  picks.filter_map(pick => pick.map(((at, strength)) => dip(dyes[Int(at) % dyes.size], strength)))
}

// A target that these dyes can make.
pub fn mixed(picks: [Pick?], dyes: [Dye]) -> Color { dyed(dips(picks, dyes)) }

// Generated numbers lean toward zero, so this spreads them from an empty jar to two full baths.
pub fn spread(seed: u16) -> Int { Int(seed) * 97 % 421 }

// Jars that hold these tenths of a gram, for a cloth whose full bath takes 21.0 g.
pub fn measured(dyes: [Dye], holds: [Int]) -> Supply {
  var stock = Stock {}
  for at, tenths in holds { stock.set_holds(dyes[at], tenths) }
  Supply { weight: 700, stock }
}

// With no weight, baths get no amounts, and so the jars don't matter.
pub const unweighed = Supply {}

pub fn on_white(goal: Goal, dyes: [Dye], supply: Supply = unweighed) -> Brief {
  Brief { goal, start: Cloth(white, goal.targets.size), dyes, supply }
}

pub fn hexes(dyed: Cloth) -> List<Text> { dyed.colors().map(to_hex) }

// Whether steps can be followed to a finished cloth. Only drying is done to a wet one, no step is
// idle, and it ends dry and clean.
pub fn is_workable(start: Cloth, steps: [Step]) -> Bool {
  var now = copy start
  for step in steps {
    is_useful = match step {
      :wax(regions) =>
        not regions.is_empty() and regions.all(region => not now.patches[region].is_waxed)
      :dip(_) => now.patches.any(patch => not patch.is_waxed)
      :boil_out => now.has_wax()
      :dry => true
    }

    if not is_useful or now.is_wet != (step is :dry) { return false }
    now = now.after(step)
  }

  not now.is_wet and not now.has_wax()
}

// The slow way to find what dyes can reach, by dipping a scrap in every series of baths.
pub fn can_reach(scrap: Cloth, goal: Goal, dyes: [Dye], baths_left: Int) -> Bool {
  if goal.is_met_at(scrap, 0) { return true }
  if baths_left == 0 { return false }
  for next in dyes {
    for strength in 1..=4 {
      if can_reach(scrap.after(dip(next, strength)), goal, dyes, baths_left - 1) { return true }
    }
  }

  false
}

// Generated numbers lean toward zero, which is black, so this spreads them over all colors.
pub fn scattered(seed: u32) -> Color { from_hex(((seed +% 1) *% 2_654_435_761) >> 8) }

pub fn scattered_dye(seed: u32) -> Dye { Dye { name: "Dye {seed}", color: scattered(seed) } }

// Each has a name of its own, and so a jar of its own.
pub fn distinct_dyes(seeds: [u32]) -> List<Dye> {
  List.filled_by(seeds.size, at => Dye { name: "Dye {at}", color: scattered(seeds[at] +% u32(at)) })
}

// What each strength takes at 3% of 700 g, worked out by hand.
const takes: List<Int> = [0, 53, 105, 158, 210]

pub fn within_jars(steps: [Step], dyes: [Dye], holds: [Int]) -> Bool {
  var left = holds.list()
  for step in steps {
    if step is :dip(bath) and dyes.find(bath.dye) is some(at) { left[at] -= takes[bath.strength] }
  }

  left.all(grams => grams >= 0)
}

// As `can_reach`, but each bath has to come out of its jar.
pub fn can_reach_within(
  scrap: Cloth,
  goal: Goal,
  dyes: [Dye],
  holds: [Int],
  baths_left: Int,
) -> Bool {
  if goal.is_met_at(scrap, 0) { return true }
  if baths_left == 0 { return false }
  for at, next in dyes {
    for strength in 1..=4 {
      var left = holds.list()
      left[at] -= takes[strength]
      dipped = scrap.after(dip(next, strength))
      if left[at] >= 0 and can_reach_within(dipped, goal, dyes, left, baths_left - 1) {
        return true
      }
    }
  }

  false
}
