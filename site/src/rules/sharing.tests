import ./amounts { Percent, Weight }
import ./brief { Brief }
import ./dye { Strength }
import ./plan { Goal }
import ./samples { blue, dip, is_workable, measured, white, yellow }
import ./stock { Supply }

const dyes: List<Dye> = [yellow, blue]

fn plan_from(start: Cloth, steps: [cloth.Step]) -> Plan {
  Plan(Goal { targets: start.colors(), tolerance: :close }, start, steps)
}

fn no_baths(supply: Supply) -> Sharing {
  Sharing(plan_from(Cloth(white, 4), []), dyes, dyes.map(one => supply.limit(one)))
}

test "a bath is split for a region that needs only part of it" {
  shared = no_baths(measured(dyes, [210, 0])).with_doses(0, [4, 0]).with_doses(1, [2, 0])
  half = Dip { dye: 0, strength: 2 }
  expect shared.schedule(Cloth(white, 4)).rounds == [[half, half]]
  expect shared.without(1).schedule(Cloth(white, 4)).rounds == [[Dip { dye: 0, strength: 4 }]]
}

// A half bath is 10.5 g, and two quarters are 10.6 g.
test "a split that would take a tenth of a gram too much isn't made" {
  (holds, dose) = each((105, 0), (106, 1))
  shared = no_baths(measured(dyes, [holds, 0])).with_doses(0, [2, 0]).with_doses(1, [1, 3])
  expect (shared.doses_of(0), shared.doses_of(1)) == ([2, 0], [dose, 0])
}

// Putting the third bath after the second, which it could follow, would leave the fourth none.
test "the baths go in as few rounds as they can" {
  baths: List<List<Int>> = [[0, 2, 3], [0, 1, 2], [0, 2], [1]]
  shares = baths.map(bare => Share { dip: Dip { dye: 0, strength: 4 }, regions: Set.of(bare) })
  expect Sharing { limits: [], shares }.schedule(Cloth(white, 4)).rounds.size == 2
}

test "a plan's baths are kept, except those of a jar that's too short" {
  planned = plan_from(Cloth(white, 2), [dip(yellow), :dry, :wax([0]), dip(blue, 2), dip(yellow, 1)])
  supply = measured(dyes, [262, 105])
  shared = Sharing(planned, dyes, dyes.map(one => supply.limit(one)))
  expect (shared.doses_of(0), shared.doses_of(1)) == ([0, 0], [0, 2])
}

test "after any changes, the steps fit the jars, and give each region just its doses" (
  changes: List<(u8, u8, u8)>,
  holds: [u16; 2],
  waxed: [Bool; 4],
) {
  supply = measured(dyes, holds.map(grams => Int(grams % 500)))
  var shared = no_baths(supply)
  for (pick, first, second) in changes.first_items(12) {
    (region, wanted, before) = (Int(pick % 4), [Int(first % 10), Int(second % 10)], copy shared)
    shared = shared.with_doses(region, wanted)
    for other in 0..4 {
      expect other == region or shared.doses_of(other) == before.doses_of(other)
    }

    // However the baths are split, no quarter takes more than 5.3 g. But a region with more
    // quarters than that allows for may have left nothing to split them with.
    for at, dose in shared.doses_of(region) {
      assured = Int(holds[at] % 500) / 53
      has_room = [0, 1, 2, 3].all(other => other == region or shared.doses_of(other)[at] <= assured)
      expect dose <= wanted[at] and (not has_room or dose >= min(wanted[at], assured))
    }
  }

  start = Cloth(white, 4).after(:wax([0, 1, 2, 3].filter(region => waxed[region])))
  goal = Goal { targets: start.colors(), tolerance: :close }
  planned = Brief { goal, start, dyes, supply }.plan_from(shared.schedule(start))
  expect is_workable(start, planned.steps) and supply.stock.fits(planned.steps)
  for region in 0..4 {
    baths = planned.baths_on(region)
    expect dyes.map(one => baths.sum(bath => if bath.dye == one { Int(bath.strength) } else { 0 }))
      == shared.doses_of(region)
  }
}

// `baths` are the three that would give the deepest region its dose if it were alone.
test "with half a gram to spare, a dose can be shared with any smaller ones, at any weight" (
  weight: Weight,
  percent: Percent,
  baths: [Strength?; 3],
  others: [u8; 7],
) {
  var supply = Supply { weight }
  supply.stock.set_percent(yellow, percent)
  strengths = baths.filter_map(bath => bath.map(strength => Int(strength)))
  supply.stock.set_holds(
    yellow,
    strengths.sum(strength => (weight * percent * strength).ceil_div(400)) + 5,
  )

  doses = [strengths.sum()] + others.map(dose => Int(dose) % (strengths.sum() + 1))
  var shared = Sharing(plan_from(Cloth(white, 8), []), [yellow], [supply.limit(yellow)])
  for region, dose in doses {
    expect supply.limit(yellow).can_share(dose)
    shared = shared.with_doses(region, [dose])
  }

  expect List.filled_by(8, region => shared.doses_of(region)[0]) == doses
}
