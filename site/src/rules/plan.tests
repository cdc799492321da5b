import ./color { from_hex }
import ./samples { blue, dip, hexes, white, yellow }

const goal = Goal { targets: [white, yellow.color, from_hex(0x337a29)], tolerance: :strict }

test "a plan that meets every target flags nothing" {
  steps: List<Step> = [
    :wax([0]),
    dip(yellow),
    :dry,
    :wax([1]),
    dip(blue, 2),
    dip(blue, 2),
    :boil_out,
  ]
  plan = Plan(goal, Cloth(white, 3), steps)
  expect plan.flagged.is_empty()
  expect (plan.bath_count(), plan.waxing_count(), plan.boil_out_count()) == (3, 2, 1)
  expect hexes(plan.stages()[0]) == ["#ffffff", "#ffffff", "#ffffff"]
  expect hexes(plan.stages()[1]) == ["#ffffff", "#ffcc33", "#ffcc33"]
}

test "a target is flagged if these baths miss it, even though others could reach it" {
  expect Plan(goal, Cloth(white, 3), [dip(yellow)]).flagged == [0, 2]
}

// The first gray is 3.1 in lightness below white, and the second is 2.8.
test "the tolerance decides what's near enough" {
  grays: List<Color> = [from_hex(0xf6f6f6), from_hex(0xf7f7f7)]
  expect Plan(Goal { targets: grays, tolerance: :strict }, Cloth(white, 2), []).flagged == [0]
  expect Plan(Goal { targets: grays, tolerance: :close }, Cloth(white, 2), []).flagged.is_empty()
}

test "the waxings that are counted are those that put wax on" (picks: List<Bool>) {
  var steps = List<Step>()
  for is_missed in picks.first_items(8) {
    steps += [Step.wax(if is_missed { [] } else { [0, 2] }), :boil_out, :dry]
  }

  plan = Plan(goal, Cloth(white, 3), steps)
  expect plan.waxing_count() == plan.stages().count(stage => stage.has_wax())
}
