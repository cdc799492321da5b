// If each color could be met in three baths with a gram to spare, none may be flagged. These jars
// hold just what some half baths take, so one that's used up has nothing to split a bath with.
import colors { Color }
import random
import ./cloth { Cloth, Step }
import ./color { Tolerance }
import ./dye { Dye }
import ./job { Job }
import ./plan { Goal }
import ./planner
import ./ration
import ./rescue
import ./samples { can_reach_within, dip, distinct_dyes, dyed, measured, white }
import ./stock { Supply }

data Case { goal: Goal, dyes: List<Dye>, supply: Supply }

// The targets are mixed with no regard to the jars, and kept if trying every three baths finds a
// way to them. So a region often has to make do with other dyes, and would like more of those.
fn with_a_gram_to_spare(seed: Int) -> Case {
  var rng = random.new(u64(seed))
  dyes = distinct_dyes(List.filled_by(4, _ => u32(rng.below(1_000_000))))
  holds = dyes.map(_ => [0, 105, 105, 210, 210, 315][rng.below(6)])
  tolerance = Tolerance.all[rng.below(3)]
  spared = holds.map(grams => grams - 10)
  var targets = List<Color>()
  for _ in 0..100 {
    baths = List.filled_by(1 + rng.below(3), _ => dip(dyes[rng.below(4)], rng.below(4) + 1))
    alone = Goal { targets: [dyed(baths)], tolerance }
    if targets.size < 8 and can_reach_within(Cloth(white, 1), alone, dyes, spared, 3) {
      targets += alone.targets
    }
  }

  Case { goal: Goal { targets, tolerance }, dyes, supply: measured(dyes, holds) }
}

test "no plan flags a color, if each could be met with a gram to spare" {
  set_time_limit(120s)
  batch = each(0..10)
  for seed in 30 * batch..30 * (batch + 1) {
    Case { goal, dyes, supply } = with_a_gram_to_spare(seed)
    expect (seed, ration.find(goal, Cloth(white, goal.targets.size), dyes, supply).fitted.flagged)
      == (seed, [])
  }
}

// The cloth was planned with plenty, and may have had its first waxing.
test "nor does a revision" {
  set_time_limit(120s)
  batch = each(0..10)
  for seed in 30 * batch..30 * (batch + 1) {
    Case { goal, dyes, supply } = with_a_gram_to_spare(seed)
    steps = planner.find(goal, Cloth(white, goal.targets.size), dyes, supply).steps
    var started = Job.start(goal, white, steps, [], supply.weight) else panic("it was refused")
    if seed % 2 == 0 and steps.first() is some(:wax(_)) { started.finish_step(0) }
    found = rescue.offer(started, [], dyes, supply.stock)
    expect (seed, found.revised.preview.flagged) == (seed, [])
  }
}
