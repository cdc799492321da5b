// The promise of a gram to spare. If every color of a cloth could be met in three baths, with a
// gram to spare in each jar that it uses, then no plan or revision flags any.
import colors { Color }
import random
import ../sample_designs { example_of, hibiscus }
import ./cloth { Cloth, Step }
import ./color { Tolerance }
import ./dye { Dye }
import ./job { Job }
import ./plan { Goal, Plan }
import ./planner
import ./ration
import ./rescue
import ./sample_jobs { picked_misses, weighed_job }
import ./samples {
  Pick, can_reach_within, dip, distinct_dyes, dyed, measured, mixed, on_white, spread, white,
  within_jars,
}
import ./stock { Supply }

// Whether three baths could give this scrap its target, and leave a gram in their jars.
fn has_a_gram_to_spare(scrap: Cloth, alone: Goal, dyes: [Dye], holds: [Int]) -> Bool {
  can_reach_within(scrap, alone, dyes, holds.map(tenths => tenths - 10), 3)
}

data Case { goal: Goal, dyes: List<Dye>, supply: Supply }

// The targets are mixed with no regard to the jars, and kept if trying every three baths finds a
// way to them. So a region often has to make do with other dyes, and would like more of those. The
// jars hold just what some half baths take, so one that's used up has nothing to split a bath with.
fn with_a_gram_to_spare(seed: Int) -> Case {
  var rng = random.new(u64(seed))
  dyes = distinct_dyes(List.filled_by(4, _ => u32(rng.below(1_000_000))))
  holds = dyes.map(_ => [0, 105, 105, 210, 210, 315][rng.below(6)])
  tolerance = Tolerance.all[rng.below(3)]
  var targets = List<Color>()
  for _ in 0..100 {
    baths = List.filled_by(1 + rng.below(3), _ => dip(dyes[rng.below(4)], rng.below(4) + 1))
    alone = Goal { targets: [dyed(baths)], tolerance }
    if targets.size < 8 and has_a_gram_to_spare(Cloth(white, 1), alone, dyes, holds) {
      targets += alone.targets
    }
  }

  Case { goal: Goal { targets, tolerance }, dyes, supply: measured(dyes, holds) }
}

test "no plan flags a color, if each could be met with a gram to spare" {
  set_time_limit(120s)
  batch = each(0..10)
  for seed in 30 * batch..30 * (batch + 1) {
    Case { goal, dyes, supply } = with_a_gram_to_spare(seed)
    expect (seed, ration.find(on_white(goal, dyes, supply)).fitted.flagged) == (seed, [])
  }
}

// The cloth was planned with plenty, and may have had its first waxing.
test "no revision flags a color, if each could be met with a gram to spare" {
  set_time_limit(120s)
  batch = each(0..10)
  for seed in 30 * batch..30 * (batch + 1) {
    Case { goal, dyes, supply } = with_a_gram_to_spare(seed)
    steps = planner.usual_plan(on_white(goal, dyes, supply)).steps
    var started = Job.start(goal, white, steps, [], supply.weight) else panic("it was refused")
    if seed % 2 == 0 and steps.first() is some(:wax(_)) { started.finish_step(0) }
    found = rescue.offer(started, [], dyes, supply.stock)
    expect (seed, found.revised.preview.flagged) == (seed, [])
  }
}

// Two quarters of Turquoise take 10.6 g and a half 10.5 g, so 21.0 g and 31.5 g can't be split.
test "Hibiscus is met without Indigo, however much more Turquoise there is than it needs" {
  var short = example_of(hibiscus)
  for (at, holds) in [(0, 200), (3, 0), (2, each(160, 209, 210, 211, 315))] {
    short.stock.set_holds(short.shelf.dyes[at], holds)
  }

  expect short.plan().flagged == []
}

// The two tests below ask more than is promised, since they judge each color by itself. A color
// that has less to spare may use up a jar, and so flag one that has more. That's rare, at one plan
// in many thousands, and it happens in none of the inputs that a run of the tests draws. If a new
// input fails, it has found a bug only if all its colors have a gram to spare.
test "in a sample of plans, a color with a gram to spare is met even beside one that has less" (
  mixes: [[Pick?; 3]; 6],
  dye_seeds: [u32; 3],
  jar_seeds: [u16; 3],
  tolerance: Tolerance,
) {
  (dyes, holds) = (distinct_dyes(dye_seeds), jar_seeds.map(spread))
  goal = Goal { targets: mixes.map(mix => mixed(mix, dyes)), tolerance }
  for region in ration.find(on_white(goal, dyes, measured(dyes, holds))).fitted.flagged {
    alone = Goal { ..goal, targets: [goal.targets[region]] }
    expect not has_a_gram_to_spare(Cloth(white, 1), alone, dyes, holds)
  }
}

test "in a sample of shortages, a color with a gram to spare is met even beside one that has less" (
  mixes: [[Pick; 2]; 5],
  dye_seeds: [u32; 3],
  jar_seeds: [u16; 3],
  steps_done: u8,
  miss_pick: u8?,
) {
  (dyes, holds) = (distinct_dyes(dye_seeds), jar_seeds.map(spread))
  targets = mixes.map(mix => mixed(mix.map(pick => some(pick)), dyes))
  current = weighed_job(targets, dyes, steps_done % 12)
  misses = picked_misses(current, miss_pick)
  found = rescue.offer(current, misses, dyes, measured(dyes, holds).stock)
  if within_jars(found.carry_on.preview.steps, dyes, holds) { return }

  past = Plan(current.goal, Cloth(white, 5), found.revised.job.steps[..current.done])
  for region in found.revised.preview.flagged {
    scrap = Cloth(white, 1).after_all(past.baths_on(region).map(bath => Step.dip(bath)))
    alone = Goal { ..current.goal, targets: [targets[region]] }
    expect not has_a_gram_to_spare(scrap, alone, dyes, holds)
  }
}
