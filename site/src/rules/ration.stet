// Plans with the dye that's in the jars. It follows the planner as that takes up each dye, and
// beside the usual plan it keeps one that fits. They're the same for as long as the dye lasts.
import ./cloth { Cloth }
import ./dye { Dye }
import ./plan { Goal, Plan }
import ./planner { calls_only_for, can_keep }
import ./ranking
import ./recipe { Reach }
import ./refit
import ./stock { Stock, Supply }

// The usual plan is the one that plenty of every dye would give.
pub data Plans { usual: Plan, fitted: Plan }

pub fn find(goal: Goal, start: Cloth, dyes: [Dye], supply: Supply, kept: Plan? = none) -> Plans {
  proved require can_keep(kept, goal, start, supply)
  claim result.fitted.goal == goal and result.fitted.start == start
  claim start.is_finished_by(result.fitted.steps)
  claim supply.stock.can_supply(result.fitted.steps) and supply.weighs(result.fitted.steps)
  claim if planner.find(goal, start, dyes, supply, kept) returns usual { result.usual == usual }
  claim if supply.stock.is_blank() { result.fitted == result.usual }
  claim result.fitted == kept or calls_only_for(result.fitted.steps, dyes)
  claim holds_on_to(kept, result.fitted, supply.stock)

  found = search(goal, start, dyes, supply, kept)
  Plans { usual: found.usual.best, fitted: found.fitted }
}

// While a kept plan fits the jars, no target that it meets is missed.
pub spec fn holds_on_to(kept: Plan?, fitted: Plan, stock: Stock) -> Bool {
  if kept is some(one) and stock.can_supply(one.steps) {
    every region in fitted.flagged { one.flagged.has(region) }
  }
}

// New plans for a cloth that already has some. That's the usual one if it fits, and otherwise it
// and the known ones as they can be made to fit.
pub fn find_keeping(
  goal: Goal,
  start: Cloth,
  dyes: [Dye],
  supply: Supply,
  known: [Plan],
) -> List<Plan> {
  claim not result.is_empty()
  claim every one in result {
    one.goal == goal
      and one.start == start
      and start.is_finished_by(one.steps)
      and supply.stock.can_supply(one.steps)
      and supply.weighs(one.steps)
  }

  usual = planner.find_keeping(goal, start, dyes, supply, known)
  if supply.stock.fits(usual.steps) { return [usual] }

  undyed = planner.without_dyes(goal, start)
  var reach = copy undyed.reach
  refit.extend_reach(edit reach, dyes, supply)
  fitting = refit.each_of([usual] + known, goal, start, reach, dyes, supply)
    .filter(one => supply.stock.fits(one.steps))
  if fitting.is_empty() { [undyed.best] } else { fitting }
}

// A new dye goes at the end of the shelf.
pub proof fn another_dye_does_no_harm(
  goal: Goal,
  start: Cloth,
  dyes: [Dye],
  supply: Supply,
  kept: Plan?,
) {
  require dyes.size > 0 and can_keep(kept, goal, start, supply)
  claim if find(goal, start, dyes[..dyes.size - 1], supply, kept) returns before {
    if find(goal, start, dyes, supply, kept) returns after {
      ranking.is_no_worse(after.fitted, before.fitted)
        // That promise is the only reason to pass over a usual plan that fits.
        and if supply.stock.can_supply(after.usual.steps)
            and ranking.is_no_worse(after.usual, before.fitted) {
              after.fitted == after.usual
            }
    }
  }
}

// This reach goes by the jars. It's extended only once one is short, so plenty costs no more time.
data Search { usual: planner.Search, reach: Reach, fitted: Plan }

fn search(goal: Goal, start: Cloth, dyes: [Dye], supply: Supply, kept: Plan?) -> Search {
  proved require can_keep(kept, goal, start, supply)
  claim result.usual.best.goal == goal and result.usual.best.start == start
  claim result.fitted.goal == goal and result.fitted.start == start
  claim start.is_finished_by(result.usual.best.steps) and start.is_finished_by(result.fitted.steps)
  claim supply.stock.can_supply(result.fitted.steps)
  claim supply.weighs(result.usual.best.steps) and supply.weighs(result.fitted.steps)
  claim if planner.search(goal, start, dyes, supply, kept) returns usual {
    identical(result.usual, usual)
  }

  claim if supply.stock.is_blank() { result.fitted == result.usual.best }
  claim result.usual.best == kept or calls_only_for(result.usual.best.steps, dyes)
  claim result.fitted == kept or calls_only_for(result.fitted.steps, dyes)
  claim holds_on_to(kept, result.fitted, supply.stock)

  if dyes.is_empty() {
    usual = planner.search(goal, start, dyes, supply, kept)
    fitted = if supply.stock.fits(usual.best.steps) {
      usual.best
    } else {
      planner.without_dyes(goal, start).best
    }

    return Search { reach: usual.reach, fitted, usual }
  }

  with_last_dye(search(goal, start, dyes[..dyes.size - 1], supply, kept), dyes, supply)
}

fn with_last_dye(take earlier: Search, dyes: [Dye], supply: Supply) -> Search {
  proved require earlier.usual.best.goal == earlier.fitted.goal

  Search { usual: before, reach: reached, fitted } = take earlier
  usual = planner.with_last_dye(before, dyes, supply)
  if supply.stock.fits(usual.best.steps) and ranking.does_no_harm(usual.best, fitted) {
    return Search { reach: reached, fitted: usual.best, usual }
  }

  var reach = reached
  refit.extend_reach(edit reach, dyes, supply)
  options = refit.each_of([usual.best, fitted], fitted.goal, fitted.start, reach, dyes, supply)
  Search { usual, reach, fitted: best_that_fits(options, fitted, supply.stock) }
}

// The refitting only proposes plans, so no mistake in it can overdraw a jar or lose a color.
fn best_that_fits(options: [Plan], so_far: Plan, stock: Stock) -> Plan {
  proved require every one in options { one.goal == so_far.goal }
  claim result == so_far or (options.has(result) and stock.can_supply(result.steps))
  claim ranking.is_no_worse(result, so_far)

  for one in options.sorted_by(ranking.rank) {
    if stock.fits(one.steps) and ranking.improves(one, so_far) { return one }
  }

  so_far
}
