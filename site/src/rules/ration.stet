// The page's way in to the search. `find` plans a design, and `revisions` a half-finished cloth.
//
// The planner makes the usual plan, as if there were plenty of every dye. This follows it as it
// takes up each dye, and beside the usual plan it holds one that fits the jars. They're the same
// for as long as the dye lasts. Once it doesn't, refit proposes others, and this chooses among
// them.
import ./brief { Brief, calls_only_for }
import ./plan { Plan }
import ./planner { can_keep }
import ./ranking { is_no_worse }
import ./recipe { Reach }
import ./refit
import ./stock { Stock }

pub data Plans { usual: Plan, fitted: Plan }

// A `kept` plan is a motif's kept sequence, which the search starts from.
pub fn find(brief: Brief, kept: Plan? = none) -> Plans {
  proved require can_keep(kept, brief)
  claim is_rationed(result, brief, kept)
  claim if planner.usual_plan(brief, kept) returns usual { result.usual == usual }

  found = ration_dyes(brief, kept)
  Plans { usual: found.usual.best, fitted: found.fitted }
}

// What's promised of the two plans, after each dye and so at the end.
spec fn is_rationed(plans: Plans, brief: Brief, kept: Plan?) -> Bool {
  Plans { usual, fitted } = plans
  stock = brief.supply.stock
  brief.is_answered_by(usual)
    and brief.is_answered_by(fitted)
    and stock.can_supply(fitted.steps)
    and (if stock.is_blank() { fitted == usual })
    and (usual == kept or calls_only_for(usual.steps, brief.dyes))
    and (fitted == kept or calls_only_for(fitted.steps, brief.dyes))
    // While a kept plan fits the jars, no target that it meets is missed.
    and if kept is some(one) and stock.can_supply(one.steps) {
      every region in fitted.flagged { one.flagged.has(region) }
    }
}

// New plans for a cloth that already has some. That's the usual one if it fits, and otherwise it
// and the known ones as they can be made to fit.
pub fn revisions(brief: Brief, known: [Plan]) -> List<Plan> {
  claim not result.is_empty()
  claim every one in result {
    brief.is_answered_by(one) and brief.supply.stock.can_supply(one.steps)
  }

  stock = brief.supply.stock
  usual = planner.usual_revision(brief, known)
  if stock.fits(usual.steps) { return [usual] }

  var reach = brief.reach_without_dyes()
  refit.extend_reach(edit reach, brief)
  fitting = refit.proposals(brief, reach, [usual] + known).filter(one => stock.fits(one.steps))
  if fitting.is_empty() { [brief.plan_without_baths()] } else { fitting }
}

pub proof fn another_dye_does_no_harm(brief: Brief, kept: Plan?) {
  require brief.dyes.size > 0 and can_keep(kept, brief)
  claim if find(brief.without_last_dye(), kept) returns before {
    if find(brief, kept) returns after {
      is_no_worse(after.fitted, before.fitted)
        // That promise is the only reason to pass over a usual plan that fits.
        and if brief.supply.stock.can_supply(after.usual.steps)
            and is_no_worse(after.usual, before.fitted) {
              after.fitted == after.usual
            }
    }
  }

  // The whole search is the search without the last dye, and then one more turn.
  prove if ration_dyes(brief.without_last_dye(), kept) returns before {
    if ration_dyes(brief, kept) returns after { identical(after, ration_last_dye(before, brief)) }
  }
}

// How far the rationing has come. Its reach goes by the jars. It's extended only once one is short,
// so plenty costs no more time.
data Rationing { usual: planner.Search, reach: Reach, fitted: Plan }

fn ration_dyes(brief: Brief, kept: Plan?) -> Rationing {
  proved require can_keep(kept, brief)
  claim is_rationed(Plans { usual: result.usual.best, fitted: result.fitted }, brief, kept)
  claim if planner.search(brief, kept) returns usual { identical(result.usual, usual) }

  if brief.dyes.is_empty() {
    usual = planner.search(brief, kept)
    fits = brief.supply.stock.fits(usual.best.steps)
    fitted = if fits { usual.best } else { brief.plan_without_baths() }
    return Rationing { reach: usual.reach, fitted, usual }
  }

  ration_last_dye(ration_dyes(brief.without_last_dye(), kept), brief)
}

fn ration_last_dye(take earlier: Rationing, brief: Brief) -> Rationing {
  proved require brief.is_answered_by(earlier.usual.best) and brief.is_answered_by(earlier.fitted)
  claim if planner.with_last_dye((old earlier).usual, brief) returns usual {
    identical(result.usual, usual)
  }

  spec so_far = (old earlier).fitted
  claim is_no_worse(result.fitted, so_far)
  claim if brief.supply.stock.can_supply(result.usual.best.steps)
      and is_no_worse(result.usual.best, so_far) {
    result.fitted == result.usual.best
  }

  Rationing { usual: before, reach: reached, fitted } = take earlier
  stock = brief.supply.stock
  usual = planner.with_last_dye(before, brief)
  if stock.fits(usual.best.steps) and ranking.does_no_harm(usual.best, fitted) {
    return Rationing { reach: reached, fitted: usual.best, usual }
  }

  var reach = reached
  refit.extend_reach(edit reach, brief)
  options = refit.proposals(brief, reach, [usual.best, fitted])
  Rationing { usual, reach, fitted: best_that_fits(options, fitted, stock) }
}

// The refitting only proposes plans, so no mistake in it can overdraw a jar or lose a color.
fn best_that_fits(options: [Plan], so_far: Plan, stock: Stock) -> Plan {
  proved require every one in options { one.goal == so_far.goal }
  claim result == so_far or (options.has(result) and stock.can_supply(result.steps))
  claim is_no_worse(result, so_far)

  for one in options.sorted_by(ranking.rank) {
    if stock.fits(one.steps) and ranking.improves(one, so_far) { return one }
  }

  so_far
}
