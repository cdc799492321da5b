// Finds a short sequence. It's a beam search, which places one region at a time and keeps the
// cheapest schedules so far. A region can always have a new round to itself, so narrowing the
// search may make a sequence longer, but never puts a target out of reach.
//
// More dyes can crowd a good schedule out of the beam. So the search takes up the dyes one at a
// time, and holds on to the plan that it has until a dye improves on it. If the motif has a
// `kept` sequence, that's the plan that it begins with.
//
// The supply only weighs out the baths here, and has no say in which they are.
import ./beam { Beam, Draft }
import ./brief { Brief, calls_only_for }
import ./dye { Dye, Shade }
import ./needs { Need }
import ./plan { Plan }
import ./ranking { bath_cost, is_no_worse, work }
import ./recipe { Candidate, Reach }
import ./schedule { Schedule }

const beam_width = 30

// The page never calls this. It's what the claims and the tests mean by the usual plan, and
// `ration.find`, which the page does call, is proved to give the same one.
pub fn usual_plan(brief: Brief, kept: Plan? = none) -> Plan {
  proved require can_keep(kept, brief)
  claim brief.is_answered_by(result)

  search(brief, kept).best
}

pub spec fn can_keep(kept: Plan?, brief: Brief) -> Bool {
  if kept is some(one) { brief.is_answered_by(one) }
}

// Plans afresh for a cloth that already has plans. If that would lose a target that one of them
// meets, it plans again, and lets that region have the baths that it had.
pub fn usual_revision(brief: Brief, known: [Plan]) -> Plan {
  claim brief.is_answered_by(result)

  found = search(brief, none)
  if known.all(one => found.best.flagged.all(region => one.flagged.has(region))) {
    return found.best
  }

  cheapest_plan(brief, found.reach, [found.best] + known)
}

pub proof fn another_dye_does_no_harm(brief: Brief, kept: Plan?) {
  require brief.dyes.size > 0 and can_keep(kept, brief)
  claim if usual_plan(brief.without_last_dye(), kept) returns before {
    if usual_plan(brief, kept) returns after { is_no_worse(after, before) }
  }
}

// What the dyes so far can reach, and the best plan that they have given.
pub data Search { reach: Reach, best: Plan }

pub fn search(brief: Brief, kept: Plan?) -> Search {
  proved require can_keep(kept, brief)
  claim brief.is_answered_by(result.best)
  claim result.best == kept or calls_only_for(result.best.steps, brief.dyes)
  claim if brief.dyes.is_empty() and kept is some(one) { result.best == one }

  if brief.dyes.is_empty() {
    return Search {
      reach: brief.reach_without_dyes(),
      best: (copy kept) else brief.plan_without_baths(),
    }
  }

  with_last_dye(search(brief.without_last_dye(), kept), brief)
}

pub fn with_last_dye(take earlier: Search, brief: Brief) -> Search {
  proved require brief.is_answered_by(earlier.best)
  spec before = (old earlier).best
  claim brief.is_answered_by(result.best) and is_no_worse(result.best, before)
  claim result.best == before or calls_only_for(result.best.steps, brief.dyes)

  earlier.reach.add(brief.dyes[brief.dyes.size - 1])
  next = cheapest_plan(brief, earlier.reach, [earlier.best])
  if ranking.improves(next, earlier.best) { earlier.best = next }
  earlier
}

fn cheapest_plan(brief: Brief, reach: Reach, known: [Plan]) -> Plan {
  brief.plan_from(cheapest_schedule(needs.of_regions(brief, reach, known), brief.dyes))
}

fn cheapest_schedule(all_needs: [Need], dyes: [Dye]) -> Schedule {
  quarters = dyes.map(recipe.quarter_of)
  var drafts: List<Draft> = [Draft { schedule: Schedule {}, gap: 0, cost: work(0, 1) }]
  for at, need in all_needs {
    // Nothing is built on the last region's drafts, so only the best of them is wanted.
    width = if at + 1 < all_needs.size { beam_width } else { 1 }
    drafts = place(need, drafts, quarters, width)
  }

  drafts[0].schedule
}

// Returns the cheapest drafts that include this region, the best of them first.
fn place(need: Need, drafts: [Draft], quarters: [Shade], width: Size) -> List<Draft> {
  var cheapest = Beam(width)
  for draft in drafts {
    if not cheapest.would_keep(draft.cost) { break }
    for candidate in needs.free_rides(need, draft.schedule, quarters) {
      if cheapest.would_keep(draft.cost + candidate.gap) {
        extend(draft, need, candidate, edit cheapest)
      }
    }

    on_offer = draft.schedule.doses(quarters.size)
    for candidate in need.candidates {
      least_added = candidate.gap + recipe.baths_beyond(candidate.doses, on_offer) * bath_cost
      if cheapest.would_keep(draft.cost + least_added) {
        extend(draft, need, candidate, edit cheapest)
      }
    }
  }

  cheapest.drafts
}

// Offers the beam every way to give a region these doses, starting from this draft.
fn extend(draft: Draft, need: Need, candidate: Candidate, edit cheapest: Beam) {
  so_far = draft.schedule
  (gap, is_waxed) = (draft.gap + candidate.gap, need.patch.is_waxed)
  for route in so_far.routes(candidate.doses, is_waxed) {
    baths = so_far.bath_count() + recipe.baths_for(route.lacking)
    if not cheapest.would_keep(gap + work(baths, so_far.rounds.size)) { continue }

    // A complete route adds no baths, so any round will do.
    open: List<Int> = if route.is_complete() { [0] } else { so_far.open_rounds(route, is_waxed) }
    for round in open {
      total = gap + work(baths, max(so_far.rounds.size, round + 1))
      if not cheapest.would_keep(total) { continue }
      for next in take so_far.placements(need.region, route, round) {
        cheapest.add(Draft { schedule: next, gap, cost: total })
      }
    }
  }
}
