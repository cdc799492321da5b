// Finds a short sequence. It's a beam search, which places one region at a time and keeps the
// cheapest schedules so far. A region can always have a new round to itself, so narrowing the
// search may make a sequence longer, but never puts a target out of reach.
//
// More dyes can crowd a good schedule out of the beam. So the search takes up the dyes one at a
// time, and holds on to the plan that it has until a dye improves on it.
import ./beam { Beam, Draft }
import ./cloth { Cloth, Patch, Step }
import ./color { Lab }
import ./dye { Dye, Shade }
import ./needs { Need }
import ./plan { Goal, Plan }
import ./ranking
import ./recipe { Candidate, Reach, Recipe, unnoticed_gap }
import ./schedule { Schedule }
import ./sequence
import ./stock { Supply }

const beam_width = 30

// Plans from any state of the cloth, which may already be dyed, waxed or wet. The supply only
// weighs out the baths, and has no say in which they are. If there's a `kept` plan, the search
// holds on to that one until it has a better.
pub fn find(
  goal: Goal,
  start: Cloth,
  dyes: [Dye],
  supply: Supply = Supply {},
  kept: Plan? = none,
) -> Plan {
  proved require can_keep(kept, goal, start, supply)
  claim result.goal == goal and result.start == start
  claim start.is_finished_by(result.steps)

  search(goal, start, dyes, supply, kept).best
}

pub spec fn can_keep(kept: Plan?, goal: Goal, start: Cloth, supply: Supply) -> Bool {
  if kept is some(one) {
    one.goal == goal
      and one.start == start
      and start.is_finished_by(one.steps)
      and supply.weighs(one.steps)
  }
}

// Plans afresh for a cloth that already has plans. If that would lose a target that one of them
// meets, it plans again, and lets that region keep its baths.
pub fn find_keeping(goal: Goal, start: Cloth, dyes: [Dye], supply: Supply, known: [Plan]) -> Plan {
  claim result.goal == goal and result.start == start
  claim start.is_finished_by(result.steps) and supply.weighs(result.steps)

  found = search(goal, start, dyes, supply, none)
  if known.all(one => found.best.flagged.all(region => one.flagged.has(region))) {
    return found.best
  }

  chosen =
    cheapest_schedule(needs.of_regions(goal, start, found.reach, dyes, [found.best] + known), dyes)
  Plan(goal, start, steps_for(chosen, start, dyes, supply))
}

// A new dye goes at the end of the shelf.
pub proof fn another_dye_does_no_harm(
  goal: Goal,
  start: Cloth,
  dyes: [Dye],
  supply: Supply,
  kept: Plan?,
) {
  require dyes.size > 0 and can_keep(kept, goal, start, supply)
  claim if find(goal, start, dyes[..dyes.size - 1], supply, kept) returns before {
    if find(goal, start, dyes, supply, kept) returns after { ranking.is_no_worse(after, before) }
  }
}

pub data Search { reach: Reach, best: Plan }

pub fn search(goal: Goal, start: Cloth, dyes: [Dye], supply: Supply, kept: Plan?) -> Search {
  proved require can_keep(kept, goal, start, supply)
  claim result.best.goal == goal and result.best.start == start
  claim start.is_finished_by(result.best.steps) and supply.weighs(result.best.steps)
  claim result.best == kept or calls_only_for(result.best.steps, dyes)
  claim if dyes.is_empty() and kept is some(one) { result.best == one }

  if dyes.is_empty() {
    undyed = without_dyes(goal, start)
    return Search { reach: undyed.reach, best: (copy kept) else undyed.best }
  }

  with_last_dye(search(goal, start, dyes[..dyes.size - 1], supply, kept), dyes, supply)
}

pub spec fn calls_only_for(steps: [Step], dyes: [Dye]) -> Bool {
  every step in steps {
    if step is :dip(bath) { dyes.has(bath.dye) }
  }
}

pub fn without_dyes(goal: Goal, start: Cloth) -> Search {
  claim result.best.goal == goal and result.best.start == start
  claim start.is_finished_by(result.best.steps)
  claim every step in result.best.steps { step is not :dip(_) }

  regions = List.filled_by(start.patches.size, at => (start.patches[at].shade, goal.targets[at]))
  Search {
    reach: Reach(regions, goal.tolerance),
    best: Plan(goal, start, sequence.tidy(start, [])),
  }
}

pub fn with_last_dye(take earlier: Search, dyes: [Dye], supply: Supply) -> Search {
  spec before = (old earlier).best
  claim result.best.goal == before.goal and result.best.start == before.start
  claim result.best == before
    or (before.start.is_finished_by(result.best.steps) and supply.weighs(result.best.steps))
  claim result.best == before or calls_only_for(result.best.steps, dyes)
  claim ranking.is_no_worse(result.best, before)

  earlier.reach.add(dyes[dyes.size - 1])
  (goal, start) = (earlier.best.goal, earlier.best.start)
  chosen =
    cheapest_schedule(needs.of_regions(goal, start, earlier.reach, dyes, [earlier.best]), dyes)
  next = Plan(goal, start, steps_for(chosen, start, dyes, supply))
  if ranking.improves(next, earlier.best) { earlier.best = next }
  earlier
}

fn cheapest_schedule(all_needs: [Need], dyes: [Dye]) -> Schedule {
  quarters = dyes.map(recipe.quarter_of)
  var drafts: List<Draft> = [Draft { schedule: Schedule {}, gap: 0, cost: ranking.work(0, 1) }]
  for at, need in all_needs {
    // Nothing is built on the last region's drafts, so only the best of them is wanted.
    width = if at + 1 < all_needs.size { beam_width } else { 1 }
    drafts = place(need, drafts, quarters, width)
  }

  drafts[0].schedule
}

// Returns the cheapest drafts that include this region, the best of them first.
fn place(need: Need, drafts: [Draft], quarters: [Shade], width: Size) -> List<Draft> {
  var kept = Beam(width)
  for draft in drafts {
    if not kept.would_keep(draft.cost) { break }
    for candidate in needs.free_rides(need, draft.schedule, quarters) {
      if kept.would_keep(draft.cost + candidate.gap) { extend(draft, need, candidate, edit kept) }
    }

    supply = draft.schedule.doses(quarters.size)
    for candidate in need.candidates {
      least_added = candidate.gap + recipe.baths_beyond(candidate.doses, supply) * ranking.bath_cost
      if kept.would_keep(draft.cost + least_added) { extend(draft, need, candidate, edit kept) }
    }
  }

  kept.drafts
}

// Offers the beam every way to give a region these doses, starting from this draft.
fn extend(draft: Draft, need: Need, candidate: Candidate, edit kept: Beam) {
  so_far = draft.schedule
  (gap, is_waxed) = (draft.gap + candidate.gap, need.patch.is_waxed)
  for route in so_far.routes(candidate.doses, is_waxed) {
    baths = so_far.bath_count() + recipe.baths_for(route.lacking)
    if not kept.would_keep(gap + ranking.work(baths, so_far.rounds.size)) { continue }

    // A complete route adds no baths, so any round will do.
    open: List<Int> = if route.is_complete() { [0] } else { so_far.open_rounds(route, is_waxed) }
    for round in open {
      total = gap + ranking.work(baths, max(so_far.rounds.size, round + 1))
      if not kept.would_keep(total) { continue }
      for next in take so_far.placements(need.region, route, round) {
        kept.add(Draft { schedule: next, gap, cost: total })
      }
    }
  }
}

pub fn steps_for(chosen: Schedule, start: Cloth, dyes: [Dye], supply: Supply) -> List<Step> {
  claim start.is_finished_by(result) and supply.weighs(result)
  claim calls_only_for(result, dyes)

  var steps = List<Step>()
  regions = start.regions()
  for round in round_order(chosen, start, dyes) {
    for taken, dip in chosen.rounds[round] {
      steps.push(:wax(regions.filter(region => chosen.stop(region, round) == taken)))
      steps.push(:dip(supply.bath(dyes[dip.dye], dip.strength)))
    }

    steps.push(:boil_out)
  }

  sequence.tidy(start, steps)
}

// Rounds give the same colors in any order, so they go from light to dark, as dyers prefer. But if
// there's wax on the cloth, the first round was planned around it, and has to stay first.
fn round_order(chosen: Schedule, start: Cloth, dyes: [Dye]) -> List<Int> {
  List.filled_by(chosen.rounds.size, round => round).sorted_by(round => {
    darkest = chosen.rounds[round].map(dip => 100 - Lab(dyes[dip.dye].color).percent_light()).max()
    if round == 0 and start.has_wax() { -1 } else { darkest else 0 }
  })
}
