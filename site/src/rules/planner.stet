// Finds a short sequence. It's a beam search, which places one region at a time and keeps the
// cheapest schedules so far. A region can always have a new round to itself, so narrowing the
// search may make a sequence longer, but never puts a target out of reach.
import ./cloth { Cloth, Step }
import ./dye { Bath, Dye }
import ./plan { Goal, Plan }
import ./recipe { Candidate }
import ./schedule { Route, Schedule }
import ./sequence

// Work is priced in the same units as a gap, so an extra bath has to gain 10 ΔE over the whole
// motif. A boil-out costs more, since the wax has to be drawn again.
const bath_cost = 100
const boil_out_cost = 150

const beam_width = 60
const most_candidates = 40

data Need { region: Int, is_waxed: Bool, candidates: List<Candidate> }

// `gap` is the total over the regions that have been placed.
data Draft { schedule: Schedule = Schedule {}, gap: Int = 0 }

// A way to place the next region in one of the drafts, and what the result would cost.
data Move { draft: Int, route: Route, gap: Int, cost: Int }

// Plans from any state of the cloth, which may already be dyed, waxed or wet.
pub fn find(goal: Goal, start: Cloth, dyes: [Dye]) -> Plan {
  claim result.goal == goal and result.start == start

  var drafts: List<Draft> = [Draft {}]
  for need in needs(goal, start, dyes) { drafts = place(need, drafts) }
  Plan(goal, start, steps_for(drafts[0].schedule, start, dyes))
}

// The search's measure of a finished plan, by which the lower of two is the better.
pub fn cost(proposed: Plan) -> Int {
  gaps = List.filled_by(proposed.goal.targets.size, region => proposed.gap_at(region))
  proposed.bath_count() * bath_cost + proposed.boil_out_count() * boil_out_cost + gaps.sum()
}

// The regions that take the least dye come first, so that darker ones can build on their baths.
fn needs(goal: Goal, start: Cloth, dyes: [Dye]) -> List<Need> {
  recipes = recipe.all(dyes)
  var found = List<Need>()
  for region, patch in start.patches {
    var candidates = recipe.candidates(recipes, patch.shade, goal.targets[region], goal.tolerance)
    candidates.sort_by(candidate => recipe.baths_for(candidate.doses) * bath_cost + candidate.gap)
    found.push(Need {
      region,
      is_waxed: patch.is_waxed,
      candidates: candidates.first_items(most_candidates),
    })
  }

  found.sorted_by(need => need.candidates[0].doses.sum())
}

// Returns the cheapest drafts that include this region, the best of them first.
fn place(need: Need, drafts: [Draft]) -> List<Draft> {
  var kept = List<Draft>()
  for move in moves(need, drafts).sorted_by(move => move.cost) {
    if kept.size >= beam_width { break }
    for next in drafts[move.draft].schedule.placements(need.region, move.route, need.is_waxed) {
      if kept.all(draft => draft.schedule.rounds != next.rounds) {
        kept.push(Draft { schedule: next, gap: move.gap })
      }
    }
  }

  kept
}

fn moves(need: Need, drafts: [Draft]) -> List<Move> {
  var found = List<Move>()
  for at, draft in drafts {
    for candidate in need.candidates {
      gap = draft.gap + candidate.gap
      for route in draft.schedule.routes(candidate.doses, need.is_waxed) {
        found.push(Move {
          draft: at,
          route,
          gap,
          cost: gap + work_with(draft.schedule, route, need.is_waxed),
        })
      }
    }
  }

  found
}

// What a schedule's baths and boil-outs would cost, once it had what this route lacks.
fn work_with(so_far: Schedule, route: Route, is_waxed: Bool) -> Int {
  needs_round = not route.is_complete() and so_far.open_round(route, is_waxed) is none
  rounds = so_far.rounds.size + if needs_round { 1 } else { 0 }
  (so_far.bath_count() + recipe.baths_for(route.lacking)) * bath_cost + rounds * boil_out_cost
}

fn steps_for(chosen: Schedule, start: Cloth, dyes: [Dye]) -> List<Step> {
  var writer = sequence.Writer(start)
  regions = List.filled_by(start.patches.size, region => region)
  for number, round in chosen.rounds {
    for taken, dip in round {
      writer.add(:wax(regions.filter(region => chosen.stop(region, number) == taken)))
      writer.add(:dip(Bath { dye: dyes[dip.dye], strength: dip.strength }))
    }

    writer.add(:boil_out)
  }

  writer.steps
}
