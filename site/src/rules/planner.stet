// Finds a short sequence. It's a beam search, which places one region at a time and keeps the
// cheapest schedules so far. A region can always have a new round to itself, so narrowing the
// search may make a sequence longer, but never puts a target out of reach.
import ./cloth { Cloth, Patch, Step }
import ./color { Lab }
import ./dye { Bath, Dye, Shade }
import ./plan { Goal, Plan }
import ./recipe { Candidate, Recipe }
import ./schedule { Route, Schedule }
import ./sequence

// Work is priced in the same units as a gap, so an extra bath has to gain 10 ΔE over the whole
// motif. A boil-out costs more, since the wax has to be drawn again.
const bath_cost = 100
const boil_out_cost = 150

const beam_width = 60
const most_candidates = 40
const most_mixes = 100

data Need { region: Int, patch: Patch, target: Lab, widest_gap: Int, candidates: List<Candidate> }

// `gap` is the total over the regions that have been placed.
data Draft { schedule: Schedule = Schedule {}, gap: Int = 0 }

// A way to place the next region in one of the drafts, and what the result would cost.
data Move { draft: Int, route: Route, round: Int, gap: Int, cost: Int }

// Plans from any state of the cloth, which may already be dyed, waxed or wet.
pub fn find(goal: Goal, start: Cloth, dyes: [Dye]) -> Plan {
  claim result.goal == goal and result.start == start

  var drafts: List<Draft> = [Draft {}]
  for need in needs(goal, start, dyes) { drafts = place(need, drafts, recipe.quarters(dyes)) }
  Plan(goal, start, steps_for(drafts[0].schedule, start, dyes))
}

// The search's measure of a finished plan, by which the lower of two is the better.
pub fn cost(proposed: Plan) -> Int {
  gaps = List.filled_by(proposed.goal.targets.size, region => proposed.gap_at(region))
  proposed.bath_count() * bath_cost + proposed.boil_out_count() * boil_out_cost + gaps.sum()
}

// The regions that have least darkening to do come first, so that the others can build on their
// baths. Going by doses would put a black region first, as soon as there was a black dye.
fn needs(goal: Goal, start: Cloth, dyes: [Dye]) -> List<Need> {
  recipes = recipe.all(dyes)
  var found = List<Need>()
  for region, patch in start.patches {
    target = goal.targets[region]
    var candidates = recipe.candidates(recipes, patch.shade, target, goal.tolerance)
    candidates.sort_by(candidate => recipe.baths_for(candidate.doses) * bath_cost + candidate.gap)
    candidates.truncate(most_candidates)
    found.push(Need {
      region,
      patch,
      target: Lab(target),
      widest_gap: goal.tolerance.widest_gap,
      candidates,
    })
  }

  found.sorted_by(
    need => Lab(need.patch.shade.color()).percent_light() - need.target.percent_light()
  )
}

// Returns the cheapest drafts that include this region, the best of them first.
fn place(need: Need, drafts: [Draft], quarters: [Shade]) -> List<Draft> {
  var moves = List<Move>()
  for at, draft in drafts {
    for candidate in free_rides(need, draft.schedule, quarters) + copy need.candidates {
      moves.append(draft.moves(at, candidate, need.patch.is_waxed))
    }
  }

  moves.sort_by(move => move.cost)
  var kept = List<Draft>()
  for move in moves {
    if kept.size >= beam_width { break }
    for next in drafts[move.draft].schedule.placements(need.region, move.route, move.round) {
      if kept.all(draft => draft.schedule.rounds != next.rounds) {
        kept.push(Draft { schedule: next, gap: move.gap })
      }
    }
  }

  kept
}

// A dark target can often be met by staying bare through many baths that are there for other
// regions.
fn free_rides(need: Need, so_far: Schedule, quarters: [Shade]) -> List<Candidate> {
  so_far.mixes(quarters.size, most_mixes).filter_map(doses => {
    gap = need.target.gap_to(Lab(Recipe(doses, quarters).color_on(need.patch.shade)))
    if gap <= need.widest_gap { some(Candidate { doses, gap }) } else { none }
  })
}

fn Draft.moves(self, position: Int, candidate: Candidate, is_waxed: Bool) -> List<Move> {
  gap = @gap + candidate.gap
  var found = List<Move>()
  for route in @schedule.routes(candidate.doses, is_waxed) {
    baths = @schedule.bath_count() + recipe.baths_for(route.lacking)

    // A complete route adds no baths, so any round will do.
    open: List<Int> = if route.is_complete() { [0] } else { @schedule.open_rounds(route, is_waxed) }
    for round in open {
      work = baths * bath_cost + max(@schedule.rounds.size, round + 1) * boil_out_cost
      found.push(Move { draft: position, route, round, gap, cost: gap + work })
    }
  }

  found
}

fn steps_for(chosen: Schedule, start: Cloth, dyes: [Dye]) -> List<Step> {
  var steps = List<Step>()
  regions = List.filled_by(start.patches.size, region => region)
  for round in round_order(chosen, start, dyes) {
    for taken, dip in chosen.rounds[round] {
      steps.push(:wax(regions.filter(region => chosen.stop(region, round) == taken)))
      steps.push(:dip(Bath { dye: dyes[dip.dye], strength: dip.strength }))
    }

    steps.push(:boil_out)
  }

  sequence.tidy(start, steps)
}

// Rounds give the same colors in any order, so they go from light to dark, as dyers prefer. But if
// there's wax on the cloth, the first round was planned around it, and has to stay first.
fn round_order(chosen: Schedule, start: Cloth, dyes: [Dye]) -> List<Int> {
  List.filled_by(chosen.rounds.size, round => round).sorted_by(round => {
    darkest = chosen.rounds[round].map(dip => 100 - Lab(dyes[dip.dye].color).percent_light()).max()
    if round == 0 and start.has_wax() { -1 } else { darkest else 0 }
  })
}
