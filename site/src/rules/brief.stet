// What the search is asked for, and what it promises of every plan that it gives.
import ./cloth { Cloth, Step }
import ./color { Lab }
import ./dye { Dye }
import ./plan { Goal, Plan }
import ./recipe { Reach }
import ./schedule { Schedule }
import ./sequence
import ./stock { Supply }

// The start may be in any state: dyed, waxed or wet. The dyes are in the order of the shelf.
pub data Brief { goal: Goal, start: Cloth, dyes: List<Dye>, supply: Supply }

// The plan is for this goal and this cloth, finishes the cloth, and has every bath weighed out. It
// may still miss targets, or need more dye than the jars hold.
pub spec fn Brief.is_answered_by(self, planned: Plan) -> Bool {
  planned.goal == @goal
    and planned.start == @start
    and @start.is_finished_by(planned.steps)
    and @supply.weighs(planned.steps)
}

pub spec fn calls_only_for(steps: [Step], dyes: [Dye]) -> Bool {
  every step in steps {
    if step is :dip(bath) { dyes.has(bath.dye) }
  }
}

// A new dye goes at the end of the shelf, so this is the brief as it was before the last was added.
pub fn Brief.without_last_dye(self) -> Brief { Brief { ..self, dyes: @dyes[..@dyes.size - 1] } }

// The lemmas on another dye are worded by that function, so this says that it means what they need.
pub proof fn adding_a_dye_is_undone(before: Brief, after: Brief, added: Dye) {
  require identical(after, Brief { ..before, dyes: after.dyes })
  require after.dyes == before.dyes + [added]
  claim identical(after.without_last_dye(), before)
}

pub fn Brief.reach_without_dyes(self) -> Reach {
  Reach(@start.regions().map(at => (@start.patches[at].shade, @goal.targets[at])), @goal.tolerance)
}

// This only dries the cloth and takes its wax off, so it fits any jars.
pub fn Brief.plan_without_baths(self) -> Plan {
  claim @is_answered_by(result)
  claim every step in result.steps { step is not :dip(_) }

  Plan(@goal, @start, sequence.tidy(@start, []))
}

pub fn Brief.plan_from(self, chosen: Schedule) -> Plan {
  claim @is_answered_by(result) and calls_only_for(result.steps, @dyes)

  Plan(@goal, @start, steps_for(chosen, @start, @dyes, @supply))
}

fn steps_for(chosen: Schedule, start: Cloth, dyes: [Dye], supply: Supply) -> List<Step> {
  claim start.is_finished_by(result) and supply.weighs(result)
  claim calls_only_for(result, dyes)

  var steps = List<Step>()
  regions = start.regions()
  for round in round_order(chosen, start, dyes) {
    for taken, dip in chosen.rounds[round] {
      steps.push(:wax(regions.filter(region => chosen.stop(region, round) == taken)))
      steps.push(:dip(supply.bath(dyes[dip.dye], dip.strength)))
    }

    steps.push(:boil_out)
  }

  sequence.tidy(start, steps)
}

// Rounds give the same colors in any order, so they go from light to dark, as dyers prefer. But if
// there's wax on the cloth, the first round was planned around it, and has to stay first.
fn round_order(chosen: Schedule, start: Cloth, dyes: [Dye]) -> List<Int> {
  List.filled_by(chosen.rounds.size, round => round).sorted_by(round => {
    darkest = chosen.rounds[round].map(dip => 100 - Lab(dyes[dip.dye].color).percent_light()).max()
    if round == 0 and start.has_wax() { -1 } else { darkest else 0 }
  })
}
