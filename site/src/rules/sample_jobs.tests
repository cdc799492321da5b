// Half-finished cloths, for the tests of revisions to share.
import colors { Color }
import ./amounts { Weight }
import ./cloth { Cloth, Step }
import ./dye { Dye }
import ./job { Job, Miss }
import ./plan { Goal }
import ./planner
import ./samples { measured, on_white, white }

pub fn job_at(
  targets: [Color],
  steps: [Step],
  done: Int,
  undyed: Color = white,
  weight: Weight? = none,
) -> Job {
  var started =
    Job.start(Goal { targets, tolerance: :strict }, undyed, steps, [], weight) else panic("refused")
  for at in 0..done { started.finish_step(at) }
  started
}

pub fn weighed_job(targets: [Color], dyes: [Dye], done: Int) -> Job {
  goal = Goal { targets, tolerance: :strict }
  steps = planner.usual_plan(on_white(goal, dyes, measured([], []))).steps
  job_at(targets, steps, done, weight: 700)
}

// The miss that a generated number picks, if there's a number and anything to miss.
pub fn picked_misses(current: Job, pick: u8?) -> List<Miss> {
  listed = current.possible_misses()
  if pick is some(at) and not listed.is_empty() { [listed[at % listed.size]] } else { [] }
}
