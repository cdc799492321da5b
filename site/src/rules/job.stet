// A cloth that's being dyed, and how far along it is.
import colors { Color }
import json { Json }
import ./cloth { Cloth, Step }
import ./color
import ./plan { Goal, Plan }

// `accepted` has the regions that the designer was warned of, and chose to dye all the same.
pub type Job {
  pub readonly goal: Goal,
  pub readonly cloth_color: Color,
  pub readonly steps: List<Step>,
  pub readonly done: Int,
  pub readonly accepted: List<Int>,
}
  claim 0 <= @done <= @steps.size
  // No step waxes or dips wet cloth, or waxes a region that isn't there, and the cloth ends dry and
  // free of wax. A saved job is tested for this as it's read.
  claim Cloth(@cloth_color, @goal.targets.size).check_steps(@steps)
  // No region comes out off its target without her having accepted that.
  // allow(slow-guard): A motif has only a few regions.
  claim every region, target in @goal.targets {
    finished = Cloth(@cloth_color, @goal.targets.size).after_all(@steps)
    color.gap(target, finished.color_of(region)) <= @goal.tolerance.widest_gap
      or @accepted.has(region)
  }

pub Job is Json

// Returns none if the steps wouldn't finish the cloth, or would miss a target that hasn't been
// accepted.
pub fn Job.start(goal: Goal, cloth_color: Color, steps: [Step], accepted: [Int]) -> Job? {
  spec flagged = Plan(goal, Cloth(cloth_color, goal.targets.size), steps).flagged
  spec is_finished = Cloth(cloth_color, goal.targets.size).is_finished_by(steps)
  claim (result is none) == (not is_finished or any region in flagged { not accepted.has(region) })
  claim if result is some(job) {
    job.goal == goal
      and job.cloth_color == cloth_color
      and job.steps == steps
      and job.done == 0
      and job.accepted == accepted
  }

  planned = Plan(goal, Cloth(cloth_color, goal.targets.size), steps)
  if not planned.start.check_steps(steps) { return none }
  if planned.flagged.any(region => not accepted.has(region)) { return none }
  Job { goal, cloth_color, steps, done: 0, accepted }
}

// This is what the workshop draws.
pub fn Job.plan(self) -> Plan {
  claim result.goal == @goal and result.steps == @steps
  claim result.start == Cloth(@cloth_color, @goal.targets.size)
  claim every region in result.flagged { @accepted.has(region) }

  Plan(@goal, @blank_cloth(), @steps)
}

pub fn Job.blank_cloth(self) -> Cloth { Cloth(@cloth_color, @goal.targets.size) }

pub fn Job.next_step(self) -> Step? { @steps.get(@done) }

pub fn Job.is_under_way(self) -> Bool { @done < @steps.size }

pub fn Job.has_waxed(self) -> Bool { @steps[..@done].any(step => step is :wax([_, ..])) }

// The caller says which step it means, so that a press that arrives twice can't skip the one after.
pub fn Job.finish_step(edit self, at: Int) {
  claim identical(self, Job { ..old self, done: @done })
  claim @done == if at == old @done { min(at + 1, @steps.size) } else { old @done }

  if at == @done and at < @steps.size { @done += 1 }
}

pub fn Job.go_back(edit self) {
  claim identical(self, Job { ..old self, done: @done })
  claim @done == max(old @done - 1, 0)

  if @done > 0 { @done -= 1 }
}

// A region that was left out of the waxing at this position in the steps.
pub data Miss { step: Int, region: Int }

// The steps that have been done, as they really went.
pub fn Job.history(self, misses: [Miss]) -> List<Step> {
  claim result.size == @done
  claim every at, step in result { @steps[at] is :wax(_) or step == @steps[at] }
  claim every at, step in result { (step is :wax(_)) == (@steps[at] is :wax(_)) }
  claim every at, step in result {
    every region: Int {
      step.waxes(region) == (@steps[at].waxes(region) and not misses.has(Miss { step: at, region }))
    }
  }

  List.filled_by(@done, at => match @steps[at] {
    :wax(regions) => Step.wax(regions.filter(region => not misses.has(Miss { step: at, region })))
    else => @steps[at]
  })
}

// The cloth as it really is now.
pub fn Job.real_cloth(self, misses: [Miss]) -> Cloth {
  claim result == @blank_cloth().after_all(@history(misses))

  // Whatever was missed, carrying on still finishes the cloth.
  claim result.is_finished_by(@steps[@done..])

  (blank, past) = (@blank_cloth(), @history(misses))
  now = blank.after_all(past)
  proof cloth.less_wax_still_finishes(blank, past + @steps[@done..], @steps)
  proof cloth.plays_in_parts(blank, past, now, @steps[@done..])
  now
}

// Records the misses, replaces the steps that are still to come with the preview's, and accepts
// what the preview flagged.
pub fn Job.revised(self, misses: [Miss], preview: Plan) -> Job {
  proved require preview.goal == @goal and preview.start == @real_cloth(misses)
  proved require preview.start.is_finished_by(preview.steps)
  claim result.cloth_color == @cloth_color and result.done == @done
  claim result.steps[..@done] == @history(misses)
  claim result.is_previewed_by(preview)

  past = @history(misses)
  spec blank = @blank_cloth()
  proof cloth.less_wax_still_finishes(blank, past + @steps[@done..], @steps)
  proof cloth.plays_in_parts(blank, past, preview.start, @steps[@done..])
  proof cloth.plays_in_parts(blank, past, preview.start, preview.steps)
  Job { ..self, steps: past + preview.steps, accepted: preview.flagged }
}

// The preview has the steps that are left, the cloth that they end with, and just the misses that
// are accepted.
pub spec fn Job.is_previewed_by(self, preview: Plan) -> Bool {
  @goal == preview.goal
    and @steps[@done..] == preview.steps
    and @blank_cloth().after_all(@steps) == preview.finished
    and @accepted == preview.flagged
}
