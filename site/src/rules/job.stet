// A cloth that's being dyed, and how far along it is.
import colors { Color }
import json { Json }
import ./amounts { Weight }
import ./cloth { Cloth, Step }
import ./color
import ./dye { Dye }
import ./plan { Goal, Plan }

// A region that was left out of the waxing at this position in the steps.
pub data Miss { step: Int, region: Int }

// `accepted` has the regions that the designer was warned of, and chose to dye all the same. A
// waxing in `steps` has only the regions that weren't missed, and `misses` has the rest. A job
// that was started before the page gave amounts has no weight.
pub type Job {
  pub readonly goal: Goal,
  pub readonly cloth_color: Color,
  pub readonly steps: List<Step>,
  pub readonly done: Int,
  pub readonly accepted: List<Int>,
  pub readonly misses: List<Miss> = [],
  pub readonly weight: Weight? = none,
}
  claim 0 <= @done <= @steps.size
  // No step waxes or dips wet cloth, or waxes a region that isn't there, and the cloth ends dry and
  // free of wax. A saved job is tested for this as it's read.
  claim Cloth(@cloth_color, @goal.targets.size).check_steps(@steps)
  // No region comes out off its target without her having accepted that.
  // allow(slow-guard): A motif has only a few regions.
  claim every region, target in @goal.targets {
    finished = Cloth(@cloth_color, @goal.targets.size).after_all(@steps)
    color.gap(target, finished.color_of(region)) <= @goal.tolerance.widest_gap
      or @accepted.has(region)
  }
  // A recorded miss is a region of the cloth that a waxing lacks.
  // allow(slow-guard): A job has only a few misses.
  claim every miss in @misses {
    0 <= miss.region < @goal.targets.size
      and @steps.get(miss.step) is some(:wax(regions))
      and not regions.has(miss.region)
  }

pub Job is Json { omits_defaults = true }

// Returns none if the steps wouldn't finish the cloth, or would miss a target that hasn't been
// accepted.
pub fn Job.start(
  goal: Goal,
  cloth_color: Color,
  steps: [Step],
  accepted: [Int],
  weight: Weight? = none,
) -> Job? {
  spec flagged = Plan(goal, Cloth(cloth_color, goal.targets.size), steps).flagged
  spec is_finished = Cloth(cloth_color, goal.targets.size).is_finished_by(steps)
  claim (result is none) == (not is_finished or any region in flagged { not accepted.has(region) })
  claim if result is some(job) {
    job.goal == goal
      and job.cloth_color == cloth_color
      and job.steps == steps
      and job.done == 0
      and job.accepted == accepted
      and job.misses.is_empty()
      and job.weight == weight
  }

  planned = Plan(goal, Cloth(cloth_color, goal.targets.size), steps)
  if not planned.start.check_steps(steps) { return none }
  if planned.flagged.any(region => not accepted.has(region)) { return none }
  Job { goal, cloth_color, steps, done: 0, accepted, weight }
}

// This is what the workshop draws.
pub fn Job.plan(self) -> Plan {
  claim result.goal == @goal and result.steps == @steps
  claim result.start == Cloth(@cloth_color, @goal.targets.size)
  claim every region in result.flagged { @accepted.has(region) }

  Plan(@goal, @blank_cloth(), @steps)
}

pub fn Job.blank_cloth(self) -> Cloth { Cloth(@cloth_color, @goal.targets.size) }

// The same job, with its dyes called what they're called today.
pub fn Job.with_names_of(self, known: [Dye]) -> Job {
  claim identical(result, Job { ..self, steps: result.steps }) and result.steps.size == @steps.size
  claim every at, step in result.steps { step.differs_only_in_name(@steps[at]) }
  claim @blank_cloth().after_all(result.steps) == @blank_cloth().after_all(@steps)

  steps = @steps.map(step => step.with_names_of(known))
  proof cloth.names_do_not_matter(@blank_cloth(), steps, @steps)
  Job { ..self, steps }
}

pub fn Job.next_step(self) -> Step? { @steps.get(@done) }

pub fn Job.is_under_way(self) -> Bool { @done < @steps.size }

// What she can tick or untick, the latest waxing first. That's each region of a waxing that's done,
// or that has a recorded miss, even one that she has gone back past.
pub fn Job.possible_misses(self) -> List<Miss> {
  var found = List<Miss>()
  for step, called_for in reverse @corrected([]) {
    if called_for is :wax(regions) and (step < @done or not @missed_at(step).is_empty()) {
      found += regions.map(region => Miss { step, region })
    }
  }

  found
}

// The caller says which step it means, so that a press that arrives twice can't skip the one after.
pub fn Job.finish_step(edit self, at: Int) {
  claim identical(self, Job { ..old self, done: @done })
  claim @done == if at == old @done { min(at + 1, @steps.size) } else { old @done }

  if at == @done and at < @steps.size { @done += 1 }
}

pub fn Job.go_back(edit self) {
  claim identical(self, Job { ..old self, done: @done })
  claim @done == max(old @done - 1, 0)

  if @done > 0 { @done -= 1 }
}

// Whether the region was meant to be waxed at that step, whether or not it was.
pub fn Job.calls_for(self, miss: Miss) -> Bool {
  (@steps.get(miss.step) is some(step) and step.waxes(miss.region)) or @misses.has(miss)
}

pub fn Job.missed_at(self, at: Int) -> List<Int> {
  claim every region: Int { result.has(region) == @misses.has(Miss { step: at, region }) }

  @misses.filter(miss => miss.step == at).map(miss => miss.region)
}

// All the steps, with just these regions left out of their waxings. Here and below, `misses` takes
// the place of the record, so a recorded miss that it lacks is withdrawn.
pub fn Job.corrected(self, misses: [Miss]) -> List<Step> {
  claim result.size == @steps.size
  claim every at, step in result { @steps[at] is :wax(_) or step == @steps[at] }
  claim every at, step in result { (step is :wax(_)) == (@steps[at] is :wax(_)) }
  claim every at, step in result {
    every region: Int {
      miss = Miss { step: at, region }
      step.waxes(region) == (@calls_for(miss) and not misses.has(miss))
    }
  }

  // A step changes only if a miss is reported or withdrawn there.
  claim every at, step in result {
    step == @steps[at]
      or (any miss in misses { miss.step == at and not @misses.has(miss) })
      or any miss in @misses { miss.step == at and not misses.has(miss) }
  }

  List.filled_by(@steps.size, at => @corrected_step(at, misses))
}

fn Job.corrected_step(self, at: Int, misses: [Miss]) -> Step {
  :wax(regions) = @steps[at] else return @steps[at]
  kept = regions.filter(region => not misses.has(Miss { step: at, region }))
  restored = @missed_at(at).filter(region => not misses.has(Miss { step: at, region }))
  :wax(if restored.is_empty() { kept } else { (kept + restored).sorted() })
}

// The steps that have been done, as they really went.
pub fn Job.history(self, misses: [Miss]) -> List<Step> {
  claim result.size == @done and every at, step in result { step == @corrected(misses)[at] }

  @corrected(misses)[..@done]
}

// The cloth as it really is now.
pub fn Job.real_cloth(self, misses: [Miss]) -> Cloth {
  claim result == @blank_cloth().after_all(@history(misses))

  @blank_cloth().after_all(@history(misses))
}

// What it takes to carry on. A revision may have dropped the boil-out that a withdrawn miss needs.
pub fn Job.steps_left(self, misses: [Miss]) -> List<Step> {
  spec kept = @corrected(misses)[@done..]
  claim result
    == if @real_cloth(misses).after_all(kept).has_wax() {
      kept + [Step.boil_out, :dry]
    } else {
      kept
    }

  // Whatever was missed or withdrawn, carrying on still finishes the cloth.
  claim @real_cloth(misses).is_finished_by(result)

  now = @real_cloth(misses)
  var left = @corrected(misses)[@done..].list()
  proof corrected_steps_can_be_taken(self, misses)
  proof cloth.plays_in_parts(@blank_cloth(), @history(misses), now, left)
  proof cloth.takes_one_more(now, left, :boil_out)
  proof cloth.takes_one_more(now, left + [Step.boil_out], :dry)
  if now.after_all(left).has_wax() { left += [:boil_out, :dry] }
  left
}

proof fn corrected_steps_can_be_taken(current: Job, misses: [Miss]) {
  claim current.blank_cloth().can_take(current.corrected(misses))
  claim not current.blank_cloth().is_wet_after(current.corrected(misses))

  proof cloth.other_wax_can_be_taken(
    current.blank_cloth(),
    current.corrected(misses),
    current.steps,
  )
}

// If she withdraws nothing and reports only waxings that are done, carrying on changes no step.
pub proof fn reports_leave_the_steps_to_come(current: Job, misses: [Miss]) {
  require every miss in current.misses { misses.has(miss) }
  require every miss in misses { miss.step < current.done or current.misses.has(miss) }
  claim current.steps_left(misses) == current.steps[current.done..]

  (blank, corrected) = (current.blank_cloth(), current.corrected(misses))
  proof cloth.less_wax_leaves_less(blank, corrected, current.steps)
  proof cloth.plays_in_parts(
    blank,
    current.history(misses),
    current.real_cloth(misses),
    corrected[current.done..],
  )
}

// Records the misses, replaces the steps that are still to come with the preview's, and accepts
// what the preview flagged.
pub fn Job.revised(self, misses: [Miss], preview: Plan) -> Job {
  proved require preview.goal == @goal and preview.start == @real_cloth(misses)
  proved require preview.start.is_finished_by(preview.steps)
  claim result.cloth_color == @cloth_color and result.weight == @weight and result.done == @done
  claim result.steps[..@done] == @history(misses)
  claim result.is_previewed_by(preview)
  claim result.records(self, misses, @done)
  claim if preview.steps == @steps_left(misses) { result.records(self, misses, @steps.size) }

  (corrected, steps) = (@corrected(misses), @history(misses) + preview.steps)

  // If she has gone back past a miss, the preview may replace its waxing, and the miss goes too.
  recorded =
    misses.filter(miss => @calls_for(miss) and steps.starts_with(corrected[..miss.step + 1]))
  spec blank = @blank_cloth()
  proof corrected_steps_can_be_taken(self, misses)
  proof cloth.plays_in_parts(blank, @history(misses), preview.start, corrected[@done..])
  proof cloth.plays_in_parts(blank, @history(misses), preview.start, preview.steps)
  Job { ..self, steps, accepted: preview.flagged, misses: recorded }
}

// Only what she ticked is recorded, and all of that is, in the steps before `end`.
pub spec fn Job.records(self, before: Job, misses: [Miss], end: Int) -> Bool {
  (every miss in @misses { misses.has(miss) }) and every miss in misses {
    if before.calls_for(miss) and miss.step < end { @misses.has(miss) }
  }
}

// The preview has the steps that are left, the cloth that they end with, and just the misses that
// are accepted.
pub spec fn Job.is_previewed_by(self, preview: Plan) -> Bool {
  @goal == preview.goal
    and @steps[@done..] == preview.steps
    and @blank_cloth().after_all(@steps) == preview.finished
    and @accepted == preview.flagged
}
