// A sequence of steps, together with the truth about where it leads.
import colors { Color }
import json { Json }
import ./cloth { Cloth, Step }
import ./color { Tolerance }
import ./dye { Bath }

pub data Goal is Json { targets: List<Color>, tolerance: Tolerance }

pub fn Goal.gap_at(self, dyed: Cloth, region: Int) -> Int {
  color.gap(@targets[region], dyed.color_of(region))
}

pub fn Goal.is_met_at(self, dyed: Cloth, region: Int) -> Bool {
  @gap_at(dyed, region) <= @tolerance.widest_gap
}

// The planner only proposes steps. What's flagged comes from playing them on the cloth, so no
// mistake in the search can hide a color that will come out wrong.
pub type Plan {
  pub readonly goal: Goal,
  pub readonly start: Cloth,
  pub readonly steps: List<Step>,
  pub readonly finished: Cloth,
  pub readonly gaps: List<Int>,
  pub readonly flagged: List<Int>,
}
  claim @start.patches.size == @goal.targets.size
  claim @finished == @start.after_all(@steps)
  claim @gaps.size == @goal.targets.size
  claim every region, target in @goal.targets {
    @gaps[region] == color.gap(target, @finished.color_of(region))
  }
  claim every region in @flagged { 0 <= region < @goal.targets.size }
  claim every region, target in @goal.targets {
    @flagged.has(region)
      == (color.gap(target, @finished.color_of(region)) > @goal.tolerance.widest_gap)
  }

pub fn Plan.new(goal: Goal, start: Cloth, steps: [Step]) -> Plan {
  require start.patches.size == goal.targets.size
  claim result.goal == goal and result.start == start and result.steps == steps

  finished = start.after_all(steps)
  var gaps = List<Int>(), flagged = List<Int>()
  for region in 0..goal.targets.size {
    gaps.push(goal.gap_at(finished, region))
    if not goal.is_met_at(finished, region) { flagged.push(region) }
  }

  Plan { goal, start, steps, finished, gaps, flagged }
}

pub fn Plan.gap_at(self, region: Int) -> Int { @gaps[region] }

pub fn Plan.bath_count(self) -> Int { @steps.count(step => step is :dip(_)) }

pub fn Plan.waxing_count(self) -> Int { @steps.count(step => step is :wax([_, ..])) }

pub fn Plan.boil_out_count(self) -> Int { @steps.count(step => step is :boil_out) }

// The cloth as each step leaves it.
pub fn Plan.stages(self) -> List<Cloth> {
  claim result.size == @steps.size
  claim every at, stage in result { stage == @start.after_all(@steps[..at + 1]) }
  claim if result.last() is some(last) { last == @finished }

  // From one picture to the next, a waxed region stays just as it was, unless that's a boil-out.
  claim every at in 1..result.size {
    every region, patch in result[at - 1].patches {
      if patch.is_waxed and @steps[at] is not :boil_out { result[at].patches[region] == patch }
    }
  }

  List.filled_by(@steps.size, at => @start.after_all(@steps[..at + 1]))
}

// The baths that reach a region, because it's bare when they come.
pub fn Plan.baths_on(self, region: Int) -> List<Bath> {
  var now = copy @start, baths = List<Bath>()
  for step in @steps {
    if step is :dip(bath) and not now.patches[region].is_waxed { baths.push(bath) }
    now = now.after(step)
  }

  baths
}
