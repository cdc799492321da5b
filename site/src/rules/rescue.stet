// What can be made of a cloth on which some waxing was missed.
import ./cloth { Cloth, Step }
import ./dye { Dye }
import ./job { Job, Miss }
import ./plan { Plan }
import ./planner
import ./sequence

// Both plans start from the cloth as it really is now. They're the same if there's nothing else
// worth offering.
pub data Rescue { carry_on: Plan, revised: Plan, stained: List<Int> }

pub fn offer(current: Job, misses: [Miss], dyes: [Dye]) -> Rescue {
  spec real = current.blank_cloth().after_all(current.history(misses))
  claim result.carry_on.start == real and result.revised.start == real
  claim result.carry_on.goal == current.goal and result.revised.goal == current.goal
  claim result.carry_on.steps == current.steps[current.done..]

  // A revision never gives up a region that carrying on would have brought to its target.
  claim every region in result.revised.flagged { result.carry_on.flagged.has(region) }

  now = current.blank_cloth().after_all(current.history(misses))
  intended = current.blank_cloth().after_all(current.steps[..current.done])
  remaining = current.steps[current.done..]
  regions = List.filled_by(now.patches.size, region => region)

  carry_on = Plan(current.goal, now, remaining)
  mending = Step.wax(regions.filter(region => intended.patches[region].is_waxed))
  mended = Plan(current.goal, now, sequence.tidy(now, [mending] + remaining))
  afresh = planner.find(current.goal, now, dyes)

  // A tie goes to the mended plan, since it's the one that she knows.
  revised = copy [mended, afresh].filter(option => is_worth_offering(option, carry_on)).min_by(rank)
  stained = regions.filter(region => now.color_of(region) != intended.color_of(region))
  Rescue { revised: revised else copy carry_on, carry_on, stained }
}

// Between two wrong colors, taste matters more than the gap does. So a plan that ends differently
// is offered even if it doesn't rank better.
fn is_worth_offering(option: Plan, carry_on: Plan) -> Bool {
  loses_nothing = option.flagged.all(region => carry_on.flagged.has(region))
  loses_nothing and (rank(option) < rank(carry_on) or option.finished != carry_on.finished)
}

fn rank(option: Plan) -> (Int, Int) { (option.flagged.size, planner.cost(option)) }

pub fn Rescue.has_revision(self) -> Bool { @revised.steps != @carry_on.steps }

pub fn Rescue.favors_revision(self) -> Bool { rank(@revised) < rank(@carry_on) }
