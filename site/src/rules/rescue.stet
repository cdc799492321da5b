// What can be made of a cloth on which some waxing was missed, or whose dye has run short.
import ./brief { Brief }
import ./cloth { Cloth, Step }
import ./dye { Dye }
import ./job { Job, Miss }
import ./plan { Plan }
import ./ranking { rank }
import ./ration
import ./sequence
import ./stock { Shortage, Stock, Supply }

// What the designer is shown, and the job that she gets by choosing it.
pub type Choice { pub readonly preview: Plan, pub readonly job: Job }
  claim @job.is_previewed_by(@preview)

// Both previews start from the cloth as it really is now. They're the same if there's nothing else
// worth offering. An old stain is one from a miss that was already recorded, and still stands. The
// shortages are those of carrying on.
pub data Rescue {
  carry_on: Choice,
  revised: Choice,
  stained: List<Int>,
  has_old_stain: Bool,
  shortages: List<Shortage>,
}

// `misses` has all that she now says were missed, including any that are recorded already.
pub fn offer(current: Job, misses: [Miss], dyes: [Dye], stock: Stock = Stock {}) -> Rescue {
  claim result.carry_on.continues(current, misses) and result.revised.continues(current, misses)
  claim result.carry_on.preview.steps == current.steps_left(misses)
  claim result.carry_on.job.records(current, misses, current.steps.size)

  // A revision fits the jars, and there's always one if carrying on doesn't.
  spec is_short = not stock.can_supply(current.steps_left(misses))
  claim stock.can_supply(result.revised.preview.steps)
  claim if is_short { result.has_revision() }
  claim result.shortages == stock.shortages(current.steps_left(misses))

  // Otherwise it never gives up a region that carrying on would have brought to its target.
  claim is_short or every region in result.revised.preview.flagged {
    result.carry_on.preview.flagged.has(region)
  }

  // A region is called stained just if the newly reported misses have changed its color.
  spec on_paper = current.real_cloth(current.misses.filter(miss => misses.has(miss)))
  claim every region in 0..current.goal.targets.size {
    result.stained.has(region)
      == (current.real_cloth(misses).color_of(region) != on_paper.color_of(region))
  }

  now = current.real_cloth(misses)
  intended = current.real_cloth(current.misses.filter(miss => misses.has(miss)))
  remaining = current.steps_left(misses)

  carry_on = Plan(current.goal, now, remaining)
  mending = Step.wax(now.regions().filter(region => intended.patches[region].is_waxed))
  mended = Plan(current.goal, now, sequence.tidy(now, [mending] + remaining))
  supply = Supply { weight: current.weight, stock }
  brief = Brief { goal: current.goal, start: now, dyes, supply }
  afresh = ration.revisions(brief, [carry_on, mended])

  // A tie goes to the mended plan, since it's the one that she knows.
  revised = best_revision([mended] + afresh, carry_on, stock)
  Rescue {
    revised: choice(current, misses, revised),
    carry_on: choice(current, misses, carry_on),
    stained: recolored(now, intended),
    has_old_stain: intended.colors() != current.real_cloth([]).colors(),
    shortages: stock.shortages(remaining),
  }
}

fn recolored(now: Cloth, intended: Cloth) -> List<Int> {
  claim every region in 0..now.patches.size {
    result.has(region) == (now.color_of(region) != intended.color_of(region))
  }

  now.regions().filter(region => now.color_of(region) != intended.color_of(region))
}

// It's the same cloth at the same step, with the misses written into its past.
pub spec fn Choice.continues(self, current: Job, misses: [Miss]) -> Bool {
  @preview.start == current.real_cloth(misses)
    and @job.goal == current.goal
    and @job.cloth_color == current.cloth_color
    and @job.weight == current.weight
    and @job.done == current.done
    and @job.steps[..@job.done] == current.history(misses)
    and @job.records(current, misses, current.done)
}

fn choice(current: Job, misses: [Miss], take preview: Plan) -> Choice {
  proved require preview.goal == current.goal and preview.start == current.real_cloth(misses)
  proved require preview.start.is_finished_by(preview.steps)
  claim result.preview == old preview and result.continues(current, misses)
  claim if result.preview.steps == current.steps_left(misses) {
    result.job.records(current, misses, current.steps.size)
  }

  Choice { job: current.revised(misses, preview), preview }
}

// It's the same as carrying on if nothing else is worth offering.
fn best_revision(options: [Plan], carry_on: Plan, stock: Stock) -> Plan {
  proved require any one in options { stock.can_supply(one.steps) }
  claim result == carry_on or options.has(result)
  claim stock.can_supply(result.steps)
  claim if stock.can_supply(carry_on.steps) {
    every region in result.flagged { carry_on.flagged.has(region) }
  }

  is_short = not stock.fits(carry_on.steps)
  offered =
    options.filter(one => stock.fits(one.steps) and (is_short or is_worth_offering(one, carry_on)))
  (copy offered.min_by(rank)) else carry_on
}

// Between two wrong colors, taste matters more than the gap does. So a plan that ends differently
// is offered even if it doesn't rank better.
fn is_worth_offering(option: Plan, carry_on: Plan) -> Bool {
  loses_nothing = option.flagged.all(region => carry_on.flagged.has(region))
  loses_nothing and (rank(option) < rank(carry_on) or option.finished != carry_on.finished)
}

pub fn Rescue.has_revision(self) -> Bool { @revised.preview.steps != @carry_on.preview.steps }

// The targets that carrying on would meet, given the dye, and the revision doesn't.
pub fn Rescue.lost(self) -> List<Int> {
  claim every region: Int {
    result.has(region)
      == (@revised.preview.flagged.has(region) and not @carry_on.preview.flagged.has(region))
  }

  @revised.preview.flagged.filter(region => not @carry_on.preview.flagged.has(region))
}

// More work is better than running out, but only she can weigh a lost color against buying dye.
pub fn Rescue.favors_revision(self) -> Bool {
  if @shortages.is_empty() {
    rank(@revised.preview) < rank(@carry_on.preview)
  } else {
    @lost().is_empty()
  }
}
