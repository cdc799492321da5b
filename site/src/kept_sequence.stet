// The sequence that a motif keeps when a dyed color is accepted.
//
// Accepting changes a target, and a search for the new targets may not find the sequence that she
// saw again. If it would miss a color for that, the motif saves those steps as its `kept_steps`.
// From then on they're brought up to date with the dyes and the amounts, and the search starts from
// them. They outlast a redrawing, but not the removal of a dye that they use.
part of design

// A region's target becomes the color that `shown` gives it. That's this design's plan.
pub fn Design.accept_color(edit self, shown: Plan, region: Int) {
  spec before = old self
  spec dyed = shown.finished.color_of(region)
  claim @goal().targets[region] == dyed and @tolerance == before.tolerance
  claim every at, one in @motifs[@chosen].regions {
    at == region or one.target == before.motifs[@chosen].regions[at].target
  }

  // That region is then on target, and no other has gone off. The prover can't work out a gap.
  claim if are_distinct(before.shelf.dyes)
      and color.gap(dyed, dyed) == 0
      and before.plan() returns planned
      and planned == shown {
    if @plan() returns after {
      every other in after.flagged { other != region and shown.flagged.has(other) }
    }
  }

  @set_target(region, shown.finished.color_of(region))

  // The steps that she saw can still be followed, and now miss only the other flagged regions.
  prove if are_distinct(before.shelf.dyes) and before.plan() returns planned and planned == shown {
    @can_follow(shown.steps)
  }

  prove if color.gap(dyed, dyed) == 0 and before.plan() returns planned and planned == shown {
    every other: Int {
      if @is_missed_by(shown.steps, other) { other != region and shown.flagged.has(other) }
    }
  }

  @hold_on_to(shown.steps)
}

// Keeps these steps, if the search would otherwise miss a target that they meet.
fn Design.hold_on_to(edit self, steps: [Step]) {
  spec before = old self
  claim identical(self, Design { ..before, motifs: @motifs })
  claim @motifs[@chosen].regions == before.motifs[@chosen].regions
  claim if before.can_follow(steps) and @plan() returns after {
    every region in after.flagged { before.is_missed_by(steps, region) }
  }

  found = @plan()
  dyed = found.start.after_all(steps)
  if found.flagged.any(region => found.goal.is_met_at(dyed, region)) {
    @motifs[@chosen].kept_steps = steps
  }
}

// The motif's kept steps, with the dyes and the amounts as they are today.
fn Design.kept_plan(self) -> Plan? {
  claim planner.can_keep(result, @brief())
  claim if result is some(kept) { calls_only_for(kept.steps, @shelf.dyes) }
  spec saved = @motifs[@chosen].kept_steps
  claim if @can_follow(saved) { result is some(kept) and kept.steps == saved }

  var steps = List<Step>()
  for at, step in @motifs[@chosen].kept_steps {
    invariant if @can_follow(saved) { steps == saved[..at] }

    steps.push(try @as_today(step))
  }

  if @blank_cloth().check_steps(steps) { Plan(@goal(), @blank_cloth(), steps) } else { none }
}

fn Design.as_today(self, step: Step) -> Step? {
  :dip(bath) = step else return step
  now = try @shelf.dyes.first_where(one => one.id() == bath.dye.id())
  Step.dip(@supply().bath(now, bath.strength))
}

// Otherwise putting the dye back would revive these steps, and adding a dye could then do harm.
fn drop_sequence_that_uses(unwanted: Dye, edit one: Motif) {
  if one.kept_steps.any(step => step is :dip(bath) and bath.dye.id() == unwanted.id()) {
    one.kept_steps = []
  }
}

// If the steps don't suit the new regions, `kept_plan` passes them over.
fn with_sequence_of(original: Motif, redrawn: Motif) -> Motif {
  Motif { ..redrawn, kept_steps: original.kept_steps }
}

// The steps have today's dyes and amounts, fit the jars and finish the cloth.
spec fn Design.can_follow(self, steps: [Step]) -> Bool {
  are_distinct(@shelf.dyes)
    and calls_only_for(steps, @shelf.dyes)
    and @supply().weighs(steps)
    and @stock.can_supply(steps)
    and Cloth(@cloth_color, @motifs[@chosen].regions.size).is_finished_by(steps)
}

spec fn Design.is_missed_by(self, steps: [Step], region: Int) -> Bool {
  regions = @motifs[@chosen].regions
  dyed = Cloth(@cloth_color, regions.size).after_all(steps)
  0 <= region < regions.size
    and color.gap(regions[region].target, dyed.color_of(region)) > @tolerance.widest_gap
}
