// Puts steps in a form that can be followed at the bench.
import ./cloth { Cloth, Step }

// Leaves out work that would do nothing, dries the cloth whenever it's wet, and boils out any wax
// that's left at the end.
pub fn tidy(start: Cloth, rough: [Step]) -> List<Step> {
  claim start.is_finished_by(result)
  claim every step in result { step is not :dip(_) or rough.has(step) }

  var steps: List<Step> = if start.is_wet { [:dry] } else { [] }
  var now = start.after(:dry)
  for proposed in rough {
    invariant start.can_take(steps) and not start.is_wet_after(steps)
    invariant now.patches.size == start.patches.size and not now.is_wet
    invariant every one in steps { one is not :dip(_) or rough.has(one) }

    step = useful_part(proposed, now) else continue
    next = now.after(step)
    add(edit steps, step)
    if next.is_wet { steps.push(:dry) }
    now = next.after(:dry)
  }

  proof cloth.takes_one_more(start, steps, :boil_out)
  proof cloth.takes_one_more(start, steps + [Step.boil_out], :dry)
  if start.after_all(steps).has_wax() { steps += [:boil_out, :dry] }
  steps
}

// Two waxings in a row become one.
fn add(edit steps: List<Step>, step: Step) {
  if step is :wax(more) and edit steps.last() is some(:wax(regions)) {
    regions.extend(more)
  } else {
    steps.push(step)
  }
}

fn useful_part(step: Step, now: Cloth) -> Step? {
  claim if result is some(:wax(bare)) {
    every region in bare { 0 <= region < now.patches.size }
  }

  match step {
    :wax(regions) => {
      bare = regions.filter(region => not now.patches[region].is_waxed)
      if bare.is_empty() { none } else { Step.wax(bare) }
    }
    :dip(_) => step
    :boil_out if now.has_wax() => step
    :boil_out | :dry => none
  }
}
