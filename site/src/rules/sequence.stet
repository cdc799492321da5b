// Puts steps in a form that can be followed at the bench.
import ./cloth { Cloth, Step }

// Leaves out work that would do nothing, and dries the cloth whenever it's wet, since hot wax
// doesn't take on wet cloth.
pub fn tidy(start: Cloth, rough: [Step]) -> List<Step> {
  var steps: List<Step> = if start.is_wet { [:dry] } else { [] }
  var now = start.after(:dry)
  for proposed in rough {
    step = useful_part(proposed, now) else continue
    next = now.after(step)
    add(edit steps, step)
    if next.is_wet { steps.push(:dry) }
    now = next.after(:dry)
  }

  steps
}

// Two waxings in a row become one.
fn add(edit steps: List<Step>, step: Step) {
  if step is :wax(more) and edit steps.last() is some(:wax(regions)) {
    regions.extend(more)
  } else {
    steps.push(step)
  }
}

fn useful_part(step: Step, now: Cloth) -> Step? {
  match step {
    :wax(regions) => {
      bare = regions.filter(region => not now.patches[region].is_waxed)
      if bare.is_empty() { none } else { Step.wax(bare) }
    }
    :dip(_) => step
    :boil_out if now.has_wax() => step
    :boil_out | :dry => none
  }
}
