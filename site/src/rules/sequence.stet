// Writes steps down in a form that can be followed at the bench.
import ./cloth { Cloth, Step }

// Hot wax doesn't take on wet cloth, so a writer dries the cloth whenever a step wets it.
pub type Writer { now: Cloth, pub readonly steps: List<Step> }
  claim not @now.is_wet

pub fn Writer.new(start: Cloth) -> Writer {
  Writer { now: start.after(:dry), steps: if start.is_wet { [:dry] } else { [] } }
}

// Leaves out work that would do nothing, such as waxing a region twice or boiling a bare cloth.
pub fn Writer.add(edit self, step: Step) {
  match step {
    :wax(regions) => {
      bare = regions.filter(region => not @now.patches[region].is_waxed)
      if not bare.is_empty() { @write(:wax(bare)) }
    }
    :dip(_) => @write(step)
    :boil_out => if @now.has_wax() { @write(step) }
    :dry => {}
  }
}

fn Writer.write(edit self, step: Step) {
  next = @now.after(step)
  @steps.push(step)
  if next.is_wet { @steps.push(:dry) }
  @now = next.after(:dry)
}
