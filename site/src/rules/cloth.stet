// The cloth, and what each step in the workshop does to it. Every picture and every prediction on
// the page comes from playing steps through this file.
import colors { Color }
import json { Json }
import ./dye { Bath, Dye, Shade }

// A region is known by its position in the motif's list.
pub type Step = wax(regions: List<Int>) | dip(bath: Bath) | dry | boil_out
pub Step is Json

pub fn Step.waxes(self, region: Int) -> Bool { self is :wax(regions) and regions.has(region) }

// A bath's dye takes the name of the first of these that has its id.
pub fn Step.with_names_of(self, known: [Dye]) -> Step {
  claim result.differs_only_in_name(self)
  claim if result is :dip(bath) and known.any(one => one.id() == bath.dye.id()) {
    known.any(one => one.id() == bath.dye.id() and one.name == bath.dye.name)
  }

  :dip(bath) = self else return self
  now = known.first_where(one => one.id() == bath.dye.id()) else return self
  :dip(Bath { ..bath, dye: bath.dye.renamed(now.name) })
}

pub spec fn Step.differs_only_in_name(self, other: Step) -> Bool {
  :dip(bath) = self else return self == other
  other is :dip(was)
    and bath == Bath { ..was, dye: bath.dye }
    and bath.dye.color == was.dye.color
    and bath.dye.id() == was.dye.id()
}

// One region of the cloth.
pub data Patch { shade: Shade, is_waxed: Bool }

// Only a step can change a cloth, since no other file can write these fields.
pub type Cloth { pub readonly patches: List<Patch>, pub readonly is_wet: Bool }

pub fn Cloth.new(color: Color, region_count: Size) -> Cloth {
  claim result.patches.size == region_count and not result.is_wet
  claim every one in result.patches { one.shade == Shade(color) and not one.is_waxed }

  patch = Patch { shade: Shade(color), is_waxed: false }
  Cloth { patches: List.filled(region_count, patch), is_wet: false }
}

pub fn Cloth.regions(self) -> List<Int> { List.filled_by(@patches.size, region => region) }

pub fn Cloth.color_of(self, region: Int) -> Color { @patches[region].shade.color() }

pub fn Cloth.colors(self) -> List<Color> {
  // The pictures are drawn in the same colors that the flags are judged by.
  claim result.size == @patches.size
  claim every region, shown in result { shown == @color_of(region) }

  @patches.map(patch => patch.shade.color())
}

pub fn Cloth.has_wax(self) -> Bool { @patches.any(patch => patch.is_waxed) }

fn Patch.after(self, step: Step, region: Int) -> Patch {
  match step {
    :wax(regions) if regions.has(region) => Patch { ..self, is_waxed: true }
    :dip(bath) if not @is_waxed => Patch { ..self, shade: @shade.plus(bath.layer()) }
    :boil_out => Patch { ..self, is_waxed: false }
    else => self
  }
}

pub fn Cloth.after(self, step: Step) -> Cloth {
  claim result.patches.size == @patches.size

  // A waxed region never changes color, and nothing but a bath changes a bare one.
  claim every region, patch in @patches {
    if patch.is_waxed or step is not :dip(_) { result.color_of(region) == @color_of(region) }
  }

  // A bath adds its dye to what's beneath, in every bare region.
  claim every region, patch in @patches {
    result.patches[region].shade == match step {
      :dip(bath) if not patch.is_waxed => patch.shade.plus(bath.layer())
      else => patch.shade
    }
  }

  // A boil-out clears all the wax. After any other step, there's wax where it was or has been put.
  claim if step is :boil_out { not result.has_wax() }
  claim every region, patch in @patches {
    step is :boil_out or result.patches[region].is_waxed == (patch.is_waxed or step.waxes(region))
  }

  // A bath or a boil-out wets the cloth, and only drying dries it.
  claim result.is_wet == (step is :dip(_) | :boil_out or (@is_wet and step is not :dry))

  Cloth {
    patches: List.filled_by(@patches.size, region => @patches[region].after(step, region)),
    is_wet: match step {
      :wax(_) => @is_wet
      :dip(_) | :boil_out => true
      :dry => false
    },
  }
}

// These two say what a list of steps leaves, in a form that a proof can take apart.
pub spec fn Patch.after_all(self, steps: [Step], region: Size) -> Patch {
  last = steps.last() else return self
  @after_all(steps[..steps.size - 1], region).after(last, region)
}

pub spec fn Cloth.is_wet_after(self, steps: [Step]) -> Bool {
  last = steps.last() else return @is_wet
  if last is :wax(_) { @is_wet_after(steps[..steps.size - 1]) } else { last is not :dry }
}

pub fn Cloth.after_all(self, steps: [Step]) -> Cloth {
  claim result.patches.size == @patches.size
  claim every region, patch in @patches { result.patches[region] == patch.after_all(steps, region) }
  claim result.is_wet == @is_wet_after(steps)

  // However many baths follow, wax holds its region's color until there's a boil-out.
  claim every region, patch in @patches {
    if patch.is_waxed and not steps.has(:boil_out) { result.patches[region] == patch }
  }

  // No sequence takes dye out, so the page can't promise to undo a stain.
  claim every region, patch in @patches { result.patches[region].shade.is_as_dark_as(patch.shade) }

  var cloth = self
  for step in steps { cloth = cloth.after(step) }
  cloth
}

// No step waxes or dips the cloth while it's wet, or waxes a region that it doesn't have.
pub spec fn Cloth.can_take(self, steps: [Step]) -> Bool {
  every at, step in steps {
    (step is :dry | :boil_out or not @is_wet_after(steps[..at]))
      and if step is :wax(regions) {
        every region in regions { 0 <= region < @patches.size }
      }
  }
}

// The cloth can take the steps, and they leave it dry and free of wax.
pub spec fn Cloth.is_finished_by(self, steps: [Step]) -> Bool {
  @can_take(steps)
    and not @is_wet_after(steps)
    and every region, patch in @patches { not patch.after_all(steps, region).is_waxed }
}

// Tests steps that come from outside, such as those of a saved job.
pub fn Cloth.check_steps(self, steps: [Step]) -> Bool {
  claim result == @is_finished_by(steps)

  var now = copy self
  for at, step in steps {
    invariant now.is_wet == @is_wet_after(steps[..at]) and now.patches.size == @patches.size
    invariant every region, patch in @patches {
      now.patches[region] == patch.after_all(steps[..at], region)
    }

    if now.is_wet and step is :wax(_) | :dip(_) { return false }
    if step is :wax(regions) and regions.any(region => region < 0 or region >= @patches.size) {
      return false
    }

    now = now.after(step)
  }

  not now.is_wet and not now.has_wax()
}

pub proof fn takes_one_more(start: Cloth, steps: [Step], step: Step) {
  claim start.can_take(steps + [step])
    == (start.can_take(steps)
      and (step is :dry | :boil_out or not start.is_wet_after(steps))
      and if step is :wax(regions) {
        every region in regions { 0 <= region < start.patches.size }
      })
}

// Steps can be done in two sittings.
pub proof fn plays_in_parts(start: Cloth, past: [Step], now: Cloth, rest: [Step]) {
  require now.patches.size == start.patches.size and now.is_wet == start.is_wet_after(past)
  require every region, patch in start.patches {
    now.patches[region] == patch.after_all(past, region)
  }

  claim start.is_wet_after(past + rest) == now.is_wet_after(rest)
  claim every region, patch in start.patches {
    patch.after_all(past + rest, region) == now.patches[region].after_all(rest, region)
  }

  claim start.can_take(past + rest) == (start.can_take(past) and now.can_take(rest))

  if rest.size > 0 { plays_in_parts(start, past, now, rest[..rest.size - 1]) }
}

// The same steps, except that the waxings may cover other regions.
pub spec fn differ_only_in_wax(these: [Step], those: [Step]) -> Bool {
  these.size == those.size and every at, step in these {
    if step is :wax(_) { those[at] is :wax(_) } else { step == those[at] }
  }
}

pub proof fn other_wax_can_be_taken(start: Cloth, these: [Step], those: [Step]) {
  require differ_only_in_wax(these, those)
  require every step in these {
    every region: Int {
      if step.waxes(region) { 0 <= region < start.patches.size }
    }
  }

  claim start.is_wet_after(these) == start.is_wet_after(those)
  claim if start.can_take(those) { start.can_take(these) }

  if these.size > 0 {
    last = these.size - 1
    other_wax_can_be_taken(start, these[..last], those[..last])
  }
}

pub proof fn less_wax_leaves_less(start: Cloth, less: [Step], more: [Step]) {
  require differ_only_in_wax(less, more)
  require every at, step in less {
    every region: Int {
      if step.waxes(region) { more[at].waxes(region) }
    }
  }

  claim every region, patch in start.patches {
    if patch.after_all(less, region).is_waxed { patch.after_all(more, region).is_waxed }
  }

  if less.size > 0 {
    last = less.size - 1
    less_wax_leaves_less(start, less[..last], more[..last])
  }
}

pub proof fn names_do_not_matter(start: Cloth, these: [Step], those: [Step]) {
  require these.size == those.size
  require every at, step in these { step.differs_only_in_name(those[at]) }
  claim start.is_wet_after(these) == start.is_wet_after(those)
  claim start.can_take(these) == start.can_take(those)
  claim every region, patch in start.patches {
    patch.after_all(these, region) == patch.after_all(those, region)
  }

  if these.size > 0 {
    last = these.size - 1
    names_do_not_matter(start, these[..last], those[..last])
  }
}
