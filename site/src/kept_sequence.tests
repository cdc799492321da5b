import random

// Sankofa's bird takes four baths, and so depends on the other regions'. One of those gets a color
// that's likely to be flagged, and most designs have short jars too.
fn hard_design(seed: Int) -> Design {
  var rng = random.new(u64(seed))
  var made = Design { ..example(), tolerance: [Tolerance.strict, :strict, :close][rng.below(3)] }
  made.set_target(rng.below(6), from_hex(u32(rng.below(0x1000000))))
  for one in copy made.shelf.dyes {
    if seed % 4 > 0 and rng.below(2) == 0 { made.stock.set_holds(one, rng.below(420)) }
  }

  made
}

test "accepting each flagged color in turn meets it, and flags no other, through a save too" {
  set_time_limit(120s)
  batch = each(0..10)
  for seed in 30 * batch..30 * (batch + 1) {
    var current = hard_design(seed), shown = current.plan()
    while shown.flagged.last() is some(region) {
      var expected = current.motif().targets()
      expected[region] = shown.finished.color_of(region)
      current.accept_color(shown, region)
      current = json.decode<Design>(json.encode(current))
      after = current.plan()
      expect current.motif().targets() == expected
      expect after.flagged.all(other => other != region and shown.flagged.has(other))
      shown = after
    }
  }
}

// Bird is met only by the sequence that Border's color was accepted from.
fn after_accepting() -> Design {
  var made = Design { ..example(), tolerance: :strict }
  made.set_target(1, from_hex(0x800080))
  made.set_target(6, from_hex(0x003000))
  made.accept_color(made.plan(), 1)
  expect not made.motif().kept_steps.is_empty()
  made
}

test "a sequence is kept only if the search wouldn't do as well without it" {
  var light = example()
  light.set_target(0, from_hex(0xf0f0ff))
  light.accept_color(light.plan(), 0)
  expect light.motif().kept_steps.is_empty()
}

test "a kept sequence follows a dye's name and the weights, and outlasts other changes" {
  var later = after_accepting()
  (before, saved) = (later.plan(), later.motif())
  later.rename_dye("Gold", "Ochre", on_bench: [])
  later.weight = 1400
  later.save_motif(motif.ready_made()[1], none)
  later.save_motif(Motif { ..saved, name: "Redrawn", kept_steps: [] }, saved)
  after = later.plan()
  expect after.finished == before.finished and after.steps.size == before.steps.size
  for at, step in after.steps {
    if step is :dip(bath) and before.steps[at] is :dip(was) {
      expect bath.dye.name == was.dye.name.replace("Gold", "Ochre")
      expect bath.amounts?.dye == 105 * Int(was.strength)
    }
  }

  later.set_target(7, later.sample([Bath { dye: later.shelf.dyes[1], strength: 1 }]))
  expect later.plan().flagged == []
}

test "a kept sequence gives way to a shorter one, and to the jars" {
  var later = after_accepting()
  later.stock.set_holds(later.shelf.dyes[0], 0)
  expect stock.total(later.plan().steps, later.shelf.dyes[0]) == 0
  for region in 0..8 { later.set_target(region, later.cloth_color) }
  expect later.plans().usual.steps == [] and later.plan().steps == []
}

test "a kept sequence isn't changed by adding a dye, even one that's put back" {
  var later = after_accepting()
  gone = example().shelf.dyes.get(each(0..5))
  if gone is some(one) { later.remove_dye(one.name) }
  before = later.kept_plan()
  later.add_or_put_back_dye(
    gone?.name else "Black",
    gone?.color else from_hex(0x101010),
    on_bench: [],
  )
  expect later.kept_plan() == before
}

test "kept steps that don't suit a redrawn motif are passed over" {
  var later = after_accepting()
  later.save_motif(motif.ready_made()[1], later.motif())
  expect later.plan() == Design { ..example(), chosen: 1, tolerance: :strict }.plan()
}
