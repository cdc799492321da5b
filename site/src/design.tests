import random
import ./rules/samples { scattered }

// Each motif's colors were mixed by hand from a sequence with this many baths and boil-outs.
test "the ready-made motifs are met, by sequences as short as those they were designed with" {
  for chosen, work in [(5, 2), (4, 1), (5, 2), (5, 2)] {
    found = Design { ..example(), chosen, tolerance: :strict }.plan()
    expect found.flagged.is_empty()
    expect (found.bath_count(), found.boil_out_count()) == work
  }
}

fn work_with(chosen: Int, added: [u32]) -> (Int, Int) {
  var stocked = Design { ..example(), chosen }
  for rgb in added { stocked.add_dye("Dye {rgb}", from_hex(rgb)) }
  found = stocked.plan()
  expect found.flagged.is_empty() and stocked.dyes.size == 4 + added.size
  (found.bath_count(), found.boil_out_count())
}

test "dyes that a motif doesn't need don't lengthen its sequence" {
  (sankofa, hibiscus) = (0, 3)
  expect work_with(sankofa, []) == (5, 2)
  expect work_with(sankofa, [0x000000]) == (5, 2)
  expect work_with(hibiscus, []) == (5, 2)
  expect work_with(hibiscus, [0x7a4a26]) == (5, 2)
  expect work_with(hibiscus, [0x7a4a26, 0xd6338a, 0xf7e733, 0x2e8b3d, 0x222226]) == (5, 2)
}

test "nor does a dark dye that comes first on the shelf" {
  dark = Dye { name: "Dark", color: from_hex(each(0x000000, 0x7a4a26, 0x222226)) }
  found = Design { ..example(), chosen: each(0, 3), dyes: [dark] + example().dyes }.plan()
  expect (found.flagged.size, found.bath_count(), found.boil_out_count()) == (0, 5, 2)
}

// A dye is added to the example's, for targets that each take one more bath than the last.
fn before_and_after(targets: [u32], added: u32) -> (Plan, Plan) {
  goal = Goal { targets: targets.map(from_hex), tolerance: :strict }
  (start, dyes) = (Cloth(example().cloth_color, targets.size), example().dyes)
  more = dyes + [Dye { name: "New", color: from_hex(added) }]
  (planner.find(goal, start, dyes), planner.find(goal, start, more))
}

test "a dye that's nearly one of the targets doesn't lead the search astray" {
  (before, after) = before_and_after([0xeca19d, 0xc82d31, 0xc42711, 0xaf1108, 0x8c0302], 0xf29389)
  expect before.bath_count() == 4 and after.steps == before.steps
}

test "a color that takes more than three baths is still met once there's another dye" {
  (before, after) = before_and_after([0xf8e389, 0xeea711, 0x387e0d, 0x355209, 0x334202], 0xb394c7)
  expect before.flagged.is_empty() and before.baths_on(4).size > 3
  expect after.flagged.is_empty()
}

test "and keeping that color doesn't keep the new dye from meeting its own" {
  targets: List<u32> = [0xf8e389, 0xeea711, 0x387e0d, 0x355209, 0x334202, 0xaf8eb5]
  (before, after) = before_and_after(targets, 0xb394c7)
  expect before.flagged == [5] and after.flagged.is_empty()
}

// No search can try every sequence for these, so the limit is what this one took when it was last
// improved, with 2 for a bath and 3 for a boil-out. Lower it if the search gets better.
test "twelve designs of eight regions, with a full shelf, take no more work than they did" {
  var stocked = example(), rng = random.new(5), work = 0
  for number in 0..6 { stocked.add_dye("Dye {number}", scattered(u32(number))) }
  for _ in 0..12 {
    for region in 0..8 {
      baths = List.filled_by(2, _ => Bath {
        dye: stocked.dyes[rng.below(10)],
        strength: rng.below(4) + 1,
      })

      stocked.set_target(region, stocked.sample(baths))
    }

    found = stocked.plan()
    expect found.flagged.is_empty()
    work += 2 * found.bath_count() + 3 * found.boil_out_count()
  }

  expect work <= 326
}

test "two blacks are planned from a shelf of pale dyes, without the search hanging" {
  targets: List<u32> = [
    0x4b604f, 0x5f7758, 0x4d8867, 0x5c7876, 0x6f5b3a, 0x657b65, 0x100618, 0x080403,
  ]
  shelf: List<u32> = [
    0xf483db, 0xbbfab1, 0xcbbbf4, 0xa6dc94, 0xf484e3, 0x90eb9d, 0x9f91a1, 0xd7cea1, 0x98e0cb,
    0xaaa9b6,
  ]
  var pale = Design { ..example(), dyes: [] }
  for rgb in shelf { pale.add_dye("Dye {rgb}", from_hex(rgb)) }
  for region, rgb in targets { pale.set_target(region, from_hex(rgb)) }
  expect pale.plan().flagged.is_empty()
}

// Any part of the search that multiplied with the baths would run out of time here.
test "the search ends on pale shelves, however many baths its colors take" {
  set_time_limit(120s)
  var rng = random.new(8), deepest = 0
  for _ in 0..12 {
    var pale = Design { ..example(), dyes: [] }
    for number in 0..most_dyes {
      pale.add_dye("Dye {number}", from_hex(u32(rng.below(0x1000000)) | 0x808080))
    }

    baths = pale.dyes.map(jar => Bath { dye: jar, strength: 4 })
    for region in 0..8 {
      mix = if region < 5 { baths[2 * region..2 * region + 2] } else { baths[..region + 3] }
      pale.set_target(region, pale.sample(mix))
    }

    found = pale.plan()
    expect found.flagged.all(region => region >= 5)
    deepest = max(deepest, found.baths_on(7).size)
  }

  expect deepest >= 8
}

// Any part of the refitting that multiplied with the baths would run out of time here. On a cloth
// of one gram, every bath takes 0.1 g, so that's where rounding matters most.
test "a full shelf of short jars is planned in good time, at the lightest and heaviest weights" {
  set_time_limit(120s)
  (weight, most_held) = each((1, 3), (700, 420), (50_000, 30_000))
  var rng = random.new(3)
  for palest in [0x000000, 0x808080, 0x808080] {
    var short = Design { ..example(), dyes: [], weight, tolerance: :strict }
    for number in 0..most_dyes {
      short.add_dye("Dye {number}", from_hex(u32(rng.below(0x1000000) | palest)))
      short.stock.set_holds(short.dyes[number], rng.below(most_held))
    }

    baths = short.dyes.map(jar => Bath { dye: jar, strength: 4 })
    for region in 0..8 {
      short.set_target(region, short.sample(baths[region..region + 3]))
    }

    found = short.plans()
    expect not short.stock.fits(found.usual.steps) and short.stock.fits(found.fitted.steps)
    expect found.fitted.bath_count() > 0
  }
}

// Two quarters of Turquoise take 10.6 g and a half 10.5 g, so 21.0 g and 31.5 g can't be split.
test "Hibiscus is met without Indigo, however much more Turquoise there is than it needs" {
  var short = Design { ..example(), chosen: 3 }
  for (at, holds) in [(0, 200), (3, 0), (2, each(160, 209, 210, 211, 315))] {
    short.stock.set_holds(short.dyes[at], holds)
  }

  expect short.plan().flagged == []
}

// Sankofa's bird takes four baths, and so depends on the other regions'. One of those gets a color
// that's likely to be flagged, and most designs have short jars too.
fn hard_design(seed: Int) -> Design {
  var rng = random.new(u64(seed))
  var made = Design { ..example(), tolerance: [Tolerance.strict, :strict, :close][rng.below(3)] }
  made.set_target(rng.below(6), from_hex(u32(rng.below(0x1000000))))
  for one in copy made.dyes {
    if seed % 4 > 0 and rng.below(2) == 0 { made.stock.set_holds(one, rng.below(420)) }
  }

  made
}

test "accepting each flagged color in turn meets it, and flags no other, through a save too" {
  set_time_limit(120s)
  batch = each(0..10)
  for seed in 30 * batch..30 * (batch + 1) {
    var current = hard_design(seed), shown = current.plan()
    while shown.flagged.last() is some(region) {
      var expected = current.motif().targets()
      expected[region] = shown.finished.color_of(region)
      current.accept_color(shown, region)
      current = json.decode<Design>(json.encode(current))
      after = current.plan()
      expect current.motif().targets() == expected
      expect after.flagged.all(other => other != region and shown.flagged.has(other))
      shown = after
    }
  }
}

// Bird is met only by the sequence that Border's color was accepted from.
fn after_accepting() -> Design {
  var made = Design { ..example(), tolerance: :strict }
  made.set_target(1, from_hex(0x800080))
  made.set_target(6, from_hex(0x003000))
  made.accept_color(made.plan(), 1)
  expect not made.motif().kept_steps.is_empty()
  made
}

test "a sequence is kept only if the search wouldn't do as well without it" {
  var light = example()
  light.set_target(0, from_hex(0xf0f0ff))
  light.accept_color(light.plan(), 0)
  expect light.motif().kept_steps.is_empty()
}

test "a kept sequence follows a dye's name and the weights, and outlasts other changes" {
  var later = after_accepting()
  (before, saved) = (later.plan(), later.motif())
  later.rename_dye("Gold", "Ochre")
  later.weight = 1400
  later.keep_motif(motif.ready_made()[1], none)
  later.keep_motif(Motif { ..saved, name: "Redrawn", kept_steps: [] }, saved)
  after = later.plan()
  expect after.finished == before.finished and after.steps.size == before.steps.size
  for at, step in after.steps {
    if step is :dip(bath) and before.steps[at] is :dip(was) {
      expect bath.dye.name == was.dye.name.replace("Gold", "Ochre")
      expect bath.amounts?.dye == 105 * Int(was.strength)
    }
  }

  later.set_target(7, later.sample([Bath { dye: later.dyes[1], strength: 1 }]))
  expect later.plan().flagged == []
}

test "a kept sequence gives way to a shorter one, and to the jars" {
  var later = after_accepting()
  later.stock.set_holds(later.dyes[0], 0)
  expect stock.total(later.plan().steps, later.dyes[0]) == 0
  for region in 0..8 { later.set_target(region, later.cloth_color) }
  expect later.plans().usual.steps == [] and later.plan().steps == []
}

test "a kept sequence isn't changed by adding a dye, even one that's put back" {
  var later = after_accepting()
  gone = example().dyes.get(each(0..5))
  if gone is some(one) { later.remove_dye(one.name) }
  before = later.kept_plan()
  later.add_dye(gone?.name else "Black", gone?.color else from_hex(0x101010))
  expect later.kept_plan() == before
}

test "kept steps that don't suit a redrawn motif are passed over" {
  var later = after_accepting()
  later.keep_motif(motif.ready_made()[1], later.motif())
  expect later.plan() == Design { ..example(), chosen: 1, tolerance: :strict }.plan()
}

test "a dye that's put back as it was isn't called changed, however its name is written" {
  var changed = example()
  indigo = changed.dyes[3]
  steps: List<Step> = [:dip(Bath { dye: indigo, strength: 1 }), :dry]
  changed.remove_dye("Indigo")
  expect changed.changed_dyes(steps + steps) == [ChangedDye { dye: indigo, is_removed: true }]
  changed.add_dye("INDIGO", indigo.color)
  expect changed.changed_dyes(steps).is_empty()
  changed.recolor_dye("INDIGO", from_hex(0x803090))
  expect changed.changed_dyes(steps) == [ChangedDye { dye: indigo, is_removed: false }]
}

test "a new name is trimmed, and refused if it's blank, too long or another dye's" {
  var shelf = example()
  for (typed, reason) in [
    ("   ", "Give the dye a name."),
    (" indigo", "You already have a dye called Indigo."),
    ("é".repeat(31), "A dye's name has at most 30 characters."),
  ] {
    expect shelf.rename_problem("Gold", typed) == reason
    shelf.rename_dye("Gold", typed)
    expect shelf == example()
  }

  for name in ["GOLD", "é".repeat(30), "Gold"] {
    shelf.rename_dye(shelf.dyes[0].name, " {name} ")
    expect shelf.dyes[0].name == name
  }

  expect shelf == example()
}

test "a removed dye is put back by its last name, and not by an earlier one or by a rename" {
  var shelf = example()
  indigo = shelf.dyes[3]
  steps: List<Step> = [:dip(Bath { dye: indigo, strength: 1 }), :dry]
  shelf.rename_dye("Indigo", "Vat blue")
  expect shelf.changed_dyes(steps).is_empty()

  shelf.remove_dye("Vat blue")
  shelf.add_dye("Indigo", indigo.color)
  shelf.rename_dye("Indigo", "Vat blue")
  expect shelf.changed_dyes(steps) == [ChangedDye { dye: indigo, is_removed: true }]

  shelf.rename_dye("Vat blue", "Navy")
  shelf.add_dye("VAT BLUE", indigo.color)
  expect shelf.changed_dyes(steps).is_empty()
}

// There are few names, so that they often clash or are used again.
type Name = Int where 0 <= it < 5
type Place = Int where 0 <= it < 4
type Edit = add(Name) | rename(Place, Name) | remove(Place) | fill(Place, u8)

const names: List<Text> = ["Gold", "GOLD", "Indigo", "Marigold", "Gold AGAIN"]

// The model has no ids, and keeps each jar with its dye.
data Row { name: Text, color: Color, holds: Int? = none }

test "each dye keeps its color, place and jar through any series of edits" (edits: List<Edit>) {
  var shelf = Design { ..example(), dyes: [] }, rows = List<Row>()
  for number, next in [Edit.add(0), :fill(0, 50), :add(2)] + edits {
    holder = names.map(name => rows.find_where(row => row.name.lower_ascii() == name.lower_ascii()))
    match next {
      :add(name) => {
        shelf.add_dye(names[name], scattered(u32(number)))
        if holder[name] is none {
          rows.push(Row { name: names[name], color: scattered(u32(number)) })
        }
      }
      :rename(at, name) if at < rows.size => {
        shelf.rename_dye(rows[at].name, names[name])
        if holder[name] is none or holder[name] == at { rows[at].name = names[name] }
      }
      :remove(at) if at < rows.size => shelf.remove_dye(rows.remove(at).name)
      :fill(at, grams) if at < rows.size => {
        shelf.stock.set_holds(shelf.dyes[at], grams)
        rows[at].holds = grams
      }
      else => {}
    }

    expect rows == shelf.dyes.map(one => Row {
      name: one.name,
      color: one.color,
      holds: shelf.stock.jar(one).holds(),
    })
  }
}

// The jars are short, and the two dyes are alike, so a tie that went by name would show.
test "renaming a dye changes nothing in the sequence but that name" {
  var before = Design { ..example(), chosen: each(0..4) }
  before.add_dye("Navy", before.dyes[3].color)
  for one in before.dyes[3..].list() { before.stock.set_holds(one, 60) }
  before.stock.set_percent(before.dyes[3], 25)

  var after = copy before
  after.rename_dye("Indigo", "Vat blue")
  after.rename_dye("Navy", "Indigo")
  expected = before.plan().steps.map(step => match step {
    :dip(bath) => Step.dip(Bath {
      ..bath,
      dye: after.dyes[before.dyes.find(bath.dye) else panic("it's on the shelf")],
    })
    else => step
  })

  expect after.plan().steps == expected
}

test "a jar that was saved under its dye's name stays with the dye, through a rename and a save" {
  old_save = `{"motifs":`
    + json.encode(example().motifs)
    + `,"chosen":0,"cloth_color":"#faf5e8",`
    + `"dyes":[{"name":"Indigo","color":"#2a3f8f"}],"tolerance":"close","weight":700,`
    + `"stock":{"jars":{"indigo":{"percent":50,"holds":400}},"ledger":{"version":0,"drawn":{}}}}`
  var opened = json.decode<Design>(old_save)
  opened.rename_dye("Indigo", "Vat blue")
  again = json.decode<Design>(json.encode(opened))
  expect again.dyes[0].name == "Vat blue"
  expect again.stock.jar(again.dyes[0]) == Jar { percent: 50, balance: 400 }
}
