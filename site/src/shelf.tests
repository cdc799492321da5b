// Adding, renaming, recoloring and removing a design's dyes.
import json
import ./design { Design, example }
import ./rules/color { from_hex }
import ./rules/dye { Bath }
import ./rules/samples { scattered }
import ./rules/stock { Jar }
import ./sample_designs { example_of, stocked }

test "a dye that's put back as it was isn't called changed, however its name is written" {
  var changed = example()
  indigo = changed.shelf.dyes[3]
  steps: List<Step> = [:dip(Bath { dye: indigo, strength: 1 }), :dry]
  changed.remove_dye("Indigo")
  expect changed.shelf.changed_dyes(steps + steps) == [ChangedDye { dye: indigo, is_removed: true }]
  changed.add_or_put_back_dye("INDIGO", indigo.color, on_bench: [])
  expect changed.shelf.changed_dyes(steps).is_empty()
  changed.recolor_dye("INDIGO", from_hex(0x803090))
  expect changed.shelf.changed_dyes(steps) == [ChangedDye { dye: indigo, is_removed: false }]
}

test "a new name is trimmed, and refused if it's blank, too long or another dye's" {
  var current = example()
  for (typed, reason) in [
    ("   ", "Give the dye a name."),
    (" indigo", "You already have a dye called Indigo."),
    ("é".repeat(31), "A dye's name has at most 30 characters."),
  ] {
    expect current.shelf.why_not_rename("Gold", typed, on_bench: []) == reason
    current.rename_dye("Gold", typed, on_bench: [])
    expect current == example()
  }

  for name in ["GOLD", "é".repeat(30), "Gold"] {
    current.rename_dye(current.shelf.dyes[0].name, " {name} ", on_bench: [])
    expect current.shelf.dyes[0].name == name
  }

  expect current == example()
}

test "a removed dye is put back by its last name, and not by an earlier one or by a rename" {
  var current = example()
  indigo = current.shelf.dyes[3]
  steps: List<Step> = [:dip(Bath { dye: indigo, strength: 1 }), :dry]
  current.rename_dye("Indigo", "Vat blue", on_bench: [])
  expect current.shelf.changed_dyes(steps).is_empty()

  current.remove_dye("Vat blue")
  current.add_or_put_back_dye("Indigo", indigo.color, on_bench: [])
  current.rename_dye("Indigo", "Vat blue", on_bench: [])
  expect current.shelf.changed_dyes(steps) == [ChangedDye { dye: indigo, is_removed: true }]

  current.rename_dye("Vat blue", "Navy", on_bench: [])
  current.add_or_put_back_dye("VAT BLUE", indigo.color, on_bench: [])
  expect current.shelf.changed_dyes(steps).is_empty()
}

// There are few names, so that they often clash or are used again.
type Name = Int where 0 <= it < 5
type Place = Int where 0 <= it < 4
type Edit = add(Name) | rename(Place, Name) | remove(Place) | fill(Place, u8)

const names: List<Text> = ["Gold", "GOLD", "Indigo", "Marigold", "Gold AGAIN"]

// The model has no ids, and keeps each jar with its dye.
data Row { name: Text, color: Color, holds: Int? = none }

test "each dye keeps its color, place and jar through any series of edits" (edits: List<Edit>) {
  var current = stocked([]), rows = List<Row>()
  for number, next in [Edit.add(0), :fill(0, 50), :add(2)] + edits {
    holder = names.map(name => rows.find_where(row => row.name.lower_ascii() == name.lower_ascii()))
    match next {
      :add(name) => {
        current.add_or_put_back_dye(names[name], scattered(u32(number)), on_bench: [])
        if holder[name] is none {
          rows.push(Row { name: names[name], color: scattered(u32(number)) })
        }
      }
      :rename(at, name) if at < rows.size => {
        current.rename_dye(rows[at].name, names[name], on_bench: [])
        if holder[name] is none or holder[name] == at { rows[at].name = names[name] }
      }
      :remove(at) if at < rows.size => current.remove_dye(rows.remove(at).name)
      :fill(at, grams) if at < rows.size => {
        current.stock.set_holds(current.shelf.dyes[at], grams)
        rows[at].holds = grams
      }
      else => {}
    }

    expect rows == current.shelf.dyes.map(one => Row {
      name: one.name,
      color: one.color,
      holds: current.stock.jar(one).holds(),
    })
  }
}

// The jars are short, and the two dyes are alike, so a tie that went by name would show.
test "renaming a dye changes nothing in the sequence but that name" {
  var before = example_of(each(0..4))
  before.add_or_put_back_dye("Navy", before.shelf.dyes[3].color, on_bench: [])
  for one in before.shelf.dyes[3..].list() { before.stock.set_holds(one, 60) }
  before.stock.set_percent(before.shelf.dyes[3], 25)

  var after = copy before
  after.rename_dye("Indigo", "Vat blue", on_bench: [])
  after.rename_dye("Navy", "Indigo", on_bench: [])
  expected = before.plan().steps.map(step => match step {
    :dip(bath) => Step.dip(Bath {
      ..bath,
      dye: after.shelf.dyes[before.shelf.dyes.find(bath.dye) else panic("it's on the shelf")],
    })
    else => step
  })

  expect after.plan().steps == expected
}

test "a jar that was saved under its dye's name stays with the dye, through a rename and a save" {
  old_save = `{"motifs":`
    + json.encode(example().motifs)
    + `,"chosen":0,"cloth_color":"#faf5e8",`
    + `"dyes":[{"name":"Indigo","color":"#2a3f8f"}],"tolerance":"close","weight":700,`
    + `"stock":{"jars":{"indigo":{"percent":50,"holds":400}},"ledger":{"version":0,"drawn":{}}}}`
  var opened = json.decode<Design>(old_save)
  opened.rename_dye("Indigo", "Vat blue", on_bench: [])
  again = json.decode<Design>(json.encode(opened))
  expect again.shelf.dyes[0].name == "Vat blue"
  expect again.stock.jar(again.shelf.dyes[0]) == Jar { percent: 50, balance: 400 }
}
