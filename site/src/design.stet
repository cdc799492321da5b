// Everything that the designer decides before she begins.
import colors { Color }
import json { Json }
import unicode
import ./art/motif { Motif }
import ./rules/amounts { Weight }
import ./rules/cloth { Cloth, Step }
import ./rules/color { Tolerance, from_hex }
import ./rules/dye { Bath, Dye }
import ./rules/plan { Goal, Plan }
import ./rules/ration { Plans }
import ./rules/stock { Jar, Ledger, Stock, Supply }

// The search grows with the cube of this, and it runs after every change.
pub const most_dyes = 10

pub const longest_name = 30

// `removed` has each dye as it last left the shelf, since a cloth may still call for it.
pub type Design {
  pub motifs: List<Motif>,
  pub chosen: Int,
  pub cloth_color: Color,
  pub readonly dyes: List<Dye>,
  pub tolerance: Tolerance,
  pub weight: Weight = 700,
  pub stock: Stock = Stock {},
  pub readonly removed: List<Dye> = [],
} where 0 <= chosen < motifs.size and dyes.size <= most_dyes
  // Only these methods can change the shelf, and none of them gives two dyes one name or one jar.
  claim every method {
    if are_distinct(old @dyes) { are_distinct(@dyes) }
  }

pub Design is Json

spec fn are_distinct(dyes: [Dye]) -> Bool {
  every at, one in dyes {
    every other in dyes[..at] {
      unicode.name_key(one.name) != unicode.name_key(other.name) and one.id() != other.id()
    }
  }
}

pub fn example() -> Design {
  claim are_distinct(result.dyes)

  var made = Design {
    motifs: motif.ready_made(),
    chosen: 0,
    cloth_color: from_hex(0xfaf5e8),
    dyes: [],
    tolerance: :close,
  }

  made.add_dye("Gold", from_hex(0xf5bc1f))
  made.add_dye("Camwood red", from_hex(0xcc2f36))
  made.add_dye("Turquoise", from_hex(0x25aebb))
  made.add_dye("Indigo", from_hex(0x2a3f8f))
  made
}

pub fn Design.motif(self) -> Motif { @motifs[@chosen] }

pub fn Design.goal(self) -> Goal { Goal { targets: @motif().targets(), tolerance: @tolerance } }

pub fn Design.blank_cloth(self) -> Cloth { Cloth(@cloth_color, @motif().regions.size) }

pub fn Design.plans(self) -> Plans {
  // The flags are about the colors that she chose, on her own cloth.
  spec regions = @motifs[@chosen].regions
  spec planned = result.fitted
  claim planned.goal.tolerance == @tolerance
  claim planned.goal.targets == regions.map(region => region.target)
  claim planned.start == Cloth(@cloth_color, regions.size)
  claim planned.start.is_finished_by(planned.steps)

  // The baths are weighed out for this cloth, and there's dye in the jars for them all.
  spec weighed_by = Supply { weight: @weight, stock: @stock }
  claim weighed_by.weighs(planned.steps) and @stock.can_supply(planned.steps)

  // The proof about a new dye holds only if the search gets the whole shelf, in order.
  claim if ration.find(planned.goal, planned.start, @dyes, weighed_by) returns found {
    result == found
  }

  ration.find(@goal(), @blank_cloth(), @dyes, Supply { weight: @weight, stock: @stock })
}

pub fn Design.plan(self) -> Plan { @plans().fitted }

pub fn Design.caught_up(take self, later: Ledger) -> Design {
  claim result.dyes == old @dyes

  Design { ..self, stock: @stock.caught_up(later) }
}

pub fn Design.set_target(edit self, region: Int, target: Color) {
  @motifs[@chosen].regions[region].target = target
}

// Why a name can't be given to another dye, if it can't. The steps call for a dye by its name, so
// two mustn't share one.
pub fn Design.name_problem(self, name: Str) -> Text? { problem_beside(@dyes, name) }

// Why the dye of this name can't have the new one, if it can't.
pub fn Design.rename_problem(self, name: Str, new_name: Str) -> Text? {
  spec trimmed = unicode.trim(new_name)
  claim (result is none)
    == (not trimmed.is_empty() and trimmed.char_count() <= 30 and every one in @dyes {
      one.name == name or unicode.name_key(one.name) != unicode.name_key(trimmed)
    })

  if unicode.trim(new_name).char_count() > longest_name {
    return "A dye's name has at most {longest_name} characters."
  }

  problem_beside(@dyes.filter(one => one.name != name), new_name)
}

fn problem_beside(others: [Dye], typed: Str) -> Text? {
  name = unicode.trim(typed)
  if name.is_empty() { return "Give the dye a name." }
  taken = try others.first_where(one => is_called(one, name))
  "You already have a dye called {taken.name}."
}

fn is_called(one: Dye, name: Str) -> Bool { unicode.name_key(one.name) == unicode.name_key(name) }

pub fn Design.has_room_for_dye(self) -> Bool { @dyes.size < most_dyes }

pub fn Design.add_dye(edit self, name: Str, full_color: Color) {
  // It goes last, which is where the planner is proved to take no harm from it.
  claim identical(self, Design { ..old self, dyes: @dyes })
  claim @dyes == old @dyes or (@dyes.size > 0 and @dyes[..@dyes.size - 1] == old @dyes)
  claim (@dyes == old @dyes) == old (@dyes.size >= most_dyes or @name_problem(name) is not none)
  claim @dyes == old @dyes or @dyes.last()?.color == full_color

  if @has_room_for_dye() and @name_problem(name) is none {
    @dyes.push(dye.with_id(@id_for(name), unicode.trim(name), full_color))
  }
}

// A new dye takes the place of one that was removed under its name. Otherwise its id is one that
// no dye has had, since a renamed dye may have kept the key of this name.
fn Design.id_for(self, name: Str) -> Text {
  claim every one in @dyes { one.id() != result }

  gone = @removed.filter(one => not @dyes.any(other => other.id() == one.id()))
  if gone.last_where(one => is_called(one, name)) is some(put_back) { return put_back.id() }

  // A key has no capitals, so this can't become another name's.
  known = @known_dyes()
  var id = unicode.name_key(name)
  while known.any(one => one.id() == id) { id += " AGAIN" }
  id
}

// The shelf comes first, since a removed dye may have been put back.
pub fn Design.known_dyes(self) -> List<Dye> { @dyes + @removed }

pub fn Design.rename_dye(edit self, name: Str, new_name: Str) {
  // Only that dye's name changes, and it does unless there's a reason to refuse it.
  spec before = old self
  claim identical(self, Design { ..before, dyes: @dyes }) and @dyes.size == before.dyes.size
  claim every at, was in before.dyes {
    if was.name == name and before.rename_problem(name, new_name) is none {
      @dyes[at].name == unicode.trim(new_name)
    } else {
      @dyes[at] == was
    }
  }

  // No dye loses its color, its place, its percentage, its jar or its baths.
  claim every at, was in before.dyes {
    @dyes[at].color == was.color
      and @dyes[at].id() == was.id()
      and @stock.jar(@dyes[at]) == before.stock.jar(was)
  }

  if @rename_problem(name, new_name) is not none { return }
  @dyes = @dyes.map(one => if one.name == name { one.renamed(unicode.trim(new_name)) } else { one })
}

pub fn Design.recolor_dye(edit self, name: Str, full_color: Color) {
  if edit @dyes.first_where(one => one.name == name) is some(found) { found.color = full_color }
}

pub fn Design.remove_dye(edit self, name: Str) {
  at = @dyes.find_where(one => one.name == name) else return
  unwanted = @dyes.remove(at)
  @stock.put(unwanted, Jar {})
  @removed = @removed.filter(one => one.id() != unwanted.id()) + [unwanted]
}

// A dye that a cloth's steps call for, and that's no longer on the shelf as it was.
pub data ChangedDye { dye: Dye, is_removed: Bool }

// Each is listed once, in the order of its first bath. One that isn't removed has been recolored.
pub fn Design.changed_dyes(self, steps: [Step]) -> List<ChangedDye> {
  // No bath calls for a dye that she lacks without its being listed.
  claim every step in steps {
    if step is :dip(bath) {
      result.any(one => one.dye == bath.dye) or @colors_of(bath.dye).has(bath.dye.color)
    }
  }

  claim every one in result {
    (any step in steps { step is :dip(bath) and bath.dye == one.dye })
      and not @colors_of(one.dye).has(one.dye.color)
      and one.is_removed == @colors_of(one.dye).is_empty()
  }

  var changed = List<ChangedDye>()
  for step in steps {
    :dip(bath) = step else continue
    on_shelf = @colors_of(bath.dye)
    found = ChangedDye { dye: bath.dye, is_removed: on_shelf.is_empty() }
    if not on_shelf.has(bath.dye.color) and not changed.has(found) { changed.push(found) }
  }

  changed
}

// The color that this dye has on the shelf, if it's still there.
fn Design.colors_of(self, used: Dye) -> List<Color> {
  claim every shown: Color {
    result.has(shown) == any one in @dyes { one.color == shown and one.id() == used.id() }
  }

  @dyes.filter(one => one.id() == used.id()).map(one => one.color)
}

// The color that a scrap of the cloth would be after these baths.
pub fn Design.sample(self, baths: [Bath]) -> Color {
  Cloth(@cloth_color, 1).after_all(baths.map(bath => Step.dip(bath))).color_of(0)
}

// Puts a motif in the place of the one that it was made from, or else at the end, and chooses it.
pub fn Design.keep_motif(edit self, kept: Motif, original: Motif?) {
  if @motifs.find_where(one => one == original) is some(at) {
    @motifs[at] = kept
    @chosen = at
  } else {
    @motifs.push(kept)
    @chosen = @motifs.size - 1
  }
}

pub fn Design.remove_motif(edit self, unwanted: Motif) {
  at = @motifs.find(unwanted) else return
  if @motifs.size > 1 {
    self = Design { ..self, motifs: @motifs[..at] + @motifs[at + 1..], chosen: 0 }
  }
}
