// The designer's dyes: what they may be called, and which of them a bath means.
//
// A dye is known by its id, and not by its name or its color. Its jar, the ledger and every bath go
// by that. A bath has its own copy of the dye as it was, so a cloth on the bench can outlast any
// change here. The dye that it means is the one with the same id.
//
// - A new dye's id is the key of its name, unless that's taken. A rename or a new color keeps it.
// - An id is taken for good, so that no new dye can inherit another's baths. It's in `dyes` while
//   its dye is on the shelf, in `removed` once that has left, and in `undone_ids` if Undo or Redo
//   has gone to a shelf that never had it. An id that the bench calls for is taken too, since the
//   bench is saved apart, and may outlast the design.
// - The one way to give an id again is to put its dye back, by adding it under its name.
//
// Wherever it's passed, `on_bench` has the dyes that the cloth on the bench calls for, under the
// names that its steps show. It's empty only if there's no cloth, or it has no baths.
import colors { Color }
import unicode
import ./rules/cloth { Step }
import ./rules/dye { Dye }

// The search grows with the cube of this, and it runs after every change.
pub const most_dyes = 10

pub const longest_name = 30

// `removed` has each dye as it last left, for the steps to show its name, and to put it back by.
pub type Shelf {
  pub readonly dyes: List<Dye>,
  pub readonly removed: List<Dye>,
  pub readonly undone_ids: List<Text>,
} where dyes.size <= most_dyes
  // Only these methods can change the shelf, and none of them gives two dyes one name or one jar.
  claim every method {
    if are_distinct(old @dyes) { are_distinct(@dyes) }
  }

pub spec fn are_distinct(dyes: [Dye]) -> Bool {
  every at, one in dyes {
    every other in dyes[..at] {
      unicode.name_key(one.name) != unicode.name_key(other.name) and one.id() != other.id()
    }
  }
}

pub fn Shelf.new() -> Shelf { Shelf { dyes: [], removed: [], undone_ids: [] } }

// A saved shelf isn't checked for two dyes with one name.
pub fn Shelf.from_saved(
  take dyes: List<Dye>,
  take removed: List<Dye>,
  take undone_ids: List<Text>,
) -> Shelf {
  require dyes.size <= most_dyes

  Shelf { dyes, removed, undone_ids }
}

pub fn Shelf.has_room(self) -> Bool { @dyes.size < most_dyes }

// The dyes whose names a cloth's baths follow. Those on the shelf come first, since a removed dye
// may have been put back.
pub fn Shelf.known_dyes(self) -> List<Dye> { @dyes + @removed }

pub fn Shelf.has_used(self, id: Text) -> Bool { has_id(@known_dyes(), id) or @undone_ids.has(id) }

fn has_id(dyes: [Dye], id: Str) -> Bool { dyes.any(dye => dye.id() == id) }

fn is_called(dye: Dye, name: Str) -> Bool { unicode.name_key(dye.name) == unicode.name_key(name) }

// The last of these dyes that has this name and isn't on the shelf.
fn Shelf.missing_dye_called(self, typed: Str, among: [Dye]) -> Dye? {
  among.last_where(dye => is_called(dye, unicode.trim(typed)) and not has_id(@dyes, dye.id()))
}

fn Shelf.new_id(self, name: Str, on_bench: [Dye]) -> Text {
  claim not @has_used(result) and not has_id(on_bench, result)

  // A key has no capitals, so this can't become another name's.
  var id = unicode.name_key(name)
  while @has_used(id) or has_id(on_bench, id) { id += " AGAIN" }
  id
}

// The reason to refuse this name for one more dye, if there is one.
pub fn Shelf.why_not_add(self, name: Str) -> Text? { blank_or_taken(name, @dyes) }

// The reason to refuse the new name for the dye of this name, if there is one.
pub fn Shelf.why_not_rename(self, name: Str, new_name: Str, on_bench: [Dye]) -> Text? {
  spec trimmed = unicode.trim(new_name)
  claim (result is none)
    == (not trimmed.is_empty()
      and trimmed.char_count() <= 30
      and (every one in @dyes {
        one.name == name or unicode.name_key(one.name) != unicode.name_key(trimmed)
      })
      and every one in on_bench {
        has_id(@dyes, one.id()) or unicode.name_key(one.name) != unicode.name_key(trimmed)
      })

  if unicode.trim(new_name).char_count() > longest_name {
    return "A dye's name has at most {longest_name} characters."
  }

  if blank_or_taken(new_name, @dyes.filter(dye => dye.name != name)) is some(reason) {
    return reason
  }

  wanted = try @missing_dye_called(new_name, on_bench)
  "The cloth on the bench calls for {wanted.name}, and adding a dye with that name puts it back."
}

// The steps show a dye by its name, so two mustn't share one.
fn blank_or_taken(typed: Str, others: [Dye]) -> Text? {
  name = unicode.trim(typed)
  if name.is_empty() { return "Give the dye a name." }
  taken = try others.first_where(dye => is_called(dye, name))
  "You already have a dye called {taken.name}."
}

// The wanted name, with a number after it if the shelf or the bench already uses it.
pub fn Shelf.free_name(self, wanted: Str, on_bench: [Dye]) -> Text {
  var name: Text = wanted, number = 1
  while @why_not_add(name) is not none or on_bench.any(dye => is_called(dye, name)) {
    number += 1
    name = "{wanted} {number}"
  }

  name
}

// Takes a dye that she has entered. If a removed one had this name, this is that one again.
pub fn Shelf.add_or_put_back(edit self, name: Str, full_color: Color, on_bench: [Dye]) {
  claim @adds_to(old self, name, full_color) and @inherits_only_by_name(old self, on_bench)

  put_back = @missing_dye_called(name, on_bench) else @missing_dye_called(name, @removed)
  @put_last(put_back?.id() else @new_id(name, on_bench), name, full_color)
}

// Takes a dye that the page has suggested. That's always a new one, whatever it's called.
pub fn Shelf.take_suggestion(edit self, name: Str, full_color: Color, on_bench: [Dye]) {
  claim @adds_to(old self, name, full_color) and @inherits_nothing(old self, on_bench)

  @put_last(@new_id(name, on_bench), name, full_color)
}

fn Shelf.put_last(edit self, id: Text, name: Str, full_color: Color) {
  proved require every one in @dyes { one.id() != id }

  if @has_room() and @why_not_add(name) is none {
    @dyes.push(dye.with_id(id, unicode.trim(name), full_color))
  }
}

// A dye goes last, which is where the search is proved to take no harm from it.
pub spec fn Shelf.adds_to(self, before: Shelf, name: Str, full_color: Color) -> Bool {
  identical(self, Shelf { ..before, dyes: @dyes })
    and (@dyes == before.dyes or (@dyes.size > 0 and @dyes[..@dyes.size - 1] == before.dyes))
    and (@dyes == before.dyes)
      == (before.dyes.size >= most_dyes or before.why_not_add(name) is not none)
    and (@dyes == before.dyes or @dyes.last()?.color == full_color)
}

// The added dye takes over a cloth's baths only if it has the name of a dye that was removed.
pub spec fn Shelf.inherits_only_by_name(self, before: Shelf, on_bench: [Dye]) -> Bool {
  if @dyes != before.dyes and @dyes.last() is some(added) and has_id(on_bench, added.id()) {
    (any one in on_bench { one.id() == added.id() and is_called(one, added.name) })
      or any one in @removed { one.id() == added.id() and is_called(one, added.name) }
  }
}

// The added dye has no part in the bench's baths, or in those of any dye that the shelf has had.
pub spec fn Shelf.inherits_nothing(self, before: Shelf, on_bench: [Dye]) -> Bool {
  if @dyes != before.dyes and @dyes.last() is some(added) {
    not before.has_used(added.id()) and not has_id(on_bench, added.id())
  }
}

pub fn Shelf.rename(edit self, name: Str, new_name: Str, on_bench: [Dye]) {
  claim @renames(old self, name, new_name, on_bench)

  if @why_not_rename(name, new_name, on_bench) is not none { return }
  @dyes = @dyes.map(dye => if dye.name == name { dye.renamed(unicode.trim(new_name)) } else { dye })
}

// Only that dye's name changes, and it does unless there's a reason to refuse it. No dye loses its
// color, its place or its id.
pub spec fn Shelf.renames(self, before: Shelf, name: Str, new_name: Str, on_bench: [Dye]) -> Bool {
  identical(self, Shelf { ..before, dyes: @dyes })
    and @dyes.size == before.dyes.size
    and every at, was in before.dyes {
      @dyes[at].color == was.color
        and @dyes[at].id() == was.id()
        and if was.name == name and before.why_not_rename(name, new_name, on_bench) is none {
          @dyes[at].name == unicode.trim(new_name)
        } else {
          @dyes[at] == was
        }
    }
}

pub fn Shelf.recolor(edit self, name: Str, full_color: Color) {
  if edit @dyes.first_where(dye => dye.name == name) is some(found) { found.color = full_color }
}

// Returns the dye, if there was one of this name.
pub fn Shelf.remove(edit self, name: Str) -> Dye? {
  // Its id is never given to a new dye.
  claim every id: Text {
    if (old self).has_used(id) { @has_used(id) }
  }

  unwanted = @dyes.remove(try @dyes.find_where(dye => dye.name == name))
  @removed = @removed.filter(dye => dye.id() != unwanted.id()) + [unwanted]
  unwanted
}

// What Undo or Redo makes of this shelf.
pub fn Shelf.restored(self, earlier: Shelf) -> Shelf {
  claim result.dyes == earlier.dyes
  claim every id: Text {
    if @has_used(id) { result.has_used(id) }
  }

  ids = @undone_ids + @known_dyes().map(dye => dye.id())
  Shelf { ..earlier, undone_ids: ids.filter(id => not has_id(earlier.known_dyes(), id)) }
}

// A dye that a cloth's steps call for, and that's no longer on the shelf as it was.
pub data ChangedDye { dye: Dye, is_removed: Bool }

// Each is listed once, in the order of its first bath. One that isn't removed has been recolored.
pub fn Shelf.changed_dyes(self, steps: [Step]) -> List<ChangedDye> {
  // No bath calls for a dye that she lacks without its being listed.
  claim every step in steps {
    if step is :dip(bath) {
      result.any(one => one.dye == bath.dye) or @has_unchanged(bath.dye)
    }
  }

  claim every one in result {
    (any step in steps { step is :dip(bath) and bath.dye == one.dye })
      and not @has_unchanged(one.dye)
      and one.is_removed == every dye in @dyes { dye.id() != one.dye.id() }
  }

  var changed = List<ChangedDye>()
  for step in steps {
    :dip(bath) = step else continue
    found = ChangedDye { dye: bath.dye, is_removed: not has_id(@dyes, bath.dye.id()) }
    if not @has_unchanged(bath.dye) and not changed.has(found) { changed.push(found) }
  }

  changed
}

// Whether this dye is on the shelf in this color, under any name.
fn Shelf.has_unchanged(self, wanted: Dye) -> Bool {
  claim result == any one in @dyes { one.color == wanted.color and one.id() == wanted.id() }

  @dyes.any(dye => dye.id() == wanted.id() and dye.color == wanted.color)
}
