// Everything that the designer decides before she begins.
import colors { Color }
import json { Json }
import unicode
import ./art/motif { Motif }
import ./rules/amounts { Weight }
import ./rules/brief { Brief, calls_only_for }
import ./rules/cloth { Cloth, Step }
import ./rules/color { Tolerance, from_hex }
import ./rules/dye { Bath, Dye }
import ./rules/plan { Goal, Plan }
import ./rules/planner
import ./rules/ration { Plans }
import ./rules/stock { Jar, Ledger, Stock, Supply }

// The search grows with the cube of this, and it runs after every change.
pub const most_dyes = 10

pub const longest_name = 30

// A cloth may still call for a dye that has left the shelf. So `removed` has each as it last left,
// and `undone_ids` has those whose adding was undone.
pub type Design {
  pub motifs: List<Motif>,
  pub chosen: Int,
  pub cloth_color: Color,
  pub readonly dyes: List<Dye>,
  pub tolerance: Tolerance,
  pub weight: Weight = 700,
  pub stock: Stock = Stock {},
  pub readonly removed: List<Dye> = [],
  undone_ids: List<Text> = [],
} where 0 <= chosen < motifs.size and dyes.size <= most_dyes
  // Only these methods can change the shelf, and none of them gives two dyes one name or one jar.
  claim every method {
    if are_distinct(old @dyes) { are_distinct(@dyes) }
  }

pub Design is Json

spec fn are_distinct(dyes: [Dye]) -> Bool {
  every at, one in dyes {
    every other in dyes[..at] {
      unicode.name_key(one.name) != unicode.name_key(other.name) and one.id() != other.id()
    }
  }
}

pub fn example() -> Design {
  claim are_distinct(result.dyes)

  var made = Design {
    motifs: motif.ready_made(),
    chosen: 0,
    cloth_color: from_hex(0xfaf5e8),
    dyes: [],
    tolerance: :close,
  }

  made.add_dye("Gold", from_hex(0xf5bc1f))
  made.add_dye("Camwood red", from_hex(0xcc2f36))
  made.add_dye("Turquoise", from_hex(0x25aebb))
  made.add_dye("Indigo", from_hex(0x2a3f8f))
  made
}

pub fn Design.motif(self) -> Motif { @motifs[@chosen] }

pub fn Design.goal(self) -> Goal { Goal { targets: @motif().targets(), tolerance: @tolerance } }

pub fn Design.blank_cloth(self) -> Cloth { Cloth(@cloth_color, @motif().regions.size) }

pub fn Design.plans(self) -> Plans {
  // The flags are about the colors that she chose, on her own cloth.
  spec regions = @motifs[@chosen].regions
  spec planned = result.fitted
  claim planned.goal.tolerance == @tolerance
  claim planned.goal.targets == regions.map(region => region.target)
  claim planned.start == Cloth(@cloth_color, regions.size)
  claim planned.start.is_finished_by(planned.steps)

  // The baths are weighed out for this cloth, and there's dye in the jars for them all.
  spec weighed_by = Supply { weight: @weight, stock: @stock }
  claim weighed_by.weighs(planned.steps) and @stock.can_supply(planned.steps)

  // No bath calls for a dye that she no longer has, or has recolored.
  claim calls_only_for(planned.steps, @dyes)

  // While the kept steps can be followed as they are, no target that they meet is missed.
  spec kept_steps = @motifs[@chosen].kept_steps
  claim if @can_follow(kept_steps) {
    every region in planned.flagged { @is_missed_by(kept_steps, region) }
  }

  // The proof about a new dye holds only if the search gets the whole shelf, in order.
  claim if @kept_plan() returns kept {
    asked = Brief { goal: planned.goal, start: planned.start, dyes: @dyes, supply: weighed_by }
    if ration.find(asked, kept) returns found { result == found }
  }

  ration.find(@brief(), @kept_plan())
}

fn Design.brief(self) -> Brief {
  Brief { goal: @goal(), start: @blank_cloth(), dyes: @dyes, supply: @supply() }
}

fn Design.supply(self) -> Supply { Supply { weight: @weight, stock: @stock } }

// The motif's kept steps, with the dyes and the amounts as they are today.
fn Design.kept_plan(self) -> Plan? {
  claim planner.can_keep(result, @brief())
  claim if result is some(kept) { calls_only_for(kept.steps, @dyes) }
  spec saved = @motifs[@chosen].kept_steps
  claim if @can_follow(saved) { result is some(kept) and kept.steps == saved }

  var steps = List<Step>()
  for at, step in @motifs[@chosen].kept_steps {
    invariant if @can_follow(saved) { steps == saved[..at] }

    steps.push(try @as_today(step))
  }

  if @blank_cloth().check_steps(steps) { Plan(@goal(), @blank_cloth(), steps) } else { none }
}

// The steps have today's dyes and amounts, fit the jars and finish the cloth.
spec fn Design.can_follow(self, steps: [Step]) -> Bool {
  are_distinct(@dyes)
    and calls_only_for(steps, @dyes)
    and @supply().weighs(steps)
    and @stock.can_supply(steps)
    and Cloth(@cloth_color, @motifs[@chosen].regions.size).is_finished_by(steps)
}

spec fn Design.is_missed_by(self, steps: [Step], region: Int) -> Bool {
  regions = @motifs[@chosen].regions
  dyed = Cloth(@cloth_color, regions.size).after_all(steps)
  0 <= region < regions.size
    and color.gap(regions[region].target, dyed.color_of(region)) > @tolerance.widest_gap
}

fn Design.as_today(self, step: Step) -> Step? {
  :dip(bath) = step else return step
  now = try @dyes.first_where(one => one.id() == bath.dye.id())
  Step.dip(@supply().bath(now, bath.strength))
}

pub fn Design.plan(self) -> Plan { @plans().fitted }

pub fn Design.caught_up(take self, later: Ledger) -> Design {
  claim result.dyes == old @dyes

  Design { ..self, stock: @stock.caught_up(later) }
}

// What Undo or Redo makes of this design. Any bath that has been finished since then still counts.
pub fn Design.restored(self, earlier: Design) -> Design {
  claim result.dyes == earlier.dyes
  claim every id: Text {
    if @has_used(id) { result.has_used(id) }
  }

  ids = @undone_ids + @known_dyes().map(one => one.id())
  undone_ids = ids.filter(id => not has_id(earlier.known_dyes(), id))
  Design { ..earlier.caught_up(@stock.ledger), undone_ids }
}

pub fn Design.set_target(edit self, region: Int, target: Color) {
  spec before = old self
  claim identical(self, Design { ..before, motifs: @motifs })
  claim @motifs[@chosen].regions.size == before.motifs[@chosen].regions.size
  claim every at, one in @motifs[@chosen].regions {
    one.target == if at == region { target } else { before.motifs[@chosen].regions[at].target }
  }

  @motifs[@chosen].regions[region].target = target
}

// A region's target becomes the color that `shown` gives it. That's this design's plan.
pub fn Design.accept_color(edit self, shown: Plan, region: Int) {
  spec before = old self
  spec dyed = shown.finished.color_of(region)
  claim @goal().targets[region] == dyed and @tolerance == before.tolerance
  claim every at, one in @motifs[@chosen].regions {
    at == region or one.target == before.motifs[@chosen].regions[at].target
  }

  // That region is then on target, and no other has gone off. The prover can't work out a gap.
  claim if are_distinct(before.dyes)
      and color.gap(dyed, dyed) == 0
      and before.plan() returns planned
      and planned == shown {
    if @plan() returns after {
      every other in after.flagged { other != region and shown.flagged.has(other) }
    }
  }

  @set_target(region, shown.finished.color_of(region))

  // The steps that she saw can still be followed, and now miss only the other flagged regions.
  prove if are_distinct(before.dyes) and before.plan() returns planned and planned == shown {
    @can_follow(shown.steps)
  }

  prove if color.gap(dyed, dyed) == 0 and before.plan() returns planned and planned == shown {
    every other: Int {
      if @is_missed_by(shown.steps, other) { other != region and shown.flagged.has(other) }
    }
  }

  @hold_on_to(shown.steps)
}

// Keeps these steps, if the search would otherwise miss a target that they meet.
fn Design.hold_on_to(edit self, steps: [Step]) {
  spec before = old self
  claim identical(self, Design { ..before, motifs: @motifs })
  claim @motifs[@chosen].regions == before.motifs[@chosen].regions
  claim if before.can_follow(steps) and @plan() returns after {
    every region in after.flagged { before.is_missed_by(steps, region) }
  }

  found = @plan()
  dyed = found.start.after_all(steps)
  if found.flagged.any(region => found.goal.is_met_at(dyed, region)) {
    @motifs[@chosen].kept_steps = steps
  }
}

// Why a name can't be given to another dye, if it can't. The steps call for a dye by its name, so
// two mustn't share one.
pub fn Design.name_problem(self, name: Str) -> Text? { problem_beside(@dyes, name) }

// Why the dye of this name can't have the new one, if it can't. Here and below, `on_bench` has the
// dyes that the cloth on the bench calls for, under the names that its steps show.
pub fn Design.rename_problem(self, name: Str, new_name: Str, on_bench: [Dye] = []) -> Text? {
  spec trimmed = unicode.trim(new_name)
  claim (result is none)
    == (not trimmed.is_empty()
      and trimmed.char_count() <= 30
      and (every one in @dyes {
        one.name == name or unicode.name_key(one.name) != unicode.name_key(trimmed)
      })
      and every one in on_bench {
        has_id(@dyes, one.id()) or unicode.name_key(one.name) != unicode.name_key(trimmed)
      })

  if unicode.trim(new_name).char_count() > longest_name {
    return "A dye's name has at most {longest_name} characters."
  }

  if problem_beside(@dyes.filter(one => one.name != name), new_name) is some(reason) {
    return reason
  }

  wanted = try @off_shelf(on_bench, new_name)
  "The cloth on the bench calls for {wanted.name}, and adding a dye with that name puts it back."
}

// The last of these dyes that has this name and isn't on the shelf.
fn Design.off_shelf(self, among: [Dye], typed: Str) -> Dye? {
  among.last_where(one => is_called(one, unicode.trim(typed)) and not has_id(@dyes, one.id()))
}

fn has_id(dyes: [Dye], id: Str) -> Bool { dyes.any(one => one.id() == id) }

fn problem_beside(others: [Dye], typed: Str) -> Text? {
  name = unicode.trim(typed)
  if name.is_empty() { return "Give the dye a name." }
  taken = try others.first_where(one => is_called(one, name))
  "You already have a dye called {taken.name}."
}

pub fn is_called(one: Dye, name: Str) -> Bool {
  unicode.name_key(one.name) == unicode.name_key(name)
}

pub fn Design.has_room_for_dye(self) -> Bool { @dyes.size < most_dyes }

// Puts back a dye that was removed under this name, and otherwise adds a new one.
pub fn Design.add_dye(edit self, name: Str, full_color: Color, on_bench: [Dye] = []) {
  claim @adds_to(old self, name, full_color)

  // It takes over a cloth's baths only if it has the name of a dye that was removed.
  claim if @dyes != old @dyes and @dyes.last() is some(added) and has_id(on_bench, added.id()) {
    (any one in on_bench { one.id() == added.id() and is_called(one, added.name) })
      or any one in @removed { one.id() == added.id() and is_called(one, added.name) }
  }

  put_back = @off_shelf(on_bench, name) else @off_shelf(@removed, name)
  @shelve(put_back?.id() else @new_id(name, on_bench), name, full_color)
}

// Adds a dye that's a new one, whatever it's called.
pub fn Design.add_new_dye(edit self, name: Str, full_color: Color, on_bench: [Dye]) {
  claim @adds_to(old self, name, full_color)
  claim if @dyes != old @dyes and @dyes.last() is some(added) {
    not (old self).has_used(added.id()) and not has_id(on_bench, added.id())
  }

  @shelve(@new_id(name, on_bench), name, full_color)
}

// A dye goes last, which is where the planner is proved to take no harm from it.
spec fn Design.adds_to(self, before: Design, name: Str, full_color: Color) -> Bool {
  identical(self, Design { ..before, dyes: @dyes })
    and (@dyes == before.dyes or (@dyes.size > 0 and @dyes[..@dyes.size - 1] == before.dyes))
    and (@dyes == before.dyes)
      == (before.dyes.size >= most_dyes or before.name_problem(name) is not none)
    and (@dyes == before.dyes or @dyes.last()?.color == full_color)
}

fn Design.shelve(edit self, id: Text, name: Str, full_color: Color) {
  proved require every one in @dyes { one.id() != id }

  if @has_room_for_dye() and @name_problem(name) is none {
    @dyes.push(dye.with_id(id, unicode.trim(name), full_color))
  }
}

// The key of the name may be taken, as by a dye that has been renamed since.
fn Design.new_id(self, name: Str, on_bench: [Dye]) -> Text {
  claim not @has_used(result) and not has_id(on_bench, result)

  // A key has no capitals, so this can't become another name's.
  var id = unicode.name_key(name)
  while @has_used(id) or has_id(on_bench, id) { id += " AGAIN" }
  id
}

fn Design.has_used(self, id: Text) -> Bool { has_id(@known_dyes(), id) or @undone_ids.has(id) }

// The shelf comes first, since a removed dye may have been put back.
pub fn Design.known_dyes(self) -> List<Dye> { @dyes + @removed }

pub fn Design.rename_dye(edit self, name: Str, new_name: Str, on_bench: [Dye] = []) {
  // Only that dye's name changes, and it does unless there's a reason to refuse it.
  spec before = old self
  claim identical(self, Design { ..before, dyes: @dyes }) and @dyes.size == before.dyes.size
  claim every at, was in before.dyes {
    if was.name == name and before.rename_problem(name, new_name, on_bench) is none {
      @dyes[at].name == unicode.trim(new_name)
    } else {
      @dyes[at] == was
    }
  }

  // No dye loses its color, its place, its percentage, its jar or its baths.
  claim every at, was in before.dyes {
    @dyes[at].color == was.color
      and @dyes[at].id() == was.id()
      and @stock.jar(@dyes[at]) == before.stock.jar(was)
  }

  if @rename_problem(name, new_name, on_bench) is not none { return }
  @dyes = @dyes.map(one => if one.name == name { one.renamed(unicode.trim(new_name)) } else { one })
}

pub fn Design.recolor_dye(edit self, name: Str, full_color: Color) {
  if edit @dyes.first_where(one => one.name == name) is some(found) { found.color = full_color }
}

pub fn Design.remove_dye(edit self, name: Str) {
  // Its id is never given to a new dye.
  claim every id: Text {
    if (old self).has_used(id) { @has_used(id) }
  }

  at = @dyes.find_where(one => one.name == name) else return
  unwanted = @dyes.remove(at)
  @stock.put(unwanted, Jar {})
  @removed = @removed.filter(one => one.id() != unwanted.id()) + [unwanted]

  // Otherwise putting the dye back would revive these steps, and adding a dye could then do harm.
  for edit one in @motifs {
    if one.kept_steps.any(step => step is :dip(bath) and bath.dye.id() == unwanted.id()) {
      one.kept_steps = []
    }
  }
}

// A dye that a cloth's steps call for, and that's no longer on the shelf as it was.
pub data ChangedDye { dye: Dye, is_removed: Bool }

// Each is listed once, in the order of its first bath. One that isn't removed has been recolored.
pub fn Design.changed_dyes(self, steps: [Step]) -> List<ChangedDye> {
  // No bath calls for a dye that she lacks without its being listed.
  claim every step in steps {
    if step is :dip(bath) {
      result.any(one => one.dye == bath.dye) or @colors_of(bath.dye).has(bath.dye.color)
    }
  }

  claim every one in result {
    (any step in steps { step is :dip(bath) and bath.dye == one.dye })
      and not @colors_of(one.dye).has(one.dye.color)
      and one.is_removed == @colors_of(one.dye).is_empty()
  }

  var changed = List<ChangedDye>()
  for step in steps {
    :dip(bath) = step else continue
    on_shelf = @colors_of(bath.dye)
    found = ChangedDye { dye: bath.dye, is_removed: on_shelf.is_empty() }
    if not on_shelf.has(bath.dye.color) and not changed.has(found) { changed.push(found) }
  }

  changed
}

// The color that this dye has on the shelf, if it's still there.
fn Design.colors_of(self, used: Dye) -> List<Color> {
  claim every shown: Color {
    result.has(shown) == any one in @dyes { one.color == shown and one.id() == used.id() }
  }

  @dyes.filter(one => one.id() == used.id()).map(one => one.color)
}

// The color that a scrap of the cloth would be after these baths.
pub fn Design.sample(self, baths: [Bath]) -> Color {
  Cloth(@cloth_color, 1).after_all(baths.map(bath => Step.dip(bath))).color_of(0)
}

// Puts a motif in the place of the one that it was made from, or else at the end, and chooses it.
pub fn Design.keep_motif(edit self, kept: Motif, original: Motif?) {
  if @motifs.find_where(one => one == original) is some(at) {
    kept_steps = replace(edit @motifs[at].kept_steps, [])
    @motifs[at] = Motif { ..kept, kept_steps }
    @chosen = at
  } else {
    @motifs.push(kept)
    @chosen = @motifs.size - 1
  }
}

pub fn Design.remove_motif(edit self, unwanted: Motif) {
  at = @motifs.find(unwanted) else return
  if @motifs.size > 1 {
    self = Design { ..self, motifs: @motifs[..at] + @motifs[at + 1..], chosen: 0 }
  }
}
