// Everything that the designer decides before she begins, and the plan that follows from it.
import colors { Color }
import json { Json }
import ./art/motif { Motif }
import ./rules/amounts { Weight }
import ./rules/brief { Brief, calls_only_for }
import ./rules/cloth { Cloth, Step }
import ./rules/color { Tolerance, from_hex }
import ./rules/dye { Bath, Dye }
import ./rules/plan { Goal, Plan }
import ./rules/planner
import ./rules/ration { Plans }
import ./rules/stock { Jar, Ledger, Stock, Supply }
import ./shelf { Shelf, are_distinct, most_dyes }

part kept_sequence, saved_design

// A new field has to go in SavedDesign too.
pub type Design {
  pub motifs: List<Motif>,
  pub chosen: Int,
  pub cloth_color: Color,
  pub readonly shelf: Shelf,
  pub tolerance: Tolerance,
  pub weight: Weight = 700,
  pub stock: Stock = Stock {},
} where 0 <= chosen < motifs.size
  // No change to the design gives two dyes one name or one jar.
  claim every method {
    if are_distinct(old @shelf.dyes) { are_distinct(@shelf.dyes) }
  }

// The ready-made motifs on cream cloth, with a shelf that has never had a dye.
pub fn Design.new() -> Design {
  Design {
    motifs: motif.ready_made(),
    chosen: 0,
    cloth_color: from_hex(0xfaf5e8),
    shelf: Shelf(),
    tolerance: :close,
  }
}

pub fn example() -> Design {
  claim are_distinct(result.shelf.dyes)

  var made = Design()
  made.add_or_put_back_dye("Gold", from_hex(0xf5bc1f), on_bench: [])
  made.add_or_put_back_dye("Camwood red", from_hex(0xcc2f36), on_bench: [])
  made.add_or_put_back_dye("Turquoise", from_hex(0x25aebb), on_bench: [])
  made.add_or_put_back_dye("Indigo", from_hex(0x2a3f8f), on_bench: [])
  made
}

pub fn Design.motif(self) -> Motif { @motifs[@chosen] }

pub fn Design.goal(self) -> Goal { Goal { targets: @motif().targets(), tolerance: @tolerance } }

pub fn Design.blank_cloth(self) -> Cloth { Cloth(@cloth_color, @motif().regions.size) }

pub fn Design.plans(self) -> Plans {
  // The flags are about the colors that she chose, on her own cloth.
  spec regions = @motifs[@chosen].regions
  spec planned = result.fitted
  claim planned.goal.tolerance == @tolerance
  claim planned.goal.targets == regions.map(region => region.target)
  claim planned.start == Cloth(@cloth_color, regions.size)
  claim planned.start.is_finished_by(planned.steps)

  // The baths are weighed out for this cloth, and there's dye in the jars for them all.
  spec weighed_by = Supply { weight: @weight, stock: @stock }
  claim weighed_by.weighs(planned.steps) and @stock.can_supply(planned.steps)

  // No bath calls for a dye that she no longer has, or has recolored.
  claim calls_only_for(planned.steps, @shelf.dyes)

  // A kept sequence that can still be followed loses none of its colors.
  spec kept_steps = @motifs[@chosen].kept_steps
  claim if @can_follow(kept_steps) {
    every region in planned.flagged { @is_missed_by(kept_steps, region) }
  }

  // The proof about a new dye holds only if the search gets the whole shelf, in order.
  claim if @kept_plan() returns kept {
    (goal, start) = (planned.goal, planned.start)
    asked = Brief { goal, start, dyes: @shelf.dyes, supply: weighed_by }
    if ration.find(asked, kept) returns found { result == found }
  }

  ration.find(@brief(), @kept_plan())
}

fn Design.brief(self) -> Brief {
  Brief { goal: @goal(), start: @blank_cloth(), dyes: @shelf.dyes, supply: @supply() }
}

fn Design.supply(self) -> Supply { Supply { weight: @weight, stock: @stock } }

pub fn Design.plan(self) -> Plan { @plans().fitted }

pub fn Design.caught_up(take self, later: Ledger) -> Design {
  claim result.shelf.dyes == old @shelf.dyes

  Design { ..self, stock: @stock.caught_up(later) }
}

// What Undo or Redo makes of this design. Any bath that has been finished since then still counts.
pub fn Design.restored(self, earlier: Design) -> Design {
  claim result.shelf.dyes == earlier.shelf.dyes
  claim every id: Text {
    if @shelf.has_used(id) { result.shelf.has_used(id) }
  }

  Design { ..earlier.caught_up(@stock.ledger), shelf: @shelf.restored(earlier.shelf) }
}

pub fn Design.set_target(edit self, region: Int, target: Color) {
  spec before = old self
  claim identical(self, Design { ..before, motifs: @motifs })
  claim @motifs[@chosen].regions.size == before.motifs[@chosen].regions.size
  claim every at, one in @motifs[@chosen].regions {
    one.target == if at == region { target } else { before.motifs[@chosen].regions[at].target }
  }

  @motifs[@chosen].regions[region].target = target
}

pub fn Design.add_or_put_back_dye(edit self, name: Str, full_color: Color, on_bench: [Dye]) {
  spec before = old self
  claim @differs_only_in_shelf(before) and @shelf.adds_to(before.shelf, name, full_color)
  claim @shelf.inherits_only_by_name(before.shelf, on_bench)

  @shelf.add_or_put_back(name, full_color, on_bench)
}

pub fn Design.take_suggested_dye(edit self, name: Str, full_color: Color, on_bench: [Dye]) {
  spec before = old self
  claim @differs_only_in_shelf(before) and @shelf.adds_to(before.shelf, name, full_color)
  claim @shelf.inherits_nothing(before.shelf, on_bench)

  @shelf.take_suggestion(name, full_color, on_bench)
}

pub fn Design.rename_dye(edit self, name: Str, new_name: Str, on_bench: [Dye]) {
  spec before = old self
  claim @differs_only_in_shelf(before) and @shelf.renames(before.shelf, name, new_name, on_bench)

  // No dye loses its percentage or its jar.
  claim every at, was in before.shelf.dyes { @stock.jar(@shelf.dyes[at]) == before.stock.jar(was) }

  @shelf.rename(name, new_name, on_bench)
}

spec fn Design.differs_only_in_shelf(self, before: Design) -> Bool {
  identical(self, Design { ..before, shelf: @shelf })
}

pub fn Design.recolor_dye(edit self, name: Str, full_color: Color) {
  @shelf.recolor(name, full_color)
}

pub fn Design.remove_dye(edit self, name: Str) {
  claim every id: Text {
    if (old self).shelf.has_used(id) { @shelf.has_used(id) }
  }

  unwanted = @shelf.remove(name) else return
  @stock.put(unwanted, Jar {})
  for edit one in @motifs { drop_sequence_that_uses(unwanted, edit one) }
}

// The color that a scrap of the cloth would be after these baths.
pub fn Design.sample(self, baths: [Bath]) -> Color {
  Cloth(@cloth_color, 1).after_all(baths.map(bath => Step.dip(bath))).color_of(0)
}

// Puts a motif in the place of the one that it was made from, or else at the end, and chooses it.
pub fn Design.save_motif(edit self, drawn: Motif, original: Motif?) {
  if @motifs.find_where(one => one == original) is some(at) {
    @motifs[at] = with_sequence_of(@motifs[at], drawn)
    @chosen = at
  } else {
    @motifs.push(drawn)
    @chosen = @motifs.size - 1
  }
}

pub fn Design.remove_motif(edit self, unwanted: Motif) {
  at = @motifs.find(unwanted) else return
  if @motifs.size > 1 {
    self = Design { ..self, motifs: @motifs[..at] + @motifs[at + 1..], chosen: 0 }
  }
}
