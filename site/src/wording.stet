// How the page puts baths, steps and plans into words.
import ./art/motif { Motif }
import ./rules/amounts { Amounts }
import ./rules/cloth { Step }
import ./rules/dye { Bath, Dye, full_strength }
import ./rules/plan { Plan }
import ./rules/stock { Shortage }

const fractions: List<Text> = ["", "¼", "½", "¾"]

// Writes quarters of a full bath as "¾" or "1½".
pub fn amount(quarters: Int) -> Text {
  fraction = fractions[quarters % full_strength]
  if quarters < full_strength { fraction } else { "{quarters / full_strength}{fraction}" }
}

// Totals the baths of each dye. A dye's name by itself stands for one full bath.
pub fn mix_name(baths: [Bath]) -> Text {
  if baths.is_empty() { return "Undyed" }

  var totals = Map<Dye, Int>()
  for bath in baths { totals.get_or_insert(bath.dye, 0) += bath.strength }
  totals.map((dye, quarters) => dose_name(dye, quarters)).join(" + ")
}

fn dose_name(dye: Dye, quarters: Int) -> Text {
  if quarters == full_strength { return dye.name }
  "{dye.name} {if quarters > full_strength { "×" } else { "" }}{amount(quarters)}"
}

// A region's own name may have "and" in it, so only commas go between them.
pub fn region_names(shown: Motif, regions: [Int]) -> Text {
  regions.map(region => shown.regions[region].name).join(", ")
}

pub fn workload(planned: Plan) -> Text {
  baths = planned.bath_count().with_noun("bath")
  waxings = planned.waxing_count().with_noun("waxing")
  "{baths}, {waxings}, {planned.boil_out_count().with_noun("boil-out")}"
}

pub fn decimal(tenths: Int) -> Text { "{tenths / 10}.{tenths % 10}" }

// Joins an amount and its unit by a space at which a line can't break.
pub fn together(first: Str, second: Str) -> Text { "{first}\u{a0}{second}" }

pub fn gap_text(gap: Int) -> Text { together("ΔE", decimal(gap)) }

pub fn grams(tenths: Int) -> Text { together(decimal(tenths), "g") }

pub fn liters(tenths: Int) -> Text { together(decimal(tenths), "liters") }

pub fn bath_amounts(weighed: Amounts) -> Text { "{grams(weighed.dye)} in {liters(weighed.water)}" }

pub fn shortages(all: [Shortage]) -> Text {
  all.map(short => "{short.dye.name} is {grams(short.lack)} short.").join(" ")
}

// Each weighed bath's dye, in order.
pub fn dye_taken(steps: [Step]) -> List<Text> {
  steps.filter_map(step => {
    :dip(bath) = step else return none
    "{grams((try bath.amounts).dye)} of {bath.dye.name}"
  })
}

pub fn bath_name(bath: Bath) -> Text {
  strength = if bath.strength == full_strength { "full" } else { amount(bath.strength) }
  "{bath.dye.name} at {together(strength, "strength")}"
}

// The words for the step at a position in a list.
pub fn step_title(steps: [Step], at: Int) -> Text {
  match steps[at] {
    :wax(_) => "Wax"
    :dip(_) => "Bath {steps[..at].count(step => step is :dip(_)) + 1}"
    :dry => "Dry"
    :boil_out => "Boil out"
  }
}

pub fn step_detail(shown: Motif, step: Step) -> Text {
  match step {
    :wax([]) => "This waxing was missed"
    :wax(regions) => region_names(shown, regions)
    :dip(bath) => bath_name(bath)
    :dry => "Until there's no damp left"
    :boil_out => "All the wax comes off"
  }
}

pub fn command(step: Step) -> Text {
  match step {
    :wax([]) => "This waxing was missed"
    :wax(regions) => "Wax {regions.size.with_noun("region")}"
    :dip(bath) => "Dip in {bath_name(bath)}"
    :dry => "Dry the cloth"
    :boil_out => "Boil out the wax"
  }
}

pub fn guidance(step: Step) -> Text {
  match step {
    :wax([]) => "The steps that follow allow for that."
    :wax(_) => "Cover the parts that are striped brown and gold. Then turn the cloth over, and check that the wax has gone right through."
    :dip(bath) if bath.amounts is some(weighed) => "Mix a cold bath with {grams(weighed.dye)} of {bath.dye.name} in {liters(weighed.water)} of water. Dip the whole cloth, and rinse it."
    :dip(bath) if bath.strength < full_strength => "Mix a cold bath with {amount(bath.strength)} of the dye that you'd use for a full one. Dip the whole cloth, and rinse it."
    :dip(_) =>
      "Mix a cold bath at {together("full", "strength")}. Dip the whole cloth, and rinse it."
    :dry => "Hang it in the shade until there's no damp left. The colors look darker than the picture until then."
    :boil_out => "Simmer the cloth and skim the pot until no wax is left on it, and then rinse it."
  }
}

// How she says that she has taken the step on the screen, if a revision would need to know.
pub fn already_taken(shown: Motif, step: Step) -> Text? {
  match step {
    :wax([]) | :dry => none
    :wax(regions) => "This step's wax is already on: {region_names(shown, regions)}"
    :dip(bath) => "The cloth has already been in this {bath.dye.name} bath"
    :boil_out => "The wax has already been boiled out"
  }
}
