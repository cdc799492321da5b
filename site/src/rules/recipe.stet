// A recipe says how much of each dye one region takes. It leaves open the order of the baths and
// how a dose is divided among them, since neither changes the color.
import colors { Color }
import ./color { Lab, Tolerance }
import ./dye { Bath, Dye, Shade, full_strength }

// The most baths that are added for one region's sake. More would mostly make mud, and each one
// multiplies the search.
pub const most_baths = 3
pub const most_dose = most_baths * full_strength

// If a target is out of reach, a recipe within this gap of the nearest one is as good as that.
pub const unnoticed_gap = 10

// Each dose is in quarters of a full bath, and they're in the order of the dyes.
pub data Recipe { doses: List<Int>, layer: Shade }

pub fn baths_for(doses: [Int]) -> Int { doses.sum(dose => dose.ceil_div(full_strength)) }

// The baths that these doses would still need, after taking all that they could of those on offer.
pub fn baths_beyond(doses: [Int], on_offer: [Int]) -> Int {
  var baths = 0
  for at, dose in doses {
    if dose > on_offer[at] { baths += (dose - on_offer[at]).ceil_div(full_strength) }
  }

  baths
}

const no_dye = Shade { red: 0, green: 0, blue: 0 }

// What a quarter of a bath of a dye adds.
pub fn quarter_of(dye: Dye) -> Shade { Bath { dye, strength: 1 }.layer() }

pub fn Recipe.new(doses: [Int], quarter_of_dye: [Shade]) -> Recipe {
  var layer = no_dye
  for at, dose in doses {
    for _ in 0..dose { layer = layer.plus(quarter_of_dye[at]) }
  }

  Recipe { doses, layer }
}

pub fn Recipe.color_on(self, beneath: Shade) -> Color { beneath.plus(@layer).color() }

fn Recipe.with_each_dose(self, quarter: Shade, up_to: Int) -> List<Recipe> {
  var recipes = List<Recipe>(), layer = @layer
  for dose in 0..=min((most_baths - baths_for(@doses)) * full_strength, up_to) {
    recipes.push(Recipe { doses: @doses + [dose], layer })
    layer = layer.plus(quarter)
  }

  recipes
}

pub data Candidate { doses: List<Int>, gap: Int }

// The recipes that bring a shade within the tolerance of its target, or else those that come
// nearest.
pub data Shortlist { from: Shade, target: Lab, candidates: List<Candidate> }

// What the dyes so far can do for each region. `open` has the recipes with room for another bath.
pub type Reach { tolerance: Tolerance, open: List<Recipe>, pub readonly regions: List<Shortlist> }

// Starts with no dyes, from each region's shade and target.
pub fn Reach.new(regions: [(Shade, Color)], tolerance: Tolerance) -> Reach {
  Reach {
    tolerance,
    open: [Recipe { doses: [], layer: no_dye }],
    regions: regions.map(((from, target)) => Shortlist {
      from,
      target: Lab(target),
      candidates: [Candidate { doses: [], gap: color.gap(target, from.color()) }],
    }),
  }
}

// The recipe with no dye in it is always open, and has a dose for each.
pub fn Reach.dye_count(self) -> Size { @open[0].doses.size }

// Tries every recipe that uses this dye, up to this dose, and fits in `most_baths` baths.
pub fn Reach.add(edit self, dye: Dye, up_to: Int = most_dose) {
  quarter = quarter_of(dye)
  recipes = @open.flat_map(recipe => recipe.with_each_dose(quarter, up_to))
  untried = recipes.filter(recipe => recipe.doses.last() != 0)

  // Working out colors is the slow part, so regions of the same shade share it.
  for from in Set.of(@regions.map(region => region.from)) {
    outcomes = untried.map(recipe => Lab(recipe.color_on(from)))
    for edit region in @regions {
      if region.from == from { region.add(untried, outcomes, @tolerance.widest_gap) }
    }
  }

  @open = recipes.filter(recipe => baths_for(recipe.doses) < most_baths)
}

fn Shortlist.add(edit self, untried: [Recipe], outcomes: [Lab], widest_gap: Int) {
  gaps = outcomes.map(outcome => @target.gap_to(outcome))
  nearest = (@candidates.map(candidate => candidate.gap) + gaps).min() else return
  limit = if nearest <= widest_gap { widest_gap } else { nearest + unnoticed_gap }

  @candidates.retain(candidate => candidate.gap <= limit)
  for edit candidate in @candidates { candidate.doses.push(0) }
  for at, gap in gaps {
    if gap <= limit {
      @candidates.push(Candidate { doses: untried[at].doses, gap })
    }
  }
}
