// A recipe says how much of each dye one region takes. It leaves open the order of the baths and
// how a dose is divided among them, since neither changes the color.
import colors { Color }
import ./color { Lab, Tolerance }
import ./dye { Bath, Dye, Shade, full_strength }

// The most baths that are added for one region's sake. More would mostly make mud, and each one
// multiplies the search.
pub const most_baths = 3

// If a target is out of reach, a recipe within this gap of the nearest one is as good as that.
const unnoticed_gap = 10

// Each dose is in quarters of a full bath, and they're in the order of the dyes.
pub data Recipe { doses: List<Int>, layer: Shade }

pub fn baths_for(doses: [Int]) -> Int { doses.sum(dose => dose.ceil_div(full_strength)) }

// The baths that these doses would still need, after taking all that they could of a supply.
pub fn baths_beyond(doses: [Int], supply: [Int]) -> Int {
  var baths = 0
  for at, dose in doses {
    if dose > supply[at] { baths += (dose - supply[at]).ceil_div(full_strength) }
  }

  baths
}

const no_dye = Shade { red: 0, green: 0, blue: 0 }

// What a quarter of a bath of each dye adds.
pub fn quarters(dyes: [Dye]) -> List<Shade> {
  dyes.map(one => Bath { dye: one, strength: 1 }.layer())
}

pub fn Recipe.new(doses: [Int], quarter_of_dye: [Shade]) -> Recipe {
  var layer = no_dye
  for at, dose in doses {
    for _ in 0..dose { layer = layer.plus(quarter_of_dye[at]) }
  }

  Recipe { doses, layer }
}

pub fn Recipe.color_on(self, beneath: Shade) -> Color { beneath.plus(@layer).color() }

// Every recipe that fits in `most_baths` baths, including the one that uses no dye.
pub fn all(dyes: [Dye]) -> List<Recipe> {
  var recipes: List<Recipe> = [Recipe { doses: [], layer: no_dye }]
  for quarter in quarters(dyes) {
    recipes = recipes.flat_map(recipe => recipe.with_each_dose(quarter))
  }

  recipes
}

fn Recipe.with_each_dose(self, quarter: Shade) -> List<Recipe> {
  var recipes = List<Recipe>(), layer = @layer
  for dose in 0..=(most_baths - baths_for(@doses)) * full_strength {
    recipes.push(Recipe { doses: @doses + [dose], layer })
    layer = layer.plus(quarter)
  }

  recipes
}

pub data Candidate { doses: List<Int>, gap: Int }

// The recipes that bring a shade within the tolerance of its target, or else those that come
// nearest.
pub fn candidates(
  recipes: [Recipe],
  from: Shade,
  target: Color,
  tolerance: Tolerance,
) -> List<Candidate> {
  wanted = Lab(target)
  gaps = recipes.map(recipe => wanted.gap_to(Lab(recipe.color_on(from))))
  nearest = gaps.min() else return []
  limit = if nearest <= tolerance.widest_gap {
    tolerance.widest_gap
  } else {
    nearest + unnoticed_gap
  }

  var found = List<Candidate>()
  for at, gap in gaps {
    if gap <= limit { found.push(Candidate { doses: recipes[at].doses, gap }) }
  }

  found
}
