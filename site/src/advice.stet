// Suggestions that help a designer to choose targets that she can reach.
import colors { Color }
import ./art/motif { Region }
import ./design { Design }
import ./rules/color { Lab }
import ./rules/dye { Bath, Dye, Shade, full_strength }

// A new dye that would give a region its target in one full bath. There's none for a target that's
// too light for the cloth. Its name isn't one that the shelf or the cloth on the bench uses.
pub fn dye_for(current: Design, region: Region, on_bench: [Dye]) -> Dye? {
  nearest = nearest_on(current.cloth_color, region.target)
  layer = Shade(current.cloth_color).layer_toward(Shade(nearest))
  dye = Dye { name: current.shelf.free_name("{region.name} dye", on_bench), color: layer.color() }
  outcome = current.sample([Bath { dye, strength: full_strength }])
  if color.gap(region.target, outcome) <= current.tolerance.widest_gap { dye } else { none }
}

// The color that looks most like the target, of those that are no lighter than the cloth. If the
// cloth has too little blue for it, the best match has a different red and green too.
fn nearest_on(cloth_color: Color, target: Color) -> Color {
  wanted = Lab(target)
  var best = shifted(target, (0, 0, 0), cloth_color)
  loop {
    next = shifts
        .map(shift => shifted(best, shift, cloth_color))
        .min_by(tried => wanted.delta_e(Lab(tried)))
      else panic("there are no shifts")
    if wanted.delta_e(Lab(next)) >= wanted.delta_e(Lab(best)) { return best }
    best = next
  }
}

// Every way to move red, green and blue by one level at most.
const shifts: List<(Int, Int, Int)> =
  List.filled_by(27, at => (at / 9 - 1, at / 3 % 3 - 1, at % 3 - 1))

fn shifted(from: Color, shift: (Int, Int, Int), lightest: Color) -> Color {
  colors.rgb(
    u8((shift.0 + from.red()).clamp(0, lightest.red())),
    u8((shift.1 + from.green()).clamp(0, lightest.green())),
    u8((shift.2 + from.blue()).clamp(0, lightest.blue())),
  )
}

pub data Mix { baths: List<Bath>, color: Color }

// Up to `count` colors that two baths or fewer can make. They include the cloth's
// own color and each dye's, and the rest are as unlike one another as they can be.
pub fn palette(current: Design, count: Size) -> List<Mix> {
  dyes = current.shelf.dyes
  mixes = short_recipes(dyes).map(baths => Mix { baths, color: current.sample(baths) })
  labs = mixes.map(mix => Lab(mix.color))

  // How far each mix is from the nearest one that has been chosen.
  var distances = mixes.map(_ => Int.max_value()), chosen = List<Mix>()
  while chosen.size < count {
    at = if chosen.size <= dyes.size { chosen.size } else { farthest(distances) else break }
    chosen.push(mixes[at])
    for other, lab in labs {
      distances[other] = min(distances[other], labs[at].gap_to(lab))
    }
  }

  in_columns(chosen)
}

// The palette is drawn in columns of three, which go by hue, and each goes from light to dark.
fn in_columns(mixes: [Mix]) -> List<Mix> {
  by_hue = mixes.sorted_by(mix => (not mix.baths.is_empty(), Lab(mix.color).hue_degrees()))
  var arranged = List<Mix>()
  for column in by_hue.chunks(3) {
    arranged.append(column.sorted_by(mix => -Lab(mix.color).percent_light()))
  }

  arranged
}

fn farthest(distances: [Int]) -> Int? {
  at = try distances.find_max_by(distance => distance)
  if distances[at] > color.Tolerance.strict.widest_gap { at } else { none }
}

// The undyed cloth comes first, and then each dye at full strength.
fn short_recipes(dyes: [Dye]) -> List<List<Bath>> {
  var baths = List<Bath>()
  for strength in reverse 1..=full_strength {
    for dye in dyes { baths.push(Bath { dye: copy dye, strength }) }
  }

  var recipes: List<List<Bath>> = [[]]
  for bath in baths { recipes.push([bath]) }
  for at, first in baths {
    for second in baths[at..] { recipes.push([copy first, second]) }
  }

  recipes
}
