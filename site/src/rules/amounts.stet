// How much dye and water a bath takes. These are whole numbers of tenths, so that a jar can be
// emptied exactly.
import json { Json }
import ./dye { Strength, full_strength }

// The dry cloth, in grams.
pub type Weight = Int where 1 <= it <= 50_000

// The dye in a full bath, in tenths of a percent of the cloth's weight.
pub type Percent = Int where 1 <= it <= 200

// Tenths of a gram of dye, or of a liter of water.
pub type Tenths = Int where it >= 0

pub data Amounts is Json { dye: Tenths, water: Tenths }

const liters_per_kilogram = 20

pub fn Amounts.new(weight: Weight, percent: Percent, strength: Strength) -> Amounts {
  // A bath never has too little of either, and has less than a tenth too much. A percent is in
  // thousandths of the weight, and a strength in quarters.
  claim (result.dye - 1) * 1000 * 4 < 10 * weight * percent * strength <= result.dye * 1000 * 4
  claim (result.water - 1) * 1000 < 10 * weight * 20 <= result.water * 1000

  Amounts {
    dye: (weight * percent * strength).ceil_div(100 * full_strength),
    water: (weight * liters_per_kilogram).ceil_div(100),
  }
}
