// Only design.stet can build a design, so other modules' tests make theirs here.
import ./design { Design }
import ./rules/color { Tolerance }
import ./rules/dye { Dye }

// The positions of two of the example's motifs.
pub const sankofa = 0
pub const hibiscus = 3

pub fn example_of(chosen: Int, tolerance: Tolerance = :close) -> Design {
  var made = design.example()
  made.chosen = chosen
  made.tolerance = tolerance
  made
}

// The example, with these dyes in place of its own.
pub fn stocked(dyes: [Dye], tolerance: Tolerance = :close) -> Design {
  var made = Design()
  for one in dyes { made.add_or_put_back_dye(one.name, one.color, on_bench: []) }
  made.tolerance = tolerance
  made
}
