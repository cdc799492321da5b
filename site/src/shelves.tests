// Only a design's own methods can change its shelf, so other modules' tests stock one here.
import ./design { Design }
import ./rules/color { Tolerance }
import ./rules/dye { Dye }

// The example, with these dyes in place of its own.
pub fn stocked(dyes: [Dye], tolerance: Tolerance = :close) -> Design {
  var made = design.example()
  for one in design.example().dyes { made.remove_dye(one.name) }
  for one in dyes { made.add_dye(one.name, one.color) }
  made.tolerance = tolerance
  made
}
