// Everything that the designer decides before she begins.
import colors { Color }
import json { Json }
import ./art/motif { Motif }
import ./rules/cloth { Cloth }
import ./rules/color { Tolerance, from_hex }
import ./rules/dye { Dye }
import ./rules/plan { Goal, Plan }
import ./rules/planner

// The search grows with the cube of this, and it runs after every change.
pub const most_dyes = 10

pub data Design {
  motifs: List<Motif>,
  chosen: Int,
  cloth_color: Color,
  dyes: List<Dye>,
  tolerance: Tolerance,
} where 0 <= chosen < motifs.size and dyes.size <= most_dyes

pub Design is Json

pub fn example() -> Design {
  Design {
    motifs: motif.ready_made(),
    chosen: 0,
    cloth_color: from_hex(0xfaf5e8),
    dyes: [
      Dye { name: "Gold", color: from_hex(0xf5bc1f) },
      Dye { name: "Camwood red", color: from_hex(0xcc2f36) },
      Dye { name: "Turquoise", color: from_hex(0x25aebb) },
      Dye { name: "Indigo", color: from_hex(0x2a3f8f) },
    ],
    tolerance: :close,
  }
}

pub fn Design.motif(self) -> Motif { @motifs[@chosen] }

pub fn Design.goal(self) -> Goal { Goal { targets: @motif().targets(), tolerance: @tolerance } }

pub fn Design.blank_cloth(self) -> Cloth { Cloth(@cloth_color, @motif().regions.size) }

pub fn Design.plan(self) -> Plan { planner.find(@goal(), @blank_cloth(), @dyes) }

pub fn Design.set_target(edit self, region: Int, target: Color) {
  @motifs[@chosen].regions[region].target = target
}
