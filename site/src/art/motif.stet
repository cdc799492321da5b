// A motif is a drawing, and the name and target color of each of its regions.
import colors { Color }
import json { Json }
import ../rules/color { from_hex }
import ./adinkrahene
import ./hibiscus
import ./sankofa
import ./shape { Layer }
import ./shoal

pub data Region { name: Text, target: Color }

pub type Art = sankofa | adinkrahene | shoal | hibiscus

pub fn Art.layers(self) -> List<Layer> {
  match self {
    :sankofa => sankofa.layers()
    :adinkrahene => adinkrahene.layers()
    :shoal => shoal.layers()
    :hibiscus => hibiscus.layers()
  }
}

// The regions as they are before anyone has recolored them.
fn Art.regions(self) -> List<Region> {
  match self {
    :sankofa => sankofa.Part.all.map(part => region(part.label, part.target))
    :adinkrahene => adinkrahene.Part.all.map(part => region(part.label, part.target))
    :shoal => shoal.Part.all.map(part => region(part.label, part.target))
    :hibiscus => hibiscus.Part.all.map(part => region(part.label, part.target))
  }
}

fn region(name: Str, rgb: u32) -> Region { Region { name, target: from_hex(rgb) } }

pub data Motif { name: Text, art: Art, regions: List<Region> }
  where regions.size == art.regions().size

pub Motif is Json

pub fn Motif.new(name: Str, art: Art) -> Motif { Motif { name, art, regions: art.regions() } }

pub fn Motif.targets(self) -> List<Color> { @regions.map(one => one.target) }

pub fn ready_made() -> List<Motif> {
  [
    Motif("Sankofa", :sankofa), Motif("Adinkrahene", :adinkrahene), Motif("Jamestown", :shoal),
    Motif("Hibiscus", :hibiscus),
  ]
}
