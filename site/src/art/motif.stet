// A motif is a drawing, and the name and target color of each of its regions.
import colors { Color }
import json { Json }
import ../rules/cloth { Step }
import ../rules/color { from_hex }
import ./adinkrahene
import ./drawing { Drawing }
import ./hibiscus
import ./sankofa
import ./shape { Layer }
import ./shoal
import ./sketch { Stroke }

pub data Region { name: Text, target: Color }

pub type Art = sankofa | adinkrahene | shoal | hibiscus | drawn(strokes: List<Stroke>)

pub fn Art.layers(self) -> List<Layer> {
  match self {
    :sankofa => sankofa.layers()
    :adinkrahene => adinkrahene.layers()
    :shoal => shoal.layers()
    :hibiscus => hibiscus.layers()
    :drawn(strokes) =>
      [shape.filled(0, [shape.square(shape.half_width)])] + strokes.map(stroke => stroke.layer())
  }
}

fn Art.region_count(self) -> Int {
  match self {
    :sankofa => sankofa.Part.all.size
    :adinkrahene => adinkrahene.Part.all.size
    :shoal => shoal.Part.all.size
    :hibiscus => hibiscus.Part.all.size
    :drawn(strokes) => (strokes.map(stroke => Int(stroke.region)).max() else 0) + 1
  }
}

// `kept_steps` is usually empty. kept_sequence.stet says what it's for.
pub data Motif { name: Text, art: Art, regions: List<Region>, kept_steps: List<Step> = [] }
  where regions.size == art.region_count()

pub Motif is Json

pub fn Motif.targets(self) -> List<Color> { @regions.map(one => one.target) }

// The first region is the ground. Any other that shows nowhere is dropped with its strokes, so that
// no baths are planned for it.
pub fn Motif.drawn(name: Str, regions: [Region], strokes: [Stroke]) -> Motif {
  kept = Drawing(strokes).kept_regions()
  renumbered =
    strokes.filter_map(stroke => Stroke { ..stroke, region: try kept.find(stroke.region) })
  Motif { name, art: :drawn(renumbered), regions: kept.map(at => regions[at]) }
}

pub fn ready_made() -> List<Motif> {
  [
    made("Sankofa", :sankofa, sankofa.Part.all.map(part => (part.label, part.target))),
    made("Adinkrahene", :adinkrahene, adinkrahene.Part.all.map(part => (part.label, part.target))),
    made("Jamestown", :shoal, shoal.Part.all.map(part => (part.label, part.target))),
    made("Hibiscus", :hibiscus, hibiscus.Part.all.map(part => (part.label, part.target))),
  ]
}

fn made(name: Str, art: Art, parts: [(Str, u32)]) -> Motif {
  Motif {
    name,
    art,
    regions: parts.map(((label, rgb)) => Region { name: label, target: from_hex(rgb) }),
  }
}
