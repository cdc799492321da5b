// The strokes of a motif that the designer draws herself.
import ./shape { Layer, Shape }

// A brush with no width fills the shape that it goes round.
pub table Brush | label: Str | width: F64? {
  fine          | "Fine"     | 4.0
  bold          | "Bold"     | 14.0
  filled        | "Filled"   | none
}

pub table Repeat | label: Str | copies: Int {
  once           | "Once"     | 1
  mirror         | "Mirror"   | 2
  four           | "4 ways"   | 8
  eight          | "8 ways"   | 16
  stamp          | "Stamp"    | 9
}

pub type Spot = (i16, i16)

pub data Stroke { region: Size, brush: Brush, repeat: Repeat, spots: List<Spot> }

// The cloth is drawn at every stage, so a drawing with more curves than this would make the page
// slow.
pub const most_detail = 20_000

pub fn Stroke.detail(self) -> Int { @spots.size * @repeat.copies }

// Spots that are closer than this only add the shake of a hand.
const least_spacing = 6

pub fn Stroke.extend_to(edit self, spot: Spot) {
  if @spots.last() is some((x, y)) {
    (across, down) = (Int(spot.0) - x, Int(spot.1) - y)
    if across * across + down * down < least_spacing * least_spacing { return }
  }

  @spots.push(spot)
}

// A tap leaves a dot of a line, but a filled shape needs something to enclose.
pub fn Stroke.shows(self) -> Bool {
  @spots.size >= if @brush == :filled { 3 } else { 1 }
}

pub fn Stroke.shapes(self) -> List<Shape> {
  repeated(shape.smooth(@spots.map(((x, y)) => (F64(x), F64(y)))), @repeat)
}

pub fn Stroke.layer(self) -> Layer {
  match @brush.width {
    some(width) => shape.lined(@region, width, @shapes())
    none => shape.filled(@region, @shapes())
  }
}

fn repeated(line: Shape, repeat: Repeat) -> List<Shape> {
  match repeat {
    :once => [line]
    :mirror => [line.mirrored(), line]
    :four => line.ring(4) + line.mirrored().ring(4)
    :eight => line.ring(8) + line.mirrored().ring(8)
    :stamp => {
      offsets = [-2.0, 0.0, 2.0].map(thirds => shape.half_width * thirds / 3.0)
      offsets.flat_map(x => offsets.map(y => line.moved(x, y)))
    }
  }
}
