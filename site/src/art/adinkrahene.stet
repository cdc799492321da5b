// Adinkrahene, the chief of the Adinkra symbols, stamped four times between combed lines.
import ./shape { Layer, Shape, circle, filled, half_width, lined, square, straight }

pub table Part | label: Str         | target: u32 {
  ground       | "Ground"           | 0x111e61
  bands        | "Bands"            | 0x293d82
  diamonds     | "Diamonds"         | 0x657aae
  combing      | "Combing and dots" | 0x9fadc9
  rings        | "Rings"            | 0xfaf5e8
}

pub fn layers() -> List<Layer> {
  diamond = square(21.0).turned(45.0)
  [
    filled(Int(Part.ground), [square(half_width)]),
    lined(Int(Part.bands), 30.0, grid(0.0)),
    lined(Int(Part.combing), 2.0, [-7.0, 0.0, 7.0].flat_map(grid)),
    filled(Int(Part.diamonds), at_crossings(diamond)),
    filled(Int(Part.rings), at_crossings(diamond.scaled(0.4))),
    filled(Int(Part.combing), circle(2.6).moved(0.0, 74.0).ring(36).flat_map(in_panels)),
    lined(Int(Part.rings), 11.0, [15.0, 36.0, 57.0].flat_map(radius => in_panels(circle(radius)))),
  ]
}

const grid_lines = [-half_width, 0.0, half_width]

fn grid(offset: F64) -> List<Shape> {
  line = straight([(-half_width, offset), (half_width, offset)])
  grid_lines.flat_map(y => [line.moved(0.0, y), line.moved(0.0, y).turned(90.0)])
}

fn at_crossings(one: Shape) -> List<Shape> {
  grid_lines.flat_map(x => grid_lines.map(y => one.moved(x, y)))
}

fn in_panels(one: Shape) -> List<Shape> { one.moved(100.0, 100.0).ring(4) }
