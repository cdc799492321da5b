// Fish circling in the sea off Jamestown.
import ./shape { Layer, Shape, circle, curve, filled, half_width, leaf, lined, square }

pub table Part | label: Str        | target: u32 {
  deep         | "Deep water"      | 0x093b6e
  pool         | "Pool and waves"  | 0x24a7aa
  ripples      | "Ripples"         | 0x9adfd7
  fish         | "Fish"            | 0xf3c330
  fins         | "Fins and scales" | 0xcd370f
  foam         | "Foam"            | 0xfaf5e8
}

pub fn layers() -> List<Layer> { sea() + fish() }

fn sea() -> List<Layer> {
  curl = curve("0,-12 16,-16 26,-30 20,-46 16,-56 2,-56 1,-46")
  [
    filled(Int(Part.deep), [square(half_width)]),
    lined(Int(Part.pool), 9.0, waves([18.0, 50.0, 82.0])),
    lined(Int(Part.ripples), 4.0, waves([34.0, 66.0])),
    filled(Int(Part.foam), circle(2.6).moved(0.0, 186.0).ring(72)),
    filled(Int(Part.pool), [circle(66.0)]),
    lined(Int(Part.ripples), 4.5, curl.ring(7) + [circle(66.0)]),
    filled(Int(Part.foam), [circle(7.0)]),
  ]
}

fn waves(radii: [F64]) -> List<Shape> {
  radii.flat_map(radius => circle(radius).moved(half_width, half_width).ring(4))
}

fn fish() -> List<Layer> {
  body = curve("-40,0 -15,-34 32,-36 58,0 32,36 -15,34 -40,0")
  tail = [-52.0, -128.0].map(angle => leaf(40.0, 17.0).turned(angle).moved(-32.0, 0.0))
  fins = [
    leaf(42.0, 16.0).turned(-56.0).moved(18.0, -18.0),
    leaf(36.0, 14.0).turned(-126.0).moved(16.0, 18.0),
  ]
  scale = curve("0,-6 -7,-4 -7,4 0,6")
  scales = [(14.0, -14.0), (14.0, 0.0), (14.0, 14.0), (0.0, -7.0), (0.0, 7.0), (-14.0, 0.0)].map(
    ((x, y)) => scale.moved(x, y)
  )
  gill = curve("29,-19 20,-8 20,8 29,19")
  bubbles = [circle(4.0).moved(62.0, -16.0), circle(2.6).moved(55.0, -28.0)]
  [
    filled(Int(Part.fins), circling(tail + fins)),
    filled(Int(Part.fish), circling([body])),
    lined(Int(Part.fins), 3.0, circling(scales + [gill])),
    filled(Int(Part.foam), circling(bubbles + [circle(6.0).moved(39.0, -3.0)])),
    filled(Int(Part.deep), circling([circle(3.2).moved(40.0, -3.0)])),
  ]
}

fn circling(shapes: [Shape]) -> List<Shape> {
  shapes.flat_map(one => one.moved(0.0, -126.0).ring(5))
}
