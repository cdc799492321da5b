// A hibiscus flower among its leaves.
import ./shape { Layer, circle, curve, filled, half_width, leaf, lined, square, straight }

pub table Part | label: Str | target: u32 {
  ground       | "Ground"   | 0xf8e389
  leaves       | "Leaves"   | 0x087450
  shoots       | "Shoots"   | 0x388816
  petals       | "Petals"   | 0xc02106
  heart        | "Heart"    | 0x2d1905
  pollen       | "Pollen"   | 0xf0b51c
  veins        | "Veins"    | 0xfaf5e8
}

pub fn layers() -> List<Layer> { foliage() + flower() }

fn foliage() -> List<Layer> {
  ribs =
    [-165.0, -190.0, -215.0].map(y => straight([(-16.0, y - 18.0), (0.0, y), (16.0, y - 18.0)]))
  veins = ribs + [straight([(0.0, -100.0), (0.0, -248.0)])]
  shoots = [-38.0, 0.0, 38.0].map(angle => leaf(84.0, 22.0).turned(angle).moved(0.0, -110.0))
  berries = [-84.0, -28.0, 28.0, 84.0].map(x => circle(5.0).moved(x, -186.0))
  [
    filled(Int(Part.ground), [square(half_width)]),
    filled(Int(Part.shoots), shoots.flat_map(one => one.ring(4))),
    filled(Int(Part.leaves), leaf(200.0, 88.0).moved(0.0, -72.0).turned(45.0).ring(4)),
    lined(Int(Part.veins), 2.5, veins.flat_map(one => one.turned(45.0).ring(4))),
    filled(Int(Part.petals), berries.flat_map(one => one.ring(4))),
  ]
}

fn flower() -> List<Layer> {
  petals = curve(
    "0,0 -30,-42 -74,-88 -56,-122 -46,-142 -18,-148 0,-136 18,-148 46,-142 56,-122 74,-88 30,-42 0,0"
  ).ring(5)
  veins = [-16.0, 0.0, 16.0].map(angle => straight([(0.0, -80.0), (0.0, -116.0)]).turned(angle))
  [
    filled(Int(Part.petals), petals),
    lined(Int(Part.veins), 3.5, petals),
    lined(Int(Part.veins), 2.0, veins.flat_map(one => one.ring(5))),
    filled(Int(Part.heart), leaf(72.0, 24.0).ring(15)),
    lined(Int(Part.pollen), 2.0, straight([(0.0, 0.0), (0.0, -32.0)]).ring(10)),
    filled(Int(Part.pollen), circle(5.0).moved(0.0, -34.0).ring(10) + [circle(11.0)]),
  ]
}
