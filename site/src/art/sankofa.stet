// The Sankofa bird, who turns to take the egg from her back, in a sun.
import ./shape { Layer, Shape, circle, curve, filled, half_width, leaf, lined, square, straight }

pub table Part | label: Str     | target: u32 {
  ground       | "Ground"       | 0x0f4077
  border       | "Border"       | 0x3bb8b8
  sun          | "Sun"          | 0xf0b51c
  rays         | "Rays"         | 0xd74e0d
  leaves       | "Leaves"       | 0x388816
  feathers     | "Feathers"     | 0xc02106
  bird         | "Bird"         | 0x0c0903
  dots         | "Egg and dots" | 0xfaf5e8
}

const body = """
  -70,8 -45,2 -10,18 20,12 45,8 52,-15 48,-40 45,-62 28,-68 20,-56 16,-48 8,-44 0,-45
  -6,-39 -14,-32 -21,-28 -19,-37 -16,-48 -12,-56 -17,-78 2,-95 26,-94 58,-93 74,-62 78,-28
  84,20 62,66 8,68 -35,70 -66,45 -70,8
  """

pub fn layers() -> List<Layer> { surround() + sun() + bird() }

fn surround() -> List<Layer> {
  tooth = straight([(-12.5, -200.0), (12.5, -200.0), (0.0, -182.0)])
  teeth = List.filled_by(16, at => tooth.moved(F64(at) * 25.0 - 187.5, 0.0))
  vein = straight([(0.0, -14.0), (0.0, -52.0)])
  [
    filled(Int(Part.ground), [square(half_width)]),
    filled(Int(Part.border), teeth.flat_map(one => one.ring(4))),
    filled(Int(Part.leaves), in_corners(leaf(68.0, 25.0))),
    lined(Int(Part.sun), 2.0, in_corners(vein)),
    filled(Int(Part.dots), circle(6.0).moved(172.0, 172.0).ring(4)),
  ]
}

// A fan of three in each corner, pointing inward.
fn in_corners(one: Shape) -> List<Shape> {
  [-82.0, -45.0, -8.0].flat_map(angle => one.turned(angle).moved(172.0, 172.0).ring(4))
}

fn sun() -> List<Layer> {
  [
    filled(Int(Part.rays), leaf(74.0, 32.0).moved(0.0, -96.0).ring(24)),
    filled(Int(Part.dots), circle(3.2).moved(0.0, -164.0).turned(7.5).ring(24)),
    filled(Int(Part.feathers), [circle(131.0)]),
    filled(Int(Part.dots), circle(2.4).moved(0.0, -124.0).ring(60)),
    filled(Int(Part.sun), [circle(117.0)]),
  ]
}

fn bird() -> List<Layer> {
  tail = [-42.0, -18.0, 4.0].map(angle => leaf(78.0, 19.0).turned(angle).moved(-56.0, 28.0))
  wing = [-112.0, -98.0, -84.0].map(angle => leaf(84.0, 18.0).turned(angle).moved(50.0, 29.0))
  leg = straight([(0.0, 62.0), (-5.0, 80.0), (0.0, 97.0), (16.0, 97.0), (-9.0, 98.0)])
  egg = circle(1.0).stretched(10.0, 13.0).turned(20.0).moved(-26.0, -11.0)
  collar = [(64.0, 4.0), (66.0, -12.0), (65.0, -28.0), (62.0, -44.0), (56.0, -59.0), (46.0, -72.0)]
  [
    lined(Int(Part.bird), 6.0, [leg.moved(-12.0, 0.0), leg.moved(22.0, 0.0)]),
    filled(Int(Part.feathers), tail),
    lined(Int(Part.bird), 4.0, tail),
    filled(Int(Part.bird), [curve(body)]),
    filled(Int(Part.feathers), wing),
    lined(Int(Part.sun), 1.6, wing),
    filled(Int(Part.dots), collar.map(((x, y)) => circle(3.0).moved(x, y))),
    filled(Int(Part.dots), [egg, circle(4.5).moved(5.0, -68.0)]),
    lined(Int(Part.bird), 2.5, [egg]),
  ]
}
