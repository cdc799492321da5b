import random
import ./sketch { Brush, Repeat, Spot }
import ./tracing { Tracing }

// Its spots are anywhere that the pad allows, which is up to 40 units over the edge.
fn scrawl(seed: u64, spots: Size, brush: Brush, repeat: Repeat) -> Stroke {
  var rng = random.new(seed)
  places = List.filled_by(spots, _ => (i16(rng.below(481) - 240), i16(rng.below(481) - 240)))
  Stroke { region: 1, brush, repeat, spots: places }
}

fn dot(region: Size, brush: Brush, spot: Spot) -> Stroke {
  Stroke { region, brush, repeat: :once, spots: [spot] }
}

// A mistake would be at the edge of the paint, so it looks on both sides of each edge in one row.
test "a stroke covers the squares that the browser paints" (
  seed: u64,
  brush: Brush,
  repeat: Repeat,
) {
  set_time_limit(120s)
  stroke = scrawl(seed, 1 + Int(seed % 4), brush, repeat)
  (painted, tracing) = (Drawing([stroke]).on_top, Tracing(stroke.layer(), 64))
  row = random.new(seed).below(side)
  squares = painted[row * side..(row + 1) * side]
  for column, region in squares {
    is_at_edge = squares.get(column - 1) != region or squares.get(column + 1) != region
    if not is_at_edge and column % 25 != 0 { continue }
    depth = tracing.depth(F64(column) - 199.5, F64(row) - 199.5)
    expect if region == 1 { depth > -0.25 } else { depth < 0.25 }
  }
}

test "a stroke is hidden by the same one in another region, until that's undone" (
  seed: u64,
  brush: Brush,
  repeat: Repeat,
) {
  set_time_limit(120s)
  stroke = scrawl(seed, 3, brush, repeat)
  before = Drawing([stroke])
  var drawing = copy before
  drawing.add(Stroke { ..stroke, region: 2 })
  expect not drawing.kept_regions().has(1)
  drawing.undo()
  expect drawing == before
}

test "an uncovered Fine dot shows, even in a corner or on a Bold one" {
  spot: Spot = (each(-200, -1, 0, 137, 200), each(-200, 0, 200))
  expect Drawing([dot(1, :fine, spot)]).kept_regions() == [0, 1]
  expect Drawing([dot(2, :bold, spot), dot(1, :fine, spot)]).kept_regions() == [0, 1, 2]
}

test "a region that's off the cloth, or painted over with the ground, doesn't show" {
  expect Drawing([dot(1, :fine, (203, 0)), dot(2, :bold, (0, -208))]).kept_regions() == [0]
  expect Drawing([dot(1, :fine, (5, 5)), dot(0, :bold, (5, 5))]).kept_regions() == [0]
}

test "the ground stays when it's wholly painted over" {
  corners: List<Spot> = [(-240, -240), (240, -240), (240, 240), (-240, 240)]
  drawing = Drawing([Stroke { region: 3, brush: :filled, repeat: :once, spots: corners }])
  expect not drawing.on_top.has(0) and drawing.kept_regions() == [0, 3]
}
