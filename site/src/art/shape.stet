// The geometry that motifs are drawn with. The cloth runs from -200 to 200 each way, with y going
// down, and angles are in degrees clockwise.
pub const half_width = 200.0

pub type Point = (F64, F64)

// A chain of cubic curves: its start, and then two handles and an end for each curve.
pub type Shape { points: List<Point> }

// Reads such a chain from text, as in "0,0 1,0 2,1 2,2".
pub fn curve(text: Str) -> Shape {
  Shape {
    points: text.words().list().map(word => point(word) else panic("a motif has a bad point")),
  }
}

fn point(text: Str) -> Point? {
  (x, y) = text.cut(',')
  (try x.to_float(), try (try y).to_float())
}

// Joins the corners with straight lines.
pub fn straight(corners: [Point]) -> Shape {
  var points = corners.first_items(1).list()
  for at in 1..corners.size { points.extend([corners[at - 1], corners[at], corners[at]]) }
  Shape { points }
}

// A line that passes through each point without a corner.
pub fn smooth(through: [Point]) -> Shape {
  if through is [dot] { return straight([dot, dot]) }

  var points = through.first_items(1).list()
  for at in 1..through.size {
    (from, to) = (through[at - 1], through[at])
    (before, beyond) = (through.get(at - 2) else from, through.get(at + 1) else to)
    points.extend([handle(from, before, to), handle(to, beyond, from), to])
  }

  Shape { points }
}

// A curve leaves a point in the direction that its two neighbors make.
fn handle(at: Point, behind: Point, ahead: Point) -> Point {
  (at.0 + (ahead.0 - behind.0) / 6.0, at.1 + (ahead.1 - behind.1) / 6.0)
}

pub fn circle(radius: F64) -> Shape {
  curve("1,0 1,.552 .552,1 0,1 -.552,1 -1,.552 -1,0 -1,-.552 -.552,-1 0,-1 .552,-1 1,-.552 1,0")
    .scaled(radius)
}

pub fn square(half: F64) -> Shape {
  straight([(-half, -half), (half, -half), (half, half), (-half, half), (-half, -half)])
}

// A pointed leaf that grows upward from the origin.
pub fn leaf(length: F64, width: F64) -> Shape {
  curve("0,0 .75,-.3 .6,-.7 0,-1 -.6,-.7 -.75,-.3 0,0").stretched(width, length)
}

pub fn Shape.moved(self, right: F64, down: F64) -> Shape {
  Shape { points: @points.map(((x, y)) => (x + right, y + down)) }
}

pub fn Shape.stretched(self, across: F64, down: F64) -> Shape {
  Shape { points: @points.map(((x, y)) => (x * across, y * down)) }
}

pub fn Shape.scaled(self, factor: F64) -> Shape { @stretched(factor, factor) }

pub fn Shape.turned(self, degrees: F64) -> Shape {
  (sin, cos) = (degrees.to_radians().sin(), degrees.to_radians().cos())
  Shape { points: @points.map(((x, y)) => (x * cos - y * sin, x * sin + y * cos)) }
}

// It's traced backward as well, or it would cut a hole where it overlaps the original.
pub fn Shape.mirrored(self) -> Shape { Shape { points: @stretched(-1.0, 1.0).points.reversed() } }

// Copies of the shape, spaced evenly round the middle of the cloth.
pub fn Shape.ring(self, count: Size) -> List<Shape> {
  List.filled_by(count, at => @turned(360.0 * F64(at) / F64(count)))
}

// The corners of straight lines that stay within a tenth of a unit of the curves.
pub fn Shape.corners(self) -> List<Point> {
  var corners = @points.first_items(1).list()
  for at in 1..@points.size by 3 {
    (from, out, into, to) = (@points[at - 1], @points[at], @points[at + 1], @points[at + 2])

    // Cut into n pieces, a cubic curve strays from them by at most ¾ of its bend over n².
    pieces = (7.5 * max(bend(from, out, into), bend(out, into, to))).sqrt().ceil().to_int_clamped()
    for piece in 1..pieces {
      share = F64(piece) / F64(pieces)
      corners.push(
        (cubic(from.0, out.0, into.0, to.0, share), cubic(from.1, out.1, into.1, to.1, share))
      )
    }

    corners.push(to)
  }

  corners
}

fn bend(before: Point, at: Point, after: Point) -> F64 {
  (across, down) = (before.0 - 2.0 * at.0 + after.0, before.1 - 2.0 * at.1 + after.1)
  (across * across + down * down).sqrt()
}

fn cubic(from: F64, out: F64, into: F64, to: F64, share: F64) -> F64 {
  rest = 1.0 - share
  rest * rest * (rest * from + 3.0 * share * out) + share * share * (3.0 * rest * into + share * to)
}

fn Shape.path(self) -> Text {
  var text = ""
  for at, (x, y) in @points {
    command = if at == 0 { "M" } else if at == 1 { "C" } else { " " }
    text.add("{command}{x.to_fixed(1)},{y.to_fixed(1)}")
  }

  text
}

// A part of one region, as an SVG path. It's a line if it has a width, and is filled otherwise.
// Later layers cover earlier ones.
pub data Layer { region: Int, path: Text, line_width: F64? }

// Each shape is closed, so that its pencil line goes all the way round.
pub fn filled(region: Int, shapes: [Shape]) -> Layer {
  Layer { region, path: shapes.map(shape => "{shape.path()}Z").join(""), line_width: none }
}

pub fn lined(region: Int, width: F64, shapes: [Shape]) -> Layer {
  Layer { region, path: shapes.map(shape => shape.path()).join(""), line_width: width }
}
