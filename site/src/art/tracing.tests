// A slow model of what a browser paints. It goes by a layer's SVG path, and by nothing else.
import ./shape { Layer, Point }

pub data Tracing { lines: List<List<Point>>, line_width: F64? }

pub fn Tracing.new(layer: Layer, pieces: Int) -> Tracing {
  paths = layer.path.split('M').list()[1..].list()
  Tracing { lines: paths.map(path => traced(path, pieces)), line_width: layer.line_width }
}

fn traced(path: Str, pieces: Int) -> List<Point> {
  points = path.replace("Z", "").replace("C", " ").words().list().map(point)
  var line: List<Point> = [points[0]]
  for at in 1..points.size by 3 {
    for piece in 1..=pieces {
      line.push(along(points[at - 1..at + 3], F64(piece) / F64(pieces)))
    }
  }

  if path.ends_with("Z") { line.push(points[0]) }
  line
}

fn point(word: Str) -> Point {
  numbers = word.split(',').list().map(one => one.to_float() else panic("that isn't a number"))
  (numbers[0], numbers[1])
}

fn along(points: [Point], share: F64) -> Point {
  if points is [only] { return only }
  along(List.filled_by(points.size - 1, at => between(points[at], points[at + 1], share)), share)
}

fn between(from: Point, to: Point, share: F64) -> Point {
  (from.0 + (to.0 - from.0) * share, from.1 + (to.1 - from.1) * share)
}

// How far a point is inside the paint, which is negative if it's outside.
pub fn Tracing.depth(self, x: F64, y: F64) -> F64 {
  var nearest = 1e9, turns = 0
  for line in @lines {
    for at in 1..line.size {
      (from, to) = (line[at - 1], line[at])
      (across, down) = (to.0 - from.0, to.1 - from.1)
      share =
        ((x - from.0) * across + (y - from.1) * down) / (across * across + down * down + 1e-12)
      foot = between(from, to, share.clamp(0.0, 1.0))
      nearest = min(nearest, (x - foot.0) * (x - foot.0) + (y - foot.1) * (y - foot.1))
      side = across * (y - from.1) - down * (x - from.0)
      if from.1 <= y < to.1 and side > 0.0 { turns += 1 }
      if to.1 <= y < from.1 and side < 0.0 { turns -= 1 }
    }
  }

  match @line_width {
    some(width) => width / 2.0 - nearest.sqrt()
    none => if turns == 0 { -nearest.sqrt() } else { nearest.sqrt() }
  }
}
