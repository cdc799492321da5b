// A drawing's strokes, and what shows of them. The cloth is ruled into unit squares, and a region
// shows if it's on top at the middle of one.
import ./shape { Point, half_width }
import ./sketch { Stroke }

const side = 400

// `on_top` has each square's region, row by row. It's kept so that a new stroke is all that has to
// be painted, since painting a full drawing takes several frames.
pub type Drawing { pub readonly strokes: List<Stroke>, on_top: List<Size> }

pub fn Drawing.new(strokes: [Stroke]) -> Drawing {
  var drawing = Drawing { strokes: [], on_top: List.filled(side * side, 0) }
  for stroke in strokes { drawing.add(stroke) }
  drawing
}

pub fn Drawing.add(edit self, stroke: Stroke) {
  @strokes.push(stroke)
  lines = stroke.shapes().map(one => one.corners())
  width = stroke.brush.width else return @fill(lines, stroke.region)
  for line in lines {
    for at in 1..line.size {
      @brush_along(line[at - 1], line[at], width / 2.0, stroke.region)
    }
  }
}

pub fn Drawing.undo(edit self) {
  if not @strokes.is_empty() { self = Drawing(@strokes[..@strokes.size - 1]) }
}

// The ground, and every other region that shows, in order.
pub fn Drawing.kept_regions(self) -> List<Size> {
  drawn = Set.of([Size(0)] + @strokes.map(stroke => stroke.region)).into_list().sorted()
  drawn.filter(region => region == 0 or @on_top.has(region))
}

// A round brush, drawn along a straight line.
fn Drawing.brush_along(edit self, from: Point, to: Point, radius: F64, region: Size) {
  (top, bottom) = if from.1 <= to.1 { (from, to) } else { (to, from) }

  // A level line is tipped by a hair, so that it needs no case of its own.
  (across, down) = (bottom.0 - top.0, max(bottom.1 - top.1, 1e-9))

  // The brush reaches farthest along a row when it's this far above or below it.
  lean = radius * across / (across * across + down * down).sqrt()
  for row in square_from(top.1 - radius)..square_from(bottom.1 + radius) {
    drop = middle_of(row) - top.1
    left = ((drop - lean) / down).clamp(0.0, 1.0)
    right = ((drop + lean) / down).clamp(0.0, 1.0)
    @cover(
      row,
      square_from(top.0 + across * left - half_chord(radius, drop - down * left)),
      square_from(top.0 + across * right + half_chord(radius, drop - down * right)),
      region,
    )
  }
}

fn half_chord(radius: F64, offset: F64) -> F64 {
  max(radius * radius - offset * offset, 0.0).sqrt()
}

// As in SVG, a point is inside if the outlines, taken together, go round it more one way than the
// other.
fn Drawing.fill(edit self, outlines: [List<Point>], region: Size) {
  var crossings = List.filled(side, List<(Int, Int)>())
  for outline in outlines {
    for at, from in outline {
      to = outline[(at + 1) % outline.size]
      for row in square_from(min(from.1, to.1))..square_from(max(from.1, to.1)) {
        x = from.0 + (to.0 - from.0) * (middle_of(row) - from.1) / (to.1 - from.1)
        crossings[row].push((square_from(x), if to.1 > from.1 { 1 } else { -1 }))
      }
    }
  }

  for row, in_row in crossings {
    var turns = 0, start = 0
    for (column, turn) in in_row.sorted() {
      if turns != 0 { @cover(row, start, column, region) }
      (turns, start) = (turns + turn, column)
    }
  }
}

fn Drawing.cover(edit self, row: Int, start: Int, end: Int, region: Size) {
  for square in row * side + start..row * side + end { @on_top[square] = region }
}

// The first row or column whose middle is at this coordinate or past it. What runs over the cloth's
// edge is cut off here.
fn square_from(coordinate: F64) -> Int {
  (coordinate + half_width - 0.5).ceil().to_int_clamped(0, side)
}

fn middle_of(square: Int) -> F64 { F64(square) - half_width + 0.5 }
