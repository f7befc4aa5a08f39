// Works out the shear diagram's shading, which is how far above and below its axis the line has
// been, in pixels.
//
// The worst shear jumps wherever a walker has stood, which can be in thousands of places. So it's
// kept for each column of pixels, and a picture's size doesn't grow with the frames before it.
import ./canvas { Point }

// An outline may miss a column by this many pixels, which is less than half the line's width.
const allowed_error = 1.0

// These have a y for each whole x from one end of the beam to the other.
pub type ShearShading { highest: List<F64>, lowest: List<F64> }

pub fn ShearShading.new(axis: F64) -> ShearShading {
  columns = column_of(canvas.beam_right) + 1
  ShearShading { highest: List.filled(columns, axis), lowest: List.filled(columns, axis) }
}

fn column_of(x: F64) -> Int {
  (x - canvas.beam_left).round().to_int() else panic("a point is on the beam")
}

fn x_of(column: Int) -> F64 { canvas.beam_left + F64(column) }

// A column's worst is at a corner of the line, or where the line crosses into the next column.
pub fn ShearShading.cover(edit self, line: [Point]) {
  for point in line { @widen(column_of(point.x), point.y) }
  for i in 1..line.size {
    (from, to) = (line[i - 1], line[i])
    for column in column_of(from.x)..column_of(to.x) {
      y = from.y + (to.y - from.y) * (x_of(column) + 0.5 - from.x) / (to.x - from.x)
      @widen(column, y)
      @widen(column + 1, y)
    }
  }
}

fn ShearShading.widen(edit self, column: Int, y: F64) {
  @highest[column] = min(@highest[column], y)
  @lowest[column] = max(@lowest[column], y)
}

pub data Outlines { above: List<Point>, below: List<Point> }

pub fn ShearShading.outlines(self) -> Outlines {
  Outlines { above: outline_of(@highest), below: outline_of(@lowest) }
}

// Runs each straight piece on for as long as it passes near every column on its way. `least` and
// `greatest` are the slopes between which it does.
fn outline_of(ys: [F64]) -> List<Point> {
  var corners: List<Int> = [0], from = 0, least = -F64.infinity(), greatest = F64.infinity()
  for column in 1..ys.size {
    if not (least <= (ys[column] - ys[from]) / F64(column - from) <= greatest) {
      from = column - 1
      corners.push(from)
      least = -F64.infinity()
      greatest = F64.infinity()
    }

    least = max(least, (ys[column] - allowed_error - ys[from]) / F64(column - from))
    greatest = min(greatest, (ys[column] + allowed_error - ys[from]) / F64(column - from))
  }

  (corners + [ys.size - 1]).map(column => Point { x: x_of(column), y: ys[column] })
}
