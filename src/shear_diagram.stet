// Draws the shear under the bending diagram. Positive shear is drawn upward.
import arrays
import markup
import ./canvas { px }
import ./chart { Chart }
import ./crossing { Frame }
import ./scene { Beam }
import ./shear

// The diagram goes above the timeline, and makes the picture this much taller.
pub const height = 246.0

const legend = 684.0
const top = 726.0

// A shear in newtons, at `x` pixels across the picture.
data Point { x: F64, newtons: F64 }

// There's a line for each frame. `chart` covers them all, so the scale never changes.
pub type ShearDiagram { beam: Beam, lines: List<List<Point>>, chart: Chart }

pub fn ShearDiagram.new(beam: Beam, frames: [Frame]) -> ShearDiagram {
  lines = frames.map(frame => line_of(beam, frame))
  var low = 0.0, high = 0.0
  for line in lines {
    for point in line {
      low = min(low, point.newtons)
      high = max(high, point.newtons)
    }
  }

  ShearDiagram { beam, lines, chart: Chart { top, low, high, is_upward: true } }
}

// The line begins and ends on the axis. It goes through every shear that a place has, and a walker
// over a support gives it more than those on its two sides.
fn line_of(beam: Beam, frame: Frame) -> List<Point> {
  var line = List<Point>()
  for at in shear.corners(beam, frame.loads) {
    x = canvas.x_of(beam, F64(at))
    jump = shear.jump_at(beam, frame.loads, frame.rest.forces, at)
    [before, greatest, least, after] =
      arrays.map([jump.before, jump.greatest, jump.least, jump.after], shear.newtons)
    line.push(Point { x, newtons: before })
    if greatest > max(before, after) { line.push(Point { x, newtons: greatest }) }
    if least < min(before, after) { line.push(Point { x, newtons: least }) }
    line.push(Point { x, newtons: after })
  }

  line
}

// Returns the value of a `points` attribute.
fn ShearDiagram.points(self, line: [Point]) -> Text {
  line.map(point => "{px(point.x)},{px(@chart.y_of(point.newtons))}").join(" ")
}

// Returns the legend and the scales.
pub fn ShearDiagram.backdrop(self) -> Html {
  """
    <g id="shear"><text class="heading" x="24" y="{legend}">Shear, N</text>
    <path class="now" d="M400 {legend - 4.0}h22"/><text x="428" y="{legend}">now</text>
    {@chart.value_scale()}{@chart.place_scale(@beam)}</g>
    """
}

// Draws the shear in the frame numbered `index`.
pub fn ShearDiagram.line(self, index: Int) -> Html {
  "<polyline class='shear now' points='{@points(@lines[index])}'/>"
}
