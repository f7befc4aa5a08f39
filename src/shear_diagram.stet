// Draws the shear under the bending diagram. Positive shear is drawn upward.
import markup
import ./canvas { Point, points, px }
import ./chart { Chart, PlaceLabel, Swatch }
import ./crossing { Frame }
import ./scene { Beam }
import ./shear
import ./shear_shading { Outlines, ShearShading }
import ./statics

// The diagram goes above the timeline, and makes the picture this much taller.
pub const height = 246.0

const style: Html = embed "shear.html"

const legend = 684.0
const finding = 705.0
const top = 726.0

// `lines` and `shaded` have an item for each frame. `chart` covers them all, so the scale never
// changes.
pub type ShearDiagram { beam: Beam, chart: Chart, lines: List<List<Point>>, shaded: List<Outlines> }

pub fn ShearDiagram.new(beam: Beam, frames: [Frame]) -> ShearDiagram {
  readings = frames.map(frame => readings_of(beam, frame))
  var low = 0.0, high = 0.0
  for along in readings {
    for reading in along {
      low = min(low, reading.newtons)
      high = max(high, reading.newtons)
    }
  }

  chart = Chart { top, low, high, is_upward: true }
  lines = readings.map(along => along.map(each => Point { x: each.x, y: chart.y_of(each.newtons) }))
  var so_far = ShearShading(chart.y_of(0.0)), shaded = List<Outlines>()
  for line in lines {
    so_far.cover(line)
    shaded.push(so_far.outlines())
  }

  ShearDiagram { beam, chart, lines, shaded }
}

// A shear, at `x` pixels across the picture.
data Reading { x: F64, newtons: F64 }

// A frame's line begins and ends on the axis. It goes through every shear that a place has, and a
// walker over a support gives it more than those on its two sides.
fn readings_of(beam: Beam, frame: Frame) -> List<Reading> {
  var line = List<Reading>()
  for at in statics.corners(beam, frame.loads) {
    x = canvas.x_of(beam, F64(at))
    jump = shear.jump_at(beam, frame.loads, frame.rest.forces, at)
    (before, after) = (shear.newtons(jump.before), shear.newtons(jump.after))
    (least, greatest) = (shear.newtons(jump.least), shear.newtons(jump.greatest))
    line.push(Reading { x, newtons: before })
    if greatest > max(before, after) { line.push(Reading { x, newtons: greatest }) }
    if least < min(before, after) { line.push(Reading { x, newtons: least }) }
    line.push(Reading { x, newtons: after })
  }

  line
}

// Returns the legend and the scales.
pub fn ShearDiagram.backdrop(self, places: [PlaceLabel]) -> Html {
  positive = Swatch { class: "lcs-shear lcs-positive", sense: "positive" }
  negative = Swatch { class: "lcs-shear lcs-negative", sense: "negative" }
  """
    <g class="lcs-shear">{style}{chart.legend("Shear, N", legend, positive, negative)}
    {@chart.value_scale()}{@chart.place_scale(@beam, places)}</g>
    """
}

// Shades the worst that each point has had, up to and including the frame numbered `index`.
pub fn ShearDiagram.shading(self, index: Int) -> Html {
  axis = px(@chart.y_of(0.0))
  (start, end) = ("{canvas.beam_left},{axis}", "{canvas.beam_right},{axis}")
  Html.join([
    "<polygon class='lcs-shear lcs-positive' points='{start} {points(@shaded[index].above)} {end}'/>",
    "<polygon class='lcs-shear lcs-negative' points='{start} {points(@shaded[index].below)} {end}'/>",
  ])
}

// Draws the shear in the frame numbered `index`.
pub fn ShearDiagram.line(self, index: Int) -> Html {
  "<polyline class='lcs-shear lcs-now' points='{points(@lines[index])}'/>"
}

// Marks the worst shear. Its words have a row to themselves, so no other label can be in their way.
pub fn ShearDiagram.mark(self, peak: shear.Peak, words: Str) -> Html {
  (x, y) = (canvas.x_of(@beam, F64(peak.at)), @chart.y_of(shear.newtons(peak.force)))
  """
    <circle class="lcs-shear lcs-alarm" cx="{px(x)}" cy="{px(y)}" r="5"/>
    <text class="lcs-shear lcs-heading lcs-alarm" x="24" y="{finding}">{words}</text>
    """
}
