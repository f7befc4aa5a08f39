// Draws the bending moment under the beam, with its envelope. Sagging is drawn downward, on the
// side that's in tension, so that the diagram hangs the way the beam does.
import markup
import ./bending { Peak }
import ./canvas { Label, px }
import ./crossing { Frame }
import ./envelope { Envelope, Extremes }
import ./scene { Beam }
import ./wording

const legend = 454.0
const top = 478.0
const bottom = 618.0

// The shading may cut a corner by this many pixels, which is less than the curve's width.
const allowed_cut_pixels = 2.0

// `range` covers every frame, so the scale never changes.
pub type Diagram { beam: Beam, envelopes: List<Envelope>, range: Extremes }

pub fn Diagram.new(beam: Beam, frames: [Frame]) -> Diagram {
  var range = Extremes {}
  for frame in frames { range.widen(bending.newton_metres(frame.peak.moment)) }
  allowed_cut = (range.sagging - range.hogging) * allowed_cut_pixels / (bottom - top)
  places = envelope.places_for(beam, frames, canvas.stations(beam, []), allowed_cut)
  envelopes = envelope.accumulate(beam, frames, places)
  if envelopes.last() is some(whole) {
    for each in whole.extremes {
      range.widen(each.sagging)
      range.widen(each.hogging)
    }
  }

  Diagram { beam, envelopes, range }
}

fn Diagram.y_of(self, moment: F64) -> F64 {
  top + (moment - @range.hogging) * canvas.scale_for(@range.sagging - @range.hogging, bottom - top)
}

// Returns the legend and the scales.
pub fn Diagram.backdrop(self) -> Html {
  """
    <text class="heading" x="24" y="{legend}">Bending moment, N·m</text>
    <path class="now" d="M400 {legend - 4.0}h22"/><text x="428" y="{legend}">now</text>
    <rect class="sagging" x="490" y="{legend - 10.0}" width="22" height="12"/>
    <text x="518" y="{legend}">worst sagging so far</text>
    <rect class="hogging" x="670" y="{legend - 10.0}" width="22" height="12"/>
    <text x="698" y="{legend}">worst hogging so far</text>
    {@moment_scale()}{@place_scale()}
    """
}

// Rules a line at zero, and at each round number that's in range.
fn Diagram.moment_scale(self) -> List<Html> {
  spread = @range.sagging - @range.hogging
  if spread == 0.0 { return [@rule(0.0)] }
  power = F64(10).pow((spread / 3.0).log10().floor())
  gap = power * if spread > 15.0 * power { 5.0 } else if spread > 6.0 * power { 2.0 } else { 1.0 }
  var rules = List<Html>()
  for count in -8..=8 {
    moment = F64(count) * gap
    if @range.hogging <= moment <= @range.sagging { rules.push(@rule(moment)) }
  }

  rules
}

fn Diagram.rule(self, moment: F64) -> Html {
  y = @y_of(moment)
  class = if moment == 0.0 { "axis" } else { "grid" }
  """
    <path class="{class}" d="M{canvas.beam_left} {px(y)}H{canvas.beam_right}"/>
    <text class="note end" x="{canvas.beam_left - 10.0}" y="{px(y + 4.0)}">{wording.figure(moment).without_trailing_zeros()}</text>
    """
}

// Marks the ends and the supports.
fn Diagram.place_scale(self) -> List<Html> {
  var places: List<Int> = [0, @beam.length]
  for support in @beam.supports { places.push_unique(support.at) }
  places.sort()
  spots = places.map(at => Label { x: canvas.x_of(@beam, F64(at)), width: 52.0 })
  var marks = List<Html>()
  for i, row in canvas.label_rows(spots, 2) {
    y = bottom + 22.0 + 13.0 * F64(row else continue)
    marks.push("""
      <path class="grid" d="M{px(spots[i].x)} {top - 8.0}V{bottom + 8.0}"/>
      <text class="note middle" x="{px(spots[i].x)}" y="{y}">{wording.metres(places[i])}</text>
      """)
  }

  marks
}

// Shades the worst that each point has had, up to and including the frame numbered `index`.
pub fn Diagram.worst_until(self, index: Int) -> Html {
  so_far = @envelopes[index]
  sagging = canvas.points(@beam, so_far.places, so_far.extremes.map(each => @y_of(each.sagging)))
  hogging = canvas.points(@beam, so_far.places, so_far.extremes.map(each => @y_of(each.hogging)))

  // A free end has no moment, so each outline closes along the axis.
  "<polygon class='sagging' points='{sagging}'/><polygon class='hogging' points='{hogging}'/>"
}

pub fn Diagram.curve(self, frame: Frame) -> Html {
  places = canvas.stations(@beam, frame.loads)
  ys = envelope.moments(@beam, frame, places).map(moment => @y_of(moment))
  "<polyline class='now' points='{canvas.points(@beam, places, ys)}'/>"
}

// Marks a frame's greatest bending.
pub fn Diagram.dot(self, peak: Peak) -> Html {
  y = @y_of(bending.newton_metres(peak.moment))
  "<circle class='alarm' cx='{px(canvas.x_of(@beam, peak.at.to_float()))}' cy='{px(y)}' r='5'/>"
}
