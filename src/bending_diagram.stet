// Draws the bending moment under the beam, with its shading. Sagging is drawn downward, on the
// side that's in tension, so that the diagram hangs the way the beam does.
import markup
import ./bending
import ./bending_shading { Envelope, Extremes }
import ./canvas { points, px }
import ./chart { Chart, PlaceLabel, Swatch }
import ./crossing { Frame }
import ./scene { Beam }

const legend = 454.0
const top = 478.0

// The shading may cut a corner by this many pixels, which is less than the line's width.
const allowed_cut_pixels = 2.0

// `chart` covers every frame, so the scale never changes.
pub type BendingDiagram { beam: Beam, frames: [Frame], envelopes: List<Envelope>, chart: Chart }

pub fn BendingDiagram.new(beam: Beam, frames: [Frame]) -> BendingDiagram {
  var range = Extremes {}
  for frame in frames { range.widen(bending.newton_metres(frame.peak.moment)) }
  allowed_cut = (range.sagging - range.hogging) * allowed_cut_pixels / chart.height
  places = bending_shading.places_for(beam, frames, canvas.stations(beam, []), allowed_cut)
  envelopes = bending_shading.accumulate(beam, frames, places)
  if envelopes.last() is some(whole) {
    for each in whole.extremes {
      range.widen(each.sagging)
      range.widen(each.hogging)
    }
  }

  BendingDiagram {
    beam,
    frames,
    envelopes,
    chart: Chart { top, low: range.hogging, high: range.sagging, is_upward: false },
  }
}

// Returns the legend and the scales.
pub fn BendingDiagram.backdrop(self, places: [PlaceLabel]) -> Html {
  sagging = Swatch { class: "lcs-sagging", sense: "sagging" }
  hogging = Swatch { class: "lcs-hogging", sense: "hogging" }
  """
    {chart.legend("Bending moment, N·m", legend, sagging, hogging)}
    {@chart.value_scale()}{@chart.place_scale(@beam, places)}
    """
}

// Shades the worst that each point has had, up to and including the frame numbered `index`.
pub fn BendingDiagram.shading(self, index: Int) -> Html {
  so_far = @envelopes[index]
  sagging = canvas.line_along(@beam, so_far.places, i => @chart.y_of(so_far.extremes[i].sagging))
  hogging = canvas.line_along(@beam, so_far.places, i => @chart.y_of(so_far.extremes[i].hogging))

  // A free end has no moment, so each outline closes along the axis.
  Html.join([
    "<polygon class='lcs-sagging' points='{points(sagging)}'/>",
    "<polygon class='lcs-hogging' points='{points(hogging)}'/>",
  ])
}

// Draws the bending in the frame numbered `index`.
pub fn BendingDiagram.line(self, index: Int) -> Html {
  frame = @frames[index]
  places = canvas.stations(@beam, frame.loads)
  moments = bending_shading.moments(@beam, frame, places)
  line = canvas.line_along(@beam, places, i => @chart.y_of(moments[i]))
  "<polyline class='lcs-now' points='{points(line)}'/>"
}

// Marks the greatest bending in the frame numbered `index`.
pub fn BendingDiagram.mark(self, index: Int) -> Html {
  peak = @frames[index].peak
  y = @chart.y_of(bending.newton_metres(peak.moment))
  "<circle class='lcs-alarm' cx='{px(canvas.x_of(@beam, peak.at.to_float()))}' cy='{px(y)}' r='5'/>"
}
