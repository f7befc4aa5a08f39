// What the two diagrams share: the legend, and the scales, which run across the page as the beam
// does.
import markup
import ./canvas { px }
import ./scene { Beam, Millimetres }
import ./wording

pub const height = 140.0

// The values from `low` to `high` fill the height below `top`. They include zero, and grow up the
// page if `is_upward`.
pub data Chart { top: F64, low: F64, high: F64, is_upward: Bool }

pub fn Chart.y_of(self, value: F64) -> F64 {
  below_top = if @is_upward { @high - value } else { value - @low }
  @top + below_top * canvas.scale_for(@high - @low, height)
}

// A patch of one side's shading, for the legend. `sense` is a word such as "sagging".
pub data Swatch { class: Text, sense: Text }

// Returns a row with the diagram's heading and its key, whose baseline is `y`.
pub fn legend(heading: Str, y: F64, positive: Swatch, negative: Swatch) -> Html {
  """
    <text class="lcs-heading" x="24" y="{y}">{heading}</text>
    <path class="lcs-now" d="M400 {y - 4.0}h22"/><text x="428" y="{y}">now</text>
    {positive.drawn_at(490.0, y)}
    {negative.drawn_at(670.0, y)}
    """
}

fn Swatch.drawn_at(self, x: F64, y: F64) -> Html {
  """
    <rect class="{@class}" x="{x}" y="{y - 10.0}" width="22" height="12"/>
    <text x="{x + 28.0}" y="{y}">worst {@sense} so far</text>
    """
}

// Rules a line at zero, and at each round number that's in range.
pub fn Chart.value_scale(self) -> List<Html> {
  spread = @high - @low
  if spread == 0.0 { return [@rule(0.0)] }
  power = F64(10).pow((spread / 3.0).log10().floor())
  gap = power * if spread > 15.0 * power { 5.0 } else if spread > 6.0 * power { 2.0 } else { 1.0 }
  var rules = List<Html>()
  for count in -8..=8 {
    value = F64(count) * gap
    if @low <= value <= @high { rules.push(@rule(value)) }
  }

  rules
}

fn Chart.rule(self, value: F64) -> Html {
  y = @y_of(value)
  class = if value == 0.0 { "axis" } else { "grid" }
  """
    <path class="lcs-{class}" d="M{canvas.beam_left} {px(y)}H{canvas.beam_right}"/>
    <text class="lcs-note lcs-end" x="{canvas.beam_left - 10.0}" y="{px(y + 4.0)}">{wording.figure(value).without_trailing_zeros()}</text>
    """
}

// A place that's marked under a diagram, and the row that its label is in.
pub data PlaceLabel { at: Millimetres, row: Int }

pub fn Chart.place_scale(self, beam: Beam, places: [PlaceLabel]) -> List<Html> {
  bottom = @top + height
  var marks = List<Html>()
  for place in places {
    x = px(canvas.x_of(beam, F64(place.at)))
    y = bottom + 22.0 + 13.0 * F64(place.row)
    marks.push("""
      <path class="lcs-grid" d="M{x} {@top - 8.0}V{bottom + 8.0}"/>
      <text class="lcs-note lcs-middle" x="{x}" y="{y}">{wording.metres(place.at)}</text>
      """)
  }

  marks
}
