// Draws a strip that records when each end was off its support, so that the frozen picture still
// shows it. It runs from the first frame to the last, by how far the leader has walked.
import markup
import ./canvas { px }
import ./crossing { Frame }
import ./scene { Beam }
import ./wording

const top_above_foot = 62.0  // The strip is at the foot of the picture.
const lane_height = 13.0

table Lane | label: Str {
  left     | "left end lifted"
  middle   | "middle lifted"
  right    | "right end lifted"
}

fn Lane.is_lifted(self, frame: Frame) -> Bool {
  lifted = frame.rest.is_lifted
  match self {
    :left => lifted[0]
    :middle => lifted[1..lifted.size - 1].has(true)
    :right => lifted[lifted.size - 1]
  }
}

// `end` is the leader's place when the animation stops.
pub type Timeline { pub readonly end: Int, top: F64, lanes: List<Lane> }

pub fn Timeline.new(beam: Beam, end: Int, picture_height: F64) -> Timeline {
  Timeline {
    end,
    top: picture_height - top_above_foot,
    lanes: Lane.all.filter(lane => lane != :middle or beam.supports.size > 2),
  }
}

fn Timeline.height(self) -> F64 { lane_height * F64(@lanes.size) }

fn Timeline.x_of(self, lead: Int) -> F64 {
  scale = canvas.scale_for(F64(@end) + 1.0, canvas.beam_right - canvas.beam_left)
  canvas.beam_left + (F64(lead) + 1.0) * scale
}

// Returns each stretch of lifting, from its first frame's lead to that of the first frame after it.
fn Timeline.stretches(self, frames: [Frame], lane: Lane) -> List<(Int, Int)> {
  var found = List<(Int, Int)>(), since: Int? = none
  for frame in frames {
    if lane.is_lifted(frame) {
      since = since else frame.lead
    } else if since.take() is some(start) {
      found.push((start, frame.lead))
    }
  }

  if since is some(start) { found.push((start, @end)) }
  found
}

// Draws the whole record. `cursor` hides the part that's still to come.
pub fn Timeline.backdrop(self, frames: [Frame]) -> Html {
  var parts: List<Html> = [@track_from(canvas.beam_left)]
  for row, lane in @lanes {
    y = @top + lane_height * F64(row)
    parts.push(
      "<text class='lcs-note lcs-end' x='{canvas.beam_left - 10.0}' y='{y + 10.0}'>{lane.label}</text>"
    )
    for (start, stop) in @stretches(frames, lane) {
      width = max(@x_of(stop) - @x_of(start), 1.0)
      parts.push(
        "<rect class='lcs-vacant' x='{px(@x_of(start))}' y='{y + 2.0}' width='{px(width)}' height='9'/>"
      )
    }
  }

  below = @top + @height() + 15.0
  """
    {parts}<text class="lcs-note" x="{canvas.beam_left}" y="{below}">start of the walk</text>
    <text class="lcs-note lcs-end" x="{canvas.beam_right}" y="{below}">{wording.when(@end)}</text>
    """
}

fn Timeline.track_from(self, x: F64) -> Html {
  "<rect class='lcs-track' x='{px(x)}' y='{@top}' width='{px(canvas.beam_right + 1.0 - x)}' height='{@height()}'/>"
}

pub fn Timeline.cursor(self, lead: Int) -> Html {
  "{@track_from(@x_of(lead))}<path class='lcs-now' d='M{px(@x_of(lead))} {@top}v{@height()}'/>"
}

// Marks the moment that the animation ends on.
pub fn Timeline.marker(self, lead: Int, label: Str) -> Html {
  x = @x_of(lead)
  """
    <rect class="lcs-alarm" x="{px(x - 1.5)}" y="{@top - 3.0}" width="3" height="{@height() + 6.0}"/>
    <text class="lcs-note lcs-alarm" x="{px(x + 6.0)}" y="{@top + @height() / 2.0 + 4.0}">{label}</text>
    """
}
