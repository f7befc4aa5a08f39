// Accumulates the worst bending that each point of the beam has had.
import ./bending
import ./crossing { Frame }
import ./scene { Beam, Millimetres }

// These are in newton metres. `sagging` is never below zero, and `hogging` is never above it.
pub data Extremes { sagging: F64 = 0.0, hogging: F64 = 0.0 }

pub data Envelope { places: List<Millimetres>, extremes: List<Extremes> }

pub fn Extremes.widen(edit self, moment: F64) {
  @sagging = max(@sagging, moment)
  @hogging = min(@hogging, moment)
}

// Returns the bending at each of `places`, in newton metres.
pub fn moments(beam: Beam, frame: Frame, places: [Millimetres]) -> List<F64> {
  places.map(
    at => bending.newton_metres(bending.moment_at(beam, frame.loads, frame.rest.forces, at))
  )
}

// Returns the envelope as it stands after each frame.
pub fn accumulate(beam: Beam, frames: [Frame], places: [Millimetres]) -> List<Envelope> {
  var extremes = List.filled(places.size, Extremes {}), history = List<Envelope>()
  for frame in frames {
    for i, moment in moments(beam, frame, places) { extremes[i].widen(moment) }
    history.push(Envelope { places: copy places, extremes: copy extremes })
  }

  history
}
