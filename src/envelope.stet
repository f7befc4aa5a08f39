// Accumulates the worst bending that each point of the beam has had.
import ./bending
import ./crossing { Frame }
import ./scene { Beam, Millimetres }
import ./statics { Load }

// These are in newton metres. `sagging` is never below zero, and `hogging` is never above it.
pub data Extremes { sagging: F64 = 0.0, hogging: F64 = 0.0 }

pub data Envelope { places: List<Millimetres>, extremes: List<Extremes> }

pub fn Extremes.widen(edit self, moment: F64) {
  @sagging = max(@sagging, moment)
  @hogging = min(@hogging, moment)
}

// Returns the bending at each of `places`, in newton metres.
pub fn moments(beam: Beam, frame: Frame, places: [Millimetres]) -> List<F64> {
  places.map(
    at => bending.newton_metres(bending.moment_at(beam, frame.loads, frame.rest.forces, at))
  )
}

// How closely the envelope has to follow the bending. These are in newton metres and millimetres.
pub data Resolution { cut: F64, shortest_piece: F64 }

// A corner that the bending has under a walker, and how far it stands out.
data Corner { at: Millimetres?, bulge: F64 }

// The envelope is drawn straight between its places, which cuts the corner under a walker. This
// starts from `stations`, which run in order from end to end and include the supports. It splits
// each piece at its worst corner, until the cut is small enough or the piece is short enough.
pub fn places_for(
  beam: Beam,
  frames: [Frame],
  stations: [Millimetres],
  resolution: Resolution,
) -> List<Millimetres> {
  var places = copy stations
  loop {
    var worst = List.filled(places.size, Corner { at: none, bulge: resolution.cut })
    for frame in frames {
      for load in frame.loads {
        next = places.partition_point(place => place < load.at)
        if places[next] == load.at { continue }
        (from, to) = (places[next - 1], places[next])
        if F64(to - from) <= resolution.shortest_piece { continue }
        bulge = bulge_at(beam, frame.loads, from, load.at, to)
        if bulge > worst[next].bulge { worst[next] = Corner { at: load.at, bulge } }
      }
    }

    corners = worst.filter_map(corner => corner.at)
    if corners.is_empty() { return places }
    places = (places + corners).sorted()
  }
}

// Returns how far the bending at `at` exceeds a straight line from `from` to `to`, in newton
// metres. With no support in between, that's the bending of a simple span from one to the other.
fn bulge_at(beam: Beam, loads: [Load], from: Int, at: Int, to: Int) -> F64 {
  var moment = F64(beam.weight) / F64(beam.length) * F64(at - from) * F64(to - at) / 2.0
  for load in loads {
    if not (from < load.at < to) { continue }
    levers = F64(min(at, load.at) - from) * F64(to - max(at, load.at))
    moment += F64(load.weight) * levers / F64(to - from)
  }

  moment / 1e9
}

// Returns the envelope as it stands after each frame.
pub fn accumulate(beam: Beam, frames: [Frame], places: [Millimetres]) -> List<Envelope> {
  var extremes = List.filled(places.size, Extremes {}), history = List<Envelope>()
  for frame in frames {
    for i, moment in moments(beam, frame, places) { extremes[i].widen(moment) }
    history.push(Envelope { places: copy places, extremes: copy extremes })
  }

  history
}
