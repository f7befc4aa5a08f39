// Works out the bending diagram's shading. That's the envelope of the frames so far, which is the
// worst bending that each point of the beam has had.
import ./bending
import ./crossing { Frame }
import ./scene { Beam, Millimetres }
import ./statics { Load }

// These are in newton metres. `sagging` is never below zero, and `hogging` is never above it.
pub data Extremes { sagging: F64 = 0.0, hogging: F64 = 0.0 }

pub data Envelope { places: List<Millimetres>, extremes: List<Extremes> }

pub fn Extremes.widen(edit self, moment: F64) {
  if moment > @sagging { @sagging = moment }
  if moment < @hogging { @hogging = moment }
}

// Returns the bending in newton metres.
fn moment_in(beam: Beam, frame: Frame, at: Millimetres) -> F64 {
  bending.newton_metres(bending.moment_at(beam, frame.loads, frame.rest.forces, at))
}

pub fn moments(beam: Beam, frame: Frame, places: [Millimetres]) -> List<F64> {
  places.map(at => moment_in(beam, frame, at))
}

// A corner that the bending has under a walker, and how far it stands out.
data Corner { at: Millimetres?, bulge: F64 }

// The envelope is drawn straight between its places, which cuts the corner under a walker. This
// starts from `stations`, which run in order from end to end and include the supports. It splits
// each piece at its worst corner, until none is cut by more than `allowed_cut` newton metres.
pub fn places_for(
  beam: Beam,
  frames: [Frame],
  stations: [Millimetres],
  allowed_cut: F64,
) -> List<Millimetres> {
  var places = copy stations
  loop {
    var worst = List.filled(places.size, Corner { at: none, bulge: allowed_cut })
    for frame in frames {
      for load in frame.loads {
        next = places.partition_point(place => place < load.at)
        if places[next] == load.at { continue }
        (from, to) = (places[next - 1], places[next])
        bulge = bulge_at(beam, frame.loads, from, load.at, to)
        if bulge > worst[next].bulge { worst[next] = Corner { at: load.at, bulge } }
      }
    }

    corners = worst.filter_map(corner => corner.at)
    if corners.is_empty() { return places }
    places = (places + corners).sorted()
  }
}

// Returns how far the bending at `at` exceeds a straight line from `from` to `to`, in newton
// metres. With no support in between, that's the bending of a simple span from one to the other.
fn bulge_at(beam: Beam, loads: [Load], from: Int, at: Int, to: Int) -> F64 {
  var moment = F64(beam.weight) / F64(beam.length) * F64(at - from) * F64(to - at) / 2.0
  for load in loads {
    if not (from < load.at < to) { continue }
    levers = F64(min(at, load.at) - from) * F64(to - max(at, load.at))
    moment += F64(load.weight) * levers / F64(to - from)
  }

  moment / 1e9
}

// Returns the envelope as it stands after each frame.
pub fn accumulate(beam: Beam, frames: [Frame], places: [Millimetres]) -> List<Envelope> {
  claim result.size == frames.size
  claim every k, so_far in result {
    so_far.places == places
      and so_far.extremes.size == places.size
      and every i, at in places { is_worst_of(beam, frames, k + 1, at, so_far.extremes[i]) }
  }

  var extremes = List.filled(places.size, Extremes {}), history = List<Envelope>()
  for count, frame in frames {
    invariant every i, at in places { is_worst_of(beam, frames, count, at, extremes[i]) }

    for i, at in places {
      invariant every j in 0..i { is_worst_of(beam, frames, count + 1, places[j], extremes[j]) }

      extremes[i].widen(moment_in(beam, frame, at))
    }

    history.push(Envelope { places: copy places, extremes: copy extremes })
  }

  history
}

// None of the first `count` frames bends the place beyond `worst`, and each of its two sides is
// either zero or the bending in one of those frames.
spec fn is_worst_of(
  beam: Beam,
  frames: [Frame],
  count: Int,
  at: Millimetres,
  worst: Extremes,
) -> Bool {
  0 <= count <= frames.size
    and worst.hogging <= 0.0 <= worst.sagging
    and (every j in 0..count {
      moment = moment_in(beam, frames[j], at)
      not (moment > worst.sagging) and not (moment < worst.hogging)
    })
    and (worst.sagging == 0.0
      or any j in 0..count { moment_in(beam, frames[j], at) == worst.sagging })
    and (worst.hogging == 0.0
      or any j in 0..count { moment_in(beam, frames[j], at) == worst.hogging })
}
