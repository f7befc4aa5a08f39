// Finds the worst bending and the worst shear among a crossing's frames. That's done once, and the
// summary and the picture both show what was found.
import ./bending
import ./crossing { Crossing, Frame }
import ./fraction { Fraction }
import ./scene { Beam, Scene }
import ./shear

// Each of these is in the frame numbered `index`, when the leader has walked as far as `lead`.
pub data WorstBending { index: Int, lead: Int, peak: bending.Peak }
pub data WorstShear { index: Int, lead: Int, peak: shear.Peak }

// A crossing with no frames has neither worst, and there's only a worst shear if `has_shear`. If
// `has_tipped`, they're just the worst until then.
pub data Findings { has_shear: Bool, has_tipped: Bool, bending: WorstBending?, shear: WorstShear? }

pub fn Findings.new(beam: Beam, crossed: Crossing, has_shear: Bool) -> Findings {
  claim result.has_shear == has_shear and result.has_tipped == (crossed.tip is not none)
  claim (result.bending is none) == crossed.frames.is_empty()
  claim (result.shear is none) == (crossed.frames.is_empty() or not has_shear)
  claim if result.bending is some(worst) { is_worst_bending(crossed.frames, worst) }
  claim if result.shear is some(worst) and are_loaded(beam, crossed.frames) {
    is_worst_shear(beam, crossed.frames, worst)
  }

  Findings {
    has_shear,
    has_tipped: crossed.tip is not none,
    bending: worst_bending(crossed.frames),
    shear: if has_shear { worst_shear(beam, crossed.frames) } else { none },
  }
}

// Returns the earliest if several frames tie.
fn worst_bending(frames: [Frame]) -> WorstBending? {
  claim (result is none) == frames.is_empty()
  claim if result is some(worst) { is_worst_bending(frames, worst) }

  if frames.is_empty() { return none }
  index = greatest_of(frames.map(frame => frame.peak.moment))
  WorstBending { index, lead: frames[index].lead, peak: frames[index].peak }
}

// Returns the earliest if several frames tie.
fn worst_shear(beam: Beam, frames: [Frame]) -> WorstShear? {
  claim (result is none) == frames.is_empty()
  claim if result is some(worst) and are_loaded(beam, frames) {
    is_worst_shear(beam, frames, worst)
  }

  if frames.is_empty() { return none }
  var peaks = List<shear.Peak>()
  for i, frame in frames {
    invariant peaks.size == i
    invariant if are_loaded(beam, frames) {
      every j in 0..i {
        shear.is_peak(beam, frames[j].loads, frames[j].rest.forces, peaks[j])
      }
    }

    peaks.push(shear.peak(beam, frame.loads, frame.rest.forces))
  }

  index = greatest_of(peaks.map(peak => peak.force))
  prove every i, frame in frames {
    if are_loaded(beam, frames) {
      shear.never_exceeds(beam, frame.loads, frame.rest.forces, peaks[index].force)
    }
  } by {
    shear.limit_grows(beam, frame.loads, frame.rest.forces, peaks[i].force, peaks[index].force)
  }

  WorstShear { index, lead: frames[index].lead, peak: peaks[index] }
}

// Returns the number of the value that's greatest in size, and the first if several tie.
fn greatest_of(values: [Fraction]) -> Int {
  require values.size > 0
  claim 0 <= result < values.size
  claim every value in values { not fraction.is_smaller(values[result], value) }
  claim every i in 0..result { fraction.is_smaller(values[i], values[result]) }

  var greatest = 0
  for i in 1..values.size {
    if values[i].exceeds_in_size(values[greatest]) { greatest = i }
  }

  greatest
}

// The frame that's named has that peak. No frame bends more, and all that come before it bend less.
spec fn is_worst_bending(frames: [Frame], worst: WorstBending) -> Bool {
  0 <= worst.index < frames.size
    and worst.lead == frames[worst.index].lead
    and identical(worst.peak, frames[worst.index].peak)
    and (every frame in frames {
      not fraction.is_smaller(worst.peak.moment, frame.peak.moment)
    })
    and every i in 0..worst.index {
      fraction.is_smaller(frames[i].peak.moment, worst.peak.moment)
    }
}

// No place on the beam, in any frame of a crossing, bends more than its worst bending.
pub proof fn nothing_bends_more(scene: Scene, frames: [Frame], worst: WorstBending) {
  require crossing.cross(scene).frames == frames, worst_bending(frames) == worst
  claim every frame in frames {
    bending.never_exceeds(
      scene.beam, frame.loads, frame.rest.forces, scene.beam.length, worst.peak.moment,
    )
  } by {
    (beam, limit) = (scene.beam, worst.peak.moment)
    bending.limit_grows(beam, frame.loads, frame.rest.forces, beam.length, frame.peak.moment, limit)
  }
}

spec fn are_loaded(beam: Beam, frames: [Frame]) -> Bool {
  every frame in frames { shear.is_loaded(beam, frame.loads, frame.rest.forces) }
}

// The frame that's named has that shear at that place. No cut in any frame has more, and those in
// the frames before it have less.
spec fn is_worst_shear(beam: Beam, frames: [Frame], worst: WorstShear) -> Bool {
  0 <= worst.index < frames.size
    and worst.lead == frames[worst.index].lead
    and shear.is_peak(beam, frames[worst.index].loads, frames[worst.index].rest.forces, worst.peak)
    and (every frame in frames {
      shear.never_exceeds(beam, frame.loads, frame.rest.forces, worst.peak.force)
    })
    and every i in 0..worst.index {
      any less: Fraction {
        fraction.is_smaller(less, worst.peak.force)
          and shear.never_exceeds(beam, frames[i].loads, frames[i].rest.forces, less)
      }
    }
}

// That holds of the frames of any crossing.
pub proof fn nothing_shears_more(scene: Scene, frames: [Frame], worst: WorstShear) {
  require crossing.cross(scene).frames == frames, worst_shear(scene.beam, frames) == worst
  claim is_worst_shear(scene.beam, frames, worst)
}
