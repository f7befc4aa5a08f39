// Solves each frame of a crossing in turn, and chooses the one that the animation ends on.
import ./bending { Peak }
import ./contact { Rest }
import ./elastic { Holding }
import ./fraction { Fraction }
import ./procession
import ./scene { Beam, Scene }
import ./shear
import ./statics { Load }
import ./tipping { Tip }

pub data Frame { lead: Int, loads: List<Load>, rest: Rest, peak: Peak }

// `tip` is a millimetre after the last of `frames`. There are no frames if the empty beam tips.
pub data Crossing { frames: List<Frame>, tip: Tip? }

pub fn cross(scene: Scene) -> Crossing {
  claim every frame in result.frames { stands(scene, frame) }
  claim if result.tip is some(tip) {
    statics.cannot_stand(scene.beam, procession.loads_at(scene, tip.lead))
  }

  claim tipping.is_first_tipping(scene, result.tip)

  // No frame is skipped, and only tipping ends the crossing early.
  claim follows(result, procession.leads(scene))

  // However long the step is, nobody walks on past a millimetre at which the beam would tip.
  claim every lead: Int {
    if lead >= -1 and tipping.tips_at(scene, lead) {
      every frame in result.frames { frame.lead < lead }
    }
  }

  // Up to any tipping, each moment with a walker over a support is a frame, whatever the step.
  claim every walker in scene.walkers {
    every support in scene.beam.supports { shows(result, walker.behind + support.at) }
  } by {
    shows_each_support(scene, result, procession.leads(scene))
  }

  var leads = procession.leads(scene)
  tip = tipping.first_tipping(scene, leads)
  if tip is some(Tip { lead, .. }) {
    leads.truncate(leads.partition_point(each => each < lead - 1))
    if lead >= 0 { leads.push(lead - 1) }
  }

  var frames = List<Frame>(), holding: Holding = contact.all_supports(scene.beam)
  for i, lead in leads {
    invariant frames.size == i and every j in 0..i { frames[j].lead == leads[j] }

    frame = solve(scene, lead, holding)
    holding = copy frame.rest.holding
    frames.push(frame)
  }

  Crossing { frames, tip }
}

// `guess` is where the search for the supports that hold the beam begins.
pub fn solve(scene: Scene, lead: Int, guess: Holding) -> Frame {
  claim result.lead == lead and stands(scene, result)

  loads = procession.loads_at(scene, lead)
  rest = contact.settle(scene.beam, loads, guess)
  peak = bending.peak(scene.beam, loads, rest.forces)
  Frame { lead, loads, rest, peak }
}

// This is rules 1 to 3 of NOTES.md, and that the frame's peak is its own greatest bending.
pub spec fn stands(scene: Scene, frame: Frame) -> Bool {
  frame.loads == procession.loads_at(scene, frame.lead)
    and procession.are_the_walkers(scene, frame.lead, frame.loads)
    and statics.holds_up(scene.beam, frame.loads, frame.rest.forces)
    and contact.rests_on_supports(scene.beam, frame.loads, frame.rest)
    and bending.is_peak(scene.beam, frame.loads, frame.rest.forces, frame.peak)
}

// The frames are at `leads`. If the beam tips, the last is at the millimetre before that instead,
// and none of the leads before that millimetre is left out.
spec fn follows(crossing: Crossing, leads: [Int]) -> Bool {
  frames = crossing.frames
  tip = crossing.tip
    else return frames.size == leads.size and every i, frame in frames { frame.lead == leads[i] }

  if frames.is_empty() { return tip.lead == -1 }
  last = frames.size - 1
  last < leads.size
    and frames[last].lead == tip.lead - 1
    and -1 <= frames[last].lead <= leads[last]
    and every i in 0..last { frames[i].lead == leads[i] and leads[i] < frames[last].lead }
}

// There's a frame at `lead`, unless the beam has tipped by then.
spec fn shows(crossing: Crossing, lead: Int) -> Bool {
  (crossing.tip is some(tip) and tip.lead <= lead)
    or any frame in crossing.frames { frame.lead == lead }
}

proof fn shows_each_support(scene: Scene, crossing: Crossing, leads: [Int]) {
  require procession.covers_the_walk(scene, leads), procession.passes_each_support(scene, leads)
  require follows(crossing, leads)
  claim every walker in scene.walkers {
    every support in scene.beam.supports { shows(crossing, walker.behind + support.at) }
  }

  procession.leads_increase(leads)
  prove every i in 0..leads.size { shows(crossing, leads[i]) }
}

// Returns the number of the frame with the greatest bending, and the earliest if several tie.
pub fn worst_frame(frames: [Frame]) -> Int? {
  claim (result is none) == frames.is_empty()
  claim if result is some(worst) { is_worst(frames, worst) }

  if frames.is_empty() { return none }
  var worst = 0
  for i in 1..frames.size {
    if frames[i].peak.moment.exceeds_in_size(frames[worst].peak.moment) { worst = i }
  }

  worst
}

// No frame bends more than `worst`, and all that come before it bend less.
spec fn is_worst(frames: [Frame], worst: Int) -> Bool {
  0 <= worst < frames.size
    and (every i in 0..frames.size {
      not fraction.is_smaller(frames[worst].peak.moment, frames[i].peak.moment)
    })
    and every i in 0..worst {
      fraction.is_smaller(frames[i].peak.moment, frames[worst].peak.moment)
    }
}

// No place on the beam, in any frame, bends more than the peak of the frame that's chosen.
pub proof fn nothing_bends_more(scene: Scene, frames: [Frame], worst: Int) {
  require cross(scene).frames == frames, worst_frame(frames) == worst
  claim every frame in frames {
    bending.never_exceeds(
      scene.beam,
      frame.loads,
      frame.rest.forces,
      scene.beam.length,
      frames[worst].peak.moment,
    )
  } by {
    (beam, limit) = (scene.beam, frames[worst].peak.moment)
    bending.limit_grows(beam, frame.loads, frame.rest.forces, beam.length, frame.peak.moment, limit)
  }
}

// The greatest shear of a crossing is in the frame numbered `index`.
pub data WorstShear { index: Int, peak: shear.Peak }

// Returns the earliest if several frames tie.
pub fn worst_shear(beam: Beam, frames: [Frame]) -> WorstShear? {
  claim (result is none) == frames.is_empty()
  claim if result is some(worst) and are_loaded(beam, frames) {
    is_worst_shear(beam, frames, worst)
  }

  if frames.is_empty() { return none }
  var peaks = List<shear.Peak>()
  for i, frame in frames {
    invariant peaks.size == i
    invariant if are_loaded(beam, frames) {
      every j in 0..i {
        shear.is_peak(beam, frames[j].loads, frames[j].rest.forces, peaks[j])
      }
    }

    peaks.push(shear.peak(beam, frame.loads, frame.rest.forces))
  }

  index = greatest_of(peaks)
  prove every i, frame in frames {
    if are_loaded(beam, frames) {
      shear.never_exceeds(beam, frame.loads, frame.rest.forces, peaks[index].force)
    }
  } by {
    shear.limit_grows(beam, frame.loads, frame.rest.forces, peaks[i].force, peaks[index].force)
  }

  WorstShear { index, peak: peaks[index] }
}

fn greatest_of(peaks: [shear.Peak]) -> Int {
  require peaks.size > 0
  claim 0 <= result < peaks.size
  claim every peak in peaks { not fraction.is_smaller(peaks[result].force, peak.force) }
  claim every i in 0..result { fraction.is_smaller(peaks[i].force, peaks[result].force) }

  var greatest = 0
  for i in 1..peaks.size {
    if peaks[i].force.exceeds_in_size(peaks[greatest].force) { greatest = i }
  }

  greatest
}

spec fn are_loaded(beam: Beam, frames: [Frame]) -> Bool {
  every frame in frames { shear.is_loaded(beam, frame.loads, frame.rest.forces) }
}

// The frame that's named has that shear at that place. No cut in any frame has more, and those in
// the frames before it have less.
spec fn is_worst_shear(beam: Beam, frames: [Frame], worst: WorstShear) -> Bool {
  0 <= worst.index < frames.size
    and shear.is_peak(beam, frames[worst.index].loads, frames[worst.index].rest.forces, worst.peak)
    and (every frame in frames {
      shear.never_exceeds(beam, frame.loads, frame.rest.forces, worst.peak.force)
    })
    and every i in 0..worst.index {
      any less: Fraction {
        fraction.is_smaller(less, worst.peak.force)
          and shear.never_exceeds(beam, frames[i].loads, frames[i].rest.forces, less)
      }
    }
}

// That holds of the frames of any crossing.
pub proof fn nothing_shears_more(scene: Scene, frames: [Frame], worst: WorstShear) {
  require cross(scene).frames == frames, worst_shear(scene.beam, frames) == worst
  claim is_worst_shear(scene.beam, frames, worst)
}
