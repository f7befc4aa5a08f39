// Solves each frame of a crossing in turn, up to any tipping.
import ./bending { Peak }
import ./contact { Rest }
import ./elastic { Holding }
import ./procession
import ./scene { Scene }
import ./schedule
import ./statics { Load }
import ./tipping { Tip }

pub data Frame { lead: Int, loads: List<Load>, rest: Rest, peak: Peak }

// `tip` is a millimetre after the last of `frames`. There are no frames if the empty beam tips.
pub data Crossing { frames: List<Frame>, tip: Tip? }

pub fn cross(scene: Scene) -> Crossing {
  claim every frame in result.frames { stands(scene, frame) }
  claim if result.tip is some(tip) {
    statics.cannot_stand(scene.beam, procession.loads_at(scene, tip.lead))
  }

  claim tipping.is_first_tipping(scene, result.tip)

  // No frame is skipped, and only tipping ends the crossing early.
  claim follows(result, schedule.leads(scene))

  // However long the step is, nobody walks on past a millimetre at which the beam would tip.
  claim every lead: Int {
    if lead >= -1 and tipping.tips_at(scene, lead) {
      every frame in result.frames { frame.lead < lead }
    }
  }

  // Up to any tipping, each moment with a walker over a support is a frame, whatever the step.
  claim every walker in scene.walkers {
    every support in scene.beam.supports { shows(result, walker.behind + support.at) }
  } by {
    shows_each_support(scene, result, schedule.leads(scene))
  }

  var leads = schedule.leads(scene)
  tip = tipping.first_tipping(scene, leads)
  if tip is some(Tip { lead, .. }) {
    leads.truncate(leads.partition_point(each => each < lead - 1))
    if lead >= 0 { leads.push(lead - 1) }
  }

  var frames = List<Frame>(), holding: Holding = contact.all_supports(scene.beam)
  for i, lead in leads {
    invariant frames.size == i and every j in 0..i { frames[j].lead == leads[j] }

    frame = solve(scene, lead, holding)
    holding = copy frame.rest.holding
    frames.push(frame)
  }

  Crossing { frames, tip }
}

// `guess` is where the search for the supports that hold the beam begins.
pub fn solve(scene: Scene, lead: Int, guess: Holding) -> Frame {
  claim result.lead == lead and stands(scene, result)

  loads = procession.loads_at(scene, lead)
  rest = contact.settle(scene.beam, loads, guess)
  peak = bending.peak(scene.beam, loads, rest.forces)
  Frame { lead, loads, rest, peak }
}

// This is rules 1 to 3 of NOTES.md, and that the frame's peak is its own greatest bending.
pub spec fn stands(scene: Scene, frame: Frame) -> Bool {
  frame.loads == procession.loads_at(scene, frame.lead)
    and procession.are_the_walkers(scene, frame.lead, frame.loads)
    and statics.holds_up(scene.beam, frame.loads, frame.rest.forces)
    and contact.rests_on_supports(scene.beam, frame.loads, frame.rest)
    and bending.is_peak(scene.beam, frame.loads, frame.rest.forces, frame.peak)
}

// The frames are at `leads`. If the beam tips, the last is at the millimetre before that instead,
// and none of the leads before that millimetre is left out.
spec fn follows(crossing: Crossing, leads: [Int]) -> Bool {
  frames = crossing.frames
  tip = crossing.tip
    else return frames.size == leads.size and every i, frame in frames { frame.lead == leads[i] }

  if frames.is_empty() { return tip.lead == -1 }
  last = frames.size - 1
  last < leads.size
    and frames[last].lead == tip.lead - 1
    and -1 <= frames[last].lead <= leads[last]
    and every i in 0..last { frames[i].lead == leads[i] and leads[i] < frames[last].lead }
}

// There's a frame at `lead`, unless the beam has tipped by then.
spec fn shows(crossing: Crossing, lead: Int) -> Bool {
  (crossing.tip is some(tip) and tip.lead <= lead)
    or any frame in crossing.frames { frame.lead == lead }
}

proof fn shows_each_support(scene: Scene, crossing: Crossing, leads: [Int]) {
  require schedule.are_the_frames(scene, leads)
  require follows(crossing, leads)
  claim every walker in scene.walkers {
    every support in scene.beam.supports { shows(crossing, walker.behind + support.at) }
  }

  schedule.leads_increase(leads)
  schedule.supports_are_frames(scene, leads)
  prove every i in 0..leads.size { shows(crossing, leads[i]) }
}
