import ./bending
import ./samples { plank, scene_of }
import ./scene { Support, Walker }
import ./statics { Load }

fn still_of(lines: Str, lead: Millimetres) -> Still {
  scene = scene_of(lines)
  Still.at(scene, crossing.cross(scene), lead)
}

test "a still between two frames has the forces of its own moment" {
  lines = "plank 4 m 0 N; support 0 m; support 4 m; walker 800 N; step {each(1, 3, 9)} m"
  :standing(frame) = still_of(lines, 1234) else panic("it never tips")
  expect frame.rest.forces.newtons() == [553.2, 246.8]
  expect bending.newton_metres(frame.peak.moment) == 682.6488
}

test "a still stands until the tipping, and stays down when a follower would have held it" {
  lines = "plank 4 m 600 N; support 0 m; support 3 m; walker 1200 N; spacing 3.6 m; walker 1200 N"
  expect still_of(lines, 3500) is :standing(_)
  lead = each(3501, 3600, 7600)
  expect still_of(lines, lead) == :tipped(lead, Tip { lead: 3501, side: :right })
}

type Place = Int where 0 <= it <= 20
type Step = Int where 1 <= it <= 50

// Leaves out which supports the search ended on, since one that carries nothing may be among them.
fn figures_of(frame: Frame) -> (List<Load>, List<F64>, List<Bool>, F64, F64) {
  moment = bending.newton_metres(frame.peak.moment)
  (frame.loads, frame.rest.forces.newtons(), frame.rest.is_lifted, moment, frame.peak.at.to_float())
}

test "whatever the step, a still is what a step of one millimetre shows at that moment" (
  places: List<(Place, Bool)>,
  followers: List<(Place, u8)>,
  weight: u8,
  step: Step,
) {
  is_fastened = Map.of_pairs(places + [(2, false), (14, false)])
  supports = is_fastened.keys().sorted().map(at => Support { at, is_fastened: is_fastened[at] })
  walkers = (followers + [(0, 50)]).sorted().map(((behind, newtons)) => {
    Walker { name: "", weight: Int(newtons) * 1_000_000, weight_label: "", behind }
  })

  scene = Scene { title: "", beam: plank(20, weight, supports), walkers, step }
  (coarse, fine) = (crossing.cross(scene), crossing.cross(Scene { ..scene, step: 1 }))
  for lead in 0..=20 + walkers[walkers.size - 1].behind {
    wanted = fine.frames.first_where(frame => frame.lead == lead)
    match Still.at(scene, coarse, lead) {
      :standing(frame) => expect wanted.map(figures_of) == figures_of(frame)
      :tipped(_, tip) => expect wanted is none and fine.tip == tip
    }
  }
}
