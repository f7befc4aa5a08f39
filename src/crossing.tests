import ./samples { plank, scene_of }
import ./scene { Support, Walker }
import ./statics { Side }

fn crossing_of(lines: Str) -> Crossing { cross(scene_of(lines)) }

test "the crossing stops at the first millimetre past the point of balance" {
  crossing = crossing_of("plank 4 m 600 N; support 0 m; support 3 m; walker 1200 N; step 10 cm")
  expect crossing.tip == Tip { lead: 3501, side: :right }
  expect crossing.frames.last()?.lead == 3500
}

test "a long step doesn't jump over the end of an overhang" {
  crossing = crossing_of("plank 4 m 600 N; support 0 m; support 3 m; walker 601 N; step 3 m")
  expect crossing.tip == Tip { lead: 3999, side: :right }
}

test "a walker who steps on within a millimetre of the point of balance holds the beam down" {
  (spacing, tips_after) = each(("3.501 m", 7002), ("3.502 m", 3501))
  lines = "plank 4 m 600 N; support 0 m; support 3 m; step 10 cm; walker 1200 N"
  expect crossing_of("{lines}; spacing {spacing}; walker 1200 N").tip?.lead == tips_after
}

test "the millimetre before a tipping is the last frame, and isn't repeated" {
  (step, leads) = each(("2 m", [-1, 0, 2000, 3000, 3500]), ("1.75 m", [-1, 0, 1750, 3000, 3500]))
  crossing = crossing_of("plank 4 m 600 N; support 0 m; support 3 m; walker 1200 N; step {step}")
  expect crossing.frames.map(frame => frame.lead) == leads
}

test "a beam that tips under its own weight has no frames" {
  expect crossing_of("plank 4 m 10 N; support 0 m; support 1 m; walker 600 N")
    == Crossing { frames: [], tip: Tip { lead: -1, side: :right } }
}

type Place = Int where 0 <= it <= 20
type Step = Int where 1 <= it <= 50

// Tries every millimetre of the walk, by taking moments about the outermost supports.
fn tip_by_hand(scene: Scene) -> Tip? {
  beam = scene.beam
  for lead in -1..=41 {
    for (side, pivot, sign) in [
      (Side.left, beam.supports[0].at, -1),
      (Side.right, beam.supports[beam.supports.size - 1].at, 1),
    ] {
      var clockwise = beam.weight * (beam.length / 2 - pivot)
      for walker in scene.walkers {
        at = lead - walker.behind
        if 0 <= at <= beam.length { clockwise += walker.weight * (at - pivot) }
      }

      if sign * clockwise > 0 { return Tip { lead, side } }
    }
  }

  none
}

test "whatever the step, a beam tips at the first millimetre that it can't stand" (
  places: List<Place>,
  followers: List<(Place, u8)>,
  weight: u8,
  step: Step,
) {
  supports = Set.of(places + [2, 14]).keys().sorted().map(at => Support { at })
  walkers = (followers + [(0, 50)]).sorted().map(((behind, newtons)) => {
    Walker { name: "", weight: Int(newtons) * 1_000_000, weight_label: "", behind }
  })

  scene = Scene { title: "", beam: plank(20, weight, supports), walkers, step }
  crossing = cross(scene)
  expect crossing.tip == tip_by_hand(scene)

  var leads = schedule.leads(scene)
  if crossing.tip is some(tip) {
    leads.retain(lead => lead < tip.lead)
    if tip.lead >= 0 { leads.push_unique(tip.lead - 1) }
  }

  expect crossing.frames.map(frame => frame.lead) == leads
}
