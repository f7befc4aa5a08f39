import ./samples { plank, scene_of }
import ./scene { Support, Walker }
import ./statics { Side }

fn crossing_of(lines: Str) -> Crossing { cross(scene_of(lines)) }

// Returns the leader's place in the worst frame, and the moment in newton metres.
fn worst_of(lines: Str) -> (Int, F64) {
  frames = crossing_of(lines).frames
  frame = frames[worst_frame(frames) else panic("the beam stands at first")]
  (frame.lead, bending.newton_metres(frame.peak.moment))
}

test "one walker bends a span most from its middle" {
  expect worst_of("plank 4 m 100 N; support 0 m; support 4 m; walker 600 N") == (2000, 650.0)
}

test "two equal walkers tie, each a quarter of their spacing from the middle, and the first wins" {
  expect worst_of(
    "plank 4 m 0 N; support 0 m; support 4 m; walker 800 N; spacing 1 m; walker 800 N"
  ) == (2250, 1225.0)
}

test "mirror images tie exactly, even on awkward numbers" {
  (lead, _) = worst_of(
    "plank 7.001 m 13.7 kg; support 0 m; support 3.5 m; support 3.501 m; support 7.001 m; "
      + "walker 71.3 kg; step 1 mm"
  )
  expect lead < 3500
}

test "if nothing bends the beam, the first frame is the worst" {
  expect worst_of("plank 4 m 0 N; support 0 m; support 4 m; walker 0 N") == (-1, 0.0)
}

// A weightless plank rests on just the two supports beside its walker, so the worst is PL/4.
test "with no step given, a walker on short spans is seen between the supports" {
  supports = List.filled_by(81, i => "support {200 * i} mm").join("; ")
  expect worst_of("plank 16 m 0 N; {supports}; walker 700 N") == (100, 35.0)
}

type Span = Int where 20 <= it <= 3000
type Repeats = Int where 1 <= it <= 20

test "with no step given, the worst that's found is within a hundredth of the true worst" (
  pattern: [Span; 2],
  repeats: Repeats,
) {
  var length = 0, supports = "support 0 m"
  for i in 0..2 * repeats {
    length += pattern[i % 2]
    supports.add("; support {length} mm")
  }

  (_, found) = worst_of("plank {length} mm 0 N; {supports}; walker 4000 N")
  true_worst = F64(max(pattern[0], pattern[1]))
  expect 0.99 * true_worst - 1e-9 <= found <= true_worst + 1e-9
}

test "the crossing stops at the first millimetre past the point of balance" {
  crossing = crossing_of("plank 4 m 600 N; support 0 m; support 3 m; walker 1200 N; step 10 cm")
  expect crossing.tip == Tip { lead: 3501, side: :right }
  expect crossing.frames.last()?.lead == 3500
}

test "a long step doesn't jump over the end of an overhang" {
  crossing = crossing_of("plank 4 m 600 N; support 0 m; support 3 m; walker 601 N; step 3 m")
  expect crossing.tip == Tip { lead: 3999, side: :right }
}

test "a walker who steps on within a millimetre of the point of balance holds the beam down" {
  (spacing, tips_after) = each(("3.501 m", 7002), ("3.502 m", 3501))
  lines = "plank 4 m 600 N; support 0 m; support 3 m; step 10 cm; walker 1200 N"
  expect crossing_of("{lines}; spacing {spacing}; walker 1200 N").tip?.lead == tips_after
}

test "the millimetre before a tipping is the last frame, and isn't repeated" {
  (step, leads) = each(("2 m", [-1, 0, 2000, 3000, 3500]), ("1.75 m", [-1, 0, 1750, 3000, 3500]))
  crossing = crossing_of("plank 4 m 600 N; support 0 m; support 3 m; walker 1200 N; step {step}")
  expect crossing.frames.map(frame => frame.lead) == leads
}

test "a beam that tips under its own weight has no frames" {
  expect crossing_of("plank 4 m 10 N; support 0 m; support 1 m; walker 600 N")
    == Crossing { frames: [], tip: Tip { lead: -1, side: :right } }
}

type Place = Int where 0 <= it <= 20
type Step = Int where 1 <= it <= 50

// Tries every millimetre of the walk, by taking moments about the outermost supports.
fn tip_by_hand(scene: Scene) -> Tip? {
  beam = scene.beam
  for lead in -1..=41 {
    for (side, pivot, sign) in [
      (Side.left, beam.supports[0].at, -1),
      (Side.right, beam.supports[beam.supports.size - 1].at, 1),
    ] {
      var clockwise = beam.weight * (beam.length / 2 - pivot)
      for walker in scene.walkers {
        at = lead - walker.behind
        if 0 <= at <= beam.length { clockwise += walker.weight * (at - pivot) }
      }

      if sign * clockwise > 0 { return Tip { lead, side } }
    }
  }

  none
}

test "whatever the step, a beam tips at the first millimetre that it can't stand" (
  places: List<Place>,
  followers: List<(Place, u8)>,
  weight: u8,
  step: Step,
) {
  supports = Set.of(places + [2, 14]).keys().sorted().map(at => Support { at })
  walkers = (followers + [(0, 50)]).sorted().map(((behind, newtons)) => {
    Walker { name: "", weight: Int(newtons) * 1_000_000, weight_label: "", behind }
  })

  scene = Scene { title: "", beam: plank(20, weight, supports), walkers, step }
  crossing = cross(scene)
  expect crossing.tip == tip_by_hand(scene)

  var leads = procession.leads(scene)
  if crossing.tip is some(tip) {
    leads.retain(lead => lead < tip.lead)
    if tip.lead >= 0 { leads.push_unique(tip.lead - 1) }
  }

  expect crossing.frames.map(frame => frame.lead) == leads
}
