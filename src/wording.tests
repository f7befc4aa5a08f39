import ./samples { scene_of, warning }

expect [0.0, 12345.6, 650.0, 99.96, -12.34, 0.012345].map(value => figure(value))
  == ["0", "12346", "650", "100", "−12.3", "0.0123"]

expect figure(1e-6) == "0.00000100" and figure(-1e-120) == "≈0"
expect metres(2500) == "2.5 m" and metres(10_000) == "10 m" and metres(0) == "0 m"

// `after` is the moment of a still.
fn summary_of(lines: Str, has_shear: Bool = false, after: Int? = none) -> List<Text> {
  scene = scene_of(lines)
  crossed = crossing.cross(scene)
  shown = after.map(lead => Still.at(scene, crossed, lead))
  summary(scene, crossed, Findings(scene.beam, crossed, has_shear), shown)
}

test "each end's first lift-off is reported, in order" {
  expect summary_of("plank 4 m 0 N; support 0 m; support 2 m; support 4 m; walker 320 N") == [
    "The right end lifts off the support at 4 m, first after 0.05 m.",
    "The left end lifts off the support at 0 m, first after 2.05 m.",
    "Worst bending: 160 N·m sagging at 1 m, after 1 m.",
  ]
}

test "a tipping is reported with the worst bending before it" {
  expect summary_of("ladder 4 m 600 N; support 0 m; support 3 m; walker 1200 N; step 50 cm") == [
    warning,
    "The ladder tips to the right about the support at 3 m, after 3.501 m.",
    "Worst bending until then: 1031 N·m sagging at 1.5 m, after 1.5 m.",
  ]
}

test "the millimetre before a tipping counts for the lift-offs and the worst bending" {
  supports = "support 0 m; support 2 m; support 4 m"
  expect summary_of("plank 6 m 1200 N; {supports}; walker 800 N; step 6 m") == [
    warning,
    "The plank lifts off the support at 2 m, first after 5.5 m.",
    "The plank tips to the right about the support at 4 m, after 5.501 m.",
    "Worst bending until then: 1600 N·m hogging at 4 m, after 5.5 m.",
  ]
}

test "a tipping is given by how far the leader has walked, even when a follower causes it" {
  walkers = "walker 55 kg Ada; spacing 2 m; walker 85 kg Ben"
  expect summary_of("ladder 5 m 20 kg; support 0.2 m; support 3.8 m; {walkers}") == [
    "The ladder tips to the right about the support at 3.8 m, after 6.106 m.",
    "Worst bending until then: 804 N·m sagging at 1.6 m, after 3.6 m.",
  ]
}

expect summary_of("plank 3.9 m 18 kg; support 0.5 m; support 3.4 m; walker 90 kg") == [
  "The plank tips to the left about the support at 0.5 m, after 0 m.",
  "Worst bending until then: 41.9 N·m sagging at 1.95 m, before anyone steps on.",
]

expect summary_of("plank 4 m 10 N; support 3 m; support 4 m; walker 600 N")
  == ["The plank tips to the left about the support at 3 m, before anyone steps on."]

expect summary_of("plank 4 m 0 N; support 0 m fastened; support 1 m; walker 600 N")
  == ["Worst bending: 1800 N·m hogging at 1 m, after 4 m."]

expect summary_of("plank 4 m 0 N; support 0 m; support 4 m; walker 0 N")
  == ["Worst bending: 0 N·m, before anyone steps on."]

test "leaving a middle support isn't called an end lifting" {
  lines = "plank 5 m 0 N; support 0 m fastened; support 2 m; support 4 m fastened; walker 9 N"
  expect summary_of(lines)[0] == "The plank lifts off the support at 2 m, first after 4.05 m."
}

fn shear_line_of(lines: Str) -> Text? {
  whole = summary_of(lines, has_shear: true)
  rest = summary_of(lines)
  expect whole[..rest.size] == rest and whole.size <= rest.size + 1
  whole.get(rest.size)
}

test "of equal shears, the earliest frame is named, and then the leftmost place" {
  expect shear_line_of("plank 4 m 0 N; support 0 m; support 4 m; walker 800 N")
    == "Worst shear: 800 N at 0 m, after 0 m."
  expect shear_line_of("plank 4 m 50 N; support 1 m; support 3 m; walker 0 N")
    == "Worst shear: 12.5 N at 1 m, before anyone steps on."
  expect shear_line_of("plank 4 m 0 N; support 0 m; support 4 m; walker 0 N")
    == "Worst shear: 0 N at 0 m, before anyone steps on."
}

test "a negative shear is given by its size" {
  expect shear_line_of("plank 4 m 400 N; support 0 m fastened; support 1.5 m; walker 750 N")
    == "Worst shear: 1533 N at 1.5 m, after 4 m."
}

test "a beam with no frames has no worst shear" {
  expect shear_line_of("plank 4 m 10 N; support 3 m; support 4 m; walker 600 N") is none
}

fn still_line_of(lines: Str, lead: Int) -> Text {
  has_shear = each(false, true)
  whole = summary_of(lines, has_shear, after: lead)
  expect whole[..whole.size - 1] == summary_of(lines, has_shear)
  whole[whole.size - 1]
}

test "a still's line has its own bending and forces, even if they're worse than any frame's" {
  expect still_line_of("plank 4 m 0 N; support 0 m; support 4 m; walker 800 N; step 4 m", 1000)
    == "After 1 m: bending 600 N·m sagging at 1 m. Supports: 600 N at 0 m, 200 N at 4 m."
}

test "a still's line tells a pull, a lift-off and a touch apart" {
  supports = "support 0 m fastened; support 1 m; support 2 m"
  lines = "plank 4 m 0 N; {supports}; walker 600 N"
  expect still_line_of(lines, 3000)
    == "After 3 m: bending 600 N·m hogging at 2 m. "
      + "Supports: pulls 300 N at 0 m, lifted off at 1 m, 900 N at 2 m."
  expect still_line_of(lines, 0)
    == "After 0 m: bending 0 N·m. Supports: 600 N at 0 m, 0 N at 1 m, 0 N at 2 m."
}

test "from the tipping on, a still's line has no figures" {
  lines = "ladder 6 m 1200 N; support 0 m; support 4 m; walker 800 N; step 1 m"
  expect [5500, 5501, 6000].map(lead => still_line_of(lines, lead)) == [
    "After 5.5 m: bending 1600 N·m hogging at 4 m. Supports: 0 N at 0 m, 2000 N at 4 m.",
    "After 5.501 m: the ladder has tipped.",
    "After 6 m: the ladder has tipped.",
  ]
}

type Gap = Int where 1 <= it <= 60
type Overhang = Int where 0 <= it <= 60
type Step = Int where 1 <= it <= 7

test "a summary begins with a warning just when a given step is over a tenth of every stretch" (
  overhangs: [Overhang; 2],
  spans: [Gap; 2],
  step: Step?,
) {
  places = [overhangs[0], overhangs[0] + spans[0], overhangs[0] + spans.sum()]
  var lines = "plank {overhangs.sum() + spans.sum()} mm 9 N; walker 5 N"
  for at in places { lines.add("; support {at} mm") }
  if step is some(given) { lines.add("; step {given} mm") }
  stretches: List<Int> = [overhangs[0], spans[0], spans[1], overhangs[1]]
  is_long = step is some(given) and stretches.all(stretch => 10 * given > stretch)
  said = summary_of(lines)
  expect said.count(line => line == warning) == Int(is_long) and (said[0] == warning) == is_long
}

test "exactly a tenth brings no warning, and nor does a step that wasn't given" {
  lines = "plank 6 m 0 N; support 0 m fastened; support 2 m; walker 1 N"
  expect ["400 mm", "401 mm", "9223372036854775807 mm"].map(
    step => summary_of("{lines}; step {step}").has(warning)
  ) == [false, true, true]
  expect not summary_of("plank 5 mm 0 N; support 0 m; support 5 mm; walker 1 N").has(warning)
}

// The true worsts are 88.2 and 980 N·m.
test "the default step comes within a hundredth of the worst bending on many short spans" {
  even = List.filled_by(11, i => "support {500 * i} mm").join("; ")
  expect summary_of("plank 5 m 100 kg; {even}; walker 800 N; spacing 0.3 m; walker 800 N").last()
    == "Worst bending: 88.0 N·m sagging at 0.18 m, after 0.48 m."
  uneven = "support 0.1 m; support 0.6 m fastened; support 0.9 m; support 1.45 m; support 2 m; "
    + "support 2.5 m; support 2.95 m; support 3.4 m; support 3.95 m"
  walkers = "walker 8 kN; spacing 0.3 m; walker 8 kN; spacing 0.6 m; walker 5 kN"
  expect summary_of("plank 4 m 0 N; {uneven}; {walkers}").last()
    == "Worst bending: 979 N·m sagging at 0.42 m, after 0.42 m."
}
