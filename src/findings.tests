import ./samples { scene_of }

// Returns the leader's place in the worst frame, and the moment in newton metres.
fn worst_of(lines: Str) -> (Int, F64) {
  frames = crossing.cross(scene_of(lines)).frames
  worst = worst_bending(frames) else panic("the beam stands at first")
  (worst.lead, bending.newton_metres(worst.peak.moment))
}

test "one walker bends a span most from its middle" {
  expect worst_of("plank 4 m 100 N; support 0 m; support 4 m; walker 600 N") == (2000, 650.0)
}

test "two equal walkers tie, each a quarter of their spacing from the middle, and the first wins" {
  expect worst_of(
    "plank 4 m 0 N; support 0 m; support 4 m; walker 800 N; spacing 1 m; walker 800 N"
  ) == (2250, 1225.0)
}

test "mirror images tie exactly, even on awkward numbers" {
  (lead, _) = worst_of(
    "plank 7.001 m 13.7 kg; support 0 m; support 3.5 m; support 3.501 m; support 7.001 m; "
      + "walker 71.3 kg; step 1 mm"
  )
  expect lead < 3500
}

test "if nothing bends the beam, the first frame is the worst" {
  expect worst_of("plank 4 m 0 N; support 0 m; support 4 m; walker 0 N") == (-1, 0.0)
}

// A weightless plank rests on just the two supports beside its walker, so the worst is PL/4.
test "with no step given, a walker on short spans is seen between the supports" {
  supports = List.filled_by(81, i => "support {200 * i} mm").join("; ")
  expect worst_of("plank 16 m 0 N; {supports}; walker 700 N") == (100, 35.0)
}

type Span = Int where 20 <= it <= 3000
type Repeats = Int where 1 <= it <= 20

test "with no step given, the worst that's found is within a hundredth of the true worst" (
  pattern: [Span; 2],
  repeats: Repeats,
) {
  var length = 0, supports = "support 0 m"
  for i in 0..2 * repeats {
    length += pattern[i % 2]
    supports.add("; support {length} mm")
  }

  (_, found) = worst_of("plank {length} mm 0 N; {supports}; walker 4000 N")
  true_worst = F64(max(pattern[0], pattern[1]))
  expect 0.99 * true_worst - 1e-9 <= found <= true_worst + 1e-9
}
