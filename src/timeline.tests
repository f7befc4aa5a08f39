import ./description

fn stretches_of(lines: Str) -> List<List<(Int, Int)>> {
  frames = crossing.cross(description.parse(lines.replace("; ", "\n"))).frames
  strip = Timeline { end: frames[frames.size - 1].lead }
  Lane.all.map(lane => strip.stretches(frames, lane))
}

test "each end is up while the walker is in the other span" {
  expect stretches_of("plank 4 m 0 N; support 0 m; support 2 m; support 4 m; walker 320 N")
    == [[(2050, 4000)], [], [(50, 2000)]]
}

test "an end that never comes down is lifted to the last frame" {
  lines = "plank 4 m 90 N; support 0 m; support 3 m; support 3.1 m; walker 1 N"
  expect stretches_of(lines)[2] == [(-1, 4001)]
}

test "a middle support has its own lane" {
  expect stretches_of(
    "plank 5 m 0 N; support 0 m fastened; support 2 m; support 4 m fastened; walker 9 N"
  ) == [[], [(4050, 5001)], []]
}
