import ./description

fn history_of(lines: Str, places: [Millimetres]) -> List<List<(F64, F64)>> {
  scene = description.parse(lines.replace("; ", "\n"))
  accumulate(scene.beam, crossing.cross(scene).frames, places)
    .map(envelope => envelope.extremes.map(each => (each.sagging, each.hogging)))
}

test "one walker leaves the parabola Px(L - x)/L behind, and nothing is shown ahead of time" {
  history = history_of("plank 4 m 0 N; support 0 m; support 4 m; walker 400 N; step 1 m", [
    1000, 2000, 3000,
  ])
  expect history.map(row => row.map(each => each.0)) == [
    [0.0, 0.0, 0.0],
    [0.0, 0.0, 0.0],
    [300.0, 200.0, 100.0],
    [300.0, 400.0, 200.0],
    [300.0, 400.0, 300.0],
    [300.0, 400.0, 300.0],
    [300.0, 400.0, 300.0],
  ]
}

test "a point that bends both ways keeps the worst of each" {
  history =
    history_of("plank 4 m 0 N; support 0 m fastened; support 2 m; walker 400 N", [1000, 2000])
  expect history[history.size - 1] == [(200.0, -400.0), (0.0, -800.0)]
}
