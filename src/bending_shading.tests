import ./samples { load, plank, resting, scene_of }

fn history_of(lines: Str, places: [Millimetres]) -> List<List<(F64, F64)>> {
  scene = scene_of(lines)
  accumulate(scene.beam, crossing.cross(scene).frames, places)
    .map(envelope => envelope.extremes.map(each => (each.sagging, each.hogging)))
}

test "one walker leaves the parabola Px(L - x)/L behind, and nothing is shown ahead of time" {
  history = history_of("plank 4 m 0 N; support 0 m; support 4 m; walker 400 N; step 1 m", [
    1000, 2000, 3000,
  ])
  expect history.map(row => row.map(each => each.0)) == [
    [0.0, 0.0, 0.0],
    [0.0, 0.0, 0.0],
    [300.0, 200.0, 100.0],
    [300.0, 400.0, 200.0],
    [300.0, 400.0, 300.0],
    [300.0, 400.0, 300.0],
    [300.0, 400.0, 300.0],
  ]
}

test "a point that bends both ways keeps the worst of each" {
  history =
    history_of("plank 4 m 0 N; support 0 m fastened; support 2 m; walker 400 N", [1000, 2000])
  expect history[history.size - 1] == [(200.0, -400.0), (0.0, -800.0)]
}

test "a piece is split at its worst corner, until the cut is small" {
  scene = scene_of("plank 4 m 0 N; support 0 m; support 4 m; walker 400 N; step 1 m")
  frames = crossing.cross(scene).frames

  // The corners stand out by 300, 400 and 300 N·m, and then by 200 from each half.
  (cut, places) =
    each((401.0, "[0, 4000]"), (201.0, "[0, 2000, 4000]"), (199.0, "[0, 1000, 2000, 3000, 4000]"))
  expect "{places_for(scene.beam, frames, [0, 4000], cut)}" == places
}

test "a corner stands out by a simple span's bending, from the loads on the piece and its own weight" {
  beam = plank(4000, 400, [resting(0), resting(4000)])
  loads = [load(500, 900), load(1500, 100), load(2000, 200), load(2500, 300)]
  expect bulge_at(beam, loads, 1000, 2000, 3000) == 50.0 + 25.0 + 100.0 + 75.0
}
