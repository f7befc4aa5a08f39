import ./samples { scene_of }

test "a long label only gets more room in the picture with the shear" {
  // The supports are 90 pixels apart, and their forces have up to 11 figures.
  supports = List.filled_by(9, i => "support {i} m fastened").join("; ")
  scene = scene_of("plank 8 m 0 N; {supports}; walker 90000000 kN; step 50 cm")
  frames = crossing.cross(scene).frames
  expect Layout.plain(scene.beam, frames).force_rows.all(row => row == 0)
  expect Layout.with_shear(scene.beam, frames).force_rows == [0, 1, 0, 1, 0, 1, 0, 1, 0]
}

test "a place that has no room in either row isn't labelled" {
  beam = scene_of("plank 8 m 0 N; support 0 m; support 1 cm; support 2 cm; walker 1 N").beam
  expect Layout.plain(beam, []).places.map(place => (place.at, place.row))
    == [(0, 0), (10, 1), (8000, 0)]
}
