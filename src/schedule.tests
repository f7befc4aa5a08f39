import ./samples { scene_of }

fn pair(spacing: Str) -> Scene {
  beam = "plank 1 m 0 N; support 0 m; support 1 m"
  scene_of("{beam}; step 400 mm; spacing {spacing}; walker 600 N; walker 200 N")
}

expect leads(pair("300 mm")) == [-1, 0, 299, 300, 400, 800, 1000, 1001, 1200, 1300, 1301]
expect leads(pair("0 m")) == [-1, 0, 400, 800, 1000, 1001]

test "the steps between two walkers who are never on the beam together are left out" {
  expect leads(pair("9 m")) == [-1, 0, 400, 800, 1000, 1001, 8999, 9000, 9200, 9600, 10000, 10001]
}

test "each walker's passing of each support is a frame, and one that's a frame already counts once" {
  scene = scene_of("""
    plank 1 m 0 N
    support 100 mm
    support 400 mm
    support 950 mm
    step 400 mm
    walker 600 N
    spacing 300 mm
    walker 200 N
    spacing 0 mm
    walker 100 N
    """)
  expect leads(scene)
    == [-1, 0, 100, 299, 300, 400, 700, 800, 950, 1000, 1001, 1200, 1250, 1300, 1301]
  expect has_more_frames_than(scene, 14) and not has_more_frames_than(scene, 15)
}
