import ./samples { load, scene_of }

test "a walker loads the beam from one very end to the other" {
  scene =
    scene_of("plank 1 m 0 N; support 0 m; support 1 m; walker 600 N; spacing 300 mm; walker 200 N")
  expect loads_at(scene, -1) == []
  expect loads_at(scene, 0) == [load(0, 600)]
  expect loads_at(scene, 1000) == [load(1000, 600), load(700, 200)]
  expect loads_at(scene, 1001) == [load(701, 200)]
  expect loads_at(scene, 1301) == []
}
