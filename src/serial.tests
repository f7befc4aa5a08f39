import ./crossing
import ./samples { scene_of }
import ./still { Still }

// These are the numbers in pictures that the program has already made.
test "a picture keeps the serial number that it has always had" {
  scene = scene_of("""
    title A "plank" \\ é
    ladder 4 m 100 N; support 0 m fastened; support 3 m
    walker 600 N Ada; spacing 1 m; walker 70 kg; step 1 m
    """)
  still = Still.at(scene, crossing.cross(scene), 2000)
  expect of_picture(scene, false, :animation(6s)) == 5735590264379361007
  expect of_picture(scene, true, :animation(1500ms)) == 4979409759633567181
  expect of_picture(scene, false, :still(still)) == 4698690654681245892
}
