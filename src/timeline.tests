import ./model { Run, Sketch }
import ./samples { scene_of }

fn stretches_of(lines: Str) -> List<List<(Int, Int)>> {
  scene = scene_of(lines)
  frames = crossing.cross(scene).frames
  strip = Timeline(scene.beam, frames[frames.size - 1].lead, picture_height: 730.0)
  Lane.all.map(lane => strip.stretches(frames, lane))
}

test "each end is up while the walker is in the other span" {
  expect stretches_of("plank 4 m 0 N; support 0 m; support 2 m; support 4 m; walker 320 N")
    == [[(2050, 4000)], [], [(50, 2000)]]
}

test "an end that never comes down is lifted to the last frame" {
  lines = "plank 4 m 90 N; support 0 m; support 3 m; support 3.1 m; walker 1 N"
  expect stretches_of(lines)[2] == [(-1, 4001)]
}

test "a middle support has its own lane" {
  expect stretches_of(
    "plank 5 m 0 N; support 0 m fastened; support 2 m; support 4 m fastened; walker 9 N"
  ) == [[], [(4050, 5001)], []]
}

test "with only two supports there's no middle lane, and no gap where it would be" {
  backdrop = Run("plank 4 m 0 N; support 0 m; support 4 m; walker 9 N; step 2 m").seen.backdrop
  lanes = backdrop.elements.filter(each => each.text.ends_with(" lifted"))
  expect lanes.map(lane => "{lane.text} at {lane.number("y")}")
    == ["left end lifted at 678", "right end lifted at 691"]
  expect backdrop.only("rect class='track'").number("height") == 26.0
}

// This reads the strip back from the SVG. It runs from a millimetre before the leader steps on.
fn expect_strip(run: Run) {
  frames = run.crossed.frames
  end = run.crossed.tip?.lead else frames[frames.size - 1].lead
  scale = if end < 0 { 0.0 } else { (run.seen.right - run.seen.left) / F64(end + 1) }
  expect run.seen.backdrop.all("text class='note end'").last()?.text == wording.when(end)
  bars = run.seen.backdrop.all("rect class='vacant'")
  for i, picture in run.seen.walk {
    x = run.seen.left + scale * F64(frames[i].lead + 1)
    expect picture.only("path class='now'").number("d").is_near(x, 0.06)
    expect picture.only("rect class='track'").number("x").is_near(x, 0.06)

    // A bar is at least a pixel wide, so look well after this frame and before the next.
    next = run.seen.left + scale * F64((frames.get(i + 1)?.lead else end) + 1)
    if next - x < 4.0 { continue }
    lifted = picture.all("text class='force ").map(label => label.text == "lifted off")
    for (label, is_lifted) in [
      ("left end lifted", lifted[0]),
      ("middle lifted", lifted[1..lifted.size - 1].has(true)),
      ("right end lifted", lifted[lifted.size - 1]),
    ] {
      found = run.seen.backdrop.elements.first_where(each => each.text == label)
      expect (found is none) == (label == "middle lifted" and lifted.size == 2)
      name = found else continue
      expect is_lifted == bars.any(bar => {
        bar.number("y") + 8.0 == name.number("y")
          and 0.0 < (x + next) / 2.0 - bar.number("x") < bar.number("width")
      })
    }
  }

  ends_on = run.crossed.tip?.lead else run.found.bending?.lead else panic("it stands")
  marker = run.seen.ending.only("rect class='alarm'")
  expect (marker.number("x") + 1.5).is_near(run.seen.left + scale * F64(ends_on + 1), 0.06)
}

test "the strip records the lift-offs that the frames show, and marks the ending" {
  expect_strip(Run(each(model.scenes)))
}

test "in any scene, the strip agrees with the frames" (sketch: Sketch) {
  expect_strip(Run(sketch.lines()))
}

test "a still's cursor is at its own moment, and hides the lift-offs that are still to come" {
  lines = "plank 4 m 0 N; support 0 m; support 2 m; support 4 m; walker 320 N; step 1 m"
  picture = Run.still(lines, 1500).seen.ending

  // The strip is 720 pixels from -1 mm to 4001 mm.
  x = 120.0 + 720.0 * 1501.0 / 4002.0
  expect picture.only("path class='now'").number("d").is_near(x, 0.06)
  track = picture.only("rect class='track'")
  expect track.number("x").is_near(x, 0.06) and (x + track.number("width")).is_near(841.0, 0.06)
}
