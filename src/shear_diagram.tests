// These tests read the shear back from the SVG, by the numbers on its scale.
import ./model { Run, Sketch }
import ./readback { Picture, Scale }

// Rounding the scale's lines, and a point's x and y, adds up to less than this many pixels.
const tolerance = 0.5

fn shear_scale(run: Run) -> Scale {
  scale = run.seen.backdrop.group("shear").scale()
  expect scale.pixels_per_unit <= 0.0
  scale
}

// Returns the places at which the model's shear can jump, in order.
fn corners_of(run: Run, index: Int) -> List<Int> {
  forces = run.free_body(index).pushes.map(push => push.at.to_int() else panic("it's whole"))
  Set.of(forces + [0, run.scene.beam.length]).keys().sorted()
}

// Expects the line to be that of the frame numbered `index`: upright at each force, where it spans
// the shears that count, and straight from one force to the next.
fn expect_line(run: Run, scale: Scale, picture: Picture, index: Int) {
  body = run.free_body(index)
  line = picture.only("polyline class='shear now'").points()
  expect line.all(point => top <= point.y <= top + chart.height)
  jumps = line.chunks_by(point => point.x).list()
  corners = corners_of(run, index)
  expect readback.are_near(jumps.map(jump => jump[0].x), corners.map(at => run.x_of(F64(at))))
  for i, at in corners {
    before = if at == 0 { 0.0 } else { body.shear(F64(at) - 1e-9) }
    after = body.shear(F64(at))
    drawn = jumps[i].map(point => point.y)
    wanted = (run.shears(index, at) + [before, after]).map(each => scale.y_of(each)).sorted()
    expect drawn[0].is_near(scale.y_of(before), tolerance)
    expect drawn[drawn.size - 1].is_near(scale.y_of(after), tolerance)
    expect drawn.min()?.is_near(wanted[0], tolerance) == true
    expect drawn.max()?.is_near(wanted[wanted.size - 1], tolerance) == true
  }
}

fn expect_diagram(run: Run) {
  scale = shear_scale(run)
  for i, picture in run.seen.walk { expect_line(run, scale, picture, i) }
  if run.crossed.tip is none {
    frozen = crossing.worst_frame(run.crossed.frames) else panic("it stands")
    expect_line(run, scale, run.seen.ending, frozen)
  } else {
    for picture in run.seen.toppling + [run.seen.ending] {
      expect picture.all("polyline class='shear").is_empty()
    }
  }
}

test "the line jumps up at a support and down at a walker, even one who's over the support" {
  seen =
    Run("plank 4 m 0 N; support 0 m; support 4 m; walker 800 N; step 1 m", has_shear: true).seen
  expect seen.walk[1..3].map(
    picture => Text(picture.only("polyline class='shear").attribute("points"))
  )
    == [
      "120,796 120,726 120,796 840,796 840,796",
      "120,796 120,743.5 300,743.5 300,813.5 840,813.5 840,796",
    ]
}

test "each picture has its own frame's shear" {
  expect_diagram(Run(each(model.scenes), has_shear: true))
}

test "in any scene, each picture has its own frame's shear" (sketch: Sketch) {
  expect_diagram(Run(sketch.lines(), has_shear: true))
}

test "the places are labelled as the bending's are, and the timeline is below them" {
  lines = "plank 4 m 0 N; support 0 m fastened; support 3 m; walker 1 N; step 2 m"
  backdrop = Run(lines, has_shear: true).seen.backdrop
  labels = backdrop.group("shear").all("text class='note middle'")
  expect labels.map(label => "{label.text} at {label.number("x")}")
    == ["0 m at 120", "3 m at 660", "4 m at 840"]
  expect labels[0].number("y") + 20.0 < backdrop.only("rect class='track'").number("y")
}
