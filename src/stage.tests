// These tests read the beam and the walkers back from the SVG. Positions there are rounded to a
// tenth of a pixel, which is what the tolerances allow for.
import ./model { FreeBody, Run, Sketch }
import ./readback { Picture, Point, y_at }

const slices = 400

// Returns the heights at even places, up to their scale, by adding up the curvature. The beam is
// then tilted so that the outermost supports that it rests on are level.
fn bent(run: Run, index: Int) -> List<Point> {
  body = run.free_body(index)
  width = body.length / F64(slices)
  var line = List<Point>(), slope = 0.0, height = 0.0
  for i in 0..=slices {
    line.push(Point { x: F64(i) * width, y: height })
    slope += body.moment(F64(i) * width)
    height += slope
  }

  holding = run.crossed.frames[index].rest.holding
  left = F64(run.scene.beam.supports[holding[0]].at)
  right = F64(run.scene.beam.supports[holding[holding.size - 1]].at)
  level = y_at(line, left)
  tilt = (y_at(line, right) - level) / (right - left)
  line.map(point => Point { x: point.x, y: point.y - level - tilt * (point.x - left) })
}

fn expect_sag(run: Run) {
  shapes = List.filled_by(run.crossed.frames.size, i => bent(run, i))
  largest = shapes.flat_map(shape => shape.map(point => point.y.abs())).max() else 0.0

  // Where nothing bends the beam, the model has only its own rounding.
  scale = if largest > 1e-6 { 42.0 / largest } else { 0.0 }
  expect run.seen.walk.size == shapes.size
  for i, picture in run.seen.walk {
    line = picture.beam()
    expect line[0].x == run.seen.left and line[line.size - 1].x == run.seen.right
    for point in line {
      expect (run.seen.level - point.y).is_near(scale * y_at(shapes[i], run.place_of(point.x)), 0.2)
    }
  }
}

// Expects each walker who's on the beam to be standing at their place, and the rest to be on a
// bank.
fn expect_walkers(run: Run, picture: Picture, lead: Int) {
  figures = picture.all("g class='walker ")
  labels = picture.all("text y=")
  line = picture.beam()
  for i, walker in run.scene.walkers {
    at = lead - walker.behind
    is_on_beam = 0 <= at <= run.scene.beam.length
    drawn = figures.find_where(figure => figure.attribute("class") == "walker w{i}")
    x_if_level = run.x_of(F64(at))
    expect drawn is not none or not (0.0 <= x_if_level <= 960.0)
    index = drawn else continue
    expect labels[index].text == "{walker.name} {walker.weight_label}"
    [x, y] = figures[index].numbers("transform") else panic("a walker is moved into place")
    if is_on_beam {
      expect x.is_near(x_if_level, 0.06) and y.is_near(y_at(line, x) - 5.0, 0.11)
    } else {
      expect x.is_near(x_if_level + if at < 0 { -30.0 } else { 30.0 }, 0.06)
      expect y == run.seen.level - 5.0
    }
  }
}

fn expect_walk(run: Run) {
  expect_sag(run)
  for i, picture in run.seen.walk { expect_walkers(run, picture, run.crossed.frames[i].lead) }
}

test "a walker in the middle of a span is drawn there, 42 pixels below its ends" {
  frozen = Run("plank 4 m 0 N; support 0 m; support 4 m; walker 600 N; step 1 m").seen.ending

  // The sag at a quarter of the span is 11/16 of that in the middle.
  expect [120.0, 480.0, 840.0].map(x => y_at(frozen.beam(), x)) == [255.0, 297.0, 255.0]
  expect y_at(frozen.beam(), 300.0).is_near(255.0 + 42.0 * 11.0 / 16.0, 0.1)
  expect frozen.only("g class='walker ").numbers("transform") == [480.0, 292.0]
}

test "the beam bends as its forces would bend it, and the walkers stand on it" {
  expect_walk(Run(each(model.scenes)))
}

test "in any scene, the beam and the walkers are drawn where they are" (sketch: Sketch) {
  expect_walk(Run(sketch.lines()))
}
