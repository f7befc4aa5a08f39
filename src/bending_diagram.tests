// These tests read the bending back from the SVG, by the numbers on its scale.
import ./crossing
import ./model { FreeBody, Run, Sketch }
import ./readback { Picture, Point, Scale, y_at }
import ./samples { scene_of }

// Rounding the scale's lines, and a point's x and y, adds up to less than this many pixels.
const tolerance = 0.5

// Expects the curve and the dot to be those of the frame numbered `index`.
fn expect_curve(run: Run, scale: Scale, picture: Picture, index: Int) {
  body = run.free_body(index)
  curve = picture.only("polyline class='now'").points()
  expect curve[0].x == run.seen.left and curve[curve.size - 1].x == run.seen.right
  for point in curve {
    expect point.y.is_near(scale.y_of(body.moment(run.place_of(point.x))), tolerance)
  }

  for push in body.pushes {
    expect curve.any(point => point.x.is_near(run.x_of(push.at), 0.06))
  }

  expect_dot(run, scale, picture, index)
}

fn expect_dot(run: Run, scale: Scale, picture: Picture, index: Int) {
  body = run.free_body(index)
  dot = picture.only("circle class='alarm'")
  expect dot.number("cy")
    .is_near(scale.y_of(body.moment(run.place_of(dot.number("cx")))), tolerance)
  expect (dot.number("cy") - scale.zero).abs()
    .is_near(body.greatest_bending() * scale.pixels_per_unit, tolerance)
}

// Expects the shading to be the worst of the first `count` frames.
fn expect_shading(run: Run, scale: Scale, picture: Picture, count: Int) {
  bodies = List.filled_by(count, i => run.free_body(i))
  for (class, sign) in [("sagging", 1.0), ("hogging", -1.0)] {
    outline = picture.only("polygon class='{class}'").points()
    expect outline[0].x == run.seen.left and outline[outline.size - 1].x == run.seen.right
    for point in outline {
      var worst = 0.0
      for body in bodies {
        worst = max(worst, sign * body.moment(run.place_of(point.x)))
      }

      expect point.y.is_near(scale.y_of(sign * worst), tolerance)
    }
  }
}

fn expect_diagram(run: Run) {
  scale = run.seen.backdrop.scale()
  expect scale.pixels_per_unit >= 0.0
  count = run.seen.walk.size
  for i, picture in run.seen.walk {
    expect_curve(run, scale, picture, i)
    expect_shading(run, scale, picture, i + 1)
  }

  worst = run.found.bending?.index else return
  for picture in run.seen.toppling + [run.seen.ending] {
    expect_dot(run, scale, picture, worst)
    expect_shading(run, scale, picture, count)
  }

  if run.crossed.tip is none { expect_curve(run, scale, run.seen.ending, worst) }
}

test "the shading in the middle of a span grows as the walker nears it, and then stays" {
  seen = Run("plank 4 m 0 N; support 0 m; support 4 m; walker 600 N; step 1 m").seen
  expect seen.walk.map(picture => y_at(picture.only("polygon class='sagging'").points(), 480.0))
    == [478.0, 478.0, 548.0, 618.0, 618.0, 618.0, 618.0]
}

test "each picture has its own frame's bending, over the worst so far" {
  expect_diagram(Run(each(model.scenes)))
}

test "in any scene, the diagram has the bending now and the worst so far" (sketch: Sketch) {
  expect_diagram(Run(sketch.lines()))
}

// The shading is straight between its points, so it can be right at each, and still cut a corner.
fn expect_no_corner_cut(run: Run) {
  for i, picture in run.seen.walk {
    sagging = picture.only("polygon class='sagging'").points()
    hogging = picture.only("polygon class='hogging'").points()
    for earlier in run.seen.walk[..i + 1] {
      for point in earlier.only("polyline class='now'").points() {
        expect y_at(hogging, point.x) - tolerance <= point.y
        expect point.y <= y_at(sagging, point.x) + 2.0 + tolerance
      }
    }

    expect (sagging + hogging).all(point => top <= point.y <= top + chart.height)
  }
}

// The shading once fell a tenth short of the worst bending here.
test "the shading reaches the bending under a walker, even on short spans" {
  supports = List.filled_by(11, i => "support {i} m").join("; ")
  expect_no_corner_cut(Run("plank 10 m 5 kg; {supports}; walker 70 kg; step 50 cm"))
}

test "the shading reaches the bending under a walker, even on spans a few pixels wide" {
  supports = List.filled_by(81, i => "support {i} m").join("; ")
  expect_no_corner_cut(Run("plank 80 m 0 kg; {supports}; walker 70 kg; step 39.05 m"))
}

test "no curve that has been drawn sticks out of the shading" {
  expect_no_corner_cut(Run(each(model.scenes)))
}

test "in any scene, no curve sticks out of the shading" (sketch: Sketch) {
  expect_no_corner_cut(Run(sketch.lines()))
}

type Spans = Int where 1 <= it <= 80
type Offset = Int where 1 <= it <= 1000

// On spans this short, a tenth of a pixel across is several down. So this takes the shading from
// before it's rounded.
test "however short the spans, the shading is within 2 pixels of the bending under each walker" (
  spans: Spans,
  step: Offset,
  spacing: Offset,
) {
  set_time_limit(120s)
  supports = List.filled_by(spans + 1, i => "support {i} m").join("; ")
  walkers = "walker 70 kg; spacing {spacing} mm; walker 90 kg"
  lines = "plank {spans} m 5 kg; {supports}; {walkers}; step {200 * spans + step} mm"
  scene = scene_of(lines)
  frames = crossing.cross(scene).frames
  drawn = BendingDiagram(scene.beam, frames)
  for i, so_far in drawn.envelopes {
    outline = List.filled_by(so_far.places.size, j => Point {
      x: F64(so_far.places[j]),
      y: drawn.chart.y_of(so_far.extremes[j].sagging),
    })

    body = FreeBody(scene, frames[i])
    for push in body.pushes {
      expect drawn.chart.y_of(body.moment(push.at)) <= y_at(outline, push.at) + 2.0 + 1e-6
    }
  }
}

test "a long span's shading needs no more points" {
  seen = Run("plank 4 m 0 N; support 0 m; support 4 m; walker 600 N; step 30 cm").seen
  expect seen.ending.only("polygon class='sagging'").points().size == 91
}

test "the legend and the places are labelled truly" {
  backdrop =
    Run("plank 4 m 0 N; support 0 m fastened; support 3 m; walker 1 N; step 2 m").seen.backdrop
  expect backdrop.all("text class='note middle'")
      .map(label => "{label.text} at {label.number("x")}")
    == ["0 m at 120", "3 m at 660", "4 m at 840"]
  class = each("sagging", "hogging")
  swatch = backdrop.elements.find_where(each => each.tag.starts_with("rect class='{class}'"))
    else panic("the legend has a swatch")
  expect backdrop.elements[swatch + 1].text == "worst {class} so far"
}

fn expect_still(lines: Str, lead: Int) {
  run = Run.still(lines, lead)
  index = run.index_of(lead) else return
  (scale, picture) = (run.seen.backdrop.scale(), run.seen.ending)
  expect_curve(run, scale, picture, index)
  expect_shading(run, scale, picture, index + 1)
  sagging = picture.only("polygon class='sagging'").points()
  for point in picture.only("polyline class='now'").points() {
    expect top <= point.y <= top + chart.height
    expect point.y <= y_at(sagging, point.x) + 2.0 + tolerance
  }
}

test "a still between frames has its own bending, over the worst until then" {
  expect_still(each(model.scenes), each(1234, 3333))
}

test "any still has its own bending, over the worst until then" (sketch: Sketch, part: u8) {
  expect_still(sketch.lines(), sketch.lead_at(part))
}

test "a still's bending fills the diagram, when the step is so long that no frame has any" {
  lines = "plank 4 m 0 N; support 0 m; support 4 m; walker 600 N; step 4 m"
  expect_still(lines, 1000)
  dot = Run.still(lines, 1000).seen.ending.only("circle class='alarm'")
  expect (dot.number("cx"), dot.number("cy")) == (300.0, 618.0)
}
