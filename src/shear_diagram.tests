// These tests read the shear back from the SVG, by the numbers on its scale.
import ./model { Run, Sketch }
import ./readback { Picture, Scale, y_at }
import ./wording

// Rounding the scale's lines, and a point's x and y, adds up to less than this many pixels.
const tolerance = 0.5

fn shear_scale(run: Run) -> Scale {
  scale = run.seen.backdrop.group("shear").scale()
  expect scale.pixels_per_unit <= 0.0
  scale
}

// Returns the places at which the model's shear can jump, in order.
fn corners_of(run: Run, index: Int) -> List<Int> {
  forces = run.free_body(index).pushes.map(push => push.at.to_int() else panic("it's whole"))
  Set.of(forces + [0, run.scene.beam.length]).keys().sorted()
}

// Expects the line to be that of the frame numbered `index`: upright at each force, where it spans
// the shears that count, and straight from one force to the next.
fn expect_line(run: Run, scale: Scale, picture: Picture, index: Int) {
  body = run.free_body(index)
  line = picture.only("polyline class='shear now'").points()
  expect line.all(point => top <= point.y <= top + chart.height)
  jumps = line.chunks_by(point => point.x).list()
  corners = corners_of(run, index)
  expect readback.are_near(jumps.map(jump => jump[0].x), corners.map(at => run.x_of(F64(at))))
  for i, at in corners {
    before = if at == 0 { 0.0 } else { body.shear(F64(at) - 1e-9) }
    after = body.shear(F64(at))
    drawn = jumps[i].map(point => point.y)
    wanted = (body.shears(at) + [before, after]).map(each => scale.y_of(each)).sorted()
    expect drawn[0].is_near(scale.y_of(before), tolerance)
    expect drawn[drawn.size - 1].is_near(scale.y_of(after), tolerance)
    expect drawn.min()?.is_near(wanted[0], tolerance) == true
    expect drawn.max()?.is_near(wanted[wanted.size - 1], tolerance) == true
  }
}

// Returns the shears that the frame numbered `index` has within `pixels` of `x`. They include the
// least and the greatest.
fn shears_near(run: Run, index: Int, x: F64, pixels: F64) -> List<F64> {
  body = run.free_body(index)
  (from, to) = (run.place_of(x - pixels), run.place_of(x + pixels))
  var shears = [from, to].filter(at => 0.0 < at < body.length).map(at => body.shear(at))
  for at in corners_of(run, index) {
    if from <= F64(at) <= to { shears.append(body.shears(at)) }
  }

  shears
}

// Expects the shading to be the worst of the first `count` frames, in the columns that have a force
// in the last of them or a corner of the shading, and in some others.
fn expect_shading(run: Run, scale: Scale, picture: Picture, count: Int) {
  for (class, sign) in [("positive", 1.0), ("negative", -1.0)] {
    closed = picture.only("polygon class='shear {class}'").points()
    (first, last) = (closed[0], closed[closed.size - 1])
    expect (first.x, last.x) == (run.seen.left, run.seen.right)
    expect first.y == scale.zero and last.y == scale.zero
    outline = closed[1..closed.size - 1]
    forces = corners_of(run, count - 1).map(at => run.x_of(F64(at)).round())
    for x in forces
        + outline.map(point => point.x)
        + List.filled_by(7, i => 150.0 + 107.0 * F64(i)) {
      // A force that's on the edge of a column may count on either side of it.
      [least, most] = [0.499, 0.501].map(pixels => {
        var worst = 0.0
        for i in 0..count {
          for shear in shears_near(run, i, x, pixels) { worst = max(worst, sign * shear) }
        }

        worst * scale.pixels_per_unit.abs()
      }) else panic("there are two")

      drawn = sign * (scale.zero - y_at(outline, x))
      expect least - 1.0 - tolerance <= drawn <= most + 1.0 + tolerance
    }
  }
}

// This finds the worst by the model, in which a tie is only exact to within rounding.
fn expect_worst(run: Run, scale: Scale) {
  var size = -1.0, found = (0, 0)
  for index in 0..run.crossed.frames.size {
    for at in corners_of(run, index) {
      for shear in run.free_body(index).shears(at) {
        if shear.abs() <= size + 1e-9 { continue }
        size = shear.abs()
        found = (index, at)
      }
    }
  }

  (index, at) = found
  dot = run.seen.ending.only("circle class='shear alarm'")
  expect dot.number("cx").is_near(run.x_of(F64(at)), 0.06)
  expect run.free_body(index).shears(at).any(shear => {
    shear.abs().is_near(size, 1e-9) and dot.number("cy").is_near(scale.y_of(shear), tolerance)
  })

  heading = if run.crossed.tip is none { "Worst shear: " } else { "Worst shear until then: " }
  words = run.seen.ending.only("text class='shear ").text
  (written, rest) = (words.strip_prefix(heading) else panic("{words} has no heading")).cut(' ')
  expect written.to_float()?.is_near(size, min(size * 0.0051, 0.51) + 1e-6) == true
  expect rest == "N at {wording.metres(at)}, {wording.when(run.crossed.frames[index].lead)}."
  expect run.seen.backdrop.only("desc").text.ends_with(words)
}

fn expect_diagram(run: Run) {
  scale = shear_scale(run)
  count = run.seen.walk.size
  for i, picture in run.seen.walk {
    expect_line(run, scale, picture, i)
    expect_shading(run, scale, picture, i + 1)
  }

  frozen = run.found.bending?.index else {
    expect not run.seen.ending.elements.any(element => element.tag.contains("shear"))
    return
  }

  expect_shading(run, scale, run.seen.ending, count)
  expect_worst(run, scale)
  if run.crossed.tip is none {
    expect_line(run, scale, run.seen.ending, frozen)
  } else {
    for picture in run.seen.toppling + [run.seen.ending] {
      expect picture.all("polyline class='shear").is_empty()
    }
  }
}

test "the line jumps up at a support and down at a walker, even one who's over the support" {
  seen =
    Run("plank 4 m 0 N; support 0 m; support 4 m; walker 800 N; step 1 m", has_shear: true).seen
  expect seen.walk[1..3].map(
    picture => Text(picture.only("polyline class='shear").attribute("points"))
  )
    == [
      "120,796 120,726 120,796 840,796 840,796",
      "120,796 120,743.5 300,743.5 300,813.5 840,813.5 840,796",
    ]
}

test "each picture has its own frame's shear, over the worst so far" {
  expect_diagram(Run(each(model.scenes), has_shear: true))
}

test "in any scene, the diagram has the shear now and the worst so far" (sketch: Sketch) {
  expect_diagram(Run(sketch.lines(), has_shear: true))
}

test "the places are labelled as the bending's are, and the timeline is below them" {
  lines = "plank 4 m 0 N; support 0 m fastened; support 3 m; walker 1 N; step 2 m"
  backdrop = Run(lines, has_shear: true).seen.backdrop
  labels = backdrop.group("shear").all("text class='note middle'")
  expect labels.map(label => "{label.text} at {label.number("x")}")
    == ["0 m at 120", "3 m at 660", "4 m at 840"]
  expect labels[0].number("y") + 20.0 < backdrop.only("rect class='track'").number("y")
}

test "the legend says which shading is which" {
  run = Run("plank 4 m 0 N; support 0 m; support 4 m; walker 1 N; step 2 m", has_shear: true)
  parts = run.seen.backdrop.group("shear").elements
  sense = each("positive", "negative")
  swatch = parts.find_where(each => each.tag.starts_with("rect class='shear {sense}'"))
    else panic("the legend has a swatch")
  expect parts[swatch + 1].text == "worst {sense} so far"
}

test "however many places a walker has stood in, a straight edge of the shading has few points" {
  run = Run("plank 4 m 0 N; support 0 m; support 4 m; walker 800 N; step 2 cm", has_shear: true)
  expect run.seen.ending.only("polygon class='shear positive'").attribute("points")
    == "120,796 120,726 840,796 840,796"
}

test "the picture freezes on the worst bending, and marks the worst shear of another frame" {
  lines = "plank 10 m 2 kN; support 0 m; support 10 m; walker 4 kN; spacing 2 m; walker 6 kN"
  ending = Run(lines, has_shear: true).seen.ending
  expect ending.only("text class='verdict'").text
    == "Worst bending: 23644 N·m sagging at 4.6 m, after 6.6 m."
  expect ending.only("text class='shear ").text == "Worst shear: 10200 N at 0 m, after 2 m."
  dot = ending.only("circle class='shear alarm'")
  expect (dot.number("cx"), dot.number("cy")) == (120.0, top)
}

fn expect_still(lines: Str, lead: Int) {
  run = Run.still(lines, lead, has_shear: true)
  index = run.index_of(lead) else return
  expect_line(run, shear_scale(run), run.seen.ending, index)
  expect_shading(run, shear_scale(run), run.seen.ending, index + 1)
}

test "a still between frames has its own shear, over the worst until then" {
  expect_still(each(model.scenes), each(1234, 3333))
}

test "any still has its own shear, over the worst until then" (sketch: Sketch, part: u8) {
  expect_still(sketch.lines(), sketch.lead_at(part))
}
