import ./model { Run, Sketch }
import ./readback { Animation, Element, Picture, Point }

test "the worst moment is drawn with its support forces" {
  ending = Run("plank 4 m 0 N; support 0 m fastened; support 1 m; walker 600 N Ada").seen.ending
  expect ending.texts("text class='force ") == ["pulls 1800 N", "2400 N"]
  expect ending.people()[0].label?.text == "Ada 600 N"
}

test "the frames follow each other with no gap or overlap, and then the ending stays" {
  seen = Run("plank 4 m 0 N; support 0 m; support 4 m; walker 600 N; step 80 cm").seen
  times = seen.whole().all("set attributeName='display' ").map(set => {
    "{set.attribute("to")} from {set.attribute("begin")} to {set.attribute("end")}"
  })

  expect times == [
    "inline from 0ms to 1000ms",
    "inline from 1000ms to 1400ms",
    "inline from 1400ms to 2200ms",
    "inline from 2200ms to 3000ms",
    "inline from 3000ms to 3800ms",
    "inline from 3800ms to 4600ms",
    "inline from 4600ms to 5000ms",
    "inline from 5000ms to 6000ms",
    "none from 0ms to 6000ms",
  ]
}

test "the ending is the earlier of two equally bad frames" {
  lines = "plank 4 m 0 N; support 0 m; support 4 m; walker 800 N; spacing 1 m; walker 800 N"
  ending = Run(lines).seen.ending
  expect ending.only("text class='verdict'").text
    == "Worst bending: 1225 N·m sagging at 2.25 m, after 2.25 m."
  expect ending.texts("text class='force ") == ["900 N", "700 N"]
}

test "the frozen frame is drawn over the envelope of the whole crossing" {
  ending = Run("plank 4 m 0 N; support 0 m; support 4 m; walker 600 N; step 40 cm").seen.ending
  envelope = ending.only("polygon class='sagging'")
  curve = ending.only("polyline class='now'")
  dot = ending.only("circle class='alarm'")
  expect ending.elements.filter(each => [envelope, curve, dot].has(each)) == [envelope, curve, dot]

  // At 3.6 m the worst is 36% of the peak, and the frozen frame has 20%. The peak is 140 pixels.
  expect envelope.points().has(Point { x: 768.0, y: 528.4 })
  expect curve.points().has(Point { x: 768.0, y: 506.0 })
  expect (dot.number("cx"), dot.number("cy")) == (480.0, 618.0)
}

test "a tipping ends the film there, with no support forces" {
  seen = Run("plank 4 m 600 N; support 0 m; support 3 m; walker 1200 N; step 10 cm").seen
  expect seen.whole().mentions("Walked 3.500 m") and not seen.whole().mentions("Walked 3.600 m")
  expect seen.ending.only("text class='verdict'").text
    == "The plank tips to the right about the support at 3 m, after 3.501 m."
  expect seen.ending.mentions("Worst bending until then") and not seen.ending.mentions("push")
}

test "a beam that tips under its own weight is still drawn" {
  seen = Run("plank 4 m 10 N; support 0 m; support 1 m; walker 600 N").seen
  expect seen.ending.texts("text class='force ") == ["tips here"]
}

test "a support that the beam has left is marked" {
  seen = Run("plank 4 m 0 N; support 0 m; support 2 m; support 4 m; walker 320 N").seen
  expect seen.whole().texts("text class='force ").has("lifted off")
}

test "the scale's numbers are round" {
  seen = Run("plank 4 m 1 N; support 0 m; support 4 m; walker 1 N; step 1 m").seen
  numbers = seen.backdrop.texts("text class='note end'")
  expect numbers.has("0.2") and numbers.has("1") and numbers.has("1.4")
}

test "a title or a name can't add markup" {
  lines = "title <b> & \u{1}; plank 4 m 0 N; support 0 m; support 4 m; walker 1 N <script>"
  whole = Run(lines).seen.whole()
  expect whole.only("text class='title'").text == "&lt;b&gt; &amp; \u{fffd}"
  expect whole.all("script").is_empty()
}

test "a scene with no weight in it has no scale, and is still drawn" {
  whole = Run("plank 1 mm 0 N; support 0 m; support 1 mm; walker 0 N").seen.whole()
  expect not whole.mentions("NaN") and not whole.mentions("inf")
}

type Place = Int where 0 <= it <= 8
type Newtons = Int where 0 <= it <= 900

// This reads the numbers back from the file, and works out the loads from the description.
test "the forces that a student reads balance the walkers in every frame, and only bolts pull" (
  inner: [(Place, Bool); 3],
  weights: [Newtons; 2],
  spacing: Place,
  beam_weight: Newtons,
) {
  is_fastened = Map.of_pairs([(1, false), (7, false), inner[0], inner[1], inner[2]])
  places = is_fastened.keys().sorted()
  var lines = "plank 8 m {beam_weight} N; step 1.5 m; spacing {spacing} m"
  for at in places {
    lines.add("; support {at} m {if is_fastened[at] { "fastened" } else { "" }}")
  }

  for weight in weights { lines.add("; walker {weight} N") }

  // The first frame is before anyone steps on, and it too says that they've walked 0 m.
  for i, picture in Run(lines).seen.walk {
    walked = picture.walked()
    var force = F64(beam_weight), moment = 4.0 * F64(beam_weight), rounding = 0.0
    for order, weight in weights {
      at = walked - order * spacing * 1000
      if i == 0 or not (0 <= at <= 8000) { continue }
      force += F64(weight)
      moment += F64(weight * at) / 1000.0
    }

    written = picture.forces()
    expect written.size == places.size
    for j, newtons in written {
      expect newtons >= 0.0 or is_fastened[places[j]]
      force -= newtons
      moment -= newtons * F64(places[j])
      rounding += min(newtons.abs() * 0.005, 0.5) + 1e-9
    }

    expect force.abs() <= rounding and moment.abs() <= 8.0 * rounding
  }
}

// Returns what a picture shows of its own frame.
fn frame_shown(picture: Picture) -> List<Text> {
  var shown: List<Text> = [picture.only("polyline id=").attribute("points")]
  for start in [
    "text class='force ",
    "path class='pu",
    "g class='walker ",
    "polyline class='now'",
  ] {
    for element in picture.all(start) { shown.push("{element.tag}>{element.text}") }
  }

  shown
}

// Returns the number that follows `label` in a caption.
fn number_after(words: Str, label: Str) -> F64 {
  rest = words.cut_text(label).1 else panic("{words} has no {label}")
  rest.cut(' ').0.trim_prefix("≈").to_float() else panic("a number follows {label}")
}

fn is_three_figures_of(written: F64, exact: F64) -> Bool {
  written.is_near(exact, min(exact * 0.0051, 0.51) + 1e-6)
}

// Expects the words to give the size, sense and place of the frame's greatest bending.
fn expect_bending(run: Run, index: Int, words: Str, label: Str) {
  body = run.free_body(index)
  size = number_after(words, label)
  expect is_three_figures_of(size, body.greatest_bending())
  if not words.contains(" at ") { return }
  moment = body.moment(1000.0 * number_after(words, " at "))

  // The place is rounded to a millimetre, which a short beam's own weight makes a difference to.
  slack = body.own_newtons / body.length / 8000.0
  sign = if words.contains("sagging") { 1.0 } else { -1.0 }
  expect moment.is_near(sign * body.greatest_bending(), slack + 1e-6)
}

fn expect_caption(run: Run, picture: Picture, index: Int) {
  words = picture.only("text class='caption'").text
  lead = run.crossed.frames[index].lead
  expect picture.walked() == max(lead, 0)
  carried = run.crossed.frames[index].rest.forces.newtons().sum()
  expect is_three_figures_of(number_after(words, "Total load "), carried)
  expect_bending(run, index, words, "Bending ")
}

fn expect_captions(run: Run) {
  for i, picture in run.seen.walk { expect_caption(run, picture, i) }
}

// This finds the worst frame by the model, in which a tie is only exact to within rounding.
fn expect_ending(run: Run) {
  sizes = List.filled_by(run.seen.walk.size, i => run.free_body(i).greatest_bending())
  greatest = sizes.max() else return
  worst = sizes.find_where(size => size >= greatest - 1e-9) else panic("one is the greatest")
  has_tipped = run.crossed.tip is not none
  words =
    run.seen.ending.only(if has_tipped { "text class='caption'" } else { "text class='verdict'" })
  expect_bending(run, worst, words.text, ": ")
  expect words.text.ends_with(", {wording.when(run.crossed.frames[worst].lead)}.")
  if not has_tipped {
    expect frame_shown(run.seen.ending) == frame_shown(run.seen.walk[worst])
  }
}

test "the captions are true, and the frozen picture is that of the worst frame" {
  run = Run(each(model.scenes))
  expect_captions(run)
  expect_ending(run)
}

test "in any scene, the captions are true and the worst frame is the one frozen" (sketch: Sketch) {
  run = Run(sketch.lines())
  expect_captions(run)
  expect_ending(run)
}

test "the toppling is played after the last frame, and before the ending" {
  seen = Run("plank 4 m 600 N; support 0 m; support 3 m; walker 1200 N; step 80 cm").seen
  var now = 0.0
  for picture in seen.walk + seen.toppling {
    set = picture.only("set ")
    expect set.attribute("to") == "inline"
      and set.number("begin") == now
      and set.number("end") > now
    now = set.number("end")
  }

  expect now == 5100.0 and seen.ending.only("set ").number("end") == now
}

// Returns how many milliseconds of the film show the walker numbered `index` on the beam.
fn time_on_beam(run: Run, index: Int) -> F64 {
  var total = 0.0
  for i, picture in run.seen.walk {
    at = run.crossed.frames[i].lead - run.scene.walkers[index].behind
    set = picture.only("set ")
    if 0 <= at <= run.scene.beam.length { total += set.number("end") - set.number("begin") }
  }

  total
}

test "a walker takes the crossing time, even with a long step or others stepping on behind" {
  rest = each("step 2 m", "step 50 cm; spacing 30 cm; walker 1 N; walker 1 N; walker 1 N")
  run = Run("plank 4 m 0 N; support 0 m; support 4 m; walker 600 N; {rest}")
  expect time_on_beam(run, 0) == 4000.0
}

// Times in the file are rounded to a millisecond.
test "in any scene, each walker who gets across takes the crossing time" (sketch: Sketch) {
  run = Run(sketch.lines())
  last = run.crossed.frames.last() else return
  for i, walker in run.scene.walkers {
    if last.lead - walker.behind > run.scene.beam.length {
      expect time_on_beam(run, i).is_near(4000.0, 1.0)
    }
  }
}

// Returns what a picture has, but for the shear, and for the timeline that makes room for it. A
// support's label may be in another row, so that's left out too.
fn apart_from_shear(picture: Picture) -> List<Element> {
  picture.elements
    .filter(element => {
      element.tag != "/text"
        and not [
          "class='shear ", "rect class='track'", "path class='now'", "rect class='alarm'",
          "'note alarm'",
        ].any(mark => element.tag.contains(mark))
    })
    .map(element => {
      is_force = element.tag.starts_with("text class='force ")
      Element { ..element, tag: if is_force { element.tag.cut_text(" y=").0 } else { element.tag } }
    })
}

test "with the shear, forces that fit side by side stay in one row" {
  supports = "support 0 m fastened; support 1 m; support 7 m"
  seen = Run("plank 8 m 0 N; {supports}; walker 1 N; step 1.7 m", has_shear: true).seen
  expect seen.ending.all("text class='force ").map(label => label.number("y")) == [393.0; 3]
}

test "in any scene, the shear changes no frame, nor its time, nor the ending" (sketch: Sketch) {
  plain = Run(sketch.lines()).seen
  sheared = Run(sketch.lines(), has_shear: true).seen
  expect sheared.walk.map(apart_from_shear) == plain.walk.map(apart_from_shear)
  expect sheared.toppling.map(apart_from_shear) == plain.toppling.map(apart_from_shear)
  expect apart_from_shear(sheared.ending) == apart_from_shear(plain.ending)
  expect sheared.ending.only("rect class='alarm'").number("x")
    == plain.ending.only("rect class='alarm'").number("x")
}

fn expect_no_overlap(lines: Str) { expect_labels_apart(Run(lines, has_shear: true).seen) }

fn expect_labels_apart(seen: Animation) {
  height = seen.backdrop.only("rect class='paper'").number("height")
  fixed = seen.backdrop.labels()
  for picture in seen.pictures() {
    labels = fixed + picture.labels()
    for i, label in labels {
      expect labels[..i].first_where(other => other.area.meets(label.area)) is none
      expect label.area.bottom <= height
    }
  }
}

test "with the shear, no label overlaps another" { expect_no_overlap(each(model.scenes)) }

test "in any scene with the shear, no label overlaps another" (sketch: Sketch) {
  expect_no_overlap(sketch.lines())
}

test "with the shear, long labels on a row of supports keep clear of each other" {
  (spans, span, weight) = each((8, 1000, "90000000 kN"), (8, 1000, "0.001 N"), (13, 123_457, "1 N"))
  supports = List.filled_by(spans + 1, i => "support {i * span} mm fastened").join("; ")
  expect_no_overlap(
    "plank {spans * span} mm 0 N; {supports}; walker {weight}; step {span * 5 / 2} mm"
  )
}

// Leaves out what only a film needs: its groups, their times, and a new id for each beam.
fn drawn_in(picture: Picture) -> List<Text> {
  picture.elements
    .filter(element => {
      element.tag is not "" | "/g" | "/svg" and not element.tag.starts_with("set ")
    })
    .map(element => {
      has_id = element.tag.starts_with("use ") or element.tag.starts_with("polyline id=")
      tag = if has_id {
        element.tag.cut_text("' ").1 else panic("more follows")
      } else {
        element.tag
      }

      "{tag}>{element.text.trim()}"
    })
}

// Expects a still to be the film's own `picture`, on the same backdrop.
fn expect_same_picture(still: Run, run: Run, picture: Picture) {
  expect drawn_in(still.seen.ending) == drawn_in(picture)
  expect still.seen.backdrop.elements.filter(each => each.tag != "desc")
    == run.seen.backdrop.elements.filter(each => each.tag != "desc")
  expect still.seen.backdrop.only("desc").text.starts_with(run.seen.backdrop.only("desc").text)
}

test "a still at a frame is the animation's own picture, and after a tipping it's the last one" {
  (lines, has_shear) = (each(model.scenes), each(false, true))
  run = Run(lines, has_shear)
  for i in 1..run.crossed.frames.size by 3 {
    expect_same_picture(
      Run.still(lines, run.crossed.frames[i].lead, has_shear),
      run,
      run.seen.walk[i],
    )
  }

  tip = run.crossed.tip else return
  for lead in [tip.lead, tip.lead + 500] {
    expect_same_picture(Run.still(lines, lead, has_shear), run, run.seen.ending)
  }
}

test "a still of a beam that tips under its own weight has no forces or bending" {
  lines = "plank 4 m 10 N; support 0 m; support 1 m; walker 600 N"
  picture = Run.still(lines, 0, each(false, true)).seen.ending
  expect picture.only("text class='force ").text == "tips here"
  expect picture.all("polygon").is_empty() and picture.all("polyline class=").is_empty()
}

test "in any still, the caption is true, and the summary has the picture's own words" (
  sketch: Sketch,
  part: u8,
) {
  lead = sketch.lead_at(part)
  run = Run.still(sketch.lines(), lead)
  index = run.index_of(lead) else return
  expect_caption(run, run.seen.ending, index)
  bending = run.seen.ending.only("text class='caption'").text.cut_text("Bending ").1
    else panic("the caption has the bending")
  labels = run.seen.ending.all("text class='force ")
  supports = List.filled_by(labels.size, i => {
    "{labels[i].text} at {wording.metres(run.scene.beam.supports[i].at)}"
  })

  line = "After {wording.metres(lead)}: bending {bending}. Supports: {supports.join(", ")}."
  expect run.seen.backdrop.only("desc").text.ends_with(line)
}

test "in any still with the shear, no label overlaps another" (sketch: Sketch, part: u8) {
  expect_labels_apart(Run.still(sketch.lines(), sketch.lead_at(part), has_shear: true).seen)
}
