// These tests read the beam, supports and walkers back from the SVG. Positions there are rounded to
// a tenth of a pixel, which is what the tolerances allow for.
import ./model { FreeBody, Run, Sketch }
import ./readback { Element, Picture, Point, are_near, y_at }
import ./samples { painters }

const slices = 400

const overhang: Str = embed "../examples/overhang.txt"
const diving_board: Str = embed "../examples/diving-board.txt"

// Returns the heights at even places, up to their scale, by adding up the curvature. The beam is
// then tilted so that the outermost supports that it rests on are level.
fn bent(run: Run, index: Int) -> List<Point> {
  body = run.free_body(index)
  width = body.length / F64(slices)
  var line = List<Point>(), slope = 0.0, height = 0.0
  for i in 0..=slices {
    line.push(Point { x: F64(i) * width, y: height })
    slope += body.moment(F64(i) * width)
    height += slope
  }

  holding = run.crossed.frames[index].rest.holding
  left = F64(run.scene.beam.supports[holding[0]].at)
  right = F64(run.scene.beam.supports[holding[holding.size - 1]].at)
  level = y_at(line, left)
  tilt = (y_at(line, right) - level) / (right - left)
  line.map(point => Point { x: point.x, y: point.y - level - tilt * (point.x - left) })
}

// `pictures` has the number of the frame that each one shows.
fn expect_sag(run: Run, pictures: [(Int, Picture)]) {
  shapes = List.filled_by(run.crossed.frames.size, i => bent(run, i))
  largest = shapes.flat_map(shape => shape.map(point => point.y.abs())).max() else 0.0

  // Where nothing bends the beam, the model has only its own rounding.
  scale = if largest > 1e-6 { 42.0 / largest } else { 0.0 }
  for (i, picture) in pictures {
    line = picture.beam()
    expect line[0].x == run.seen.left and line[line.size - 1].x == run.seen.right
    for point in line {
      expect (run.seen.level - point.y).is_near(scale * y_at(shapes[i], run.place_of(point.x)), 0.2)
    }
  }
}

// Expects each walker who's on the beam to be standing at their place, and the rest to be on a
// bank.
fn expect_walkers(run: Run, picture: Picture, lead: Int) {
  people = picture.people()
  line = picture.beam()
  for i, walker in run.scene.walkers {
    at = lead - walker.behind
    is_on_beam = 0 <= at <= run.scene.beam.length
    drawn = people.first_where(person => person.class == "walker w{i}")
    x_if_level = run.x_of(F64(at))
    expect drawn is not none or not (0.0 <= x_if_level <= 960.0)
    person = drawn else continue
    Point { x, y } = person.feet

    // These labels are short and few, so one only lacks room at the edge of the picture.
    expect person.label?.text == "{walker.name} {walker.weight_label}"
      or (person.label is none and not (40.0 <= x <= 920.0))
    if is_on_beam {
      expect x.is_near(x_if_level, 0.06) and y.is_near(y_at(line, x) - 5.0, 0.11)
    } else {
      expect x.is_near(x_if_level + if at < 0 { -30.0 } else { 30.0 }, 0.06)
      expect y == run.seen.level - 5.0
    }
  }
}

fn numbered_walk(run: Run) -> List<(Int, Picture)> {
  List.filled_by(run.seen.walk.size, i => (i, run.seen.walk[i]))
}

fn expect_walk(run: Run) {
  expect run.seen.walk.size == run.crossed.frames.size
  expect_sag(run, numbered_walk(run))
  for i, picture in run.seen.walk { expect_walkers(run, picture, run.crossed.frames[i].lead) }
}

test "a walker in the middle of a span is drawn there, 42 pixels below its ends" {
  frozen = Run("plank 4 m 0 N; support 0 m; support 4 m; walker 600 N; step 1 m").seen.ending

  // The sag at a quarter of the span is 11/16 of that in the middle.
  expect [120.0, 480.0, 840.0].map(x => y_at(frozen.beam(), x)) == [255.0, 297.0, 255.0]
  expect y_at(frozen.beam(), 300.0).is_near(255.0 + 42.0 * 11.0 / 16.0, 0.1)
  expect frozen.only("g class='walker ").numbers("transform") == [480.0, 292.0]
}

test "the beam bends as its forces would bend it, and the walkers stand on it" {
  expect_walk(Run(each(model.scenes)))
}

test "in any scene, the beam and the walkers are drawn where they are" (sketch: Sketch) {
  expect_walk(Run(sketch.lines()))
}

// Returns the place of an arrow, and its length, which is positive if it points up.
fn arrow_of(path: Element) -> (F64, F64) {
  numbers = path.numbers("d")
  (numbers[0], if path.attribute("d").contains("l7 10h") { numbers[5] } else { -numbers[3] })
}

fn expect_supports(run: Run) { expect_supports_in(run, numbered_walk(run)) }

fn expect_supports_in(run: Run, pictures: [(Int, Picture)]) {
  supports = run.scene.beam.supports
  xs = supports.map(support => run.x_of(F64(support.at)))
  expect are_near(run.seen.backdrop.all("path class='support'").map(path => path.number("d")), xs)
  bolted = supports.filter(support => support.is_fastened).map(support => run.x_of(F64(support.at)))
  all_forces = run.crossed.frames.map(frame => frame.rest.forces.newtons())
  largest = all_forces.flat_map(forces => forces.map(force => force.abs())).max() else 0.0
  for (i, picture) in pictures {
    expect are_near(picture.all("circle class='bolt'").map(bolt => bolt.number("cx")), bolted)
    labels = picture.all("text class='force ")
    expect are_near(labels.map(label => label.number("x")), xs)
    arrows = (picture.all("path class='push'") + picture.all("path class='pull'")).map(arrow_of)
    vacant = picture.all("path class='vacant'").map(path => path.number("d"))
    line = picture.beam()
    for j, x in xs {
      force = all_forces[i][j]
      length = arrows.first_where(((at, _)) => at.is_near(x, 0.06))?.1
      expect (length is none) == (force == 0.0)
      if length is some(drawn) { expect drawn.is_near(38.0 * force / largest, 0.06) }

      // The beam is never drawn through a support, and only clears one that says so.
      gap = run.seen.level - y_at(line, labels[j].number("x"))
      is_lifted = labels[j].text == "lifted off"
      expect is_lifted == run.crossed.frames[i].rest.is_lifted[j]
      expect is_lifted == vacant.any(at => at.is_near(x, 0.06))
      expect if is_lifted { gap >= 0.0 and length is none } else { gap == 0.0 }
    }
  }
}

test "each support's arrow shows its force, and the beam is on it unless it's lifted off" {
  expect_supports(Run(each(model.scenes)))
}

test "in any scene, the supports show their forces and lift-offs" (sketch: Sketch) {
  expect_supports(Run(sketch.lines()))
}

fn expect_toppling(run: Run) {
  tip = run.crossed.tip else {
    expect run.seen.toppling.is_empty()
    return
  }

  beam = run.scene.beam
  centre = run.centre_of_load(tip.lead)
  first = F64(beam.supports[0].at)
  pivot =
    run.x_of(if centre < first { first } else { F64(beam.supports[beam.supports.size - 1].at) })
  var drops = List<F64>()
  for picture in run.seen.toppling + [run.seen.ending] {
    line = picture.beam()
    expect y_at(line, pivot).is_near(run.seen.level, 0.06)
    expect picture.only("path class='alarm'").number("d").is_near(pivot, 0.06)
    expect picture.only("text class='force ").number("x").is_near(pivot, 0.06)
    for support in beam.supports {
      expect y_at(line, run.x_of(F64(support.at))) <= run.seen.level + 0.06
    }

    expect_walkers(run, picture, tip.lead)
    drops.push(line[if centre < first { 0 } else { line.size - 1 }].y - run.seen.level)
  }

  // The end that's nearer to the load starts level, and goes steadily down.
  expect drops[0] == 0.0 and drops.is_sorted() and drops[drops.size - 1] > 5.0
}

test "a beam topples toward its load, about its last support, with the walkers on it" {
  (supports, ends) =
    each(("support 0 m; support 3 m", [195.0, 275.0]), ("support 1 m; support 4 m", [275.0, 195.0]))
  run = Run("plank 4 m 600 N; {supports}; walker 1200 N Ada; step 50 cm")
  expect [120.0, 840.0].map(x => y_at(run.seen.ending.beam(), x)) == ends
  expect_toppling(run)
}

test "the sample scenes topple the right way" { expect_toppling(Run(each(model.scenes))) }

test "in any scene, a beam that tips topples the right way" (sketch: Sketch) {
  expect_toppling(Run(sketch.lines()))
}

test "every picture strokes its own beam, as a ladder or as a plank" {
  (kind, count) = each(("ladder", 3), ("plank", 2))
  seen = Run("{kind} 4 m 600 N; support 0 m; support 3 m; walker 1200 N; step 1 m").seen
  var ids = Set<Text>()
  for picture in seen.pictures() {
    id = picture.only("polyline id=").attribute("id")
    expect not ids.has(id) and picture.all("use href='#{id}'").size == count
    ids.add(id)
  }
}

test "a pull has its own colour, and the heavier walker is drawn larger" {
  frozen = Run(
    "plank 4 m 0 N; support 0 m fastened; support 1 m; step 1 m; walker 300 N; spacing 1 m; walker 600 N"
  ).seen.ending
  expect frozen.only("text class='force pull'").text == "pulls 2100 N"
  expect frozen.only("text class='force push'").text == "3000 N"
  expect frozen.all("g transform='scale").map(body => body.number("transform")) == [0.8, 1.0]
}

// Expects each walker's label to be inside the picture, below its captions, and clear of the other
// labels and of every head.
fn expect_clear_labels(run: Run) {
  for picture in run.seen.pictures() {
    captions = picture.all("text class='caption'") + picture.all("text class='verdict'")
    people = picture.people()
    areas = people.filter_map(person => person.label?.area)
    for i, area in areas {
      expect not areas[..i].any(other => other.meets(area))
      expect not people.any(person => person.head.meets(area))
      expect 0.0 <= area.left and area.right <= 960.0 and area.bottom <= 730.0
      expect captions.all(caption => caption.number("y") + 4.0 <= area.top)
    }
  }
}

test "in a crowd on a sagging plank, every label can be read" {
  queue = ["Ada", "Ben", "Kit", "Dora", "Edmund", "Fay", "Gus", "Hattie", "Ivan", "Jo"]
  walkers = List.filled_by(30, i => "walker 70 kg {queue[i % 10]}").join("; ")
  supports = "support 0 m; support 7 m; support 13 m; support 20 m"
  run = Run("plank 20 m 200 kg; {supports}; spacing 0.8 m; {walkers}")
  expect_clear_labels(run)
  labels = run.seen.ending.people().filter_map(person => person.label?.text)
  expect labels.has("Fay 70 kg") and labels.has("Edmund 70 kg") and labels.size >= 15
}

test "everyone on the beam in the three examples keeps their label" {
  run = Run(each(painters, overhang, diving_board))
  expect_clear_labels(run)
  for picture in run.seen.pictures() {
    for person in picture.people() {
      expect person.label is not none or not (run.seen.left <= person.feet.x <= run.seen.right)
    }
  }
}

type Name = Int where 0 <= it <= 5
type Kilograms = Int where 0 <= it <= 120
type Decimetres = Int where 0 <= it <= 12

const names: List<Text> = [
  "",
  "Jo",
  "Edmund",
  "WWWWWW",
  "Wilhelmina Wemmick",
  "Maximiliana Featherstonehaugh-Cholmondeley",
]

// The beams sag, lift an end, spring up, and topple to each side.
test "in any crowd, the labels are clear of each other, of the heads and of the edges" (
  crowd: [(Name, Kilograms, Decimetres); 9],
) {
  var lines = "plank 8 m 30 kg; step 1.3 m; " + each(
    "support 0 m; support 8 m",
    "support 0 m; support 1.5 m; support 3 m; support 8 m",
    "support 0 m fastened; support 2 m fastened",
    "support 0 m; support 4.2 m",
    "support 1 m; support 8 m",
  )

  for (name, weight, spacing) in crowd {
    lines.add("; spacing {100 * spacing} mm; walker {weight} kg {names[name]}")
  }

  expect_clear_labels(Run(lines))
}

fn expect_still(lines: Str, lead: Int) {
  run = Run.still(lines, lead)
  expect_clear_labels(run)
  index = run.index_of(lead) else return
  expect_sag(run, [(index, run.seen.ending)])
  expect_supports_in(run, [(index, run.seen.ending)])
  expect_walkers(run, run.seen.ending, lead)
}

test "a still between frames has its own sag, forces and walkers" {
  expect_still(each(model.scenes), each(1234, 3333))
}

test "any still has its own sag, forces and walkers" (sketch: Sketch, part: u8) {
  expect_still(sketch.lines(), sketch.lead_at(part))
}
