import ./model { FreeBody, Sketch }
import ./samples { plank, resting, scene_of }

test "each span and overhang has ten parts, and a half goes to the right" {
  expect places(plank(125, 0, [resting(10), resting(25)])) == [
    0, 1, 2, 3, 4, 5, 6, 7, 8, 9, 10, 12, 13, 15, 16, 18, 19, 21, 22, 24, 25, 35, 45, 55, 65, 75,
    85, 95, 105, 115, 125,
  ]
}

test "a short span has each millimetre once, and the longest doesn't overflow" {
  expect places(plank(3, 0, [resting(0), resting(3)])) == [0, 1, 2, 3]
  longest = Int.max_value() - 1
  expect places(plank(longest, 0, [resting(0), resting(longest)]))[9..]
    == [8301034833169298225, longest]
}

fn ratio(numerator: Int, denominator: Int) -> Fraction {
  Fraction.from_int(numerator).div(Fraction.from_int(denominator))
}

test "values are compared exactly, and the first of equal ones is taken" {
  values = [
    ratio(0, 1),
    ratio(1, 3),
    ratio(-1, 2),
    ratio(1_000_000_000_000_000_001, 3_000_000_000_000_000_000),
    ratio(-2, 4),
  ]
  expect furthest(values, 1)?.index == 3
  expect furthest(values, -1) == Worst { size: ratio(1, 2), index: 2 }
  expect furthest(values[..2], -1) is none
}

// `values` has, for each frame, those that count in it. The model's ties are only exact to within
// rounding.
fn expect_worsts(worsts: Worsts, values: [List<F64>], per_unit: F64) {
  for (worst, sign) in [(worsts.positive, 1.0), (worsts.negative, -1.0)] {
    sizes = values.map(each => each.map(value => sign * value).max() else panic("one counts"))
    greatest = sizes.max() else panic("there are frames")
    expect (worst is none) == (greatest < 1e-9)
    found = worst else continue
    expect (found.size.to_float() / per_unit).is_near(greatest, 1e-9)
    expect found.index == sizes.find_where(size => size >= greatest - 1e-9)
  }
}

fn expect_rows(lines: Str) {
  scene = scene_of(lines)
  (beam, frames) = (scene.beam, crossing.cross(scene).frames)
  bodies = frames.map(frame => FreeBody(scene, frame))
  for row in rows(beam, frames) {
    expect_worsts(row.bending, bodies.map(body => List.filled(1, body.moment(F64(row.at)))), 1e9)
    expect_worsts(row.shear, bodies.map(body => body.shears(row.at)), 1e6)
    number = beam.supports.find_where(support => support.at == row.at)
    expect (row.support is none) == (number is none)
    if row.support is some(worsts) and number is some(i) {
      forces = frames.map(frame => List.filled(1, frame.rest.forces.newtons()[i]))
      expect_worsts(worsts, forces, 1e6)
    }
  }
}

test "each figure is the worst of any frame, and names the earliest that has it" {
  expect_rows(each(model.scenes))
}

test "in any scene, each figure is the worst of any frame" (sketch: Sketch) {
  expect_rows(sketch.lines())
}
