import ./samples { fastened, load, plank, resting }

fn on_two(beam: Beam, loads: [Load]) -> List<F64> {
  balance_on(beam, loads, Forces.zero(beam), 0, 1).newtons()
}

test "two supports share a load by the lever rule" {
  expect on_two(plank(4000, 100, [resting(0), resting(4000)]), [load(1000, 600)]) == [500.0, 200.0]
}

test "a diving board's bolt pulls down" {
  expect on_two(plank(4000, 0, [fastened(0), resting(1000)]), [load(4000, 600)])
    == [-1800.0, 2400.0]
}

test "the two supports carry what the others don't" {
  beam = plank(4000, 0, [resting(0), resting(1000), resting(4000)])
  var known = Forces.zero(beam)
  known.reactions[1].force = Integer.from_int(400_000_000)
  expect balance_on(beam, [load(2000, 1000)], known, 0, 2).newtons() == [200.0, 400.0, 400.0]
}

test "a plank stands on the point of balance, and tips a millimetre beyond it" {
  beam = plank(4000, 300, [resting(1000), resting(3000)])
  expect tipping(beam, [load(3500, 600)]) is none and tipping(beam, [load(3501, 600)]) == :right
  expect tipping(beam, [load(500, 600)]) is none and tipping(beam, [load(499, 600)]) == :left
}

test "a fastening stops a beam from tipping about any other support, but not about itself" {
  beam = plank(4000, 0, [fastened(1000), resting(3000)])
  expect tipping(beam, [load(4000, 600)]) is none and tipping(beam, [load(0, 600)]) == :left
  middle = plank(4000, 0, [resting(1000), fastened(2000), resting(3000)])
  expect tipping(middle, [load(each(0, 4000), 600)]) is none
}

expect tipping(plank(4000, 10, [resting(0), resting(1000)]), []) == :right
expect tipping(plank(4000, 0, [resting(0), resting(1000)]), []) is none
