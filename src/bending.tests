import ./samples { fastened, forces_on, load, plank, resting }

// Returns the place in millimetres, and the moment in newton metres.
fn peak_of(beam: Beam, loads: [Load]) -> (F64, F64) {
  greatest = peak(beam, loads, forces_on(beam, loads))
  (greatest.at.to_float(), newton_metres(greatest.moment))
}

test "one span has Pab/L under a load, and WL/8 under its own weight" {
  ends = [resting(0), resting(4000)]
  expect peak_of(plank(4000, 0, ends), [load(1000, 600)]) == (1000.0, 450.0)
  expect peak_of(plank(4000, 100, ends), []) == (2000.0, 50.0)
}

test "a heavy beam bends most where the shear is zero, which isn't under the walker" {
  expect peak_of(plank(4000, 400, [resting(0), resting(4000)]), [load(1000, 100)])
    == (1750.0, 253.125)
}

test "hogging counts as bending" {
  expect peak_of(plank(4000, 0, [fastened(0), resting(1000)]), [load(4000, 600)])
    == (1000.0, -1800.0)
  expect peak_of(plank(4000, 160, [resting(0), resting(2000), resting(4000)]), [])
    == (2000.0, -20.0)
}

test "the leftmost of two equal peaks is given" {
  beam = plank(3000, 0, [resting(0), resting(3000)])
  expect peak_of(beam, [load(2000, 100), load(1000, 100)]) == (1000.0, 100.0)
}

type Place = Int where 0 <= it <= 100

test "no place bends more than the peak, and the place beside it bends almost as much" (
  places: List<Place>,
  walkers: List<(Place, u8)>,
  weight: u16,
) {
  supports = Set.of(places + [30, 80]).keys().sorted().map(at => fastened(at))
  beam = plank(100, weight, supports)
  loads = walkers.map(((at, newtons)) => load(at, newtons))
  forces = forces_on(beam, loads)
  greatest = peak(beam, loads, forces)
  for at in 0..=100 {
    expect moment_at(beam, loads, forces, at).abs().compare(greatest.moment.abs()) <= 0
  }

  // Half a millimetre from its top, the parabola is lower by the weight per millimetre, over 8.
  beside = moment_at(
    beam,
    loads,
    forces,
    greatest.at.to_float().round().to_int() else panic("it's a place"),
  )
  expect greatest.moment.sub(beside).abs().compare(Fraction.from_int(beam.weight / 800)) <= 0
  expect moment_at(beam, loads, forces, 100).sign() == 0
}
