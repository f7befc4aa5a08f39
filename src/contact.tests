import ./samples { fastened, forces_on, load, plank, resting, settled }
import ./scene { Support }

test "the far end lifts off, unless it's fastened" {
  loads = [load(1000, 320)]
  loose = settled(plank(4000, 0, [resting(0), resting(2000), resting(4000)]), loads)
  expect loose.forces.newtons() == [160.0, 160.0, 0.0] and loose.is_lifted == [false, false, true]
  tied = settled(plank(4000, 0, [resting(0), resting(2000), fastened(4000)]), loads)
  expect tied.forces.newtons() == [130.0, 220.0, -30.0] and not tied.is_lifted.has(true)
}

test "an end that carries exactly nothing hasn't lifted" {
  beam = plank(4000, 160, [resting(0), resting(2000), resting(4000)])
  touching = settled(beam, [load(1000, 320)])
  expect touching.forces.newtons()[2] == 0.0 and not touching.is_lifted[2]
  expect settled(beam, [load(1000, 321)]).is_lifted[2]
}

test "a load on an overhang can lift the beam off a middle support" {
  beam = plank(5000, 0, [fastened(0), resting(2000), resting(4000)])
  rest = settled(beam, [load(5000, 400)])
  expect rest.forces.newtons() == [-100.0, 0.0, 500.0] and rest.is_lifted == [false, true, false]
}

test "the beam rocks over a middle support and comes down on the other side" {
  beam = plank(4000, 0, [resting(0), resting(2000), resting(4000)])
  expect settle(beam, [load(3000, 320)], [0, 1]).is_lifted == [true, false, false]
  expect settle(beam, [load(1000, 320)], [1, 2]).is_lifted == [false, false, true]
}

test "the check refuses a gap above a support that's fastened or carries anything" {
  beam = plank(4000, 0, [fastened(0), resting(2000), resting(4000)])
  forces = forces_on(beam, [load(2000, 320)])
  expect forces.newtons() == [0.0, 320.0, 0.0] and may_have_left(forces, [false, false, true])
  expect not may_have_left(forces, each([true, false, false], [false, true, false]))
}

// Mending the leftmost fault first took time that doubled with each support here.
test "a weightless beam on many supports rests on just the two beside its load" {
  beam = plank(40_000, 0, List.filled_by(41, i => resting(i * 1000)))
  loads = [load(30_500, 93)]
  expect settled(beam, loads).holding == [30, 31]
  expect settle(beam, loads, [29, 30]).holding == [30, 31]
}

// There are few places, so that loads often stand right on supports and balance exactly.
type Place = Int where 0 <= it <= 20
type Fixing = Int where 0 <= it <= 5

// Returns the height at each millimetre, up to its scale, level and tilt, by adding up curvature.
fn integrated_shape(beam: Beam, loads: [Load], newtons: [F64]) -> List<F64> {
  var shape = List<F64>(), slope = 0.0, height = 0.0
  for at in 0..=beam.length {
    shape.push(height)
    var moment = -F64(beam.weight) / 1e6 / F64(beam.length) * F64(at * at) / 2.0
    for i, support in beam.supports { moment += newtons[i] * F64(max(at - support.at, 0)) }
    for each in loads { moment -= F64(each.weight) / 1e6 * F64(max(at - each.at, 0)) }
    slope += moment
    height += slope
  }

  shape
}

test "from any first guess, the beam ends up on its supports, and the ones it has left carry nothing" (
  given: List<(Place, Fixing, Bool)>,
  walkers: List<(Place, u8)>,
  weight: u8,
) {
  chosen =
    Map.of(given + [(8, 1, true), (11, 1, true)], ((at, fixing, guess)) => (at, (fixing, guess)))
  places = chosen.keys().sorted()
  beam =
    plank(2000, weight, places.map(at => Support { at: at * 100, is_fastened: chosen[at].0 == 5 }))
  loads = walkers.map(((at, newtons)) => load(at * 100, newtons))
  if statics.tipping(beam, loads) is not none { return }
  guess = all_supports(beam).filter(i => beam.supports[i].is_fastened or chosen[places[i]].1)

  rest = settle(beam, loads, guess)
  newtons = rest.forces.newtons()
  expect newtons == forces_on(beam, loads).newtons()

  // Summing by millimetres is out by at most the force times the distance, over six.
  shape = integrated_shape(beam, loads, newtons)
  tolerance = 2000.0 * newtons.sum(force => force.abs())
  left = beam.supports[rest.holding[0]].at
  right = beam.supports[rest.holding[rest.holding.size - 1]].at
  for i, support in beam.supports {
    tilt = (shape[right] - shape[left]) * F64(support.at - left) / F64(right - left)
    gap = shape[support.at] - shape[left] - tilt
    if rest.is_lifted[i] {
      expect gap >= -tolerance and newtons[i] == 0.0 and not support.is_fastened
    } else {
      expect gap.abs() <= tolerance
    }
  }
}
