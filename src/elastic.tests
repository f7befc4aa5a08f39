// The expected values are the formulas in any table of beams.
import ./samples { load, plank, resting }

// Returns EI times the height, in N·m³.
fn height_at(beam: Beam, loads: [Load], holding: Holding, at: Int) -> F64 {
  height = heights(beam, loads, forces_when_held(beam, loads, holding), holding, [at])[0]
  height.div(Fraction.from_int(1_000_000_000_000_000)).to_float()
}

test "one span sags by PL³/48 under a central load, and by 5WL³/384 under its own weight" {
  ends = [resting(0), resting(4000)]
  expect height_at(plank(4000, 0, ends), [load(2000, 600)], [0, 1], 2000) == -800.0
  expect height_at(plank(4000, 600, ends), [], [0, 1], 2000) == -500.0
}

test "the tip of an overhang drops by Pa²(L + a)/3" {
  beam = plank(4000, 0, [resting(0), resting(3000)])
  expect height_at(beam, [load(4000, 600)], [0, 1], 4000) == -800.0
}

test "equal spans share their own weight as 3:10:3, and as 4:11:11:4" {
  two = plank(4000, 160, [resting(0), resting(2000), resting(4000)])
  expect forces_when_held(two, [], [0, 1, 2]).newtons() == [30.0, 100.0, 30.0]
  three = plank(3000, 300, [resting(0), resting(1000), resting(2000), resting(3000)])
  expect forces_when_held(three, [], [0, 1, 2, 3]).newtons() == [40.0, 110.0, 110.0, 40.0]
}

test "a load in the middle of one of two spans is shared as 13:22:-3" {
  beam = plank(4000, 0, [resting(0), resting(2000), resting(4000)])
  expect forces_when_held(beam, [load(1000, 320)], [0, 1, 2]).newtons() == [130.0, 220.0, -30.0]
}

type Place = Int where 0 <= it <= 1000

test "the beam is level at the supports that hold it, and the rest carry nothing" (
  inner: List<(Place, Bool)>,
  walkers: List<(Place, u8)>,
  weight: u8,
) {
  is_holding = Map.of_pairs(inner + [(300, true), (700, true)])
  places: List<Millimetres> = is_holding.keys().sorted().map(at => Millimetres(at))
  beam = plank(1000, weight, places.map(at => resting(at)))
  loads = walkers.map(((at, newtons)) => load(at, newtons))
  holding = List.filled_by(places.size, i => i).filter(i => is_holding[places[i]])
  forces = forces_when_held(beam, loads, holding)
  for i, height in heights(beam, loads, forces, holding, places) {
    expect if holding.has(i) { height.sign() == 0 } else { forces.reactions[i].force.is_zero() }
  }
}
