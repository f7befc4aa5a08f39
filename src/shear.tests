import ./samples { fastened, forces_on, load, plank, resting }

// Returns the shears before and after a place, and then its least and greatest, in newtons.
fn shears_at(beam: Beam, loads: [Load], at: Millimetres) -> List<F64> {
  jump = jump_at(beam, loads, forces_on(beam, loads), at)
  [jump.before, jump.after, jump.least, jump.greatest].map(force => newtons(force))
}

fn peak_of(beam: Beam, loads: [Load]) -> (Int, F64) {
  greatest = peak(beam, loads, forces_on(beam, loads))
  (greatest.at, newtons(greatest.force))
}

test "the shear falls steadily by the beam's own weight, and jumps down at a walker" {
  beam = plank(4000, 400, [resting(0), resting(4000)])
  expect shears_at(beam, [load(1000, 800)], 500) == [750.0, 750.0, 750.0, 750.0]
  expect shears_at(beam, [load(1000, 800)], 1000) == [700.0, -100.0, -100.0, 700.0]
}

test "at an end only the beam's side counts, but a walker there counts both ways" {
  beam = plank(4000, 400, [resting(0), resting(4000)])
  expect shears_at(beam, [load(0, 800)], 0) == [0.0, 200.0, 200.0, 1000.0]
  expect shears_at(beam, [load(4000, 800)], 4000) == [-200.0, 0.0, -1000.0, -200.0]
  overhanging = plank(4000, 0, [fastened(1000), fastened(3000)])
  expect shears_at(overhanging, [load(0, 800)], 0) == [0.0, -800.0, -800.0, 0.0]
  expect shears_at(overhanging, [load(4000, 800)], 4000) == [800.0, 0.0, 0.0, 800.0]
}

test "a walker over a support counts both ways on both of its sides" {
  beam = plank(6000, 1200, [resting(0), resting(4000)])
  expect shears_at(beam, [load(4000, 800)], 4000) == [-500.0, 400.0, -1300.0, 1200.0]
}

test "the shear jumps down at a support that pulls" {
  beam = plank(4000, 0, [fastened(1000), resting(2000)])
  expect shears_at(beam, [load(4000, 100)], 1000) == [0.0, -200.0, -200.0, 0.0]
}

test "the peak may have either sign, and the leftmost of equal ones is given" {
  ends = [resting(0), resting(4000)]
  expect peak_of(plank(4000, 0, ends), [load(0, 800)]) == (0, 800.0)
  expect peak_of(plank(4000, 0, ends), [load(3000, 800)]) == (3000, -600.0)
  expect peak_of(plank(4000, 400, ends), [load(3000, 800)]) == (4000, -800.0)
  expect peak_of(plank(4000, 400, ends), [load(2000, 800)]) == (0, 600.0)
}

type Place = Int where 0 <= it <= 100

test "over each millimetre, the bending changes by the area under the shear" (
  places: List<Place>,
  walkers: List<(Place, u8)>,
  weight: u16,
) {
  supports = Set.of(places + [30, 80]).keys().sorted().map(at => fastened(at))
  beam = plank(100, weight, supports)
  loads = walkers.map(((at, weighs)) => load(at, weighs))
  forces = forces_on(beam, loads)
  for at in 0..100 {
    change =
      bending.moment_at(beam, loads, forces, at + 1).sub(bending.moment_at(beam, loads, forces, at))
    first = jump_at(beam, loads, forces, at).after
    last = jump_at(beam, loads, forces, at + 1).before

    // The shear is straight over a millimetre, so the area is halfway from its first to its last.
    expect first.sub(change) == change.sub(last)
  }
}
