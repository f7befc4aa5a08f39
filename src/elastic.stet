// How a beam bends when it's held level at a given set of supports, by Euler-Bernoulli theory.
//
// The supports are rigid and the stiffness EI is uniform, so EI changes no force, and only scales
// the shape. Heights here are multiplied by it.
import big { Integer }
import ./fraction { Fraction }
import ./scene { Beam, Millimetres }
import ./statics { Forces, Load }

// The numbers of the supports that hold the beam, in order.
pub type Holding = List<Int> where it.size >= 2

// Returns Macaulay's bracket cubed, times `force`.
fn cubic_from(start: Millimetres, at: Millimetres, force: Integer) -> Integer {
  claim result.value() == force.value() * cubed_from(start, at)

  distance = max(at - start, 0)
  force.mul_int(distance).mul_int(distance).mul_int(distance)
}

// Returns how far the loads alone would bend the beam down, times 24 times its length.
fn droop(beam: Beam, loads: [Load], at: Millimetres) -> Integer {
  claim result.value() == bent_down(beam, loads, at)

  var cubics = Integer.from_int(0)
  for load in loads {
    cubics = cubics.add(cubic_from(load.at, at, Integer.from_int(load.weight)))
  }

  quartic = cubic_from(0, at, Integer.from_int(beam.weight)).mul_int(at)
  cubics.mul_int(beam.length).mul_int(4).add(quartic)
}

// Returns the change of slope at point `i` of a line through `values`, which are `spans` apart.
fn kink(values: [Fraction], spans: [Fraction], i: Int) -> Fraction {
  values[i + 1].sub(values[i]).div(spans[i]).sub(values[i].sub(values[i - 1]).div(spans[i - 1]))
}

// Returns the moment about each place of the support forces to its left. These satisfy the
// three-moment equations, which are tridiagonal, so one sweep each way solves them.
fn support_moments(
  beam: Beam,
  loads: [Load],
  places: [Millimetres],
  spans: [Fraction],
) -> List<Fraction> {
  last = places.size - 1
  scale = Integer.from_int(beam.length).mul_int(4)
  droops = places.map(at => Fraction { numerator: droop(beam, loads, at), denominator: scale })

  // After this sweep, each moment still has to lose its share of the next.
  var moments: List<Fraction> = [Fraction.from_int(0)]
  var shares: List<Fraction> = [Fraction.from_int(0)]
  for i in 1..last {
    diagonal = Fraction.whole(Integer.from_int(places[i + 1] - places[i - 1]).mul_int(2))
    pivot = diagonal.sub(spans[i - 1].mul(shares[i - 1]))
    shares.push(spans[i].div(pivot))
    moments.push(kink(droops, spans, i).sub(spans[i - 1].mul(moments[i - 1])).div(pivot))
  }

  // About the last support, the other supports balance all of the load.
  moments.push(Fraction {
    numerator: statics.doubled_moment_about(beam, loads, places[last]).neg(),
    denominator: Integer.from_int(2),
  })

  for i in reverse 1..last { moments[i] = moments[i].sub(shares[i].mul(moments[i + 1])) }
  moments
}

// Returns the forces if just these supports hold the beam, and any of them may pull.
pub fn forces_when_held(beam: Beam, loads: [Load], holding: Holding) -> Forces {
  claim statics.is_balanced(beam, loads, result)

  last = holding.size - 1
  places = holding.map(index => beam.supports[index].at)
  spans = List.filled_by(last, i => Fraction.from_int(places[i + 1] - places[i]))
  moments = support_moments(beam, loads, places, spans)
  inner = List.filled_by(last - 1, i => kink(moments, spans, i + 1))

  var known = Forces.zero(beam)
  known.denominator = fraction.common_denominator(inner)
  for i, force in inner {
    known.reactions[holding[i + 1]].force = force.over(known.denominator)
  }

  statics.balance_on(beam, loads, known, holding[0], holding[last])
}

// This is a positive multiple of the height at `at` of the beam that these forces bend, if it's at
// zero at `left` and at `right`. It's Macaulay's formula, which integrates the bending twice.
pub spec fn scaled_height(
  beam: Beam,
  loads: [Load],
  forces: Forces,
  left: Int,
  right: Int,
  at: Int,
) -> Int {
  bent_up(beam, loads, forces, at) * (right - left)
    - bent_up(beam, loads, forces, left) * (right - at)
    - bent_up(beam, loads, forces, right) * (at - left)
}

spec fn bent_up(beam: Beam, loads: [Load], forces: Forces, at: Int) -> Int {
  4 * beam.length
      * forces.reactions.sum(each => each.force.value() * cubed_from(each.support.at, at))
    - bent_down(beam, loads, at) * forces.denominator.value()
}

spec fn bent_down(beam: Beam, loads: [Load], at: Int) -> Int {
  4 * beam.length * loads.sum(each => each.weight * cubed_from(each.at, at))
    + beam.weight * cubed_from(0, at) * at
}

spec fn cubed_from(start: Int, at: Int) -> Int {
  if at > start { (at - start) * (at - start) * (at - start) } else { 0 }
}

// Returns the beam's height above its supports at each of `places`, in µN·mm³.
pub fn heights(
  beam: Beam,
  loads: [Load],
  forces: Forces,
  holding: Holding,
  places: [Millimetres],
) -> List<Fraction> {
  require 0 <= holding[0] < holding[holding.size - 1] < beam.supports.size
  require beam.supports[holding[0]].at < beam.supports[holding[holding.size - 1]].at
  claim result.size == places.size
  claim every i, at in places {
    left = beam.supports[holding[0]].at
    right = beam.supports[holding[holding.size - 1]].at
    result[i].numerator.value() == scaled_height(beam, loads, forces, left, right, at)
  }

  // Integrating the moment twice gives the shape apart from its level and tilt. Two supports fix
  // those.
  left = beam.supports[holding[0]].at
  right = beam.supports[holding[holding.size - 1]].at
  left_rise = rise(beam, loads, forces, left)
  right_rise = rise(beam, loads, forces, right)
  denominator = forces.denominator.mul_int(24).mul_int(beam.length).mul_int(right - left)
  places.map(at => {
    chord = left_rise.mul_int(right - at).add(right_rise.mul_int(at - left))
    Fraction {
      numerator: rise(beam, loads, forces, at).mul_int(right - left).sub(chord),
      denominator,
    }
  })
}

// Returns the height above the tangent at the left end, scaled as `droop` is and by the
// denominator.
fn rise(beam: Beam, loads: [Load], forces: Forces, at: Millimetres) -> Integer {
  claim result.value() == bent_up(beam, loads, forces, at)

  var cubics = Integer.from_int(0)
  for reaction in forces.reactions {
    if reaction.support.at >= at { continue }
    cubics = cubics.add(cubic_from(reaction.support.at, at, reaction.force))
  }

  cubics.mul_int(beam.length).mul_int(4).sub(droop(beam, loads, at).mul(forces.denominator))
}
