// The shear along a balanced beam, which is the net upward force on all that's to the left of a
// cut.
import big { Integer }
import ./bending
import ./fraction { Fraction, is_within }
import ./scene { Beam, Millimetres }
import ./statics { Forces, Load, Reaction }

part proofs/shear

pub fn newtons(force: Fraction) -> F64 { force.to_float() / 1e6 }

// A place can be cut on either side of its support, and on either side of the walkers who stand
// exactly there.
pub data Cut { is_past_support: Bool, is_past_walkers: Bool }

// This is the shear at `top / bottom` millimetres, times `scale_of` and `bottom`.
pub spec fn scaled_shear(
  beam: Beam,
  loads: [Load],
  forces: Forces,
  top: Int,
  bottom: Int,
  cut: Cut,
) -> Int {
  lift = lift_left_of(forces.reactions, top, bottom, cut.is_past_support)
  weight = weight_left_of(loads, top, bottom, cut.is_past_walkers)
  beam.length * bottom * (lift - forces.denominator.value() * weight)
    - forces.denominator.value() * beam.weight * top
}

spec fn lift_left_of(reactions: [Reaction], top: Int, bottom: Int, is_past: Bool) -> Int {
  reactions.sum(each => if is_left(each.support.at, top, bottom, is_past) {
    each.force.value()
  } else {
    0
  })
}

spec fn weight_left_of(loads: [Load], top: Int, bottom: Int, is_past: Bool) -> Int {
  loads.sum(load => if is_left(load.at, top, bottom, is_past) { load.weight } else { 0 })
}

spec fn is_left(force_at: Int, top: Int, bottom: Int, is_past: Bool) -> Bool {
  force_at * bottom < top or (is_past and force_at * bottom == top)
}

pub spec fn scale_of(beam: Beam, forces: Forces) -> Int { beam.length * forces.denominator.value() }

// At an end, only the side of the support that's on the beam counts.
pub spec fn is_on_beam(beam: Beam, top: Int, bottom: Int, cut: Cut) -> Bool {
  0 <= top <= beam.length * bottom
    and (top > 0 or cut.is_past_support)
    and (top < beam.length * bottom or not cut.is_past_support)
}

spec fn shear_before(beam: Beam, loads: [Load], forces: Forces, top: Int, bottom: Int) -> Int {
  scaled_shear(beam, loads, forces, top, bottom, Cut {
    is_past_support: false,
    is_past_walkers: false,
  })
}

spec fn shear_after(beam: Beam, loads: [Load], forces: Forces, top: Int, bottom: Int) -> Int {
  scaled_shear(beam, loads, forces, top, bottom, Cut {
    is_past_support: true,
    is_past_walkers: true,
  })
}

// The bending changes between any two places by the area under the shear. The places are
// `from / bottom` and `to / bottom` millimetres, and the way between them is cut into strips that
// are `1 / bottom` wide. No force is inside a strip, so each is a trapezium. The sum of its sides
// has the same scale as the bending.
pub proof fn bending_changes_by_area(
  beam: Beam,
  loads: [Load],
  forces: Forces,
  from: Int,
  to: Int,
  bottom: Int,
) {
  require from <= to, bottom > 0
  claim bending.scaled_moment(beam, loads, forces, to, bottom)
      - bending.scaled_moment(beam, loads, forces, from, bottom)
    == range_list(from, to).sum(left => {
      shear_after(beam, loads, forces, left, bottom)
        + shear_before(beam, loads, forces, left + 1, bottom)
    })

  decreases to - from

  if from < to {
    bending_changes_by_area(beam, loads, forces, from, to - 1, bottom)
    area_of_strip(beam, loads, forces, to - 1, bottom)
  }
}

// The shears at one place, in micronewtons. `before` is short of every force there, and `after` is
// past them all. `least` and `greatest` are those of the cuts that count.
pub data Jump { before: Fraction, after: Fraction, least: Fraction, greatest: Fraction }

// Every cut that counts is between `least` and `greatest`, and each of those is a cut's shear.
pub spec fn Jump.spans_the_cuts(self, beam: Beam, loads: [Load], forces: Forces, at: Int) -> Bool {
  (every cut: Cut {
    if is_on_beam(beam, at, 1, cut) {
      @least.numerator.value()
        <= scaled_shear(beam, loads, forces, at, 1, cut)
        <= @greatest.numerator.value()
    }
  })
    and has_shear(beam, loads, forces, at, @least.numerator.value())
    and has_shear(beam, loads, forces, at, @greatest.numerator.value())
}

pub spec fn has_shear(beam: Beam, loads: [Load], forces: Forces, at: Int, scaled: Int) -> Bool {
  any cut: Cut {
    is_on_beam(beam, at, 1, cut) and scaled_shear(beam, loads, forces, at, 1, cut) == scaled
  }
}

pub fn jump_at(beam: Beam, loads: [Load], forces: Forces, at: Millimetres) -> Jump {
  claim result.before.numerator.value() == shear_before(beam, loads, forces, at, 1)
  claim result.after.numerator.value() == shear_after(beam, loads, forces, at, 1)
  claim every each in [result.before, result.after, result.least, result.greatest] {
    each.denominator.value() == scale_of(beam, forces)
  }

  claim if at <= beam.length { result.spans_the_cuts(beam, loads, forces, at) }

  var lifting = Integer.from_int(0), support = Integer.from_int(0)
  for i, reaction in forces.reactions {
    invariant lifting.value() == lift_left_of(forces.reactions[..i], at, 1, false)
    invariant lifting.value() + support.value() == lift_left_of(forces.reactions[..i], at, 1, true)

    if reaction.support.at < at { lifting = lifting.add(reaction.force) }
    if reaction.support.at == at { support = support.add(reaction.force) }
  }

  var passed = Integer.from_int(0), standing = Integer.from_int(0)
  for i, load in loads {
    invariant passed.value() == weight_left_of(loads[..i], at, 1, false) and standing.value() >= 0
    invariant passed.value() + standing.value() == weight_left_of(loads[..i], at, 1, true)

    if load.at < at { passed = passed.add_int(load.weight) }
    if load.at == at { standing = standing.add_int(load.weight) }
  }

  denominator = forces.denominator.mul_int(beam.length)
  of_beam = forces.denominator.mul_int(beam.weight).mul_int(at)
  before = lifting.mul_int(beam.length).sub(passed.mul(denominator)).sub(of_beam)
  past_support = before.add(support.mul_int(beam.length))
  of_walkers = standing.mul(denominator)

  // Walkers only push down, so the shear is greatest short of them and least past them.
  left = if at == 0 { past_support } else { before }
  right = if at == beam.length { before } else { past_support }
  (low, high) = if left.compare(right) <= 0 { (left, right) } else { (right, left) }
  spec is_low_past = at == 0 or (at != beam.length and support.value() < 0)
  spec is_high_past = at == 0 or (at != beam.length and support.value() >= 0)
  prove low.value() - of_walkers.value() == scaled_shear(beam, loads, forces, at, 1, Cut {
    is_past_support: is_low_past,
    is_past_walkers: true,
  })

  prove high.value() == scaled_shear(beam, loads, forces, at, 1, Cut {
    is_past_support: is_high_past,
    is_past_walkers: false,
  })

  Jump {
    before: Fraction { numerator: before, denominator },
    after: Fraction { numerator: past_support.sub(of_walkers), denominator },
    least: Fraction { numerator: low.sub(of_walkers), denominator },
    greatest: Fraction { numerator: high, denominator },
  }
}

// The greatest size of shear in a frame. `force` is in micronewtons, and has its sign.
pub data Peak { at: Millimetres, force: Fraction }

// The peak's place has its shear, and no cut has more, even between millimetres.
pub spec fn is_peak(beam: Beam, loads: [Load], forces: Forces, peak: Peak) -> Bool {
  peak.force.denominator.value() == scale_of(beam, forces)
    and has_shear(beam, loads, forces, peak.at, peak.force.numerator.value())
    and never_exceeds(beam, loads, forces, peak.force)
}

pub spec fn never_exceeds(beam: Beam, loads: [Load], forces: Forces, limit: Fraction) -> Bool {
  every place: Fraction {
    every cut: Cut { shears_within(beam, loads, forces, place, cut, limit) }
  }
}

spec fn shears_within(
  beam: Beam,
  loads: [Load],
  forces: Forces,
  place: Fraction,
  cut: Cut,
  limit: Fraction,
) -> Bool {
  (top, bottom) = (place.numerator.value(), place.denominator.value())
  shear = scaled_shear(beam, loads, forces, top, bottom, cut)
  not is_on_beam(beam, top, bottom, cut) or is_within(shear, scale_of(beam, forces) * bottom, limit)
}

// The supports are the beam's own, and the loads are on it.
pub spec fn is_loaded(beam: Beam, loads: [Load], forces: Forces) -> Bool {
  forces.denominator.value() > 0
    and statics.is_on_supports(beam, forces.reactions)
    and every load in loads { load.at <= beam.length }
}

// Returns the greatest shear anywhere along the beam, and the leftmost if several places tie.
pub fn peak(beam: Beam, loads: [Load], forces: Forces) -> Peak {
  claim if is_loaded(beam, loads, forces) { is_peak(beam, loads, forces, result) }

  places = statics.corners(beam, loads)
  var greatest = Peak { at: 0, force: jump_at(beam, loads, forces, 0).furthest() }
  for i, at in places {
    invariant greatest.force.denominator.value() == scale_of(beam, forces)
    invariant if is_loaded(beam, loads, forces) {
      has_shear(beam, loads, forces, greatest.at, greatest.force.numerator.value())
        and every j in 0..i {
          is_capped_at(beam, loads, forces, places[j], greatest.force.numerator.value().abs())
        }
    }

    force = jump_at(beam, loads, forces, at).furthest()
    prove if at <= beam.length {
      is_capped_at(beam, loads, forces, at, force.numerator.value().abs())
    }

    prove fraction.is_smaller(greatest.force, force)
      == (greatest.force.numerator.value().abs() < force.numerator.value().abs())
    if force.exceeds_in_size(greatest.force) { greatest = Peak { at, force } }
  }

  prove if is_loaded(beam, loads, forces) {
    never_exceeds(beam, loads, forces, greatest.force)
  } by {
    corners_are_enough(beam, loads, forces, places, greatest.force)
  }

  greatest
}

// Returns the shear that's furthest from zero.
fn Jump.furthest(self) -> Fraction {
  claim identical(result, @least) or identical(result, @greatest)
  claim if @least.denominator.value() == @greatest.denominator.value() {
    result.numerator.value().abs()
      == max(@least.numerator.value().abs(), @greatest.numerator.value().abs())
  }

  if @least.exceeds_in_size(@greatest) { @least } else { @greatest }
}
