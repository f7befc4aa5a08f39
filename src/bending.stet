// The bending moment along a balanced beam. Sagging is positive, and hogging is negative.
import big { Integer }
import ./fraction { Fraction, is_ratio, is_within, sizes_chain, within_larger }
import ./proofs/parabolas { Parabola }
import ./scene { Beam, Millimetres }
import ./statics { Forces, Load }

part proofs/bending

// The greatest bending in a frame. `at` is in millimetres, and `moment` in µN·mm.
pub data Peak { at: Fraction, moment: Fraction }

pub fn newton_metres(moment: Fraction) -> F64 { moment.to_float() / 1e9 }

// This is the bending at `top / bottom` millimetres, times `scale_of` and `bottom` squared. It's
// the moment about that place of all that's to its left: supports, walkers and the beam's own
// weight.
pub spec fn scaled_moment(beam: Beam, loads: [Load], forces: Forces, top: Int, bottom: Int) -> Int {
  2 * beam.length * bottom * point_moment(loads, forces, top, bottom)
    - forces.denominator.value() * beam.weight * top * top
}

spec fn point_moment(loads: [Load], forces: Forces, top: Int, bottom: Int) -> Int {
  forces.reactions.sum(each => each.force.value() * lever(each.support.at, top, bottom))
    - forces.denominator.value() * loads.sum(load => load.weight * lever(load.at, top, bottom))
}

pub spec fn lever(force_at: Int, top: Int, bottom: Int) -> Int { max(top - force_at * bottom, 0) }

pub spec fn scale_of(beam: Beam, forces: Forces) -> Int {
  2 * beam.length * forces.denominator.value()
}

// This checks the formula against equilibrium: nothing holds the ends, so they can't be bent.
pub proof fn ends_are_not_bent(beam: Beam, loads: [Load], forces: Forces) {
  require statics.is_balanced(beam, loads, forces), every load in loads { load.at <= beam.length }
  claim scaled_moment(beam, loads, forces, 0, 1) == 0
  claim scaled_moment(beam, loads, forces, beam.length, 1) == 0

  levers_to_the_end(
    forces.reactions,
    each => each.force.value(),
    each => each.support.at,
    beam.length,
  )
  levers_to_the_end(loads, load => load.weight, load => load.at, beam.length)
}

// The peak's moment is the bending at its place, and no place on the beam bends more. That covers
// every fraction of a millimetre.
pub spec fn is_peak(beam: Beam, loads: [Load], forces: Forces, peak: Peak) -> Bool {
  is_reached(beam, loads, forces, peak)
    and never_exceeds(beam, loads, forces, beam.length, peak.moment)
}

spec fn is_reached(beam: Beam, loads: [Load], forces: Forces, peak: Peak) -> Bool {
  (top, bottom) = (peak.at.numerator.value(), peak.at.denominator.value())
  moment = scaled_moment(beam, loads, forces, top, bottom)
  is_up_to(peak.at, beam.length)
    and is_ratio(moment, scale_of(beam, forces) * bottom * bottom, peak.moment)
}

// From the left end to `until`, the bending is nowhere greater in size than `limit`.
pub spec fn never_exceeds(
  beam: Beam,
  loads: [Load],
  forces: Forces,
  until: Int,
  limit: Fraction,
) -> Bool {
  every place: Fraction {
    if is_up_to(place, until) { bends_within(beam, loads, forces, place, limit) }
  }
}

spec fn is_up_to(place: Fraction, until: Int) -> Bool {
  0 <= place.numerator.value() <= until * place.denominator.value()
}

spec fn bends_within(
  beam: Beam,
  loads: [Load],
  forces: Forces,
  place: Fraction,
  limit: Fraction,
) -> Bool {
  (top, bottom) = (place.numerator.value(), place.denominator.value())
  moment = scaled_moment(beam, loads, forces, top, bottom)
  is_within(moment, scale_of(beam, forces) * bottom * bottom, limit)
}

// Returns the moment in µN·mm. Its denominator is the same at every place.
pub fn moment_at(beam: Beam, loads: [Load], forces: Forces, at: Millimetres) -> Fraction {
  claim result.numerator.value() == scaled_moment(beam, loads, forces, at, 1)
  claim result.denominator.value() == scale_of(beam, forces)

  var of_supports = Integer.from_int(0), of_loads = Integer.from_int(0)
  for i, reaction in forces.reactions {
    invariant of_supports.value()
      == forces.reactions[..i].sum(each => each.force.value() * lever(each.support.at, at, 1))

    if reaction.support.at >= at { continue }
    of_supports = of_supports.add(reaction.force.mul_int(at - reaction.support.at))
  }

  for i, load in loads {
    invariant of_loads.value() == loads[..i].sum(each => each.weight * lever(each.at, at, 1))

    if load.at >= at { continue }
    of_loads = of_loads.add(Integer.from_int(load.weight).mul_int(at - load.at))
  }

  doubled_length = Integer.from_int(beam.length).mul_int(2)
  of_points = of_supports.sub(of_loads.mul(forces.denominator))
  of_beam = forces.denominator.mul_int(beam.weight).mul_int(at).mul_int(at)
  Fraction {
    numerator: of_points.mul(doubled_length).sub(of_beam),
    denominator: forces.denominator.mul(doubled_length),
  }
}

// Returns the greatest bending anywhere along the beam, and the leftmost if several places tie.
pub fn peak(beam: Beam, loads: [Load], forces: Forces) -> Peak {
  proved require statics.is_balanced(beam, loads, forces)
  proved require every load in loads { load.at <= beam.length }
  claim is_peak(beam, loads, forces, result)

  corners = statics.corners(beam, loads)
  own_weight = forces.denominator.mul_int(beam.weight)
  var from = 0, from_moment = moment_at(beam, loads, forces, 0)
  var greatest = Peak { at: Fraction.from_int(0), moment: from_moment }
  proof left_end_is_free(beam, loads, forces, greatest.moment)
  for i in 1..corners.size {
    invariant from == corners[i - 1]
    invariant is_moment_at(beam, loads, forces, from, from_moment)
    invariant is_reached(beam, loads, forces, greatest)
    invariant never_exceeds(beam, loads, forces, from, greatest.moment)

    to = corners[i]
    to_moment = moment_at(beam, loads, forces, to)
    between = crest(from, from_moment, to, to_moment, own_weight)
    spec piece = Piece { from, from_moment, to, to_moment, own_weight: own_weight.value() }
    prove piece.is_of(beam, loads, forces) by { no_force_between(beam, loads, forces, corners, i) }
    spec before = greatest.moment
    if between is some(top) {
      proof crest_is_reached(beam, loads, forces, piece, top)
      greatest.raise_to(top)
    }

    spec middle = greatest.moment
    greatest.raise_to(Peak { at: Fraction.from_int(to), moment: to_moment })
    prove never_exceeds(beam, loads, forces, to, greatest.moment) by {
      sizes_chain(before, middle, greatest.moment)
      sizes_chain(from_moment, before, greatest.moment)
      if between is some(top) { sizes_chain(top.moment, middle, greatest.moment) }
      limit_grows(beam, loads, forces, from, before, greatest.moment)
      limit_extends(beam, loads, forces, piece, between, greatest.moment)
    }

    from = to
    from_moment = to_moment
  }

  greatest
}

fn Peak.raise_to(edit self, other: Peak) {
  claim identical(self, old self) or identical(self, other)
  claim not fraction.is_smaller(@moment, old @moment)
  claim not fraction.is_smaller(@moment, other.moment)

  if other.moment.exceeds_in_size(@moment) { self = other }
}

// Between point forces, the beam's own weight makes the moment's numerator a parabola whose x² term
// is -`own_weight`. This returns its top, if that's strictly between `from` and `to`.
fn crest(
  from: Int,
  from_moment: Fraction,
  to: Int,
  to_moment: Fraction,
  own_weight: Integer,
) -> Peak? {
  claim Piece { from, from_moment, to, to_moment, own_weight: own_weight.value() }.has_crest(result)

  // At a fraction t of the way, the numerator has grown by `rise` × t - `bow` × t².
  bow = own_weight.mul_int(to - from).mul_int(to - from)
  rise = to_moment.numerator.sub(from_moment.numerator).add(bow)
  if rise.sign() <= 0 or rise.compare(bow.mul_int(2)) >= 0 { return none }

  // The top is at t = `rise` / (2 × `bow`).
  Peak {
    at: Fraction {
      numerator: bow.mul_int(2).mul_int(from).add(rise.mul_int(to - from)),
      denominator: bow.mul_int(2),
    },
    moment: Fraction {
      numerator: from_moment.numerator.mul(bow).mul_int(4).add(rise.mul(rise)),
      denominator: from_moment.denominator.mul(bow).mul_int(4),
    },
  }
}
