// The bending moment along a balanced beam. Sagging is positive, and hogging is negative.
import big { Integer }
import ./fraction { Fraction }
import ./scene { Beam, Millimetres }
import ./statics { Forces, Load }

// The greatest bending in a frame. `at` is in millimetres, and `moment` in µN·mm.
pub data Peak { at: F64, moment: Fraction }

pub fn newton_metres(moment: Fraction) -> F64 { moment.to_float() / 1e9 }

// Returns the moment in µN·mm. Its denominator is the same at every place.
pub fn moment_at(beam: Beam, loads: [Load], forces: Forces, at: Millimetres) -> Fraction {
  var of_supports = Integer.from_int(0), of_loads = Integer.from_int(0)
  for reaction in forces.reactions {
    if reaction.support.at >= at { continue }
    of_supports = of_supports.add(reaction.force.mul_int(at - reaction.support.at))
  }

  for load in loads {
    if load.at >= at { continue }
    of_loads = of_loads.add(Integer.from_int(load.weight).mul_int(at - load.at))
  }

  doubled_length = Integer.from_int(beam.length).mul_int(2)
  of_points = of_supports.sub(of_loads.mul(forces.denominator))
  of_beam = forces.denominator.mul_int(beam.weight).mul_int(at).mul_int(at)
  Fraction {
    numerator: of_points.mul(doubled_length).sub(of_beam),
    denominator: forces.denominator.mul(doubled_length),
  }
}

// Returns the greatest bending anywhere along the beam, and the leftmost if several places tie.
pub fn peak(beam: Beam, loads: [Load], forces: Forces) -> Peak {
  var corners =
    beam.supports.map(support => support.at) + loads.map(load => load.at) + [beam.length]
  corners.sort()
  own_weight = forces.denominator.mul_int(beam.weight)
  var from = 0, from_moment = moment_at(beam, loads, forces, 0)
  var greatest = Peak { at: 0.0, moment: from_moment }
  for to in corners {
    to_moment = moment_at(beam, loads, forces, to)
    if crest(from, from_moment, to, to_moment, own_weight) is some(between) {
      greatest.raise_to(between)
    }

    greatest.raise_to(Peak { at: F64(to), moment: to_moment })
    from = to
    from_moment = to_moment
  }

  greatest
}

fn Peak.raise_to(edit self, other: Peak) {
  if other.moment.exceeds_in_size(@moment) { self = other }
}

// Between point forces, the beam's own weight makes the moment's numerator a parabola whose x² term
// is -`own_weight`. This returns its top, if that's strictly between `from` and `to`.
fn crest(
  from: Int,
  from_moment: Fraction,
  to: Int,
  to_moment: Fraction,
  own_weight: Integer,
) -> Peak? {
  // At a fraction t of the way, the numerator has grown by `rise` × t - `bow` × t².
  bow = own_weight.mul_int(to - from).mul_int(to - from)
  rise = to_moment.numerator.sub(from_moment.numerator).add(bow)
  if rise.sign() <= 0 or rise.compare(bow.mul_int(2)) >= 0 { return none }

  t = Fraction { numerator: rise, denominator: bow.mul_int(2) }
  Peak {
    at: F64(from) + t.to_float() * F64(to - from),
    moment: Fraction {
      numerator: from_moment.numerator.mul(bow).mul_int(4).add(rise.mul(rise)),
      denominator: from_moment.denominator.mul(bow).mul_int(4),
    },
  }
}
