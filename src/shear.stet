// The shear along a balanced beam, which is the net upward force on all that's to the left of a
// cut.
import big { Integer }
import ./fraction { Fraction }
import ./scene { Beam, Millimetres }
import ./statics { Forces, Load }

pub fn newtons(force: Fraction) -> F64 { force.to_float() / 1e6 }

// A place can be cut on either side of its support, and on either side of the walkers who stand
// exactly there.
pub data Cut { is_past_support: Bool, is_past_walkers: Bool }

// This is the shear at `top / bottom` millimetres, times `scale_of` and `bottom`.
pub spec fn scaled_shear(
  beam: Beam,
  loads: [Load],
  forces: Forces,
  top: Int,
  bottom: Int,
  cut: Cut,
) -> Int {
  beam.length * bottom * point_shear(loads, forces, top, bottom, cut)
    - forces.denominator.value() * beam.weight * top
}

spec fn point_shear(loads: [Load], forces: Forces, top: Int, bottom: Int, cut: Cut) -> Int {
  forces.reactions.sum(each => {
    if is_left(each.support.at, top, bottom, cut.is_past_support) { each.force.value() } else { 0 }
  })
    - forces.denominator.value() * loads.sum(load => {
      if is_left(load.at, top, bottom, cut.is_past_walkers) { load.weight } else { 0 }
    })
}

spec fn is_left(force_at: Int, top: Int, bottom: Int, is_past: Bool) -> Bool {
  force_at * bottom < top or (is_past and force_at * bottom == top)
}

pub spec fn scale_of(beam: Beam, forces: Forces) -> Int { beam.length * forces.denominator.value() }

// At an end, only the side of the support that's on the beam counts.
pub spec fn is_on_beam(beam: Beam, top: Int, bottom: Int, cut: Cut) -> Bool {
  0 <= top <= beam.length * bottom
    and (top > 0 or cut.is_past_support)
    and (top < beam.length * bottom or not cut.is_past_support)
}

// The shears at one place, in micronewtons. `before` is short of every force there, and `after` is
// past them all. `least` and `greatest` are those of the cuts that count.
pub data Jump { before: Fraction, after: Fraction, least: Fraction, greatest: Fraction }

pub fn jump_at(beam: Beam, loads: [Load], forces: Forces, at: Millimetres) -> Jump {
  var lifting = Integer.from_int(0), support = Integer.from_int(0)
  for reaction in forces.reactions {
    if reaction.support.at < at { lifting = lifting.add(reaction.force) }
    if reaction.support.at == at { support = support.add(reaction.force) }
  }

  var passed = Integer.from_int(0), standing = Integer.from_int(0)
  for load in loads {
    if load.at < at { passed = passed.add_int(load.weight) }
    if load.at == at { standing = standing.add_int(load.weight) }
  }

  denominator = forces.denominator.mul_int(beam.length)
  of_beam = forces.denominator.mul_int(beam.weight).mul_int(at)
  before = lifting.mul_int(beam.length).sub(passed.mul(denominator)).sub(of_beam)
  past_support = before.add(support.mul_int(beam.length))
  of_walkers = standing.mul(denominator)

  // Walkers only push down, so the shear is greatest short of them and least past them.
  left = if at == 0 { past_support } else { before }
  right = if at == beam.length { before } else { past_support }
  (low, high) = if left.compare(right) <= 0 { (left, right) } else { (right, left) }
  Jump {
    before: Fraction { numerator: before, denominator },
    after: Fraction { numerator: past_support.sub(of_walkers), denominator },
    least: Fraction { numerator: low.sub(of_walkers), denominator },
    greatest: Fraction { numerator: high, denominator },
  }
}

// Returns the ends and the places of the point forces, in order. The shear is straight between
// them.
pub fn corners(beam: Beam, loads: [Load]) -> List<Millimetres> {
  var places: List<Millimetres> = [0, beam.length]
  places.append(beam.supports.map(support => support.at))
  places.append(loads.map(load => load.at))
  places.sort()
  places.dedup()
  places
}

// The greatest size of shear in a frame. `force` is in micronewtons, and has its sign.
pub data Peak { at: Millimetres, force: Fraction }

// Returns the greatest shear anywhere along the beam, and the leftmost if several places tie.
pub fn peak(beam: Beam, loads: [Load], forces: Forces) -> Peak {
  var greatest = Peak { at: 0, force: jump_at(beam, loads, forces, 0).furthest() }
  for at in corners(beam, loads) {
    force = jump_at(beam, loads, forces, at).furthest()
    if force.exceeds_in_size(greatest.force) { greatest = Peak { at, force } }
  }

  greatest
}

// Returns the shear that's furthest from zero.
fn Jump.furthest(self) -> Fraction {
  if @least.exceeds_in_size(@greatest) { @least } else { @greatest }
}
