// What equilibrium alone decides: whether the beam tips, and what its outer supports carry once the
// forces at the others are known. All of it is exact.
import big { Integer }
import ./scene { Beam, Micronewtons, Millimetres, Support }

// A walker who is on the beam.
pub data Load { at: Millimetres, weight: Micronewtons }

pub data Reaction { support: Support, force: Integer }

// Returns true if the support would have to pull down, and isn't fastened.
pub fn Reaction.pulls_loose(self) -> Bool { @force.sign() < 0 and not @support.is_fastened }

// The force at each support is `force / denominator` micronewtons, and is upward if it's positive.
pub data Forces { reactions: List<Reaction>, denominator: Integer }

// Returns no force at any support.
pub fn Forces.zero(beam: Beam) -> Forces {
  Forces {
    reactions: beam.supports.map(support => Reaction { support, force: Integer.from_int(0) }),
    denominator: Integer.from_int(1),
  }
}

// These are rounded, so they're for showing and not for deciding.
pub fn Forces.newtons(self) -> List<F64> {
  per_newton = @denominator.mul_int(1_000_000)
  @reactions.map(reaction => {
    reaction.force.divide_to_float(per_newton) else panic("a force fits in a float")
  })
}

// Returns the ends and the places of the point forces, in order. Between two of these, the shear
// is straight and the bending is one parabola.
pub fn corners(beam: Beam, loads: [Load]) -> List<Millimetres> {
  claim if every load in loads { load.at <= beam.length } { are_corners(beam, loads, result) }

  var places: List<Millimetres> = [0, beam.length]
  places.append(beam.supports.map(support => support.at))
  places.append(loads.map(load => load.at))
  places.sort()
  places.dedup()
  places
}

pub spec fn are_corners(beam: Beam, loads: [Load], places: [Millimetres]) -> Bool {
  places.first() == 0
    and places.last() == beam.length
    and (every at in places { at <= beam.length })
    and (every i in 0..places.size {
      every j in i..places.size { places[i] <= places[j] }
    })
    and (every support in beam.supports { places.has(support.at) })
    and every load in loads { places.has(load.at) }
}

pub type Side = left | right

// Returns the place of the support that the beam turns about if that side goes down.
pub fn tipping_point(beam: Beam, side: Side) -> Millimetres {
  match side {
    :left => beam.supports[0].at
    :right => beam.supports[beam.supports.size - 1].at
  }
}

// This is the rule for every frame, which the claims are about.
pub spec fn holds_up(beam: Beam, loads: [Load], forces: Forces) -> Bool {
  is_balanced(beam, loads, forces) and only_fastened_pull(forces)
}

pub spec fn cannot_stand(beam: Beam, loads: [Load]) -> Bool {
  every forces: Forces { not holds_up(beam, loads, forces) }
}

pub spec fn is_balanced(beam: Beam, loads: [Load], forces: Forces) -> Bool {
  denominator = forces.denominator.value()
  denominator > 0
    and is_on_supports(beam, forces.reactions)
    and lift(forces.reactions) == weight_of(beam, loads) * denominator
    and 2 * lift_moment(forces.reactions) == doubled_moment(beam, loads) * denominator
}

pub spec fn only_fastened_pull(forces: Forces) -> Bool {
  every reaction in forces.reactions { reaction.support.is_fastened or reaction.force.value() >= 0 }
}

pub spec fn is_on_supports(beam: Beam, reactions: [Reaction]) -> Bool {
  reactions.size == beam.supports.size
    and every i in 0..reactions.size { reactions[i].support == beam.supports[i] }
}

spec fn weight_of(beam: Beam, loads: [Load]) -> Int { beam.weight + loads.sum(load => load.weight) }

// This is about the left end. It's doubled because the beam's weight acts at half its length.
spec fn doubled_moment(beam: Beam, loads: [Load]) -> Int {
  beam.weight * beam.length + 2 * loads.sum(load => load.weight * load.at)
}

spec fn lift(reactions: [Reaction]) -> Int { reactions.sum(reaction => reaction.force.value()) }

spec fn lift_moment(reactions: [Reaction]) -> Int {
  reactions.sum(reaction => reaction.force.value() * reaction.support.at)
}

pub fn total_weight(beam: Beam, loads: [Load]) -> Integer {
  claim result.value() == weight_of(beam, loads)

  var total = Integer.from_int(beam.weight)
  for load in loads { total = total.add_int(load.weight) }

  total
}

// Returns twice the clockwise moment about `pivot` of the loads and the beam's own weight.
pub fn doubled_moment_about(beam: Beam, loads: [Load], pivot: Millimetres) -> Integer {
  claim result.value() == doubled_moment(beam, loads) - 2 * pivot * weight_of(beam, loads)

  var of_loads = Integer.from_int(0)
  for load in loads {
    of_loads = of_loads.add(Integer.from_int(load.weight).mul_int(load.at))
  }

  of_beam = Integer.from_int(beam.weight).mul_int(beam.length)
  of_beam.add(of_loads.sub(total_weight(beam, loads).mul_int(pivot)).mul_int(2))
}

// A side goes down when the load is centred beyond its outermost support, and no other support is
// fastened. If it's exactly over that support, the beam stands. `weight` and `moment` are those of
// the walkers, about the left end.
pub spec fn goes_down(beam: Beam, side: Side, weight: Int, moment: Int) -> Bool {
  last = beam.supports.size - 1
  doubled = beam.weight * beam.length + 2 * moment
  match side {
    :left => doubled < 2 * beam.supports[0].at * (beam.weight + weight)
      and not beam.supports[1..].any(support => support.is_fastened)
    :right => doubled > 2 * beam.supports[last].at * (beam.weight + weight)
      and not beam.supports[..last].any(support => support.is_fastened)
  }
}

// Returns the side that goes down, if the beam tips.
pub fn tipping(beam: Beam, loads: [Load]) -> Side? {
  // A beam is only said to tip if no forces that its supports can give would hold it.
  claim if result is not none { cannot_stand(beam, loads) }
  claim every side: Side {
    (result == side) == goes_down(
      beam,
      side,
      loads.sum(load => load.weight),
      loads.sum(load => load.weight * load.at),
    )
  }

  last = beam.supports.size - 1
  zero = Integer.from_int(0)
  if doubled_moment_about(beam, loads, beam.supports[0].at).compare(zero) < 0
      and not beam.supports[1..].any(support => support.is_fastened) {
    prove every forces: Forces { not holds_up(beam, loads, forces) } by {
      nothing_holds_left(beam, loads, forces)
    }

    return :left
  }

  if doubled_moment_about(beam, loads, beam.supports[last].at).compare(zero) > 0
      and not beam.supports[..last].any(support => support.is_fastened) {
    prove every forces: Forces { not holds_up(beam, loads, forces) } by {
      nothing_holds_right(beam, loads, forces)
    }

    return :right
  }

  none
}

proof fn nothing_holds_left(beam: Beam, loads: [Load], forces: Forces) {
  require doubled_moment(beam, loads) < 2 * beam.supports[0].at * weight_of(beam, loads)
  require not beam.supports[1..].any(support => support.is_fastened)
  claim not holds_up(beam, loads, forces)

  if holds_up(beam, loads, forces) {
    prove every i in 0..beam.supports.size { beam.supports[0].at <= beam.supports[i].at }

    moments_of_one_sign(forces.reactions, beam.supports[0].at, 1)
  }
}

proof fn nothing_holds_right(beam: Beam, loads: [Load], forces: Forces) {
  require doubled_moment(beam, loads)
    > 2 * beam.supports[beam.supports.size - 1].at * weight_of(beam, loads)
  require not beam.supports[..beam.supports.size - 1].any(support => support.is_fastened)
  claim not holds_up(beam, loads, forces)

  last = beam.supports.size - 1
  if holds_up(beam, loads, forces) {
    prove every i in 0..=last { beam.supports[i].at <= beam.supports[last].at }

    moments_of_one_sign(forces.reactions, beam.supports[last].at, -1)
  }
}

// If each force turns the beam the same way about `pivot`, so do they all together.
proof fn moments_of_one_sign(reactions: [Reaction], pivot: Int, sign: Int) {
  require sign == 1 or sign == -1
  require every each in reactions { sign * each.force.value() * (each.support.at - pivot) >= 0 }
  claim sign * (lift_moment(reactions) - pivot * lift(reactions)) >= 0

  if reactions.size > 0 {
    moments_of_one_sign(reactions[..reactions.size - 1], pivot, sign)
  }
}

// Adds to `known` whatever the supports numbered `left` and `right` have to carry for the beam to
// balance, by taking moments about each of them.
pub fn balance_on(beam: Beam, loads: [Load], known: Forces, left: Int, right: Int) -> Forces {
  require 0 <= left < right < beam.supports.size
  require beam.supports[left].at < beam.supports[right].at
  require known.reactions.size == beam.supports.size and known.denominator.sign() > 0
  claim is_balanced(beam, loads, result)

  // Moments are divided by twice the span, so that becomes a factor of the denominator.
  left_at = beam.supports[left].at
  right_at = beam.supports[right].at
  factor = Integer.from_int(right_at - left_at).mul_int(2)
  var reactions = List<Reaction>(), carried = Integer.from_int(0), turned = Integer.from_int(0)
  for i, support in beam.supports {
    invariant reactions.size == i and every j in 0..i { reactions[j].support == beam.supports[j] }
    invariant lift(reactions) == carried.value() * factor.value()
    invariant lift_moment(reactions) == turned.value() * factor.value()

    force = known.reactions[i].force
    carried = carried.add(force)
    turned = turned.add(force.mul_int(support.at))
    reactions.push(Reaction { support, force: force.mul(factor) })
  }

  // This is what `known` leaves unbalanced, with its moment doubled and about the left end.
  weight = total_weight(beam, loads).mul(known.denominator).sub(carried)
  moment = doubled_moment_about(beam, loads, 0).mul(known.denominator).sub(turned.mul_int(2))
  add_force(edit reactions, left, weight.mul_int(right_at).mul_int(2).sub(moment))
  add_force(edit reactions, right, moment.sub(weight.mul_int(left_at).mul_int(2)))
  Forces { reactions, denominator: known.denominator.mul(factor) }
}

fn add_force(edit reactions: List<Reaction>, index: Int, force: Integer) {
  require 0 <= index < reactions.size
  claim reactions.size == old reactions.size
  claim every i in 0..reactions.size { reactions[i].support == (old reactions)[i].support }
  claim lift(reactions) == lift(old reactions) + force.value()
  claim lift_moment(reactions)
    == lift_moment(old reactions) + force.value() * reactions[index].support.at

  reactions[index].force = reactions[index].force.add(force)
}
