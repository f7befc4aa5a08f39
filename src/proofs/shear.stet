// Why `peak` finds the greatest shear: between two neighbouring corners it only falls, so it's
// greatest at one and least at the other. And why the area under it is the change in bending.
part of shear

spec fn is_capped_at(beam: Beam, loads: [Load], forces: Forces, at: Int, size: Int) -> Bool {
  every cut: Cut {
    if is_on_beam(beam, at, 1, cut) { scaled_shear(beam, loads, forces, at, 1, cut).abs() <= size }
  }
}

proof fn corners_are_enough(
  beam: Beam,
  loads: [Load],
  forces: Forces,
  places: [Millimetres],
  limit: Fraction,
) {
  require is_loaded(beam, loads, forces), statics.are_corners(beam, loads, places)
  require limit.denominator.value() == scale_of(beam, forces)
  require every at in places {
    is_capped_at(beam, loads, forces, at, limit.numerator.value().abs())
  }

  claim never_exceeds(beam, loads, forces, limit)

  prove every place: Fraction {
    every cut: Cut { shears_within(beam, loads, forces, place, cut, limit) }
  } by {
    (top, bottom) = (place.numerator.value(), place.denominator.value())
    if is_on_beam(beam, top, bottom, cut) {
      cut_is_capped(beam, loads, forces, places, limit.numerator.value().abs(), top, bottom, cut)
    }
  }
}

proof fn cut_is_capped(
  beam: Beam,
  loads: [Load],
  forces: Forces,
  places: [Millimetres],
  size: Int,
  top: Int,
  bottom: Int,
  cut: Cut,
) {
  require is_loaded(beam, loads, forces), statics.are_corners(beam, loads, places)
  require every at in places { is_capped_at(beam, loads, forces, at, size) }
  require bottom > 0, is_on_beam(beam, top, bottom, cut)
  claim scaled_shear(beam, loads, forces, top, bottom, cut).abs() <= size * bottom

  if places.find_where(at => at * bottom >= top) is some(next) {
    if places[next] * bottom == top {
      capped_at_corner(beam, loads, forces, size, places[next], bottom, cut)
    } else {
      capped_between(beam, loads, forces, size, places[next - 1], places[next], top, bottom, cut)
    }
  }
}

proof fn capped_at_corner(
  beam: Beam,
  loads: [Load],
  forces: Forces,
  size: Int,
  at: Int,
  bottom: Int,
  cut: Cut,
) {
  require bottom > 0,
    is_on_beam(beam, at * bottom, bottom, cut),
    is_capped_at(beam, loads, forces, at, size)
  claim scaled_shear(beam, loads, forces, at * bottom, bottom, cut).abs() <= size * bottom

  prove lift_left_of(forces.reactions, at * bottom, bottom, cut.is_past_support)
    == lift_left_of(forces.reactions, at, 1, cut.is_past_support)
  prove weight_left_of(loads, at * bottom, bottom, cut.is_past_walkers)
    == weight_left_of(loads, at, 1, cut.is_past_walkers)
}

proof fn capped_between(
  beam: Beam,
  loads: [Load],
  forces: Forces,
  size: Int,
  from: Int,
  to: Int,
  top: Int,
  bottom: Int,
  cut: Cut,
) {
  require bottom > 0, from * bottom < top < to * bottom, 0 <= from < to <= beam.length
  require forces.denominator.value() > 0
  require every each in forces.reactions { each.support.at <= from or each.support.at >= to }
  require every load in loads { load.at <= from or load.at >= to }
  require is_capped_at(beam, loads, forces, from, size), is_capped_at(beam, loads, forces, to, size)
  claim scaled_shear(beam, loads, forces, top, bottom, cut).abs() <= size * bottom

  lift = lift_left_of(forces.reactions, top, bottom, cut.is_past_support)
  weight = weight_left_of(loads, top, bottom, cut.is_past_walkers)
  prove lift == lift_left_of(forces.reactions, from, 1, true)
  prove lift == lift_left_of(forces.reactions, to, 1, false)
  prove weight == weight_left_of(loads, from, 1, true)
  prove weight == weight_left_of(loads, to, 1, false)
  prove shear_after(beam, loads, forces, from, 1) <= size
  prove shear_before(beam, loads, forces, to, 1) >= -size
  denominator = forces.denominator.value()
  line_is_capped(
    beam.length * (lift - denominator * weight),
    denominator * beam.weight,
    size,
    from,
    to,
    top,
    bottom,
  )
}

proof fn line_is_capped(
  start: Int,
  fall: Int,
  size: Int,
  from: Int,
  to: Int,
  top: Int,
  bottom: Int,
) {
  require fall >= 0, bottom > 0, from * bottom < top < to * bottom
  require start - fall * from <= size, start - fall * to >= -size
  claim (start * bottom - fall * top).abs() <= size * bottom
}

pub proof fn limit_grows(
  beam: Beam,
  loads: [Load],
  forces: Forces,
  limit: Fraction,
  larger: Fraction,
) {
  require forces.denominator.value() > 0, never_exceeds(beam, loads, forces, limit)
  require not fraction.is_smaller(larger, limit)
  claim never_exceeds(beam, loads, forces, larger)

  prove every place: Fraction {
    every cut: Cut { shears_within(beam, loads, forces, place, cut, larger) }
  } by {
    (top, bottom) = (place.numerator.value(), place.denominator.value())
    if is_on_beam(beam, top, bottom, cut) {
      shear = scaled_shear(beam, loads, forces, top, bottom, cut)
      fraction.within_larger(shear, scale_of(beam, forces) * bottom, limit, larger)
    }
  }
}

proof fn area_of_strip(beam: Beam, loads: [Load], forces: Forces, left: Int, bottom: Int) {
  claim bending.scaled_moment(beam, loads, forces, left + 1, bottom)
      - bending.scaled_moment(beam, loads, forces, left, bottom)
    == shear_after(beam, loads, forces, left, bottom)
      + shear_before(beam, loads, forces, left + 1, bottom)

  levers_grow(forces.reactions, each => each.force.value(), each => each.support.at, left, bottom)
  levers_grow(loads, load => load.weight, load => load.at, left, bottom)
  prove lift_left_of(forces.reactions, left, bottom, true)
    == lift_left_of(forces.reactions, left + 1, bottom, false)
  prove weight_left_of(loads, left, bottom, true) == weight_left_of(loads, left + 1, bottom, false)
}

// Across a strip, each force that's to its left gains the strip's width as a lever.
proof fn levers_grow<T: Exact>(
  items: [T],
  force: fn(T) -> Int,
  place: fn(T) -> Int,
  left: Int,
  bottom: Int,
) {
  claim items.sum(each => force(each) * bending.lever(place(each), left + 1, bottom))
    == items.sum(each => force(each) * bending.lever(place(each), left, bottom))
      + items.sum(each => if is_left(place(each), left, bottom, true) { force(each) } else { 0 })

  if items.size > 0 {
    levers_grow(items[..items.size - 1], force, place, left, bottom)
  }
}
