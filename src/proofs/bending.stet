// Why `peak` finds the greatest bending. Between two neighbouring corners the bending is a parabola
// that opens downward, so it's least at one of them, and greatest at one of them or at its crest.
part of bending

spec fn is_moment_at(beam: Beam, loads: [Load], forces: Forces, at: Int, moment: Fraction) -> Bool {
  moment.numerator.value() == scaled_moment(beam, loads, forces, at, 1)
    and moment.denominator.value() == scale_of(beam, forces)
}

// A stretch of the beam, with the bending at its two ends.
spec data Piece { from: Int, from_moment: Fraction, to: Int, to_moment: Fraction, own_weight: Int }

spec fn Piece.width(self) -> Int { @to - @from }
spec fn Piece.start(self) -> Int { @from_moment.numerator.value() }
spec fn Piece.bow(self) -> Int { @own_weight * @width() * @width() }
spec fn Piece.rise(self) -> Int { @to_moment.numerator.value() - @start() + @bow() }

spec fn Piece.curve(self) -> Parabola { Parabola { start: @start(), rise: @rise(), bow: @bow() } }

spec fn Piece.is_of(self, beam: Beam, loads: [Load], forces: Forces) -> Bool {
  0 <= @from <= @to <= beam.length
    and is_clear(loads, forces, @from, @to)
    and forces.denominator.value() > 0
    and @own_weight == forces.denominator.value() * beam.weight
    and is_moment_at(beam, loads, forces, @from, @from_moment)
    and is_moment_at(beam, loads, forces, @to, @to_moment)
}

spec fn is_clear(loads: [Load], forces: Forces, from: Int, to: Int) -> Bool {
  (every each in forces.reactions { each.support.at <= from or each.support.at >= to })
    and every load in loads { load.at <= from or load.at >= to }
}

spec fn Piece.has_crest(self, crest: Peak?) -> Bool {
  top = crest else return not (0 < @rise() < 2 * @bow())
  0 < @rise() < 2 * @bow()
    and top.at.numerator.value() == 2 * @bow() * @from + @rise() * @width()
    and top.at.denominator.value() == 2 * @bow()
    and top.moment.numerator.value() == 4 * @bow() * @start() + @rise() * @rise()
    and top.moment.denominator.value() == 4 * @bow() * @from_moment.denominator.value()
}

// Neither end of the piece, nor its crest, bends more than `limit`.
spec fn Piece.is_capped_by(self, crest: Peak?, limit: Fraction) -> Bool {
  not fraction.is_smaller(limit, @from_moment)
    and not fraction.is_smaller(limit, @to_moment)
    and if crest is some(top) { not fraction.is_smaller(limit, top.moment) }
}

proof fn no_force_between(
  beam: Beam,
  loads: [Load],
  forces: Forces,
  corners: [Millimetres],
  i: Int,
) {
  require statics.are_corners(beam, loads, corners), statics.is_on_supports(beam, forces.reactions)
  require 0 < i < corners.size
  claim is_clear(loads, forces, corners[i - 1], corners[i])
}

proof fn left_end_is_free(beam: Beam, loads: [Load], forces: Forces, limit: Fraction) {
  require forces.denominator.value() > 0
  claim never_exceeds(beam, loads, forces, 0, limit)

  prove every place: Fraction {
    point_moment(loads, forces, 0, place.denominator.value()) == 0
  }
}

pub proof fn limit_grows(
  beam: Beam,
  loads: [Load],
  forces: Forces,
  until: Int,
  limit: Fraction,
  larger: Fraction,
) {
  require forces.denominator.value() > 0, never_exceeds(beam, loads, forces, until, limit)
  require not fraction.is_smaller(larger, limit)
  claim never_exceeds(beam, loads, forces, until, larger)

  prove every place: Fraction {
    if is_up_to(place, until) { bends_within(beam, loads, forces, place, larger) }
  } by {
    (top, bottom) = (place.numerator.value(), place.denominator.value())
    moment = scaled_moment(beam, loads, forces, top, bottom)
    within_larger(moment, scale_of(beam, forces) * bottom * bottom, limit, larger)
  }
}

proof fn limit_extends(
  beam: Beam,
  loads: [Load],
  forces: Forces,
  piece: Piece,
  crest: Peak?,
  limit: Fraction,
) {
  require piece.is_of(beam, loads, forces), piece.has_crest(crest), piece.is_capped_by(crest, limit)
  require never_exceeds(beam, loads, forces, piece.from, limit)
  claim never_exceeds(beam, loads, forces, piece.to, limit)

  prove every place: Fraction {
    if is_up_to(place, piece.to) and not is_up_to(place, piece.from) {
      bends_within(beam, loads, forces, place, limit)
    }
  } by {
    (top, bottom) = (place.numerator.value(), place.denominator.value())
    piece_is_parabola(beam, loads, forces, piece, top, bottom)
    moment = scaled_moment(beam, loads, forces, top, bottom)
    piece_is_within(piece, crest, moment, top - piece.from * bottom, bottom, limit)
  }
}

proof fn crest_is_reached(beam: Beam, loads: [Load], forces: Forces, piece: Piece, crest: Peak) {
  require piece.is_of(beam, loads, forces), piece.has_crest(crest)
  claim is_reached(beam, loads, forces, crest)

  (top, bottom) = (crest.at.numerator.value(), crest.at.denominator.value())
  piece_is_parabola(beam, loads, forces, piece, top, bottom)
  moment = scaled_moment(beam, loads, forces, top, bottom)
  parabolas.height_of_crest(piece.curve(), moment, piece.width(), top - piece.from * bottom, bottom)
  prove is_ratio(moment, scale_of(beam, forces) * bottom * bottom, crest.moment) by {
    crest_ratio(moment, piece.bow(), bottom, scale_of(beam, forces), crest.moment)
  }
}

proof fn crest_ratio(moment: Int, bow: Int, bottom: Int, scale: Int, crest: Fraction) {
  require moment == bow * crest.numerator.value(), bottom == 2 * bow
  require crest.denominator.value() == 4 * bow * scale
  claim is_ratio(moment, scale * bottom * bottom, crest)
}

proof fn piece_is_within(
  piece: Piece,
  crest: Peak?,
  moment: Int,
  along: Int,
  bottom: Int,
  limit: Fraction,
) {
  require piece.has_crest(crest), piece.is_capped_by(crest, limit)
  require piece.from_moment.denominator.value() == piece.to_moment.denominator.value()
  require piece.own_weight >= 0, piece.width() > 0, 0 <= along <= piece.width() * bottom
  require piece.width() * piece.width() * moment
    == piece.curve().height(along, piece.width() * bottom)
  claim is_within(moment, piece.from_moment.denominator.value() * bottom * bottom, limit)

  scale = piece.from_moment.denominator.value()
  (size, divisor) = (limit.numerator.value().abs() * scale, limit.denominator.value())
  if crest is some(top) {
    crest_is_within(top.moment, piece.curve().crest(), piece.bow(), scale, limit)
  }

  parabolas.stays_within(piece.curve(), along, piece.width() * bottom, size, divisor)
  parabolas.width_cancels(
    moment,
    piece.curve().height(along, piece.width() * bottom),
    piece.width(),
    bottom,
    size,
    divisor,
  )
}

proof fn crest_is_within(crest: Fraction, top: Int, bow: Int, scale: Int, limit: Fraction) {
  require not fraction.is_smaller(limit, crest)
  require crest.numerator.value() == top, crest.denominator.value() == 4 * bow * scale
  claim top.abs() * limit.denominator.value() <= 4 * bow * (limit.numerator.value().abs() * scale)
}

proof fn piece_is_parabola(
  beam: Beam,
  loads: [Load],
  forces: Forces,
  piece: Piece,
  top: Int,
  bottom: Int,
) {
  require piece.is_of(beam, loads, forces),
    bottom > 0,
    piece.from * bottom <= top <= piece.to * bottom
  claim piece.width() * piece.width() * scaled_moment(beam, loads, forces, top, bottom)
    == piece.curve().height(top - piece.from * bottom, piece.width() * bottom)

  (from, to) = (piece.from, piece.to)
  levers_are_straight(
    forces.reactions,
    each => each.force.value(),
    each => each.support.at,
    from,
    to,
    top,
    bottom,
  )
  levers_are_straight(loads, load => load.weight, load => load.at, from, to, top, bottom)
  (here, first, last) = (
    point_moment(loads, forces, top, bottom),
    point_moment(loads, forces, from, 1),
    point_moment(loads, forces, to, 1),
  )
  line_less_square(piece, 2 * beam.length, here, first, last, top, bottom)
}

// A straight line from `first` to `last`, less the beam's own weight times x², is the piece's
// curve.
proof fn line_less_square(
  piece: Piece,
  factor: Int,
  here: Int,
  first: Int,
  last: Int,
  top: Int,
  bottom: Int,
) {
  require piece.width() * here
    == (piece.to * bottom - top) * first + (top - piece.from * bottom) * last
  require piece.start() == factor * first - piece.own_weight * piece.from * piece.from
  require piece.to_moment.numerator.value()
    == factor * last - piece.own_weight * piece.to * piece.to
  claim piece.width() * piece.width() * (factor * bottom * here - piece.own_weight * top * top)
    == piece.curve().height(top - piece.from * bottom, piece.width() * bottom)
}

proof fn levers_are_straight<T: Exact>(
  items: [T],
  force: fn(T) -> Int,
  place: fn(T) -> Int,
  from: Int,
  to: Int,
  top: Int,
  bottom: Int,
) {
  require every each in items { place(each) <= from or place(each) >= to }
  require bottom > 0, from * bottom <= top <= to * bottom
  claim (to - from) * items.sum(each => force(each) * lever(place(each), top, bottom))
    == (to * bottom - top) * items.sum(each => force(each) * lever(place(each), from, 1))
      + (top - from * bottom) * items.sum(each => force(each) * lever(place(each), to, 1))

  if items.last() is some(last) {
    levers_are_straight(items[..items.size - 1], force, place, from, to, top, bottom)
    lever_is_straight(force(last), place(last), from, to, top, bottom)
  }
}

proof fn lever_is_straight(force: Int, at: Int, from: Int, to: Int, top: Int, bottom: Int) {
  require at <= from or at >= to, bottom > 0, from * bottom <= top <= to * bottom
  claim (to - from) * (force * lever(at, top, bottom))
    == (to * bottom - top) * (force * lever(at, from, 1))
      + (top - from * bottom) * (force * lever(at, to, 1))
}

proof fn levers_to_the_end<T: Exact>(
  items: [T],
  force: fn(T) -> Int,
  place: fn(T) -> Int,
  end: Int,
) {
  require every each in items { place(each) <= end }
  claim items.sum(each => force(each) * lever(place(each), end, 1))
    == end * items.sum(each => force(each)) - items.sum(each => force(each) * place(each))

  if items.size > 0 {
    levers_to_the_end(items[..items.size - 1], force, place, end)
  }
}
