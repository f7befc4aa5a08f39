// Why the furthest of the frames' values is the worst of all their cuts.
part of table_rows

spec fn is_furthest(values: [Fraction], count: Int, sign: Int, worst: Worst?) -> Bool {
  0 <= count <= values.size
    and (every i in 0..count {
      allows(worst, i, sign * values[i].numerator.value(), values[i].denominator.value())
    })
    and if worst is some(named) {
      0 <= named.index < count
        and named.size.numerator.value() > 0
        and named.size.numerator.value() == sign * values[named.index].numerator.value()
        and named.size.denominator.value() == values[named.index].denominator.value()
    }
}

proof fn new_furthest(values: [Fraction], sign: Int, before: Worst?, after: Worst) {
  require sign == 1 or sign == -1, 0 <= after.index < values.size
  require is_furthest(values, after.index, sign, before)
  require after.size.numerator.value() > 0
  require after.size.numerator.value() == sign * values[after.index].numerator.value()
  require after.size.denominator.value() == values[after.index].denominator.value()
  require if before is some(named) { fraction.is_smaller(named.size, after.size) }
  claim is_furthest(values, after.index + 1, sign, after)

  prove every i in 0..after.index {
    allows(after, i, sign * values[i].numerator.value(), values[i].denominator.value())
  } by {
    larger_allows(
      before,
      after,
      i,
      sign * values[i].numerator.value(),
      values[i].denominator.value(),
    )
  }
}

proof fn larger_allows(before: Worst?, after: Worst, index: Int, top: Int, bottom: Int) {
  require bottom > 0, after.size.numerator.value() > 0, allows(before, index, top, bottom)
  require if before is some(named) {
    named.size.numerator.value() > 0 and fraction.is_smaller(named.size, after.size)
  }

  claim allows(after, index, top, bottom)
}

// `value` is the furthest that any of the frame's cuts goes in the direction of `sign`.
spec fn is_extreme(
  beam: Beam,
  frame: Frame,
  at: Int,
  effect: Effect,
  sign: Int,
  value: Fraction,
) -> Bool {
  (every cut: Cut {
    (top, bottom) = amount(beam, frame, at, effect, cut)
    if shear.is_on_beam(beam, at, 1, cut) {
      bottom == value.denominator.value() and sign * top <= sign * value.numerator.value()
    }
  })
    and any cut: Cut {
      shear.is_on_beam(beam, at, 1, cut)
        and amount(beam, frame, at, effect, cut).0 == value.numerator.value()
    }
}

proof fn furthest_is_worst(
  beam: Beam,
  frames: [Frame],
  at: Int,
  effect: Effect,
  sign: Int,
  values: [Fraction],
  worst: Worst?,
) {
  require sign == 1 or sign == -1,
    values.size == frames.size,
    is_furthest(values, values.size, sign, worst)
  require every i, frame in frames { is_extreme(beam, frame, at, effect, sign, values[i]) }
  claim is_worst(beam, frames, at, effect, sign, worst)
}

// The bending and a support's force are the same at every cut, and every place has one that counts.
proof fn one_value_is_worst(
  beam: Beam,
  frames: [Frame],
  at: Int,
  effect: Effect,
  values: [Fraction],
  worsts: Worsts,
) {
  require 0 <= at <= beam.length, effect is not :shear, values.size == frames.size
  require is_furthest(values, values.size, 1, worsts.positive),
    is_furthest(values, values.size, -1, worsts.negative)
  require every i, frame in frames {
    amount(beam, frame, at, effect, Cut { is_past_support: at == 0, is_past_walkers: false })
      == (values[i].numerator.value(), values[i].denominator.value())
  }

  claim are_worsts(beam, frames, at, effect, worsts)
}
