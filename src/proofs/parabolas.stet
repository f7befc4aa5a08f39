// Facts about a parabola that opens downward, in whole numbers.

// At a fraction t of the way along, its height is `start` + `rise` × t - `bow` × t².
pub spec data Parabola { start: Int, rise: Int, bow: Int }

// This is the height at t = `along / whole`, times `whole` squared.
pub spec fn Parabola.height(self, along: Int, whole: Int) -> Int {
  @start * whole * whole + @rise * along * whole - @bow * along * along
}

pub spec fn Parabola.end(self) -> Int { @start + @rise - @bow }

// This is the height of its top, times 4 × `bow`.
pub spec fn Parabola.crest(self) -> Int { 4 * @bow * @start + @rise * @rise }

pub spec fn Parabola.crests_inside(self) -> Bool { 0 < @rise < 2 * @bow }

pub proof fn height_of_crest(curve: Parabola, height: Int, width: Int, along: Int, bottom: Int) {
  require width > 0, bottom == 2 * curve.bow, along == curve.rise * width
  require width * width * height == curve.height(along, width * bottom)
  claim height == curve.bow * curve.crest()

  scaling_keeps_order(height, curve.bow * curve.crest(), width * width)
}

// If its ends and any crest between them are within `size / divisor` of zero, so is all between.
pub proof fn stays_within(curve: Parabola, along: Int, whole: Int, size: Int, divisor: Int) {
  require curve.bow >= 0, 0 <= along <= whole, divisor > 0
  require curve.start.abs() * divisor <= size, curve.end().abs() * divisor <= size
  require if curve.crests_inside() { curve.crest().abs() * divisor <= 4 * curve.bow * size }
  claim curve.height(along, whole).abs() * divisor <= size * whole * whole

  height = curve.height(along, whole)
  bounds(curve, along, whole)
  bound_carries_over(-height, -min(curve.start, curve.end()), whole * whole, size, divisor)

  // It's highest at its crest if that's inside, and otherwise at an end.
  if curve.crests_inside() {
    factor = 4 * curve.bow
    bound_carries_over(factor * height, curve.crest(), whole * whole, factor * size, divisor)
  } else {
    bound_carries_over(height, max(curve.start, curve.end()), whole * whole, size, divisor)
  }
}

proof fn bounds(curve: Parabola, along: Int, whole: Int) {
  require curve.bow >= 0, 0 <= along <= whole
  claim curve.height(along, whole) >= min(curve.start, curve.end()) * (whole * whole)
  claim 4 * curve.bow * curve.height(along, whole) <= curve.crest() * (whole * whole)
  claim if not curve.crests_inside() {
    curve.height(along, whole) <= max(curve.start, curve.end()) * (whole * whole)
  }

  // It's above its chord by the first product, and below its crest by the second.
  mul_nonnegative(curve.bow, along * (whole - along))
  off_crest = curve.rise * whole - 2 * curve.bow * along
  mul_nonnegative(off_crest.abs(), off_crest.abs())
}

proof fn bound_carries_over(value: Int, bound: Int, square: Int, size: Int, divisor: Int) {
  require square >= 0, divisor > 0, value <= bound * square, bound.abs() * divisor <= size
  claim value * divisor <= size * square
}

pub proof fn width_cancels(
  moment: Int,
  height: Int,
  width: Int,
  bottom: Int,
  size: Int,
  divisor: Int,
) {
  require width > 0, width * width * moment == height
  require height.abs() * divisor <= size * (width * bottom) * (width * bottom)
  claim moment.abs() * divisor <= size * bottom * bottom
}
