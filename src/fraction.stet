// Exact fractions. With floats, a tie or a support that only just touches would be decided by
// rounding.
import big { Integer }

// Arithmetic gives lowest terms, but a Fraction needn't be in them. So use `compare`, and not `==`.
pub data Fraction { numerator: Integer, denominator: Integer } where denominator.sign() > 0

pub fn Fraction.whole(take numerator: Integer) -> Fraction {
  Fraction { numerator, denominator: Integer.from_int(1) }
}

pub fn Fraction.from_int(number: Int) -> Fraction { Fraction.whole(Integer.from_int(number)) }

pub fn Fraction.sign(self) -> Int { @numerator.sign() }

pub fn Fraction.abs(self) -> Fraction {
  Fraction { numerator: @numerator.abs(), denominator: @denominator }
}

// Returns -1, 0 or 1 as this is less than, equal to or greater than `other`.
pub fn Fraction.compare(self, other: Fraction) -> Int {
  @numerator.mul(other.denominator).compare(other.numerator.mul(@denominator))
}

// This ignores both signs.
pub fn Fraction.exceeds_in_size(self, other: Fraction) -> Bool {
  claim result == is_smaller(other, self)

  @numerator.abs().mul(other.denominator).compare(other.numerator.abs().mul(@denominator)) > 0
}

// This says that |a| < |b|.
pub spec fn is_smaller(a: Fraction, b: Fraction) -> Bool {
  a.numerator.magnitude.value() * b.denominator.value()
    < b.numerator.magnitude.value() * a.denominator.value()
}

// This says that `top / bottom` is `value`.
pub spec fn is_ratio(top: Int, bottom: Int, value: Fraction) -> Bool {
  top * value.denominator.value() == value.numerator.value() * bottom
}

// This says that |`top / bottom`| <= |`limit`|.
pub spec fn is_within(top: Int, bottom: Int, limit: Fraction) -> Bool {
  top.abs() * limit.denominator.value() <= limit.numerator.value().abs() * bottom
}

pub proof fn within_larger(top: Int, bottom: Int, limit: Fraction, larger: Fraction) {
  require bottom > 0, is_within(top, bottom, limit), not is_smaller(larger, limit)
  claim is_within(top, bottom, larger)
}

pub proof fn sizes_chain(small: Fraction, medium: Fraction, large: Fraction) {
  require not is_smaller(medium, small), not is_smaller(large, medium)
  claim not is_smaller(large, small)
}

pub fn Fraction.sub(self, other: Fraction) -> Fraction {
  numerator = @numerator.mul(other.denominator).sub(other.numerator.mul(@denominator))
  lowest_terms(numerator, @denominator.mul(other.denominator))
}

pub fn Fraction.mul(self, other: Fraction) -> Fraction {
  lowest_terms(@numerator.mul(other.numerator), @denominator.mul(other.denominator))
}

pub fn Fraction.div(self, divisor: Fraction) -> Fraction {
  require divisor.sign() > 0

  lowest_terms(@numerator.mul(divisor.denominator), @denominator.mul(divisor.numerator))
}

pub fn Fraction.to_float(self) -> F64 {
  @numerator.divide_to_float(@denominator) else panic("a beam's numbers fit in a float")
}

// Returns the fraction's numerator when it's written over a multiple of its denominator.
pub fn Fraction.over(self, denominator: Integer) -> Integer {
  @numerator.mul(divide_exactly(denominator, @denominator))
}

pub fn common_denominator(fractions: [Fraction]) -> Integer {
  var common = Integer.from_int(1)
  for each in fractions {
    common = common.mul(divide_exactly(each.denominator, gcd(common, each.denominator)))
  }

  common
}

fn lowest_terms(numerator: Integer, denominator: Integer) -> Fraction {
  factor = gcd(numerator, denominator)
  Fraction {
    numerator: divide_exactly(numerator, factor),
    denominator: divide_exactly(denominator, factor),
  }
}

fn gcd(a: Integer, b: Integer) -> Integer { a.magnitude.gcd(b.magnitude).to_integer() }

fn divide_exactly(multiple: Integer, factor: Integer) -> Integer {
  division = multiple.div_rem_floor(factor) else panic("a factor isn't zero")
  if not division.remainder.is_zero() { panic("a factor leaves no remainder") }
  division.quotient
}
