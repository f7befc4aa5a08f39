fn ratio(numerator: Int, denominator: Int) -> Fraction {
  Fraction { numerator: Integer.from_int(numerator), denominator: Integer.from_int(denominator) }
}

expect ratio(1, 6).sub(ratio(1, 2)) == ratio(-1, 3)
expect ratio(2, 4).sub(ratio(1, 2)) == ratio(0, 1)
expect ratio(-2, 3).mul(ratio(9, 4)) == ratio(-3, 2)
expect ratio(-2, 3).div(ratio(4, 9)) == ratio(-3, 2)
expect ratio(2, 4).compare(ratio(1, 2)) == 0 and ratio(-2, 3).compare(ratio(-1, 2)) == -1
expect ratio(-3, 4).abs().to_float() == 0.75
expect common_denominator([ratio(1, 4), ratio(1, 6)]) == Integer.from_int(12)
expect ratio(-3, 4).over(Integer.from_int(12)) == Integer.from_int(-9)
