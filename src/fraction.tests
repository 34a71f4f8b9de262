type Small = Int where 0 <= it <= 1_000
type Divisor = Int where 1 <= it <= 1_000

fn nat(number: Size) -> Nat { Nat.from_u64(u64(number)) }

test "rounding agrees with an Int's" (a: Small, b: Divisor) {
  expect Fraction.of(a, b).round_up() == nat(a.ceil_div(b))
  expect Fraction.of(a, b).round() == nat((2 * a + b) / (2 * b))
}

test "multiplying and dividing lose nothing" (a: Small, b: Divisor, c: Divisor, d: Divisor) {
  factor = Fraction.of(c, d)
  back = Fraction.of(a, b).times(factor).over(factor)
  expect back.numerator.mul(nat(b)) == back.denominator.mul(nat(a))
}

test "sixths and quarters are written in twelfths" {
  common = Fraction.of(3, 4).common_denominator(nat(6))
  expect common == nat(12)
  expect Fraction.of(3, 4).numerator_over(common) == nat(9)
}

test "a fraction of any length reads back from its text" {
  long = Fraction(nat(7).pow(each(0, 1, 9_000)), nat(3).pow(each(0, 20_000)))
  expect Fraction.read(long.text()) == long
}

expect Fraction.of(12, 18).in_lowest_terms() == Fraction.of(2, 3)
expect Fraction.of(0, 18).in_lowest_terms() == Fraction.of(0)
