// Exact fractions. Scaling and converting never round, so three thirds of a cup are one cup.
import big { Nat }
import system

// It isn't kept in lowest terms, since that costs more than the larger numbers do.
pub type Fraction { pub readonly numerator: Nat, pub readonly denominator: Nat }
  claim @denominator.value() > 0

pub Fraction is Shown {
  fn text(self) -> Text { "{@numerator}/{@denominator}" }
}

// No request has one. It's only read from the database, which has to give back whatever was saved.
pub Fraction is FromText {
  fn read(text: Str) -> Fraction? {
    (top, bottom) = text.cut('/')
    denominator = try Nat.parse_decimal(try bottom, system.no_limit)
    if denominator.is_zero() { return none }
    Fraction { numerator: try Nat.parse_decimal(top, system.no_limit), denominator }
  }
}

// A fraction's value, for claims. Its arithmetic is the schoolbook's, on numbers of any size.
pub spec data Ratio { top: Int, bottom: Int }

pub spec fn Ratio.times(self, other: Ratio) -> Ratio {
  Ratio { top: @top * other.top, bottom: @bottom * other.bottom }
}

pub spec fn Ratio.over(self, other: Ratio) -> Ratio {
  Ratio { top: @top * other.bottom, bottom: @bottom * other.top }
}

pub spec fn Ratio.equals(self, other: Ratio) -> Bool { @top * other.bottom == other.top * @bottom }

pub spec fn Ratio.is_sum_of(self, a: Ratio, b: Ratio) -> Bool {
  @top * a.bottom * b.bottom == (a.top * b.bottom + b.top * a.bottom) * @bottom
}

// It's exactly `count` grains, where `grains` of them make one.
pub spec fn Ratio.is_exactly(self, count: Int, grains: Int) -> Bool {
  @top >= 0 and @bottom > 0 and count * @bottom == @top * grains
}

pub spec fn Ratio.is_whole_in(self, grains: Int) -> Bool {
  @is_exactly(@rounded_down(grains), grains)
}

// How many whole grains it has, and how many it takes to cover it.
pub spec fn Ratio.rounded_down(self, grains: Int) -> Int {
  claim result >= 0

  if @top < 0 or @bottom <= 0 or grains <= 0 { 0 } else { @top * grains / @bottom }
}

pub spec fn Ratio.rounded_up(self, grains: Int) -> Int {
  claim result >= 0

  if @top < 0 or @bottom <= 0 or grains <= 0 { 0 } else { (@top * grains + @bottom - 1) / @bottom }
}

pub proof fn needs_no_rounding(size: Ratio, count: Int, grains: Int) {
  require grains > 0 and size.is_exactly(count, grains)
  claim size.rounded_down(grains) == count and size.rounded_up(grains) == count
}

// Counted in other grains, a size is between its two roundings.
pub proof fn rounding_brackets(size: Ratio, count: Int, grains: Int, other: Int) {
  require grains > 0 and other > 0 and size.is_exactly(count, grains)
  claim size.rounded_down(other) * grains <= count * other <= size.rounded_up(other) * grains
}

pub spec fn Fraction.value(self) -> Ratio {
  Ratio { top: @numerator.value(), bottom: @denominator.value() }
}

pub fn Fraction.new(take numerator: Nat, take denominator: Nat) -> Fraction {
  require not denominator.is_zero()
  claim result.value() == Ratio { top: numerator.value(), bottom: denominator.value() }

  Fraction { numerator, denominator }
}

pub fn Fraction.of(numerator: Size, denominator: Size = 1) -> Fraction {
  require denominator > 0
  claim result.value() == Ratio { top: numerator, bottom: denominator }

  Fraction(Nat.from_u64(u64(numerator)), Nat.from_u64(u64(denominator)))
}

pub fn Fraction.is_zero(self) -> Bool { @numerator.is_zero() }

// A fraction that's saved needs this, or its numbers would grow with every meal.
pub fn Fraction.in_lowest_terms(self) -> Fraction {
  claim result.value().equals(@value())

  common = @numerator.gcd(@denominator)
  (top, bottom) = (divide(@numerator, common), divide(@denominator, common))
  if not (top.remainder.is_zero() and bottom.remainder.is_zero()) { panic("a gcd divides both") }
  Fraction(top.quotient, bottom.quotient)
}

pub fn Fraction.plus(self, other: Fraction) -> Fraction {
  claim result.value().is_sum_of(@value(), other.value())

  common = other.common_denominator(@denominator)
  Fraction(@numerator_over(common).add(other.numerator_over(common)), common)
}

pub fn Fraction.minus(self, other: Fraction) -> Fraction {
  claim @value().is_sum_of(result.value(), other.value())

  common = other.common_denominator(@denominator)
  left = @numerator_over(common).checked_sub(other.numerator_over(common))
    else panic("no more is taken than there is")
  Fraction(left, common)
}

pub fn Fraction.times(self, other: Fraction) -> Fraction {
  claim result.value() == @value().times(other.value())

  Fraction(@numerator.mul(other.numerator), @denominator.mul(other.denominator))
}

pub fn Fraction.over(self, other: Fraction) -> Fraction {
  require not other.numerator.is_zero()
  claim result.value() == @value().over(other.value())

  Fraction(@numerator.mul(other.denominator), @denominator.mul(other.numerator))
}

pub fn Fraction.round_up(self) -> Nat {
  claim result.value() * @denominator.value() >= @numerator.value()
  claim (result.value() - 1) * @denominator.value() < @numerator.value()
  claim result.value() == @value().rounded_up(1)

  division = divide(@numerator, @denominator)
  if division.remainder.is_zero() { return division.quotient }
  division.quotient.add(Nat.from_u64(1))
}

// Rounds to the nearest whole number, and a half goes up.
pub fn Fraction.round(self) -> Nat {
  claim 2 * (result.value() * @denominator.value() - @numerator.value()) <= @denominator.value()
  claim 2 * (@numerator.value() - result.value() * @denominator.value()) < @denominator.value()

  divide(@numerator.add(@denominator.shr(1)), @denominator).quotient
}

// Returns the numerator that this fraction has over `denominator`, which is a multiple of its own.
pub fn Fraction.numerator_over(self, denominator: Nat) -> Nat {
  claim result.value() * @denominator.value() == @numerator.value() * denominator.value()
  claim @value().is_exactly(result.value(), denominator.value())

  division = divide(denominator, @denominator)
  if not division.remainder.is_zero() { panic("that isn't a multiple of the denominator") }
  @numerator.mul(division.quotient)
}

// Returns the least multiple of `denominator` that this fraction can also be written over.
pub fn Fraction.common_denominator(self, denominator: Nat) -> Nat {
  denominator.mul(divide(@denominator, denominator.gcd(@denominator)).quotient)
}

fn divide(number: Nat, divisor: Nat) -> big.NatDivision {
  number.div_rem(divisor) else panic("a denominator isn't zero")
}
