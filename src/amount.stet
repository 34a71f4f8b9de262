// A positive decimal number, as people write it. JSON may send it as a number or a string, and is
// sent a string, so that no client's parser rounds it.
import big { Nat }
import ./fraction { Fraction, Ratio }

// The most digits that are read on each side of the point.
const max_digits = 12

// What's in a pantry, or was taken from it, is shown to this many.
pub const stock_places = 12

pub type Places = Int where 0 <= it <= max_digits

// Its value is `digits` / 10^`places`, and it has no zeros at the end of its places.
pub type Amount { digits: Nat, places: Places } where not digits.is_zero()

pub Amount is Shown {
  fn text(self) -> Text {
    all = @digits.decimal().pad_start(@places + 1, '0')
    if @places == 0 { return all }
    point = all.size - @places
    "{all[..point]}.{all[point..]}"
  }
}

pub Amount is FromText {
  is_number = true
  misfit = "must be a decimal above 0, with at most 12 digits on each side of the point"

  fn read(text: Str) -> Amount? {
    if text.cut('.').0.size > max_digits { return none }
    parse(text)
  }

  // Purchases can add up to more than one of them may be.
  inline fn read_saved(text: Str) -> Amount? { parse(text) }
}

// The most digits that a purchase may have before the point, which is as many as anyone can be told
// to buy. An amount times its unit's size is between 10^-24 and 10^24, so a conversion multiplies
// by less than 10^48, and a portion is under 10^72 base units.
// - A shopping list has 1,200 lines for 1,000 people, which is under 1.2 * 10^78.
// - The best purchase may be a replacement's part. A line is under 10^96 times the portion that's
//   replaced, so 40 lines of 4 parts for 1,000 people are under 1.6 * 10^173.
// Rounding up a whole ingredient adds less than one `each`, which changes neither bound.
const max_bought_digits = 174

// An amount as a purchase may give it.
pub data BoughtAmount { amount: Amount }

pub BoughtAmount is Shown {
  fn text(self) -> Text { @amount.text() }
}

pub BoughtAmount is FromText {
  is_number = true
  misfit = "must be a decimal above 0, with at most 174 digits before the point and 12 after it"

  fn read(text: Str) -> BoughtAmount? {
    if text.cut('.').0.size > max_bought_digits { return none }
    BoughtAmount { amount: try parse(text) }
  }
}

fn parse(text: Str) -> Amount? {
  (whole, after_point) = text.cut('.')
  if whole.is_empty() or after_point == "" { return none }

  var places = after_point else ""
  while places.strip_suffix("0") is some(shorter) { places = shorter }
  digits = try Nat.parse_decimal("{whole}{places}")
  if digits.is_zero() { return none }
  Amount { digits, places: try Places.of(places.size) }
}

pub spec fn Amount.value(self) -> Ratio {
  Ratio { top: @digits.value(), bottom: 10.power(@places) }
}

pub fn Amount.exact(self) -> Fraction {
  claim result.value() == @value()

  Fraction(@digits, Nat.from_u64(u64(10.pow(@places))))
}

pub fn Amount.whole(take number: Nat) -> Amount {
  require not number.is_zero()
  claim result.value() == Ratio { top: number.value(), bottom: 1 }

  Amount { digits: number, places: 0 }
}

// It's within half a step of `exact`, or is one step in place of less. A step is 1 in the last of
// `most` places.
pub spec fn Amount.shows(self, exact: Ratio, most: Places) -> Bool {
  steps = @digits.value() * 10.power(max(most - @places, 0))
  excess = steps * exact.bottom - 10.power(most) * exact.top
  @places <= most and -exact.bottom < 2 * excess and (2 * excess <= exact.bottom or steps == 1)
}

// It's within half a percent of `exact`, if that's at least 0.0000000001.
pub spec fn Amount.is_close_to(self, exact: Ratio) -> Bool {
  (told, wanted) = (@value().top * exact.bottom, exact.top * @value().bottom)
  10_000_000_000 * exact.top < exact.bottom or 199 * wanted <= 200 * told <= 201 * wanted
}

// Returns the nearest amount of `most` places. An amount is never zero, so one that would round to
// that is 1 in the last place.
pub fn Amount.nearest(exact: Fraction, most: Places) -> Amount {
  claim result.shows(exact.value(), most)

  rounded = exact.times(Fraction.of(10.pow(most))).round()
  if rounded.is_zero() { return Amount { digits: Nat.from_u64(1), places: most } }

  var digits = copy rounded, places: Places = most
  while places > 0 {
    invariant places <= most and digits.value() * 10.power(most - places) == rounded.value()

    tenth = digits.div_rem(Nat.from_u64(10)) else panic("ten isn't zero")
    if not tenth.remainder.is_zero() { break }
    digits = tenth.quotient
    places -= 1
  }

  Amount { digits, places }
}

spec fn has_three_digits(exact: Ratio, places: Places) -> Bool {
  10.power(places) * exact.top >= 100 * exact.bottom
}

// It's `exact` to three places, or to the fewest more that give three significant digits, up to 12.
pub spec fn Amount.shows_to_cook(self, exact: Ratio) -> Bool {
  any most: Places {
    @shows(exact, most)
      and most >= 3
      and (most == 3 or not has_three_digits(exact, most - 1))
      and (most == 12 or has_three_digits(exact, most))
  }
}

pub fn Amount.for_cook(exact: Fraction) -> Amount {
  claim result.shows_to_cook(exact.value()) and result.is_close_to(exact.value())

  hundred = exact.denominator.mul(Nat.from_u64(100))
  var places: Places = 3
  while places < max_digits {
    invariant places == 3 or (places > 3 and not has_three_digits(exact.value(), places - 1))

    if exact.numerator.mul(Nat.from_u64(u64(10.pow(places)))).compare(hundred) >= 0 { break }
    places += 1
  }

  shown = Amount.nearest(exact, places)
  proof three_digits_are_close(shown, exact.value(), places)
  shown
}

proof fn three_digits_are_close(shown: Amount, exact: Ratio, most: Places) {
  require exact.bottom > 0 and shown.shows(exact, most)
  require most == 12 or has_three_digits(exact, most)
  claim shown.is_close_to(exact)

  if has_three_digits(exact, most) {
    zeros = 10.power(most - shown.places)
    prove 10.power(most) == zeros * shown.value().bottom
  }
}

// Returns the least amount that isn't below `exact`.
pub fn Amount.at_least(exact: Fraction) -> Amount {
  steps = Fraction.of(10.pow(max_digits))
  Amount.nearest(Fraction(exact.times(steps).round_up(), steps.numerator), max_digits)
}
