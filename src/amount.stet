// A positive decimal number, as people write it. JSON may send it as a number or a string, and is
// sent a string, so that no client's parser rounds it.
import big { Nat }
import ./fraction { Fraction }

// The most digits that are read on each side of the point.
const max_digits = 12

// A scaled amount is shown to this many places.
const shown_places = 3

type Places = Int where 0 <= it <= max_digits

// Its value is `digits` / 10^`places`, and it has no zeros at the end of its places.
pub type Amount { digits: Nat, places: Places } where not digits.is_zero()

pub Amount is Shown {
  fn text(self) -> Text {
    all = @digits.decimal().pad_start(@places + 1, '0')
    if @places == 0 { return all }
    point = all.size - @places
    "{all[..point]}.{all[point..]}"
  }
}

pub Amount is FromText {
  is_number = true
  misfit = "must be a decimal above 0, with at most 12 digits on each side of the point"

  fn read(text: Str) -> Amount? {
    if text.cut('.').0.size > max_digits { return none }
    parse(text)
  }

  // Purchases can add up to more than one of them may be.
  inline fn read_saved(text: Str) -> Amount? { parse(text) }
}

fn parse(text: Str) -> Amount? {
  (whole, after_point) = text.cut('.')
  if whole.is_empty() or after_point == "" { return none }

  var places = after_point else ""
  while places.strip_suffix("0") is some(shorter) { places = shorter }
  digits = try Nat.parse_decimal("{whole}{places}")
  if digits.is_zero() { return none }
  Amount { digits, places: try Places.of(places.size) }
}

pub fn Amount.whole(take number: Nat) -> Amount {
  require not number.is_zero()

  Amount { digits: number, places: 0 }
}

// Returns the nearest amount of three places, for a cook to read. So a trace is shown as 0.001.
pub fn Amount.nearest(exact: Fraction) -> Amount {
  rounded = exact.times(Fraction.of(10.pow(shown_places))).round()
  digits = if rounded.is_zero() { Nat.from_u64(1) } else { rounded }
  parse(Amount { digits, places: shown_places }.text()) else panic("an amount's text reads back")
}

pub fn Amount.exact(self) -> Fraction { Fraction(@digits, Nat.from_u64(u64(10.pow(@places)))) }
