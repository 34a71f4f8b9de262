import json

fn reread(text: Str) -> Text? { Amount.read(text).map(amount => amount.text()) }

expect reread("250") == "250"
expect reread("0.50") == "0.5"
expect reread("100.000") == "100"
expect reread("0.000000000001") == "0.000000000001"
expect reread("999999999999.999999999999") == "999999999999.999999999999"

test "what isn't a positive decimal in range is refused" {
  text = each("", "0", "0.00", "-1", "+1", ".5", "5.", "1.2.0", "1e3", "1/2", " 1", "½")
  expect reread(text) is none
  expect reread("1000000000000") is none and reread("0.0000000000001") is none
}

test "an amount reads back from its text" (digits: u32, places: Places) {
  amount = Amount { digits: Nat.from_u64(u64(digits) * 10 + 1), places }
  expect Amount.read(amount.text()) == amount
}

test "JSON sends a number or a string, and gets a string" {
  amounts = json.decode<List<Amount>>(`[4.92892159375, "0.1"]`)
  expect json.encode(amounts) == `["4.92892159375","0.1"]`
}

expect Amount.for_cook(Fraction.of(1, 3)).text() == "0.333"
expect Amount.for_cook(Fraction.of(2, 3)).text() == "0.667"
expect Amount.for_cook(Fraction.of(600, 4)).text() == "150"
expect Amount.for_cook(Fraction.of(1_004, 10_000)).text() == "0.1"
expect Amount.for_cook(Fraction.of(9_994, 100_000)).text() == "0.0999"
expect Amount.for_cook(Fraction.of(1, 9_000)).text() == "0.000111"
expect Amount.for_cook(Fraction.of(1, 90_000_000_000)).text() == "0.000000000011"

fn as_stock(exact: Fraction) -> Text { Amount.nearest(exact, stock_places).text() }

expect as_stock(Fraction.of(200, 3)) == "66.666666666667"
expect as_stock(Fraction.of(25, 10_000_000_000_000)) == "0.000000000003"
expect as_stock(Fraction.of(249, 100_000_000_000_000)) == "0.000000000002"
expect as_stock(Fraction.of(1, 10_000_000_000_000)) == "0.000000000001"

expect Amount.at_least(Fraction.of(1, 3)).text() == "0.333333333334"
expect Amount.at_least(Fraction.of(3, 6)).text() == "0.5"
