// Units, and each ingredient's own conversion between weight, volume and count.
import big { Nat }
import json { Json }
import sql { Row }
import ./amount { Amount, stock_places }
import ./fraction { Fraction, Ratio }
import ./name { Name, each_unit }

pub table Kind | base_unit: Str {
  weight       | "g"
  volume       | "ml"
  count        | "each"
}

pub Kind is Json
pub Kind is Row

// `size` is in the kind's base unit.
pub data Unit is Json, Row { name: Name, kind: Kind, size: Amount }

pub data Quantity is Json, Row { amount: Amount, unit: Name }
pub data Portion is Json, Row { ingredient: Name, amount: Amount, unit: Name }

// Some stock, in the unit that it was recorded in. A meal can leave a third of a gram.
pub data Held is Row { ingredient: Name, amount: Fraction, unit: Name }

pub fn Portion.exact(self) -> Held {
  Held { ingredient: @ingredient, amount: @amount.exact(), unit: @unit }
}

pub fn Held.shown(self) -> Portion {
  claim result.amount.shows(@amount.value(), 12)

  Portion { ingredient: @ingredient, amount: Amount.nearest(@amount, stock_places), unit: @unit }
}

// A conversion lists quantities of different kinds that are the same amount of the ingredient, such
// as 120 g and 1 cup of flour. The ingredient is bought by the first one's kind. One that's
// `whole`, such as an egg, is never called for in a fractional count, and is bought by count if its
// conversion has one.
pub data Ingredient is Json { name: Name, conversion: List<Quantity>, whole: Bool = false }

// A quantity in its kind's base unit.
pub data Measure { kind: Kind, size: Fraction }

// Portions can be added and compared only if they're on the same shelf. An ingredient has several
// shelves if it's measured in kinds that its conversion doesn't connect.
pub data Shelf { ingredient: Name, kind: Kind }
pub data Shelved { shelf: Shelf, size: Fraction }

// What a Measure and a Shelved are worth, for claims.
spec data Sized { kind: Kind, size: Ratio }
pub spec data Placed { shelf: Shelf, size: Ratio }

spec fn Measure.value(self) -> Sized { Sized { kind: @kind, size: @size.value() } }
pub spec fn Shelved.value(self) -> Placed { Placed { shelf: @shelf, size: @size.value() } }

pub spec fn Placed.times(self, factor: Ratio) -> Placed {
  Placed { shelf: @shelf, size: @size.times(factor) }
}

// The units and ingredients as editors published them. Claims go by these, and not by the tables
// that are made from them.
pub spec data Published { units: List<Unit>, ingredients: List<Ingredient> }

spec fn unit_named(units: [Unit], name: Name) -> Sized? {
  unit = units.last() else return none
  if unit.name != name { return unit_named(units[..units.size - 1], name) }
  Sized { kind: unit.kind, size: unit.size.value() }
}

spec fn conversion_of(ingredients: [Ingredient], name: Name) -> List<Quantity> {
  ingredient = ingredients.last() else return []
  if ingredient.name == name { return ingredient.conversion }
  conversion_of(ingredients[..ingredients.size - 1], name)
}

spec fn is_whole(ingredients: [Ingredient], name: Name) -> Bool {
  any ingredient in ingredients { ingredient.name == name and ingredient.whole }
}

// The code panics on a unit that isn't published, so no claim rests on what this makes of one.
spec fn sized(units: [Unit], amount: Ratio, name: Name) -> Sized {
  unit = unit_named(units, name) else return Sized { kind: :count, size: amount }
  Sized { kind: unit.kind, size: amount.times(unit.size) }
}

// Where a portion goes, and how much it is there. Only its own ingredient's conversion is read.
pub spec fn Published.place(self, portion: Portion) -> Placed {
  opaque
  @place_amount(portion.ingredient, portion.amount.value(), portion.unit)
}

pub spec fn Published.place_held(self, held: Held) -> Placed {
  @place_amount(held.ingredient, held.amount.value(), held.unit)
}

pub spec fn Published.place_all(self, rows: [Held]) -> List<Placed> {
  rows.map(row => @place_held(row))
}

pub spec fn Published.place_amount(self, ingredient: Name, amount: Ratio, unit: Name) -> Placed {
  opaque
  own = conversion_of(@ingredients, ingredient)
    .map(same => sized(@units, same.amount.value(), same.unit))
  found = converted(sized(@units, amount, unit), own, is_whole(@ingredients, ingredient))
  Placed { shelf: Shelf { ingredient, kind: found.kind }, size: found.size }
}

// How many `each` a portion is, if it gives a whole ingredient in a unit of count.
pub spec fn Published.count_to_round(self, portion: Portion) -> Ratio? {
  opaque
  given = sized(@units, portion.amount.value(), portion.unit)
  if given.kind != :count or not is_whole(@ingredients, portion.ingredient) { return none }
  given.size
}

// The ingredient is whole, and its conversion turns this kind into a count.
spec fn Published.counts_whole(self, shelf: Shelf) -> Bool {
  own = conversion_of(@ingredients, shelf.ingredient)
    .map(same => sized(@units, same.amount.value(), same.unit))
  is_whole(@ingredients, shelf.ingredient)
    and own.any(listed => listed.kind == shelf.kind)
    and own.any(listed => listed.kind == :count)
}

// What a recipe's line or a replacement's part calls for at this scale.
pub spec fn Published.place_scaled(self, portion: Portion, scale: Ratio) -> Placed {
  opaque
  count = @count_to_round(portion) else return @place(portion).times(scale)
  rounded = Ratio { top: count.times(scale).rounded_up(1), bottom: 1 }
  @place_amount(portion.ingredient, rounded, each_unit)
}

pub proof fn scales_with_amount(published: Published, ingredient: Name, amount: Ratio, unit: Name) {
  claim published.place_amount(ingredient, amount, unit)
    == published.place_amount(ingredient, Ratio { top: 1, bottom: 1 }, unit).times(amount)
}

// The position of the quantity whose kind an ingredient is bought by.
spec fn bought_by(conversion: [Sized], whole: Bool) -> Int {
  if whole {
    conversion.find_where(listed => listed.kind == :count) else 0
  } else {
    0
  }
}

spec fn converted(given: Sized, conversion: [Sized], whole: Bool) -> Sized {
  at = conversion.find_where(listed => listed.kind == given.kind) else return given
  if at == bought_by(conversion, whole) { return given }
  (from, to) = (conversion[at], conversion[bought_by(conversion, whole)])
  Sized { kind: to.kind, size: given.size.times(to.size).over(from.size) }
}

fn Shelved.times(self, factor: Fraction) -> Shelved {
  claim result.value() == @value().times(factor.value())

  Shelved { shelf: @shelf, size: @size.times(factor) }
}

// Returns the measure in the kind that's bought, or as it is if its own kind isn't listed.
fn convert(take measure: Measure, conversion: [Measure], whole: Bool) -> Measure {
  spec values = conversion.map(listed => listed.value())
  claim match conversion.first_where(listed => listed.kind == measure.kind) {
    some(from) => conversion.get(bought_by(values, whole)) is some(to)
      and result.kind == to.kind
      and are_in_proportion(result.size, measure.size, to.size, from.size)
    none => result == measure
  }

  claim result.value() == converted(measure.value(), values, whole)

  from = conversion.first_where(listed => listed.kind == measure.kind) else return measure
  to = conversion[conversion.find_where(listed => whole and listed.kind == :count) else 0]
  if from == to { return measure }
  Measure { kind: to.kind, size: measure.size.times(to.size).over(from.size) }
}

// a is to b as c is to d.
spec fn are_in_proportion(a: Fraction, b: Fraction, c: Fraction, d: Fraction) -> Bool {
  a.numerator.value() * d.numerator.value() * b.denominator.value() * c.denominator.value()
    == b.numerator.value() * c.numerator.value() * a.denominator.value() * d.denominator.value()
}

pub type Measures {
  units: Map<Name, Measure>,
  conversions: Map<Name, List<Measure>>,
  whole: Set<Name>,
  pub readonly published: ProofOnly<Published>,
}
  claim are_units(@units, @published.units)
  claim are_conversions(@conversions, @published.units, @published.ingredients)
  claim every name: Name { @whole.has(name) == is_whole(@published.ingredients, name) }

spec fn are_units(by_name: Map<Name, Measure>, units: [Unit]) -> Bool {
  every name: Name {
    match by_name.get(name) {
      some(one) => unit_named(units, name) == some(one.value())
      none => unit_named(units, name) is none
    }
  }
}

spec fn are_conversions(
  by_name: Map<Name, List<Measure>>,
  units: [Unit],
  ingredients: [Ingredient],
) -> Bool {
  every name: Name {
    (by_name.get(name) else []).map(listed => listed.value())
      == conversion_of(ingredients, name).map(same => sized(units, same.amount.value(), same.unit))
  }
}

pub fn Measures.new(units: [Unit], ingredients: [Ingredient]) -> Measures {
  claim result.published == Published { units, ingredients }

  var sizes = Map<Name, Measure>(), conversions = Map<Name, List<Measure>>()
  for at, unit in units {
    invariant are_units(sizes, units[..at])

    sizes[unit.name] = Measure { kind: unit.kind, size: unit.size.exact() }
  }

  var whole = Set<Name>()
  for at, ingredient in ingredients {
    invariant are_conversions(conversions, units, ingredients[..at])
    invariant every name: Name { whole.has(name) == is_whole(ingredients[..at], name) }

    conversion =
      ingredient.conversion.map(same => measure_by(sizes, same.amount.exact(), same.unit))
    conversions[ingredient.name] = conversion
    if ingredient.whole { whole.add(ingredient.name) }
  }

  Measures {
    units: sizes,
    conversions,
    whole,
    published: proof_only(Published { units, ingredients }),
  }
}

fn measure_by(units: Map<Name, Measure>, amount: Fraction, unit: Name) -> Measure {
  claim units.get(unit) is some(one)
    and result.value() == Sized { kind: one.kind, size: amount.value().times(one.size.value()) }

  one = units.get(unit) else panic("a foreign key keeps each unit published")
  Measure { kind: one.kind, size: amount.times(one.size) }
}

pub fn Measures.shelve(self, portion: Portion) -> Shelved {
  claim result.value() == @published.place(portion)

  @shelve_amount(portion.ingredient, portion.amount.exact(), portion.unit)
}

// Returns how many `each` a line or a part calls for at this scale, if it's one that's rounded.
pub fn Measures.whole_count(self, portion: Portion, scale: Fraction) -> Nat? {
  claim match @published.count_to_round(portion) {
    some(count) =>
      result is some(rounded) and rounded.value() == count.times(scale.value()).rounded_up(1)
    none => result is none
  }

  if not @whole.has(portion.ingredient) { return none }
  given = measure_by(@units, portion.amount.exact(), portion.unit)
  if given.kind != :count { return none }
  given.size.times(scale).round_up()
}

// `shelved` is the portion as it's written. A replacement's parts are shelved once, and scaled
// often.
pub fn Measures.scale(self, portion: Portion, shelved: Shelved, scale: Fraction) -> Shelved {
  proved require shelved.value() == @published.place(portion)
  claim result.value() == @published.place_scaled(portion, scale.value())

  // Marking one ingredient whole never changes how another is scaled.
  claim is_whole(@published.ingredients, portion.ingredient)
    or result.value() == shelved.value().times(scale.value())

  count = @whole_count(portion, scale) else return shelved.times(scale)
  @shelve_amount(portion.ingredient, Fraction(count, Nat.from_u64(1)), each_unit)
}

pub fn Measures.shelve_held(self, held: Held) -> Shelved {
  claim result.value() == @published.place_held(held)

  @shelve_amount(held.ingredient, held.amount, held.unit)
}

fn Measures.shelve_amount(self, ingredient: Name, amount: Fraction, unit: Name) -> Shelved {
  claim result.value() == @published.place_amount(ingredient, amount.value(), unit)
  claim result.shelf.ingredient == ingredient

  // A portion changes kind only if that ingredient's own conversion has both kinds.
  claim @units.get(unit) is some(given)
    and (result.shelf.kind == given.kind
      or (@conversions.get(ingredient) is some(own)
        and own.any(listed => listed.kind == given.kind)
        and own.any(listed => listed.kind == result.shelf.kind)))

  // Things are bought by their shelf's kind, so nobody is told to buy part of an egg by its weight.
  claim result.shelf.kind == :count or not @published.counts_whole(result.shelf)

  var measure = measure_by(@units, amount, unit)
  if @conversions.get(ingredient) is some(own) {
    measure = convert(measure, own, @whole.has(ingredient))
  }

  Shelved { shelf: Shelf { ingredient, kind: measure.kind }, size: measure.size }
}
