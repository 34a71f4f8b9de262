// Units, and each ingredient's own conversion between weight, volume and count.
import json { Json }
import sql { Row }
import ./amount { Amount }
import ./fraction { Fraction }
import ./name { Name }

pub table Kind | base_unit: Str {
  weight       | "g"
  volume       | "ml"
  count        | "each"
}

pub Kind is Json
pub Kind is Row

// `size` is in the kind's base unit.
pub data Unit is Json, Row { name: Name, kind: Kind, size: Amount }

pub data Quantity is Json, Row { amount: Amount, unit: Name }
pub data Portion is Json, Row { ingredient: Name, amount: Amount, unit: Name }

// A conversion lists quantities of different kinds that are the same amount of the ingredient, such
// as 120 g and 1 cup of flour. The ingredient is bought by the first one's kind.
pub data Ingredient is Json { name: Name, conversion: List<Quantity> }

// A quantity in its kind's base unit.
pub data Measure { kind: Kind, size: Fraction }

// Portions can be added and compared only if they're on the same shelf. An ingredient has several
// shelves if it's measured in kinds that its conversion doesn't connect.
pub data Shelf { ingredient: Name, kind: Kind }
pub data Shelved { shelf: Shelf, size: Fraction }

pub fn Shelved.times(self, factor: Fraction) -> Shelved {
  Shelved { shelf: @shelf, size: @size.times(factor) }
}

// Returns the measure in the conversion's first kind, or as it is if its own kind isn't listed.
fn convert(take measure: Measure, conversion: [Measure]) -> Measure {
  claim match conversion.first_where(listed => listed.kind == measure.kind) {
    some(from) => result.kind == conversion[0].kind
      and are_in_proportion(result.size, measure.size, conversion[0].size, from.size)
    none => result == measure
  }

  from = conversion.first_where(listed => listed.kind == measure.kind) else return measure
  to = conversion[0]
  if from == to { return measure }
  Measure { kind: to.kind, size: measure.size.times(to.size).over(from.size) }
}

// a is to b as c is to d.
spec fn are_in_proportion(a: Fraction, b: Fraction, c: Fraction, d: Fraction) -> Bool {
  a.numerator.value() * d.numerator.value() * b.denominator.value() * c.denominator.value()
    == b.numerator.value() * c.numerator.value() * a.denominator.value() * d.denominator.value()
}

pub type Measures { units: Map<Name, Measure>, conversions: Map<Name, List<Measure>> }

pub fn Measures.new(units: [Unit], ingredients: [Ingredient]) -> Measures {
  var measures = Measures {
    units: Map.of(units, unit => (unit.name, Measure { kind: unit.kind, size: unit.size.exact() })),
    conversions: Map(),
  }

  for ingredient in ingredients {
    conversion = ingredient.conversion.map(same => measures.measure(same.amount, same.unit))
    measures.conversions[ingredient.name] = conversion
  }

  measures
}

fn Measures.measure(self, amount: Amount, unit: Name) -> Measure {
  one = @units.get(unit) else panic("a foreign key keeps each unit published")
  Measure { kind: one.kind, size: amount.exact().times(one.size) }
}

pub fn Measures.shelve(self, portion: Portion) -> Shelved {
  claim result.shelf.ingredient == portion.ingredient

  // A portion changes kind only if that ingredient's own conversion has both kinds.
  claim @units.get(portion.unit) is some(unit)
    and (result.shelf.kind == unit.kind
      or (@conversions.get(portion.ingredient) is some(own)
        and own.any(listed => listed.kind == unit.kind)
        and own.any(listed => listed.kind == result.shelf.kind)))

  var measure = @measure(portion.amount, portion.unit)
  if @conversions.get(portion.ingredient) is some(own) { measure = convert(measure, own) }
  Shelved {
    shelf: Shelf { ingredient: portion.ingredient, kind: measure.kind },
    size: measure.size,
  }
}
