// Short ways for tests to write what editors publish.
import ./amount { Amount }
import ./measures { Ingredient, Measures, Portion, Quantity, Unit }
import ./name { Name }

pub fn named(text: Str) -> Name { Name.read(text) else panic("that isn't a name") }
pub fn amount_of(text: Str) -> Amount { Amount.read(text) else panic("that isn't an amount") }

// Reads a text such as "1 cup".
pub fn quantity(text: Str) -> Quantity {
  (number, unit) = text.cut(' ')
  Quantity { amount: amount_of(number), unit: named(unit else "") }
}

// Reads a text such as "1 cup flour".
pub fn portion(text: Str) -> Portion {
  (start, ingredient) = text.cut_last(' ')
  Quantity { amount, unit } = quantity(start)
  Portion { ingredient: named(ingredient else ""), amount, unit }
}

// Reads a text such as "1 cup flour, 2 each egg".
pub fn portions(text: Str) -> List<Portion> {
  text.split_text(", ").filter(part => not part.is_empty()).map(part => portion(part))
}

pub fn written(list: [Portion]) -> Text {
  list.map(part => "{part.amount} {part.unit} {part.ingredient}").join(", ")
}

// Flour and eggs have conversions, and nothing else does.
pub fn usual_measures(has_whole_eggs: Bool = false) -> Measures {
  units = [
    Unit { name: named("g"), kind: :weight, size: amount_of("1") },
    Unit { name: named("kg"), kind: :weight, size: amount_of("1000") },
    Unit { name: named("ml"), kind: :volume, size: amount_of("1") },
    Unit { name: named("tbsp"), kind: :volume, size: amount_of("14.78676478125") },
    Unit { name: named("cup"), kind: :volume, size: amount_of("236.5882365") },
    Unit { name: named("each"), kind: :count, size: amount_of("1") },
    Unit { name: named("dozen"), kind: :count, size: amount_of("12") },
  ]

  Measures(units, [
    Ingredient { name: named("flour"), conversion: [quantity("120 g"), quantity("1 cup")] },
    Ingredient {
      name: named("egg"),
      conversion: [quantity("1 each"), quantity("50 g")],
      whole: has_whole_eggs,
    },
  ])
}
