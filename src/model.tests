// A slow model of the whole service, from what's published to what a reply says. It has its own
// arithmetic, and shares no code with the program but the records and an amount's text.
import random
import ./amount { Amount }
import ./kitchen { Dinner, Kitchen, Line, Meal, People, Recipe, Replacement }
import ./measures { Ingredient, Kind, Measures, Portion, Quantity, Unit }
import ./name { Name }
import ./samples { amount_of, named }

// In lowest terms.
pub data Exact { top: Int, bottom: Int }

fn exact(top: Int, bottom: Int = 1) -> Exact {
  common = top.gcd(bottom)
  Exact { top: top / common, bottom: bottom / common }
}

fn Exact.times(self, other: Exact) -> Exact { exact(@top * other.top, @bottom * other.bottom) }
fn Exact.over(self, other: Exact) -> Exact { exact(@top * other.bottom, @bottom * other.top) }

fn Exact.plus(self, other: Exact) -> Exact {
  common = @bottom.gcd(other.bottom)
  exact(
    @top * (other.bottom / common) + other.top * (@bottom / common),
    @bottom / common * other.bottom,
  )
}

fn Exact.minus(self, other: Exact) -> Exact { @plus(exact(-other.top, other.bottom)) }

fn value_of(amount: Amount) -> Exact {
  text = amount.text()
  digits = text.replace(".", "").to_int() else panic("these amounts are small")
  exact(digits, 10.pow((text.cut('.').1 else "").size))
}

fn shown(portion: Portion, factor: Exact) -> Portion {
  Exact { top, bottom } = value_of(portion.amount).times(factor)

  // Each zero that an amount under 0.1 has after its point earns it another place.
  zeros = if top < bottom { "{(bottom - 1) / top}".size - 1 } else { 0 }
  places = min(3 + zeros, 12)
  one = 10.pow(places)
  steps = max((2 * one * top + bottom) / (2 * bottom), 1)
  Portion { ..portion, amount: amount_of("{steps / one}.{(steps % one).zero_pad(places)}") }
}

pub data Model {
  units: List<Unit>,
  ingredients: List<Ingredient>,
  replacements: List<Replacement>,
  recipes: List<Recipe>,
  stock: List<Portion>,
}

pub fn Model.kitchen(self) -> Kitchen {
  Kitchen(Measures(@units, @ingredients), @replacements, @stock.map(portion => portion.exact()))
}

// `kind` is none for all that the ingredient's conversion connects, which is counted in multiples
// of that conversion.
data Thing { ingredient: Name, kind: Kind? }
data Some { thing: Thing, size: Exact }

fn Model.unit(self, name: Name) -> Unit {
  @units.first_where(unit => unit.name == name) else panic("every unit is published")
}

fn Model.conversion(self, name: Name) -> List<Quantity> {
  @ingredients.first_where(one => one.name == name)?.conversion else []
}

fn Model.weigh(self, portion: Portion, factor: Exact = exact(1)) -> Some {
  Portion { ingredient, amount, unit } = portion
  size = value_of(amount).times(value_of(@unit(unit).size)).times(factor)
  for same in @conversion(ingredient) {
    if @unit(same.unit).kind != @unit(unit).kind { continue }
    whole = value_of(same.amount).times(value_of(@unit(same.unit).size))
    return Some { thing: Thing { ingredient, kind: none }, size: size.over(whole) }
  }

  Some { thing: Thing { ingredient, kind: @unit(unit).kind }, size }
}

// Returns a portion, and how many of it a line or a part calls for.
fn Model.called_for(self, portion: Portion, factor: Exact) -> (Portion, Exact) {
  unit = @unit(portion.unit)
  is_whole = @ingredients.any(one => one.name == portion.ingredient and one.whole)
  if not is_whole or unit.kind != :count { return (portion, factor) }
  Exact { top, bottom } = value_of(portion.amount).times(value_of(unit.size)).times(factor)
  (Portion { ..portion, amount: amount_of("1"), unit: named("each") }, exact(top.ceil_div(bottom)))
}

// One way to cook a line: what the cook is told, and what that takes.
data Option { told: Line, takes: List<Some> }

// The line as it's written comes first, and then its replacements from the oldest.
fn Model.options(self, line: Portion, scale: Exact) -> List<Option> {
  (own, times) = @called_for(line, scale)
  Portion { ingredient, amount, unit } = shown(own, times)
  wanted = @weigh(own, times)
  var options: List<Option> = [Option { told: Line { ingredient, amount, unit }, takes: [wanted] }]
  for replacement in @replacements {
    replaced = @weigh(replacement.replaces)
    if replaced.thing != wanted.thing { continue }
    batches = wanted.size.over(replaced.size)
    parts = replacement.parts.map(part => @called_for(part, batches))
    replaced_by = parts.map(((part, factor)) => shown(part, factor))
    options.push(Option {
      told: Line { ingredient, amount, unit, replaced_by, replacement_id: replacement.id },
      takes: parts.map(((part, factor)) => @weigh(part, factor)),
    })
  }

  options
}

fn Model.lines(self, meals: [Meal]) -> List<List<Option>> {
  meals.flat_map(meal => {
    meal.recipe.ingredients.map(line => @options(line, exact(meal.eating, meal.recipe.serves)))
  })
}

// Returns every choice of an option for each line that the stock is enough for.
fn Model.choices(self, lines: [List<Option>]) -> List<List<Size>> {
  held = @stock.map(portion => @weigh(portion))
  var choices: List<List<Size>> = [[]]
  for options in lines {
    choices = choices
      .flat_map(picks => List.filled_by(options.size, pick => picks + [pick]))
      .filter(picks => {
        taken = List.filled_by(picks.size, at => lines[at][picks[at]].takes).flat_map(all => all)
        taken.all(one => {
          (used, there) = (total(taken, one.thing), total(held, one.thing))
          i128(used.top) * there.bottom <= i128(there.top) * used.bottom
        })
      })
  }

  choices
}

fn total(all: [Some], thing: Thing) -> Exact {
  var sum = exact(0)
  for one in all {
    if one.thing == thing { sum = sum.plus(one.size) }
  }

  sum
}

pub fn Model.can_cook(self, meals: [Meal]) -> Bool { not @choices(@lines(meals)).is_empty() }

// The dinners are these meals, cooked in a way that the stock allows. No line could go back to how
// it's written, or to an older replacement.
pub fn Model.agrees_with(self, dinners: [Dinner], meals: [Meal]) -> Bool {
  headings = dinners.map(one => (one.recipe_id, one.title, one.eating, one.ingredients.size))
  expect headings == meals.map(meal => {
    (meal.recipe.id, meal.recipe.title, meal.eating, meal.recipe.ingredients.size)
  })

  (lines, told) = (@lines(meals), dinners.flat_map(dinner => dinner.ingredients))
  choices = @choices(lines)
  choices.any(picks => {
    List.filled_by(picks.size, at => lines[at][picks[at]].told) == told
      and not choices.any(other => other < picks and differences(other, picks) == 1)
  })
}

fn differences(first: [Size], second: [Size]) -> Size {
  List.filled_by(first.size, at => first[at] != second[at]).count(differs => differs)
}

pub fn Model.after_buying(self, portions: [Portion]) -> Model {
  Model { ..self, stock: @stock + portions }
}

// Returns more than enough of each thing that can be bought, in the unit that it's bought by. They
// come in the order that breaks a tie.
pub fn Model.plenty_of_each(self) -> List<Portion> {
  @ingredients.sorted_by(one => one.name).flat_map(ingredient => {
    kinds = ingredient.conversion.map(same => @unit(same.unit).kind)
    bought_by: Kind? = if ingredient.whole and kinds.has(:count) {
      Kind.count
    } else {
      kinds.first()
    }

    Kind.all.filter(kind => kind == bought_by or not kinds.has(kind)).map(kind => {
      Portion {
        ingredient: ingredient.name,
        amount: amount_of("99999"),
        unit: named(kind.base_unit),
      }
    })
  })
}

// Returns nothing, if it was the last unit.
pub fn one_unit_less(portion: Portion) -> List<Portion> {
  units = portion.amount.text().to_int() else panic("what's bought is a whole number")
  if units == 1 { [] } else { [Portion { ..portion, amount: amount_of("{units - 1}") }] }
}

// ## Cooking

pub data Row { ingredient: Name, unit: Name, amount: Exact }

// A pantry that meals are taken from, in the order that it's shown.
pub data Larder { rows: List<Row> = [] }

pub fn Larder.add(edit self, rows: [Row]) {
  for row in rows {
    match @rows.find_where(own => own.ingredient == row.ingredient and own.unit == row.unit) {
      some(at) => @rows[at].amount = @rows[at].amount.plus(row.amount)
      none => @rows.push(row)
    }
  }

  @rows.retain(row => row.amount.top != 0)
  @rows.sort_by(row => (row.ingredient, row.unit))
}

pub fn Larder.take_out(edit self, rows: [Row]) {
  @add(rows.map(row => Row { ..row, amount: exact(0).minus(row.amount) }))
}

pub fn Larder.buy(edit self, portions: [Portion]) {
  @add(portions.map(one => {
    Row { ingredient: one.ingredient, unit: one.unit, amount: value_of(one.amount) }
  }))
}

pub fn shown_rows(rows: [Row]) -> List<Portion> {
  rows.map(row => {
    (top, bottom, one) = (i128(row.amount.top), i128(row.amount.bottom), 10.pow(12))
    steps = max(Int((2 * top * one + bottom) / (2 * bottom)), 1)
    amount = amount_of("{steps / one}.{(steps % one).zero_pad(12)}")
    Portion { ingredient: row.ingredient, amount, unit: row.unit }
  })
}

fn Model.weigh_one(self, ingredient: Name, unit: Name) -> Some {
  @weigh(Portion { ingredient, amount: amount_of("1"), unit })
}

pub type Cooked = took(List<Row>) | lacks(List<Portion>)

// `ids` has each line's replacement, if it has one.
pub fn Model.cook(self, larder: Larder, meal: Meal, ids: [Int?]) -> Cooked {
  var owed = List<Some>(), took = List<Row>()
  for at, options in @lines([meal]) {
    chosen = options.first_where(one => one.told.replacement_id == ids[at])
    owed.extend(chosen?.takes else panic("it can replace that line"))
  }

  for row in larder.rows {
    one = @weigh_one(row.ingredient, row.unit)
    wanted = total(owed, one.thing).over(one.size)
    if wanted.top == 0 { continue }
    amount = if row.amount.minus(wanted).top < 0 { row.amount } else { wanted }
    took.push(Row { ..row, amount })
    owed.push(Some { thing: one.thing, size: exact(-1).times(amount).times(one.size) })
  }

  lacks = @plenty_of_each().filter_map(sold => {
    one = @weigh_one(sold.ingredient, sold.unit)
    Exact { top, bottom } = total(owed, one.thing).over(one.size)
    if top == 0 { return none }
    some(Portion { ..sold, amount: amount_of("{top.ceil_div(bottom)}") })
  })

  if lacks.is_empty() { return :took(took) }
  :lacks(lacks.sorted_by(one => (one.ingredient, one.unit)))
}

// ## Made-up catalogs
// They have few foods and small amounts, so that lines compete and often fit exactly.

const foods: List<Text> = ["rye", "egg", "oil"]
const amounts: List<Text> = ["0.5", "1", "1", "1.5", "2", "3", "4"]

fn one_of<T: Copy>(edit rng: random.Rng, all: [T]) -> T { all[rng.below(all.size)] }

fn random_portions(edit rng: random.Rng, units: [Unit], count: Size) -> List<Portion> {
  List.filled_by(count, _ => Portion {
    ingredient: named(one_of(edit rng, foods)),
    amount: amount_of(one_of(edit rng, amounts)),
    unit: one_of(edit rng, units).name,
  })
}

pub fn random_people(edit rng: random.Rng) -> People { People(1 + rng.below(4)) }

pub fn random_model(edit rng: random.Rng) -> Model {
  units = Kind.all.flat_map(kind => [
    Unit { name: named(kind.base_unit), kind, size: amount_of("1") },
    Unit { name: named("{kind.name}-unit"), kind, size: amount_of(one_of(edit rng, amounts)) },
  ])

  ingredients = foods.map(food => {
    var kinds = copy Kind.all[..]
    rng.shuffle(edit kinds)
    conversion = kinds[..one_of(edit rng, [0, 2, 3, 3])].map(kind => Quantity {
      amount: amount_of(one_of(edit rng, amounts)),
      unit: one_of(edit rng, units.filter(unit => unit.kind == kind)).name,
    })

    Ingredient { name: named(food), conversion, whole: rng.below(3) == 0 }
  })

  replacements = List.filled_by(rng.below(6), at => Replacement {
    id: at + 1,
    replaces: random_portions(edit rng, units, 1)[0],
    parts: random_portions(edit rng, units, 1 + rng.below(2)),
  })

  recipes = List.filled_by(4, at => Recipe {
    id: at + 1,
    title: "Recipe {at + 1}",
    serves: random_people(edit rng),
    ingredients: random_portions(edit rng, units, 1 + rng.below(3)),
  })

  catalog = Model { units, ingredients, replacements, recipes, stock: [] }
  catalog.after_buying(catalog.random_stock(edit rng))
}

pub fn Model.random_stock(self, edit rng: random.Rng) -> List<Portion> {
  random_portions(edit rng, @units, rng.below(9))
}

// A recipe may be chosen more than once.
pub fn Model.random_meals(self, edit rng: random.Rng) -> List<Meal> {
  List.filled_by(1 + rng.below(3), _ => {
    Meal { recipe: one_of(edit rng, @recipes), eating: random_people(edit rng) }
  })
}

// Returns the id of a replacement for some of the meal's lines, whatever is in stock.
pub fn Model.random_replacements(self, edit rng: random.Rng, meal: Meal) -> List<Int?> {
  @lines([meal]).map(options => one_of(edit rng, options).told.replacement_id)
}
