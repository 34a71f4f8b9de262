// Sets recipes against one household's pantry: scales them, and finds their replacements.
import json { Json }
import ./amount { Amount }
import ./demand { Demand, Pantry }
import ./fraction { Fraction }
import ./measures { Measures, Portion, Shelf, Shelved }
import ./name { Name }

pub type People = Int where 1 <= it <= 1_000

pub data Recipe { id: Int, title: Text, serves: People, ingredients: List<Portion> }

// All of `parts` together stand in for `replaces`, and for other amounts of it in proportion.
pub data Replacement is Json { id: Int, replaces: Portion, parts: List<Portion> }

pub data Meal { recipe: Recipe, eating: People }

// A recipe's line, scaled to the number eating.
pub data Line is Json {
  ingredient: Name,
  amount: Amount,
  unit: Name,
  replaced_by: List<Portion>? = none,
}

pub data Dinner is Json { recipe_id: Int, title: Text, eating: People, ingredients: List<Line> }

// A replacement with its portions measured. `covers` is the size of the one that it replaces.
data Swap { covers: Fraction, parts: List<Shelved>, as_published: List<Portion> }

// A replacement is filed under its shelf, so one that's given by volume applies to a line that's
// given by weight only if the ingredient's own conversion connects them.
pub type Kitchen { measures: Measures, swaps: Map<Shelf, List<Swap>>, pantry: Pantry }

pub fn Kitchen.new(
  take measures: Measures,
  replacements: [Replacement],
  stock: [Portion],
) -> Kitchen {
  var swaps = Map<Shelf, List<Swap>>(), pantry: Pantry = Map()
  for replacement in replacements {
    replaced = measures.shelve(replacement.replaces)
    swaps.get_or_insert(replaced.shelf, []).push(Swap {
      covers: replaced.size,
      parts: replacement.parts.map(part => measures.shelve(part)),
      as_published: replacement.parts,
    })
  }

  for portion in stock {
    held = measures.shelve(portion)
    pantry.get_or_insert(held.shelf, []).push(held.size)
  }

  Kitchen { measures, swaps, pantry }
}

fn Meal.scale(self) -> Fraction { Fraction.of(@eating, @recipe.serves) }

// The needs are the meals' lines, in order.
pub fn Kitchen.demand(self, meals: [Meal]) -> Demand {
  needs = meals.flat_map(meal => meal.recipe.ingredients.map(line => @ways(line, meal.scale())))
  Demand(needs, @pantry)
}

fn Kitchen.ways(self, line: Portion, scale: Fraction) -> List<List<Shelved>> {
  wanted = @measures.shelve(line).times(scale)
  var ways: List<List<Shelved>> = [[wanted]]
  for swap in @swaps.get(wanted.shelf) else [] {
    batches = wanted.size.over(swap.covers)
    ways.push(swap.parts.map(part => part.times(batches)))
  }

  ways
}

// Says what to use for each line. `picks` are for the demand of these same meals.
pub fn Kitchen.dinners(self, meals: [Meal], picks: [Size]) -> List<Dinner> {
  var dinners = List<Dinner>(), at = 0
  for meal in meals {
    var ingredients = List<Line>()
    for line in meal.recipe.ingredients {
      ingredients.push(@line(line, meal.scale(), picks[at]))
      at += 1
    }

    recipe = meal.recipe
    dinners.push(Dinner {
      recipe_id: recipe.id,
      title: recipe.title,
      eating: meal.eating,
      ingredients,
    })
  }

  dinners
}

fn Kitchen.line(self, written: Portion, scale: Fraction, pick: Size) -> Line {
  Portion { ingredient, amount, unit } = shown(written, scale)
  if pick == 0 { return Line { ingredient, amount, unit } }

  wanted = @measures.shelve(written).times(scale)
  swaps = @swaps.get(wanted.shelf) else panic("a replacement was picked, so there is one")
  swap = swaps[pick - 1]
  batches = wanted.size.over(swap.covers)
  Line {
    ingredient,
    amount,
    unit,
    replaced_by: swap.as_published.map(part => shown(part, batches)),
  }
}

fn shown(portion: Portion, scale: Fraction) -> Portion {
  Portion { ..portion, amount: Amount.nearest(portion.amount.exact().times(scale)) }
}
