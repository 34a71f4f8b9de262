// Sets recipes against one household's pantry: scales them, and finds their replacements.
import big { Nat }
import json { Json }
import ./amount { Amount }
import ./demand { Demand, Outline, Pantry, need_value, sizes_in, way_value }
import ./fraction { Fraction, Ratio }
import ./measures { Held, Measures, Portion, Published, Shelf, Shelved }
import ./name { Name, each_unit }
import ./rules { Facts, Wanted, all_lines, lines_of, sizes_on }

pub type People = Int where 1 <= it <= 1_000

pub data Recipe { id: Int, title: Text, serves: People, ingredients: List<Portion> }

// All of `parts` together stand in for `replaces`, and for other amounts of it in proportion.
pub data Replacement is Json { id: Int, replaces: Portion, parts: List<Portion> }

pub data Meal { recipe: Recipe, eating: People }

// A recipe's line, scaled to the number eating.
pub data Line is Json {
  ingredient: Name,
  amount: Amount,
  unit: Name,
  replaced_by: List<Portion>? = none,
  replacement_id: Int? = none,
}

pub data Dinner is Json { recipe_id: Int, title: Text, eating: People, ingredients: List<Line> }

// A replacement with its portions measured. `covers` is the size of the one that it replaces.
data Swap { id: Int, covers: Fraction, parts: List<Shelved>, as_published: List<Portion> }

spec fn Swap.is_of(self, replacement: Replacement, published: Published) -> Bool {
  @id == replacement.id
    and @covers.value() == published.place(replacement.replaces).size
    and way_value(@parts) == replacement.parts.map(part => published.place(part))
    and @as_published == replacement.parts
}

spec fn are_swaps(swaps: [Swap], replacements: [Replacement], published: Published) -> Bool {
  swaps.size == replacements.size
    and every at, replacement in replacements { swaps[at].is_of(replacement, published) }
}

// A replacement is filed under its shelf, so one that's given by volume applies to a line that's
// given by weight only if the ingredient's own conversion connects them.
pub type Kitchen {
  pub readonly measures: Measures,
  swaps: Map<Shelf, List<Swap>>,
  pantry: Pantry,
  pub readonly facts: ProofOnly<Facts>,
}
  claim @facts.published == @measures.published

  // No replacement and no stock is lost, repeated, out of order or on another shelf.
  claim every shelf: Shelf {
    are_swaps(@swaps.get(shelf) else [], @facts.replacements_for(shelf), @facts.published)
  }

  claim every shelf: Shelf { sizes_in(@pantry, shelf) == sizes_on(@facts.held(), shelf) }

pub fn Kitchen.new(take measures: Measures, replacements: [Replacement], stock: [Held]) -> Kitchen {
  claim result.facts == Facts { published: measures.published, replacements, stock }

  spec facts = Facts { published: measures.published, replacements, stock }
  var swaps = Map<Shelf, List<Swap>>(), pantry: Pantry = Map()
  for at, replacement in replacements {
    invariant every shelf: Shelf {
      are_swaps(
        swaps.get(shelf) else [],
        Facts { ..facts, replacements: replacements[..at] }.replacements_for(shelf),
        facts.published,
      )
    }

    replaced = measures.shelve(replacement.replaces)
    parts = shelve_all(measures, replacement.parts)
    swap = Swap {
      id: replacement.id,
      covers: replaced.size,
      parts,
      as_published: replacement.parts,
    }

    prove swap.is_of(replacement, facts.published)
    swaps.get_or_insert(replaced.shelf, []).push(swap)
  }

  for at, row in stock {
    invariant every shelf: Shelf {
      sizes_in(pantry, shelf) == sizes_on(Facts { ..facts, stock: stock[..at] }.held(), shelf)
    }

    held = measures.shelve_held(row)
    pantry.get_or_insert(held.shelf, []).push(held.size)
  }

  Kitchen { measures, swaps, pantry, facts: proof_only(facts) }
}

fn shelve_all(measures: Measures, portions: [Portion]) -> List<Shelved> {
  claim way_value(result) == portions.map(portion => measures.published.place(portion))

  portions.map(portion => measures.shelve(portion))
}

fn Meal.scale(self) -> Fraction { Fraction.of(@eating, @recipe.serves) }

// The needs are the meals' lines, in order.
pub fn Kitchen.outline(self, meals: [Meal]) -> Outline {
  claim result.needs.map(need => need_value(need)) == @facts.needs(meals)
  claim every supply in result.supplies { supply.holds(sizes_on(@facts.held(), supply.shelf)) }

  Outline(@needs(meals), @pantry)
}

fn Kitchen.needs(self, meals: [Meal]) -> List<List<List<Shelved>>> {
  claim result.map(need => need_value(need)) == @facts.needs(meals)

  var needs = List<List<List<Shelved>>>()
  for at, meal in meals {
    invariant needs.map(need => need_value(need)) == @facts.needs(meals[..at])

    needs.append(@needs_of(meal))
  }

  needs
}

fn Kitchen.needs_of(self, meal: Meal) -> List<List<List<Shelved>>> {
  claim result.map(need => need_value(need)) == lines_of(meal).map(wanted => @facts.ways(wanted))

  scale = meal.scale()
  meal.recipe.ingredients.map(line => @ways(line, scale))
}

fn Kitchen.ways(self, line: Portion, scale: Fraction) -> List<List<Shelved>> {
  claim need_value(result) == @facts.ways(Wanted { line, scale: scale.value() })

  wanted = @measures.scale(line, @measures.shelve(line), scale)
  var ways: List<List<Shelved>> = [[wanted]]
  replaced = (@swaps.get(wanted.shelf) else []).map(swap => swap.parts_for(wanted.size, @measures))
  prove every at, one in @facts.replacements_for(wanted.shelf) {
    way_value(replaced[at]) == @facts.replaced(Wanted { line, scale: scale.value() }, one)
  }

  ways.append(replaced)
  ways
}

fn Swap.parts_for(self, size: Fraction, measures: Measures) -> List<Shelved> {
  spec published = measures.published
  proved require way_value(@parts) == @as_published.map(part => published.place(part))
  claim way_value(result)
    == @as_published.map(part => published.place_scaled(part, size.value().over(@covers.value())))

  batches = size.over(@covers)
  List.filled_by(@parts.size, at => measures.scale(@as_published[at], @parts[at], batches))
}

// Returns the pick that cooks a line by this replacement, or none if it can't replace that line.
pub fn Kitchen.pick_for(self, line: Portion, replacement_id: Int) -> Size? {
  spec own = @facts.replacements_for(@facts.published.place(line).shelf)
  claim match result {
    some(pick) => own.get(pick - 1) is some(one) and one.id == replacement_id
    none => every one in own { one.id != replacement_id }
  }

  swaps = try @swaps.get(@measures.shelve(line).shelf)
  1 + (try swaps.find_where(swap => swap.id == replacement_id))
}

// Says what to use for each line. `picks` are for the demand of these same meals.
pub fn Kitchen.dinners(self, meals: [Meal], picks: [Size]) -> List<Dinner> {
  claim if picks.size == all_lines(meals).size { @facts.tells(result, meals, picks) }

  var dinners = List<Dinner>(), done: Size = 0
  for at, meal in meals {
    invariant done == all_lines(meals[..at]).size and done <= picks.size
    invariant @facts.tells(dinners, meals[..at], picks[..done])

    (recipe, scale) = (meal.recipe, meal.scale())
    own = picks[done..done + recipe.ingredients.size]
    dinners.push(Dinner {
      recipe_id: recipe.id,
      title: recipe.title,
      eating: meal.eating,
      ingredients: List.filled_by(own.size, k => @line(recipe.ingredients[k], scale, own[k])),
    })

    done += own.size
  }

  dinners
}

fn Kitchen.line(self, written: Portion, scale: Fraction, pick: Size) -> Line {
  claim @facts.tells_line(result, Wanted { line: written, scale: scale.value() }, pick)

  Portion { ingredient, amount, unit } = @shown(written, scale)
  if pick == 0 { return Line { ingredient, amount, unit } }

  wanted = @measures.scale(written, @measures.shelve(written), scale)
  swaps = @swaps.get(wanted.shelf) else panic("a replacement was picked, so there is one")
  swap = swaps[pick - 1]
  batches = wanted.size.over(swap.covers)
  Line {
    ingredient,
    amount,
    unit,
    replaced_by: swap.as_published.map(part => @shown(part, batches)),
    replacement_id: swap.id,
  }
}

fn Kitchen.shown(self, portion: Portion, scale: Fraction) -> Portion {
  spec published = @facts.published
  claim @facts.shows(result, portion, scale.value())

  // However small an amount is in its unit, the cook is told very nearly that much.
  claim if published.count_to_round(portion) is none {
    result.amount.is_close_to(portion.amount.value().times(scale.value()))
  }

  // However it was written, the cook isn't told to use part of an egg.
  claim if published.count_to_round(result) is not none {
    result.unit == each_unit and result.amount.value().bottom == 1
  }

  // The cook isn't left short or told to waste one, and the pantry is charged just what's told.
  claim if published.count_to_round(portion) is some(count) {
    (told, exact) = (result.amount.value().top, count.times(scale.value()))
    (told - 1) * exact.bottom < exact.top <= told * exact.bottom
      and published.place(result) == published.place_scaled(portion, scale.value())
  }

  if @measures.whole_count(portion, scale) is some(count) {
    return Portion { ..portion, amount: Amount.whole(count), unit: each_unit }
  }

  Portion { ..portion, amount: Amount.for_cook(portion.amount.exact().times(scale)) }
}

// `bought` has an amount for each of the demand's supplies.
pub fn Kitchen.portions_to_buy(self, demand: Demand, bought: [Nat]) -> List<Portion> {
  claim if every amount in bought { amount.value() == 0 } { result.size == 0 }
  claim every at, amount in bought {
    amount.value() == 0
      or (demand.supplies.get(at) is some(supply)
        and any portion in result { @facts.is_purchase_of(portion, supply.shelf, amount.value()) })
  }

  var buy = List<Portion>()
  for at, amount in bought {
    if not amount.is_zero() { buy.push(@portion_to_buy(demand.supplies[at].shelf, amount)) }
  }

  buy.sort_by(portion => (portion.ingredient, portion.unit))
  buy
}

// Returns the portion that puts this many base units on a shelf.
pub fn Kitchen.portion_to_buy(self, shelf: Shelf, amount: Nat) -> Portion {
  claim @facts.is_purchase_of(result, shelf, amount.value())

  unit = Name.read(shelf.kind.base_unit) else panic("a base unit has a valid name")
  portion = Portion { ingredient: shelf.ingredient, amount: Amount.whole(amount), unit }

  // The base units are rows in the database, so a proof can't know that they're right.
  Shelved { shelf: found, size } = @measures.shelve(portion)
  if found != shelf or size.numerator != amount.mul(size.denominator) {
    panic("a base unit is one of its kind")
  }

  portion
}
