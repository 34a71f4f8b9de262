// What the brief means by meals that can be cooked, and by a reply that says how. It's all in terms
// of what was published and recorded, and none of it runs. The claims in advice.stet and
// cooking.stet use these.
import ./fraction { Ratio }
import ./kitchen { Dinner, Line, Meal, Replacement }
import ./measures { Held, Placed, Portion, Published, Shelf }
import ./name { each_unit }

// The replacements are in order of age.
pub spec data Facts { published: Published, replacements: List<Replacement>, stock: List<Held> }

// A recipe's line, and the number eating over the number that the recipe serves.
pub spec data Wanted { line: Portion, scale: Ratio }

pub spec fn lines_of(meal: Meal) -> List<Wanted> {
  scale = Ratio { top: meal.eating, bottom: meal.recipe.serves }
  meal.recipe.ingredients.map(line => Wanted { line, scale })
}

pub spec fn all_lines(meals: [Meal]) -> List<Wanted> { meals.flat_map(meal => lines_of(meal)) }

pub spec fn Facts.placed(self, portions: [Portion]) -> List<Placed> {
  portions.map(portion => @published.place(portion))
}

pub spec fn Facts.held(self) -> List<Placed> { @published.place_all(@stock) }

pub spec fn Facts.as_written(self, wanted: Wanted) -> Placed {
  @published.place_scaled(wanted.line, wanted.scale)
}

pub spec fn Facts.replacements_for(self, shelf: Shelf) -> List<Replacement> {
  @replacements.filter(one => @published.place(one.replaces).shelf == shelf)
}

// How many times over a replacement has to be made.
pub spec fn Facts.batches(self, wanted: Wanted, replacement: Replacement) -> Ratio {
  @as_written(wanted).size.over(@published.place(replacement.replaces).size)
}

pub spec fn Facts.replaced(self, wanted: Wanted, replacement: Replacement) -> List<Placed> {
  replacement.parts.map(part => @published.place_scaled(part, @batches(wanted, replacement)))
}

// A line is cooked as it's written, which is pick 0, or by one of its replacements.
pub spec fn Facts.ways(self, wanted: Wanted) -> List<List<Placed>> {
  own = @as_written(wanted)
  [[own]] + @replacements_for(own.shelf).map(one => @replaced(wanted, one))
}

pub spec fn Facts.needs(self, meals: [Meal]) -> List<List<List<Placed>>> {
  all_lines(meals).map(wanted => @ways(wanted))
}

// With `bought` added to the pantry, there's enough to cook all these meals by these picks.
pub spec fn Facts.can_cook(self, meals: [Meal], picks: [Size], bought: [Portion]) -> Bool {
  covers(@held() + @placed(bought), @needs(meals), picks)
}

pub spec fn Facts.is_possible(self, meals: [Meal], bought: [Portion]) -> Bool {
  any picks: List<Size> { @can_cook(meals, picks, bought) }
}

// The meal can be cooked with this purchase, and not without it.
pub spec fn Facts.is_new(self, meal: Meal, bought: Portion) -> Bool {
  @is_possible([meal], [bought]) and not @is_possible([meal], [])
}

// Recording this portion puts exactly `amount` base units on that shelf.
pub spec fn Facts.is_purchase_of(self, portion: Portion, shelf: Shelf, amount: Int) -> Bool {
  placed = @published.place(portion)
  placed.shelf == shelf and placed.size.is_exactly(amount, 1)
}

// Every need has a pick, and on no shelf do the picked ways together take more than there is.
pub spec fn covers(held: [Placed], needs: [List<List<Placed>>], picks: [Size]) -> Bool {
  picks.size == needs.size
    and every at, need in needs { picks[at] < need.size }
    and every shelf: Shelf { covers_shelf(held, needs, picks, shelf) }
}

pub spec data Grains { count: Int }

// Fractions are added up by counting them in grains of any one size. What's used is rounded up and
// what's there is rounded down, so a shortage can't be rounded away.
pub spec fn covers_shelf(
  held: [Placed],
  needs: [List<List<Placed>>],
  picks: [Size],
  shelf: Shelf,
) -> Bool {
  any grains: Grains {
    grains.count > 0 and used(needs, picks, shelf, grains.count) <= there(held, shelf, grains.count)
  }
}

pub spec fn used(needs: [List<List<Placed>>], picks: [Size], shelf: Shelf, grains: Int) -> Int {
  range_list(0, needs.size).sum(at => used_by(chosen(needs, picks, at), shelf, grains))
}

pub spec fn chosen(needs: [List<List<Placed>>], picks: [Size], at: Int) -> [Placed] {
  need = needs.get(at) else return []
  pick = picks.get(at) else return []
  need.get(pick) else []
}

pub spec fn used_by(way: [Placed], shelf: Shelf, grains: Int) -> Int {
  way.sum(part => if part.shelf == shelf { part.size.rounded_up(grains) } else { 0 })
}

pub spec fn there(held: [Placed], shelf: Shelf, grains: Int) -> Int {
  sizes_on(held, shelf).sum(size => size.rounded_down(grains))
}

pub spec fn sizes_on(held: [Placed], shelf: Shelf) -> List<Ratio> {
  held.filter(one => one.shelf == shelf).map(one => one.size)
}

// ## What a meal takes

// On every shelf, these rows add up to just what the meals use by these picks.
pub spec fn Facts.uses_exactly(self, meals: [Meal], picks: [Size], took: [Held]) -> Bool {
  every shelf: Shelf {
    balances(@published.place_all(took), @needs(meals), picks, shelf)
  }
}

// They're counted in grains that are small enough for nothing to be rounded.
pub spec fn balances(
  took: [Placed],
  needs: [List<List<Placed>>],
  picks: [Size],
  shelf: Shelf,
) -> Bool {
  any grains: Grains { balances_in(took, needs, picks, shelf, grains) }
}

pub spec fn balances_in(
  took: [Placed],
  needs: [List<List<Placed>>],
  picks: [Size],
  shelf: Shelf,
  grains: Grains,
) -> Bool {
  grains.count > 0
    and used(needs, picks, shelf, grains.count) == there(took, shelf, grains.count)
    and are_whole_in(took, shelf, grains.count)
    and every at in 0..needs.size { are_whole_in(chosen(needs, picks, at), shelf, grains.count) }
}

pub spec fn are_whole_in(all: [Placed], shelf: Shelf, grains: Int) -> Bool {
  every one in all { one.shelf != shelf or one.size.is_whole_in(grains) }
}

pub spec fn is_part_of(part: Held, row: Held) -> Bool {
  (less, all) = (part.amount.value(), row.amount.value())
  part.ingredient == row.ingredient
    and part.unit == row.unit
    and less.top * all.bottom <= all.top * less.bottom
}

// ## What the cook is told

// The dinners are these meals, and can all be cooked just as they say once `bought` is bought.
pub spec fn Facts.allows(self, dinners: [Dinner], meals: [Meal], bought: [Portion]) -> Bool {
  any picks: List<Size> {
    @can_cook(meals, picks, bought) and @tells(dinners, meals, picks)
  }
}

// There's a dinner for each meal, and its lines say what these picks use.
pub spec fn Facts.tells(self, dinners: [Dinner], meals: [Meal], picks: [Size]) -> Bool {
  (told, lines) = (dinners.flat_map(dinner => dinner.ingredients), all_lines(meals))
  dinners.size == meals.size
    and every at, meal in meals { is_headed_for(dinners[at], meal) }
    and told.size == lines.size
    and picks.size == lines.size
    and every at, wanted in lines { @tells_line(told[at], wanted, picks[at]) }
}

pub spec fn is_headed_for(dinner: Dinner, meal: Meal) -> Bool {
  dinner.recipe_id == meal.recipe.id
    and dinner.title == meal.recipe.title
    and dinner.eating == meal.eating
    and dinner.ingredients.size == meal.recipe.ingredients.size
}

pub spec fn Facts.tells_line(self, told: Line, wanted: Wanted, pick: Size) -> Bool {
  own = Portion { ingredient: told.ingredient, amount: told.amount, unit: told.unit }
  if not @shows(own, wanted.line, wanted.scale) { return false }
  parts = told.replaced_by else return pick == 0 and told.replacement_id is none
  replacement = @replacements_for(@as_written(wanted).shelf).get(pick - 1) else return false
  if told.replacement_id != replacement.id { return false }
  parts.size == replacement.parts.size and every at, part in replacement.parts {
    @shows(parts[at], part, @batches(wanted, replacement))
  }
}

pub spec fn Facts.shows(self, told: Portion, written: Portion, factor: Ratio) -> Bool {
  told.ingredient == written.ingredient and match @published.count_to_round(written) {
    some(count) => told.unit == each_unit
      and told.amount.value() == Ratio { top: count.times(factor).rounded_up(1), bottom: 1 }
    none =>
      told.unit == written.unit and told.amount.shows_to_cook(written.amount.value().times(factor))
  }
}
