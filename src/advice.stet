// The answers to a household's questions.
import json { Json }
import ./amount { Amount }
import ./kitchen { Dinner, Kitchen, Meal, People, Recipe }
import ./measures { Portion }
import ./name { Name }
import ./purchases { Purchase }
import ./search { Effort }

// An everyday recipe takes a few hundred steps.
const steps_for_a_recipe = 200_000
const steps_for_a_list = 30_000_000

pub data Listed is Json { recipe_id: Int, title: Text }

fn listed(recipe: Recipe) -> Listed { Listed { recipe_id: recipe.id, title: recipe.title } }

// `undecided` has the recipes whose search ran out of steps. If there may be more dinners than
// these, `next` is the id of the last recipe that was looked at.
pub data Menu is Json {
  dinners: List<Dinner> = [],
  undecided: List<Listed> = [],
  next: Int? = none,
}

// Lists the first `limit` recipes that can be made, each one by itself.
pub fn menu(kitchen: Kitchen, recipes: [Recipe], eating: People, limit: Size) -> Menu {
  var found = Menu {}
  for at, recipe in recipes {
    meals = [Meal { recipe, eating }]
    demand = kitchen.demand(meals)
    var effort = Effort { steps_left: steps_for_a_recipe }
    match search.fit(demand, demand.no_purchases(), edit effort) {
      :found(picks) => found.dinners.append(kitchen.dinners(meals, picks))
      :impossible(_) => {}
      :undecided => found.undecided.push(listed(recipe))
    }

    if found.dinners.size == limit and at + 1 < recipes.size {
      found.next = recipe.id
      break
    }
  }

  found
}

fn portion_to_buy(purchase: Purchase) -> Portion {
  unit = Name.read(purchase.shelf.kind.base_unit) else panic("a base unit has a valid name")
  Portion { ingredient: purchase.shelf.ingredient, amount: Amount.whole(purchase.amount), unit }
}

// `meals` says how to cook each one once `buy` has been bought. `is_least` is false if the search
// ran out of steps. The list is then still enough, but less might have done.
pub data ShoppingList is Json { buy: List<Portion>, meals: List<Dinner>, is_least: Bool }

pub fn shopping_list(kitchen: Kitchen, meals: [Meal]) -> ShoppingList {
  demand = kitchen.demand(meals)
  plan = purchases.shopping_plan(demand, steps_for_a_list)
  var buy = List<Portion>()
  for at, amount in plan.bought {
    if amount.is_zero() { continue }
    buy.push(portion_to_buy(Purchase { shelf: demand.supplies[at].shelf, amount }))
  }

  buy.sort_by(portion => (portion.ingredient, portion.unit))
  ShoppingList { buy, meals: kitchen.dinners(meals, plan.picks), is_least: plan.is_least }
}

// `buy` is none if no single purchase makes anything new possible. `undecided` has the recipes
// whose search ran out of steps, and which may not have been counted.
pub data Suggestion { buy: Portion?, new_dinners: List<Listed>, undecided: List<Listed> }
pub Suggestion is Json { writes_null = true }

pub fn best_purchase(kitchen: Kitchen, recipes: [Recipe], eating: People) -> Suggestion {
  var undecided = List<Listed>()
  remedies = recipes.map(recipe => {
    var effort = Effort { steps_left: steps_for_a_recipe }
    found = purchases.remedies(kitchen.demand([Meal { recipe, eating }]), edit effort)
    if not found.is_complete { undecided.push(listed(recipe)) }
    found
  })

  best = purchases.best_of(remedies)
    else return Suggestion { buy: none, new_dinners: [], undecided }
  new_dinners = best.meals.map(at => listed(recipes[at]))
  Suggestion { buy: portion_to_buy(best.purchase), new_dinners, undecided }
}
