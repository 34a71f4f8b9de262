// The answers to a household's questions. rules.stet defines the terms that their claims use.
part proofs/advice

import big { Nat }
import json { Json }
import ./demand { Demand, bought_is_there, covered_is_met, met_is_covered }
import ./kitchen { Dinner, Kitchen, Meal, People, Recipe }
import ./measures { Portion }
import ./remedies { Purchase, Remedies, best_of, remedies_of }
import ./rules { Facts }
import ./search { Effort }
import ./shopping

// An everyday recipe takes a few hundred steps.
const steps_for_a_recipe = 200_000
const steps_for_a_list = 30_000_000

// A step on longer numbers than this counts as several, since it takes that much longer.
const bytes_in_a_step = 2_048

pub data Listed is Json { recipe_id: Int, title: Text }

fn listed(recipe: Recipe) -> Listed { Listed { recipe_id: recipe.id, title: recipe.title } }

// `undecided` has the recipes whose search ran out of steps. If there may be more dinners than
// these, `next` is the id of the last recipe that was looked at.
pub data Menu is Json {
  dinners: List<Dinner> = [],
  undecided: List<Listed> = [],
  next: Int? = none,
}

spec fn Menu.accounts_for(self, facts: Facts, recipes: [Recipe], eating: People) -> Bool {
  every recipe in recipes {
    not facts.is_possible([Meal { recipe, eating }], [])
      or @dinners.any(dinner => dinner.recipe_id == recipe.id)
      or @undecided.any(named => named.recipe_id == recipe.id)
  }
}

type Verdict = possible(Dinner) | impossible | undecided

fn judge(kitchen: Kitchen, meal: Meal) -> Verdict {
  claim if result is :possible(dinner) { kitchen.facts.allows([dinner], [meal], []) }
  claim if result is :possible(dinner) { dinner.recipe_id == meal.recipe.id }
  claim if result is :impossible { not kitchen.facts.is_possible([meal], []) }

  meals = [meal]
  demand = Demand(kitchen.outline(meals))
  nothing = demand.no_purchases()
  var effort = Effort { steps_left: steps_for_a_recipe }
  match search.fit(demand, nothing, edit effort) {
    :found(picks) => {
      (dinners, buy) = answer(kitchen, meals, demand, picks, nothing)
      prove dinners == [dinners[0]] and buy == []
      :possible(dinners[0])
    }
    :impossible(blockers) => {
      proof short_is_impossible(kitchen.facts, meals, demand, nothing, blockers)
      :impossible
    }
    :undecided => :undecided
  }
}

// Lists the first `limit` recipes that can be made, each one by itself.
pub fn menu(kitchen: Kitchen, recipes: [Recipe], eating: People, limit: Size) -> Menu {
  // Each dinner is one of the recipes, and the pantry has enough to cook it just as it's shown.
  claim every dinner in result.dinners {
    any recipe in recipes {
      kitchen.facts.allows([dinner], [Meal { recipe, eating }], [])
    }
  }

  // No recipe that can be cooked is silently left out, up to the one that `next` names.
  claim any seen in 0..=recipes.size {
    result.accounts_for(kitchen.facts, recipes[..seen], eating) and match result.next {
      some(id) => seen > 0 and id == recipes[seen - 1].id and result.dinners.size == limit
      none => seen == recipes.size
    }
  }

  var found = Menu {}
  for at, recipe in recipes {
    invariant found.next is none and found.accounts_for(kitchen.facts, recipes[..at], eating)

    match judge(kitchen, Meal { recipe, eating }) {
      :possible(dinner) => found.dinners.push(dinner)
      :impossible => {}
      :undecided => found.undecided.push(listed(recipe))
    }

    if found.dinners.size == limit and at + 1 < recipes.size {
      found.next = recipe.id
      break
    }
  }

  found
}

// Says how to cook the meals by these picks, and what to buy for them.
fn answer(
  kitchen: Kitchen,
  meals: [Meal],
  demand: Demand,
  picks: [Size],
  bought: [Nat],
) -> (List<Dinner>, List<Portion>) {
  proved require demand.stands_for(kitchen.facts.needs(meals))
  proved require demand.has_stock(kitchen.facts.held())
  proved require demand.is_met(picks, bought)
  claim kitchen.facts.allows(result.0, meals, result.1)
  claim if every amount in bought { amount.value() == 0 } { result.1.size == 0 }

  buy = kitchen.portions_to_buy(demand, bought)
  proof can_cook_after_buying(kitchen.facts, meals, demand, picks, bought, buy)
  (kitchen.dinners(meals, picks), buy)
}

// `meals` says how to cook each one once `buy` has been bought. `is_least` is false if the search
// ran out of steps. The list is then still enough, but less might have done.
pub data ShoppingList is Json { buy: List<Portion>, meals: List<Dinner>, is_least: Bool }

// Buying the list changes no supply's grains, so asking again gets as many steps.
pub fn shopping_list(kitchen: Kitchen, meals: [Meal], demand: Demand) -> ShoppingList {
  proved require demand.stands_for(kitchen.facts.needs(meals))
  proved require demand.has_stock(kitchen.facts.held())

  // Buying exactly the list makes all of its meals possible together, cooked as it shows them.
  claim kitchen.facts.allows(result.meals, meals, result.buy)

  longest = demand.supplies.map(supply => supply.bytes_in_a_draw()).max() else 0
  plan = shopping.shopping_plan(demand, steps_for_a_list / (1 + longest / bytes_in_a_step))
  (dinners, buy) = answer(kitchen, meals, demand, plan.picks, plan.bought)
  ShoppingList { buy, meals: dinners, is_least: plan.is_least }
}

// `buy` is none if no single purchase makes anything new possible. `undecided` has the recipes
// whose search ran out of steps, and which may not have been counted.
pub data Suggestion { buy: Portion?, new_dinners: List<Listed>, undecided: List<Listed> }
pub Suggestion is Json { writes_null = true }

pub fn best_purchase(kitchen: Kitchen, recipes: [Recipe], eating: People) -> Suggestion {
  // Once just that is bought, each dinner that it promises can be cooked. None could before.
  claim every promised in result.new_dinners {
    result.buy is some(buy) and any recipe in recipes {
      promised.recipe_id == recipe.id
        and promised.title == recipe.title
        and kitchen.facts.is_new(Meal { recipe, eating }, buy)
    }
  }

  // No other portion of anything would make more new dinners than it promises.
  claim if result.undecided.size == 0 {
    every other: Portion {
      recipes.count(recipe => kitchen.facts.is_new(Meal { recipe, eating }, other))
        <= result.new_dinners.size
    }
  }

  var remedies = List<Remedies>(), undecided = List<Listed>()
  for at, recipe in recipes {
    invariant remedies.size == at
    invariant undecided.size > 0 or every done in 0..at {
      are_all_remedies(kitchen.facts, Meal { recipe: recipes[done], eating }, remedies[done])
    }

    invariant every done in 0..at {
      are_remedies(kitchen.facts, Meal { recipe: recipes[done], eating }, remedies[done])
    }

    found = remedies_for(kitchen, Meal { recipe, eating })
    if not found.is_complete { undecided.push(listed(recipe)) }
    remedies.push(found)
  }

  prove every other: Portion {
    if undecided.size == 0 {
      recipes.count(recipe => kitchen.facts.is_new(Meal { recipe, eating }, other))
        <= remedies.count(found => found.has_one_for(kitchen.facts.published.place(other).shelf))
    }
  } by {
    count_is_at_most(kitchen.facts, recipes, eating, remedies, other)
  }

  best = best_of(remedies) else return Suggestion { buy: none, new_dinners: [], undecided }
  buy = kitchen.portion_to_buy(best.purchase.shelf, best.purchase.amount)
  Suggestion { buy, new_dinners: best.meals.map(at => listed(recipes[at])), undecided }
}

// Each purchase makes the meal possible, and so does any larger one for that shelf.
spec fn are_remedies(facts: Facts, meal: Meal, found: Remedies) -> Bool {
  every purchase in found.purchases { is_remedy(facts, meal, purchase) }
}

spec fn is_remedy(facts: Facts, meal: Meal, purchase: Purchase) -> Bool {
  every portion: Portion {
    every amount: Nat {
      if amount.value() >= purchase.amount.value()
          and facts.is_purchase_of(portion, purchase.shelf, amount.value()) {
        facts.is_new(meal, portion)
      }
    }
  }
}

// Whatever one portion would make the meal newly possible, there's a remedy for its shelf.
spec fn are_all_remedies(facts: Facts, meal: Meal, found: Remedies) -> Bool {
  every other: Portion {
    if facts.is_new(meal, other) { found.has_one_for(facts.published.place(other).shelf) }
  }
}

fn remedies_for(kitchen: Kitchen, meal: Meal) -> Remedies {
  claim are_remedies(kitchen.facts, meal, result)
  claim if result.is_complete { are_all_remedies(kitchen.facts, meal, result) }

  demand = Demand(kitchen.outline([meal]))
  var effort = Effort { steps_left: steps_for_a_recipe }
  found = remedies_of(demand, edit effort)
  prove every purchase in found.purchases { is_remedy(kitchen.facts, meal, purchase) } by {
    helped_is_remedy(kitchen.facts, meal, demand, purchase)
  }

  proof if found.is_complete { remedies_are_all(kitchen.facts, meal, demand, found) }

  found
}
