// The answers to a household's questions.
import json { Json }
import ./kitchen { Dinner, Kitchen, Meal, People, Recipe }
import ./search { Effort }

// An everyday recipe takes a few hundred steps.
const steps_for_a_recipe = 200_000

pub data Listed is Json { recipe_id: Int, title: Text }

fn listed(recipe: Recipe) -> Listed { Listed { recipe_id: recipe.id, title: recipe.title } }

// `undecided` has the recipes whose search ran out of steps. If there may be more dinners than
// these, `next` is the id of the last recipe that was looked at.
pub data Menu is Json {
  dinners: List<Dinner> = [],
  undecided: List<Listed> = [],
  next: Int? = none,
}

// Lists the first `limit` recipes that can be made, each one by itself.
pub fn menu(kitchen: Kitchen, recipes: [Recipe], eating: People, limit: Size) -> Menu {
  var found = Menu {}
  for at, recipe in recipes {
    meals = [Meal { recipe, eating }]
    demand = kitchen.demand(meals)
    var effort = Effort { steps_left: steps_for_a_recipe }
    match search.fit(demand, demand.no_purchases(), edit effort) {
      :found(picks) => found.dinners.append(kitchen.dinners(meals, picks))
      :impossible(_) => {}
      :undecided => found.undecided.push(listed(recipe))
    }

    if found.dinners.size == limit and at + 1 < recipes.size {
      found.next = recipe.id
      break
    }
  }

  found
}
