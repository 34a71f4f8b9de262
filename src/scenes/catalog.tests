// The one catalog that scenes share. Each scene chooses which of its recipes are published.
import json
import server/scenarios { TestClient }
import ../main { with_server }
import ../model { Model }
import ../samples { written }
import ./requests {
  add_account, add_household, add_replacement, admin, buy, put_ingredient, put_unit, recipe_body,
}

pub table Dish | title: Str | serves: Int | lines: Str {
  pancakes     | "Pancakes" | 4           | "2 cup flour, 2 cup buttermilk, 100 ml milk"
  scones       | "Scones"   | 6           | "300 g flour, 150 ml buttermilk, 1 each egg"
  lemonade     | "Lemonade" | 2           | "50 ml lemon, 40 g sugar"
  pilaf        | "Pilaf"    | 3           | "100 g rice"
  dressing     | "Dressing" | 1           | "3 T oil"
}

pub const brunch: List<Dish> = [:pancakes, :scones, :lemonade]

// A list from those recipes, with pancakes on it twice.
pub const three_meals: List<(Int, Int)> = [(1, 3), (2, 2), (1, 1)]

// What a meal of pancakes sends to say that milk and lemon stood in for its buttermilk.
pub const with_lemon: Str = `[{"line":1,"replacement_id":1}]`

// The recipes' ids count from 1. Keep this small, since the tests of access send it many times.
fn publish_catalog(dishes: [Dish]) {
  for (name, kind, size) in [
    ("kg", "weight", "1000"),
    ("cup", "volume", "250"),
    ("T", "volume", "15"),
  ] {
    expect put_unit(admin(), name, kind, size).status() == 204
  }

  expect put_ingredient(admin(), "flour", ["120 g", "1 cup"]).status() == 204
  expect put_ingredient(admin(), "egg", ["1 each", "50 g"]).status() == 204
  for name in ["buttermilk", "lemon", "milk", "oil", "rice", "sugar"] {
    expect put_ingredient(admin(), name).status() == 204
  }

  expect add_replacement(admin(), "1 cup buttermilk", "235 ml milk, 15 ml lemon").int_at("id") == 1
  for at, dish in dishes {
    body = recipe_body(dish.title, dish.serves, dish.lines)
    expect admin().post("/recipes", body).int_at("id") == at + 1
  }
}

pub fn with_catalog(dishes: [Dish], scene: fn()) {
  with_server(() => {
    publish_catalog(dishes)
    scene()
  })
}

// Publishes a drawn catalog in place of the shared one. Each ingredient is first given another
// conversion, so that the real one is a correction.
pub fn publish_model(model: Model) {
  for unit in model.units {
    if unit.name.text() == unit.kind.base_unit { continue }
    expect put_unit(admin(), unit.name.text(), unit.kind.name, unit.size.text()).status() == 204
  }

  for ingredient in model.ingredients {
    expect put_ingredient(admin(), ingredient.name.text(), ["7 ml", "5 each", "3 g"]).status()
      == 204
    body = json.object().put("conversion", ingredient.conversion).put("whole", ingredient.whole)
    expect admin().put("/ingredients/{ingredient.name}", body.finish()).status() == 204
  }

  for one in model.replacements {
    expect add_replacement(admin(), written([one.replaces]), written(one.parts)).int_at("id")
      == one.id
  }

  for recipe in model.recipes {
    body = recipe_body(recipe.title, recipe.serves, written(recipe.ingredients))
    expect admin().post("/recipes", body).int_at("id") == recipe.id
  }
}

// Returns a new member, and her household with this in its pantry.
pub fn member_with(stock: Str) -> (TestClient, Text) {
  ann = add_account("ann", "member").client
  home = add_household(ann)
  expect buy(ann, home, stock).status() == 204
  (ann, home)
}
