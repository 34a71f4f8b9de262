// Asking for dinners, a shopping list and the best purchase.
import json
import random
import ../advice
import ../list_limit
import ../main { with_server }
import ../model { Model, random_model, random_people }
import ../samples { portion, written }
import ./catalog { brunch, member_with, publish_model, three_meals, with_catalog }
import ./requests {
  add_account, add_household, add_replacement, buy, list_for, portions_at, put_ingredient,
  recipe_body,
}

with main

test "a household is told what it can cook, a page at a time" {
  with_catalog(brunch, () => {
    (ann, home) = member_with("120 g flour, 284 ml milk, 50 ml lemon, 1 kg sugar")
    expect ann.get("{home}/dinners?eating=2").int_at("dinners.size") == 1

    // The pancakes take 50 ml of milk directly, and 235 ml in place of buttermilk.
    _ = buy(ann, home, "1 ml milk")
    first = ann.get("{home}/dinners?eating=2&limit=1")
    expect first.text_at("dinners.0.title") == "Pancakes"
    expect portions_at(first, "dinners.0.ingredients")
      == "1 cup flour, 1 cup buttermilk, 50 ml milk"
    expect portions_at(first, "dinners.0.ingredients.1.replaced_by") == "235 ml milk, 15 ml lemon"
    second = ann.get("{home}/dinners?eating=2&after={first.int_at("next")}")
    expect second.int_at("dinners.size") == 1 and second.text_at("dinners.0.title") == "Lemonade"

    expect ann.get("{home}/dinners?eating=3").int_at("dinners.size") == 0
    for query in ["", "?eating=0"] { expect ann.get("{home}/dinners{query}").status() == 400 }
  })
}

test "older replacements are tried first, and the next takes over when one is withdrawn" {
  with_catalog([], () => {
    (ed, ann) = (add_account("ed", "editor").client, add_account("ann", "member").client)
    expect ed.post("/recipes", recipe_body("Lassi", 1, "1 cup buttermilk")).status() == 201

    // Neither the names nor the amounts are in the order of age.
    published = ["200 ml milk", "300 g sugar", "2 each egg"]
    ids = published.map(parts => add_replacement(ed, "1 cup buttermilk", parts).int_at("id"))
    home = add_household(ann)
    _ = buy(ann, home, published.join(", "))
    for at, parts in published {
      menu = ann.get("{home}/dinners?eating=1")
      expect portions_at(menu, "dinners.0.ingredients.0.replaced_by") == parts
      expect menu.int_at("dinners.0.ingredients.0.replacement_id") == ids[at]
      expect ed.delete("/replacements/{ids[at]}").status() == 204
    }

    expect ann.get("{home}/dinners?eating=1").int_at("dinners.size") == 0
  })
}

test "buying exactly the shopping list makes its meals possible together" {
  with_catalog(brunch, () => {
    (ann, home) = member_with("1 cup flour, 300 ml milk, 20 ml lemon")

    // The spare 200 ml of milk stands in for the buttermilk of the two smaller meals.
    list = list_for(ann, home, three_meals)
    expect portions_at(list, "buy") == "375 ml buttermilk, 1 each egg, 220 g flour"
    expect portions_at(list, "meals.1.ingredients.1.replaced_by") == "47 ml milk, 3 ml lemon"
    expect list.int_at("meals.1.ingredients.1.replacement_id") == 1
    expect buy(ann, home, portions_at(list, "buy")).status() == 204
    expect list_for(ann, home, three_meals).int_at("buy.size") == 0

    unknown = list_for(ann, home, [(9, 1)])
    expect unknown.status() == 400 and unknown.text_at("field") == "meals[0].recipe_id"
  })
}

test "the suggested purchase makes its dinners possible" {
  with_catalog(brunch, () => {
    ann = add_account("ann", "member").client
    home = add_household(ann)
    expect ann.get("{home}/best-purchase?eating=4").json_at("buy") == "null"

    _ = buy(ann, home, "1 kg flour, 1000 ml milk, 6 each egg, 1 kg sugar")
    best = ann.get("{home}/best-purchase?eating=4")
    expect best.json_at("buy") == json.encode(portion("100 ml lemon"))
    expect best.int_at("new_dinners.size") == 3
    _ = buy(ann, home, "100 ml lemon")
    expect ann.get("{home}/dinners?eating=4").int_at("dinners.size") == 3
  })
}

test "answers follow an editor's correction of a conversion" {
  with_catalog(brunch, () => {
    ed = add_account("ed", "editor").client
    (ann, home) = member_with("1 kg flour, 1000 ml milk, 1000 ml buttermilk")
    expect ann.get("{home}/dinners?eating=4").int_at("dinners.size") == 1
    expect put_ingredient(ed, "flour").status() == 204
    expect ann.get("{home}/dinners?eating=4").int_at("dinners.size") == 0
    best = ann.get("{home}/best-purchase?eating=4")
    expect best.json_at("buy") == json.encode(portion("1 each egg"))
  })
}

test "someone in two households is answered from the pantry that they ask about" {
  with_catalog(brunch, () => {
    ann = add_account("ann", "member").client
    (home, cabin) = (add_household(ann), add_household(ann, "Cabin"))
    _ = buy(ann, home, "50 ml lemon")
    _ = buy(ann, cabin, "40 g sugar")
    for (path, lacking) in [(home, "40 g sugar"), (cabin, "50 ml lemon")] {
      expect ann.get("{path}/dinners?eating=2").int_at("dinners.size") == 0
      expect ann.get("{path}/best-purchase?eating=2").json_at("buy")
        == json.encode(portion(lacking))
    }
  })
}

// advice.tests has the model judge these answers. This shows that saving and loading loses nothing.
test "the server answers from just what was published and recorded" (seed: u64) {
  with_server(() => {
    var rng = random.new(seed)
    (model, ann) = (random_model(edit rng), add_account("ann", "member").client)
    publish_model(model)
    for _ in 0..3 {
      stocked = Model { ..model, stock: model.random_stock(edit rng) }
      (home, kitchen) = (add_household(ann), stocked.kitchen())
      expect buy(ann, home, written(stocked.stock)).status() == 204

      eating = random_people(edit rng)
      expect ann.get("{home}/dinners?eating={eating}").body
        == json.encode(advice.menu(kitchen, model.recipes, eating, 100))
      expect ann.get("{home}/best-purchase?eating={eating}").body
        == json.encode(advice.best_purchase(kitchen, model.recipes, eating))

      meals = model.random_meals(edit rng)
      expect list_for(ann, home, meals.map(meal => (meal.recipe.id, Int(meal.eating)))).body
        == json.encode(list_limit.list_if_it_fits(kitchen, meals))
    }
  })
}
