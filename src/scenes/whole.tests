// Cooking and buying ingredients that are whole, such as eggs.
import json
import ../main { with_server }
import ../samples { portion }
import ./catalog { member_with, with_catalog }
import ./requests {
  add_account, add_household, add_replacement, admin, buy, cook, cook_as_shown, definition_of,
  dinner_lines, dinners_at, lacks, list_for, pantry_of, portions_at, put_ingredient, put_unit,
  recipe_body, set_whole, undo,
}

with main

const omelette = 1

// Makes the catalog's eggs whole, and adds recipes and replacements that use them.
fn with_whole_eggs(scene: fn()) {
  with_catalog([], () => {
    expect put_unit(admin(), "dozen", "count", "12").status() == 204
    for name in ["onion", "mayonnaise", "flax"] {
      expect put_ingredient(admin(), name).status() == 204
    }

    for body in [
      recipe_body("Omelette", 4, "6 each egg, 60 ml milk"),
      recipe_body("Frittata", 8, "1 dozen egg, 1 each onion"),
      recipe_body("Glaze", 4, "30 g egg"),
      recipe_body("Salad", 4, "100 g mayonnaise"),
    ] {
      expect admin().post("/recipes", body).status() == 201
    }

    expect add_replacement(admin(), "1 each egg", "7 g flax").status() == 201
    expect add_replacement(admin(), "200 g mayonnaise", "1 each egg, 160 ml oil").status() == 201
    expect set_whole(admin(), "egg", true) == 204
    scene()
  })
}

const for_omelettes: Str = "12 each egg, 500 ml milk, 2 each onion"

test "dinners call for whole eggs for as long as eggs are marked, and recipes stay as written" {
  with_whole_eggs(() => {
    (ann, home) = member_with(for_omelettes)
    expect dinner_lines(ann, home, 3)
      == ["5 each egg, 45 ml milk", "5 each egg, 0.375 each onion", "22.5 g egg"]
    expect dinner_lines(ann, home, 2)[0] == "3 each egg, 30 ml milk"
    expect portions_at(ann.get("/recipes/2"), "ingredients") == "1 dozen egg, 1 each onion"

    expect set_whole(admin(), "egg", false) == 204
    expect dinner_lines(ann, home, 3)
      == ["4.5 each egg, 45 ml milk", "0.375 dozen egg, 0.375 each onion", "22.5 g egg"]
  })
}

test "an omelette for three takes five eggs, whether or not they have a conversion" {
  with_whole_eggs(() => {
    (ann, home) = member_with(for_omelettes)
    for change in [`{}`, `{"conversion":[]}`] {
      expect admin().put("/ingredients/egg", change).status() == 204
      meal = cook(ann, home, omelette, 3)
      expect portions_at(meal, "took") == "5 each egg, 45 ml milk"
      expect pantry_of(ann, home) == "7 each egg, 455 ml milk, 2 each onion"
      expect undo(ann, home, meal) == 204 and pantry_of(ann, home) == for_omelettes
    }
  })
}

test "whole eggs are taken by weight, and the record stays when they're no longer whole" {
  with_whole_eggs(() => {
    (ann, home) = member_with("1000 g egg, 500 ml milk")
    meal = cook(ann, home, omelette, 3)
    expect portions_at(meal, "took") == "250 g egg, 45 ml milk"

    expect set_whole(admin(), "egg", false) == 204
    expect ann.get("{home}/cooked").json_at("items") == "[{meal.body}]"
    expect undo(ann, home, meal) == 204 and pantry_of(ann, home) == "1000 g egg, 500 ml milk"
  })
}

test "a pantry may hold half an egg, and gives five whole ones in its own units" {
  with_whole_eggs(() => {
    (ann, home) = member_with("4.5 each egg, 45 ml milk")
    expect lacks(cook(ann, home, omelette, 3)) == "1 each egg"
    _ = buy(ann, home, "1 dozen egg")
    expect portions_at(cook(ann, home, omelette, 3), "took")
      == "0.416666666667 dozen egg, 45 ml milk"
    expect pantry_of(ann, home) == "0.583333333333 dozen egg, 4.5 each egg"
  })
}

test "a replacement stands in for whole eggs, or calls for them, and is recorded that way" {
  (stock, eating, lines, parts, took) = each(
    ("100 g flax, 500 ml milk", 3, "5 each egg, 45 ml milk", "35 g flax", "35 g flax, 45 ml milk"),
    (
      "12 each egg, 500 ml oil",
      2,
      "50 g mayonnaise",
      "1 each egg, 40 ml oil",
      "1 each egg, 40 ml oil",
    ),
  )

  with_whole_eggs(() => {
    (ann, home) = member_with(stock)
    at = dinner_lines(ann, home, eating).find(lines) else panic("that dinner is listed")
    menu = ann.get("{home}/dinners?eating={eating}")
    expect portions_at(menu, "dinners.{at}.ingredients.0.replaced_by") == parts
    expect portions_at(cook_as_shown(ann, home, dinners_at(menu, "dinners")[at]), "took") == took
  })
}

test "a list buys whole eggs, and shows them in its meal" {
  with_whole_eggs(() => {
    (ann, home) = member_with("")
    list = list_for(ann, home, [(omelette, 3)])
    expect portions_at(list, "buy") == "5 each egg, 45 ml milk"
    expect portions_at(list, "meals.0.ingredients") == "5 each egg, 45 ml milk"
  })
}

test "whole eggs are bought by the egg, even if their conversion starts with their weight" {
  with_server(() => {
    (ed, ann) = (admin(), add_account("ann", "member").client)
    expect put_ingredient(ed, "egg", ["50 g", "1 each"]).status() == 204
    expect set_whole(ed, "egg", true) == 204
    expect ed.post("/recipes", recipe_body("Omelette", 4, "6 each egg")).int_at("id") == omelette
    glaze = ed.post("/recipes", recipe_body("Glaze", 4, "30 g egg")).int_at("id")

    home = add_household(ann)
    _ = buy(ann, home, "0.5 each egg")
    expect portions_at(list_for(ann, home, [(omelette, 3)]), "buy") == "5 each egg"
    expect lacks(cook(ann, home, omelette, 3)) == "5 each egg"
    best = ann.get("{home}/best-purchase?eating=3")
    expect best.json_at("buy") == json.encode(portion("5 each egg"))
    expect best.json_at("new_dinners") == `[{"recipe_id":1,"title":"Omelette"}]`

    list = list_for(ann, add_household(ann, "Cabin"), [(glaze, 4)])
    expect portions_at(list, "buy") == "1 each egg"
    expect portions_at(list, "meals.0.ingredients") == "30 g egg"
    expect definition_of("egg") == ("50 g = 1 each", true)

    expect set_whole(ed, "egg", false) == 204
    expect portions_at(list_for(ann, home, [(omelette, 3)]), "buy") == "200 g egg"
  })
}

test "whole eggs are bought by the egg only while their conversion has a count" {
  with_server(() => {
    expect put_ingredient(admin(), "egg", ["50 g", "45 ml", "1 each"]).status() == 204
    expect set_whole(admin(), "egg", true) == 204
    custard =
      admin().post("/recipes", recipe_body("Custard", 4, "100 ml egg, 30 g egg")).int_at("id")
    (ann, home) = member_with("")
    expect portions_at(list_for(ann, home, [(custard, 4)]), "buy") == "3 each egg"

    expect put_ingredient(admin(), "egg", ["50 g", "45 ml"]).status() == 204
    expect definition_of("egg") == ("50 g = 45 ml", true)
    expect portions_at(list_for(ann, home, [(custard, 4)]), "buy") == "142 g egg"
  })
}
