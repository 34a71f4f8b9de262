// Very small amounts, and very long ones.
import random
import server/scenarios { TestClient }
import ../amount { Amount }
import ../kitchen { People }
import ../main { with_server }
import ../model { Model, random_model }
import ../quota
import ../samples { amount_of, written }
import ./catalog { publish_model, with_catalog }
import ./requests {
  add_account, add_household, add_replacement, admin, buy, cook_as_shown, dinner_lines, dinners_at,
  list_for, portions_at, put_ingredient, put_unit, recipe_body, undo,
}

with main

// ## Small amounts

test "a risotto for one isn't shown with ten times its saffron" {
  with_catalog([], () => {
    expect put_ingredient(admin(), "saffron").status() == 204
    risotto = recipe_body("Risotto", 4, "0.0004 kg saffron, 0.35 kg rice")
    (id, home) = (admin().post("/recipes", risotto).int_at("id"), add_household(admin()))
    _ = buy(admin(), home, "0.4 g saffron, 1 kg rice")
    for (eating, lines) in [
      (1, "0.0001 kg saffron, 0.0875 kg rice"),
      (3, "0.0003 kg saffron, 0.263 kg rice"),
      (4, "0.0004 kg saffron, 0.35 kg rice"),
    ] {
      expect dinner_lines(admin(), home, eating) == [lines]
      expect portions_at(list_for(admin(), home, [(id, eating)]), "meals.0.ingredients") == lines
    }
  })
}

test "a small line or part is shown to three digits, half up, and never as zero" {
  with_catalog([], () => {
    for name in ["butter", "salt"] { expect put_ingredient(admin(), name).status() == 204 }
    expect add_replacement(admin(), "1 kg butter", "0.8 kg oil").status() == 201
    brine = "0.09996 kg salt, 0.01245 kg salt, 0.000000000001 kg salt"
    for body in [recipe_body("Sauce", 3, "0.1 kg butter"), recipe_body("Brine", 4, brine)] {
      expect admin().post("/recipes", body).status() == 201
    }

    home = add_household(admin())
    _ = buy(admin(), home, "1 kg oil, 1 kg salt")
    expect dinner_lines(admin(), home, 2)[0] == "0.0667 kg butter"
    menu = admin().get("{home}/dinners?eating=2")
    expect portions_at(menu, "dinners.0.ingredients.0.replaced_by") == "0.0533 kg oil"
    expect dinner_lines(admin(), home, 4)[1]
      == "0.1 kg salt, 0.0125 kg salt, 0.000000000001 kg salt"
    expect dinner_lines(admin(), home, 1)[1]
      == "0.025 kg salt, 0.00311 kg salt, 0.000000000001 kg salt"
  })
}

// ## Long amounts

test "a list or a best purchase with more than 12 digits can be recorded" {
  with_catalog([:dressing], () => {
    (ed, ann) = (add_account("ed", "editor").client, add_account("ann", "member").client)
    feast = ed.post("/recipes", recipe_body("Feast", 1, "999999999999 g rice")).int_at("id")
    rice = `{"ingredient":"rice","amount":"1999999999998","unit":"g"}`

    home = add_household(ann)
    expect list_for(ann, home, [(feast, 2)]).json_at("buy") == "[{rice}]"
    expect buy(ann, home, "[{rice}]").status() == 204
    expect ann.get("{home}/pantry").json_at("items") == "[{rice}]"
    expect list_for(ann, home, [(feast, 2)]).json_at("buy") == "[]"

    cabin = add_household(ann, "Cabin")
    _ = buy(ann, cabin, "1000 ml oil")
    best = ann.get("{cabin}/best-purchase?eating=2")
    expect best.json_at("buy") == rice
    expect best.json_at("new_dinners") == `[{"recipe_id":2,"title":"Feast"}]`
    expect buy(ann, cabin, "[{rice}]").status() == 204
    menu = ann.get("{cabin}/dinners?eating=2")
    expect menu.text_at("dinners.0.title") == "Dressing"
    expect menu.text_at("dinners.1.title") == "Feast"
  })
}

// The amount is JSON, so it may be a number or a string.
fn grams_of_rice(amount: Str) -> Text { `{"ingredient":"rice","amount":` + amount + `,"unit":"g"}` }

test "a purchase takes 174 digits before the point and 12 after it, and adds them exactly" {
  with_catalog([:dressing], () => {
    ann = add_account("ann", "member").client
    (home, longest) = (add_household(ann), "{"9".repeat(174)}.999999999999")
    for (amount, status) in [("9{longest}", 400), ("{longest}9", 400), (longest, 204)] {
      for sent in [amount, "\"{amount}\""] {
        expect buy(ann, home, "[{grams_of_rice(sent)}]").status() == status
      }
    }

    expect ann.get("{home}/pantry").text_at("items.0.amount") == "1{"9".repeat(174)}.999999999998"
  })
}

test "no other request takes 13 digits" {
  with_catalog([:dressing], () => {
    ed = add_account("ed", "editor").client
    (home, long, short) = (add_household(ed), grams_of_rice("#"), grams_of_rice("1"))
    recipe = `{"title":"Feast","serves":1,"ingredients":[` + long + "]}"
    for (method, path, body) in [
      ("POST", "/recipes", recipe),
      ("PUT", "/recipes/1", recipe),
      ("POST", "/replacements", `{"replaces":` + long + `,"parts":[` + short + "]}"),
      ("POST", "/replacements", `{"replaces":` + short + `,"parts":[` + long + "]}"),
      ("PUT", "/units/vat", `{"kind":"volume","size":#}`),
      ("PUT", "/units/t", `{"kind":"volume","size":15,"corrects":#}`),
      (
        "PUT",
        "/ingredients/oil",
        `{"conversion":[{"amount":#,"unit":"g"},{"amount":1,"unit":"t"}]}`,
      ),
      ("PUT", "{home}/pantry/rice", `{"amount":#,"unit":"g"}`),
    ] {
      reply = ed.call(method, path, body.replace("#", "1000000000000"))
      expect reply.status() == 400 and reply.text_at("error").contains("at most 12 digits")
    }
  })
}

const least_amount: Str = "0.000000000001"
const most_amount: Str = "999999999999.999999999999"
const most_people = 1_000

// If one of these limits is raised, the tests below have to try the new one.
expect People.of(most_people + 1) is none
expect Amount.read(each("9{most_amount}", "{most_amount}9")) is none

// The items are accepted, and an empty pantry that's given them holds exactly those.
fn expect_recorded(client: TestClient, home: Str, items: Str) {
  empty = add_household(client)
  for path in [home, empty] { expect buy(client, path, items).status() == 204 }
  expect client.get("{empty}/pantry").json_at("items") == items
}

fn extreme_amount(edit rng: random.Rng) -> Amount {
  amount_of([least_amount, "7", most_amount, most_amount][rng.below(4)])
}

fn extreme_model(edit rng: random.Rng) -> Model {
  var model = random_model(edit rng)
  for edit unit in model.units {
    if unit.name.text() != unit.kind.base_unit { unit.size = extreme_amount(edit rng) }
  }

  for edit ingredient in model.ingredients {
    for edit same in ingredient.conversion { same.amount = extreme_amount(edit rng) }
  }

  for edit replacement in model.replacements {
    replacement.replaces.amount = extreme_amount(edit rng)
    for edit part in replacement.parts { part.amount = extreme_amount(edit rng) }
  }

  for edit recipe in model.recipes {
    for edit line in recipe.ingredients { line.amount = extreme_amount(edit rng) }
  }

  for edit held in model.stock { held.amount = extreme_amount(edit rng) }
  model
}

test "whatever a household is told to buy can be recorded as it was given" (seed: u64) {
  with_server(() => {
    var rng = random.new(seed)
    (model, ann) = (extreme_model(edit rng), add_account("ann", "member").client)
    publish_model(model)
    home = add_household(ann)
    expect buy(ann, home, written(model.stock)).status() == 204
    for recipe in model.recipes {
      eating = [1, 7, most_people][rng.below(3)]
      best = ann.get("{home}/best-purchase?eating={eating}").json_at("buy")
      if best != "null" { expect_recorded(ann, home, "[{best}]") }

      expect_recorded(
        ann,
        home,
        list_for(ann, home, List.filled(2, (recipe.id, eating))).json_at("buy"),
      )
      expect list_for(ann, home, List.filled(2, (recipe.id, eating))).json_at("buy") == "[]"
    }
  })
}

test "the most that a household can be told to buy can be recorded" {
  with_server(() => {
    // Whatever multiplies an amount is as large as it may be, and whatever divides it is as small.
    (ed, ann) = (admin(), add_account("ann", "member").client)
    for kind in ["weight", "volume"] {
      expect put_unit(ed, "most-{kind}", kind, most_amount).status() == 204
      expect put_unit(ed, "least-{kind}", kind, least_amount).status() == 204
    }

    (heavy, small) = ("{most_amount} most-weight", "{least_amount} least-volume")
    for name in ["oats", "rice"] {
      expect put_ingredient(ed, name, [heavy, small]).status() == 204
    }

    parts = List.filled(quota.parts_in_a_replacement, "{most_amount} most-volume oats").join(", ")
    expect add_replacement(ed, "{least_amount} least-weight rice", parts).status() == 201
    lines = List.filled(quota.lines_in_a_recipe, "{most_amount} most-volume rice").join(", ")
    feast = ed.post("/recipes", recipe_body("Feast", 1, lines)).int_at("id")

    (home, cabin, eating) = (add_household(ann), add_household(ann), most_people)
    list = list_for(ann, home, List.filled(quota.meals_on_a_list, (feast, eating)))
    expect list.text_at("buy.0.amount").size == 79
    best = ann.get("{cabin}/best-purchase?eating={eating}")
    expect best.text_at("buy.amount").size == 174

    expect_recorded(ann, home, list.json_at("buy"))
    expect list_for(ann, home, List.filled(quota.meals_on_a_list, (feast, eating))).json_at("buy")
      == "[]"
    expect_recorded(ann, cabin, "[{best.json_at("buy")}]")
    expect ann.get("{cabin}/dinners?eating={eating}").int_at("dinners.size") == 1

    // That dinner lacks as much in an empty pantry, and its record can be read back.
    dinner = dinners_at(ann.get("{cabin}/dinners?eating={eating}"), "dinners")[0]
    tent = add_household(ann)
    refused = cook_as_shown(ann, tent, dinner)
    expect refused.json_at("lacks") == "[{best.json_at("buy")}]"
    expect_recorded(ann, tent, refused.json_at("lacks"))
    meal = cook_as_shown(ann, tent, dinner)
    expect ann.get("{tent}/cooked").json_at("items") == "[{meal.body}]"
    expect undo(ann, tent, meal) == 204
    expect ann.get("{tent}/pantry").json_at("items") == refused.json_at("lacks")
  })
}
