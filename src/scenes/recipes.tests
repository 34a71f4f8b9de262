// Publishing recipes and replacements.
import json
import ../main
import ../samples { portions }
import ./catalog { with_catalog }
import ./requests { add_account, add_replacement, recipe_body }

with main

test "an editor publishes, corrects and withdraws a recipe" {
  with_catalog([], () => {
    (ed, ann) = (add_account("ed", "editor").client, add_account("ann", "member").client)
    draft = recipe_body("Pancakes", 4, "1 cup flour, 2 each egg")
    path = "/recipes/{ed.post("/recipes", draft).int_at("id")}"
    expect ann.post("/recipes", draft).status() == 403
    expect ann.put(path, draft).status() == 403 and ann.delete(path).status() == 403

    expect ed.put(path, recipe_body("Crepes", 2, "0.5 cup milk")).status() == 204
    expect ann.get(path).json_at("ingredients") == json.encode(portions("0.5 cup milk"))
    expect ann.get("/recipes").json_at("items") == `[{"id":1,"title":"Crepes","serves":2}]`

    expect ed.delete(path).status() == 204
    expect ann.get(path).status() == 404 and ed.put(path, draft).status() == 404
  })
}

test "recipes are listed a page at a time, and each keeps its method" {
  with_catalog([], () => {
    ed = add_account("ed", "editor").client
    pilaf = json.object()
      .text("title", "Pilaf")
      .int("serves", 3)
      .put("ingredients", portions("100 g rice"))
      .text("method", "Rinse.\nBoil.")
    expect ed.post("/recipes", pilaf.finish()).status() == 201
    for title in ["Congee", "Risotto"] {
      expect ed.post("/recipes", recipe_body(title, 3, "100 g rice")).status() == 201
    }

    first = ed.get("/recipes?limit=2")
    expect first.json_at("items")
      == `[{"id":1,"title":"Pilaf","serves":3},{"id":2,"title":"Congee","serves":3}]`
    second = ed.get("/recipes?limit=2&after={first.text_at("next")}")
    expect second.body == `{"items":[{"id":3,"title":"Risotto","serves":3}]}`

    expect ed.get("/recipes/1").text_at("method") == "Rinse.\nBoil."
    expect ed.get("/recipes/2").text_at("method") == ""
  })
}

test "a recipe that can't be measured is refused, and leaves the last one as it was" {
  with_catalog([], () => {
    ed = add_account("ed", "editor").client
    path = "/recipes/{ed.post("/recipes", recipe_body("Tea", 1, "1 cup milk")).int_at("id")}"
    before = ed.get(path).body
    for (draft, field) in [
      (recipe_body("Chai", 1, "1 g sugar, 1 g tea"), "ingredients[1].ingredient"),
      (recipe_body("Chai", 1, "1 lump sugar"), "ingredients[0].unit"),
      (recipe_body("Chai", 1, ""), "ingredients"),
      (recipe_body("Chai", 0, "1 g sugar"), "serves"),
    ] {
      reply = ed.put(path, draft)
      expect reply.status() == 400 and reply.text_at("field") == field
    }

    expect ed.get(path).body == before
  })
}

test "an editor publishes and withdraws a replacement" {
  with_catalog([], () => {
    (ed, ann) = (add_account("ed", "editor").client, add_account("ann", "member").client)
    parts = "240 ml milk, 10 ml lemon"
    expect add_replacement(ann, "1 cup buttermilk", parts).status() == 403
    expect add_replacement(ed, "1 cup kefir", parts).text_at("field") == "replaces.ingredient"
    expect add_replacement(ed, "1 cup buttermilk", "").status() == 400
    expect add_replacement(ed, "1 cup milk", "1 cup buttermilk").status() == 201
    id = add_replacement(ed, "1 cup buttermilk", parts).int_at("id")

    // The catalog already had one for buttermilk.
    found = ann.get("/replacements?ingredient=Buttermilk")
    expect found.int_at("items.size") == 2
    expect found.json_at("items.1.parts") == json.encode(portions(parts))
    expect ann.delete("/replacements/{id}").status() == 403
    expect ed.delete("/replacements/{id}").status() == 204
    expect ann.get("/replacements").int_at("items.size") == 2
  })
}
