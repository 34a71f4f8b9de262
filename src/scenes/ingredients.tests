// Publishing ingredients. whole.tests has what it means for one to be whole.
import sql
import tasks
import ../main { before_add_ingredient_whole, with_old_data, with_server }
import ./requests { add_account, admin, definition_of, put_ingredient, set_whole }

with main

test "an editor publishes an ingredient with a conversion that can't contradict itself" {
  with_server(() => {
    (ed, ann) = (add_account("ed", "editor").client, add_account("ann", "member").client)
    expect put_ingredient(ann, "flour").status() == 403
    expect put_ingredient(ed, "Rye Flour", ["1 ml", "1 each"]).status() == 204
    expect put_ingredient(ed, "rye flour", ["120 g", "240 ml"]).status() == 204
    expect put_ingredient(ed, "salt", ["1 g"]).status() == 400
    expect put_ingredient(ed, "salt", ["1 g", "2 g"]).text_at("field") == "conversion"
    expect put_ingredient(ed, "salt", ["1 g", "1 pinch"]).text_at("field") == "conversion[1].unit"
    expect ann.get("/ingredients").json_at("items")
      == `[{"name":"rye flour","conversion":[{"amount":"120","unit":"g"},{"amount":"240","unit":"ml"}],"whole":false}]`
  })
}

test "an editor marks an ingredient whole, and a field that's left out stays as it was" {
  with_server(() => {
    ed = add_account("ed", "editor").client
    expect put_ingredient(ed, "egg", ["1 each", "50 g"]).status() == 204
    expect ed.put("/ingredients/onion", `{}`).status() == 204
    expect set_whole(ed, "egg", true) == 204
    expect definition_of("egg") == ("1 each = 50 g", true) and definition_of("onion") == ("", false)

    expect put_ingredient(ed, "egg", ["1 each", "50 g"]).status() == 204
    expect ed.put("/ingredients/egg", `{}`).status() == 204
    expect definition_of("egg") == ("1 each = 50 g", true)

    expect ed.put("/ingredients/egg", `{"conversion":[]}`).status() == 204
    expect definition_of("egg") == ("", true)
    expect set_whole(ed, "egg", false) == 204 and definition_of("egg") == ("", false)
    expect set_whole(ed, "bun", true) == 204 and definition_of("bun") == ("", true)
  })
}

test "a refused change to an ingredient changes neither field" {
  with_server(() => {
    (ed, ann) = (add_account("ed", "editor").client, add_account("ann", "member").client)
    expect put_ingredient(ed, "egg", ["1 each", "50 g"]).status() == 204
    expect set_whole(ed, "egg", true) == 204 and set_whole(ann, "egg", false) == 403
    for (body, field) in [
      (`{"whole":"yes"}`, "whole"),
      (`{"whole":"false"}`, "whole"),
      (`{"whole":null}`, "whole"),
      (`{"whole":0,"conversion":[]}`, "whole"),
      (`{"whole":false,"conversion":null}`, "conversion"),
      (`{"whole":false,"conversion":[{"amount":1,"unit":"g"}]}`, "conversion"),
    ] {
      reply = ed.put("/ingredients/egg", body)
      expect reply.status() == 400 and reply.text_at("field") == field
    }

    expect definition_of("egg") == ("1 each = 50 g", true)
  })
}

test "editors who each set one of an ingredient's fields at once both have their way" {
  with_server(() => {
    editors = ["ed", "flo"].map(name => add_account(name, "editor").client)
    for (weight, whole) in [("50 g", true), ("60 g", false)] {
      statuses = tasks.map_index(2, at => {
        if at == 0 { return set_whole(editors[at], "egg", whole) }
        put_ingredient(editors[at], "egg", ["1 each", weight]).status()
      })

      expect statuses == [204, 204] and definition_of("egg") == ("1 each = {weight}", whole)
    }
  })
}

const old_egg: Sql = """
  insert into ingredient values ('egg');
  insert into conversion values ('egg', 0, 1, 'each'), ('egg', 1, 50, 'g')
  """

test "an ingredient that was saved before any could be whole isn't, until it's marked" {
  with_old_data(before_add_ingredient_whole, old_egg, () => {
    expect definition_of("egg") == ("1 each = 50 g", false)
    expect set_whole(admin(), "egg", true) == 204
    expect definition_of("egg") == ("1 each = 50 g", true)
  })
}
