// Recording purchases and measurements.
import sql
import tasks
import ../main { before_add_stock_less, with_old_data, with_server }
import ./catalog { member_with, with_catalog }
import ./requests {
  add_account, add_household, admin, buy, let_in, list_for, measure, pantry_of, portions_at,
  put_ingredient, recipe_body,
}

with main

test "a purchase adds to the pantry, and a new measurement replaces what was there" {
  with_catalog([], () => {
    ann = add_account("ann", "member").client
    home = add_household(ann)
    expect buy(ann, home, "0.1 kg flour, 1 cup flour, 0.2 kg flour, 2 each egg").status() == 204
    expect buy(ann, home, "1 each egg, 1 g saffron").text_at("field") == "items[1].ingredient"
    expect pantry_of(ann, home) == "2 each egg, 1 cup flour, 0.3 kg flour"

    expect measure(ann, home, "250 g Flour").status() == 204
    expect measure(ann, home, "1 sack flour").status() == 400
    expect measure(ann, home, "1 g saffron").status() == 404
    expect ann.delete("{home}/pantry/egg").status() == 204
    expect pantry_of(ann, home) == "250 g flour"
  })
}

test "a measurement replaces the stock of every kind, even one that it doesn't convert to" {
  with_catalog([], () => {
    tart =
      admin().post("/recipes", recipe_body("Tart", 4, "2 each lemon, 30 ml lemon")).int_at("id")
    (ann, home) = member_with("3 each lemon, 20 ml lemon")
    expect portions_at(list_for(ann, home, [(tart, 4)]), "buy") == "10 ml lemon"

    expect measure(ann, home, "50 ml lemon").status() == 204
    expect pantry_of(ann, home) == "50 ml lemon"
    expect portions_at(list_for(ann, home, [(tart, 4)]), "buy") == "2 each lemon"
  })
}

test "a name with ß is one ingredient, however it's spelled" {
  with_server(() => {
    expect put_ingredient(admin(), "Weißwurst").status() == 204

    // These are JSON, so that it's the server that reads the names.
    (ann, home) = member_with(`[{"ingredient":"WEISSWURST","amount":2,"unit":"each"}]`)
    expect buy(ann, home, `[{"ingredient":"weißwurst","amount":1,"unit":"each"}]`).status() == 204
    expect ann.get("{home}/pantry").json_at("items")
      == `[{"ingredient":"weisswurst","amount":"3","unit":"each"}]`
  })
}

test "purchases that members record at once all count" {
  with_catalog([], () => {
    (ann, bo) = (add_account("ann", "member"), add_account("bo", "member"))
    home = add_household(ann.client)
    let_in(ann.client, home, bo.client)
    statuses = tasks.map_index(6, at => {
      if at % 2 == 0 {
        buy(ann.client, home, "1 each egg, 100 ml milk").status()
      } else {
        buy(bo.client, home, "10 ml milk, 2 each egg").status()
      }
    })

    expect statuses.all(status => status == 204)
    expect pantry_of(bo.client, home) == "9 each egg, 330 ml milk"
  })
}

test "a purchase that's sent again under its key counts once, whatever failed" {
  with_catalog([], () => {
    ann = add_account("ann", "member").client
    (home, retrying) = (add_household(ann), ann.with_header("idempotency-key", "k"))
    _ = simulate(() => buy(retrying, home, "6 each egg, 1 kg flour"))
    expect buy(retrying, home, "6 each egg, 1 kg flour").status() == 204
    expect pantry_of(ann, home) == "6 each egg, 1 kg flour"
  })
}

test "a key stands for one member's purchase, even while its repeats overlap" {
  with_catalog([], () => {
    (ann, bo) = (add_account("ann", "member"), add_account("bo", "member"))
    (home, cabin) = (add_household(ann.client), add_household(ann.client, "Cabin"))
    let_in(ann.client, home, bo.client)

    // Both happen to choose the same key, and each sends the purchase twice at once.
    members = [ann, bo].map(member => member.client.with_header("idempotency-key", "k"))
    statuses = tasks.map_index(4, at => buy(members[at % 2], home, "6 each egg").status())
    expect statuses == [204, 204, 204, 204]
    expect pantry_of(ann.client, home) == "12 each egg"

    // Another purchase under a used key is refused, and isn't passed off as done.
    expect buy(members[0], home, "1 kg flour").text_at("code") == "key_reused"
    expect buy(members[0], cabin, "6 each egg").text_at("code") == "key_reused"
    expect pantry_of(ann.client, home) == "12 each egg" and pantry_of(ann.client, cabin) == ""
  })
}

const old_pantry: Sql = """
  insert into ingredient values ('rice');
  insert into household (id, name, owner_id) values ('tenant:1', 'Old', '1');
  insert into st_seat (tenant, who, role) values ('tenant:1', '1', 'owner');
  insert into stock values ('tenant:1', 'rice', 'g', 33.333333333333), ('tenant:1', 'rice', 'ml', 2.50)
  """

test "a pantry that was saved before meals were recorded keeps its amounts" {
  with_old_data(before_add_stock_less, old_pantry, () => {
    expect pantry_of(admin(), "/households/tenant:1") == "33.333333333333 g rice, 2.5 ml rice"

    // That's just short of a third of 100 g, though a third would be shown the same.
    expect admin().post("/recipes", recipe_body("Pilaf", 3, "100 g rice")).status() == 201
    expect portions_at(list_for(admin(), "/households/tenant:1", [(1, 1)]), "buy") == "1 g rice"
  })
}
