// These find each route by themselves, and look for one that leaks a household's data or fails.
import server/access_test { Customer }
import server/request_search
import server/two_worlds
import ../main
import ./catalog { brunch, three_meals, with_catalog, with_lemon }
import ./requests {
  add_account, add_household, add_replacement, buy, cook, let_in, list_for, measure, put_ingredient,
  put_unit, recipe_body,
}

with main

fn with_brunch(scene: fn()) { with_catalog(brunch, scene) }

// The test below knows a leak by a customer's name, and these answers have none. So this compares
// all that outsiders are sent when Ann's pantry has something in it, and when it doesn't.
test "nothing that an outsider is sent depends on a household's pantry" {
  set_time_limit(5m)
  two_worlds.run(with_brunch, worlds => {
    // Bo is as close as an outsider gets: an admin, who used to live with Ann.
    (ann, bo) = (add_account("ann", "member").client, add_account("bo", "admin"))
    (home, next_door) = (add_household(ann), add_household(bo.client, "Next door"))
    let_in(ann, home, bo.client)
    expect ann.delete("{home}/members/{bo.id}").status() == 204
    _ = buy(bo.client, next_door, "40 g sugar")

    stock = "1 kg flour, 1000 ml milk, 100 ml lemon, 1 kg sugar"
    _ = worlds.secretly(owner: ann, outsiders: [bo.client], () => buy(ann, home, stock))

    // Ann asks first, in case her answer is kept for the next caller.
    for client in [ann, bo.client] {
      for path in [home, next_door] {
        _ = client.get("{path}/dinners?eating=2")
        _ = client.get("{path}/best-purchase?eating=2")
        _ = list_for(client, path, three_meals)
      }
    }
  })
}

fn set_up_household(name: Str) -> Customer {
  owner = add_account(name, "member")
  (other, spare) = (add_account("{name} two", "member"), add_account("{name} three", "member"))
  home = add_household(owner.client, name)
  for guest in [other, spare] { let_in(owner.client, home, guest.client) }
  _ = buy(owner.client, home, "1 kg flour, 1000 ml milk, 100 ml lemon")
  _ = measure(owner.client, home, "1 kg sugar")
  _ = owner.client.get("{home}/dinners?eating=2")
  _ = owner.client.get("{home}/best-purchase?eating=2")
  _ = list_for(owner.client, home, three_meals)
  _ = cook(owner.client, home, 1, eating: 1, replaced: with_lemon)
  Customer {
    people: [owner.client, other.client],
    leavers: [(spare.client, owner.client.new_request("DELETE", "{home}/members/{spare.id}", ""))],
  }
}

// This finds each route by itself, and fails if one household can see or change another's data.
test "each route keeps households apart" {
  set_time_limit(5m)
  access_test.run(with_brunch, set_up_household, [
    :shared("/units/*"),
    :shared("/ingredients/*"),
    :shared("/recipes/*"),
    :shared("/replacements/*"),
    :shared_input("POST /memberships", "code"),  // An invitation is for whoever is given it.
    :untested("/accounts/*"),  // Only an admin can call these, which accounts.tests checks.
  ])
}

fn set_up_editor(name: Str) -> Customer {
  var customer = set_up_household(name)
  ed = add_account("{name} editor", "editor").client
  guest = add_account("{name} guest", "member")
  home = add_household(ed, name)
  let_in(ed, home, guest.client)
  _ = ed.delete("{home}/members/{guest.id}")
  let_in(ed, home, guest.client)
  _ = put_unit(ed, "spoon", "volume", "15")
  _ = put_ingredient(ed, "sugar", ["200 g", "1 cup"])
  _ = add_replacement(ed, "1 cup milk", "1 cup buttermilk")
  draft = recipe_body(name, 1, "1 spoon sugar")
  _ = ed.put("/recipes/{ed.post("/recipes", draft).int_at("id")}", draft)
  customer.people.push(ed)
  customer
}

test "no generated request gets a 500" (seed: request_search.Seed) {
  set_time_limit(5m)
  request_search.run(
    with_brunch,
    seed,
    set_up_editor,
    except: [
      "POST /accounts",
      "POST /accounts/:id/token",
      "POST /households/:household/shopping-list",
    ],
    requests: 250,
  )
}
