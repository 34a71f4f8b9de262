// How much may be stored or sent. test/full-size fills the larger quotas.
import tasks
import server/scenarios { Reply }
import ../main { with_server }
import ./catalog { member_with, with_catalog }
import ./requests {
  add_account, add_household, add_replacement, admin, buy, invitation, let_in, list_for, pantry_of,
  recipe_body,
}

with main

test "editors who publish at once can't pass a quota together" {
  with_catalog([], () => {
    ed = add_account("ed", "editor").client
    statuses =
      tasks.map_index(7, _ => add_replacement(ed, "1 cup milk", "1 cup buttermilk").status())
    expect statuses.sorted() == [201, 201, 201, 201, 201, 409, 409]
  })
}

test "a member starts at most 20 households, and can still join another" {
  with_server(() => {
    (ann, bo) = (add_account("ann", "member").client, add_account("bo", "member").client)
    for _ in 0..20 { _ = add_household(ann) }
    refused = ann.post("/households", `{"name":"One more"}`)
    expect refused.status() == 409 and refused.text_at("code") == "full"

    let_in(bo, add_household(bo), ann)
    expect ann.get("/households").int_at("items.size") == 21
  })
}

test "a household has at most 50 members, and removing one makes room" {
  with_server(() => {
    (ann, late) = (add_account("ann", "member").client, add_account("late", "member").client)
    home = add_household(ann)
    guests = List.filled_by(49, at => add_account("guest {at}", "member"))
    for guest in guests { let_in(ann, home, guest.client) }

    refused = late.post("/memberships", invitation(ann, home))
    expect refused.status() == 409 and refused.text_at("code") == "full"
    expect late.get("{home}/pantry").status() == 404
    expect ann.get("{home}/members").int_at("items.size") == 50

    expect ann.delete("{home}/members/{guests[0].id}").status() == 204
    let_in(ann, home, late)
    expect late.get("{home}/pantry").status() == 200
  })
}

fn rice(items: Size) -> Text { List.filled(items, "1 g rice").join(", ") }

// `send` sends a request with that many in its `field`.
fn expect_at_most(most: Size, field: Str, accepted: Int, send: fn(Size) -> Reply) {
  expect send(most).status() == accepted
  refused = send(most + 1)
  expect refused.status() == 400 and refused.text_at("field") == field
}

test "a request may have 40 lines, 4 parts, 30 meals or 1,200 items, and no more" {
  with_catalog([], () => {
    (ann, home) = member_with("")
    expect_at_most(40, "ingredients", 201, lines => {
      admin().post("/recipes", recipe_body("Pilaf", 1, rice(lines)))
    })

    expect_at_most(4, "parts", 201, parts => add_replacement(admin(), "1 g sugar", rice(parts)))
    expect_at_most(30, "meals", 200, meals => list_for(ann, home, List.filled(meals, (1, 1))))
    expect_at_most(1_200, "items", 204, items => buy(ann, home, rice(items)))
    expect pantry_of(ann, home) == "1200 g rice"
  })
}

test "a body may have 1 MiB, and a purchase's 2 MiB" {
  with_catalog([], () => {
    (ann, home) = member_with("")
    (all, purchase) =
      (`{"amount":5,"unit":"g"}`, `{"items":[{"ingredient":"rice","amount":1,"unit":"g"}]}`)
    for (extra, status) in [(0, 204), (1, 413)] {
      expect ann.put("{home}/pantry/rice", all.pad_end(1_048_576 + extra)).status() == status
      expect ann.post("{home}/purchases", purchase.pad_end(2_097_152 + extra)).status() == status
      expect pantry_of(ann, home) == "6 g rice"
    }
  })
}
