// Publishing units, and correcting their sizes.
import json
import random
import tasks
import server/scenarios { TestClient, anonymous }
import ../main { with_server }
import ../measures { Unit }
import ./catalog { member_with, with_catalog }
import ./requests { add_account, admin, list_for, portions_at, put_unit }

with main

test "an editor publishes a unit, and can correct its size but not its kind" {
  with_server(() => {
    (ed, ann) = (add_account("ed", "editor").client, add_account("ann", "member").client)
    expect put_unit(ann, "cup", "volume", "250").status() == 403
    expect put_unit(ed, "cup", "volume", "250").status() == 204
    expect put_unit(ed, "Cup", "volume", "236.5882365", corrects: "250").status() == 204
    expect put_unit(ed, "cup", "weight", "120").status() == 409
    expect put_unit(ed, "g", "weight", "2").status() == 409
    expect put_unit(ed, "pinch", "volume", "0").status() == 400
    expect ann.get("/units").json_at("items.0")
      == `{"name":"cup","kind":"volume","size":"236.5882365"}`
    expect anonymous().get("/units").status() == 401
  })
}

fn published_size(client: TestClient, name: Str) -> Int? {
  all = json.decode<List<Unit>>(client.get("/units").json_at("items"))
  unit = try all.first_where(one => one.name.text() == name)
  unit.size.text().to_int() else panic("these sizes are whole")
}

test "only a published unit can be corrected, and other refusals come before that of its size" {
  with_catalog([], () => {
    ed = add_account("ed", "editor").client
    expect put_unit(ed, "dash", "volume", "1", corrects: "2").status() == 404
    expect published_size(ed, "dash") is none
    expect put_unit(ed, "cup", "volume", "250", corrects: "0").text_at("field") == "corrects"
    for (name, size, corrects, code) in [
      ("ml", "2", "1", "base_unit"),
      ("ml", "1", "3", "base_unit"),
      ("kg", "2", "3", "other_kind"),
      ("kg", "1000", "1000", "other_kind"),
    ] {
      reply = put_unit(ed, name, "volume", size, corrects)
      expect reply.status() == 409 and reply.text_at("code") == code
    }
  })
}

test "a refused size is answered with the unit's name, whatever is in it" {
  with_server(() => {
    name = `"cuillère" {size} \ {name}`
    expect put_unit(admin(), name, "volume", "4.50").status() == 204
    expect put_unit(admin(), name, "volume", "5", corrects: "4")
      .text_at("error")
      .starts_with("the unit \"{name}\" already has the size 4.5,")
  })
}

test "publishing the teaspoon doesn't shrink the tablespoon" {
  with_catalog([:dressing], () => {
    ed = add_account("ed", "editor").client
    (ann, home) = member_with("20 ml oil")

    teaspoon = ed.put("/units/t", `{"kind":"volume","size":5}`)
    expect portions_at(list_for(ann, home, [(1, 1)]), "buy") == "25 ml oil"
    expect ann.get("{home}/dinners?eating=1").int_at("dinners.size") == 0
    expect teaspoon.status() == 409 and teaspoon.text_at("code") == "other_size"
    expect teaspoon.text_at("error").starts_with(`the unit "t" already has the size 15,`)
  })
}

test "a correction that names the present size applies at once, and can be repeated" {
  with_catalog([:dressing], () => {
    ed = add_account("ed", "editor").client
    (ann, home) = member_with("20 ml oil")

    expect put_unit(ed, "t", "volume", "15.0").status() == 204
    mistaken = put_unit(ed, "t", "volume", "20", corrects: "5")
    expect mistaken.status() == 409 and mistaken.text_at("code") == "other_size"
    expect published_size(ann, "t") == 15

    for _ in 0..2 {
      expect put_unit(ed, "t", "volume", "20", corrects: "15.0").status() == 204
    }

    expect portions_at(list_for(ann, home, [(1, 1)]), "buy") == "40 ml oil"
  })
}

// ## Editors who write at once

test "of two editors who publish or correct a unit at once, one is refused" {
  with_server(() => {
    editors = ["ed", "flo"].map(name => add_account(name, "editor").client)
    for sizes in [[240, 250], [200, 284]] {
      present = published_size(editors[0], "cup")
      replies = tasks.map_index(2, at => {
        var body = json.object().text("kind", "volume").int("size", sizes[at])
        if present is some(size) { body = body.int("corrects", size) }
        editors[at].put("/units/cup", body.finish())
      })

      winner = if replies[0].status() == 204 { 0 } else { 1 }
      loser = replies[1 - winner]
      expect replies[winner].status() == 204 and published_size(editors[0], "cup") == sizes[winner]
      expect loser.status() == 409 and loser.text_at("code") == "other_size"
    }
  })
}

// What an editor sent for a unit, and the status that they got.
data Sizing { size: Int, corrects: Int?, status: Int }

// Few sizes are drawn, so that they often meet. A name and a size each have several spellings.
fn send_random_size(edit rng: random.Rng, ed: TestClient, name: Str) -> Sizing {
  size = 1 + rng.below(3)
  corrects: Int? = if rng.below(3) == 0 { none } else { 1 + rng.below(3) }
  endings = ["", ".0", ".000"]
  given = "{size}{endings[rng.below(3)]}"
  believed = corrects.map(number => "{number}{endings[rng.below(3)]}")
  spelled: Text = if rng.below(2) == 0 { name.upper_ascii() } else { name }
  Sizing { size, corrects, status: put_unit(ed, spelled, "volume", given, believed).status() }
}

// Taken one at a time in some order, the requests get these statuses and leave the size `after`.
fn could_lead_to(before: Int?, sent: [Sizing], after: Int?) -> Bool {
  if sent.is_empty() { return before == after }
  for at, first in sent {
    status = if before == first.size or before == first.corrects {
      204
    } else if before is none {
      404
    } else {
      409
    }

    next: Int? = if status == 204 { first.size } else { before }
    if first.status == status and could_lead_to(next, sent[..at] + sent[at + 1..], after) {
      return true
    }
  }

  false
}

test "a size changes only by a request that names it, even if editors write at once" (seed: u64) {
  with_server(() => {
    editors = ["ed", "flo", "gus"].map(name => add_account(name, "editor").client)
    var rng = random.new(seed)
    for name in ["t", "cup", "dash"] {
      var before: Int? = none
      for _ in 0..5 {
        seeds = List.filled_by(1 + rng.below(editors.size), _ => u64(rng.below(1 << 32)))
        sent = tasks.map_index(seeds.size, at => {
          var own = random.new(seeds[at])
          send_random_size(edit own, editors[at], name)
        })

        after = published_size(editors[0], name)
        if before is not none and after != before {
          expect sent.any(one => one.corrects == before and one.status == 204)
        }

        expect could_lead_to(before, sent, after)
        before = after
      }
    }
  })
}
