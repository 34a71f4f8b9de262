// The routes that ask what a household can cook, and what it should buy. Each reads one snapshot
// of the catalog and the pantry, and lets go of the database before it works out the answer.
import error
import json { Json }
import sql
import server/db
import server/http
import server/slots
import server/verbs { Verbs }
import ./access { Member }
import ./advice { Menu, ShoppingList, Suggestion }
import ./kitchen { Meal, People }
import ./list_limit
import ./quota
import ./snapshot { Snapshot }

// If the catalog fills every quota, the best purchase takes about 22 s, or up to 45 s with the
// longest amounts in the pantry.
const time_limit = 2m

// Such a catalog doesn't fit in the usual 256 MiB if its names are as long as they may be.
const memory = 512 << 20

// A list reads at most a quarter of the catalog, but its exact amounts can be very long.
const memory_for_a_list = list_limit.most_bytes + (256 << 20)

pub fn add_routes(edit router: http.Router<Text>) {
  // No question saves anything, so even a POST is dropped if its caller hangs up.
  options = http.Options { cpu: 1s, time_limit, memory, cancel_on_disconnect: true }
  router.with(options, group => {
    group.read("GET /households/:household/dinners", list_dinners)
    group.read("GET /households/:household/best-purchase", suggest_purchase)
  })

  router.with(http.Options { ..options, memory: memory_for_a_list }, group => {
    group.write("POST /households/:household/shopping-list", make_shopping_list)
  })
}

// A question holds the catalog in memory, and keeps a core busy. So only a few are worked on at
// once, and other routes stay quick however many are waiting. Accounts take turns, and none gets
// all of them.
fn in_turn<R>(work: fn() -> R fails error.Error) -> R {
  slots.run_when_free("questions", () => 4, time_limit, max_per_tenant: 2, work)
    else fail error.unavailable("too many questions are waiting")
}

fn read_snapshot(member: Member, rows: sql.Rows<access.Recipes>) -> Snapshot {
  db.snapshot(tx => Snapshot.for_question(member, edit tx, rows))
}

type PageSize = Int where 1 <= it <= 100
data Tonight is http.Query { eating: People }
data Paging is http.Query { after: Int? = none, limit: PageSize = 100 }

fn list_dinners(member: Member, request: http.Request, tonight: Tonight, paging: Paging) -> Menu {
  var rows = access.recipes()
  if paging.after is some(id) { rows = rows.where("id > {id}") }
  in_turn(() => {
    seen = read_snapshot(member, rows)
    request.compute(() => advice.menu(seen.kitchen(), seen.recipes, tonight.eating, paging.limit))
  })
}

fn suggest_purchase(member: Member, request: http.Request, tonight: Tonight) -> Suggestion {
  in_turn(() => {
    seen = read_snapshot(member, access.recipes())
    request.compute(() => advice.best_purchase(seen.kitchen(), seen.recipes, tonight.eating))
  })
}

data Choice { recipe_id: Int, eating: People }
type Choices = List<Choice> where 1 <= it.size <= quota.meals_on_a_list
data Chosen is Json { meals: Choices }

// It's a POST for the sake of its body, and saves nothing.
fn make_shopping_list(member: Member, request: http.Request, chosen: Chosen) -> ShoppingList {
  ids = chosen.meals.map(choice => choice.recipe_id)
  in_turn(() => {
    seen = read_snapshot(member, access.recipes().where("id = any({ids})"))
    meals = List.filled_by(ids.size, at => {
      found = seen.recipes.find_where(recipe => recipe.id == ids[at])
      position = error.check_field("meals[{at}].recipe_id", found, "isn't a published recipe")
      Meal { recipe: seen.recipes[position], eating: chosen.meals[at].eating }
    })

    request.compute(() => list_limit.list_or_refuse(seen, meals))
  })
}
