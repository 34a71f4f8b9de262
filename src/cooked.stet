// Members record what they've cooked, and the pantry follows.
import error
import json { Json }
import sql { Row }
import uuid { Uuid }
import server/db { Page, Tx }
import server/http
import server/owned
import server/row
import server/verbs { Verbs }
import ./access { Member }
import ./cooking
import ./kitchen { Kitchen, Meal, People, Recipe }
import ./measures { Held, Portion }
import ./pantry
import ./quota
import ./recipes
import ./snapshot { Snapshot }

pub fn add_routes(edit router: http.Router<Text>) {
  // A meal can draw on every row of a full pantry, which takes more than the usual 250 ms.
  router.with(http.Options { cpu: 2s }, group => {
    group.change("POST /households/:household/cooked", record_meal)
    group.query("GET /households/:household/cooked", list_meals)
    group.change("DELETE /households/:household/cooked/:meal_id", undo_meal)
  })
}

// It's saved just as it's shown, so that no change to the catalog alters it.
data MealRow is Row {
  id: Uuid,
  position: Int,
  recipe_id: Int,
  title: Text,
  eating: People,
  account_id: Int,
  cooked_at: Moment,
  took: json.AsText<List<Taken>>,
}

// A row can hold more than a request's Amount may, so this has the amount's text.
data Taken { ingredient: Text, amount: Text, unit: Text }
Taken is Json { is_saved = true }

data Record is Json {
  id: Uuid,
  recipe_id: Int,
  title: Text,
  eating: People,
  account_id: Int,
  cooked_at: Moment,
  took: List<Taken>,
}

fn MealRow.record(self) -> Record {
  MealRow { id, recipe_id, title, eating, account_id, cooked_at, took, .. } = self
  Record { id, recipe_id, title, eating, account_id, cooked_at, took: took.value }
}

// A page ends early once it has this many bytes, since 100 of the largest meals wouldn't fit in
// memory.
const full_page = 16 << 20

data MealSize is Row { position: Int, bytes: Int }

fn list_meals(member: Member, edit tx: Tx, paging: owned.Wanted<100>) -> Page<Record> {
  (meals, wanted) = (access.meals(member), paging.page())
  sizes: sql.Rows<MealSize> = "select position, octet_length(took) as bytes from {meals}"
  var limit = wanted.limit, bytes = 0
  for at, meal in tx.page<MealSize>(sizes, "position desc", wanted).items {
    bytes += meal.bytes
    if bytes >= full_page {
      limit = at + 1
      break
    }
  }

  page = tx.page<MealRow>(meals, "position desc", db.PageRequest { ..wanted, limit })
  Page { items: page.items.map(meal => meal.record()), next: page.next }
}

data Replaced { line: Int, replacement_id: Int }
data Report is Json { recipe_id: Int, eating: People, replacements: List<Replaced> = [] }

fn record_meal(member: Member, edit tx: Tx, report: Report) -> http.Response {
  var found = recipes.load(edit tx, access.recipes().where("id = {report.recipe_id}"))
  recipe = error.check_field("recipe_id", found.pop(), "isn't a published recipe")
  ids = Set.of(report.replacements.map(one => one.replacement_id))
  seen = Snapshot.for_meal(member, edit tx, recipe, ids)
  (kitchen, meal) = (seen.kitchen(), Meal { recipe, eating: report.eating })
  match cooking.cook(kitchen, seen.stock, meal, picks_for(kitchen, recipe, report.replacements)) {
    :short(lacks) => {
      body = json.object().text("error", "there isn't enough for that").text("code", "short")
      http.json(409, body.put("lacks", lacks).finish())
    }
    :cooked(parts) => {
      took = pantry.take_out(member, edit tx, seen.stock, parts)

      // As with a purchase, a repeat gets the first reply, whatever has happened since.
      http.json(201, json.encode(add_to_history(member, edit tx, meal, took))).any_repeat()
    }
  }
}

fn picks_for(kitchen: Kitchen, recipe: Recipe, replaced: [Replaced]) -> List<Size> {
  var picks = List<Size>.filled(recipe.ingredients.size, 0)
  for at, one in replaced {
    field = "replacements[{at}]"
    line = error.check_field(
      "{field}.line",
      recipe.ingredients.get(one.line),
      "isn't a line of that recipe",
    )
    if picks[one.line] != 0 {
      fail error.with_field(error.bad_request("is named twice"), "{field}.line")
    }

    picks[one.line] = error.check_field(
      "{field}.replacement_id",
      kitchen.pick_for(line, one.replacement_id),
      "isn't a published replacement for that line",
    )
  }

  picks
}

data PutBackRow is Row { meal_id: Uuid, took: Held }

fn add_to_history(member: Member, edit tx: Tx, meal: Meal, took: [Held]) -> Record {
  meals = access.meals(member)
  newest = tx.one<Int>("select position from {meals} order by position desc limit 1") else 0
  shown = took.map(held => {
    Portion { ingredient, amount, unit } = held.shown()
    Taken { ingredient: ingredient.text(), amount: amount.text(), unit: unit.text() }
  })

  // The id is random, since a serial number would tell how often other households cook.
  added = row.required(tx.execute_one<MealRow>("""
    insert into {meals} (id, position, recipe_id, title, eating, account_id, cooked_at, took)
    values ({uuid.v4(Random.bytes(16))}, {newest + 1}, {meal.recipe.id}, {meal.recipe.title},
      {meal.eating}, {member.account_id}::text::bigint, now(), {json.AsText(shown)})
    returning *
    """))

  _ = tx.insert_all(
    access.put_backs(member),
    took.map(one => PutBackRow { meal_id: added.id, took: one }),
  )

  forgotten =
    tx.all<Uuid>("select id from {meals} order by position desc offset {quota.meals_in_a_history}")
  for id in forgotten { tx.execute("delete from {meals} where id = {id}") }
  added.record()
}

fn undo_meal(member: Member, edit tx: Tx, meal_id: Uuid) {
  took = tx.all<Held>("select * from {access.put_backs(member)} where meal_id = {meal_id}")
  pantry.put_back(member, edit tx, took)
  tx.must_change("delete from {access.meals(member)} where id = {meal_id}")
}
