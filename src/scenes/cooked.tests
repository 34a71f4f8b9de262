// Recording what was cooked, and undoing that.
import random
import tasks
import server/scenarios { Reply, TestClient }
import server/test_db
import ../fraction { Fraction }
import ../kitchen { Meal }
import ../main { with_server }
import ../measures { Portion }
import ../model { Larder, Model, Row, random_model, random_people, shown_rows }
import ../name { Name }
import ../samples { written }
import ./catalog { Dish, member_with, publish_model, with_catalog, with_lemon }
import ./requests {
  add_account, add_household, add_replacement, admin, buy, cook, cook_as_shown, dinners_at,
  history_size, lacks, let_in, list_for, measure, pantry_of, portions_at, put_ingredient, put_unit,
  recipe_body, replaced_lines, undo,
}

with main

const suppers: List<Dish> = [:pancakes, :pilaf]
const pancakes = 1
const pilaf = 2

const for_pancakes: Str = "100 g flour, 1 kg flour, 50 ml lemon, 300 ml milk"

test "a meal takes what it uses, and one that's short takes nothing" {
  with_catalog(suppers, () => {
    (ann, home) = member_with(for_pancakes)
    menu = ann.get("{home}/dinners?eating=2")
    expect menu.int_at("dinners.0.ingredients.1.replacement_id") == 1
    expect menu.int_at("dinners.size") == 1 and menu.body.count("replacement_id") == 1

    meal = cook(ann, home, pancakes, 2, with_lemon)
    expect meal.status() == 201 and meal.text_at("title") == "Pancakes"
    expect ["recipe_id", "eating", "account_id"].map(field => meal.int_at(field)) == [1, 2, 2]
    expect meal.text_at("cooked_at").starts_with("2027-03-01T09:0")
    expect meal.text_at("cooked_at").ends_with("Z")
    expect portions_at(meal, "took") == "100 g flour, 0.02 kg flour, 15 ml lemon, 285 ml milk"

    expect lacks(cook(ann, home, pancakes, 2, with_lemon)) == "270 ml milk"
    expect lacks(cook(ann, home, pancakes, 2)) == "250 ml buttermilk, 35 ml milk"
    expect pantry_of(ann, home) == "0.98 kg flour, 35 ml lemon, 15 ml milk"
    expect ann.get("{home}/cooked").json_at("items") == "[{meal.body}]"
  })
}

test "a meal that isn't in the catalog is refused, by its field" {
  with_catalog(suppers, () => {
    (ann, home) = member_with(for_pancakes)
    for (replaced, field) in [
      (`[{"line":0,"replacement_id":1}]`, "[0].replacement_id"),
      (`[{"line":1,"replacement_id":2}]`, "[0].replacement_id"),
      (`[{"line":3,"replacement_id":1}]`, "[0].line"),
      (`[{"line":-1,"replacement_id":1}]`, "[0].line"),
      (`[{"line":1,"replacement_id":1},{"line":1,"replacement_id":1}]`, "[1].line"),
    ] {
      reply = cook(ann, home, pancakes, 2, replaced)
      expect reply.status() == 400 and reply.text_at("field") == "replacements{field}"
    }

    // Buttermilk has no conversion, so a replacement by weight isn't one for a line in cups.
    expect add_replacement(admin(), "9 g buttermilk", "1 ml milk").int_at("id") == 2
    expect cook(ann, home, pancakes, 2, `[{"line":1,"replacement_id":2}]`).status() == 400

    expect cook(ann, home, 9, 2).text_at("field") == "recipe_id"
    for eating in [0, 1_001] {
      expect cook(ann, home, pilaf, eating).text_at("field") == "eating"
    }

    expect pantry_of(ann, home) == for_pancakes and history_size(ann, home) == 0
  })
}

test "three thirds empty a row, and the history has them newest first" {
  with_catalog(suppers, () => {
    (ann, home) = member_with("100 g rice")
    meals = ["66.666666666667 g rice", "33.333333333333 g rice", ""].map(left => {
      expect ann.get("{home}/dinners?eating=1").text_at("dinners.0.title") == "Pilaf"
      meal = cook(ann, home, pilaf, 1)
      expect portions_at(meal, "took") == "33.333333333333 g rice" and pantry_of(ann, home) == left
      copy meal.body
    })

    expect lacks(cook(ann, home, pilaf, 1)) == "34 g rice"
    first = ann.get("{home}/cooked?limit=2")
    expect first.json_at("items") == "[{meals[2]},{meals[1]}]"
    expect ann.get("{home}/cooked?limit=2&after={first.text_at("next")}").json_at("items")
      == "[{meals[0]}]"
  })
}

test "a list's meals can be recorded last first, and then nothing is left" {
  with_catalog(suppers, () => {
    (ann, home) = member_with("250 ml buttermilk, 15 ml lemon, 335 ml milk")
    list = list_for(ann, home, List.filled(2, (pancakes, 2)))
    expect portions_at(list, "buy") == "240 g flour" and list.body.count("replacement_id") == 1
    expect list.int_at("meals.1.ingredients.1.replacement_id") == 1
    expect buy(ann, home, list.json_at("buy")).status() == 204
    for dinner in reverse dinners_at(list, "meals") {
      expect cook_as_shown(ann, home, dinner).status() == 201
    }

    expect pantry_of(ann, home) == ""
  })
}

// ## Undoing a meal

test "undoing a meal puts back what it took, apart from what's been measured since" {
  with_catalog(suppers, () => {
    ((ann, home), bo) = (member_with(for_pancakes), add_account("bo", "member").client)
    let_in(ann, home, bo)
    meal = cook(ann, home, pancakes, 2, with_lemon)
    _ = buy(ann, home, "1000 ml milk")
    expect measure(ann, home, "20 ml lemon").status() == 204

    expect undo(bo, home, meal) == 204
    expect history_size(ann, home) == 0 and undo(bo, home, meal) == 404
    expect bo.delete("{home}/cooked/1").status() == 404
    expect pantry_of(ann, home) == "100 g flour, 1 kg flour, 20 ml lemon, 1300 ml milk"
  })
}

test "only a later, successful measurement in that household keeps a meal from being put back" {
  with_catalog(suppers, () => {
    (ann, home) = member_with("200 g rice")
    earlier = cook(ann, home, pilaf, 3)
    expect ann.delete("{home}/pantry/rice").status() == 204
    _ = buy(ann, home, "0.1 kg rice")
    later = cook(ann, home, pilaf, 3)

    expect ann.delete("{home}/pantry/rice").status() == 404
    expect measure(ann, home, "1 sack rice").status() == 400
    expect measure(ann, add_household(ann), "1 g rice").status() == 204
    expect undo(ann, home, earlier) == 204 and pantry_of(ann, home) == ""
    expect undo(ann, home, later) == 204 and pantry_of(ann, home) == "0.1 kg rice"
  })
}

test "a meal is only its household's, and outlasts its recipe" {
  with_catalog(suppers, () => {
    (ann, home) = member_with("1 cup rice, 10 g rice")
    refused = cook(ann, home, pilaf, 1)
    expect lacks(refused) == "24 g rice"
    expect buy(ann, home, refused.json_at("lacks")).status() == 204
    meal = cook(ann, home, pilaf, 1)

    bo = add_account("bo", "member").client
    expect cook(admin(), home, pilaf, 1).status() == 404 and undo(admin(), home, meal) == 404
    expect admin().get("{home}/cooked").status() == 404
    expect undo(bo, add_household(bo), meal) == 404
    expect pantry_of(ann, home) == "1 cup rice, 0.666666666667 g rice"

    expect admin().delete("/recipes/{pilaf}").status() == 204
    expect ann.get("{home}/cooked").json_at("items") == "[{meal.body}]"
    expect undo(ann, home, meal) == 204 and pantry_of(ann, home) == "1 cup rice, 34 g rice"
  })
}

test "a meal is put back in the units that it took, whatever has happened to the catalog" {
  with_catalog(suppers, () => {
    (ann, home) = member_with(for_pancakes)
    meal = cook(ann, home, pancakes, 2, with_lemon)
    expect admin().delete("/replacements/1").status() == 204
    expect put_ingredient(admin(), "flour").status() == 204
    expect put_unit(admin(), "kg", "weight", "7", corrects: "1000").status() == 204
    expect admin().put("/recipes/1", recipe_body("Crepes", 1, "1 g rice")).status() == 204

    expect ann.get("{home}/cooked").json_at("items") == "[{meal.body}]"
    expect undo(ann, home, meal) == 204 and pantry_of(ann, home) == for_pancakes
  })
}

// ## Races and repeats

test "meals that are recorded at once don't share stock, and a repeat takes nothing more" {
  with_catalog(suppers, () => {
    (ann, home) = member_with("100 g rice")
    replies = tasks.map_index(8, _ => cook(ann, home, pilaf, 1))
    refused = replies.filter(reply => reply.status() != 201)
    expect refused.size == 5 and refused.all(reply => lacks(reply) == "34 g rice")
    expect pantry_of(ann, home) == ""

    // A refusal doesn't use up its key.
    retrying = ann.with_header("idempotency-key", "k")
    expect lacks(cook(retrying, home, pilaf, 1)) == "34 g rice"
    _ = buy(ann, home, "100 g rice")
    (first, second) = (cook(retrying, home, pilaf, 1), cook(retrying, home, pilaf, 1))
    expect second.status() == 201 and second.body == first.body
    expect cook(retrying, home, pilaf, 2).text_at("code") == "key_reused"
    expect pantry_of(ann, home) == "66.666666666667 g rice" and history_size(ann, home) == 4
  })
}

test "a meal that's sent again under its key is taken once and put back once, whatever failed" {
  with_catalog(suppers, () => {
    (ann, home) = member_with("100 g rice")
    retrying = ann.with_header("idempotency-key", "k")
    _ = simulate(() => cook(retrying, home, pilaf, 1))
    meal = cook(retrying, home, pilaf, 1)
    expect pantry_of(ann, home) == "66.666666666667 g rice" and history_size(ann, home) == 1

    path = "{home}/cooked/{meal.text_at("id")}"
    undoing = ann.with_header("idempotency-key", "u")
    _ = simulate(() => undoing.delete(path))
    expect undoing.delete(path).status() == 204
    expect cook(retrying, home, pilaf, 1).body == meal.body
    expect pantry_of(ann, home) == "100 g rice" and history_size(ann, home) == 0
  })
}

test "a removed member who repeats a meal is shown nothing, and takes nothing" {
  with_catalog(suppers, () => {
    (ann, home) = member_with("1 kg rice")
    bo = add_account("bo", "member")
    let_in(ann, home, bo.client)
    retrying = bo.client.with_header("idempotency-key", "k")
    expect portions_at(cook(retrying, home, pilaf, 1), "took") == "0.033333333333 kg rice"

    expect ann.delete("{home}/members/{bo.id}").status() == 204
    again = cook(retrying, home, pilaf, 1)
    expect again.status() == 409 and again.text_at("code") == "already_done"
    expect not again.contains("rice") and not again.contains("Pilaf")
    expect pantry_of(ann, home) == "0.966666666667 kg rice"
    expect bo.client.get("{home}/pantry").status() == 404
  })
}

// ## On drawn catalogs

// The pantry's rows as they're saved, with nothing rounded.
fn exact_stock() -> List<(List<Text?>, Fraction?)> {
  test_db.rows("select ingredient, unit, trim_scale(amount), less from stock order by 1, 2").map(
    row => (copy row[..3], Fraction.read(row[3] else "0/1").map(less => less.in_lowest_terms()))
  )
}

test "whatever is offered can be recorded as it was shown, and undone exactly" (seed: u64) {
  with_server(() => {
    var rng = random.new(seed)
    (model, ann) = (random_model(edit rng), add_account("ann", "member").client)
    publish_model(model)
    home = add_household(ann)

    // The second round begins with the fractions that the first one left.
    for _ in 0..2 {
      expect buy(ann, home, written(model.random_stock(edit rng))).status() == 204
      before = exact_stock()
      for dinner in dinners_at(
        ann.get("{home}/dinners?eating={random_people(edit rng)}"),
        "dinners",
      ) {
        meal = cook_as_shown(ann, home, dinner)
        expect exact_stock() != before
        expect undo(ann, home, meal) == 204 and exact_stock() == before
      }

      chosen = model.random_meals(edit rng).map(meal => (meal.recipe.id, Int(meal.eating)))
      list = list_for(ann, home, chosen)
      expect buy(ann, home, list.json_at("buy")).status() == 204
      var dinners = dinners_at(list, "meals")
      rng.shuffle(edit dinners)
      for dinner in dinners { expect cook_as_shown(ann, home, dinner).status() == 201 }
    }
  })
}

type Act = cook(Meal, List<Int?>) | buy(List<Portion>) | measure(Portion) | clear(Name) | undo(Text)

fn random_act(edit rng: random.Rng, model: Model, meal_ids: [Text]) -> Act {
  (stock, kind) = (model.random_stock(edit rng), rng.below(10))
  if kind == 0 and not stock.is_empty() { return :measure(stock[0]) }
  if kind == 1 and not stock.is_empty() { return :clear(stock[0].ingredient) }
  if kind <= 3 { return :buy(stock) }
  if kind <= 5 and not meal_ids.is_empty() { return :undo(meal_ids[rng.below(meal_ids.size)]) }
  meal = model.random_meals(edit rng)[0]
  :cook(meal, model.random_replacements(edit rng, meal))
}

fn Act.send(self, client: TestClient, home: Str) -> Reply {
  match self {
    :cook(meal, ids) => cook(client, home, meal.recipe.id, meal.eating, replaced_lines(ids))
    :buy(items) => buy(client, home, written(items))
    :measure(all) => measure(client, home, written([all]))
    :clear(ingredient) => client.delete("{home}/pantry/{ingredient}")
    :undo(id) => client.delete("{home}/cooked/{id}")
  }
}

// The model of a household. `meals` has what undoing each would put back.
data House { larder: Larder = Larder {}, meals: Map<Text, List<Row>> = Map() }

fn House.clear(edit self, ingredient: Name) {
  @larder.rows.retain(row => row.ingredient != ingredient)
  for _, edit took in @meals { took.retain(row => row.ingredient != ingredient) }
}

// Returns whether that's the right reply to the act.
fn House.apply(edit self, model: Model, act: Act, reply: Reply) -> Bool {
  match act {
    :cook(meal, ids) => match model.cook(@larder, meal, ids) {
      :lacks(items) => return reply.status() == 409 and lacks(reply) == written(items)
      :took(rows) => {
        if reply.status() != 201 { return false }
        @larder.take_out(rows)
        @meals[reply.text_at("id")] = rows
        return portions_at(reply, "took") == written(shown_rows(rows))
      }
    }
    :buy(items) => @larder.buy(items)
    :measure(all) => {
      @clear(all.ingredient)
      @larder.buy([all])
    }
    :clear(ingredient) => {
      if not @larder.rows.any(row => row.ingredient == ingredient) { return reply.status() == 404 }
      @clear(ingredient)
    }
    :undo(id) => @larder.add(@meals.swap_remove(id) else return reply.status() == 404)
  }

  reply.status() == 204
}

// Returns what each order of the acts leaves, if it gives these replies.
fn House.after_any_order(self, model: Model, sent: [(Act, Reply)]) -> List<House> {
  if sent.is_empty() { return [self] }
  var found = List<House>()
  for at, (act, reply) in sent {
    var next = copy self
    if next.apply(model, act, reply) {
      found.append(next.after_any_order(model, sent[..at] + sent[at + 1..]))
    }
  }

  found
}

test "members who cook, buy, measure and undo at once are answered as if in turn" (seed: u64) {
  with_server(() => {
    var rng = random.new(seed)
    model = random_model(edit rng)
    publish_model(model)
    members = ["ann", "bo", "cy"].map(name => add_account(name, "member").client)
    home = add_household(members[0])
    for guest in members[1..] { let_in(members[0], home, guest) }

    var possible: List<House> = [House {}], meal_ids = List<Text>()
    var acts: List<Act> = List.filled_by(3, _ => Act.buy(model.random_stock(edit rng)))
    for _ in 0..20 {
      sent = tasks.map_index(acts.size, at => (copy acts[at], acts[at].send(members[at], home)))
      shown = pantry_of(members[0], home)
      var next = List<House>()
      for house in possible.flat_map(before => before.after_any_order(model, sent)) {
        if written(shown_rows(house.larder.rows)) == shown { next.push_unique(house) }
      }

      possible = next
      expect not possible.is_empty()
      for (_, reply) in sent {
        if reply.status() == 201 { meal_ids.push(reply.text_at("id")) }
      }

      acts = List.filled_by(1 + rng.below(3), _ => random_act(edit rng, model, meal_ids))
    }

    expect history_size(members[0], home) == possible[0].meals.size
  })
}
