// The requests that scenes send, and ways to read their replies. Portions are written as in
// "1 cup flour, 2 each egg", and `home` is a household's path.
import json { Json }
import server/scenarios { Reply, TestClient, as_user }
import ../main { admin_token }
import ../measures { Ingredient, Portion }
import ../samples { portion, portions, quantity, written }

// ## Accounts

pub fn with_token(name: Str, token: Str) -> TestClient {
  as_user(name).with_header("authorization", "Bearer {token}")
}

pub fn admin() -> TestClient { with_token("admin", admin_token) }

pub data Account { id: Int, client: TestClient }

pub fn add_account(name: Str, role: Str) -> Account {
  body = json.object().text("name", name).text("role", role).finish()
  id = admin().post("/accounts", body).int_at("id")
  Account {
    id,
    client: with_token(name, admin().post("/accounts/{id}/token", "").text_at("token")),
  }
}

// ## What's published

pub fn put_unit(
  client: TestClient,
  name: Str,
  kind: Str,
  size: Str,
  corrects: Str? = none,
) -> Reply {
  var body = json.object().text("kind", kind).text("size", size)
  if corrects is some(believed) { body = body.text("corrects", believed) }
  client.put("/units/{name.percent_encode()}", body.finish())
}

pub fn put_ingredient(client: TestClient, name: Str, conversion: [Str] = []) -> Reply {
  body = json.object().put("conversion", conversion.map(text => quantity(text))).finish()
  client.put("/ingredients/{name.percent_encode()}", body)
}

pub fn set_whole(client: TestClient, name: Str, whole: Bool) -> Int {
  client.put("/ingredients/{name}", json.object().put("whole", whole).finish()).status()
}

// Returns an ingredient's conversion, and whether it's whole.
pub fn definition_of(name: Str) -> (Text, Bool) {
  all = json.decode<List<Ingredient>>(admin().get("/ingredients").json_at("items"))
  found = all.first_where(one => one.name.text() == name) else panic("it's published")
  (found.conversion.map(same => "{same.amount} {same.unit}").join(" = "), found.whole)
}

pub fn recipe_body(title: Str, serves: Int, lines: Str) -> Text {
  json.object()
    .text("title", title)
    .int("serves", serves)
    .put("ingredients", portions(lines))
    .finish()
}

pub fn add_replacement(client: TestClient, replaces: Str, parts: Str) -> Reply {
  body = json.object().put("replaces", portion(replaces)).put("parts", portions(parts)).finish()
  client.post("/replacements", body)
}

// ## Households and their pantries

// Returns the household's path.
pub fn add_household(owner: TestClient, name: Str = "Home") -> Text {
  "/households/{owner.post("/households", json.object().text("name", name).finish()).text_at("id")}"
}

// Returns the body that a guest sends to join.
pub fn invitation(owner: TestClient, home: Str) -> Text {
  json.object().text("code", owner.post("{home}/invitation", "").text_at("code")).finish()
}

pub fn let_in(owner: TestClient, home: Str, guest: TestClient) {
  expect guest.post("/memberships", invitation(owner, home)).status() == 201
}

// `items` may also be a JSON list, so that a reply's can be sent back just as it came.
pub fn buy(client: TestClient, home: Str, items: Str) -> Reply {
  list: Text = if items.starts_with("[") { items } else { json.encode(portions(items)) }
  client.post("{home}/purchases", "\{\"items\":{list}}")
}

pub fn measure(client: TestClient, home: Str, all: Str) -> Reply {
  (amount, ingredient) = all.cut_last(' ')
  client.put("{home}/pantry/{ingredient else panic("it names one")}", json.encode(quantity(amount)))
}

pub fn portions_at(reply: Reply, path: Str) -> Text {
  written(json.decode<List<Portion>>(reply.json_at(path)))
}

pub fn pantry_of(client: TestClient, home: Str) -> Text {
  portions_at(client.get("{home}/pantry"), "items")
}

// ## Questions

// Returns the lines of each dinner that's listed.
pub fn dinner_lines(client: TestClient, home: Str, eating: Int) -> List<Text> {
  menu = client.get("{home}/dinners?eating={eating}")
  List.filled_by(menu.int_at("dinners.size"), at => portions_at(menu, "dinners.{at}.ingredients"))
}

// Each meal is a recipe's id and the number eating.
pub fn list_for(client: TestClient, home: Str, meals: [(Int, Int)]) -> Reply {
  chosen =
    meals.map(((id, eating)) => json.object().int("recipe_id", id).int("eating", eating).finish())
  client.post("{home}/shopping-list", "\{\"meals\":[{chosen.join(",")}]}")
}

// ## Cooked meals

// `replaced` is JSON.
pub fn cook(
  client: TestClient,
  home: Str,
  recipe_id: Int,
  eating: Int,
  replaced: Str = "",
) -> Reply {
  rest: Text = if replaced == "" { "" } else { ",\"replacements\":{replaced}" }
  client.post("{home}/cooked", "\{\"recipe_id\":{recipe_id},\"eating\":{eating}{rest}}")
}

// `ids` has each line's replacement, if it has one.
pub fn replaced_lines(ids: [Int?]) -> Text {
  var all = List<Text>()
  for line, id in ids {
    all.push(json.object().int("line", line).int("replacement_id", id else continue).finish())
  }

  "[{all.join(",")}]"
}

// What a client has to read of a dinner to record it.
pub data OfferedLine { replacement_id: Int? }
pub data Offered is Json { recipe_id: Int, eating: Int, ingredients: List<OfferedLine> }

pub fn dinners_at(reply: Reply, path: Str) -> List<Offered> {
  json.decode<List<Offered>>(reply.json_at(path))
}

pub fn cook_as_shown(client: TestClient, home: Str, dinner: Offered) -> Reply {
  ids = dinner.ingredients.map(line => line.replacement_id)
  cook(client, home, dinner.recipe_id, dinner.eating, replaced_lines(ids))
}

pub fn lacks(reply: Reply) -> Text {
  expect reply.status() == 409 and reply.text_at("code") == "short"
  portions_at(reply, "lacks")
}

pub fn undo(client: TestClient, home: Str, meal: Reply) -> Int {
  client.delete("{home}/cooked/{meal.text_at("id")}").status()
}

pub fn history_size(client: TestClient, home: Str) -> Int {
  client.get("{home}/cooked").int_at("items.size")
}
