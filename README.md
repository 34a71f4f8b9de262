# Dinner From the Pantry

An HTTP service on Postgres. Editors publish recipes, conversions and replacements, and households record their pantries. The service lists the dinners that a household can cook tonight, finds the one purchase that would make the most new ones possible, and writes a combined shopping list for several meals. Members say what they've cooked, and the pantry follows.

## Running it
Build it with `stet build`, which writes tmp/main. It needs Postgres 14 or later, and creates its own tables. `HOST` and `PORT` default to 127.0.0.1 and 8080, and `HOSTS` lists the names that it answers to.

    export ADMIN_TOKEN=$(openssl rand -hex 16)
    DATABASE_URL=postgres://localhost/dinner tmp/main &

The admin can do all that an editor or a member can, so this needs no other account:

    api() { curl -s -X "$1" "127.0.0.1:8080$2" -H "Authorization: Bearer $ADMIN_TOKEN" ${3:+--json} ${3:+"$3"}; }

    api PUT /units/cup '{"kind": "volume", "size": 250}'
    api PUT /ingredients/flour '{"conversion": [{"amount": 120, "unit": "g"}, {"amount": 1, "unit": "cup"}]}'
    for name in milk buttermilk lemon%20juice; do api PUT /ingredients/$name '{}'; done
    api POST /replacements '{"replaces": {"ingredient": "buttermilk", "amount": 1, "unit": "cup"}, "parts": [
      {"ingredient": "milk", "amount": 235, "unit": "ml"}, {"ingredient": "lemon juice", "amount": 15, "unit": "ml"}]}'
    api POST /recipes '{"title": "Pancakes", "serves": 4, "ingredients": [
      {"ingredient": "flour", "amount": 2, "unit": "cup"}, {"ingredient": "buttermilk", "amount": 2, "unit": "cup"}]}'

    home=/households/$(api POST /households '{"name": "Home"}' | cut -d '"' -f 4)
    api PUT $home/pantry/flour '{"amount": 500, "unit": "g"}'
    api PUT $home/pantry/milk '{"amount": 300, "unit": "ml"}'
    api PUT $home/pantry/lemon%20juice '{"amount": 50, "unit": "ml"}'

    api GET "$home/dinners?eating=2"          # pancakes, with milk and lemon juice
    api GET "$home/best-purchase?eating=4"    # 500 ml of buttermilk
    api POST $home/shopping-list '{"meals": [{"recipe_id": 1, "eating": 2}, {"recipe_id": 1, "eating": 6}]}'

To record a dinner, name the replacements that you used, with lines counted from 0. A mistake can be undone:

    meal=$(api POST $home/cooked '{"recipe_id": 1, "eating": 2,
      "replacements": [{"line": 1, "replacement_id": 1}]}' | cut -d '"' -f 4)
    api GET $home/cooked          # it took 120 g of flour, 15 ml of lemon juice and 235 ml of milk
    api GET $home/pantry          # 380 g, 35 ml and 65 ml are left
    api DELETE $home/cooked/$meal
    api GET $home/pantry          # 500 g, 50 ml and 300 ml again

Half an onion is fine, but an editor can say that eggs are whole. A line or a replacement's part that counts them is then rounded up to whole `each`. One that gives a weight or a volume isn't:

    api PUT /ingredients/egg '{"whole": true}'
    api POST /recipes '{"title": "Omelette", "serves": 4, "ingredients": [{"ingredient": "egg", "amount": 6, "unit": "each"}]}'
    api PUT $home/pantry/egg '{"amount": 6, "unit": "each"}'
    api GET "$home/dinners?eating=3"    # an omelette of 5 eggs, and not 4.5

Names ignore case, so `T` and `t` are one name. Call those spoons `tbsp` and `tsp`. To change a unit's size, give the size that it has now as `corrects`:

    api PUT /units/cup '{"kind": "volume", "size": 240}'                     # 409 other_size
    api PUT /units/cup '{"kind": "volume", "size": 240, "corrects": 250}'    # 204

That applies at once to every recipe and pantry. Sending the size that a unit already has changes nothing, whatever size `corrects` gives, so a correction can be repeated. `corrects` for a unit that isn't published gives 404.

## Routes
Each needs a bearer token, apart from `GET /healthz`. A *portion* is `{ingredient, amount, unit}`. An amount is sent as a number or a string, and comes back as a string. A write that's repeated within a day with the same `Idempotency-Key` header is done once, except that each request for a token or an invitation gets a new one. A reply's `next` is the `after` for its next page, and `limit` is at most 100.

| Who | Route | Body or result |
|-|-|-|
| Admin | `POST /accounts` | `{name, role}`, where the role is `member`, `editor` or `admin` |
| Admin | `POST /accounts/:id/token` | Returns a new token, and ends the last. 409 `first_admin` for account 1 |
| Any account | `GET /units`, `/ingredients`, `/recipes`, `/recipes/:id`, `/replacements?ingredient=` | What's published |
| Editor | `PUT /units/:name` | `{kind, size}`: a `weight` in `g`, a `volume` in `ml` or a `count` in `each`. A correction also has `corrects` |
| Editor | `PUT /ingredients/:name` | `{conversion, whole}`. A conversion is equal quantities of two or three kinds, or `[]` for none, and the first is how it's bought, except that a whole ingredient is bought in `each` if one of them is a count. `whole` is true or false. A field that's left out stays as it was |
| Editor | `POST /recipes`, `PUT` and `DELETE /recipes/:id` | `{title, serves, ingredients, method}` |
| Editor | `POST /replacements`, `DELETE /replacements/:id` | `{replaces, parts}` |
| Any account | `GET` and `POST /households` | `{name}`. The caller becomes its owner |
| Any account | `POST /memberships` | `{code}`, from an invitation |

An admin adds accounts, and roles don't change. An account is shut out by giving it a new token. An admin's own token opens no household that they aren't in. But an admin is trusted to replace a lost token, and so could sign in as any member and open their pantry. Doing so ends that member's token. The exception is account 1, the first admin's. Only `ADMIN_TOKEN` opens it, and that's changed by restarting every copy of the server with another.

These are under `/households/:id`, and are for its members:

| Route | Body or result |
|-|-|
| `POST /invitation` | Returns a `code` that lets one person join. Only the owner may |
| `GET /members`, `DELETE /members/:account_id` | The owner removes others, and others remove themselves |
| `GET /pantry`, `PUT` and `DELETE /pantry/:ingredient` | `{amount, unit}` is all that there is of it |
| `POST /purchases` | `{items}` are portions to add, such as a shopping list's `buy` |
| `GET /dinners?eating=4` | `dinners`, scaled, with `replaced_by` and `replacement_id` on each replaced line |
| `GET /best-purchase?eating=4` | `buy`, which is a portion or null, and its `new_dinners` |
| `POST /shopping-list` | Send `{meals: [{recipe_id, eating}]}`. Returns `buy`, and `meals` with how to cook each, or 409 `too_large` |
| `POST /cooked` | Send `{recipe_id, eating}`, and any `replacements: [{line, replacement_id}]`. Returns `{id, recipe_id, title, eating, account_id, cooked_at, took}`, or 409 `short` with `lacks`, which can be recorded as a purchase |
| `GET /cooked` | The last 1,000 of those records, newest first |
| `DELETE /cooked/:meal_id` | Puts back what the meal took, apart from ingredients that have since been measured or cleared. 409 `full` if there's no room |

A meal uses up an ingredient's rows in the pantry's order. What's left is kept exactly, and every answer uses that. The pantry and `took` show it to the nearest 12 places, but never as zero. A meal's `id` is a random string. Two things only affect meals that draw on hundreds or thousands of rows: a page of the history ends early once it has 16 MiB, and a repeat of a meal whose record is over 1 MiB gets 409 `already_done` in place of that record.

The longest amount that a purchase takes has 174 digits before the point and 12 after it, and a longer one gives 400. That covers all that the service can say to buy: a shopping list's amounts can reach 79 digits, and the best purchase's 174. Every other request takes 12 digits on each side.

Choosing replacements is a knapsack problem, so each search has a limit. A recipe that reaches it is named in `undecided`. A shopping list that reaches it is lowered further by trial and error. It's still enough, and buys nothing for a line that has a replacement whose parts are in stock whichever way the other lines are cooked. But it has `is_least: false`, and other replacements might have needed less. That's usual for 30 meals whose commonest ingredients have several replacements each: in test/everyday it's nine of ten such lists, and none of those of 7 or 14 meals.

A list is worked out in exact fractions, with one denominator for each ingredient. The limit is 512 MiB for those numbers, which is the length of that denominator for every line and replacement's part, added up. A list that's over it is tried without the replacements that need something which is neither in the pantry nor in its recipes. If it's still over, it gets 409 `too_large`, so ask for fewer meals. That takes thousands of replacements that share a part, and whose amounts have many digits and all differ: with 15 digits and four shared parts, 26 meals of 40 lines fit. An everyday list takes under 1 MiB. Seven meals fit with any catalog, unless cooking has left a fraction of over 100,000 digits in the pantry. The search's limit is lower once a denominator has about 5,000 digits.

## How we know it's right
The numbers are those of the rules in NOTES.md. src/rules.stet says what "can be cooked" means, and the main claims are in src/advice.stet and src/cooking.stet.

**Proved**

The proofs cover working out an answer from the catalog and the pantry. Reading the request, loading from the database, saving to it and writing the JSON are only tested. The proofs rely on the checks under "Checked on every call". A request that fails one of those, or runs out of memory, gets a 500 and no answer.
- (1, 4) Each listed dinner can be cooked from the pantry by itself. A shopping list's meals can all be cooked together once exactly the list is bought. Direct uses and replacements are added up, and only whole ingredients are rounded.
- (1, 13) The cook is told the replacement that was counted, and its id. Unless it counts a whole ingredient, each amount is scaled, and shown to the nearest 0.001, or under 0.1 to three significant digits, with at most 12 places and never as zero. That's within half a percent of any amount from 0.0000000001 up. It's the exact amount that's known to be in stock, and the one that's shown may be more.
- (12) A line or a part that counts a whole ingredient is shown as the least whole number of `each` that covers its scaled amount. That many have to be in stock, and a meal takes that many. If the line is replaced, the replacement stands in for that many.
- (12) A line or a part of an ingredient that isn't whole is scaled exactly, and so is any weight or volume. It's only tested that marking nothing whole leaves every answer as it used to be.
- (2) A recipe that can be cooked, by any choice of its replacements, is listed or is named in `undecided`. If the reply has a `next`, that holds for the recipes up to that one.
- (3) A portion is measured exactly, by its unit and its own ingredient's conversion. It changes kind only if that conversion lists both kinds.
- (12) A whole ingredient is measured as a count whenever its conversion allows that. It's only tested that lists, best purchases and `lacks` then give it in `each`.
- (4) The plan behind a shopping list has nothing spare: with 1 `g`, `ml` or `each` less of anything, the meals would run short by the replacements that it chose. If it's marked as the least, no other replacements would need less of one thing without more of another. It's only tested that the reply gives just that plan's amounts, replacements and `is_least`.
- (5) Each dinner that the best purchase promises can be cooked once it's bought, and none could be before. If `undecided` is empty, no other portion of anything makes more new dinners than it lists. That it lists none twice is only tested.
- (10) The amounts to take for a meal add up to exactly what it uses, and none is more than its pantry row has. A meal is `short` only if it can't be cooked with the replacements that were named, and buying what it lacks is then enough. Taking those amounts out of the pantry, and undoing that, are only tested.

A search that always gave up would satisfy these, and so would refusing every list as too large. So it's the tests that show that the service finds answers.

**Checked on every call**
- The replacements that a search picks fit the stock together, with whatever is to be bought. The check's sums are proved.
- Each thing to buy, in `g`, `ml` or `each`, measures as just the amount that was worked out.
- A row that a meal may draw on is counted with no rounding, and reducing a fraction doesn't change it.

**Only tested**
- Against a model of the whole kitchen, which has its own arithmetic and tries every choice: all three answers, that older replacements are tried first, that the best purchase is the least amount, and how a tie is broken. On generated catalogs, where a third of the ingredients are whole, a running server gives those same answers.
- (4) Nothing is bought for a line that the pantry is sure to cover. That's tried on drawn lists whose search is cut short at any point from its first step, and on lists of 600 and 1,200 lines. The claims alone would let a list with `is_least: false` ignore every replacement.
- (4) A list is empty if the pantry covers it with a tenth to spare, and asks for no more of an ingredient than was taken from such a pantry. That's tested on lists of 30 to 60 lines, which name up to three ingredients with up to three replacements each. It's no promise for other lists, and one of hundreds of lines may ask for more.
- (4) Once a list is bought, asking again gives nothing to buy, even at the search's limit.
- (6) The routes and roles, and that households are kept apart. An admin who has left a household is sent the same bytes whether or not its pantry has anything in it. Timing isn't compared.
- (7) Purchases made at once all count, and a repeated one counts once, even after a crash or while its repeats overlap.
- (8) On drawn requests from up to three editors at once, a unit's size changes only if one of them names it, and they're answered as if they had come one at a time.
- (9) Lists and best purchases are recorded exactly as they came, on drawn catalogs with extreme amounts and on the worst case that the limits allow. That it's the worst is worked out by hand, in src/amount.stet.
- (9, 10) Against the model: the order in which rows are used up, and that `lacks` has nothing spare. The largest `lacks` can be recorded.
- (10) Three members who cook, buy, measure and undo at once get the model's answers for some order of their requests. A repeated meal is taken once, even after a crash, and a member who has been removed isn't shown it again.
- (10, 11) On drawn catalogs, each listed dinner is recorded as it was shown, and undoing it restores the exact amounts. A bought list's meals are recorded in a drawn order.
- (12) Marking an ingredient whole: a field that's left out stays, even when two editors write at once, and one that was saved earlier isn't whole. Published recipes and recorded meals don't change with the mark.
- (6) When two admins ask at once for drawn accounts' tokens, just one token opens each account. The database refuses to store one for the first admin, and one that was stored earlier gets 401.
- test/cooked fills a history, races 50 requests, and keeps fractions of over 5,000 digits. It also cooks a meal that draws on all 20,000 rows of a pantry, which takes about 5 s, and 8 s to undo.
- test/full-size runs the built program with a catalog that fills its quotas and has the longest names, and half of whose ingredients are whole. The best purchase then takes about 10 s, and a question may hold up to 512 MiB. With 300 everyday recipes it takes about 30 ms. It also fills a pantry with the longest amounts, and records a list of 1,200 items.
- (14) test/long-lists asks for lists on each side of the limit, and from drawn catalogs with the longest amounts. One takes up to about 8 s, and may hold 768 MiB. Leaving out the replacements that a list can't use is only tested, and that seven meals always fit is worked out by hand, in src/advice.stet.
- test/everyday buys shopping lists from such a catalog. One that reaches the limit takes 1 to 3 s.
- test/crowded has one account send 200 such lists at once. Another household's question doesn't wait for them.
