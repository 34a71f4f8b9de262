# Dinner From the Pantry

This service tells a household what it can cook tonight with the food that it has. Editors publish recipes, unit conversions and replacements, such as milk and lemon juice for buttermilk. A household's members record what's in their pantry, and can then ask three questions:

- Which dinners can we cook for this many people?
- Which one purchase would make the most new dinners possible?
- What do we have to buy to cook all of these meals?

When they say what they've cooked, the service takes it out of the pantry. It's an HTTP service that's written in Stet, and it keeps its data in Postgres.

It's proved that a dinner which is listed can be cooked, that a shopping list is enough, and that the best purchase keeps its promise. Who may see what, and saving and loading the data, are only tested. [How we know it's right](#how-we-know-its-right) has the details.

## Trying it
You need `stet`, curl, and Postgres 14 or later installed. Run these commands in one bash shell, from the top of the checkout. The lines that start with `#` show the answers.

First build the server and start it on a new, empty database. The last line waits until it's ready.

```sh
stet build
export ADMIN_TOKEN=a-token-for-trying-it-out
DATA=$(mktemp -d) kit/bin/with-database tmp/main > tmp/server.log 2>&1 &
curl -s -o /dev/null --retry 60 --retry-delay 1 --retry-connrefused 127.0.0.1:8080/healthz
```

The admin can do all that an editor or a member can, so you need no other account. Publish a recipe for pancakes, and a replacement for its buttermilk.

```sh
api() { curl -s -X "$1" "127.0.0.1:8080$2" -H "Authorization: Bearer $ADMIN_TOKEN" ${3:+--json "$3"} | awk 1; }

api PUT /units/cup '{"kind": "volume", "size": 250}'
api PUT /ingredients/flour '{"conversion": [{"amount": 120, "unit": "g"}, {"amount": 1, "unit": "cup"}]}'
for name in milk buttermilk lemon%20juice; do api PUT /ingredients/$name '{}'; done
api POST /recipes '{"title": "Pancakes", "serves": 4, "ingredients": [
  {"ingredient": "flour", "amount": 2, "unit": "cup"}, {"ingredient": "buttermilk", "amount": 2, "unit": "cup"}]}'
# {"id":1}
api POST /replacements '{"replaces": {"ingredient": "buttermilk", "amount": 1, "unit": "cup"}, "parts": [
  {"ingredient": "milk", "amount": 235, "unit": "ml"}, {"ingredient": "lemon juice", "amount": 15, "unit": "ml"}]}'
# {"id":1}
```

Start a household, fill its pantry, and ask what two people can eat. They can have pancakes, with milk and lemon juice in place of the buttermilk.

```sh
home=/households/$(api POST /households '{"name": "Home"}' | cut -d '"' -f 4)
api PUT $home/pantry/flour '{"amount": 500, "unit": "g"}'
api PUT $home/pantry/milk '{"amount": 300, "unit": "ml"}'
api PUT $home/pantry/lemon%20juice '{"amount": 50, "unit": "ml"}'

api GET "$home/dinners?eating=2"
# {"dinners":[{"recipe_id":1,"title":"Pancakes","eating":2,"ingredients":[
#   {"ingredient":"flour","amount":"1","unit":"cup"},
#   {"ingredient":"buttermilk","amount":"1","unit":"cup","replaced_by":[
#     {"ingredient":"milk","amount":"235","unit":"ml"},
#     {"ingredient":"lemon juice","amount":"15","unit":"ml"}],"replacement_id":1}]}],"undecided":[]}
```

There isn't enough milk for four people, so the best purchase is buttermilk. A shopping list for two meals adds up what they lack. Its reply goes on to say how to cook each meal, which is cut off here.

```sh
api GET "$home/best-purchase?eating=4"
# {"buy":{"ingredient":"buttermilk","amount":"500","unit":"ml"},
#   "new_dinners":[{"recipe_id":1,"title":"Pancakes"}],"undecided":[]}
api POST $home/shopping-list '{"meals": [{"recipe_id": 1, "eating": 2}, {"recipe_id": 1, "eating": 8}]}' | cut -d ']' -f 1
# {"buy":[{"ingredient":"buttermilk","amount":"1000","unit":"ml"},{"ingredient":"flour","amount":"100","unit":"g"}
```

To record a dinner, name the replacements that you used, with the recipe's lines counted from 0. The pantry then has less in it, and a mistake can be undone.

```sh
meal=$(api POST $home/cooked '{"recipe_id": 1, "eating": 2,
  "replacements": [{"line": 1, "replacement_id": 1}]}' | cut -d '"' -f 4)
api GET $home/pantry
# {"items":[{"ingredient":"flour","amount":"380","unit":"g"},
#   {"ingredient":"lemon juice","amount":"35","unit":"ml"},{"ingredient":"milk","amount":"65","unit":"ml"}]}
api DELETE $home/cooked/$meal
api GET $home/pantry
# {"items":[{"ingredient":"flour","amount":"500","unit":"g"},
#   {"ingredient":"lemon juice","amount":"50","unit":"ml"},{"ingredient":"milk","amount":"300","unit":"ml"}]}
```

Half an onion is fine, but an editor can say that eggs are whole. An omelette for three then takes five eggs, and not four and a half.

```sh
api PUT /ingredients/egg '{"whole": true}'
api POST /recipes '{"title": "Omelette", "serves": 4, "ingredients": [{"ingredient": "egg", "amount": 6, "unit": "each"}]}'
# {"id":2}
api PUT $home/pantry/egg '{"amount": 6, "unit": "each"}'
api GET "$home/dinners?eating=3"
# {"dinners":[{"recipe_id":2,"title":"Omelette","eating":3,"ingredients":[
#   {"ingredient":"egg","amount":"5","unit":"each"}]}],"undecided":[]}
```

When you're done, stop the server. Its database stops with it.

```sh
kill $!
```

## Running it for real
Create a database, and run tmp/main with that database's address in `DATABASE_URL`. The server creates its own tables. Set `ADMIN_TOKEN` to a secret of at least 16 bytes, such as what `openssl rand -hex 16` prints. `HOST` and `PORT` default to 127.0.0.1 and 8080, and `HOSTS` lists the names that the server answers to.

## Routes
Every route needs a bearer token, apart from `GET /healthz`. A *portion* is `{ingredient, amount, unit}`. An amount is sent as a number or a string, and comes back as a string. A write that's repeated within a day with the same `Idempotency-Key` header is done once, except that each request for a token or an invitation gets a new one. A reply's `next` is the `after` for its next page, and `limit` is at most 100.

| Who | Route | Body or result |
|-|-|-|
| Admin | `POST /accounts` | `{name, role}`, where the role is `member`, `editor` or `admin` |
| Admin | `POST /accounts/:id/token` | Returns a new token, and ends the last. 409 `first_admin` for account 1 |
| Any account | `GET /units`, `/ingredients`, `/recipes`, `/recipes/:id`, `/replacements?ingredient=` | What's published |
| Editor | `PUT /units/:name` | `{kind, size}`: a `weight` in `g`, a `volume` in `ml` or a `count` in `each`. A correction also has `corrects` |
| Editor | `PUT /ingredients/:name` | `{conversion, whole}`. A conversion is equal quantities of two or three kinds, or `[]` for none, and the first is how it's bought, except that a whole ingredient is bought in `each` if one of them is a count. `whole` is true or false. A field that's left out stays as it was |
| Editor | `POST /recipes`, `PUT` and `DELETE /recipes/:id` | `{title, serves, ingredients, method}` |
| Editor | `POST /replacements`, `DELETE /replacements/:id` | `{replaces, parts}` |
| Any account | `GET` and `POST /households` | `{name}`. The caller becomes its owner |
| Any account | `POST /memberships` | `{code}`, from an invitation |

An admin adds accounts, and roles don't change. An account is shut out by giving it a new token. An admin's own token opens no household that they aren't in. But an admin is trusted to replace a lost token, and so could sign in as any member and open their pantry. Doing so ends that member's token. The exception is account 1, the first admin's. Only `ADMIN_TOKEN` opens it, and that's changed by restarting every copy of the server with another.

Names ignore case, so `T` and `t` are one name. Call those spoons `tbsp` and `tsp`. To change a unit's size, give the size that it has now as `corrects`, as in `{"kind": "volume", "size": 240, "corrects": 250}`. Without that, the request gets 409 `other_size`. A correction applies at once to every recipe and pantry. Sending the size that a unit already has changes nothing, whatever size `corrects` gives, so a correction can be repeated. `corrects` for a unit that isn't published gives 404.

These routes are under `/households/:id`, and are for that household's members:

| Route | Body or result |
|-|-|
| `POST /invitation` | Returns a `code` that lets one person join. Only the owner may |
| `GET /members`, `DELETE /members/:account_id` | The owner removes others, and others remove themselves |
| `GET /pantry`, `PUT` and `DELETE /pantry/:ingredient` | `{amount, unit}` is all that there is of it |
| `POST /purchases` | `{items}` are portions to add, such as a shopping list's `buy` |
| `GET /dinners?eating=4` | `dinners`, scaled, with `replaced_by` and `replacement_id` on each replaced line |
| `GET /best-purchase?eating=4` | `buy`, which is a portion or null, and its `new_dinners` |
| `POST /shopping-list` | Send `{meals: [{recipe_id, eating}]}`. Returns `buy`, and `meals` with how to cook each, or 409 `too_large` |
| `POST /cooked` | Send `{recipe_id, eating}`, and any `replacements: [{line, replacement_id}]`. Returns `{id, recipe_id, title, eating, account_id, cooked_at, took}`, or 409 `short` with `lacks`, which can be recorded as a purchase |
| `GET /cooked` | The last 1,000 of those records, newest first |
| `DELETE /cooked/:meal_id` | Puts back what the meal took, apart from ingredients that have since been measured or cleared. 409 `full` if there's no room |

A meal uses up an ingredient's rows in the pantry's order. What's left is kept exactly, and every answer uses that. The pantry and `took` show it to the nearest 12 places, but never as zero. A meal's `id` is a random string.

## How we know it's right
The numbers are those of the rules in NOTES.md. src/rules.stet says what "can be cooked" means, and the main claims are in src/advice.stet and src/cooking.stet. `stet prove` checks the proofs, and `stet test --scripts` runs the tests.

### Proved
The proofs cover working out an answer from the catalog and the pantry. Reading the request, loading from the database, saving to it and writing the JSON are only tested. The proofs rely on the checks under "Checked on every call". A request that fails one of those, or runs out of memory, gets a 500 and no answer.
- (1, 4) Each listed dinner can be cooked from the pantry by itself. A shopping list's meals can all be cooked together once exactly the list is bought. Direct uses and replacements are added up, and only whole ingredients are rounded.
- (1, 13) The cook is told the replacement that was counted, and its id. Unless it counts a whole ingredient, each amount is scaled, and shown to the nearest 0.001, or under 0.1 to three significant digits, with at most 12 places and never as zero. That's within half a percent of any amount from 0.0000000001 up. It's the exact amount that's known to be in stock, and the one that's shown may be more.
- (12) A line or a part that counts a whole ingredient is shown as the least whole number of `each` that covers its scaled amount. That many have to be in stock, and a meal takes that many. If the line is replaced, the replacement stands in for that many.
- (12) A line or a part of an ingredient that isn't whole is scaled exactly, and so is any weight or volume. It's only tested that marking nothing whole leaves every answer as it used to be.
- (2) A recipe that can be cooked, by any choice of its replacements, is listed or is named in `undecided`. If the reply has a `next`, that holds for the recipes up to that one.
- (3) A portion is measured exactly, by its unit and its own ingredient's conversion. It changes kind only if that conversion lists both kinds.
- (12) A whole ingredient is measured as a count whenever its conversion allows that. It's only tested that lists, best purchases and `lacks` then give it in `each`.
- (4) The plan behind a shopping list has nothing spare: with 1 `g`, `ml` or `each` less of anything, the meals would run short by the replacements that it chose. If it's marked as the least, no other replacements would need less of one thing without more of another. It's only tested that the reply gives just that plan's amounts, replacements and `is_least`.
- (5) Each dinner that the best purchase promises can be cooked once it's bought, and none could be before. If `undecided` is empty, no other portion of anything makes more new dinners than it lists. That it lists none twice is only tested.
- (10) The amounts to take for a meal add up to exactly what it uses, and none is more than its pantry row has. A meal is `short` only if it can't be cooked with the replacements that were named, and buying what it lacks is then enough. Taking those amounts out of the pantry, and undoing that, are only tested.

A search that always gave up would satisfy these, and so would refusing every list as too large. So it's the tests that show that the service finds answers.

### Checked on every call
- The replacements that a search picks fit the stock together, with whatever is to be bought. The check's sums are proved.
- Each thing to buy, in `g`, `ml` or `each`, measures as just the amount that was worked out.
- A row that a meal may draw on is counted with no rounding, and reducing a fraction doesn't change it.

### Only tested
The tests in src/scenes/ run the whole server, with a file for each subject. The scripts in test/ run the built program on the largest inputs.

**Answers**
- All three answers are compared with a model of the whole kitchen, which has its own arithmetic and tries every choice. That also shows that older replacements are tried first, that the best purchase is the least amount, and how a tie is broken. On generated catalogs, where a third of the ingredients are whole, a running server gives those same answers.
- One account's questions don't hold up another's, even when it sends 200 hard lists at once.

**Shopping lists**
- (4) Once a list is bought, asking again gives nothing to buy, even at the search's limit.
- (4) Nothing is bought for a line that the pantry is sure to cover. That's tried on drawn lists whose search is cut short at any point from its first step, and on lists of 600 and 1,200 lines. The claims alone would let a list with `is_least: false` ignore every replacement.
- (4) A list is empty if the pantry covers it with a tenth to spare, and asks for no more of an ingredient than was taken from such a pantry. That's tested on lists of 30 to 60 lines, which name up to three ingredients with up to three replacements each. It's no promise for other lists, and one of hundreds of lines may ask for more.
- (14) A list is answered or refused on each side of the limit on its size, and on drawn catalogs with the longest amounts. Leaving out the replacements that a list can't use is only tested. That seven meals always fit is worked out by hand, in src/list_limit.stet.

**Accounts and households**
- (6) Each route lets in only the roles that it should, and keeps households apart. An admin who has left a household is sent the same bytes whether or not its pantry has anything in it. Timing isn't compared.
- (6) When two admins ask at once for drawn accounts' tokens, just one token opens each account. The database refuses to store one for the first admin, and one that an earlier version stored gets 401.

**What's published**
- (8) On drawn requests from up to three editors at once, a unit's size changes only if one of them names it, and they're answered as if they had come one at a time.
- (12) A field that's left out of an ingredient stays as it was, even when two editors write at once. An ingredient that an earlier version saved isn't whole. Marking one whole changes no published recipe and no recorded meal.

**Purchases**
- (7) Purchases made at once all count, and a repeated one counts once, even after a crash or while its repeats overlap.
- (9) Lists, best purchases and `lacks` are recorded exactly as they came, on the worst case that the limits allow. That it's the worst is worked out by hand, in src/amount.stet. Lists and best purchases are also tried on drawn catalogs with extreme amounts.

**Cooked meals**
- (9, 10) Rows are used up in the model's order, and `lacks` has nothing spare.
- (10) Three members who cook, buy, measure and undo at once get the model's answers for some order of their requests. A repeated meal is taken once, even after a crash, and a member who has been removed isn't shown it again.
- (10, 11) On drawn catalogs, each listed dinner is recorded as it was shown, and undoing it restores the exact amounts. A bought list's meals are recorded in a drawn order.

**Quotas and sizes**
- Each quota in NOTES.md is filled, and one more is refused. So are the sizes of a recipe, a replacement, a list, a purchase and a body.
- Each question is answered on a catalog that fills its quotas and has the longest names. A pantry is filled with the longest amounts, and a list of 1,200 items is recorded.
- A history is filled, 50 requests race, a pantry keeps fractions of over 5,000 digits, and one meal draws on all 20,000 rows of a pantry.

## Limits and times
### Searching
There can be too many choices of replacements to try them all, so each search has a limit. A recipe that reaches it is named in `undecided`. A shopping list that reaches it is lowered further by trial and error. It's still enough, and buys nothing for a line that has a replacement whose parts are in stock whichever way the other lines are cooked. But it has `is_least: false`, and other replacements might have needed less. That's usual for 30 meals whose commonest ingredients have several replacements each: in test/everyday it's nine of ten such lists, and none of those of 7 or 14 meals.

### Times
These were measured on a machine with four cores, one request at a time.

| Catalog | Request | Time |
|-|-|-|
| Everyday, with 300 recipes of 9 lines (test/everyday) | The dinners, or the best purchase | About 30 ms |
| | A list of up to 30 meals | Usually under 0.1 s for 7 or 14 meals. One that reaches the search's limit takes from 1 s to as long as 7 s |
| Every quota filled, with the longest names (test/full-size) | A page of dinners | 2 to 4 s, or 16 s if nothing can be cooked, since every recipe is then tried |
| | A list of 30 meals | About 3 s |
| | The best purchase | About 22 s, or up to 45 s with the longest amounts in the pantry |
| 6,000 replacements with long amounts (test/long-lists) | A list of up to 30 meals | Up to about 8 s |
| 160 ingredients in 125 units each (test/cooked) | A meal that draws on all 20,000 rows of a pantry | 4 to 9 s to record, and 5 to 16 s to undo |

A question may hold 512 MiB of memory, and a shopping list 768 MiB.

### Long numbers
The longest amount that a purchase takes has 174 digits before the point and 12 after it, and a longer one gives 400. That covers all that the service can say to buy: a shopping list's amounts can reach 79 digits, and the best purchase's 174. Every other request takes 12 digits on each side.

A list is worked out in exact fractions, with one denominator for each ingredient. The limit is 512 MiB for those numbers, which is the length of that denominator for every line and replacement's part, added up. A list that's over it is tried without the replacements that need something which is neither in the pantry nor in its recipes. If it's still over, it gets 409 `too_large`, so ask for fewer meals. That takes thousands of replacements that share a part, and whose amounts have many digits and all differ: with 15 digits and four shared parts, 26 meals of 40 lines fit. An everyday list takes under 1 MiB. Seven meals fit with any catalog, unless cooking has left a fraction of over 100,000 digits in the pantry. The search's limit is lower once a denominator has about 5,000 digits.

Two things only affect meals that draw on hundreds or thousands of rows: a page of the history ends early once it has 16 MiB, and a repeat of a meal whose record is over 1 MiB gets 409 `already_done` in place of that record.
