# Dinner From the Pantry

An HTTP service on Postgres. Editors publish recipes, conversions and replacements, and households record their pantries. The service lists the dinners that a household can cook tonight, finds the one purchase that would make the most new ones possible, and writes a combined shopping list for several meals.

## Running it
Build it with `stet build`, which writes tmp/main. It needs Postgres 14 or later, and creates its own tables. `HOST` and `PORT` default to 127.0.0.1 and 8080, and `HOSTS` lists the names that it answers to.

    export ADMIN_TOKEN=$(openssl rand -hex 16)
    DATABASE_URL=postgres://localhost/dinner tmp/main &

The admin can do all that an editor or a member can, so this needs no other account:

    api() { curl -s -X "$1" "127.0.0.1:8080$2" -H "Authorization: Bearer $ADMIN_TOKEN" ${3:+--json} ${3:+"$3"}; }

    api PUT /units/cup '{"kind": "volume", "size": 250}'
    api PUT /ingredients/flour '{"conversion": [{"amount": 120, "unit": "g"}, {"amount": 1, "unit": "cup"}]}'
    for name in milk buttermilk lemon%20juice; do api PUT /ingredients/$name '{}'; done
    api POST /replacements '{"replaces": {"ingredient": "buttermilk", "amount": 1, "unit": "cup"}, "parts": [
      {"ingredient": "milk", "amount": 235, "unit": "ml"}, {"ingredient": "lemon juice", "amount": 15, "unit": "ml"}]}'
    api POST /recipes '{"title": "Pancakes", "serves": 4, "ingredients": [
      {"ingredient": "flour", "amount": 2, "unit": "cup"}, {"ingredient": "buttermilk", "amount": 2, "unit": "cup"}]}'

    home=/households/$(api POST /households '{"name": "Home"}' | cut -d '"' -f 4)
    api PUT $home/pantry/flour '{"amount": 500, "unit": "g"}'
    api PUT $home/pantry/milk '{"amount": 300, "unit": "ml"}'
    api PUT $home/pantry/lemon%20juice '{"amount": 50, "unit": "ml"}'

    api GET "$home/dinners?eating=2"          # pancakes, with milk and lemon juice
    api GET "$home/best-purchase?eating=4"    # 500 ml of buttermilk
    api POST $home/shopping-list '{"meals": [{"recipe_id": 1, "eating": 2}, {"recipe_id": 1, "eating": 6}]}'

## Routes
Each needs a bearer token, apart from `GET /healthz`. A *portion* is `{ingredient, amount, unit}`. An amount is sent as a number or a string, and comes back as a string. A write that's repeated with the same `Idempotency-Key` header is done once. A reply's `next` is the `after` for its next page, and `limit` is at most 100.

| Who | Route | Body or result |
|-|-|-|
| Admin | `POST /accounts` | `{name, role}`, where the role is `member`, `editor` or `admin` |
| Admin | `POST /accounts/:id/token` | Returns a new token, and ends the last |
| Any account | `GET /units`, `/ingredients`, `/recipes`, `/recipes/:id`, `/replacements?ingredient=` | What's published |
| Editor | `PUT /units/:name` | `{kind, size}`: a `weight` in `g`, a `volume` in `ml` or a `count` in `each` |
| Editor | `PUT /ingredients/:name` | `{conversion}`: equal quantities of two or three kinds, or none. The first is how it's bought |
| Editor | `POST /recipes`, `PUT` and `DELETE /recipes/:id` | `{title, serves, ingredients, method}` |
| Editor | `POST /replacements`, `DELETE /replacements/:id` | `{replaces, parts}` |
| Any account | `GET` and `POST /households` | `{name}`. The caller becomes its owner |
| Any account | `POST /memberships` | `{code}`, from an invitation |

These are under `/households/:id`, and are for its members:

| Route | Body or result |
|-|-|
| `POST /invitation` | Returns a `code` that lets one person join. Only the owner may |
| `GET /members`, `DELETE /members/:account_id` | The owner removes others, and others remove themselves |
| `GET /pantry`, `PUT` and `DELETE /pantry/:ingredient` | `{amount, unit}` is all that there is of it |
| `POST /purchases` | `{items}` are portions to add, such as a shopping list's `buy` |
| `GET /dinners?eating=4` | `dinners`, scaled, with `replaced_by` on each replaced line |
| `GET /best-purchase?eating=4` | `buy`, which is a portion or null, and its `new_dinners` |
| `POST /shopping-list` | Send `{meals: [{recipe_id, eating}]}`. Returns `buy`, and `meals` with how to cook each |

Choosing replacements is a knapsack problem, so each search has a limit. A recipe that reaches it is named in `undecided`. A shopping list that reaches it is still enough, but has `is_least: false`.

## How we know it's right
**Proved**
- A shopping plan covers every line of every chosen meal together, with direct uses and replacements added up, however its search ends. That starts from the scaled and converted amounts. Working those out, and turning the plan into the reply, are only tested.
- A portion changes between weight, volume and count only if its own ingredient's conversion lists both. The step that applies a conversion is exactly proportional.

**Checked on every call**
- The replacements that are chosen for a dinner fit the stock together. The check's sums are proved.

**Only tested**
- Against a model that tries every choice of replacements: no dinner that's possible is left out, no amount on a list could be lower, and the best purchase keeps its promise and has no better rival.
- On a running server with Postgres: the routes and roles, that households are kept apart, that purchases made at once all count, and that a repeated one counts once, even after a crash.
- test/full-size runs the built program with a catalog that fills its quotas. The best purchase then takes about 10 s. With 300 everyday recipes it takes about 30 ms.
