#!/usr/bin/env python3
# Runs the built server on the largest meals, the longest history and the longest fractions.
import random
from concurrent.futures import ThreadPoolExecutor
from fractions import Fraction
from urllib.parse import quote
from harness import buy, call, household, item, pantry, psql, running_server, send

rng = random.Random(1)


def history(home):
    page = call("GET", f"{home}/cooked")
    yield from page["items"]
    while page.get("next"):
        page = call("GET", f"{home}/cooked?after={page['next']}")
        yield from page["items"]


# Publishes a recipe, and returns a meal of it for one. `swaps` has a replacement for each line.
def meal_of(lines, serves, swaps=()):
    recipe = call("POST", "/recipes", {"title": "t" * 200, "serves": serves, "ingredients": lines}, 201)
    replaced = [
        {"line": at, "replacement_id": call("POST", "/replacements", swap, 201)["id"]} for at, swap in enumerate(swaps)
    ]
    return {"recipe_id": recipe["id"], "eating": 1, "replacements": replaced}


def check_longest_history(pilaf):
    home, other = household([item("rice", 33400)]), household([item("rice", 100)])
    kept = call("POST", f"{other}/cooked", pilaf, 201)
    ids = [call("POST", f"{home}/cooked", pilaf, 201)["id"] for _ in range(1000)]

    # An undone meal leaves room for one more, so only the second of these forgets one.
    call("DELETE", f"{home}/cooked/{ids.pop(500)}", status=204)
    ids += [call("POST", f"{home}/cooked", pilaf, 201)["id"] for _ in range(2)]
    assert [meal["id"] for meal in history(home)] == ids[:0:-1]
    call("DELETE", f"{home}/cooked/{ids[0]}", status=404)
    assert pantry(home) == [item("rice", "33.333333333333")] and list(history(other)) == [kept]


def check_race(pilaf):
    homes = [household([item("rice", 500)]) for _ in range(2)]
    with ThreadPoolExecutor(50) as pool:
        replies = list(pool.map(lambda home: (home, *send("POST", f"{home}/cooked", pilaf)), homes * 25))
        assert [reply["code"] for _, status, reply in replies if status != 201] == ["short"] * 20
        assert [pantry(home) for home in homes] == [[], []]

        undos = [("DELETE", f"{home}/cooked/{meal['id']}") for home, status, meal in replies if status == 201]
        buys = [("POST", f"{home}/purchases", {"items": [item("rice", 0.1)]}) for home in homes]
        requests = 2 * undos + 10 * buys
        rng.shuffle(requests)
        assert sorted(pool.map(lambda request: send(*request)[0], requests)) == [204] * 50 + [404] * 30
    assert all(pantry(home) == [item("rice", "501")] for home in homes)


# Each line's replacement divides by another number of 24 digits, and they all take rice.
def check_long_fractions(foods):
    home, left = household([item("rice", 1000)]), Fraction(1000)
    ids = []
    for _ in range(12):
        sizes = [f"{rng.randrange(10**11, 10**12)}.{rng.randrange(10**12):012}" for _ in foods]
        swaps = [{"replaces": item(food, size), "parts": [item("rice", 10**11)]} for food, size in zip(foods, sizes)]
        meal = meal_of([item(food, 1) for food in foods], 1, swaps)
        ids.append(call("POST", f"{home}/cooked", meal, 201)["id"])
        left -= sum(10**11 / Fraction(size) for size in sizes)
        assert Fraction(pantry(home)[0]["amount"]) == round(left, 12)
        assert meal["recipe_id"] in [one["recipe_id"] for one in call("GET", f"{home}/dinners?eating=1")["dinners"]]
        for one in meal["replacements"]:
            call("DELETE", f"/replacements/{one['replacement_id']}", status=204)
    for id in ids:
        call("DELETE", f"{home}/cooked/{id}", status=204)
    assert pantry(home) == [item("rice", "1000")]
    call("POST", f"{home}/cooked", meal_of([item("rice", 1000)], 1), 201)
    assert pantry(home) == []


# 40 lines are each replaced by 4 parts, and draw on every row of a full pantry.
def check_largest_meal(foods):
    parts, units = ([f"{word} {at}".ljust(80, "𠮷") for at in range(n)] for word, n in [("part", 160), ("unit", 125)])
    for name in units:
        call("PUT", f"/units/{quote(name)}", {"kind": "weight", "size": "999999999999.999999999999"}, 204)
    for name in parts:
        call("PUT", f"/ingredients/{quote(name)}", {}, 204)
    swaps = [
        {"replaces": item(food, 1), "parts": [item(part, "125000000000.000000000125", units[0]) for part in parts[at::40]]}
        for at, food in enumerate(foods)
    ]
    feast = meal_of([item(food, 1) for food in foods], 1, swaps)
    home = household([item(part, "1000000000.000000000001", unit) for part in parts for unit in units])
    before = pantry(home)
    assert len(call("POST", f"{home}/cooked", {**feast, "eating": 1000}, 409)["lacks"]) == 160
    meal = call("POST", f"{home}/cooked", feast, 201)
    assert len(before) == 20000 and meal["took"] == before and pantry(home) == []

    buy(home, [item("rice", 1)])
    assert call("DELETE", f"{home}/cooked/{meal['id']}", status=409)["code"] == "full"
    assert pantry(home) == [item("rice", "1")] and list(history(home)) == [meal]

    # A page of such meals wouldn't fit in memory. They're copied, since cooking them takes minutes.
    psql(f"""insert into meal select household, gen_random_uuid(), position + n, recipe_id, title, eating,
             account_id, cooked_at, took from meal, generate_series(1, 11) n where id = '{meal["id"]}'""")
    assert [len(one["took"]) for one in history(home)] == [20000] * 12

    call("DELETE", f"{home}/pantry/rice", status=204)
    call("DELETE", f"{home}/cooked/{meal['id']}", status=204)
    assert pantry(home) == before


with running_server():
    foods = [f"food-{at}" for at in range(40)]
    for name in ["rice", *foods]:
        call("PUT", f"/ingredients/{name}", {}, 204)
    pilaf = meal_of([item("rice", 100)], 3)
    check_race(pilaf)
    check_longest_history(pilaf)
    check_long_fractions(foods)
    check_largest_meal(foods)
