#!/usr/bin/env python3
# Runs the built server on a catalog that fills every quota, and asks it each question.
import random
from concurrent.futures import ThreadPoolExecutor
from urllib.parse import quote
from harness import buy, call, fill, household, item, pantry, running_server

INGREDIENTS, RECIPES, UNITS = 5000, 5000, 497
rng = random.Random(1)


# As many bytes as a name may have, but for its start.
def name(word, number):
    return f"{word} {number}".ljust(80, "𠮷")


def food(number):
    return name("food", number)


def is_whole(ingredient):
    return ingredient % 2 == 0


def portion(ingredient=None):
    at = rng.randrange(INGREDIENTS) if ingredient is None else ingredient
    return food(at), rng.randint(10, 500) / 100, name("unit", rng.randrange(UNITS))


def fill_catalog():
    kinds = ["weight", "volume", "count"]
    foods, swaps, recipes = range(INGREDIENTS), range(1, 5 * INGREDIENTS + 1), range(1, RECIPES + 1)
    fill(
        unit=[(name("unit", at), kinds[at % 3], f"{rng.uniform(20, 40):.12f}") for at in range(UNITS)],
        ingredient=[(food(at), is_whole(at)) for at in foods],
        conversion=[(food(at), k, rng.randint(80, 120), name("unit", k)) for at in foods for k in range(3)],
        replacement=[(id, *portion((id - 1) // 5)) for id in swaps],
        replacement_part=[(id, k, *portion()) for id in swaps for k in range(4)],
        recipe=[(id, f"Recipe {id}", rng.randint(1, 12), "Stir.") for id in recipes],
        recipe_line=[(id, k, *portion()) for id in recipes for k in range(40)],
    )


def check_quotas():
    line = item(food(0), 1)
    for method, path, body in [
        ("PUT", "/units/another", {"kind": "weight", "size": 2}),
        ("PUT", "/ingredients/another", {}),
        ("POST", "/recipes", {"title": "Another", "serves": 1, "ingredients": [line]}),
        ("POST", "/replacements", {"replaces": line, "parts": [line]}),
    ]:
        assert call(method, path, body, 409)["code"] == "full"
    call("PUT", "/recipes/1", {"title": "t" * 200, "serves": 1, "ingredients": [line] * 40, "method": "é" * 20000}, 204)
    assert len(call("GET", "/ingredients")["items"]) == INGREDIENTS


# Every third unit is a count, and no recipe or replacement is written in `each`.
def check_counts(dinners):
    lines = [line for dinner in dinners for line in dinner["ingredients"]]
    told = lines + [part for line in lines for part in line.get("replaced_by", [])]
    counts = {name("unit", at) for at in range(2, UNITS, 3)}
    whole = {food(at) for at in range(INGREDIENTS) if is_whole(at)}
    assert not any(one["ingredient"] in whole and one["unit"] in counts for one in told)
    rounded = [one for one in told if one["unit"] == "each"]
    assert rounded and all(one["ingredient"] in whole and one["amount"].isdigit() for one in rounded)


def check_shopping(home, eating):
    chosen = {"meals": [{"recipe_id": id, "eating": eating} for id in range(2, 32)]}
    first = call("POST", f"{home}/shopping-list", chosen)
    print(f"          {len(first['buy'])} to buy, is_least: {first['is_least']}")
    assert first["buy"] and len(first["meals"]) == 30
    check_counts(first["meals"])
    buy(home, first["buy"])
    second = call("POST", f"{home}/shopping-list", chosen)
    print(f"          {len(second['buy'])} to buy, is_least: {second['is_least']}")
    assert second["buy"] == [] and second["is_least"]


def check_questions():
    empty = household([])
    assert call("GET", f"{empty}/dinners?eating=4")["dinners"] == []
    check_shopping(empty, 1000)

    # Many recipes here need replacements, or are one purchase away.
    tight = household([item(food(at), rng.randint(1, 400)) for at in range(INGREDIENTS)])
    menu = call("GET", f"{tight}/dinners?eating=4")
    best = call("GET", f"{tight}/best-purchase?eating=4")
    print(f"          {len(menu['dinners'])} dinners, {len(best['new_dinners'])} new, {len(best['undecided'])} undecided")
    assert menu["dinners"] and best["new_dinners"]
    check_counts(menu["dinners"])
    buy(tight, [best["buy"]])
    promised = best["new_dinners"][0]["recipe_id"]
    assert call("GET", f"{tight}/dinners?eating=4&limit=1&after={promised - 1}")["dinners"][0]["recipe_id"] == promised
    check_shopping(tight, 4)

    most = "9" * 174 + ".999999999999"
    full = household([item(food(at), most, name("unit", k)) for at in range(INGREDIENTS) for k in range(4)])
    assert len(pantry(full)) == 20000
    assert call("POST", f"{full}/purchases", {"items": [item(food(0), 1)]}, 409)["code"] == "full"
    assert len(call("GET", f"{full}/dinners?eating=1000")["dinners"]) == 100


# Each line of 30 meals is a different ingredient, in the largest amount that a line can come to.
def check_longest_list():
    most, least = "999999999999.999999999999", "0.000000000001"
    units = {unit["name"]: unit for unit in call("GET", "/units")["items"]}
    heavy, large, small = (name("unit", at) for at in [0, 1, 4])
    for unit, size in [(heavy, most), (large, most), (small, least)]:
        body = {"kind": units[unit]["kind"], "size": size, "corrects": units[unit]["size"]}
        call("PUT", f"/units/{quote(unit)}", body, 204)
    conversion = [{"amount": most, "unit": heavy}, {"amount": least, "unit": small}]
    for id in range(1, 31):
        lines = [item(food(40 * id + k), most, large) for k in range(40)]
        for line in lines:
            call("PUT", f"/ingredients/{quote(line['ingredient'])}", {"conversion": conversion}, 204)
        call("PUT", f"/recipes/{id}", {"title": "Feast", "serves": 1, "ingredients": lines}, 204)

    # Many JSON libraries write the names back with escapes, which take three times the bytes.
    chosen = {"meals": [{"recipe_id": id, "eating": 1000} for id in range(1, 31)]}
    for escaped in [False, True]:
        home = household([])
        items = call("POST", f"{home}/shopping-list", chosen)["buy"]
        assert len(items) == 1200 and all(len(one["amount"]) == 75 for one in items)
        buy(home, items, escaped=escaped)
        assert sorted(pantry(home), key=lambda one: one["ingredient"]) == items


def check_race():
    home = household([])
    with ThreadPoolExecutor(4) as pool:
        list(pool.map(lambda _: buy(home, [item(food(0), 0.1)]), range(40)))
    assert pantry(home) == [item(food(0), "4")]


with running_server():
    fill_catalog()
    check_quotas()
    check_questions()
    check_longest_list()
    check_race()
