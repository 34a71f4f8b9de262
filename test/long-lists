#!/usr/bin/env python3
# Runs the built server on lists of 1,200 lines whose 6,000 replacements all divide by different
# numbers. Exact amounts of what those have in common then run to many thousands of digits.
import random
from harness import buy, call, fill, household, item, psql, running_server, send

FOODS, STAPLES = [f"f{at}" for at in range(1200)], ["water", "oil", "salt", "sugar"]
rng = random.Random(1)


# Returns what to buy, having checked that once it's bought there's nothing more. Returns None if
# the list is refused as too large.
def shop(home, meals):
    chosen = {"meals": [{"recipe_id": id, "eating": 4} for id in range(1, meals + 1)]}
    status, reply = send("POST", f"{home}/shopping-list", chosen)
    if status == 409 and reply["code"] == "too_large" and "fewer meals" in reply["error"]:
        return None
    assert status == 200, (status, reply)
    buy(home, reply["buy"])
    assert call("POST", f"{home}/shopping-list", chosen)["buy"] == []
    return reply["buy"]


def check_empty_pantry():
    fill(
        ingredient=[(name, False) for name in FOODS + STAPLES],
        recipe=[(id, f"Recipe {id}", 4, "Stir.") for id in range(1, 31)],
        recipe_line=[(1 + at // 40, at % 40, food, 100, "g") for at, food in enumerate(FOODS)],
        replacement=[(k + 1, FOODS[k // 5], f"100.{2 * k + 1:012}", "g") for k in range(6000)],
        replacement_part=[(k + 1, at, staple, 25, "g") for k in range(6000) for at, staple in enumerate(STAPLES)],
    )
    assert shop(household([]), 30) == [item(food, "100") for food in sorted(FOODS)]


# With every replacement in use, 26 of those meals are the most that fit.
def check_limit():
    home = household([item(staple, 10**6) for staple in STAPLES])
    assert shop(home, 27) is None and shop(home, 26) == []

    # Without sugar only one of them can be made, and a list that's too large still uses that one.
    call("DELETE", "/replacements/1", status=204)  # The next that's published gets this id.
    call("POST", "/replacements", {"replaces": item("f0", 100), "parts": [item("oil", 25)]}, 201)
    call("DELETE", f"{home}/pantry/sugar", status=204)
    assert shop(home, 30) == [item(food, "100") for food in sorted(FOODS[1:])]


def longest():
    return f"{rng.randrange(5 * 10**11, 10**12)}.{rng.randrange(10**12):012}"


# Whatever a replacement is divided by has all 24 digits: its amount, its unit's size and both sides
# of its ingredient's conversion. Each makes about as much as a line needs.
def draw_catalog(heavy, large, parts):
    psql("delete from conversion; delete from recipe_line; delete from replacement")
    fill(
        conversion=[(food, at, longest(), rng.choice(kind)) for food in FOODS for at, kind in enumerate([heavy, large])],
        recipe_line=[(1 + at // 40, at % 40, food, longest(), rng.choice(large)) for at, food in enumerate(FOODS)],
        replacement=[(k + 1, FOODS[k // 5], longest(), rng.choice(large)) for k in range(6000)],
        replacement_part=[(k + 1, at, part, 25, "g") for k in range(6000) for at, part in enumerate(parts)],
    )


# A household that's refused asks for fewer meals, and a week's are always answered.
def check_drawn_catalogs():
    heavy, large = ([f"{kind}-{at}" for at in range(248)] for kind in ["weight", "volume"])
    for unit in heavy + large:
        call("PUT", f"/units/{unit}", {"kind": unit.split("-")[0], "size": longest()}, 204)
    for parts, meals in [(STAPLES, 16), (STAPLES[:1], 30)]:
        draw_catalog(heavy, large, parts)

        # That's enough for some of the lines, so the search takes all of its steps.
        home = household([item(part, rng.randint(2000, 4000)) for part in parts])
        assert shop(home, meals) or shop(home, 7)


with running_server():
    check_empty_pantry()
    check_limit()
    check_drawn_catalogs()
