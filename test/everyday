#!/usr/bin/env python3
# Runs the built server on an everyday catalog, whose commonest ingredients have replacements. The
# lines of a long shopping list then compete for the same stock, which is what makes a search hard.
import random, time
from harness import buy, call, household, item, pantry, running_server

FOODS = [f"food-{at}" for at in range(150)]
REPLACED, RECIPES, LINES = 50, 300, 9
rng = random.Random(1)


def common_foods(count):
    foods = set()
    while len(foods) < count:
        foods.add(rng.choices(FOODS, [1 / (rank + 3) for rank in range(len(FOODS))])[0])
    return sorted(foods, key=FOODS.index)


def publish():
    for food in FOODS:
        call("PUT", f"/ingredients/{food}", {}, 204)
    for food in FOODS[:REPLACED]:
        for _ in range(rng.randint(1, 3)):
            parts = [item(part, rng.randint(2, 12) * 10) for part in common_foods(rng.randint(1, 2))]
            call("POST", "/replacements", {"replaces": item(food, 100), "parts": parts}, 201)
    for at in range(RECIPES):
        lines = [item(food, rng.randint(5, 400)) for food in common_foods(LINES)]
        call("POST", "/recipes", {"title": f"Recipe {at}", "serves": rng.choice([2, 4, 6]), "ingredients": lines}, 201)


# Restocks the pantry and buys a list. Returns whether that list was known to be the least.
def shop(home, meals):
    for held in pantry(home):
        call("DELETE", f"{home}/pantry/{held['ingredient']}", status=204)
    stock = [item(food, rng.randint(100, 2000)) for food in FOODS if rng.random() < 0.65]
    buy(home, stock)

    ids = rng.sample(range(1, RECIPES + 1), meals)
    chosen = {"meals": [{"recipe_id": id, "eating": rng.randint(2, 6)} for id in ids]}
    first = call("POST", f"{home}/shopping-list", chosen)
    buy(home, first["buy"])
    second = call("POST", f"{home}/shopping-list", chosen)
    assert first["buy"] and second["buy"] == [] and second["is_least"], second["buy"]
    return first["is_least"]


with running_server():
    publish()
    home = household([])
    for meals, at_least in [(7, 10), (14, 10), (30, 1)]:
        start = time.monotonic()
        least = sum(shop(home, meals) for _ in range(10))
        print(f"{time.monotonic() - start:6.2f} s  {least} of 10 lists of {meals} meals are least", flush=True)
        assert least >= at_least
