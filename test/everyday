#!/usr/bin/env python3
# Runs the built server on an everyday catalog, whose commonest ingredients have replacements. The
# lines of a long shopping list then compete for the same stock, which is what makes a search hard.
import json, os, random, subprocess, sys, time, urllib.request

TOKEN = "the-admins-token-for-this-script"
FOODS, REPLACED, RECIPES, LINES = 150, 50, 300, 9
rng = random.Random(1)


def call(method, path, body=None):
    data = None if body is None else json.dumps(body).encode()
    headers = {"Authorization": f"Bearer {TOKEN}", "Content-Type": "application/json"}
    request = urllib.request.Request(os.environ["URL"] + path, data, headers, method=method)
    text = urllib.request.urlopen(request, timeout=120).read()
    return json.loads(text) if text else None


def grams(food, amount):
    return {"ingredient": f"food-{food}", "amount": amount, "unit": "g"}


def common_foods(count):
    foods = set()
    while len(foods) < count:
        foods.add(rng.choices(range(FOODS), [1 / (rank + 3) for rank in range(FOODS)])[0])
    return sorted(foods)


def publish():
    for food in range(FOODS):
        call("PUT", f"/ingredients/food-{food}", {})
    for food in range(REPLACED):
        for _ in range(rng.randint(1, 3)):
            parts = [grams(part, rng.randint(2, 12) * 10) for part in common_foods(rng.randint(1, 2))]
            call("POST", "/replacements", {"replaces": grams(food, 100), "parts": parts})
    for at in range(RECIPES):
        lines = [grams(food, rng.randint(5, 400)) for food in common_foods(LINES)]
        call("POST", "/recipes", {"title": f"Recipe {at}", "serves": rng.choice([2, 4, 6]), "ingredients": lines})


# Restocks the pantry and buys a list. Returns whether that list was known to be the least.
def shop(home, meals):
    for item in call("GET", f"{home}/pantry")["items"]:
        call("DELETE", f"{home}/pantry/{item['ingredient']}")
    stock = [grams(food, rng.randint(100, 2000)) for food in range(FOODS) if rng.random() < 0.65]
    call("POST", f"{home}/purchases", {"items": stock})

    ids = rng.sample(range(1, RECIPES + 1), meals)
    chosen = {"meals": [{"recipe_id": id, "eating": rng.randint(2, 6)} for id in ids]}
    first = call("POST", f"{home}/shopping-list", chosen)
    call("POST", f"{home}/purchases", {"items": first["buy"]})
    second = call("POST", f"{home}/shopping-list", chosen)
    assert first["buy"] and second["buy"] == [] and second["is_least"], second["buy"]
    return first["is_least"]


def wait_for_server():
    for _ in range(300):
        try:
            return urllib.request.urlopen(os.environ["URL"] + "/healthz", timeout=5)
        except OSError:
            time.sleep(0.2)
    sys.exit("the server didn't start")


server = subprocess.Popen([os.environ["PROGRAM"]], env={**os.environ, "ADMIN_TOKEN": TOKEN})
try:
    wait_for_server()
    publish()
    home = "/households/" + call("POST", "/households", {"name": "Home"})["id"]
    for meals, at_least in [(7, 10), (14, 10), (30, 1)]:
        start = time.monotonic()
        least = sum(shop(home, meals) for _ in range(10))
        print(f"{time.monotonic() - start:6.2f} s  {least} of 10 lists of {meals} meals are least", flush=True)
        assert least >= at_least
finally:
    server.terminate()
    server.wait()
