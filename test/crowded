#!/usr/bin/env python3
# Runs the built server while one account sends it far more hard questions than it can answer. The
# waits are compared with the time of one such question, so a slow machine makes no difference.
import time
from harness import begin, call, household, item, running_server

FLOOD = 200


def seconds_for(*request, token):
    start = time.monotonic()
    call(*request, token=token)
    return time.monotonic() - start


# Even amounts can't fill two odd stocks, so a list with this recipe takes all of its steps.
def publish():
    for food in ["butter", "oil"]:
        call("PUT", f"/ingredients/{food}", {}, 204)
    call("POST", "/replacements", {"replaces": item("butter", 1), "parts": [item("oil", 1)]}, 201)
    call("POST", "/recipes", {"title": "Hard", "serves": 1, "ingredients": [item("butter", 2)] * 40}, 201)


# Returns a new member's token, and the path of their household.
def member():
    id = call("POST", "/accounts", {"name": "Member", "role": "member"}, 201)["id"]
    token = call("POST", f"/accounts/{id}/token", status=201)["token"]
    return token, household([item("butter", 41), item("oil", 39)], token=token)


def check_turns():
    (ann, home), (bo, next_door) = member(), member()
    hard = ("POST", f"{next_door}/shopping-list", {"meals": [{"recipe_id": 1, "eating": 1}]})
    one = seconds_for(*hard, token=bo)
    waiting = [begin(*hard, token=bo) for _ in range(FLOOD)]
    time.sleep(1)
    neighbor = seconds_for("GET", f"{home}/dinners?eating=1", token=ann)

    for connection in waiting:
        connection.close()
    time.sleep(1)
    own = seconds_for("GET", f"{next_door}/dinners?eating=1", token=bo)

    print(f"one list takes {one:.2f} s, a neighbor waits {neighbor:.2f} s, and the sender {own:.2f} s")
    assert neighbor < 10 * one, "one account's questions held up another's"
    assert own < 10 * one, "questions were still worked on after their sender had hung up"


with running_server():
    publish()
    check_turns()
