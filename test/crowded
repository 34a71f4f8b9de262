#!/usr/bin/env python3
# Runs the built server while one account sends it far more hard questions than it can answer. The
# waits are compared with the time of one such question, so a slow machine makes no difference.
import http.client, json, os, subprocess, sys, time

TOKEN = "the-admins-token-for-this-script"
FLOOD = 200


def send(token, method, path, body=None):
    connection = http.client.HTTPConnection("127.0.0.1", int(os.environ["PORT"]), timeout=150)
    headers = {"Authorization": f"Bearer {token}", "Content-Type": "application/json"}
    connection.request(method, path, None if body is None else json.dumps(body), headers)
    return connection


def call(token, method, path, body=None):
    reply = send(token, method, path, body).getresponse()
    text = reply.read()
    assert reply.status < 300, (method, path, reply.status, text[:300])
    return json.loads(text) if text else None


def seconds_for(*request):
    start = time.monotonic()
    call(*request)
    return time.monotonic() - start


def grams(food, amount):
    return {"ingredient": food, "amount": amount, "unit": "g"}


# Even amounts can't fill two odd stocks, so a list with this recipe takes all of its steps.
def publish():
    for food in ["butter", "oil"]:
        call(TOKEN, "PUT", f"/ingredients/{food}", {})
    call(TOKEN, "POST", "/replacements", {"replaces": grams("butter", 1), "parts": [grams("oil", 1)]})
    call(TOKEN, "POST", "/recipes", {"title": "Hard", "serves": 1, "ingredients": [grams("butter", 2)] * 40})


# Returns a new member's token, and the path of their household.
def member():
    id = call(TOKEN, "POST", "/accounts", {"name": "Member", "role": "member"})["id"]
    token = call(TOKEN, "POST", f"/accounts/{id}/token")["token"]
    home = "/households/" + call(token, "POST", "/households", {"name": "Home"})["id"]
    call(token, "POST", f"{home}/purchases", {"items": [grams("butter", 41), grams("oil", 39)]})
    return token, home


def check_turns():
    (ann, home), (bo, next_door) = member(), member()
    hard = (bo, "POST", f"{next_door}/shopping-list", {"meals": [{"recipe_id": 1, "eating": 1}]})
    one = seconds_for(*hard)
    waiting = [send(*hard) for _ in range(FLOOD)]
    time.sleep(1)
    neighbor = seconds_for(ann, "GET", f"{home}/dinners?eating=1")

    for connection in waiting:
        connection.close()
    time.sleep(1)
    own = seconds_for(bo, "GET", f"{next_door}/dinners?eating=1")

    print(f"one list takes {one:.2f} s, a neighbor waits {neighbor:.2f} s, and the sender {own:.2f} s")
    assert neighbor < 10 * one, "one account's questions held up another's"
    assert own < 10 * one, "questions were still worked on after their sender had hung up"


def wait_for_server():
    for _ in range(300):
        try:
            return send(TOKEN, "GET", "/healthz").getresponse()
        except OSError:
            time.sleep(0.2)
    sys.exit("the server didn't start")


server = subprocess.Popen([os.environ["PROGRAM"]], env={**os.environ, "ADMIN_TOKEN": TOKEN})
try:
    wait_for_server()
    publish()
    check_turns()
finally:
    server.terminate()
    server.wait()
