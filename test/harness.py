# What the scripts in this folder share: they run the built server, call it and fill its tables.
import contextlib, http.client, json, os, subprocess, sys, time

ADMIN_TOKEN = "the-admins-token-for-these-scripts"


@contextlib.contextmanager
def running_server():
    server = subprocess.Popen([os.environ["PROGRAM"]], env={**os.environ, "ADMIN_TOKEN": ADMIN_TOKEN})
    try:
        wait_for_server()
        yield
    finally:
        server.terminate()
        server.wait()


def wait_for_server():
    for _ in range(300):
        with contextlib.suppress(OSError), contextlib.closing(begin("GET", "/healthz")) as connection:
            if connection.getresponse().status == 200:
                return
        time.sleep(0.2)
    sys.exit("the server didn't start")


# Sends a request, and returns its connection without waiting for the reply. With `escaped`, the
# JSON has an escape for each character that isn't ASCII.
def begin(method, path, body=None, token=ADMIN_TOKEN, escaped=False):
    data = None if body is None else json.dumps(body, ensure_ascii=escaped).encode()
    headers = {"Authorization": f"Bearer {token}", "Content-Type": "application/json"}
    connection = http.client.HTTPConnection("127.0.0.1", int(os.environ["PORT"]), timeout=150)
    connection.request(method, path, data, headers)
    return connection


# Returns the status and the reply, and prints the time of a slow request.
def send(method, path, body=None, **options):
    start = time.monotonic()
    with contextlib.closing(begin(method, path, body, **options)) as connection:
        reply = connection.getresponse()
        text = reply.read()
    seconds = time.monotonic() - start
    if seconds > 0.5:
        print(f"{seconds:6.2f} s  {reply.status} for {method} {path.split('/')[-1]}", flush=True)
    return reply.status, json.loads(text or "null")


# Returns the reply, which has to have this status.
def call(method, path, body=None, status=200, **options):
    got, reply = send(method, path, body, **options)
    assert got == status, (method, path, got, str(reply)[:300])
    return reply


def item(ingredient, amount, unit="g"):
    return {"ingredient": ingredient, "amount": amount, "unit": unit}


# Records as many purchases as the items take. Even no items make one.
def buy(home, items, **options):
    for at in range(0, max(len(items), 1), 1200):
        call("POST", f"{home}/purchases", {"items": items[at : at + 1200]}, 204, **options)


# Starts a household with these items in its pantry, and returns its path.
def household(items, **options):
    home = "/households/" + call("POST", "/households", {"name": "Home"}, 201, **options)["id"]
    buy(home, items, **options)
    return home


def pantry(home):
    return call("GET", f"{home}/pantry")["items"]


def psql(script):
    command = ["psql", "-q", "-v", "ON_ERROR_STOP=1", os.environ["DATABASE_URL"]]
    subprocess.run(command, input=script, text=True, check=True)


# Adds rows straight to these tables, since so many requests would take minutes.
def fill(**tables):
    copies = "".join(
        f"copy {table} from stdin;\n" + "".join("\t".join(map(str, row)) + "\n" for row in rows) + "\\.\n"
        for table, rows in tables.items()
    )
    psql(copies + f"analyze {', '.join(tables)};\n")
