# Runs and calls the built server, for the scripts here and in slow/. PROGRAM is the server's path,
# and PORT is a free port.
import contextlib, datetime, http.client, json, os, subprocess, time

ADMIN = {"name": "admin", "password": "a long password"}

token = None


# Starts the server, with its data/ and server.log in the folder, and kills it afterwards.
@contextlib.contextmanager
def running_server(folder="."):
    env = dict(os.environ, ADMIN_NAME=ADMIN["name"], ADMIN_PASSWORD=ADMIN["password"])
    env.pop("DATA", None)
    program = os.path.abspath(env["PROGRAM"])
    with open(os.path.join(folder, "server.log"), "a") as log:
        server = subprocess.Popen(program, cwd=folder, env=env, stdout=subprocess.PIPE, stderr=log)
    try:
        assert server.stdout.readline(), "the server didn't start"
        yield server
    finally:
        server.kill()
        server.wait()


def stop_cleanly(server):
    server.terminate()
    assert server.wait(20) == 0, "the server didn't stop cleanly"


# Later calls are made as this account.
def log_in(account=ADMIN):
    global token
    token = call("POST", "/login", account)["token"]


# Returns the reply's JSON. `status` is the one that it has to have, or a tuple of them.
def call(method, path, body=None, status=200):
    return time_call(method, path, body, status)[0]


# The same, and also the milliseconds until the whole reply had arrived.
def time_call(method, path, body=None, status=200):
    headers = {"content-type": "application/json"}
    if token:
        headers["authorization"] = f"Bearer {token}"
    began = time.monotonic()
    connection = http.client.HTTPConnection("127.0.0.1", int(os.environ["PORT"]), timeout=60)
    connection.request(method, path, None if body is None else json.dumps(body), headers)
    reply = connection.getresponse()
    text = reply.read()
    connection.close()
    ms = (time.monotonic() - began) * 1000
    allowed = status if isinstance(status, tuple) else (status,)
    assert reply.status in allowed, (method, path, reply.status, text[:300])
    return json.loads(text) if text else None, ms


# README.md's policy, for the school year that starts in `year`.
def usual_policy(year):
    return {
        "first_day": f"{year}-08-16",
        "last_day": f"{year + 1}-06-09",
        "class_sizes": {"k-2": 20, "3-5": 25},
        "minimum_posts": 3,
        "protected_limit": 1,
        "aide_ratios": {"aide": 2.5},
    }


# One part of a hire.
def teacher(school, fte=1, **more):
    return {"school": school, "role": "teacher", "fte": fte, **more}


def one_day(start, days_later):
    date = str(datetime.date.fromisoformat(start) + datetime.timedelta(days_later))
    return {"first_day": date, "last_day": date}
