#!/usr/bin/env python3
# Takes one school of the built server to every limit at once, kills the server, and reads it back.
# PROGRAM is the server's path, and PORT is a free port.
import http.client, json, os, subprocess, time

ADMIN = {"name": "admin", "password": "a long password"}
SCHOOL = "/years/long/schools/big"
FIRST_DAY, LAST_DAY = "2027-08-01", "2029-07-31"  # 731 days

token = None
slowest = {}


def codes(prefix, count):
    return [f"{prefix}{n}".rjust(40, "x") for n in range(count)]


def start():
    env = dict(os.environ, ADMIN_NAME=ADMIN["name"], ADMIN_PASSWORD=ADMIN["password"])
    log = open("server.log", "a")
    server = subprocess.Popen([env["PROGRAM"]], env=env, stdout=subprocess.PIPE, stderr=log)
    assert server.stdout.readline(), "the server didn't start"
    return server


def call(label, method, path, body=None, status=200):
    headers = {"content-type": "application/json"}
    if token:
        headers["authorization"] = f"Bearer {token}"
    began = time.monotonic()
    connection = http.client.HTTPConnection("127.0.0.1", int(os.environ["PORT"]), timeout=60)
    connection.request(method, path, None if body is None else json.dumps(body), headers)
    reply = connection.getresponse()
    text = reply.read()
    connection.close()
    slowest[label] = max(slowest.get(label, 0), time.monotonic() - began)
    assert reply.status == status, (method, path, reply.status, text[:300])
    return json.loads(text) if text else None


def hire(employee, role, parts, status=201, **more):
    part = {"school": "big", "role": role, "fte": 0.01, **more}
    form = {"year": "long", "parts": [part] * parts}
    return call("hire", "POST", f"/employees/{employee}/assignments", form, status)


# Whose limit a refused hire names.
def at_limit(employee, parts, **more):
    refusal = hire(employee, "teacher", parts, 409, **more)
    assert refusal["error"] == "too_many"
    [named] = [who for who in ("school", "employee") if who in refusal["message"]]
    return named


def set_up(bands, roles, funds):
    policy = {
        "first_day": FIRST_DAY,
        "last_day": LAST_DAY,
        "class_sizes": {band: 1 for band in bands},
        "minimum_posts": 10_000,
        "protected_limit": 10_000,
        "aide_ratios": {role: 100 for role in roles},
    }
    call("year", "PUT", "/years/long", policy, 201)
    call("school", "PUT", "/schools/big", {"name": "é" * 200, "principals": []}, 201)
    call("project", "PUT", SCHOOL, {"students": {band: 100_000 for band in bands}}, 201)
    for fund in funds:
        call("fund", "PUT", f"/years/long/funds/{fund}", {"eligible_roles": codes("r", 100)}, 201)
        call("grant", "PUT", f"{SCHOOL}/grants/{fund}", {"fte": 10_000})
    for role in roles:
        convert("to_aide", role, 10_000)
    for n in range(52):
        call("employee", "PUT", f"/employees/e{n}", {"name": "Sam"}, 201)


def convert(direction, role, posts):
    form = {"direction": direction, "role": role, "posts": posts}
    return call("convert", "POST", f"{SCHOOL}/conversions", form)


# e0's 1,000 assignments give way to a post with 50 leaves, and 999 covers of those.
def cover_leaves():
    for held in call("schedule", "GET", "/employees/e0/assignments")["assignments"]:
        call("cancel", "DELETE", f"/employees/e0/assignments/{held['id']}", status=204)
    [held] = hire("e50", "teacher", 1, fte=1)["assignments"]
    path = f"/employees/e50/assignments/{held['id']}"
    for n in range(50):
        date = f"2028-0{1 + n // 10}-1{n % 10}"
        away = call("leave", "POST", f"{path}/leaves", {"first_day": date, "last_day": date}, 201)
        for parts in (10, 10 if n else 9):
            hire(f"e{41 + n % 9}", "teacher", parts, covers=away["id"])
    assert at_limit("e0", 1, covers=away["id"]) == "school" and at_limit("e0", 1) == "school"

    # Neither limit stops an extension.
    call("extend", "POST", f"{path}/leaves/{away['id']}/extend", {"last_day": LAST_DAY})
    roster = call("roster", "GET", f"{SCHOOL}/assignments")["assignments"]
    covered_until = [cover["last_day"] for cover in roster if cover.get("covers") == away["id"]]
    assert covered_until == [LAST_DAY] * 20

    call("cancel", "DELETE", path, status=204)
    assert len(call("roster", "GET", f"{SCHOOL}/assignments")["assignments"]) == 4_000


def fill(bands, roles, funds):
    # One employee has 1,000 assignments, and 40 have 100 that last the whole year.
    for day in range(10, 20):
        for _ in range(10):
            hire("e0", "teacher", 10, first_day=f"2028-01-{day}", last_day=f"2028-01-{day}")
    assert at_limit("e0", 1) == "employee"
    for n in range(400):
        last = hire(f"e{1 + n // 10}", roles[0] if n % 4 == 3 else "teacher", 10)
    assert at_limit("e51", 1) == "school" and at_limit("e0", 1) == "school"

    path = f"/employees/e40/assignments/{last['assignments'][0]['id']}"
    call("end", "POST", f"{path}/end", {"last_day": FIRST_DAY})
    call("cancel", "DELETE", path, status=204)
    assert at_limit("e0", 1) == "employee" and at_limit("e0", 2) == "school"
    hire("e51", codes("r", 1)[0], 1, fund=funds[0])

    fewest = {"students": {band: 0 for band in bands}}
    assert FIRST_DAY in call("project", "PUT", SCHOOL, fewest, 409)["message"]
    for students in (99_999, 100_000):
        call("project", "PUT", SCHOOL, {"students": {band: students for band in bands}})

    recount = {"first_day": LAST_DAY, "students": {band: 0 for band in bands}}
    call("preview", "POST", f"{SCHOOL}/recounts/preview", recount)
    for _ in range(99):
        report = call("recount", "POST", f"{SCHOOL}/recounts", recount, 201)
    assert report["posts"] == 4_990_000 and report["students_for_next_post"] == 4_990_001
    assert call("withdraw", "DELETE", f"{SCHOOL}/recounts/99") == report
    call("recount", "POST", f"{SCHOOL}/recounts", recount, 201)

    call("grant", "PUT", f"{SCHOOL}/grants/{funds[0]}", {"fte": 0.01})
    call("fund", "PUT", f"/years/long/funds/{funds[0]}", {"eligible_roles": codes("r", 1)})
    return convert("to_teaching", roles[0], 9_999)


def main():
    global token
    bands, roles, funds = codes("b", 50), codes("a", 10), codes("f", 100)
    server = start()
    try:
        token = call("login", "POST", "/login", ADMIN)["token"]
        set_up(bands, roles, funds)
        balance = fill(bands, roles, funds)

        server.kill()
        server.wait()
        server = start()
        assert call("balance", "GET", f"{SCHOOL}/balance") == balance
        assert len(call("roster", "GET", f"{SCHOOL}/assignments")["assignments"]) == 5_000
        assert len(call("schedule", "GET", "/employees/e0/assignments")["assignments"]) == 1_000
        assert len(call("allotment", "GET", SCHOOL)["counts"]) == 100
        assert len(call("head counts", "GET", "/years/long/head-counts")["items"]) == 1
        cover_leaves()

        server.terminate()
        assert server.wait(20) == 0, "the server didn't stop cleanly"
    finally:
        server.kill()
        print(", ".join(f"{label} {seconds * 1000:.0f} ms" for label, seconds in slowest.items()))


main()
