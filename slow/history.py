#!/usr/bin/env python3
# Gives the built server a long history, both of many employees and of one, and checks that a new
# year's work still gets done. It takes a few minutes, so the gate doesn't run it:
#
#     stet build && PROGRAM=tmp/main PORT=8099 slow/history.py
import datetime, http.client, json, os, subprocess, tempfile, time

ADMIN = {"name": "admin", "password": "a long password"}
OAK = "/years/new/schools/oak"
ROLES = [f"r{n}".rjust(40, "x") for n in range(100)]
SPRING = {"first_day": "2028-03-01", "last_day": "2028-06-09"}
SUBSTITUTES = 600
VETERAN = "/employees/veteran/assignments"

token = None


def call(method, path, body=None, statuses=(200, 201)):
    headers = {"content-type": "application/json"}
    if token:
        headers["authorization"] = f"Bearer {token}"
    connection = http.client.HTTPConnection("127.0.0.1", int(os.environ["PORT"]), timeout=60)
    connection.request(method, path, None if body is None else json.dumps(body), headers)
    reply = connection.getresponse()
    text = reply.read()
    connection.close()
    assert reply.status in statuses, (method, path, reply.status, text[:300])
    return json.loads(text) if text else None


# Other writers wait for a change, so each gets only the server's usual 250 ms.
def timed(method, path, body=None, limit_ms=250, **options):
    began = time.monotonic()
    reply = call(method, path, body, **options)
    ms = (time.monotonic() - began) * 1000
    print(f"{method} {path}: {ms:.0f} ms")
    assert ms < limit_ms, (method, path, ms)
    return reply


def add_year(year, first_day, last_day):
    policy = {
        "first_day": first_day,
        "last_day": last_day,
        "class_sizes": {"all": 20},
        "minimum_posts": 100,
        "protected_limit": 1,
        "aide_ratios": {"aide": 2},
    }
    call("PUT", f"/years/{year}", policy)


def add_school(year, school):
    call("PUT", f"/schools/{school}", {"name": school, "principals": []})
    call("PUT", f"/years/{year}/schools/{school}", {"students": {"all": 0}})


def one_day(start, days_later):
    date = str(datetime.date.fromisoformat(start) + datetime.timedelta(days_later))
    return {"first_day": date, "last_day": date}


# Each has worked 990 half days at another school, and works one day at Oak in the new year.
def add_substitute(n):
    school, path = f"s{n}", f"/employees/e{n}/assignments"
    add_school("past", school)
    call("PUT", f"/years/past/schools/{school}/grants/title-1", {"fte": 1})
    call("PUT", f"/employees/e{n}", {"name": "Sam"})

    half = {"school": school, "role": ROLES[-1], "fund": "title-1", "fte": 0.5}
    for first in range(0, 990, 10):
        parts = [half | one_day("2025-01-01", at // 2) for at in range(first, first + 10)]
        call("POST", path, {"year": "past", "parts": parts})

    at_oak = {"school": "oak", "role": "teacher", "fte": 1} | one_day("2027-09-01", n % 200)
    call("POST", path, {"year": "new", "parts": [at_oak]})


def add_history():
    add_year("past", "2025-01-01", "2026-12-31")
    add_year("new", "2027-08-16", "2028-06-09")
    add_school("new", "oak")
    call("PUT", "/years/past/funds/title-1", {"eligible_roles": ROLES})
    for n in range(SUBSTITUTES):
        add_substitute(n)


def work_in_the_new_year():
    call("PUT", "/employees/fay", {"name": "Fay"})
    parts = [{"school": "oak", "role": "teacher", "fte": 0.1}] * 10
    timed("POST", "/employees/fay/assignments", {"year": "new", "parts": parts})
    timed("POST", f"{OAK}/conversions", {"direction": "to_aide", "role": "aide", "posts": 1})
    timed("PUT", "/years/new/funds/title-1", {"eligible_roles": ROLES})
    timed("PUT", "/years/past/funds/title-1", {"eligible_roles": ROLES[1:]})
    assert timed("GET", f"{OAK}/balance")["teaching"][0]["vacant"] == 98
    assert len(timed("GET", f"{OAK}/assignments")["assignments"]) == SUBSTITUTES + 10


# Has 1,000 assignments in each of 30 years, with the longest codes.
def add_veteran():
    school, fund = "s" * 40, "f" * 40
    quarter = {"school": school, "role": ROLES[0], "fund": fund, "fte": 0.25}
    call("PUT", "/employees/veteran", {"name": "Vi"})
    for number in range(1990, 2020):
        year = str(number).rjust(40, "y")
        add_year(year, f"{number}-01-01", f"{number}-12-31")
        add_school(year, school)
        call("PUT", f"/years/{year}/funds/{fund}", {"eligible_roles": ROLES})
        call("PUT", f"/years/{year}/schools/{school}/grants/{fund}", {"fte": 1})
        for first in range(0, 1_000, 10):
            days = [one_day(f"{number}-01-01", at // 4) for at in range(first, first + 10)]
            call("POST", VETERAN, {"year": year, "parts": [quarter | day for day in days]})


# A principal's changes pass more rules than the office's.
def become_oaks_principal():
    global token
    invited = call("POST", "/accounts", {"name": "pat", "rank": "principal"})
    call("POST", "/join", {"code": invited["code"], "password": "pat password"}, statuses=[204])
    call("PUT", "/schools/oak", {"name": "oak", "principals": [invited["id"]]})
    token = call("POST", "/login", {"name": "pat", "password": "pat password"})["token"]


def hire_the_veteran():
    form = {"year": "new", "parts": [{"school": "oak", "role": "teacher", "fte": 0.1}] * 10}
    hired = timed("POST", VETERAN, form)["assignments"]
    assert timed("POST", VETERAN, form, statuses=[409])["error"] == "over_full_time"
    timed("POST", f"{VETERAN}/{hired[0]['id']}/end", {"last_day": "2028-01-01"})
    assert timed("GET", f"{OAK}/balance")["teaching"][0]["vacant"] == 97
    for held in hired:
        timed("DELETE", f"{VETERAN}/{held['id']}", statuses=[204])


# The veteran has all 100 of a leave's covers. Saving looks for each in the whole history, as it does
# when they're ended, so this is only held to the store's limit of about a second.
def extend_the_veteran():
    teacher = {"school": "oak", "role": "teacher", "fte": 1}
    hired = call("POST", "/employees/e0/assignments", {"year": "new", "parts": [teacher | SPRING]})
    leaves = f"/employees/e0/assignments/{hired['assignments'][0]['id']}/leaves"
    away = call("POST", leaves, {"last_day": SPRING["first_day"]})["id"]
    for _ in range(10):
        call("POST", VETERAN, {"year": "new", "parts": [teacher | {"fte": 0.01, "covers": away}] * 10})
    timed("POST", f"{leaves}/{away}/extend", {"last_day": SPRING["last_day"]}, limit_ms=1_000)
    last = call("GET", f"{OAK}/balance")["teaching"][-1]
    assert last["on_leave"] == 1 and last["uncovered"] == 0


def with_server(steps):
    global token
    with tempfile.TemporaryDirectory() as data:
        env = dict(os.environ, ADMIN_NAME=ADMIN["name"], ADMIN_PASSWORD=ADMIN["password"], DATA=data)
        server = subprocess.Popen(
            [env["PROGRAM"]], env=env, stdout=subprocess.PIPE, stderr=subprocess.DEVNULL
        )
        try:
            assert server.stdout.readline(), "the server didn't start"
            token = call("POST", "/login", ADMIN)["token"]
            steps()
        finally:
            server.kill()
            server.wait()


def main():
    add_history()
    add_veteran()
    work_in_the_new_year()
    assert len(call("GET", VETERAN)["assignments"]) == 30_000
    become_oaks_principal()
    hire_the_veteran()
    extend_the_veteran()


if __name__ == "__main__":
    with_server(main)
