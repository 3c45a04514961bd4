#!/usr/bin/env python3
# Takes one school of the built server to every limit at once, kills the server, and reads it back.
from harness import log_in, running_server, stop_cleanly, time_call

SCHOOL = "/years/long/schools/big"
FIRST_DAY, LAST_DAY = "2027-08-01", "2029-07-31"  # 731 days

slowest = {}


def codes(prefix, count):
    return [f"{prefix}{n}".rjust(40, "x") for n in range(count)]


# Keeps the slowest time for each label.
def timed(label, *request, **options):
    reply, ms = time_call(*request, **options)
    slowest[label] = max(slowest.get(label, 0), ms)
    return reply


def hire(employee, role, parts, status=201, **more):
    part = {"school": "big", "role": role, "fte": 0.01, **more}
    form = {"year": "long", "parts": [part] * parts}
    return timed("hire", "POST", f"/employees/{employee}/assignments", form, status)


# Whose limit a refused hire names.
def at_limit(employee, parts, **more):
    refusal = hire(employee, "teacher", parts, 409, **more)
    assert refusal["error"] == "too_many"
    [named] = [who for who in ("school", "employee") if who in refusal["message"]]
    return named


def set_up(bands, roles, funds):
    policy = {
        "first_day": FIRST_DAY,
        "last_day": LAST_DAY,
        "class_sizes": {band: 1 for band in bands},
        "minimum_posts": 10_000,
        "protected_limit": 10_000,
        "aide_ratios": {role: 100 for role in roles},
    }
    timed("year", "PUT", "/years/long", policy, 201)
    timed("school", "PUT", "/schools/big", {"name": "é" * 200, "principals": []}, 201)
    timed("project", "PUT", SCHOOL, {"students": {band: 100_000 for band in bands}}, 201)
    for fund in funds:
        timed("fund", "PUT", f"/years/long/funds/{fund}", {"eligible_roles": codes("r", 100)}, 201)
        timed("grant", "PUT", f"{SCHOOL}/grants/{fund}", {"fte": 10_000})
    for role in roles:
        convert("to_aide", role, 10_000)
    for n in range(52):
        timed("employee", "PUT", f"/employees/e{n}", {"name": "Sam"}, 201)


def convert(direction, role, posts):
    form = {"direction": direction, "role": role, "posts": posts}
    return timed("convert", "POST", f"{SCHOOL}/conversions", form)


# e0's 1,000 assignments give way to a post with 50 leaves, and 999 covers of those.
def cover_leaves():
    for held in timed("schedule", "GET", "/employees/e0/assignments")["assignments"]:
        timed("cancel", "DELETE", f"/employees/e0/assignments/{held['id']}", status=204)
    [held] = hire("e50", "teacher", 1, fte=1)["assignments"]
    path = f"/employees/e50/assignments/{held['id']}"
    for n in range(50):
        date = f"2028-0{1 + n // 10}-1{n % 10}"
        away = timed("leave", "POST", f"{path}/leaves", {"first_day": date, "last_day": date}, 201)
        for parts in (10, 10 if n else 9):
            hire(f"e{41 + n % 9}", "teacher", parts, covers=away["id"])
    assert at_limit("e0", 1, covers=away["id"]) == "school" and at_limit("e0", 1) == "school"

    # Neither limit stops an extension.
    timed("extend", "POST", f"{path}/leaves/{away['id']}/extend", {"last_day": LAST_DAY})
    roster = timed("roster", "GET", f"{SCHOOL}/assignments")["assignments"]
    covered_until = [cover["last_day"] for cover in roster if cover.get("covers") == away["id"]]
    assert covered_until == [LAST_DAY] * 20

    timed("cancel", "DELETE", path, status=204)
    assert len(timed("roster", "GET", f"{SCHOOL}/assignments")["assignments"]) == 4_000


def fill(bands, roles, funds):
    # One employee has 1,000 assignments, and 40 have 100 that last the whole year.
    for day in range(10, 20):
        for _ in range(10):
            hire("e0", "teacher", 10, first_day=f"2028-01-{day}", last_day=f"2028-01-{day}")
    assert at_limit("e0", 1) == "employee"
    for n in range(400):
        last = hire(f"e{1 + n // 10}", roles[0] if n % 4 == 3 else "teacher", 10)
    assert at_limit("e51", 1) == "school" and at_limit("e0", 1) == "school"

    path = f"/employees/e40/assignments/{last['assignments'][0]['id']}"
    timed("end", "POST", f"{path}/end", {"last_day": FIRST_DAY})
    timed("cancel", "DELETE", path, status=204)
    assert at_limit("e0", 1) == "employee" and at_limit("e0", 2) == "school"
    hire("e51", codes("r", 1)[0], 1, fund=funds[0])

    fewest = {"students": {band: 0 for band in bands}}
    assert FIRST_DAY in timed("project", "PUT", SCHOOL, fewest, 409)["message"]
    for students in (99_999, 100_000):
        timed("project", "PUT", SCHOOL, {"students": {band: students for band in bands}})

    recount = {"first_day": LAST_DAY, "students": {band: 0 for band in bands}}
    timed("preview", "POST", f"{SCHOOL}/recounts/preview", recount)
    for _ in range(99):
        report = timed("recount", "POST", f"{SCHOOL}/recounts", recount, 201)
    assert report["posts"] == 4_990_000 and report["students_for_next_post"] == 4_990_001
    assert timed("withdraw", "DELETE", f"{SCHOOL}/recounts/99") == report
    timed("recount", "POST", f"{SCHOOL}/recounts", recount, 201)

    timed("grant", "PUT", f"{SCHOOL}/grants/{funds[0]}", {"fte": 0.01})
    timed("fund", "PUT", f"/years/long/funds/{funds[0]}", {"eligible_roles": codes("r", 1)})
    return convert("to_teaching", roles[0], 9_999)


def main():
    bands, roles, funds = codes("b", 50), codes("a", 10), codes("f", 100)
    with running_server():
        log_in()
        set_up(bands, roles, funds)
        balance = fill(bands, roles, funds)

    with running_server() as server:
        assert timed("balance", "GET", f"{SCHOOL}/balance") == balance
        assert len(timed("roster", "GET", f"{SCHOOL}/assignments")["assignments"]) == 5_000
        assert len(timed("schedule", "GET", "/employees/e0/assignments")["assignments"]) == 1_000
        assert len(timed("allotment", "GET", SCHOOL)["counts"]) == 100
        assert len(timed("head counts", "GET", "/years/long/head-counts")["items"]) == 1
        cover_leaves()
        stop_cleanly(server)


try:
    main()
finally:
    print(", ".join(f"{label} {ms:.0f} ms" for label, ms in slowest.items()))
