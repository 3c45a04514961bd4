# What the slow scripts build their districts with. They also get test/harness.py's names from here.
import os, sys, tempfile

sys.path.append(os.path.join(os.path.dirname(__file__), "..", "test"))
from harness import call, log_in, one_day, running_server, teacher, time_call, usual_policy

OAK = "/years/new/schools/oak"
ROLES = [f"r{n}".rjust(40, "x") for n in range(100)]
NEW_OR_NOT = (200, 201)


def with_new_server(steps):
    with tempfile.TemporaryDirectory() as folder, running_server(folder):
        log_in()
        steps()


# Other writers wait for a change, so each gets only the server's usual 250 ms.
def timed(method, path, body=None, status=200, limit_ms=250):
    reply, ms = time_call(method, path, body, status)
    print(f"{method} {path}: {ms:.0f} ms")
    assert ms < limit_ms, (method, path, ms)
    return reply


def add_year(year, first_day, last_day):
    policy = {
        "first_day": first_day,
        "last_day": last_day,
        "class_sizes": {"all": 20},
        "minimum_posts": 100,
        "protected_limit": 1,
        "aide_ratios": {"aide": 2},
    }
    call("PUT", f"/years/{year}", policy, 201)


def add_school(year, school):
    call("PUT", f"/schools/{school}", {"name": school, "principals": []}, NEW_OR_NOT)
    call("PUT", f"/years/{year}/schools/{school}", {"students": {"all": 0}}, 201)


def add_employee(employee):
    call("PUT", f"/employees/{employee}", {"name": "Sam"}, NEW_OR_NOT)
    return employee


# Returns the paths of the new assignments.
def hire(employee, year, parts, send=call):
    path = f"/employees/{employee}/assignments"
    hired = send("POST", path, {"year": str(year), "parts": parts}, 201)["assignments"]
    return [f"{path}/{held['id']}" for held in hired]


def add_leave(held, form):
    return call("POST", f"{held}/leaves", form, 201)


def add_past_and_new_years():
    add_year("past", "2025-01-01", "2026-12-31")
    add_year("new", "2027-08-16", "2028-06-09")
    add_school("new", "oak")
    call("PUT", "/years/past/funds/title-1", {"eligible_roles": ROLES}, 201)


# Each has worked 990 half days at another school, and works one day at Oak in the new year.
def add_substitute(n):
    school, employee = f"s{n}", add_employee(f"e{n}")
    add_school("past", school)
    call("PUT", f"/years/past/schools/{school}/grants/title-1", {"fte": 1})

    half = {"school": school, "role": ROLES[-1], "fund": "title-1", "fte": 0.5}
    for first in range(0, 990, 10):
        parts = [half | one_day("2025-01-01", at // 2) for at in range(first, first + 10)]
        hire(employee, "past", parts)

    hire(employee, "new", [teacher("oak") | one_day("2027-09-01", n % 200)])


# A principal's changes pass more rules than the office's.
def become_oaks_principal():
    invited = call("POST", "/accounts", {"name": "pat", "rank": "principal"}, 201)
    call("POST", "/join", {"code": invited["code"], "password": "pat password"}, 204)
    call("PUT", "/schools/oak", {"name": "oak", "principals": [invited["id"]]})
    log_in({"name": "pat", "password": "pat password"})
