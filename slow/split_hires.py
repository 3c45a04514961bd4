#!/usr/bin/env python3
# Times split hires and the other requests at ten schools that share 2,400 substitutes, before and
# after each of those has ten earlier years. That's 4.3 million assignments, and takes about 15
# minutes, so the gate doesn't run it:
#
#     stet build && PROGRAM=tmp/main PORT=8099 slow/split_hires.py
import os, time
from concurrent.futures import ThreadPoolExecutor
from history import call, one_day, with_server

SCHOOLS = [f"c{n}" for n in range(10)]
SUBSTITUTES = 2_400
EARLIER_YEARS = range(2017, 2027)


def add_year(year):
    policy = {
        "first_day": f"{year}-08-16",
        "last_day": f"{year + 1}-06-09",
        "class_sizes": {"k-2": 20, "3-5": 25},
        "minimum_posts": 3,
        "protected_limit": 1,
        "aide_ratios": {"aide": 2.5},
    }
    call("PUT", f"/years/{year}", policy)


def add_school(school, years):
    call("PUT", f"/schools/{school}", {"name": school, "principals": []})
    for year in years:
        call("PUT", f"/years/{year}/schools/{school}", {"students": {"k-2": 600, "3-5": 600}})


def teacher(school, **more):
    return {"school": school, "role": "teacher", "fte": 1, **more}


def hire(employee, parts, year=2027):
    form = {"year": str(year), "parts": parts}
    return call("POST", f"/employees/{employee}/assignments", form)["assignments"]


def add_substitute(n):
    call("PUT", f"/employees/s{n}", {"name": "Sam"})
    days = [one_day("2027-08-16", (n + at) % 180) for at in range(10)]
    hire(f"s{n}", [teacher(school, **day) for school, day in zip(SCHOOLS, days)])


def add_earlier_years(n):
    add_school(f"old{n}", EARLIER_YEARS)
    for year in EARLIER_YEARS:
        parts = [teacher(f"old{n}", **one_day(f"{year}-08-16", at)) for at in range(180)]
        for first in range(0, 180, 10):
            hire(f"s{n}", parts[first : first + 10], year)


# Returns a part that covers it.
def add_leave(at, school):
    call("PUT", f"/employees/t{at}", {"name": "Tom"})
    [held] = hire(f"t{at}", [teacher(school)])
    path = f"/employees/t{at}/assignments/{held['id']}/leaves"
    return teacher(school, covers=call("POST", path, one_day("2028-03-03", at))["id"])


# Sends each request that looks for a school's staff, and returns its best time of five.
def time_requests(covers):
    best = {}

    def timed(label, *request, statuses=(200, 201, 204)):
        began = time.monotonic()
        reply = call(*request, statuses=statuses)
        ms = (time.monotonic() - began) * 1000
        best[label] = min(ms, best.get(label, ms))
        return reply

    new, school = "/employees/new/assignments", "/years/2027/schools/c0"
    ordinary = [teacher(it, **one_day("2028-05-01", at)) for at, it in enumerate(SCHOOLS)]
    for run in range(5):
        for label, parts in (("ten covers", covers), ("ten ordinary parts", ordinary)):
            for held in timed(label, "POST", new, {"year": "2027", "parts": parts})["assignments"]:
                call("DELETE", f"{new}/{held['id']}", statuses=[204])

        [held] = hire("new", [teacher("c0")])
        leaves = f"{new}/{held['id']}/leaves"
        away = call("POST", leaves, {"last_day": "2027-09-01"})["id"]
        timed("extension", "POST", f"{leaves}/{away}/extend", {"last_day": "2027-10-01"})
        timed("ending", "POST", f"{leaves}/{away}/end", {"last_day": "2027-09-01"})
        timed("cancellation", "DELETE", f"{new}/{held['id']}")
        timed("balance", "GET", f"{school}/balance")
        timed("roster", "GET", f"{school}/assignments")
        conversion = {"direction": "to_aide", "role": "aide", "posts": 0.5}
        timed("conversion", "POST", f"{school}/conversions", conversion)
        timed("grant", "PUT", f"{school}/grants/title-1", {"fte": run + 1})
        students = {"students": {"k-2": 601 + run, "3-5": 600}}
        timed("projection", "PUT", school, students)
        call("POST", f"{school}/recounts", students | {"first_day": "2027-10-01"})
        timed("withdrawal", "DELETE", f"{school}/recounts/1")
    return best


def main():
    for year in [*EARLIER_YEARS, 2027]:
        add_year(year)
    for school in SCHOOLS:
        add_school(school, [2027])
    for n in range(SUBSTITUTES):
        add_substitute(n)

    call("PUT", "/employees/new", {"name": "Nat"})
    call("PUT", "/years/2027/funds/title-1", {"eligible_roles": ["coach"]})
    covers = [add_leave(at, school) for at, school in enumerate(SCHOOLS)]
    without = time_requests(covers)
    with ThreadPoolExecutor(4) as pool:
        list(pool.map(add_earlier_years, range(SUBSTITUTES)))

    for label, ms in time_requests(covers).items():
        print(f"{label}: {ms:.0f} ms, and {without[label]:.0f} ms without the earlier years")
        assert ms < 2 * without[label] + 10, label


os.environ["STET_MEMORY"] = "4G"
with_server(main)
