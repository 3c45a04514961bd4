#!/usr/bin/env python3
# Times split hires and the other requests at ten schools that share 2,400 substitutes, before and
# after each of those has ten earlier years. That's 4.3 million assignments, and takes about 15
# minutes, so the gate doesn't run it:
#
#     stet build && PROGRAM=tmp/main PORT=8099 slow/split_hires.py
import os
from concurrent.futures import ThreadPoolExecutor
from district import (
    add_employee, add_leave, call, hire, one_day, teacher, time_call, usual_policy, with_new_server,
)

SCHOOLS = [f"c{n}" for n in range(10)]
SUBSTITUTES = 2_400
EARLIER_YEARS = range(2017, 2027)


def add_large_school(school, years):
    call("PUT", f"/schools/{school}", {"name": school, "principals": []}, 201)
    for year in years:
        call("PUT", f"/years/{year}/schools/{school}", {"students": {"k-2": 600, "3-5": 600}}, 201)


def add_shared_substitute(n):
    parts = [teacher(it) | one_day("2027-08-16", (n + at) % 180) for at, it in enumerate(SCHOOLS)]
    hire(add_employee(f"s{n}"), 2027, parts)


def add_earlier_years(n):
    add_large_school(f"old{n}", EARLIER_YEARS)
    for year in EARLIER_YEARS:
        parts = [teacher(f"old{n}") | one_day(f"{year}-08-16", at) for at in range(180)]
        for first in range(0, 180, 10):
            hire(f"s{n}", year, parts[first : first + 10])


# Returns a part that covers their leave.
def add_absent_teacher(at, school):
    [held] = hire(add_employee(f"t{at}"), 2027, [teacher(school)])
    return teacher(school, covers=add_leave(held, one_day("2028-03-03", at))["id"])


# Sends each request that looks for a school's staff, and returns its best time of five.
def time_requests(covers):
    best = {}

    def timed(label, *request, **options):
        reply, ms = time_call(*request, **options)
        best[label] = min(ms, best.get(label, ms))
        return reply

    school = "/years/2027/schools/c0"
    ordinary = [teacher(it) | one_day("2028-05-01", at) for at, it in enumerate(SCHOOLS)]
    for run in range(5):
        for label, parts in (("ten covers", covers), ("ten ordinary parts", ordinary)):
            for held in hire("new", 2027, parts, lambda *request: timed(label, *request)):
                call("DELETE", held, status=204)

        [held] = hire("new", 2027, [teacher("c0")])
        away = add_leave(held, {"last_day": "2027-09-01"})["id"]
        timed("extension", "POST", f"{held}/leaves/{away}/extend", {"last_day": "2027-10-01"})
        timed("ending", "POST", f"{held}/leaves/{away}/end", {"last_day": "2027-09-01"})
        timed("cancellation", "DELETE", held, status=204)
        timed("balance", "GET", f"{school}/balance")
        timed("roster", "GET", f"{school}/assignments")
        conversion = {"direction": "to_aide", "role": "aide", "posts": 0.5}
        timed("conversion", "POST", f"{school}/conversions", conversion)
        timed("grant", "PUT", f"{school}/grants/title-1", {"fte": run + 1})
        students = {"students": {"k-2": 601 + run, "3-5": 600}}
        timed("projection", "PUT", school, students)
        call("POST", f"{school}/recounts", students | {"first_day": "2027-10-01"}, 201)
        timed("withdrawal", "DELETE", f"{school}/recounts/1")
    return best


def main():
    for year in [*EARLIER_YEARS, 2027]:
        call("PUT", f"/years/{year}", usual_policy(year), 201)
    for school in SCHOOLS:
        add_large_school(school, [2027])
    for n in range(SUBSTITUTES):
        add_shared_substitute(n)

    add_employee("new")
    call("PUT", "/years/2027/funds/title-1", {"eligible_roles": ["coach"]}, 201)
    covers = [add_absent_teacher(at, school) for at, school in enumerate(SCHOOLS)]
    without = time_requests(covers)
    with ThreadPoolExecutor(4) as pool:
        list(pool.map(add_earlier_years, range(SUBSTITUTES)))

    for label, ms in time_requests(covers).items():
        print(f"{label}: {ms:.0f} ms, and {without[label]:.0f} ms without the earlier years")
        assert ms < 2 * without[label] + 10, label


os.environ["STET_MEMORY"] = "4G"
with_new_server(main)
