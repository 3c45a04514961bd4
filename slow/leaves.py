#!/usr/bin/env python3
# Takes leaves and covers to their limits in the built server. It takes a few minutes, so the gate
# doesn't run it:
#
#     stet build && PROGRAM=tmp/main PORT=8099 slow/leaves.py
from concurrent.futures import ThreadPoolExecutor
import district
from district import (
    OAK, add_employee, add_leave, add_past_and_new_years, add_school, add_substitute, add_year,
    become_oaks_principal, call, hire, one_day, teacher, with_new_server,
)

FIRST_DAY, LAST_DAY = "2030-01-01", "2032-01-01"


# The store stops a change after about a second.
def timed(*request, **options):
    return district.timed(*request, limit_ms=500, **options)


def hire_with_50_leaves(employee):
    for held in hire(add_employee(employee), "long", [teacher("away", 0.01)] * 10):
        for start in range(0, 700, 14):
            last_day = one_day(FIRST_DAY, start + 13)["last_day"]
            away = add_leave(held, one_day(FIRST_DAY, start) | {"last_day": last_day})
    return held, away


# All but ten of a school's 5,000 assignments have 50 leaves, and one employee has 5,000 of those.
def most_leaves():
    add_school("long", "away")
    with ThreadPoolExecutor(4) as pool:
        list(pool.map(hire_with_50_leaves, [f"a{n}" for n in range(489)]))
    for _ in range(10):
        held, away = hire_with_50_leaves("often")

    school = "/years/long/schools/away"
    for extra in hire(add_employee("extra"), "long", [teacher("away", 0.01)] * 10, timed):
        call("DELETE", extra, status=204)
    split = [teacher("away", 0.01), teacher("away", 0.01, covers=away["id"])]
    hire(add_employee("sub"), "long", split, timed)
    timed("POST", f"{school}/conversions", {"direction": "to_aide", "role": "aide", "posts": 1})
    assert timed("GET", f"{school}/balance")["teaching"][0]["uncovered"] == 49.9
    roster = call("GET", f"{school}/assignments")["assignments"]
    assert sum(len(listed["leaves"]) for listed in roster) == 4_990 * 50
    timed("POST", f"{held}/leaves/{away['id']}/extend", {"last_day": LAST_DAY})
    timed("POST", f"{held}/leaves/{away['id']}/end", {"last_day": away["first_day"]})
    timed("DELETE", f"{held}/leaves/{away['id']}", status=204)
    timed("POST", f"{held}/leaves", one_day(FIRST_DAY, 730), 201)
    timed("DELETE", held, status=204)


# At that school, 100 assignments give way to a leave's 100 substitutes, which is the most that can
# run to its last day.
def most_extended():
    for listed in call("GET", "/years/long/schools/away/assignments")["assignments"][:100]:
        call("DELETE", f"/employees/{listed['employee']}/assignments/{listed['id']}", status=204)
    [held] = hire(add_employee("late"), "long", [teacher("away")])
    away = add_leave(held, {"last_day": FIRST_DAY})["id"]
    for n in range(100):
        hire(add_employee(f"c{n}"), "long", [teacher("away", 0.01, covers=away)])
    timed("POST", f"{held}/leaves/{away}/extend", {"last_day": LAST_DAY})
    last = call("GET", "/years/long/schools/away/balance")["teaching"][-1]
    assert last["on_leave"] == 1 and last["uncovered"] == 0


# Each of a school's other 4,999 assignments is a different substitute's cover of one leave.
def most_substitutes():
    add_school("long", "busy")
    [held] = hire(add_employee("holder"), "long", [teacher("busy")])
    away = add_leave(held, {})["id"]
    for n in range(4_999):
        cover = teacher("busy", 0.01, covers=away) | one_day(FIRST_DAY, n % 731)
        hire(add_employee(f"b{n}"), "long", [cover])
    timed("DELETE", held, status=204)
    assert call("GET", "/years/long/schools/busy/assignments")["assignments"] == []


# Each of a leave's substitutes has nearly 1,000 earlier assignments, which are saved again.
def longest_histories(substitutes):
    add_past_and_new_years()
    [held] = hire(add_employee("fay"), "new", [teacher("oak")])
    away = add_leave(held, {})["id"]
    for n in range(substitutes):
        add_substitute(n)
        hire(f"e{n}", "new", [teacher("oak", covers=away) | one_day("2027-08-16", n)])

    # The first 100 also cover Tom's leave, to its last day.
    [other] = hire(add_employee("tom"), "new", [teacher("oak")])
    short = add_leave(other, one_day("2028-03-01", 0))["id"]
    for n in range(100):
        hire(f"e{n}", "new", [teacher("oak", 0.01, covers=short)])

    become_oaks_principal()
    timed("POST", f"{other}/leaves/{short}/extend", {"last_day": "2028-06-09"})
    assert call("GET", f"{OAK}/balance")["teaching"][-1]["uncovered"] == 1  # only Fay's leave
    call("DELETE", other, status=204)
    timed("DELETE", f"{held}/leaves/{away}", status=204)
    assert not any("covers" in listed for listed in call("GET", f"{OAK}/assignments")["assignments"])


def main():
    add_year("long", FIRST_DAY, LAST_DAY)
    most_leaves()
    most_extended()
    most_substitutes()
    longest_histories(180)


with_new_server(main)
