#!/usr/bin/env python3
# Gives the built server a long history, both of many employees and of one, and checks that a new
# year's work still gets done. It takes a few minutes, so the gate doesn't run it:
#
#     stet build && PROGRAM=tmp/main PORT=8099 slow/history.py
from district import (
    OAK, ROLES, add_employee, add_leave, add_past_and_new_years, add_school, add_substitute,
    add_year, become_oaks_principal, call, hire, one_day, teacher, timed, with_new_server,
)

SPRING = {"first_day": "2028-03-01", "last_day": "2028-06-09"}
SUBSTITUTES = 600
VETERAN = "/employees/veteran/assignments"


def add_history():
    add_past_and_new_years()
    for n in range(SUBSTITUTES):
        add_substitute(n)


def work_in_the_new_year():
    hire(add_employee("fay"), "new", [teacher("oak", 0.1)] * 10, timed)
    timed("POST", f"{OAK}/conversions", {"direction": "to_aide", "role": "aide", "posts": 1})
    timed("PUT", "/years/new/funds/title-1", {"eligible_roles": ROLES}, 201)
    timed("PUT", "/years/past/funds/title-1", {"eligible_roles": ROLES[1:]})
    assert timed("GET", f"{OAK}/balance")["teaching"][0]["vacant"] == 98
    assert len(timed("GET", f"{OAK}/assignments")["assignments"]) == SUBSTITUTES + 10


# Has 1,000 assignments in each of 30 years, with the longest codes.
def add_veteran():
    school, fund = "s" * 40, "f" * 40
    quarter = {"school": school, "role": ROLES[0], "fund": fund, "fte": 0.25}
    add_employee("veteran")
    for number in range(1990, 2020):
        year = str(number).rjust(40, "y")
        add_year(year, f"{number}-01-01", f"{number}-12-31")
        add_school(year, school)
        call("PUT", f"/years/{year}/funds/{fund}", {"eligible_roles": ROLES}, 201)
        call("PUT", f"/years/{year}/schools/{school}/grants/{fund}", {"fte": 1})
        for first in range(0, 1_000, 10):
            days = [one_day(f"{number}-01-01", at // 4) for at in range(first, first + 10)]
            hire("veteran", year, [quarter | day for day in days])


def hire_the_veteran():
    parts = [teacher("oak", 0.1)] * 10
    hired = hire("veteran", "new", parts, timed)
    assert timed("POST", VETERAN, {"year": "new", "parts": parts}, 409)["error"] == "over_full_time"
    timed("POST", f"{hired[0]}/end", {"last_day": "2028-01-01"})
    assert timed("GET", f"{OAK}/balance")["teaching"][0]["vacant"] == 97
    for held in hired:
        timed("DELETE", held, status=204)


# The veteran has all 100 of a leave's covers. Saving looks for each in the whole history, as it
# does when they're ended, so this is only held to the store's limit of about a second.
def extend_the_veteran():
    [held] = hire("e0", "new", [teacher("oak") | SPRING])
    away = add_leave(held, {"last_day": SPRING["first_day"]})["id"]
    for _ in range(10):
        hire("veteran", "new", [teacher("oak", 0.01, covers=away)] * 10)
    timed("POST", f"{held}/leaves/{away}/extend", {"last_day": SPRING["last_day"]}, limit_ms=1_000)
    last = call("GET", f"{OAK}/balance")["teaching"][-1]
    assert last["on_leave"] == 1 and last["uncovered"] == 0


def main():
    add_history()
    add_veteran()
    work_in_the_new_year()
    assert len(call("GET", VETERAN)["assignments"]) == 30_000
    become_oaks_principal()
    hire_the_veteran()
    extend_the_veteran()


with_new_server(main)
