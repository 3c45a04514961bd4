#!/usr/bin/env python3
# Takes leaves and covers to their limits in the built server. It takes a few minutes, so the gate
# doesn't run it:
#
#     stet build && PROGRAM=tmp/main PORT=8099 slow/leaves.py
from concurrent.futures import ThreadPoolExecutor
from history import OAK, add_school, add_substitute, add_year, call, one_day, with_server
import history

FIRST_DAY, LAST_DAY = "2030-01-01", "2032-01-01"


# The store stops a change after about a second.
def timed(*request, **options):
    return history.timed(*request, limit_ms=500, **options)


def hire(send, employee, parts, year="long"):
    call("PUT", f"/employees/{employee}", {"name": "Sam"})
    path = f"/employees/{employee}/assignments"
    hired = send("POST", path, {"year": year, "parts": parts})["assignments"]
    return [f"{path}/{held['id']}" for held in hired]


def teacher(school, fte=0.01, **more):
    return {"school": school, "role": "teacher", "fte": fte, **more}


def hire_with_50_leaves(employee):
    for held in hire(call, employee, [teacher("away")] * 10):
        for start in range(0, 700, 14):
            last_day = one_day(FIRST_DAY, start + 13)["last_day"]
            away = call("POST", f"{held}/leaves", one_day(FIRST_DAY, start) | {"last_day": last_day})
    return held, away


# All but ten of a school's 5,000 assignments have 50 leaves, and one employee has 5,000 of those.
def most_leaves():
    add_school("long", "away")
    with ThreadPoolExecutor(4) as pool:
        list(pool.map(hire_with_50_leaves, [f"a{n}" for n in range(489)]))
    for _ in range(10):
        held, away = hire_with_50_leaves("often")

    school = "/years/long/schools/away"
    for extra in hire(timed, "extra", [teacher("away")] * 10):
        call("DELETE", extra, statuses=[204])
    hire(timed, "sub", [teacher("away"), teacher("away", covers=away["id"])])
    timed("POST", f"{school}/conversions", {"direction": "to_aide", "role": "aide", "posts": 1})
    assert timed("GET", f"{school}/balance")["teaching"][0]["uncovered"] == 49.9
    roster = call("GET", f"{school}/assignments")["assignments"]
    assert sum(len(listed["leaves"]) for listed in roster) == 4_990 * 50
    timed("POST", f"{held}/leaves/{away['id']}/extend", {"last_day": LAST_DAY})
    timed("POST", f"{held}/leaves/{away['id']}/end", {"last_day": away["first_day"]})
    timed("DELETE", f"{held}/leaves/{away['id']}", statuses=[204])
    timed("POST", f"{held}/leaves", one_day(FIRST_DAY, 730))
    timed("DELETE", held, statuses=[204])


# At that school, 100 assignments give way to a leave's 100 substitutes, which is the most that can
# run to its last day.
def most_extended():
    for listed in call("GET", "/years/long/schools/away/assignments")["assignments"][:100]:
        call("DELETE", f"/employees/{listed['employee']}/assignments/{listed['id']}", statuses=[204])
    [held] = hire(call, "late", [teacher("away", 1)])
    away = call("POST", f"{held}/leaves", {"last_day": FIRST_DAY})["id"]
    for n in range(100):
        hire(call, f"c{n}", [teacher("away", covers=away)])
    timed("POST", f"{held}/leaves/{away}/extend", {"last_day": LAST_DAY})
    last = call("GET", "/years/long/schools/away/balance")["teaching"][-1]
    assert last["on_leave"] == 1 and last["uncovered"] == 0


# Each of a school's other 4,999 assignments is a different substitute's cover of one leave.
def most_substitutes():
    add_school("long", "busy")
    [held] = hire(call, "holder", [teacher("busy", 1)])
    away = call("POST", f"{held}/leaves", {})["id"]
    for n in range(4_999):
        hire(call, f"b{n}", [teacher("busy", covers=away) | one_day(FIRST_DAY, n % 731)])
    timed("DELETE", held, statuses=[204])
    assert call("GET", "/years/long/schools/busy/assignments")["assignments"] == []


# Each of a leave's substitutes has nearly 1,000 earlier assignments, which are saved again.
def longest_histories(substitutes):
    add_year("past", "2025-01-01", "2026-12-31")
    add_year("new", "2027-08-16", "2028-06-09")
    add_school("new", "oak")
    call("PUT", "/years/past/funds/title-1", {"eligible_roles": history.ROLES})
    [held] = hire(call, "fay", [teacher("oak", 1)], "new")
    away = call("POST", f"{held}/leaves", {})["id"]
    for n in range(substitutes):
        add_substitute(n)
        hire(call, f"e{n}", [teacher("oak", 1, covers=away) | one_day("2027-08-16", n)], "new")

    # The first 100 also cover Tom's leave, to its last day.
    [other] = hire(call, "tom", [teacher("oak", 1)], "new")
    short = call("POST", f"{other}/leaves", one_day("2028-03-01", 0))["id"]
    for n in range(100):
        hire(call, f"e{n}", [teacher("oak", covers=short)], "new")

    history.become_oaks_principal()
    timed("POST", f"{other}/leaves/{short}/extend", {"last_day": "2028-06-09"})
    assert call("GET", f"{OAK}/balance")["teaching"][-1]["uncovered"] == 1  # only Fay's leave
    call("DELETE", other, statuses=[204])
    timed("DELETE", f"{held}/leaves/{away}", statuses=[204])
    assert not any("covers" in listed for listed in call("GET", f"{OAK}/assignments")["assignments"])


def main():
    add_year("long", FIRST_DAY, LAST_DAY)
    most_leaves()
    most_extended()
    most_substitutes()
    longest_histories(180)


if __name__ == "__main__":
    with_server(main)
