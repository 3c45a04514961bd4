#!/usr/bin/env python3
# Starts the built server on data from before an employee's limit was for each year, and so from
# before there were leaves.
#
# old_data.tar.xz has that data, and the old server's replies. Commit 631288a wrote it. To write it
# again, build that commit, and run this in an empty folder, with --save.
import json, os, sys, tarfile
from harness import call, log_in, one_day, running_server, stop_cleanly, teacher, usual_policy

ARCHIVE = os.path.join(os.path.dirname(os.path.abspath(__file__)), "old_data.tar.xz")
OAK, SUB = "/years/2027/schools/oak", "/employees/sub/assignments"
SCHOOLS = [OAK, "/years/2027/schools/elm", "/years/2028/schools/elm"]
VIEWS = [SUB] + [school + view for school in SCHOOLS for view in ("", "/balance", "/assignments")]


# Runs the steps on a newly started server, and returns what it shows after them.
def with_server(steps):
    with running_server() as server:
        log_in()
        steps()
        shown = [call("GET", view) for view in VIEWS]
        stop_cleanly(server)
        return shown


def hire_sub(year, days, status=201):
    parts = [teacher("elm", 0.5) | one_day(f"{year}-09-01", day) for day in days]
    return call("POST", SUB, {"year": str(year), "parts": parts}, status)


def fill_old_server():
    for year in (2027, 2028):
        call("PUT", f"/years/{year}", usual_policy(year), 201)
    for school in ("oak", "elm"):
        call("PUT", f"/schools/{school}", {"name": school, "principals": []}, 201)
    for school in SCHOOLS:
        call("PUT", school, {"students": {"k-2": 110, "3-5": 95}}, 201)

    full_time = {"year": "2027", "parts": [teacher("oak")]}
    for n in range(10):
        call("PUT", f"/employees/e{n}", {"name": "Sam"}, 201)
        call("POST", f"/employees/e{n}/assignments", full_time, 201)
    for lower, upper in ((78, 70), (1100, 95)):
        recount = {"first_day": "2027-10-01", "students": {"k-2": lower, "3-5": upper}}
        call("POST", f"{OAK}/recounts", recount, 201)

    call("PUT", "/employees/sub", {"name": "Sue"}, 201)
    for first in range(0, 500, 10):
        for year in (2028, 2027):
            hire_sub(year, [at // 2 for at in range(first, first + 10)])


def change_old_rows():
    assert call("DELETE", f"{OAK}/recounts/2")["posts"] == 9
    assert [stretch["over"] for stretch in call("GET", f"{OAK}/balance")["teaching"]] == [0, 1]
    [held] = call("GET", "/employees/e0/assignments")["assignments"]
    call("POST", f"/employees/e0/assignments/{held['id']}/end", {"last_day": "2027-09-30"})
    assert [stretch["over"] for stretch in call("GET", f"{OAK}/balance")["teaching"]] == [0, 0]

    old = call("GET", SUB)["assignments"]
    assert len(old) == 1_000
    assert hire_sub(2027, [0], 409)["error"] == "over_full_time"
    new = hire_sub(2027, [250])["assignments"]
    call("DELETE", f"{SUB}/{old[0]['id']}", status=204)
    assert call("GET", SUB)["assignments"] == old[1:] + new


def cover_an_old_assignment():
    [held] = call("GET", "/employees/e1/assignments")["assignments"]
    path = f"/employees/e1/assignments/{held['id']}/leaves"
    leave = call("POST", path, {"first_day": "2028-06-01"}, 201)
    part = teacher("oak", covers=leave["id"])
    [cover] = call("POST", SUB, {"year": "2027", "parts": [part]}, 201)["assignments"]
    roster = call("GET", f"{OAK}/assignments")["assignments"]
    assert held | {"leaves": [leave]} in roster and cover in roster


def save():
    with open("shown.json", "w") as file:
        json.dump(with_server(fill_old_server), file)
    with tarfile.open(ARCHIVE, "w:xz") as archive:
        archive.add("data")
        archive.add("shown.json")


# What today's server shows for an object in the old one's replies.
def with_new_fields(old):
    if "employee" in old:
        return old | {"leaves": []}
    if "vacant" in old:
        return old | {"on_leave": 0, "uncovered": 0}
    return old


def check():
    with tarfile.open(ARCHIVE) as archive:
        archive.extractall()
    with open("shown.json") as file:
        assert with_server(lambda: None) == json.load(file, object_hook=with_new_fields)
    for steps in (change_old_rows, cover_an_old_assignment):
        assert with_server(steps) == with_server(lambda: None)


if "--save" in sys.argv:
    save()
else:
    check()
