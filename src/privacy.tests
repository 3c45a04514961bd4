// Each scene is played twice, and only the other schools differ. Eli, who leads Elm, has to be sent
// the same bytes both times.
import server/scenarios { Reply, TestClient, anonymous }
import server/two_worlds
import ./district {
  add_leave, cover, elm, hire, log_in, oak, part, put_school, recount_form, starting, with_district,
}

with scenarios

const hire_route = "POST /employees/:employee/assignments"

// Each write that's tried takes two more runs, so these are left out. They read no school, or else
// refuse a principal before their handler runs, as the access test in main.tests shows.
const skipped_writes = [
  "POST /login",
  "POST /logout",
  "POST /join",
  "POST /password",
  "POST /accounts",
  "DELETE /accounts/:id",
  "PUT /schools/:school",
  "PUT /employees/:employee",
  "PUT /years/:year",
  "PUT /years/:year/funds/:fund",
  "PUT /years/:year/schools/:school",
  "DELETE /years/:year/schools/:school",
  "PUT /years/:year/schools/:school/grants/:fund",
  "POST /years/:year/schools/:school/recounts",
  "DELETE /years/:year/schools/:school/recounts/:number",
]

// These have three ids that have to agree, and making them up takes over a million requests. So
// the first test sends them itself, for both Elm's leave and Oak's.
const sent_by_hand = [
  "POST /employees/:employee/assignments/:id/leaves/:leave/end",
  "POST /employees/:employee/assignments/:id/leaves/:leave/extend",
  "DELETE /employees/:employee/assignments/:id/leaves/:leave",
]

fn with_fund(scene: fn()) {
  with_district(people => {
    _ = people.office.put("/years/2027/funds/title-1", `{"eligible_roles":["coach"]}`)
    _ = people.office.put("{elm}/grants/title-1", `{"fte":0.2}`)
    scene()
  })
}

// Takes Oak through each kind of change. It leaves e1 half free, and e2 not at all. Returns
// e1's assignments.
fn staff_oak(office: TestClient) -> Reply {
  expect office.put(oak, `{"students":{"lower":99,"upper":50}}`).status() == 200
  expect office.put("{oak}/grants/title-1", `{"fte":1}`).status() == 200
  expect district.convert(office, "to_aide", "aide", "1").status() == 200
  expect hire(office, "e2", [part("oak", "coach", "1", fund: "title-1")]).status() == 201
  hired = hire(office, "e1", [part("oak", "teacher", "0.3"), part("oak", "aide", "0.2")])
  path = "/employees/e1/assignments/{hired.text_at("assignments.0.id")}"
  expect hire(office, "e3", [cover(add_leave(office, "e1"), "0.3")]).status() == 201
  expect office.post("{path}/end", `{"last_day":"2028-01-14"}`).status() == 200
  expect office.post("{oak}/recounts", recount_form("2027-10-01", 0)).status() == 201
  office.get("/employees/e1/assignments")
}

// Each of a principal's writes, accepted and refused, within the time that e1 has free.
fn staff_elm(eli: TestClient) {
  to_aide = `{"direction":"to_aide","role":"aide","posts":2}`
  expect eli.post("{elm}/conversions", to_aide).status() == 200
  expect eli.post("{elm}/conversions", to_aide).status() == 409

  coach = part("elm", "coach", "0.2", fund: "title-1")
  hired = hire(eli, "e1", [part("elm", "teacher", "0.2"), part("elm", "aide", "0.1"), coach])
  expect hire(eli, "e1", [coach]).text_at("error") == "over_allowance"
  expect hire(eli, "e1", [part("elm", "nurse", "0.1")]).text_at("error") == "ineligible_role"
  expect eli.post("{elm}/conversions", to_aide.replace("to_aide", "to_teaching")).status() == 409

  path = "/employees/e1/assignments/{hired.text_at("assignments.0.id")}"
  away = eli.post("{path}/leaves", `{}`).text_at("id")
  expect eli.post("{path}/leaves", `{}`).text_at("error") == "leave_overlaps"
  substitute = part("elm", "teacher", "0.2", covers: away)
  expect hire(eli, "e3", [substitute]).status() == 201
  expect hire(eli, "e3", [substitute]).text_at("error") == "over_leave"
  expect eli.post("{path}/leaves/{away}/end", `{"last_day":"2028-01-11"}`).status() == 200
  extend = "{path}/leaves/{away}/extend"
  expect eli.post(extend, `{"last_day":"2028-01-10"}`).text_at("error") == "bad_dates"
  expect eli.post(extend, `{"last_day":"2028-01-20"}`).status() == 200
  expect eli.delete("{path}/leaves/{away}").status() == 204
  expect eli.post("{path}/end", `{"last_day":"2028-02-01"}`).status() == 200
  expect eli.delete(path).status() == 204
}

// In the lists, one comes just before Elm and one just after.
fn add_neighbors(office: TestClient) {
  for school in ["ash", "fir"] {
    expect put_school(office, school, []).status() == 201
    expect office.put("/years/2027/schools/{school}", `{"students":{"lower":5}}`).status() == 201
  }
}

test "a principal's replies don't depend on other schools, or on whether they exist" {
  set_time_limit(10m)

  // Made-up hires would find how much of e1's time is free, as they may. The next test tries them.
  two_worlds.run(with_fund, except: skipped_writes[..] + sent_by_hand + [hire_route], worlds => {
    (office, pat, eli) = (log_in("olga"), log_in("pat"), log_in("eli"))
    hired = worlds.secretly(owner: pat, outsiders: [eli], () => {
      add_neighbors(office)
      staff_oak(office)
    })

    staff_elm(eli)
    hidden = "/employees/e1/assignments/{hired.text_at("assignments.0.id")}"
    expect eli.post("{hidden}/end", `{"last_day":"2028-02-01"}`).status() == 404
    expect eli.delete(hidden).status() == 404
    away = hired.text_at("assignments.0.leaves.0.id")
    expect eli.post("{hidden}/leaves", `{}`).status() == 404
    expect eli.post("{hidden}/leaves/{away}/end", `{"last_day":"2028-01-11"}`).status() == 404
    expect eli.post("{hidden}/leaves/{away}/extend", `{"last_day":"2028-01-14"}`).status() == 404
    expect eli.delete("{hidden}/leaves/{away}").status() == 404
    for school in ["oak", "elm"] {
      expect hire(eli, "e3", [part(school, "teacher", "0.1", covers: away)]).status() == 404
    }

    expect district.convert(eli, "to_teaching", "aide", "1").status() == 404
    for school in ["oak", "ash"] {
      expect hire(eli, "e3", [part(school, "aide", "1")]).status() == 404
    }

    worlds.also_get(["/schools?limit=1", "/years/2027/head-counts?limit=1"])
  })
}

test "a hire tells how much of an employee's time is free, and not what fills the rest" {
  set_time_limit(10m)
  tried_above = [
    "POST /years/:year/schools/:school/conversions",
    "POST /employees/:employee/assignments/:id/end",
    "DELETE /employees/:employee/assignments/:id",
    "POST /employees/:employee/assignments/:id/leaves",
  ]

  two_worlds.run(with_fund, except: skipped_writes[..] + sent_by_hand + tried_above, worlds => {
    (office, pat, eli) = (log_in("olga"), log_in("pat"), log_in("eli"))
    _ = office.put("{oak}/grants/title-1", `{"fte":1}`)
    coach = part("oak", "coach", "0.4", fund: "title-1")
    _ = worlds.secretly_either(
      owner: pat,
      outsiders: [eli],
      () => hire(pat, "e1", [part("oak", "teacher", "0.6")]),
      () => hire(pat, "e1", [coach, part("oak", "teacher", "0.2")]),
    )

    expect hire(eli, "e1", [part("elm", "teacher", "0.41")]).text_at("error") == "over_full_time"
    expect hire(eli, "e1", [part("elm", "teacher", "0.1")]).status() == 201

    // So does the extension of a leave that they cover.
    _ = hire(eli, "e2", [part("elm", "teacher", "1")])
    away = add_leave(eli, "e2")
    from_april = part("elm", "teacher", "0.1", starting("2028-04-01"))
    _ = hire(eli, "e1", [part("elm", "teacher", "0.21", covers: away), from_april])
    extend = "{district.first_assignment(eli, "e2")}/leaves/{away}/extend"
    expect eli.post(extend, `{"last_day":"2028-04-28"}`).text_at("error") == "over_full_time"
  })
}
