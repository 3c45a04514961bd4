// Tests of the server as a whole. The last two find each route by themselves.
import tasks
import server/access_test { Customer }
import server/request_search
import server/scenarios { Reply, TestClient }
import ./district {
  District, add_account, hire, log_in, part, put_school, with_district, with_server,
}

with scenarios

fn hire_split(office: TestClient, i: Int) -> Reply {
  parts = [part("oak", "teacher", "0.25"), part("elm", "teacher", "0.25")]
  hire(office.with_header("idempotency-key", "key-{i}"), "e{i + 1}", parts)
}

// This runs many times, each with a different crash, power loss or disk fault.
test "whatever fails, an acknowledged split is kept whole, and a retry doesn't hire twice" {
  set_time_limit(5m)
  with_district((District { office, .. }) => {
    replies = simulate(() => tasks.map_index(2, i => hire_split(office, i)))
    for i, reply in replies {
      saved = office.get("/employees/e{i + 1}/assignments")
      expect saved.int_at("assignments.size") is 0 | 2
      if reply.end is :status(201) { expect saved.body == reply.body }
    }

    expect tasks.map_index(2, i => hire_split(office, i)).all(reply => reply.status() == 201)
    for school in [district.oak, district.elm] {
      expect office.get("{school}/balance").json_at("teaching.0.assigned") == "0.50"
    }
  })
}

test "a principal who has been replaced can't replay an earlier reply" {
  with_district((District { office, pat, .. }) => {
    keyed = pat.with_header("idempotency-key", "k")
    expect district.convert(keyed, "to_aide", "aide", "1").status() == 200
    _ = put_school(office, "oak", [])
    expect district.convert(keyed, "to_aide", "aide", "1").text_at("error") == "already_done"
    expect district.convert(pat, "to_aide", "aide", "1").status() == 404
  })
}

// What the schools share. Each will have a grade band that's named for it, since a name is how the
// access test knows whose counts a reply shows.
fn with_year(scene: fn()) {
  with_server(() => {
    admin = log_in("admin")
    bands = access_test.names.map(name => "\"{name}-band\":20,").join("")
    _ = admin.put("/years/2027", district.policy_form.replace(`"lower"`, "{bands}\"lower\""))
    _ = admin.put("/years/2027/funds/title-1", `{"eligible_roles":["coach"]}`)
    scene()
  })
}

// A customer is a school with its principal. It passes through each kind of change.
fn set_up_school(name: Str) -> Customer {
  admin = log_in("admin")
  spare_id = add_account(admin, "{name}-spare", "principal")
  _ = put_school(admin, name, [add_account(admin, name, "principal"), spare_id])
  _ = log_in(name)
    .post("/password", "\{\"old_password\":\"{name} password\",\"password\":\"{name} password\"}")
  (principal, spare, path) = (log_in(name), log_in("{name}-spare"), "/years/2027/schools/{name}")
  _ = admin.put(path, `{"students":{"lower":5}}`)
  _ = admin.delete(path)
  _ = admin.put(path, `{"students":{"lower":55,"upper":50}}`)
  _ = admin.put("{path}/grants/title-1", `{"fte":0.5}`)
  _ = principal.post("{path}/conversions", `{"direction":"to_aide","role":"aide","posts":1}`)

  // Every principal can list the employees, so this one's code mustn't have the school's name.
  employee = "e{admin.get("/employees").int_at("items.size")}"
  _ = admin.put("/employees/{employee}", `{"name":"Sam"}`)
  parts = [part(name, "teacher", "0.1"), part(name, "coach", "0.1", fund: "title-1")]
  id = hire(principal, employee, parts).text_at("assignments.0.id")
  held = "/employees/{employee}/assignments/{id}"
  away = district.add_leave(principal, employee, fte: "0.1")
  _ = admin.put("/employees/{employee}-sub", `{"name":"Sam"}`)
  _ = hire(principal, "{employee}-sub", [part(name, "teacher", "0.01", covers: away)])
  _ = principal.post("{held}/leaves/{away}/extend", `{"last_day":"2028-04-28"}`)
  _ = principal.post("{held}/leaves/{away}/end", `{"last_day":"2028-01-14"}`)
  _ = principal.post("{held}/end", `{"last_day":"2028-01-14"}`)
  recount = district.recount_form("2027-10-01", 0).replace(`"lower"`, "\"{name}-band\":0,\"lower\"")
  _ = admin.post("{path}/recounts/preview", recount)
  expect admin.post("{path}/recounts", recount).status() == 201
  expect admin.delete("{path}/recounts/1").status() == 200
  expect admin.post("{path}/recounts", recount).status() == 201

  Customer {
    people: [principal],
    staff: [admin],
    staff_only: [
      "/accounts/*",
      "PUT /*",
      "DELETE /years/:year/schools/:school",
      "/years/:year/schools/:school/recounts/*",
    ],
    leavers: [(spare, admin.new_request("DELETE", "/accounts/{spare_id}", ""))],
  }
}

test "each route keeps schools apart" {
  set_time_limit(5m)

  // Employees are the district's, so any principal may find and hire one.
  access_test.run(with_year, set_up_school, [
    :shared_input("/employees/*", "employee"),
    :shared_reply("GET /employees"),
    // So is the policy, which names every band.
    :shared_reply("GET /years"),
    // An invitation works for whoever holds it. accounts.tests shows that removal withdraws one.
    :shared_input("POST /join", "code"),
  ])
}

// This fails if a generated request breaks a rule in safeguards.stet, panics or gets a 500.
test "no sequence of requests breaks a rule" (seed: request_search.Seed) {
  set_time_limit(5m)
  request_search.run(with_year, seed, name => {
    // Next year has no allotments yet, so its policy can still be saved.
    _ = log_in("admin").put("/years/2028", district.next_policy)
    school = set_up_school(name)
    Customer { ..school, people: school.staff + school.people }
  })
}
