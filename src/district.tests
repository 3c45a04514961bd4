// Helpers for the tests that run the real server on a simulated network, disk and clock.
import json
import server/scenarios { Reply, TestClient, anonymous, as_user }
import ./main

pub fn with_server(scene: fn()) {
  scenarios.run(main.main, settings: ["ADMIN_NAME=admin", "ADMIN_PASSWORD=admin password"], scene)
}

// Everyone's password is their name and then " password".
pub fn send_login(name: Str) -> Reply {
  anonymous().post("/login", "name={name}&password={name}+password", :form)
}

pub fn log_in(name: Str) -> TestClient { as_user(name).with_login(send_login(name)) }

pub data Invited { id: Text, code: Text }

pub fn invite_as(admin: TestClient, name: Str, rank: Str) -> Invited {
  reply = admin.post("/accounts", json.object().put("name", name).put("rank", rank).finish())
  Invited { id: reply.text_at("id"), code: reply.text_at("code") }
}

pub fn join_as(name: Str, code: Str) -> Reply {
  form = json.object().put("code", code).put("password", "{name} password")
  anonymous().post("/join", form.finish())
}

// Invites someone, who then chooses a password. Returns their account's id.
pub fn add_account(admin: TestClient, name: Str, rank: Str) -> Text {
  invited = invite_as(admin, name, rank)
  expect join_as(name, invited.code).status() == 204
  invited.id
}

pub fn put_school(office: TestClient, school: Str, principals: List<Text>) -> Reply {
  form = json.object().put("name", "{school} school").put("principals", principals)
  office.put("/schools/{school}", form.finish())
}

pub const policy_form = """
  \{"first_day":"2027-08-16","last_day":"2028-06-09","class_sizes":\{"lower":20,"upper":25},
  "minimum_posts":3,"protected_limit":1,"aide_ratios":\{"aide":2.5,"tutor":1.33}}
  """

pub const next_policy = """
  \{"first_day":"2028-06-10","last_day":"2029-06-08","class_sizes":\{"lower":11,"upper":25},
  "minimum_posts":2,"protected_limit":3,"aide_ratios":\{"aide":2}}
  """

pub const oak = "/years/2027/schools/oak"
pub const elm = "/years/2027/schools/elm"

pub data District { office: TestClient, pat: TestClient, eli: TestClient }

// Pat leads Oak, which earns 5 posts, and Eli leads Elm, which gets the minimum of 3. The
// employees e1 to e8 have no assignments yet.
pub fn with_district(scene: fn(District)) {
  with_server(() => {
    admin = log_in("admin")
    _ = add_account(admin, "olga", "office")
    office = log_in("olga")
    _ = put_school(office, "oak", [add_account(admin, "pat", "principal")])
    _ = put_school(office, "elm", [add_account(admin, "eli", "principal")])
    expect office.put("/years/2027", policy_form).status() == 201
    expect office.put(oak, `{"students":{"lower":55,"upper":50}}`).status() == 201
    expect office.put(elm, `{"students":{"lower":12}}`).status() == 201
    for n in 1..=8 { _ = office.put("/employees/e{n}", `{"name":"Sam"}`) }
    scene(District { office, pat: log_in("pat"), eli: log_in("eli") })
  })
}

// The dates in a request. One that's none is left out.
pub data Dates { first_day: Text? = none, last_day: Text? = none }

pub fn dates(first_day: Str, last_day: Str) -> Dates { Dates { first_day, last_day } }
pub fn starting(first_day: Str) -> Dates { Dates { first_day } }
pub fn until(last_day: Str) -> Dates { Dates { last_day } }

// Finishes the form with those of the dates and the optional fields that aren't none.
fn finish(take form: json.Writer, when: Dates, optional: [(Str, Text?)] = []) -> Text {
  for (name, value) in [("first_day", when.first_day), ("last_day", when.last_day)] + optional {
    if value is some(text) { form = form.put(name, text) }
  }

  form.finish()
}

// One part of a hire, as JSON. Amounts are text, so that a test can send one that isn't valid.
pub fn part(
  school: Str,
  role: Str,
  fte: Str,
  when: Dates = Dates {},
  fund: Text? = none,
  covers: Text? = none,
) -> Text {
  form = json.object().put("school", school).put("role", role).raw("fte", fte)
  finish(form, when, [("fund", fund), ("covers", covers)])
}

pub fn hire(client: TestClient, employee: Str, parts: List<Text>, year: Str = "2027") -> Reply {
  client.post(
    "/employees/{employee}/assignments",
    "\{\"year\":\"{year}\",\"parts\":[{parts.join(",")}]}",
  )
}

// Hires e1, e2 and so on as full-time teachers at Oak for the whole year.
pub fn fill_oak(client: TestClient, teachers: Int) {
  for n in 1..=teachers {
    expect hire(client, "e{n}", [part("oak", "teacher", "1")]).status() == 201
  }
}

// The path of an employee's first assignment.
pub fn first_assignment(client: TestClient, employee: Str) -> Text {
  path = "/employees/{employee}/assignments"
  "{path}/{client.get(path).text_at("assignments.0.id")}"
}

pub fn conversion_form(direction: Str, role: Str, posts: Str, when: Dates = Dates {}) -> Text {
  finish(json.object().put("direction", direction).put("role", role).raw("posts", posts), when)
}

// Converts posts at Oak.
pub fn convert(
  client: TestClient,
  direction: Str,
  role: Str,
  posts: Str,
  when: Dates = Dates {},
) -> Reply {
  client.post("{oak}/conversions", conversion_form(direction, role, posts, when))
}

fn with_students(take form: json.Writer, lower: Int, upper: Int) -> Text {
  form.object("students", json.object().put("lower", lower).put("upper", upper)).finish()
}

// Replaces Oak's projection.
pub fn project(client: TestClient, lower: Int, upper: Int) -> Reply {
  client.put(oak, with_students(json.object(), lower, upper))
}

// By default, the upper band keeps the two classes that Oak has in `with_district`.
pub fn recount_form(first_day: Str, lower: Int, upper: Int = 50) -> Text {
  with_students(json.object().put("first_day", first_day), lower, upper)
}

// Recounts Oak.
pub fn recount(client: TestClient, first_day: Str, lower: Int, upper: Int = 50) -> Reply {
  client.post("{oak}/recounts", recount_form(first_day, lower, upper))
}

// It earns 7 posts, so it cuts a school of 10 to 9.
pub const fall_count = `{"first_day":"2027-10-01","students":{"lower":78,"upper":70}}`

// The upper band has 95 students in both.
pub table Projected | lower: Int | posts: Int {
  ten_posts         | 110        | 10
  mistyped          | 1100       | 59
}

// Oak has a larger projection, and the employees go up to e12.
pub fn with_oak(projected: Projected, scene: fn(District)) {
  with_district(people => {
    replaced = project(people.office, projected.lower, 95)
    expect replaced.status() == 200 and replaced.int_at("counts.0.posts") == projected.posts
    for n in 9..=12 { _ = people.office.put("/employees/e{n}", `{"name":"Sam"}`) }
    scene(people)
  })
}

// Oak and Elm have 10 posts each. t1 to t10 fill Oak's for the year, and Elm has no staff.
pub fn with_full_oak(scene: fn(District)) {
  with_oak(:ten_posts, people => {
    expect people.office.put(elm, `{"students":{"lower":110,"upper":95}}`).status() == 200
    for code in ["s1", "s2", "s3", "c1", "h1"] {
      _ = people.office.put("/employees/{code}", `{"name":"Sam"}`)
    }

    for n in 1..=10 {
      _ = people.office.put("/employees/t{n}", `{"name":"Sam"}`)
      expect hire(people.pat, "t{n}", [part("oak", "teacher", "1")]).status() == 201
    }

    scene(people)
  })
}

pub const winter = dates("2028-01-10", "2028-03-31")

pub fn leave_form(when: Dates, fte: Text? = none) -> Text {
  finish(if fte is some(amount) { json.object().raw("fte", amount) } else { json.object() }, when)
}

// Gives the employee's first assignment a leave for the winter, and returns its id.
pub fn add_leave(client: TestClient, employee: Str, fte: Text? = none) -> Text {
  client.post("{first_assignment(client, employee)}/leaves", leave_form(winter, fte)).text_at("id")
}

// A part that covers the leave of a teacher at Oak.
pub fn cover(leave: Str, fte: Str, when: Dates = Dates {}) -> Text {
  part("oak", "teacher", fte, when, covers: leave)
}

// Each of the stretches of one of Oak's pools, as its dates and then the named figures.
pub fn figures(client: TestClient, names: [Str], pool: Str = "teaching") -> List<Text> {
  balance = client.get("{oak}/balance")
  List.filled_by(balance.int_at("{pool}.size"), at => {
    days = ["first_day", "last_day"].map(name => balance.text_at("{pool}.{at}.{name}"))
    (days + names.map(name => balance.json_at("{pool}.{at}.{name}"))).join(" ")
  })
}

// t1 is away for the winter. s1 covers until February 29, and s2 from March 1. The scene is given
// the leave's path.
pub fn with_two_covers(scene: fn(District, Str)) {
  with_full_oak(people => {
    away = add_leave(people.pat, "t1")
    expect hire(people.pat, "s1", [cover(away, "1", until("2028-02-29"))]).status() == 201
    expect hire(people.pat, "s2", [cover(away, "1", starting("2028-03-01"))]).status() == 201
    scene(people, "{first_assignment(people.pat, "t1")}/leaves/{away}")
  })
}

pub fn end(client: TestClient, path: Str, last_day: Str) -> Reply {
  client.post("{path}/end", "\{\"last_day\":\"{last_day}\"}")
}

pub fn last_days(client: TestClient, employee: Str) -> List<Text> {
  listed = client.get("/employees/{employee}/assignments")
  List.filled_by(
    listed.int_at("assignments.size"),
    at => listed.text_at("assignments.{at}.last_day"),
  )
}

pub fn refusal(reply: Reply) -> Text { "{reply.status()} {reply.text_at("error")}" }

// Whether it's a 409 with that code, whose message has the date.
pub fn is_conflict_on(reply: Reply, code: Str, date: Str) -> Bool {
  refusal(reply) == "409 {code}" and reply.text_at("message").contains(date)
}
