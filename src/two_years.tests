// Each spring, a district staffs next year while this year is still running. The two years here
// share their schools, their employees and the codes of their funds, roles and bands.
import server/scenarios { Reply, TestClient, kill, start }
import ./district {
  District, conversion_form, dates, fill_oak, hire, next_policy, oak, part, recount_form,
  with_district,
}

with scenarios

const next_oak = "/years/2028/schools/oak"
const one_post_to_aide = `{"direction":"to_aide","role":"aide","posts":1}`

// 2028 starts on the day after 2027 ends. Oak's students earn 5 posts in 2027, and 7 in 2028's
// smaller classes. Elm has no allotment for 2028.
fn with_two_years(scene: fn(District)) {
  with_district(people => {
    expect people.office.put("/years/2028", next_policy).status() == 201
    expect people.office.put(next_oak, `{"students":{"lower":55,"upper":50}}`).status() == 201
    scene(people)
  })
}

test "a school fills each year's own allowance, with the same employees" {
  with_two_years((District { pat, eli, .. }) => {
    fill_oak(pat, 5)
    for n in 1..=7 {
      expect hire(pat, "e{n}", [part("oak", "teacher", "1")], "2028").status() == 201
    }

    kill()
    start([])
    for (year, posts) in [("2027", 5), ("2028", 7)] {
      expect hire(pat, "e8", [part("oak", "teacher", "0.01")], year).text_at("error")
        == "over_allowance"
      roster = pat.get("/years/{year}/schools/oak/assignments")
      expect roster.int_at("assignments.size") == posts
      for at in 0..posts { expect roster.text_at("assignments.{at}.year") == year }
    }

    expect pat.get("/employees/e1/assignments").int_at("assignments.size") == 2
    expect hire(eli, "e8", [part("elm", "teacher", "1")], "2028").status() == 404
  })
}

test "one year's vacancies can't be used on the other's dates" {
  with_two_years((District { office, .. }) => {
    both = dates("2028-06-09", "2028-06-10")
    for (year, outside) in [("2027", "2028-06-10"), ("2028", "2028-06-09")] {
      path = "/years/{year}/schools/oak"
      for reply in [
        hire(office, "e1", [part("oak", "teacher", "1", both)], year),
        office.post("{path}/conversions", conversion_form("to_aide", "aide", "1", both)),
        office.post("{path}/recounts", recount_form(outside, 55)),
      ] {
        expect reply.text_at("error") == "bad_dates"
      }
    }
  })
}

test "a fund's roles and grants are one year's" {
  with_two_years((District { office, pat, .. }) => {
    coach = part("oak", "coach", "1", fund: "title-1")
    _ = office.put("/years/2027/funds/title-1", `{"eligible_roles":["coach"]}`)
    _ = office.put("{oak}/grants/title-1", `{"fte":2}`)
    expect hire(pat, "e1", [coach]).status() == 201

    expect pat.get("/years/2028/funds").int_at("items.size") == 0
    expect office.put("{next_oak}/grants/title-1", `{"fte":1}`).status() == 404
    expect hire(pat, "e1", [coach], "2028").text_at("error") == "ineligible_role"

    // This year's coach doesn't keep next year's fund from leaving out coaches.
    expect office.put("/years/2028/funds/title-1", `{"eligible_roles":["nurse"]}`).status() == 201
    nurse = part("oak", "nurse", "0.5", fund: "title-1")
    expect hire(pat, "e1", [nurse], "2028").text_at("error") == "over_allowance"
    expect office.put("{next_oak}/grants/title-1", `{"fte":0.5}`).status() == 200
    expect hire(pat, "e1", [coach], "2028").text_at("error") == "ineligible_role"
    expect hire(pat, "e1", [nurse], "2028").status() == 201
    expect hire(pat, "e2", [nurse]).text_at("error") == "ineligible_role"
  })
}

test "each year converts at its own ratios" {
  with_two_years((District { pat, .. }) => {
    for (path, aides) in [(oak, "2.50"), (next_oak, "2.00")] {
      balance = pat.post("{path}/conversions", one_post_to_aide)
      expect balance.json_at("aides.aide.0.allowed") == aides
    }

    to_tutor = conversion_form("to_aide", "tutor", "1")
    expect pat.post("{oak}/conversions", to_tutor).status() == 200
    expect pat.post("{next_oak}/conversions", to_tutor).text_at("error") == "unknown_role"
    expect hire(pat, "e1", [part("oak", "tutor", "1")], "2028").text_at("error")
      == "ineligible_role"
  })
}

test "each year's report has its own schools, class sizes, minimum and limit" {
  with_two_years((District { office, .. }) => {
    _ = office.post("{oak}/recounts", recount_form("2027-10-01", 400))
    _ = office.post("{next_oak}/recounts", recount_form("2028-10-01", 0))

    // The 22 posts of 2027 aren't protected in 2028.
    for (year, schools, outcome) in [("2027", 2, [22, 17, 0, 0]), ("2028", 1, [4, 0, 3, 2])] {
      report = office.get("/years/{year}/schools/oak/head-count")
      expect ["posts", "gain", "cut", "protected"].map(name => report.int_at(name)) == outcome
      listed = office.get("/years/{year}/head-counts")
      expect listed.int_at("items.size") == schools
      expect listed.json_at("items.{schools - 1}") == report.body
    }
  })
}

test "next year's projection and policy can be redone while this year's are in use" {
  with_two_years((District { office, pat, .. }) => {
    fill_oak(pat, 1)
    this_year = all_shown(office, "2027")
    expect office.put(next_oak, `{"students":{"lower":99}}`).status() == 200
    expect office.delete(next_oak).status() == 204
    expect office.put("/years/2028", next_policy.replace(":11", ":12")).status() == 200
    expect office.delete(oak).text_at("error") == "allotment_in_use"
    expect all_shown(office, "2027") == this_year
  })
}

test "no change to one year shows in the other" {
  with_two_years((District { office, .. }) => {
    (quiet, busy) = each(("2027", "2028"), ("2028", "2027"))
    make_each_change(office, quiet, reply => { expect reply.status() < 300 })
    at_first = all_shown(office, quiet)
    make_each_change(office, busy, reply => {
      expect reply.status() < 300
      expect all_shown(office, quiet) == at_first
    })
  })
}

fn all_shown(office: TestClient, year: Str) -> List<Text> {
  paths: List<Text> = [
    "funds",
    "head-counts",
    "schools/oak",
    "schools/oak/assignments",
    "schools/oak/balance",
    "schools/oak/head-count",
  ]

  paths.map(path => office.get("/years/{year}/{path}").body)
}

fn make_each_change(office: TestClient, year: Str, check: fn(Reply)) {
  path = "/years/{year}/schools/oak"
  check(office.put(path, `{"students":{"lower":70,"upper":50}}`))
  check(office.put("/years/{year}/funds/title-1", "\{\"eligible_roles\":[\"coach-{year}\"]}"))
  check(office.put("{path}/grants/title-1", "\{\"fte\":{year}}"))
  check(office.post("{path}/conversions", one_post_to_aide))
  parts: List<Text> = [
    part("oak", "teacher", "0.5"),
    part("oak", "aide", "0.3"),
    part("oak", "coach-{year}", "0.2", fund: "title-1"),
  ]

  hired = hire(office, "e1", parts, year)
  check(hired)
  (ended, canceled) = (hired.text_at("assignments.0.id"), hired.text_at("assignments.1.id"))
  check(office.post("/employees/e1/assignments/{ended}/end", "\{\"last_day\":\"{year}-12-01\"}"))
  check(office.delete("/employees/e1/assignments/{canceled}"))
  check(office.post("{path}/recounts", recount_form("{year}-10-01", 0)))
  check(office.post("{path}/recounts", recount_form("{year}-11-01", 400)))
  check(office.delete("{path}/recounts/2"))
}
