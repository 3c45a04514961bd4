// An employee's limit of assignments is for each year. test/largest.py reaches a school's.
import json
import time { Date }
import server/scenarios { Reply, TestClient, kill, start }
import ./assignment_replies { AssignmentsReply }
import ./district { District, dates, hire, part, with_district }
import ./period

with scenarios

const listed = "/employees/e1/assignments"

// The year has 2027's policy, and Oak has the same projection.
fn add_year(office: TestClient, year: Int) {
  terms = district.policy_form.replace("2028-06", "{year + 1}-06").replace("2027-08", "{year}-08")
  expect office.put("/years/{year}", terms).status() == 201
  projection = `{"students":{"lower":55,"upper":50}}`
  expect office.put("/years/{year}/schools/oak", projection).status() == 201
}

// A part for one day, counting from September 1.
fn one_day(school: Str, fte: Str, year: Int, days_later: Int) -> Text {
  date = "{period.date_of(Date { year, month: 9, day: 1 }.day_number() + days_later)}"
  part(school, "teacher", fte, dates(date, date))
}

fn is_at_employees_limit(reply: Reply) -> Bool {
  reply.status() == 409
    and reply.text_at("error") == "too_many"
    and reply.text_at("message")
      == "the employee has reached their limit of 1000 assignments a year"
}

test "a substitute works 180 days in each of seven years" {
  set_time_limit(5m)
  with_district((District { office, pat, .. }) => {
    for year in 2028..2034 { add_year(office, year) }

    var ids = List<Text>()
    for year in [2027, 2028, 2029, 2033, 2032, 2031, 2030] {
      for day in 0..180 {
        hired = hire(pat, "e1", [one_day("oak", "1", year, day)], "{year}")
        ids.push(hired.text_at("assignments.0.id"))
      }
    }

    all = pat.get(listed).body
    expect json.decode<AssignmentsReply>(all).assignments.map(held => held.id) == ids

    kill()
    start([])
    expect pat.get(listed).body == all
    for year in 2027..2034 {
      expect hire(pat, "e1", [one_day("oak", "0.01", year, 179)], "{year}").text_at("error")
        == "over_full_time"
    }
  })
}

test "an employee has 1,000 assignments in a year, across all schools" {
  set_time_limit(5m)
  with_district((District { office, pat, eli }) => {
    add_year(office, 2028)
    for day in 0..111 {
      school = if day % 2 == 0 { "oak" } else { "elm" }
      expect hire(office, "e1", List.filled(9, one_day(school, "0.01", 2027, day))).status() == 201
    }

    extra = part("oak", "teacher", "0.01")
    expect is_at_employees_limit(hire(pat, "e1", [extra, extra]))
    expect office.get(listed).int_at("assignments.size") == 999
    expect hire(pat, "e1", [extra]).status() == 201
    expect is_at_employees_limit(hire(pat, "e1", [extra]))
    expect is_at_employees_limit(hire(eli, "e1", [part("elm", "teacher", "0.01")]))
    expect hire(pat, "e1", [extra], "2028").status() == 201

    // A later year's assignment doesn't take the place of one that's canceled.
    expect pat.delete(district.first_assignment(pat, "e1")).status() == 204
    expect hire(pat, "e1", [extra]).status() == 201
  })
}

test "covers count toward an employee's 1,000" {
  set_time_limit(5m)
  with_district((District { pat, .. }) => {
    _ = hire(pat, "e2", [part("oak", "teacher", "1")])
    away = district.add_leave(pat, "e2")
    extra = district.cover(away, "0.01")
    for day in 0..111 {
      _ = hire(pat, "e1", List.filled(9, one_day("oak", "0.01", 2027, day)))
    }

    expect hire(pat, "e1", [extra]).status() == 201
    expect is_at_employees_limit(hire(pat, "e1", [extra]))
    expect is_at_employees_limit(hire(pat, "e1", [part("oak", "teacher", "0.01")]))

    // An extension makes no assignment.
    extend = "{district.first_assignment(pat, "e2")}/leaves/{away}/extend"
    expect pat.post(extend, `{"last_day":"2028-04-28"}`).status() == 200
    expect district.last_days(pat, "e1").last() == "2028-04-28"
  })
}
