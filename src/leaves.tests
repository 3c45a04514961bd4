import server/scenarios
import ./district {
  District, convert, dates, first_assignment, hire, leave_form, oak, part, winter, with_full_oak,
}

with scenarios

test "a leave holds the post, for both the school and the employee" {
  with_full_oak((District { pat, eli, .. }) => {
    added = pat.post("{first_assignment(pat, "t1")}/leaves", leave_form(winter))
    expect added.status() == 201
    expect added.body
      == "\{\"id\":{added.json_at("id")},\"fte\":1.00,"
        + `"first_day":"2028-01-10","last_day":"2028-03-31"}`
    for list in ["/employees/t1/assignments", "{oak}/assignments"] {
      expect pat.get(list).json_at("assignments.0.leaves") == "[{added.body}]"
    }

    expect pat.get("/employees/t2/assignments").json_at("assignments.0.leaves") == "[]"
    expect hire(pat, "s1", [part("oak", "teacher", "1", winter)]).text_at("error")
      == "over_allowance"
    expect convert(pat, "to_aide", "aide", "1", winter).text_at("error") == "over_allowance"
    expect hire(eli, "t1", [part("elm", "teacher", "0.2", winter)]).text_at("error")
      == "over_full_time"
  })
}

test "leaves lie within their assignment, share no date and are listed in date order" {
  with_full_oak((District { pat, .. }) => {
    path = "{first_assignment(pat, "t1")}/leaves"
    expect pat.post(path, leave_form(winter)).status() == 201
    for (first, last, status, code) in [
      ("2028-03-31", "2028-06-09", 409, "leave_overlaps"),
      ("2028-01-01", "2028-01-10", 409, "leave_overlaps"),
      ("2028-01-01", "2028-04-30", 409, "leave_overlaps"),
      ("2028-04-01", "2028-06-10", 400, "bad_dates"),
      ("2027-08-15", "2027-09-01", 400, "bad_dates"),
      ("2028-04-07", "2028-04-01", 400, "bad_dates"),
    ] {
      refused = pat.post(path, leave_form(dates(first, last)))
      expect refused.status() == status and refused.text_at("error") == code
    }

    expect pat.post(path, leave_form(dates("2028-04-01", "2028-04-07"))).status() == 201
    expect pat.post(path, `{"last_day":"2028-01-09"}`).status() == 201
    listed = pat.get("/employees/t1/assignments")
    expect [0, 1, 2].map(at => listed.text_at("assignments.0.leaves.{at}.first_day"))
      == ["2027-08-16", "2028-01-10", "2028-04-01"]
  })
}

test "a leave is at most its assignment, and by default all of it" {
  with_full_oak((District { pat, eli, .. }) => {
    _ = hire(eli, "h1", [part("elm", "teacher", "0.5", winter)])
    path = "{first_assignment(eli, "h1")}/leaves"
    for form in [`{"fte":0.51}`, `{"fte":0.6}`, `{"fte":1.5}`] {
      refused = eli.post(path, form)
      expect refused.status() == 409 and refused.text_at("error") == "over_assignment"
    }

    for form in [`{"fte":0}`, `{"fte":-1}`, `{"fte":0.005}`, `{"last_day":"2028-04-01"}`] {
      expect eli.post(path, form).status() == 400
    }

    expect pat.post(path, `{}`).status() == 404
    expect eli.post(path, `{}`).body
      .ends_with(`"fte":0.50,"first_day":"2028-01-10","last_day":"2028-03-31"}`)
  })
}

test "an assignment has at most 50 leaves" {
  with_full_oak((District { pat, .. }) => {
    path = "{first_assignment(pat, "t1")}/leaves"
    for n in 0..50 {
      date = "2028-0{1 + n % 5}-1{n / 5}"
      expect pat.post(path, leave_form(dates(date, date))).status() == 201
    }

    refused = pat.post(path, `{"first_day":"2028-06-01"}`)
    expect refused.status() == 409 and refused.text_at("error") == "too_many"
  })
}
