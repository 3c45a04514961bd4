import server/scenarios
import ./district {
  District, dates, figures, fill_oak, first_assignment, hire, last_days, leave_form, oak, part,
  starting, winter, with_district, with_full_oak, with_two_covers,
}

with scenarios

test "a midyear vacancy can be filled from the next day, and no sooner" {
  with_district((District { pat, .. }) => {
    fill_oak(pat, 5)
    ended = pat.post("{first_assignment(pat, "e1")}/end", `{"last_day":"2028-01-14"}`)
    expect ended.text_at("last_day") == "2028-01-14"

    balance = pat.get("{oak}/balance")
    expect balance.int_at("teaching.size") == 2
    expect balance.json_at("teaching.0.vacant") == "0.00"
    expect balance.json_at("teaching.1")
      == `{"first_day":"2028-01-15","last_day":"2028-06-09",`
        + `"allowed":5.00,"assigned":4.00,"vacant":1.00,"over":0.00,"on_leave":0.00,"uncovered":0.00}`

    too_soon = hire(pat, "e6", [part("oak", "teacher", "1", dates("2028-01-14", "2028-06-09"))])
    expect too_soon.text_at("error") == "over_allowance"
    in_time = hire(pat, "e6", [part("oak", "teacher", "1", dates("2028-01-15", "2028-06-09"))])
    expect in_time.status() == 201
    expect pat.get("{oak}/balance").int_at("teaching.size") == 1
  })
}

test "ending an assignment can't lengthen it, or end it before it starts" {
  with_district((District { pat, .. }) => {
    _ = hire(pat, "e1", [part("oak", "teacher", "1", dates("2027-09-01", "2027-12-17"))])
    path = "{first_assignment(pat, "e1")}/end"
    expect pat.post(path, `{"last_day":"2027-12-18"}`).text_at("error") == "bad_dates"
    expect pat.post(path, `{"last_day":"2027-08-31"}`).text_at("error") == "bad_dates"
    expect pat.post(path, `{"last_day":"2027-09-01"}`).status() == 200
  })
}

test "only its school or the office can end or cancel an assignment" {
  with_district((District { pat, eli, .. }) => {
    fill_oak(pat, 1)
    path = first_assignment(pat, "e1")
    expect eli.post("{path}/end", `{"last_day":"2028-01-14"}`).status() == 404
    expect eli.delete(path).status() == 404 and eli.get("{oak}/balance").status() == 404

    expect pat.delete(path).status() == 204
    expect pat.get("{oak}/balance").json_at("teaching.0.vacant") == "5.00"
    expect hire(eli, "e1", [part("elm", "teacher", "1")]).status() == 201
  })
}

test "ending an assignment shortens a leave that ran past it, and removes a later one" {
  with_full_oak((District { pat, .. }) => {
    held = first_assignment(pat, "t1")
    earlier = pat.post("{held}/leaves", `{"last_day":"2027-09-01"}`)
    _ = pat.post("{held}/leaves", leave_form(winter))
    _ = pat.post("{held}/leaves", `{"first_day":"2028-04-01"}`)

    last = each("2028-01-10", "2028-03-10", "2028-03-31")
    ended = pat.post("{held}/end", "\{\"last_day\":\"{last}\"}")
    expect ended.int_at("leaves.size") == 2 and ended.json_at("leaves.0") == earlier.body
    expect ended.text_at("leaves.1.last_day") == last
  })
}

test "ending or canceling the held assignment does the same to its leaves and their covers" {
  with_two_covers((District { pat, .. }, _) => {
    held = first_assignment(pat, "t1")
    expect district.end(pat, first_assignment(pat, "s1"), "2028-01-31").status() == 200
    expect figures(pat, ["vacant", "uncovered"]).filter(shown => not shown.ends_with(" 0.00 0.00"))
      == ["2028-02-01 2028-02-29 0.00 1.00"]

    expect district.end(pat, held, "2028-03-10").text_at("leaves.0.last_day") == "2028-03-10"
    expect last_days(pat, "s1") == ["2028-01-31"] and last_days(pat, "s2") == ["2028-03-10"]
    expect figures(pat, ["vacant"]).last() == "2028-03-11 2028-06-09 1.00"
    hired = hire(pat, "s2", [part("oak", "teacher", "1", starting("2028-03-11"))])
    expect hired.status() == 201

    expect pat.delete(held).status() == 204
    expect last_days(pat, "s1").is_empty()
    expect pat.get("/employees/s2/assignments").body == hired.body
  })
}
