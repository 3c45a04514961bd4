import server/scenarios
import ./district {
  District, add_leave, cover, dates, figures, fill_oak, first_assignment, hire, oak, part,
  with_district, with_full_oak,
}

with scenarios

test "a midyear vacancy can be filled from the next day, and no sooner" {
  with_district((District { pat, .. }) => {
    fill_oak(pat, 5)
    ended = pat.post("{first_assignment(pat, "e1")}/end", `{"last_day":"2028-01-14"}`)
    expect ended.text_at("last_day") == "2028-01-14"

    balance = pat.get("{oak}/balance")
    expect balance.int_at("teaching.size") == 2
    expect balance.json_at("teaching.0.vacant") == "0.00"
    expect balance.json_at("teaching.1")
      == `{"first_day":"2028-01-15","last_day":"2028-06-09",`
        + `"allowed":5.00,"assigned":4.00,"vacant":1.00,"over":0.00,"on_leave":0.00,"uncovered":0.00}`

    too_soon = hire(pat, "e6", [part("oak", "teacher", "1", dates("2028-01-14", "2028-06-09"))])
    expect too_soon.text_at("error") == "over_allowance"
    in_time = hire(pat, "e6", [part("oak", "teacher", "1", dates("2028-01-15", "2028-06-09"))])
    expect in_time.status() == 201
    expect pat.get("{oak}/balance").int_at("teaching.size") == 1
  })
}

test "ending an assignment can't lengthen it, or end it before it starts" {
  with_district((District { pat, .. }) => {
    _ = hire(pat, "e1", [part("oak", "teacher", "1", dates("2027-09-01", "2027-12-17"))])
    path = "{first_assignment(pat, "e1")}/end"
    expect pat.post(path, `{"last_day":"2027-12-18"}`).text_at("error") == "bad_dates"
    expect pat.post(path, `{"last_day":"2027-08-31"}`).text_at("error") == "bad_dates"
    expect pat.post(path, `{"last_day":"2027-09-01"}`).status() == 200
  })
}

test "only its school or the office can end or cancel an assignment" {
  with_district((District { pat, eli, .. }) => {
    fill_oak(pat, 1)
    path = first_assignment(pat, "e1")
    expect eli.post("{path}/end", `{"last_day":"2028-01-14"}`).status() == 404
    expect eli.delete(path).status() == 404 and eli.get("{oak}/balance").status() == 404

    expect pat.delete(path).status() == 204
    expect pat.get("{oak}/balance").json_at("teaching.0.vacant") == "5.00"
    expect hire(eli, "e1", [part("elm", "teacher", "1")]).status() == 201
  })
}

test "a leave and its cover change only `on_leave` and `uncovered`" {
  with_full_oak((District { pat, .. }) => {
    away = add_leave(pat, "t1")
    (is_covered, uncovered) = each((false, "1.00"), (true, "0.00"))
    if is_covered { _ = hire(pat, "s1", [cover(away, "1")]) }
    expect figures(pat, ["allowed", "assigned", "vacant", "over", "on_leave", "uncovered"]) == [
      "2027-08-16 2028-01-09 10.00 10.00 0.00 0.00 0.00 0.00",
      "2028-01-10 2028-03-31 10.00 10.00 0.00 0.00 1.00 {uncovered}",
      "2028-04-01 2028-06-09 10.00 10.00 0.00 0.00 0.00 0.00",
    ]
  })
}

test "a new stretch starts where more of a part-time leave is covered" {
  with_full_oak((District { pat, .. }) => {
    away = add_leave(pat, "t1", `,"fte":0.6`)
    _ = hire(pat, "s1", [cover(away, "0.4")])
    _ = hire(pat, "s2", [cover(away, "0.2", `,"first_day":"2028-02-01"`)])
    expect figures(pat, ["on_leave", "uncovered"]) == [
      "2027-08-16 2028-01-09 0.00 0.00",
      "2028-01-10 2028-01-31 0.60 0.20",
      "2028-02-01 2028-03-31 0.60 0.00",
      "2028-04-01 2028-06-09 0.00 0.00",
    ]
  })
}
