import tasks
import server/scenarios
import ./district {
  District, add_leave, cover, dates, elm, fall_count, figures, first_assignment, hire, oak, part,
  refusal, starting, until, winter, with_full_oak,
}

with scenarios

test "a full school covers a leave, which takes the substitute's time" {
  with_full_oak((District { pat, eli, .. }) => {
    away = add_leave(pat, "t1")
    hired = hire(pat, "s1", [cover(away, "1")])
    expect hired.status() == 201
    expect hired.body.contains(`"first_day":"2028-01-10","last_day":"2028-03-31"`)
    expect hired.text_at("assignments.0.covers") == away
    expect pat.get("/employees/s1/assignments").body == hired.body
    expect pat.get("{oak}/assignments").json_at("assignments.0") == hired.json_at("assignments.0")
    expect not pat.get("/employees/t1/assignments").contains("covers")
    for employee in ["s1", "t1"] {
      expect refusal(hire(eli, employee, [part("elm", "teacher", "0.2", winter)]))
        == "409 over_full_time"
    }

    expect refusal(pat.post("{first_assignment(pat, "s1")}/leaves", `{}`)) == "409 is_cover"
  })
}

test "covers add up to no more than their leave, even within one hire" {
  with_full_oak((District { office, .. }) => {
    away = add_leave(office, "t1", fte: "0.6")
    expect hire(office, "s1", [cover(away, "0.4")]).status() == 201

    from_february = starting("2028-02-01")
    refused = hire(office, "s2", [cover(away, "0.3", from_february)])
    expect refusal(refused) == "409 over_leave"
    expect refused.text_at("message") == "the leave has only 0.20 free on 2028-02-01"

    split = [part("elm", "teacher", "0.5"), cover(away, "0.2"), cover(away, "0.1")]
    expect refusal(hire(office, "s2", split)) == "409 over_leave"
    expect office.get("/employees/s2/assignments").int_at("assignments.size") == 0
    expect hire(office, "s2", [split[0], cover(away, "0.2", from_february)]).status() == 201
  })
}

test "a school that's over its allowance covers a teacher's or an aide's leave" {
  with_full_oak((District { office, pat, eli }) => {
    _ = eli.post("{elm}/conversions", `{"direction":"to_aide","role":"aide","posts":1}`)
    for n in 1..=10 {
      _ = office.put("/employees/e{n}", `{"name":"Sam"}`)
      expect hire(eli, "e{n}", [part("elm", if n == 1 { "aide" } else { "teacher" }, "1")]).status()
        == 201
    }

    for school in [oak, elm] { _ = office.post("{school}/recounts", fall_count) }

    expect hire(pat, "s1", [cover(add_leave(pat, "t1"), "1")]).status() == 201
    expect hire(eli, "s2", [part("elm", "aide", "1", covers: add_leave(eli, "e1"))]).status() == 201
    for school in [oak, elm] {
      balance = office.get("{school}/balance")
      expect balance.text_at("teaching.1.first_day") == "2027-10-01"
      for at in 1..balance.int_at("teaching.size") {
        expect balance.json_at("teaching.{at}.over") == "1.00"
      }
    }

    withdrawn = office.delete("{oak}/recounts/1")
    expect withdrawn.status() == 200 and withdrawn.int_at("posts") == 10

    // The aide takes 0.4 of the converted post, and the cover takes none.
    back = `{"direction":"to_teaching","role":"aide","posts":0.6}`
    expect eli.post("{elm}/conversions", back).status() == 200
  })
}

test "a cover has the held post's role and fund, and takes nothing from its grant" {
  with_full_oak((District { office, pat, .. }) => {
    _ = office.put("/years/2027/funds/title-1", `{"eligible_roles":["reading-coach","teacher"]}`)
    _ = office.put("{oak}/grants/title-1", `{"fte":2}`)
    _ = hire(pat, "c1", [part("oak", "reading-coach", "1", fund: "title-1")])
    away = add_leave(pat, "c1")
    for (role, fund) in [("teacher", some("title-1")), ("reading-coach", none)] {
      expect refusal(hire(pat, "s1", [part("oak", role, "1", fund: fund, covers: away)]))
        == "409 wrong_cover"
    }

    coach = part("oak", "reading-coach", "1", fund: "title-1", covers: away)
    expect hire(pat, "s1", [coach]).status() == 201
    expect figures(pat, ["assigned", "vacant", "on_leave", "uncovered"], "funds.title-1") == [
      "2027-08-16 2028-01-09 1.00 1.00 0.00 0.00",
      "2028-01-10 2028-03-31 1.00 1.00 1.00 0.00",
      "2028-04-01 2028-06-09 1.00 1.00 0.00 0.00",
    ]

    expect figures(pat, ["on_leave", "uncovered"]) == ["2027-08-16 2028-06-09 0.00 0.00"]
    expect office.put("{oak}/grants/title-1", `{"fte":1}`).status() == 200
    expect refusal(office.put("{oak}/grants/title-1", `{"fte":0.5}`)) == "409 grant_in_use"
  })
}

test "a cover's leave has to be at its school, in its year, and someone else's" {
  with_full_oak((District { office, pat, eli }) => {
    away = add_leave(pat, "t1")
    at_elm = part("elm", "teacher", "1", covers: away)
    expect hire(eli, "s1", [cover(away, "1")]).status() == 404
    for client in [eli, office] { expect hire(client, "s1", [at_elm]).status() == 404 }

    _ = office.put("/years/2028", district.next_policy)
    expect office.put("/years/2028/schools/oak", `{"students":{"lower":55}}`).status() == 201
    expect hire(pat, "s1", [cover(away, "1")], "2028").status() == 404

    _ = hire(eli, "h1", [part("elm", "teacher", "0.5")])
    own = part("elm", "teacher", "0.5", covers: add_leave(eli, "h1", fte: "0.5"))
    expect refusal(hire(eli, "h1", [own])) == "409 wrong_cover"
  })
}

test "a cover is refused for the first reason that applies" {
  with_full_oak((District { pat, .. }) => {
    away = add_leave(pat, "t1", fte: "0.5")
    bad = each(
      dates("2028-02-02", "2028-02-01"),
      starting("2028-01-09"),
      starting("2028-04-01"),
      until("2028-04-01"),
      until("9999-12-31"),
    )

    // t2 has no free time, and each part mends one more of the first's faults.
    expect hire(pat, "t2", [part("oak", "nurse", "1", bad, covers: "none")]).status() == 404
    expect refusal(hire(pat, "t2", [part("oak", "nurse", "1", bad, covers: away)]))
      == "400 bad_dates"
    expect refusal(hire(pat, "t2", [part("oak", "nurse", "1", covers: away)])) == "409 wrong_cover"
    expect refusal(hire(pat, "t2", [cover(away, "1")])) == "409 over_leave"
    expect refusal(hire(pat, "t2", [cover(away, "0.5")])) == "409 over_full_time"
  })
}

test "when two substitutes are hired for one leave at once, only one gets it" {
  with_full_oak((District { office, pat, .. }) => {
    (away, rivals) = (add_leave(pat, "t1"), [office, pat])
    statuses = simulate(only: [], () => tasks.map_index(2, i => {
      hire(rivals[i], "s{i + 1}", [cover(away, "0.6")]).status()
    }))

    expect statuses.sorted() == [201, 409]
  })
}

test "a leave from one assignment doesn't stop its employee from covering another's" {
  with_full_oak((District { pat, eli, .. }) => {
    expect hire(eli, "h1", [part("elm", "teacher", "0.5")]).status() == 201
    _ = add_leave(eli, "h1")
    expect hire(pat, "h1", [cover(add_leave(pat, "t1"), "0.5")]).status() == 201
  })
}
