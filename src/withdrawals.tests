// Withdrawing a mistaken recount.
import tasks
import server/scenarios { Reply, TestClient, kill, start }
import ./district {
  District, convert, dates, elm, fill_oak, hire, is_conflict_on, oak, part, recount, with_district,
  with_oak,
}

with scenarios

fn withdraw(client: TestClient, number: Int) -> Reply { client.delete("{oak}/recounts/{number}") }

test "a mistyped recount that's withdrawn protects no posts" {
  with_oak(:ten_posts, (District { office, .. }) => {
    expect recount(office, "2027-10-01", 1100, 95).int_at("posts") == 59
    report = withdraw(office, 1)
    expect report.status() == 200 and report.int_at("posts") == 10
    expect report.json_at("is_recounted") == "false"

    kill()
    start([])
    expect office.get("{oak}/head-count").body == report.body
    expect withdraw(office, 1).status() == 404
    corrected = recount(office, "2027-10-01", 78, 70)
    expect ["posts", "cut", "protected"].map(name => corrected.int_at(name)) == [9, 1, 2]
  })
}

test "the office withdraws only the latest recount, which then blocks no earlier date" {
  with_oak(:ten_posts, (District { office, pat, .. }) => {
    for day in ["2027-09-15", "2028-01-10"] { expect recount(office, day, 110, 95).status() == 201 }
    expect recount(office, "2027-10-01", 110, 95).text_at("error") == "out_of_order"

    earlier = withdraw(office, 1)
    expect earlier.status() == 409 and earlier.text_at("error") == "not_latest"
    for number in ["0", "3", "-1", "two", "99999999999999999999"] {
      expect office.delete("{oak}/recounts/{number}").status() == 404
    }

    expect office.delete("/years/2027/schools/ash/recounts/1").status() == 404
    expect withdraw(pat, 2).status() == 403
    expect withdraw(office, 2).text_at("first_day") == "2027-09-15"
    expect recount(office, "2027-10-01", 110, 95).status() == 201
  })
}

test "a recount isn't withdrawn while its posts are converted" {
  with_oak(:ten_posts, (District { office, pat, .. }) => {
    fill_oak(pat, 10)
    _ = recount(office, "2027-10-01", 1100, 95)
    from_november = dates("2027-11-01", "2028-06-09")
    expect convert(pat, "to_aide", "aide", "0.5", from_november).status() == 200
    expect is_conflict_on(withdraw(office, 1), "recount_in_use", "2027-11-01")
    expect office.get("{oak}/head-count").int_at("posts") == 59

    expect convert(pat, "to_teaching", "aide", "0.5", from_november).status() == 200
    expect withdraw(office, 1).status() == 200
  })
}

test "teachers on teaching posts hold a recount even on the last day, and other staff don't" {
  with_oak(:ten_posts, (District { office, pat, .. }) => {
    _ = office.put("/years/2027/funds/title-1", `{"eligible_roles":["teacher"]}`)
    _ = office.put("{oak}/grants/title-1", `{"fte":1}`)
    fill_oak(pat, 9)
    _ = convert(pat, "to_aide", "aide", "1")
    _ = recount(office, "2027-10-01", 1100, 95)
    expect hire(pat, "e10", [part("oak", "aide", "1")]).status() == 201
    expect hire(pat, "e11", [part("oak", "teacher", "1", fund: "title-1")]).status() == 201
    last_day = part("oak", "teacher", "0.01", dates("2028-06-09", "2028-06-09"))
    expect hire(pat, "e12", [last_day]).status() == 201
    expect is_conflict_on(withdraw(office, 1), "recount_in_use", "2028-06-09")

    expect pat.delete(district.first_assignment(pat, "e12")).status() == 204
    expect withdraw(office, 1).status() == 200
  })
}

test "a withdrawal may leave a school over, as a cut does" {
  with_oak(:ten_posts, (District { office, pat, .. }) => {
    fill_oak(pat, 10)
    _ = recount(office, "2027-10-01", 78, 70)
    _ = recount(office, "2027-10-01", 1100, 95)
    staff = pat.get("{oak}/assignments").body
    expect withdraw(office, 2).int_at("posts") == 9
    over = pat.get("{oak}/balance")
    expect over.text_at("teaching.1.first_day") == "2027-10-01"
    expect over.json_at("teaching.0.over") == "0.00" and over.json_at("teaching.1.over") == "1.00"

    expect withdraw(office, 1).int_at("posts") == 10
    within = pat.get("{oak}/balance")
    expect within.int_at("teaching.size") == 1 and within.json_at("teaching.0.over") == "0.00"
    expect pat.get("{oak}/assignments").body == staff
  })
}

test "a wrong ending at a school that's over is mended by withdrawing the recount for a moment" {
  with_oak(:ten_posts, (District { office, pat, .. }) => {
    fill_oak(pat, 10)
    report = recount(office, "2027-10-01", 78, 70)
    balance = pat.get("{oak}/balance").body
    expect district.end(pat, district.first_assignment(pat, "e1"), "2028-01-31").status() == 200
    rest = part("oak", "teacher", "1", dates("2028-02-01", "2028-06-09"))
    expect hire(pat, "e1", [rest]).text_at("error") == "over_allowance"

    expect withdraw(office, 1).status() == 200 and hire(office, "e1", [rest]).status() == 201
    expect recount(office, "2027-10-01", 78, 70).body == report.body
    expect pat.get("{oak}/balance").body == balance
  })
}

test "a mistyped recount is mended by canceling the hire from its posts, and making it again" {
  with_oak(:ten_posts, (District { office, pat, .. }) => {
    fill_oak(pat, 10)
    _ = recount(office, "2027-10-01", 1100, 95)
    extra = part("oak", "teacher", "1", dates("2027-10-01", "2028-06-09"))
    expect hire(pat, "e11", [extra]).status() == 201
    expect is_conflict_on(withdraw(office, 1), "recount_in_use", "2027-10-01")

    expect pat.delete(district.first_assignment(pat, "e11")).status() == 204
    expect withdraw(office, 1).status() == 200
    expect recount(office, "2027-10-01", 130, 95).int_at("posts") == 11
    expect hire(pat, "e11", [extra]).status() == 201
  })
}

test "a withdrawn recount doesn't count for bands, the limit of counts or the projection" {
  with_district((District { office, .. }) => {
    admin = district.log_in("admin")
    lower_only = `{"first_day":"2027-10-01","students":{"lower":12}}`
    for _ in 1..99 {
      expect office.post("{elm}/recounts", lower_only).status() == 201
    }

    expect office.post("{elm}/recounts", district.recount_form("2027-10-01", 12)).status() == 201
    expect office.post("{elm}/recounts", lower_only).text_at("error") == "missing_band"
    expect admin.delete("{elm}/recounts/99").status() == 200
    expect office.post("{elm}/recounts", lower_only).status() == 201

    for number in reverse 1..100 {
      expect office.delete("{elm}/recounts/{number}").status() == 200
    }

    expect office.put(elm, `{"students":{"lower":99}}`).status() == 200
  })
}

test "when a withdrawal races with a hire from its posts, or with itself, only one is made" {
  with_oak(:ten_posts, (District { office, pat, .. }) => {
    fill_oak(pat, 10)
    _ = recount(office, "2027-09-01", 110, 95)
    _ = recount(office, "2027-10-01", 1100, 95)
    extra = part("oak", "teacher", "1", dates("2027-10-01", "2028-06-09"))
    statuses = simulate(only: [], () => tasks.map_index(3, i => {
      if i == 0 { hire(pat, "e11", [extra]).status() } else { withdraw(office, 2).status() }
    }))

    expect statuses.sorted() == if statuses[0] == 201 { [201, 409, 409] } else { [200, 404, 409] }
  })
}
