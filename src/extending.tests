// Leaves that run longer than planned.
import tasks
import server/scenarios { Reply, TestClient, kill, start }
import ./district {
  District, add_leave, cover, dates, end, fall_count, figures, first_assignment, hire, last_days,
  leave_form, oak, part, refusal, starting, until, with_full_oak, with_two_covers,
}

with scenarios

// The path of one of t1's leaves.
fn path_of(client: TestClient, leave: Str) -> Text {
  "{first_assignment(client, "t1")}/leaves/{leave}"
}

fn extend(client: TestClient, path: Str, last_day: Str) -> Reply {
  client.post("{path}/extend", "\{\"last_day\":\"{last_day}\"}")
}

test "a leave with no cover is extended to its assignment's end, and can then be covered" {
  with_full_oak((District { pat, .. }) => {
    away = add_leave(pat, "t1", fte: "0.6")
    longer = `"first_day":"2028-01-10","last_day":"2028-06-09"`
    extended = extend(pat, path_of(pat, away), "2028-06-09")
    expect extended.status() == 200
    expect extended.body == "\{\"id\":\"{away}\",\"fte\":0.60,{longer}}"
    expect figures(pat, ["uncovered"])
      == ["2027-08-16 2028-01-09 0.00", "2028-01-10 2028-06-09 0.60"]
    expect hire(pat, "s1", [cover(away, "0.6")]).body.contains(longer)
  })
}

test "a leave is extended by its own school, within its assignment and up to the next leave" {
  with_full_oak((District { pat, eli, .. }) => {
    (away, held) = (add_leave(pat, "t1"), first_assignment(pat, "t1"))
    path = path_of(pat, away)
    expect hire(pat, "s1", [cover(away, "1")]).status() == 201
    may = pat.post("{held}/leaves", leave_form(dates("2028-05-01", "2028-05-12")))
    before = pat.get("{oak}/assignments").body

    for last in ["2028-03-30", "2028-06-10", "2028-01-09", "0001-01-01", "9999-12-31"] {
      expect refusal(extend(pat, path, last)) == "400 bad_dates"
    }

    for last in ["2028-05-01", "2028-06-09"] {
      expect refusal(extend(pat, path, last)) == "409 leave_overlaps"
    }

    expect pat.post("{path}/extend", `{}`).status() == 400
    expect extend(eli, path, "2028-04-28").status() == 404
    expect extend(pat, "{first_assignment(pat, "t2")}/leaves/{away}", "2028-04-28").status() == 404
    expect extend(pat, path, "2028-03-31").status() == 200
    expect pat.get("{oak}/assignments").body == before

    extended = extend(pat, path, "2028-04-30")
    expect extended.status() == 200 and extended.text_at("last_day") == "2028-04-30"
    expect pat.get("/employees/t1/assignments").json_at("assignments.0.leaves")
      == "[{extended.body},{may.body}]"
    expect last_days(pat, "s1") == ["2028-04-30"]
  })
}

test "a cover is extended with its leave, and both outlast a restart" {
  with_full_oak((District { pat, .. }) => {
    away = add_leave(pat, "t1")
    hired = hire(pat, "s1", [cover(away, "1")])
    extended = extend(pat, path_of(pat, away), "2028-04-28")
    expect extended.status() == 200
    expect extended.body
      == "\{\"id\":\"{away}\",\"fte\":1.00," + `"first_day":"2028-01-10","last_day":"2028-04-28"}`
    if each(false, true) {
      kill()
      start([])
    }

    expect pat.get("/employees/t1/assignments").json_at("assignments.0.leaves")
      == "[{extended.body}]"
    expect pat.get("/employees/s1/assignments").body
      == hired.body.replace("2028-03-31", "2028-04-28")
    expect figures(pat, ["assigned", "on_leave", "uncovered"]) == [
      "2027-08-16 2028-01-09 10.00 0.00 0.00",
      "2028-01-10 2028-04-28 10.00 1.00 0.00",
      "2028-04-29 2028-06-09 10.00 0.00 0.00",
    ]
  })
}

test "a cover that ended before the leave did stays as it is" {
  with_full_oak((District { pat, .. }) => {
    away = add_leave(pat, "t1")
    _ = hire(pat, "s1", [cover(away, "1", until("2028-02-29"))])
    _ = hire(pat, "s2", [cover(away, "0.6", starting("2028-03-01"))])
    _ = hire(pat, "s3", [cover(away, "0.4", dates("2028-03-01", "2028-03-30"))])
    expect extend(pat, path_of(pat, away), "2028-04-28").status() == 200
    expect ["s1", "s2", "s3"].flat_map(code => last_days(pat, code))
      == ["2028-02-29", "2028-04-28", "2028-03-30"]
    expect figures(pat, ["uncovered"]).filter(shown => not shown.ends_with(" 0.00"))
      == ["2028-03-31 2028-04-28 0.40"]
  })
}

test "a school that's over its allowance extends a leave, and is no further over" {
  with_full_oak((District { office, pat, .. }) => {
    expect office.post("{oak}/recounts", fall_count).status() == 201
    away = add_leave(pat, "t1")
    for code in ["s1", "s2"] { _ = hire(pat, code, [cover(away, "0.5")]) }

    expect extend(pat, path_of(pat, away), "2028-04-28").status() == 200
    for code in ["s1", "s2"] { expect last_days(pat, code) == ["2028-04-28"] }
    expect figures(pat, ["allowed", "assigned", "vacant", "over", "uncovered"]) == [
      "2027-08-16 2027-09-30 10.00 10.00 0.00 0.00 0.00",
      "2027-10-01 2028-01-09 9.00 10.00 0.00 1.00 0.00",
      "2028-01-10 2028-04-28 9.00 10.00 0.00 1.00 0.00",
      "2028-04-29 2028-06-09 9.00 10.00 0.00 1.00 0.00",
    ]
  })
}

test "a shortened leave is extended with the cover that it kept, and ends with its assignment" {
  with_two_covers((District { pat, .. }, away) => {
    expect end(pat, away, "2028-02-15").status() == 200
    expect extend(pat, away, "2028-03-31").status() == 200
    expect last_days(pat, "s1") == ["2028-03-31"] and last_days(pat, "s2").is_empty()

    ended = end(pat, first_assignment(pat, "t1"), "2028-03-10")
    expect ended.text_at("leaves.0.last_day") == "2028-03-10"
    expect last_days(pat, "s1") == ["2028-03-10"]
    expect refusal(extend(pat, away, "2028-03-11")) == "400 bad_dates"
  })
}

test "a substitute's other assignments stay as they are, though they end on the same day" {
  with_full_oak((District { office, .. }) => {
    (away, other) = (add_leave(office, "t1"), add_leave(office, "t2"))
    at_elm = part("elm", "teacher", "0.2", district.winter)
    _ = hire(office, "s1", [cover(away, "0.3"), cover(other, "0.3"), at_elm, cover(away, "0.2")])
    expect extend(office, path_of(office, away), "2028-04-01").status() == 200
    expect last_days(office, "s1") == ["2028-04-01", "2028-03-31", "2028-03-31", "2028-04-01"]
  })
}

test "an extension that would take a substitute over full time is refused whole" {
  with_full_oak((District { office, pat, eli }) => {
    away = add_leave(pat, "t1")
    path = path_of(pat, away)
    _ = pat.post("{first_assignment(pat, "t1")}/leaves", `{"first_day":"2028-05-01"}`)
    _ = hire(pat, "s1", [cover(away, "0.4")])

    // Either of s2's covers would fit by itself, and both do until April 16.
    _ = hire(pat, "s2", [cover(away, "0.3"), cover(away, "0.3")])
    _ = hire(eli, "s2", [part("elm", "teacher", "0.4", starting("2028-04-01"))])
    _ = hire(eli, "s2", [part("elm", "teacher", "0.01", dates("2028-04-17", "2028-04-17"))])
    before = office.get("{oak}/assignments").body
    for last in ["2028-04-17", "2028-04-28"] {
      refused = extend(pat, path, last)
      expect refusal(refused) == "409 over_full_time"
      expect refused.text_at("message") == "the substitute s2 has only 0.59 free on 2028-04-17"
    }

    expect refusal(extend(pat, path, "2028-05-01")) == "409 leave_overlaps"
    expect office.get("{oak}/assignments").body == before

    expect extend(pat, path, "2028-04-16").status() == 200
    expect last_days(pat, "s2") == ["2028-04-16", "2028-04-16"]
  })
}

test "a refused extension names the substitute who is busy first, and not the other school" {
  with_full_oak((District { office, pat, eli }) => {
    (from, message) = each(
      ("2028-04-17", "the substitute s2 has only 0.00 free on 2028-04-10"),
      ("2028-04-10", "the substitute s1 has only 0.40 free on 2028-04-10"),
    )

    away = add_leave(pat, "t1")
    for code in ["s2", "s1"] { expect hire(pat, code, [cover(away, "0.5")]).status() == 201 }
    _ = hire(eli, "s1", [part("elm", "teacher", "0.6", dates(from, "2028-06-09"))])
    _ = hire(eli, "s2", [part("elm", "teacher", "1", dates("2028-04-10", "2028-06-09"))])
    before = office.get("{oak}/assignments").body
    refused = extend(pat, path_of(pat, away), "2028-04-28")
    expect refusal(refused) == "409 over_full_time" and refused.text_at("message") == message
    expect office.get("{oak}/assignments").body == before
    expect extend(pat, path_of(pat, away), "2028-04-09").status() == 200
  })
}

type AprilDay = Int where 1 <= it <= 4
type Tenths = Int where 7 <= it <= 9

// A substitute's day at Elm, in April.
data AtElm { day: AprilDay, tenths: Tenths }

test "a refusal is for the first date that anyone lacks, and the first in the list who lacks it" (
  elsewhere: [AtElm; 4],
  stays_on: [Bool; 4],
) {
  with_full_oak((District { office, pat, eli }) => {
    (away, codes) = (add_leave(pat, "t1"), ["s_", "s2", "s10", "s-"])
    for at, code in codes {
      _ = office.put("/employees/{code}", `{"name":"Sam"}`)
      last = if stays_on[at] { "2028-03-31" } else { "2028-03-30" }
      expect hire(pat, code, [cover(away, "0.25", dates("2028-01-10", last))]).status() == 201
      (date, fte) = ("2028-04-0{elsewhere[at].day}", "0.{elsewhere[at].tenths}")
      expect hire(eli, code, [part("elm", "teacher", fte, dates(date, date))]).status() == 201
    }

    (listed, reply) = (pat.get("/employees"), extend(pat, path_of(pat, away), "2028-04-03"))
    for day in 1..=3 {
      for place in 0..listed.int_at("items.size") {
        at = codes.find(listed.text_at("items.{place}.employee")) else continue
        free = 100 - elsewhere[at].tenths * 10
        if stays_on[at] and elsewhere[at].day == day and free < 25 {
          expect reply.text_at("message")
            == "the substitute {codes[at]} has only 0.{free} free on 2028-04-0{day}"
          return
        }
      }
    }

    expect reply.status() == 200
  })
}

test "when a substitute's cover is extended as another school hires them, only one gets them" {
  with_two_covers((District { office, pat, eli }, away) => {
    at_elm = part("elm", "teacher", "1", starting("2028-04-01"))
    replies = simulate(only: [], () => tasks.map_index(2, i => {
      if i == 0 { extend(pat, away, "2028-04-28") } else { hire(eli, "s2", [at_elm]) }
    }))

    statuses = replies.map(reply => reply.status())
    if statuses == [200, 409] {
      expect last_days(office, "s2") == ["2028-04-28"]
    } else {
      expect statuses == [409, 201] and last_days(office, "s2") == ["2028-03-31", "2028-06-09"]
    }
  })
}

test "a cover that's hired while its leave is extended runs to the new last day" {
  with_full_oak((District { office, pat, .. }) => {
    away = add_leave(pat, "t1")
    path = path_of(pat, away)
    replies = simulate(only: [], () => tasks.map_index(2, i => {
      if i == 0 { hire(pat, "s1", [cover(away, "1")]) } else { extend(office, path, "2028-04-28") }
    }))

    expect replies.map(reply => reply.status()) == [201, 200]
    expect last_days(pat, "s1") == ["2028-04-28"]
  })
}

test "whatever fails, a leave and its cover are extended together or not at all" {
  set_time_limit(5m)
  with_two_covers((District { pat, .. }, away) => {
    reply = simulate(() => extend(pat, away, "2028-04-28"))
    last = pat.get("/employees/t1/assignments").text_at("assignments.0.leaves.0.last_day")
    expect last == "2028-04-28" or (last == "2028-03-31" and reply.end is not :status(200))
    expect last_days(pat, "s1") == ["2028-02-29"] and last_days(pat, "s2") == [last]
  })
}

test "a substitute's cover follows its leave after an earlier one is canceled, and a restart" {
  with_full_oak((District { office, .. }) => {
    away = add_leave(office, "t1")
    expect hire(office, "s1", [cover(away, "0.4")]).status() == 201
    at_elm = hire(office, "s1", [part("elm", "teacher", "0.5")]).json_at("assignments.0")
    expect hire(office, "s1", [cover(away, "0.1", starting("2028-03-01"))]).status() == 201
    expect office.delete(first_assignment(office, "s1")).status() == 204
    kill()
    start([])

    expect extend(office, path_of(office, away), "2028-04-28").status() == 200
    listed = office.get("/employees/s1/assignments")
    expect listed.json_at("assignments.0") == at_elm
    expect listed.text_at("assignments.1.first_day") == "2028-03-01"
    expect last_days(office, "s1") == ["2028-06-09", "2028-04-28"]

    expect end(office, path_of(office, away), "2028-02-29").status() == 200
    expect office.get("/employees/s1/assignments").json_at("assignments") == "[{at_elm}]"
    balance = office.get("{district.elm}/balance")
    expect balance.int_at("teaching.size") == 1 and balance.json_at("teaching.0.assigned") == "0.50"
  })
}
