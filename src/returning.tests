// Leaves that end early, or are canceled.
import tasks
import server/scenarios
import ./district {
  District, add_leave, cover, end, first_assignment, hire, last_days, oak, part, starting,
  with_full_oak, with_two_covers,
}

with scenarios

test "ending or canceling a leave does the same to its covers, and frees the substitutes" {
  with_two_covers((District { office, pat, eli }, away) => {
    ended = end(pat, away, "2028-02-15")
    expect ended.status() == 200 and ended.text_at("last_day") == "2028-02-15"
    expect pat.get("/employees/t1/assignments").json_at("assignments.0.leaves") == "[{ended.body}]"
    expect last_days(office, "s1") == ["2028-02-15"] and last_days(office, "s2").is_empty()
    expect last_days(office, "t1") == ["2028-06-09"]
    at_elm = hire(eli, "s1", [part("elm", "teacher", "1", starting("2028-02-16"))])
    expect at_elm.status() == 201

    expect pat.delete(away).status() == 204
    expect office.get("/employees/s1/assignments").body == at_elm.body
    expect pat.get("/employees/t1/assignments").json_at("assignments.0.leaves") == "[]"
    expect pat.get("{oak}/balance").int_at("teaching.size") == 1
    expect pat.delete(away).status() == 404
  })
}

test "a cover that starts on the leave's new last day keeps that day" {
  with_two_covers((District { pat, .. }, away) => {
    for last in ["2028-03-31", "2028-03-01"] {
      expect end(pat, away, last).status() == 200 and last_days(pat, "s2") == [last]
    }

    expect end(pat, away, "2028-02-29").status() == 200 and last_days(pat, "s2").is_empty()
    expect last_days(pat, "s1") == ["2028-02-29"]
  })
}

test "a change to one leave spares the assignment's others, and their covers" {
  with_two_covers((District { pat, .. }, away) => {
    spring = pat.post("{first_assignment(pat, "t1")}/leaves", `{"first_day":"2028-04-01"}`)
    hired = hire(pat, "s2", [cover(spring.text_at("id"), "1")])
    changed = if each(true, false) { end(pat, away, "2028-01-10") } else { pat.delete(away) }
    expect changed.status() < 300
    expect pat.get("/employees/s2/assignments").body == hired.body
    expect pat.get("/employees/t1/assignments").body.contains(spring.body)
  })
}

test "a leave is ended on one of its dates, by its own school and through its own assignment" {
  with_two_covers((District { pat, eli, .. }, away) => {
    for outside in ["2028-01-09", "2028-04-01"] {
      refused = end(pat, away, outside)
      expect refused.status() == 400 and refused.text_at("error") == "bad_dates"
    }

    misplaced = away.replace(first_assignment(pat, "t1"), first_assignment(pat, "t2"))
    expect end(pat, misplaced, "2028-02-15").status() == 404
      and pat.delete(misplaced).status() == 404
    expect end(eli, away, "2028-02-15").status() == 404 and eli.delete(away).status() == 404
  })
}

test "a cover that's hired while its leave is ended doesn't outlast it" {
  with_full_oak((District { office, pat, .. }) => {
    away = add_leave(pat, "t1")
    path = "{first_assignment(pat, "t1")}/leaves/{away}"
    replies = simulate(only: [], () => tasks.map_index(2, i => {
      if i == 0 { hire(pat, "s1", [cover(away, "1")]) } else { end(office, path, "2028-02-15") }
    }))

    expect replies.map(reply => reply.status()) == [201, 200]
    expect last_days(pat, "s1") == ["2028-02-15"]
  })
}

test "whatever fails, a leave and its covers end together or not at all" {
  set_time_limit(5m)
  with_two_covers((District { pat, .. }, away) => {
    reply = simulate(() => end(pat, away, "2028-02-15"))
    last = pat.get("/employees/t1/assignments").text_at("assignments.0.leaves.0.last_day")
    covered_until = last_days(pat, "s1") + last_days(pat, "s2")
    if last == "2028-02-15" {
      expect covered_until == ["2028-02-15"]
    } else {
      expect reply.end is not :status(200) and last == "2028-03-31"
      expect covered_until == ["2028-02-29", "2028-03-31"]
    }
  })
}
