// Leaves that run longer than planned.
import server/scenarios { Reply, TestClient }
import ./district {
  District, add_leave, cover, dates, figures, first_assignment, hire, leave_form, oak, refusal,
  with_full_oak,
}

with scenarios

// The path of one of t1's leaves.
fn path_of(client: TestClient, leave: Str) -> Text {
  "{first_assignment(client, "t1")}/leaves/{leave}"
}

fn extend(client: TestClient, path: Str, last_day: Str) -> Reply {
  client.post("{path}/extend", "\{\"last_day\":\"{last_day}\"}")
}

test "a leave with no cover is extended to its assignment's end, and can then be covered" {
  with_full_oak((District { pat, .. }) => {
    away = add_leave(pat, "t1", `,"fte":0.6`)
    longer = dates("2028-01-10", "2028-06-09")
    extended = extend(pat, path_of(pat, away), "2028-06-09")
    expect extended.status() == 200
    expect extended.body == "\{\"id\":\"{away}\",\"fte\":0.60{longer}}"
    expect figures(pat, ["uncovered"])
      == ["2027-08-16 2028-01-09 0.00", "2028-01-10 2028-06-09 0.60"]
    expect hire(pat, "s1", [cover(away, "0.6")]).body.contains(longer)
  })
}

test "a leave is extended by its own school, within its assignment and up to the next leave" {
  with_full_oak((District { pat, eli, .. }) => {
    (away, held) = (add_leave(pat, "t1"), first_assignment(pat, "t1"))
    path = path_of(pat, away)
    expect hire(pat, "s1", [cover(away, "1")]).status() == 201
    may = pat.post("{held}/leaves", leave_form(dates("2028-05-01", "2028-05-12")))
    before = pat.get("{oak}/assignments").body

    for last in ["2028-03-30", "2028-06-10", "2028-01-09", "0001-01-01", "9999-12-31"] {
      expect refusal(extend(pat, path, last)) == "400 bad_dates"
    }

    for last in ["2028-05-01", "2028-06-09"] {
      expect refusal(extend(pat, path, last)) == "409 leave_overlaps"
    }

    expect pat.post("{path}/extend", `{}`).status() == 400
    expect extend(eli, path, "2028-04-28").status() == 404
    expect extend(pat, "{first_assignment(pat, "t2")}/leaves/{away}", "2028-04-28").status() == 404
    expect extend(pat, path, "2028-03-31").status() == 200
    expect pat.get("{oak}/assignments").body == before

    extended = extend(pat, path, "2028-04-30")
    expect extended.status() == 200 and extended.text_at("last_day") == "2028-04-30"
    expect pat.get("/employees/t1/assignments").json_at("assignments.0.leaves")
      == "[{extended.body},{may.body}]"
  })
}
