// Replacing a mistyped projection at a school that already has staff.
import tasks
import server/scenarios { kill, start }
import ./district {
  District, add_leave, convert, cover, fall_count, figures, fill_oak, hire, is_conflict_on, oak,
  part, project, refusal, starting, with_oak,
}

with scenarios

test "a projection is replaced after a hire, and later cuts are measured from the new one" {
  with_oak(:mistyped, (District { office, pat, .. }) => {
    hired = hire(pat, "e1", [part("oak", "teacher", "1")])
    expect project(pat, 110, 95).status() == 403
    replaced = project(office, 110, 95)
    expect replaced.status() == 200
    expect replaced.int_at("counts.size") == 1 and replaced.int_at("counts.0.posts") == 10
    expect figures(pat, ["allowed", "assigned"]) == ["2027-08-16 2028-06-09 10.00 1.00"]

    expect office.post("{oak}/recounts", fall_count).status() == 201
    if each(false, true) {
      kill()
      start([])
    }

    expect refusal(project(office, 110, 95)) == "409 allotment_in_use"
    report = pat.get("{oak}/head-count")
    expect ["projected_posts", "posts", "cut", "protected"].map(name => report.int_at(name))
      == [10, 9, 1, 2]
    expect pat.get("/employees/e1/assignments").body == hired.body

    expect office.delete("{oak}/recounts/1").status() == 200
    expect project(office, 130, 95).int_at("counts.0.posts") == 11
    expect refusal(office.delete(oak)) == "409 allotment_in_use"
  })
}

test "a new projection has to pay for the teachers and the converted time, which it keeps" {
  with_oak(:mistyped, (District { office, pat, .. }) => {
    fill_oak(pat, 9)
    expect convert(pat, "to_aide", "aide", "1").status() == 200
    from_january = part("oak", "teacher", "0.5", starting("2028-01-10"))
    expect hire(pat, "e10", [from_january]).status() == 201
    expect is_conflict_on(project(office, 110, 95), "allotment_in_use", "2028-01-10")
    expect pat.get(oak).int_at("counts.0.posts") == 59

    expect project(office, 130, 95).status() == 200
    expect figures(pat, ["vacant"]) == ["2027-08-16 2028-01-09 1.00", "2028-01-10 2028-06-09 0.50"]
    expect figures(pat, ["allowed"], "aides.aide") == ["2027-08-16 2028-06-09 2.50"]
  })
}

test "a held post counts against a new projection, and a cover and a grant's teacher don't" {
  with_oak(:mistyped, (District { office, pat, .. }) => {
    fill_oak(pat, 10)
    expect hire(pat, "e11", [cover(add_leave(pat, "e1"), "1")]).status() == 201
    _ = office.put("/years/2027/funds/title-1", `{"eligible_roles":["teacher"]}`)
    _ = office.put("{oak}/grants/title-1", `{"fte":1}`)
    expect hire(pat, "e12", [part("oak", "teacher", "1", fund: "title-1")]).status() == 201
    staff = pat.get("{oak}/assignments").body

    replaced = project(office, 110, 95)
    expect replaced.status() == 200 and replaced.json_at("grants") == `{"title-1":1.00}`
    expect figures(pat, ["over"]).all(shown => shown.ends_with(" 0.00"))
    expect pat.get("{oak}/assignments").body == staff

    expect is_conflict_on(project(office, 100, 95), "allotment_in_use", "2027-08-16")
    expect pat.get(oak).body == replaced.body
  })
}

test "when a smaller projection races with a hire that it has no room for, only one is made" {
  with_oak(:mistyped, (District { office, pat, .. }) => {
    fill_oak(pat, 10)
    extra = part("oak", "teacher", "1")
    statuses = simulate(only: [], () => tasks.map_index(2, i => {
      if i == 0 { hire(pat, "e11", [extra]).status() } else { project(office, 110, 95).status() }
    }))

    expect statuses == [201, 409] or statuses == [409, 200]
    expect figures(pat, ["over"]) == ["2027-08-16 2028-06-09 0.00"]
  })
}
