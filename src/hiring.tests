import tasks
import server/scenarios
import ./district {
  District, cover, dates, fill_oak, oak, part, refusal, until, with_district, with_full_oak,
}

with scenarios

test "a school hires up to its allowance, and no further" {
  with_district((District { pat, .. }) => {
    fill_oak(pat, 4)
    expect district.hire(pat, "e5", [part("oak", "teacher", "0.6")]).status() == 201
    refused = district.hire(pat, "e6", [part("oak", "teacher", "0.41")])
    expect refused.status() == 409 and refused.text_at("error") == "over_allowance"
    expect refused.text_at("message") == "the school has only 0.40 free on 2027-08-16"
    expect district.hire(pat, "e6", [part("oak", "teacher", "0.4")]).status() == 201
    expect pat.get("{oak}/assignments").int_at("assignments.size") == 6
  })
}

test "two schools share an employee up to full time, and each sees only its part" {
  with_district((District { office, pat, eli }) => {
    fall = dates("2027-08-16", "2027-12-17")
    expect district.hire(pat, "e1", [part("oak", "teacher", "0.6", fall)]).status() == 201
    refused =
      district.hire(eli, "e1", [part("elm", "teacher", "0.5", dates("2027-12-17", "2028-06-09"))])
    expect refused.text_at("message") == "the employee has only 0.40 free on 2027-12-17"
    expect district.hire(eli, "e1", [
      part("elm", "teacher", "1", dates("2027-12-18", "2028-06-09")),
    ]).status() == 201

    expect office.get("/employees/e1/assignments").int_at("assignments.size") == 2
    seen = eli.get("/employees/e1/assignments")
    expect seen.int_at("assignments.size") == 1 and not seen.contains("oak")
    expect eli.get("{oak}/assignments").status() == 404
  })
}

test "a split assignment is saved whole or not at all" {
  with_district((District { office, pat, .. }) => {
    split = [part("oak", "teacher", "0.5"), part("elm", "teacher", "0.5")]
    expect district.hire(pat, "e1", split).status() == 404
    too_much = district.hire(office, "e1", split + [part("oak", "teacher", "0.01")])
    expect too_much.text_at("error") == "over_full_time"
    expect office.get("/employees/e1/assignments").int_at("assignments.size") == 0
    expect district.hire(office, "e1", split).int_at("assignments.size") == 2

    // Renaming someone doesn't free their time.
    _ = office.put("/employees/e1", `{"name":"Fay"}`)
    expect pat.get("{oak}/assignments").int_at("assignments.size") == 1
  })
}

test "the parts of a split at one school count together" {
  with_district((District { pat, .. }) => {
    fill_oak(pat, 4)
    half = part("oak", "teacher", "0.5")
    _ = district.hire(pat, "e5", [half])
    expect district.hire(pat, "e6", [half, half]).text_at("error") == "over_allowance"
  })
}

test "a hire needs a known employee, a fraction of a post and dates within the year" {
  with_district((District { pat, .. }) => {
    expect district.hire(pat, "e9", [part("oak", "teacher", "1")]).status() == 404
    expect district.hire(pat, "e1", []).status() == 400
    for fte in ["0", "-0.5", "1.01", "0.005"] {
      expect district.hire(pat, "e1", [part("oak", "teacher", fte)]).status() == 400
    }

    for bad in [
      dates("2027-08-15", "2028-01-01"),
      dates("2028-01-01", "2028-06-10"),
      dates("2028-01-02", "2028-01-01"),
    ] {
      expect district.hire(pat, "e1", [part("oak", "teacher", "1", bad)]).text_at("error")
        == "bad_dates"
    }
  })
}

test "an allotment that has staff can't be withdrawn, or replaced by one that's too small" {
  with_district((District { office, pat, .. }) => {
    fill_oak(pat, 4)
    expect office.put(oak, `{"students":{"lower":1}}`).text_at("error") == "allotment_in_use"
    expect office.delete(oak).text_at("error") == "allotment_in_use"
  })
}

test "when two principals race for one employee, only one gets them" {
  with_district((District { pat, eli, .. }) => {
    rivals = [(pat, "oak"), (eli, "elm")]
    statuses = simulate(only: [], () => tasks.map_index(2, i => {
      district.hire(rivals[i].0, "e1", [part(rivals[i].1, "teacher", "0.6")]).status()
    }))

    expect statuses.sorted() == [201, 409]
  })
}

test "every part's leave and dates are checked before any part gets a 409" {
  with_full_oak((District { office, .. }) => {
    no_room = part("oak", "teacher", "1")
    for (second, expected) in [
      (part("oak", "teacher", "1", until("2028-06-10")), "400 bad_dates"),
      (cover("none", "1"), "404 not_found"),
      (part("elm", "teacher", "1"), "409 over_allowance"),
    ] {
      expect refusal(district.hire(office, "s1", [no_room, second])) == expected
      expect office.get("/employees/s1/assignments").int_at("assignments.size") == 0
    }
  })
}

test "a school with no allotment refuses a cover at once, and an ordinary part in its turn" {
  with_full_oak((District { office, .. }) => {
    expect district.put_school(office, "ash", []).status() == 201
    (no_room, at_ash) = (part("oak", "teacher", "1"), part("ash", "teacher", "1"))
    expect refusal(district.hire(office, "s1", [no_room, at_ash])) == "409 over_allowance"
    expect district.hire(office, "nobody", [at_ash]).text_at("message")
      == "there's no such employee"

    cover_at_ash = part("ash", "teacher", "1", covers: "none")
    for refused in [
      district.hire(office, "s1", [at_ash, no_room]),
      district.hire(office, "nobody", [no_room, cover_at_ash]),
    ] {
      expect refused.text_at("message") == "the school has no allotment for that year"
    }
  })
}
