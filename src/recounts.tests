import server/scenarios { Reply }
import ./district {
  District, convert, dates, fill_oak, first_assignment, hire, oak, part, recount, recount_form,
  with_district,
}

with scenarios

fn outcome(report: Reply) -> List<Int> {
  ["earned_posts", "posts", "gain", "cut", "protected"].map(name => report.int_at(name))
}

test "a gain can be filled from the recount's date" {
  with_district((District { office, pat, .. }) => {
    fill_oak(pat, 5)
    expect outcome(recount(office, "2027-10-01", 81)) == [7, 7, 2, 0, 0]
    expect hire(pat, "e6", [part("oak", "teacher", "1", dates("2027-09-30", "2028-06-09"))])
        .status()
      == 409
    expect hire(pat, "e6", [part("oak", "teacher", "1", dates("2027-10-01", "2028-06-09"))])
        .status()
      == 201
  })
}

test "recounts never add up to more than the protected limit" {
  with_district((District { office, .. }) => {
    for first_day in ["2027-10-01", "2027-10-01", "2027-11-01"] {
      expect outcome(recount(office, first_day, 0)) == [3, 4, 0, 1, 1]
    }

    // A gain is protected too.
    expect outcome(recount(office, "2027-12-01", 120)) == [8, 8, 3, 0, 0]
    expect outcome(recount(office, "2028-01-01", 55)) == [5, 7, 2, 0, 2]

    // Nor can the office start again.
    expect office.put(oak, `{"students":{"lower":1}}`).text_at("error") == "allotment_in_use"
    expect office.delete(oak).text_at("error") == "allotment_in_use"
  })
}

test "a cut removes nobody, and stops hiring until the school is back within its allowance" {
  with_district((District { office, pat, .. }) => {
    fill_oak(pat, 4)
    _ = convert(pat, "to_aide", "aide", "1")
    _ = recount(office, "2027-10-01", 40)
    over = pat.get("{oak}/balance")
    expect over.text_at("teaching.1.first_day") == "2027-10-01"
    expect over.json_at("teaching.0.over") == "0.00" and over.json_at("teaching.1.over") == "1.00"
    expect hire(pat, "e5", [part("oak", "aide", "1")]).text_at("message")
      == "the school is already 1.00 over its allowance on 2027-10-01"

    // Each of these helps, though the school is still over after it.
    expect convert(pat, "to_teaching", "aide", "0.5").status() == 200
    path = "{first_assignment(pat, "e1")}/end"
    expect pat.post(path, `{"last_day":"2027-12-17"}`).status() == 200

    expect hire(pat, "e5", [part("oak", "aide", "1", dates("2027-12-17", "2028-06-09"))]).status()
      == 409
    expect hire(pat, "e5", [part("oak", "aide", "1", dates("2027-12-18", "2028-06-09"))]).status()
      == 201
  })
}

test "a preview saves nothing" {
  with_district((District { office, .. }) => {
    seen = office.post("{oak}/recounts/preview", recount_form("2027-10-01", 550))
    expect seen.int_at("gain") == 25 and office.get(oak).int_at("counts.size") == 1
    expect recount(office, "2027-10-01", 550).body == seen.body
  })
}

test "a recount is the office's, has every band, and is in the year and in order" {
  with_district((District { office, pat, .. }) => {
    expect recount(pat, "2027-10-01", 999).status() == 403
    expect recount(office, "2027-08-15", 55).text_at("error") == "bad_dates"
    expect recount(office, "2028-06-10", 55).text_at("error") == "bad_dates"
    partial = recount_form("2027-10-01", 55).replace(`,"upper":50`, "")
    expect office.post("{oak}/recounts", partial).text_at("error") == "missing_band"

    _ = recount(office, "2027-10-01", 55)
    expect recount(office, "2027-09-30", 55).text_at("error") == "out_of_order"
    for _ in 2..100 { expect recount(office, "2027-10-01", 55).status() == 201 }
    expect recount(office, "2027-10-01", 55).text_at("error") == "too_many"
  })
}

test "the report says how many more students would earn another post" {
  with_district((District { office, pat, eli }) => {
    report = pat.get("{oak}/head-count")
    expect report.json_at("is_recounted") == "false"
      and report.int_at("students_for_next_post") == 1
    expect report.json_at("bands.0")
      == `{"band":"lower","students":55,"classes":3,"students_for_next_post":6}`

    // Oak keeps 4 posts for its 3 classes, so it needs two more classes.
    _ = recount(office, "2027-10-01", 18)
    protected = pat.get("{oak}/head-count")
    expect outcome(protected) == [3, 4, 0, 1, 1]
    expect protected.int_at("bands.0.students_for_next_post") == 23
    expect protected.int_at("bands.1.students_for_next_post") == 26
    expect protected.int_at("students_for_next_post") == 4

    // Elm's 12 students have the minimum of 3 posts, and the 61st would earn a fourth.
    own = eli.get("/years/2027/head-counts")
    expect own.int_at("items.size") == 1 and own.int_at("items.0.students_for_next_post") == 49
    expect eli.get("{oak}/head-count").status() == 404
    expect office.get("/years/2027/head-counts").int_at("items.size") == 2
  })
}

test "a recount after the year's end is told that it's outside the year" {
  with_district((District { office, .. }) => {
    expect recount(office, "2028-10-01", 55).text_at("message")
      == "the dates have to be within the school year"
  })
}
