import tasks
import server/scenarios
import ./district { District, dates, fill_oak, first_assignment, hire, oak, part, with_district }

with scenarios

test "a vacant teaching post buys aide time at the year's ratio" {
  with_district((District { office, pat, eli }) => {
    fill_oak(pat, 4)
    expect hire(pat, "e5", [part("oak", "aide", "0.5")]).text_at("error") == "over_allowance"
    expect district.convert(pat, "to_aide", "aide", "1.01").text_at("error") == "over_allowance"
    expect district.convert(pat, "to_aide", "nurse", "1").text_at("error") == "unknown_role"
    expect district.convert(pat, "to_aide", "aide", "-1").status() == 400
    expect district.convert(eli, "to_aide", "aide", "1").status() == 404

    balance = district.convert(pat, "to_aide", "aide", "1")
    expect balance.json_at("teaching.0.allowed") == "4.00"
    expect balance.json_at("aides.aide.0.allowed") == "2.50"
    expect hire(pat, "e5", [part("oak", "aide", "1")]).status() == 201
    expect hire(pat, "e6", [part("oak", "teacher", "0.01")]).text_at("error") == "over_allowance"
    expect hire(pat, "e6", [part("oak", "tutor", "0.01")]).text_at("error") == "over_allowance"
    expect office.get("{oak}/balance").json_at("aides.aide.0.vacant") == "1.50"
  })
}

test "only what was converted, and pays no aide, can be converted back" {
  with_district((District { pat, .. }) => {
    expect district.convert(pat, "to_teaching", "aide", "0.01").text_at("error") == "not_returnable"
    _ = district.convert(pat, "to_aide", "aide", "1")
    expect district.convert(pat, "to_teaching", "tutor", "0.01").status() == 409

    _ = hire(pat, "e1", [part("oak", "aide", "0.51", dates("2028-02-01", "2028-02-29"))])
    refused = district.convert(pat, "to_teaching", "aide", "0.8")
    expect refused.text_at("message") == "only 0.79 can be converted back on 2028-02-01"
    expect district.convert(pat, "to_teaching", "aide", "0.79").json_at("teaching.0.allowed")
      == "4.79"
  })
}

test "converting in pieces, and back, ends where it began" {
  with_district((District { office, pat, .. }) => {
    at_first = pat.get("{oak}/balance").body
    for _ in 0..3 { _ = district.convert(pat, "to_aide", "tutor", "0.33") }
    expect pat.get("{oak}/balance").json_at("aides.tutor.0.allowed") == "1.31"
    expect office.delete(oak).text_at("error") == "allotment_in_use"

    _ = district.convert(pat, "to_teaching", "tutor", "0.98")
    expect district.convert(pat, "to_teaching", "tutor", "0.01").body == at_first
    expect office.delete(oak).status() == 204
  })
}

test "a midyear vacancy can be converted for the rest of the year" {
  with_district((District { pat, .. }) => {
    fill_oak(pat, 5)
    _ = pat.post("{first_assignment(pat, "e1")}/end", `{"last_day":"2028-01-14"}`)
    expect district.convert(pat, "to_aide", "aide", "1").status() == 409
    spring = dates("2028-01-15", "2028-06-09")
    expect district.convert(pat, "to_aide", "aide", "1", spring).status() == 200
    expect hire(pat, "e6", [part("oak", "aide", "1")]).status() == 409
    expect hire(pat, "e6", [part("oak", "aide", "1", spring)]).status() == 201
  })
}

test "when a hire and a conversion race for the last post, only one gets it" {
  with_district((District { office, pat, .. }) => {
    fill_oak(pat, 4)
    statuses = simulate(only: [], () => tasks.map_index(2, i => {
      if i == 0 {
        return hire(office, "e5", [part("oak", "teacher", "1")]).status()
      }

      district.convert(pat, "to_aide", "aide", "1").status()
    }))

    expect statuses == [201, 409] or statuses == [409, 200]
  })
}
