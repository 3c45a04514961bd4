import server/scenarios { TestClient }
import ./district {
  District, elm, fill_oak, first_assignment, hire, oak, part, refusal, with_district, with_full_oak,
}

with scenarios

const title_one = "/years/2027/funds/title-1"

fn grant_to_oak(office: TestClient) {
  expect office.put(title_one, `{"eligible_roles":["reading-coach","teacher"]}`).status() == 201
  expect office.put("{oak}/grants/title-1", `{"fte":1.5}`).status() == 200
}

test "a restricted position pays only for an eligible role" {
  with_district((District { office, pat, .. }) => {
    grant_to_oak(office)
    for wrong in [
      part("oak", "nurse", "1", fund: "title-1"),
      part("oak", "reading-coach", "1"),
      part("oak", "reading-coach", "1", fund: "title-2"),
    ] {
      expect hire(pat, "e1", [wrong]).text_at("error") == "ineligible_role"
    }

    hired = hire(pat, "e1", [part("oak", "reading-coach", "1", fund: "title-1")])
    expect hired.text_at("assignments.0.fund") == "title-1"
    expect pat.get("/years/2027/funds").text_at("items.0.eligible_roles.0") == "reading-coach"
  })
}

test "a grant is one school's, and is counted apart from its teaching posts" {
  with_district((District { office, pat, eli }) => {
    grant_to_oak(office)
    fill_oak(pat, 5)
    expect hire(pat, "e6", [part("oak", "teacher", "1")]).text_at("error") == "over_allowance"
    expect hire(pat, "e6", [part("oak", "teacher", "1", fund: "title-1")]).status() == 201
    expect pat.get("{oak}/balance").json_at("funds.title-1.0.vacant") == "0.50"

    for (client, school) in [(pat, "oak"), (eli, "elm")] {
      refused = hire(client, "e7", [part(school, "teacher", "0.51", fund: "title-1")])
      expect refused.text_at("error") == "over_allowance"
    }
  })
}

test "a role or a grant that's in use can't be taken away" {
  with_district((District { office, pat, .. }) => {
    grant_to_oak(office)
    _ = hire(pat, "e1", [part("oak", "reading-coach", "1", fund: "title-1")])
    expect office.put(title_one, `{"eligible_roles":["teacher"]}`).text_at("error") == "role_in_use"
    expect office.put(title_one, `{"eligible_roles":["reading-coach"]}`).status() == 200
    expect office.put("{oak}/grants/title-1", `{"fte":0.99}`).text_at("error") == "grant_in_use"
    expect office.put("{oak}/grants/title-1", `{"fte":1}`).status() == 200

    _ = pat.delete(first_assignment(pat, "e1"))
    expect office.put("{oak}/grants/title-1", `{"fte":0}`).status() == 200
    expect pat.get(oak).json_at("grants") == `{}`
  })
}

test "only the office makes grants, and they outlast a new projection" {
  with_district((District { office, pat, .. }) => {
    expect office.put("{oak}/grants/title-1", `{"fte":1}`).status() == 404
    grant_to_oak(office)
    expect pat.put("{oak}/grants/title-1", `{"fte":9}`).status() == 403
    expect pat.put(title_one, `{"eligible_roles":["nurse"]}`).status() == 403
    expect office.put(oak, `{"students":{"lower":9}}`).json_at("grants") == `{"title-1":1.50}`
  })
}

test "a school has at most 100 grants, which are withdrawn with its allotment" {
  with_full_oak((District { office, .. }) => {
    for n in 1..=101 {
      expect office.put("/years/2027/funds/f{n}", `{"eligible_roles":["coach"]}`).status() == 201
    }

    for n in 1..=100 {
      expect office.put("{elm}/grants/f{n}", `{"fte":1}`).status() == 200
    }

    expect refusal(office.put("{elm}/grants/f101", `{"fte":1}`)) == "409 too_many"
    expect office.put("{elm}/grants/f2", `{"fte":2}`).status() == 200
    expect office.put("{elm}/grants/f1", `{"fte":0}`).status() == 200
    expect office.put("{elm}/grants/f101", `{"fte":1}`).status() == 200

    expect office.delete(elm).status() == 204
    again = office.put(elm, `{"students":{"lower":110,"upper":95}}`)
    expect again.status() == 201 and again.json_at("grants") == `{}`
  })
}
