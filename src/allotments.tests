import server/scenarios
import ./district { District, elm, oak, policy_form, refusal, with_district, with_full_oak }

with scenarios

test "a principal sees the posts that their own school's enrollment earns" {
  with_district((District { pat, eli, .. }) => {
    expect pat.get(oak).json_at("counts")
      == `[{"first_day":"2027-08-16","students":{"lower":55,"upper":50},"posts":5}]`
    expect eli.get(elm).int_at("counts.0.posts") == 3
    expect eli.get(oak).status() == 404
  })
}

test "only the office corrects a projection" {
  with_district((District { office, pat, .. }) => {
    form = `{"students":{"lower":61,"upper":50}}`
    expect pat.put(oak, form).status() == 403 and pat.delete(oak).status() == 403
    expect office.put(oak, form).status() == 200
    expect pat.get(oak).int_at("counts.0.posts") == 6
  })
}

test "a projection needs a year, a school and that year's grade bands" {
  with_district((District { office, .. }) => {
    form = `{"students":{"lower":61}}`
    expect office.put("/years/2026/schools/oak", form).status() == 404
    expect office.put("/years/2027/schools/ash", form).status() == 404
    expect office.put(oak, form.replace("lower", "middle")).text_at("error") == "unknown_band"
    expect office.put(oak, form.replace("61", "-1")).status() == 400
    expect office.put(oak, `{"students":{}}`).status() == 400
  })
}

test "a policy can't change until its allotments are withdrawn" {
  with_district((District { office, .. }) => {
    changed = policy_form.replace("2.5", "3")
    expect office.put("/years/2027", policy_form).status() == 200
    expect office.put("/years/2027", changed).text_at("error") == "year_in_use"

    expect office.delete(oak).status() == 204 and office.delete(elm).status() == 204
    expect office.get(oak).status() == 404
    expect office.put("/years/2027", changed).status() == 200
  })
}

test "a policy that's in use can be sent again with its bands or roles in another order" {
  with_district((District { office, .. }) => {
    (first, second) = each((`"lower":20`, `"upper":25`), (`"aide":2.5`, `"tutor":1.33`))
    saved = office.get("/years").json_at("items.0")
    reply = office.put("/years/2027", policy_form.replace("{first},{second}", "{second},{first}"))
    expect reply.status() == 200 and reply.body == saved
    expect office.get("/years").json_at("items.0") == saved
  })
}

test "a new projection may drop a band, and a recount refuses it before its bands are checked" {
  with_full_oak((District { office, .. }) => {
    expect office.put(elm, `{"students":{"lower":110}}`).status() == 200
    report = office.get("{elm}/head-count")
    expect ["posts", "bands.size", "students_for_next_post"].map(name => report.int_at(name))
      == [6, 1, 11]

    unknown = `{"students":{"middle":50}}`
    expect refusal(office.put(elm, unknown)) == "400 unknown_band"
    counted = office.post("{elm}/recounts", `{"first_day":"2027-10-01","students":{"lower":110}}`)
    expect counted.status() == 201
    expect refusal(office.put(elm, unknown)) == "409 allotment_in_use"
  })
}
