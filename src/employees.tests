import server/scenarios
import ./district { District, with_district }

with scenarios

test "the office adds and renames employees, and principals look them up" {
  with_district((District { office, pat, .. }) => {
    expect pat.put("/employees/a1", `{"name":"Fay Ng"}`).status() == 403
    expect office.put("/employees/a1", `{"name":"Fay Ng"}`).status() == 201
    expect office.put("/employees/a1", `{"name":"Fay Park"}`).status() == 200
    expect pat.get("/employees").json_at("items.0") == `{"employee":"a1","name":"Fay Park"}`
  })
}
