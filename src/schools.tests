import server/scenarios { anonymous, kill, start }
import ./district { add_account, log_in, put_school, with_server }

with scenarios

test "a school is added once, and outlasts a crash" {
  with_server(() => {
    admin = log_in("admin")
    expect put_school(admin, "oak", []).status() == 201

    kill()
    start([])
    expect put_school(admin, "oak", []).status() == 200
    expect admin.get("/schools").int_at("items.size") == 1
  })
}

test "a school needs a plain code, a name and someone from the office" {
  with_server(() => {
    admin = log_in("admin")
    expect put_school(admin, "Oak", []).status() == 404
    expect admin.put("/schools/oak", `{"name":" ","principals":[]}`).status() == 400
    expect put_school(admin, "oak", ["nobody"]).status() == 400
    expect put_school(anonymous(), "oak", []).status() == 401

    id = add_account(admin, "pat", "principal")
    expect put_school(log_in("pat"), "oak", [id]).status() == 403
  })
}

test "a principal lists only the schools that they lead now" {
  with_server(() => {
    admin = log_in("admin")
    id = add_account(admin, "pat", "principal")
    _ = put_school(admin, "elm", [])
    _ = put_school(admin, "oak", [id, id])
    pat = log_in("pat")
    listed = pat.get("/schools")
    expect listed.int_at("items.size") == 1 and listed.text_at("items.0.school") == "oak"
    expect listed.int_at("items.0.principals.size") == 1

    _ = put_school(admin, "oak", [])
    expect pat.get("/schools").int_at("items.size") == 0
  })
}

test "schools are listed a page at a time" {
  with_server(() => {
    admin = log_in("admin")
    for school in ["oak", "elm"] { _ = put_school(admin, school, []) }
    first = admin.get("/schools?limit=1")
    second = admin.get("/schools?limit=1&from={first.text_at("next")}")
    expect first.text_at("items.0.school") == "elm" and second.text_at("items.0.school") == "oak"
    expect second.json_at("next") == "null"
  })
}
