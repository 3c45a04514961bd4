import server/scenarios { anonymous, kill, start }
import ./district { log_in, with_server }

with scenarios

test "a school is added once, and outlasts a crash" {
  with_server(() => {
    admin = log_in("admin")
    expect admin.put("/schools/oak", `{"name":"Oak Elementary"}`).status() == 201

    kill()
    start([])
    expect admin.put("/schools/oak", `{"name":"Oak School"}`).status() == 200
  })
}

test "a school needs a plain code, a name and someone from the office" {
  with_server(() => {
    admin = log_in("admin")
    expect admin.put("/schools/Oak", `{"name":"Oak"}`).status() == 404
    expect admin.put("/schools/oak", `{"name":" "}`).status() == 400
    expect anonymous().put("/schools/oak", `{"name":"Oak"}`).status() == 401
  })
}
