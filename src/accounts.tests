import json
import server/scenarios { anonymous }
import ./district { add_account, put_school, with_server }

with scenarios

test "an invitation works once" {
  with_server(() => {
    admin = district.log_in("admin")
    code = admin.post("/accounts", `{"name":"olga","rank":"office"}`).text_at("code")
    expect admin.get("/accounts").json_at("items.1.has_joined") == "false"

    form = (json.object().put("code", code).put("password", "olga password")).finish()
    expect anonymous().post("/join", form).status() == 204
    expect anonymous().post("/join", form.replace("olga", "thief")).status() == 403
    expect district.log_in("olga").get("/accounts").text_at("items.1.rank") == "office"
    expect admin.post("/accounts", `{"name":"olga","rank":"office"}`).status() == 409
  })
}

test "removing an account withdraws its invitation" {
  with_server(() => {
    admin = district.log_in("admin")
    invited = admin.post("/accounts", `{"name":"olga","rank":"office"}`)
    expect admin.delete("/accounts/{invited.text_at("id")}").status() == 204
    form = json.object().put("code", invited.text_at("code")).put("password", "olga password")
    expect anonymous().post("/join", form.finish()).status() == 403
  })
}

test "only the admin manages accounts, and can't be removed" {
  with_server(() => {
    admin = district.log_in("admin")
    _ = add_account(admin, "olga", "office")
    id = add_account(admin, "pat", "principal")
    client = district.log_in(each("olga", "pat"))
    expect client.post("/accounts", `{"name":"sam","rank":"principal"}`).status() == 403
    expect client.delete("/accounts/{id}").status() == 403

    expect admin.post("/accounts", `{"name":"sam","rank":"admin"}`).status() == 400
    expect admin.delete("/accounts/{admin.get("/accounts").text_at("items.0.id")}").status() == 403
  })
}

test "a removed principal is logged out, and leads no school" {
  with_server(() => {
    admin = district.log_in("admin")
    id = add_account(admin, "pat", "principal")
    _ = put_school(admin, "oak", [id])
    pat = district.log_in("pat")
    expect admin.delete("/accounts/{id}").status() == 204
    expect pat.get("/schools").status() == 401
    expect admin.get("/schools").int_at("items.0.principals.size") == 0
  })
}

test "changing a password takes the old one" {
  with_server(() => {
    admin = district.log_in("admin")
    form = `{"old_password":"admin password","password":"another password"}`
    expect admin.post("/password", form.replace("admin", "wrong")).status() == 403
    expect admin.post("/password", form).status() == 200
    expect anonymous().post("/login", "name=admin&password=another+password", :form).status() == 200
  })
}
