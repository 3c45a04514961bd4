import json
import tasks
import server/scenarios { Reply, TestClient, anonymous, kill, start }
import ./district {
  District, add_account, invite_as, join_as, put_school, refusal, send_login, with_district,
  with_server,
}

with scenarios

test "an invitation works once" {
  with_server(() => {
    admin = district.log_in("admin")
    code = invite_as(admin, "olga", "office").code
    expect admin.get("/accounts").json_at("items.1.has_joined") == "false"

    expect join_as("olga", code).status() == 204
    expect join_as("thief", code).status() == 403
    expect district.log_in("olga").get("/accounts").text_at("items.1.rank") == "office"
    expect admin.post("/accounts", `{"name":"olga","rank":"office"}`).status() == 409
  })
}

test "removing an account withdraws its invitation" {
  with_server(() => {
    admin = district.log_in("admin")
    invited = invite_as(admin, "olga", "office")
    expect admin.delete("/accounts/{invited.id}").status() == 204
    expect join_as("olga", invited.code).status() == 403
  })
}

test "only an admin manages accounts, and can't invite an admin or remove their own account" {
  with_server(() => {
    admin = district.log_in("admin")
    _ = add_account(admin, "olga", "office")
    id = add_account(admin, "pat", "principal")
    client = district.log_in(each("olga", "pat"))
    expect client.post("/accounts", `{"name":"sam","rank":"principal"}`).status() == 403
    expect client.delete("/accounts/{id}").status() == 403

    expect admin.post("/accounts", `{"name":"sam","rank":"admin"}`).status() == 400
    expect admin.delete("/accounts/{admin.get("/accounts").text_at("items.0.id")}").status() == 403
  })
}

// Restarts the server with that name in its settings, and returns the admin and their account's id.
fn name_admin(name: Str) -> (TestClient, Text) {
  start(["ADMIN_NAME={name}", "ADMIN_PASSWORD={name} password"])
  login = send_login(name)
  (scenarios.as_user(name).with_login(login), login.text_at("id"))
}

test "the admin whom the settings name removes one who has left" {
  with_server(() => {
    (admin, admin_id) = name_admin("admin")
    _ = put_school(admin, "oak", [admin_id])
    (second, second_id) = name_admin("second")
    expect admin.delete("/accounts/{second_id}").status() == 403
    expect second.delete("/accounts/{second_id}").status() == 403
    expect second.delete("/accounts/{admin_id}").status() == 204
    expect admin.get("/accounts").status() == 401
    expect send_login("admin").status() == 401
    expect second.get("/schools").int_at("items.0.principals.size") == 0
    expect second.delete("/accounts/{admin_id}").status() == 404

    // The old settings don't bring them back.
    start(["ADMIN_NAME=admin", "ADMIN_PASSWORD=admin password"])
    expect send_login("admin").status() == 401
  })
}

test "removing an admin voids every unused code, and keeps those accounts" {
  with_district((District { pat, eli, .. }) => {
    (admin, admin_id) = name_admin("admin")
    kim = invite_as(admin, "kim", "office")
    (second, _) = name_admin("second")
    lee = invite_as(second, "lee", "principal")
    _ = put_school(second, "oak", [lee.id])
    expect second.delete("/accounts/{admin_id}").status() == 204
    if each(false, true) {
      kill()
      start([])
    }

    for (name, invited, rank) in [("kim", kim, "office"), ("lee", lee, "principal")] {
      expect refusal(join_as(name, invited.code)) == "403 bad_code"
      expect send_login(name).status() == 401
      expect second.get("/accounts").body
        .contains("\"{invited.id}\",\"name\":\"{name}\",\"rank\":\"{rank}\",\"has_joined\":false")
    }

    for client in [pat, eli] { expect client.get("/schools").status() == 200 }
    expect join_as("lee", invite_as(second, "lee", "principal").code).status() == 204
    expect district.log_in("lee").get("{district.oak}/balance").status() == 200
  })
}

test "a refused removal, or removing a principal, voids no other code" {
  with_server(() => {
    (admin, _) = name_admin("admin")
    eli_id = add_account(admin, "eli", "principal")
    kim = invite_as(admin, "kim", "office")
    (second, second_id) = name_admin("second")
    expect admin.delete("/accounts/{second_id}").status() == 403
    expect second.delete("/accounts/{eli_id}").status() == 204
    expect join_as("kim", kim.code).status() == 204
  })
}

type Person = kim | lee | max

// A number picks one of the admins, or of the codes, that there are by then.
type AccountStep =
  | add_admin
  | invite(by: u8, person: Person, is_office: Bool)
  | join(code: u8)
  | remove_person(Person)
  | remove_admin(is_by_named: Bool, whom: u8)

// `works` is whether the code should still open that person's account.
data Handed { person: Person, code: Text, works: Bool }

test "a code works until it's used or replaced, or its account or an admin is removed" (
  steps: [AccountStep; 60],
) {
  set_time_limit(2m)
  with_server(() => {
    // The last admin is the one whom the settings name.
    var admins = ["admin", "second", "third"].map(name => name_admin(name))
    var ids = Map<Person, Text>(), joined = Set<Person>(), handed = List<Handed>()
    for at, step in steps {
      match step {
        :add_admin => admins.push(name_admin("admin{at}"))
        :invite(by, person, is_office) => if not joined.has(person) {
          rank = if is_office { "office" } else { "principal" }
          invited = invite_as(admins[Int(by) % admins.size].0, person.name, rank)
          for edit earlier in handed {
            if earlier.person == person { earlier.works = false }
          }

          ids[person] = invited.id
          handed.push(Handed { person, code: invited.code, works: true })
        }
        :join(n) => if not handed.is_empty() {
          edit tried = handed[Int(n) % handed.size]
          expect join_as(tried.person.name, tried.code).status()
            == if tried.works { 204 } else { 403 }
          if tried.works { joined.add(tried.person) }
          tried.works = false
        }
        :remove_person(person) => if ids.swap_remove(person) is some(id) {
          expect admins[0].0.delete("/accounts/{id}").status() == 204
          _ = joined.swap_remove(person)
          for edit earlier in handed {
            if earlier.person == person { earlier.works = false }
          }
        }
        :remove_admin(is_by_named, whom) => {
          (leaver, named) = (Int(whom) % admins.size, admins.size - 1)
          caller = if is_by_named { named } else { 0 }
          is_allowed = caller == named and leaver != named
          expect admins[caller].0.delete("/accounts/{admins[leaver].1}").status()
            == if is_allowed { 204 } else { 403 }
          if is_allowed {
            _ = admins.remove(leaver)
            for edit earlier in handed {
              expect join_as(earlier.person.name, earlier.code).status() == 403
              earlier.works = false
            }
          }
        }
      }
    }

    for last in handed {
      expect join_as(last.person.name, last.code).status() == if last.works { 204 } else { 403 }
    }
  })
}

test "a code that an admin makes as they're being removed doesn't work" {
  with_server(() => {
    ((admin, admin_id), (second, _)) = (name_admin("admin"), name_admin("second"))
    replies = simulate(only: [], () => tasks.map_index(2, i => if i == 0 {
      admin.post("/accounts", `{"name":"kim","rank":"office"}`)
    } else {
      second.delete("/accounts/{admin_id}")
    }))

    expect replies[0].status() is 201 | 401 and replies[1].status() == 204
    if replies[0].status() == 201 {
      expect refusal(join_as("kim", replies[0].text_at("code"))) == "403 bad_code"
    }
  })
}

test "a code that's being used as an admin is removed doesn't join afterwards" {
  with_server(() => {
    (admin, admin_id) = name_admin("admin")
    kim = invite_as(admin, "kim", "office")
    (second, _) = name_admin("second")
    has_joined = simulate(only: [], () => tasks.map_index(2, i => {
      if i == 0 { return join_as("kim", kim.code).status() == 204 }
      expect second.delete("/accounts/{admin_id}").status() == 204
      not second.get("/accounts").body.contains(`"has_joined":false`)
    }))

    expect has_joined[0] == has_joined[1]
  })
}

test "a void code gets 403 with any password, and doesn't use up the next code's tries" {
  with_server(() => {
    (admin, admin_id) = name_admin("admin")
    void = invite_as(admin, "kim", "office")
    (second, _) = name_admin("second")
    expect second.delete("/accounts/{admin_id}").status() == 204
    weak = json.object().put("code", void.code).put("password", "x").finish()
    expect refusal(anonymous().post("/join", weak)) == "403 bad_code"
    for _ in 0..70 { expect refusal(join_as("kim", void.code)) == "403 bad_code" }
    expect join_as("kim", invite_as(second, "kim", "office").code).status() == 204
  })
}

test "a void code doesn't work even as its account is invited again" {
  with_server(() => {
    (admin, admin_id) = name_admin("admin")
    void = invite_as(admin, "kim", "office")
    (second, _) = name_admin("second")
    expect second.delete("/accounts/{admin_id}").status() == 204
    replies = simulate(only: [], () => tasks.map_index(2, i => if i == 0 {
      join_as("kim", void.code)
    } else {
      second.post("/accounts", `{"name":"kim","rank":"office"}`)
    }))

    expect refusal(replies[0]) == "403 bad_code"
    expect refusal(join_as("kim", void.code)) == "403 bad_code"
    expect join_as("kim", replies[1].text_at("code")).status() == 204
  })
}

test "the right to remove an admin follows the running server's settings" {
  with_server(() => {
    (admin, admin_id) = name_admin("admin")
    (second, second_id) = name_admin("second")
    (third, third_id) = name_admin("third")
    expect second.delete("/accounts/{admin_id}").status() == 403

    _ = add_account(third, "olga", "office")
    olga = district.log_in("olga")
    for name in ["", "olga"] {
      start(["ADMIN_NAME={name}"])
      for client in [admin, second, third, olga] {
        expect client.delete("/accounts/{second_id}").status() == 403
      }
    }

    // Names that differ only in case are one account's.
    start(["ADMIN_NAME=Admin"])
    expect third.delete("/accounts/{second_id}").status() == 403
    expect admin.delete("/accounts/{third_id}").status() == 204
  })
}

test "when two admins remove each other at once, the named one stays" {
  with_server(() => {
    admins = [name_admin("admin"), name_admin("second")]
    statuses = simulate(only: [], () => tasks.map_index(2, i => {
      admins[i].0.delete("/accounts/{admins[1 - i].1}").status()
    }))

    expect statuses[0] is 401 | 403 and statuses[1] == 204
    expect admins[1].0.get("/accounts").int_at("items.size") == 1
  })
}

test "a removed principal is logged out, and leads no school" {
  with_server(() => {
    admin = district.log_in("admin")
    id = add_account(admin, "pat", "principal")
    _ = put_school(admin, "oak", [id])
    pat = district.log_in("pat")
    expect admin.delete("/accounts/{id}").status() == 204
    expect pat.get("/schools").status() == 401
    expect admin.get("/schools").int_at("items.0.principals.size") == 0
  })
}

test "changing a password takes the old one" {
  with_server(() => {
    admin = district.log_in("admin")
    form = `{"old_password":"admin password","password":"another password"}`
    expect admin.post("/password", form.replace("admin", "wrong")).status() == 403
    expect admin.post("/password", form).status() == 200
    expect anonymous().post("/login", "name=admin&password=another+password", :form).status() == 200
  })
}

test "inviting a name again replaces its code and rank, and keeps its schools" {
  with_district((District { office, .. }) => {
    admin = district.log_in("admin")
    first = invite_as(admin, "kim", "office")
    expect put_school(office, "oak", [first.id]).status() == 200
    second = invite_as(admin, "kim", "principal")
    expect second.id == first.id
    expect refusal(join_as("kim", first.code)) == "403 bad_code"
    expect join_as("kim", second.code).status() == 204

    kim = district.log_in("kim")
    expect kim.get("{district.oak}/balance").status() == 200
    expect kim.get("{district.elm}/balance").status() == 404
    expect kim.get("/accounts").status() == 403
  })
}

test "logging out ends only that session" {
  with_server(() => {
    _ = add_account(district.log_in("admin"), "kim", "office")
    (first, second) = (district.log_in("kim"), district.log_in("kim"))
    expect first.post("/logout", "").status() == 204
    expect first.get("/schools").status() == 401 and second.get("/schools").status() == 200
  })
}
