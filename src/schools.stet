// The routes for the district's schools.
import json { Json }
import server/http { Request, Response, Staff }
import server/verbs { Verbs }
import ./names { Code, Name }
import ./state { database, School }

pub fn add_routes(edit router: http.Router<Text>) { router.write("PUT /schools/:school", save) }

data SchoolForm is Json { name: Name }
data SchoolReply is Json { school: Code, name: Name }

fn save(caller: Staff<Text>, request: Request, school: Code, form: SchoolForm) -> Response {
  database.write(request, caller, (state, _) => {
    is_new = not state.schools.has(school)
    state.schools.put(school, School { name: form.name })
    http.json_of(if is_new { 201 } else { 200 }, SchoolReply { school, name: form.name })
  })
}
