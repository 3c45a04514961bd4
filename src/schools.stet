// The routes for the district's schools, and who leads each.
import error
import json { Json }
import server/http { Request, Response, SignedIn, Staff }
import server/verbs { Verbs }
import ./access
import ./names { Code, Name }
import ./replies { Page, Wanted }
import ./state { database, School }

pub fn add_routes(edit router: http.Router<Text>) {
  router.read("GET /schools", list)
  router.write("PUT /schools/:school", save)
}

data SchoolReply is Json { school: Code, name: Name, principals: List<Text> }

fn list(caller: SignedIn<Text>, request: Request, wanted: Wanted) -> Page<SchoolReply> {
  database.read(request, state => {
    viewer = access.viewer_for(caller)
    page = state.schools.all().page(wanted.from, wanted.limit, (school, row) => {
      if viewer.manages(row) {
        SchoolReply { school, name: row.name, principals: row.principals }
      } else {
        none
      }
    })

    Page { items: page.items, next: page.next }
  })
}

type AccountIds = List<Text> where it.size <= 100, "can have at most 100 accounts"
data SchoolForm is Json { name: Name, principals: AccountIds }

fn save(caller: Staff<Text>, request: Request, school: Code, form: SchoolForm) -> Response {
  principals = Set.of(form.principals).keys()
  database.write(request, caller, (state, tx) => {
    if principals.any(id => tx.members.get(id) is none) {
      fail error.with_field(error.bad_request("must be the ids of accounts"), "principals")
    }

    former = state.schools.get(school)
    if former is some(row) {
      for id in row.principals {
        if not principals.has(id) { tx.withhold_stored_responses(id) }
      }
    }

    state.schools.put(school, School { name: form.name, principals })
    replies.saved(former is none, SchoolReply { school, name: form.name, principals })
  })
}
