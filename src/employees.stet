// The routes for the district's employees. Only the office adds one, so that a principal can't get
// around the limit of full time by entering someone twice.
import json { Json }
import server/http { Request, Response, SignedIn, Staff }
import server/verbs { Verbs }
import ./names { Code, Name }
import ./replies { Page, Wanted }
import ./schedule { Schedule }
import ./state { database, Employee }

pub fn add_routes(edit router: http.Router<Text>) {
  router.read("GET /employees", list)
  router.write("PUT /employees/:employee", save)
}

data EmployeeReply is Json { employee: Code, name: Name }

fn list(_: SignedIn<Text>, request: Request, wanted: Wanted) -> Page<EmployeeReply> {
  database.read(request, state => {
    page = state.employees.all().page(wanted.from, wanted.limit, (employee, row) => {
      EmployeeReply { employee, name: row.name }
    })

    Page { items: page.items, next: page.next }
  })
}

data EmployeeForm is Json { name: Name }

fn save(caller: Staff<Text>, request: Request, employee: Code, form: EmployeeForm) -> Response {
  database.write(request, caller, (state, _) => {
    is_known = state.employees.update(employee, row => { row.name = form.name })
    if not is_known {
      state.employees.insert(employee, Employee { name: form.name, schedule: Schedule() })
    }

    replies.saved(not is_known, EmployeeReply { employee, name: form.name })
  })
}
