// The routes that list an employee's or a school's assignments.
import server/http { Request, SignedIn }
import server/verbs { Verbs }
import ./access { Viewer }
import ./assignment_replies { AssignmentsReply, reply_for }
import ./names { Code }
import ./state { database, State }

pub fn add_routes(edit router: http.Router<Text>) {
  router.read("GET /employees/:employee/assignments", list_for_employee)
  router.read("GET /years/:year/schools/:school/assignments", list_for_school)
}

fn list_for_employee(caller: SignedIn<Text>, request: Request, employee: Code) -> AssignmentsReply {
  database.read(request, state => view_employee(state, access.viewer_for(caller), employee))
}

pub fn view_employee(state: State, viewer: Viewer, employee: Code) -> AssignmentsReply {
  all = state.employee(employee).schedule.assignments
  visible = all.filter(held => viewer.manages_code(state, held.school))
  AssignmentsReply { assignments: visible.map(held => reply_for(employee, held)) }
}

fn list_for_school(
  caller: SignedIn<Text>,
  request: Request,
  year: Code,
  school: Code,
) -> AssignmentsReply {
  database.read(request, state => view_school(state, access.viewer_for(caller), year, school))
}

pub fn view_school(state: State, viewer: Viewer, year: Code, school: Code) -> AssignmentsReply {
  viewer.check_school(state, school)
  _ = state.allotment(year, school)
  roster = state.roster(year, school)
  AssignmentsReply { assignments: roster.map(((employee, held)) => reply_for(employee, held)) }
}
