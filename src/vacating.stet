// The routes with which principals end or cancel an assignment.
import server/http { Request, Response, SignedIn }
import server/verbs { Verbs }
import ./access
import ./assignment_replies { reply_for }
import ./ending { Ending }
import ./names { Code }
import ./revision { LastDayForm, Revision }
import ./state { database, revising_narrows }

pub fn add_routes(edit router: http.Router<Text>) {
  router.write("POST /employees/:employee/assignments/:id/end", end)
  router.write("DELETE /employees/:employee/assignments/:id", cancel)
}

// The post is vacant from the day after `last_day`.
fn end(
  caller: SignedIn<Text>,
  request: Request,
  employee: Code,
  id: Str,
  form: LastDayForm,
) -> Response {
  database.write(request, caller, (state, tx) => {
    var Revision { row, at } = Revision.find(state, access.writer_for(tx), employee, id)
    last = form.day_in(row.schedule.assignments[at].period, of: "the assignment's")
    ending = Ending.of_all_leaves(row.schedule.assignments[at], last)
    spec was = row
    row.schedule.end(at, last)
    proof revising_narrows(was, row, at)
    state.save_ending(employee, row, ending)
    http.json_of(200, reply_for(employee, row.schedule.assignments[at]))
  })
}

fn cancel(caller: SignedIn<Text>, request: Request, employee: Code, id: Str) -> Response {
  database.write(request, caller, (state, tx) => {
    var Revision { row, at } = Revision.find(state, access.writer_for(tx), employee, id)
    ending = Ending.of_all_leaves(row.schedule.assignments[at], none)
    row.schedule.cancel(at)
    state.save_ending(employee, row, ending)
    http.empty(204)
  })
}
