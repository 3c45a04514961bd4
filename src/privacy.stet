// Proves that what a principal reads doesn't depend on another school's allotment or staff. Nothing
// calls this code. The lists that come in pages, and the writes, are left to privacy.tests.
import error
import ./access { Viewer }
import ./allotment { Allotment }
import ./allotments { AllotmentReply }
import ./assignment_lists
import ./assignment_replies { AssignmentsReply }
import ./balances { BalanceReply }
import ./names { Code }
import ./recounts { Report }
import ./schedule { Schedule }
import ./state { Employee, State, scan }

// Each GET about one school or one employee. Add a case for each new one.
pub type Get =
  | allotment(year: Code, school: Code)
  | balance(year: Code, school: Code)
  | head_count(year: Code, school: Code)
  | roster(year: Code, school: Code)
  | assignments(employee: Code)

type Outcome =
  | allotment(AllotmentReply)
  | balance(BalanceReply)
  | head_count(Report)
  | assignments(AssignmentsReply)
  | refused(error.Error)

fn reply_to(state: State, viewer: Viewer, get: Get) -> Outcome {
  match get {
    :allotment(year, school) => :allotment(allotments.view(state, viewer, year, school))
    :balance(year, school) => :balance(balances.view(state, viewer, year, school))
    :head_count(year, school) => :head_count(recounts.view(state, viewer, year, school))
    :roster(year, school) => :assignments(assignment_lists.view_school(state, viewer, year, school))
    :assignments(employee) => :assignments(assignment_lists.view_employee(state, viewer, employee))
  }
}

fn outcome_of(state: State, viewer: Viewer, get: Get) -> Outcome {
  reply_to(state, viewer, get) catch refusal { :refused(refusal) }
}

// Giving, changing or withdrawing another school's allotment changes no reply and no refusal.
pub fn hides_other_allotments(
  edit state: State,
  viewer: Viewer,
  get: Get,
  year: Code,
  school: Code,
  other: Allotment?,
) -> ProofOnly<Bool> fails nothing {
  claim result

  if viewer.manages_code(state, school) { return proof_only(true) }

  before = outcome_of(state, viewer, get)
  if other is some(row) {
    state.allotments.put((year, school), row)
  } else {
    state.allotments.remove((year, school))
  }

  after = outcome_of(state, viewer, get)
  proof_only(identical(before, after))
}

// Nor does any change to an employee's assignments at other schools.
pub fn hides_other_assignments(
  edit state: State,
  viewer: Viewer,
  get: Get,
  employee: Code,
  other: Schedule,
) -> ProofOnly<Bool> fails nothing {
  claim result

  var row = state.employees.get(employee) else return proof_only(true)
  own = row.schedule.assignments.filter(held => viewer.manages_code(state, held.school))
  if own != other.assignments.filter(held => viewer.manages_code(state, held.school)) {
    return proof_only(true)
  }

  before = outcome_of(state, viewer, get)
  spec was = state
  spec earlier = row
  row.schedule = other
  state.employees.put(employee, row)
  prove every year: Code, school: Code {
    if viewer.manages_code(was, school) {
      scan(was.employees.entries(), year, school) == scan(state.employees.entries(), year, school)
    }
  } by {
    sees_whole_school(was, viewer, earlier, year, school)
    sees_whole_school(was, viewer, Employee { ..earlier, schedule: other }, year, school)
    other_assignments_change_no_roster(was, state, employee, year, school)
  }

  // Without this step, the claim takes a long search.
  prove other.assignments.filter(held => viewer.manages_code(state, held.school)) == own

  after = outcome_of(state, viewer, get)
  proof_only(identical(before, after))
}

proof fn sees_whole_school(
  state: State,
  viewer: Viewer,
  employee: Employee,
  year: Code,
  school: Code,
) {
  require viewer.manages_code(state, school)
  claim employee.held_at(year, school)
    == employee.schedule.assignments
      .filter(held => viewer.manages_code(state, held.school))
      .filter(held => held.year == year and held.school == school)

  filters_narrow(
    employee.schedule.assignments,
    held => viewer.manages_code(state, held.school),
    held => held.year == year and held.school == school,
  )
}

proof fn filters_narrow<T: Exact>(items: [T], wide: fn(T) -> Bool, narrow: fn(T) -> Bool) {
  require every item in items {
    if narrow(item) { wide(item) }
  }

  claim identical(items.filter(wide).filter(narrow), items.filter(narrow))

  if items.size > 0 { filters_narrow(items[..items.size - 1], wide, narrow) }
}

proof fn other_assignments_change_no_roster(
  was: State,
  now: State,
  code: Code,
  year: Code,
  school: Code,
) {
  require now.employees.differs_only_at(was.employees, code)
  require was.employees.row(code) is some(earlier)
    and now.employees.row(code) is some(later)
    and earlier.held_at(year, school) == later.held_at(year, school)
  claim scan(was.employees.entries(), year, school) == scan(now.employees.entries(), year, school)
}
