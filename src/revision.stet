// What the routes that change an existing assignment, or its leaves, have in common.
import error
import json { Json }
import time { Date }
import ./access { Viewer }
import ./assignment { Assignment }
import ./leave { Leaves }
import ./names { Code }
import ./period { Day, Period }
import ./state { Employee, LeaveDay, Slot, State, is_narrowed }

// A copy of an employee's row, with the place of the assignment that a request is to change.
pub data Revision { row: Employee, at: Size } where at < row.schedule.assignments.size

// An assignment at another principal's school gets 404, as if it didn't exist.
pub fn Revision.find(state: State, viewer: Viewer, employee: Code, id: Str) -> Revision {
  claim if succeeds {
    held = result.row.schedule.assignments[result.at]
    identical(state.employees.row(employee), some(result.row))
      and held.id == id
      and viewer.manages_code(state, held.school)
  }

  row = state.employee(employee)
  at = row.schedule.assignments.find_where(
    held => held.id == id and viewer.manages_code(state, held.school)
  ) else fail error.not_found("there's no such assignment")
  Revision { row, at }
}

pub fn Revision.held(self) -> Assignment { @row.schedule.assignments[@at] }

// The row to save, in which the assignment has these leaves.
pub fn Revision.row_with(take self, leaves: Leaves) -> Employee {
  spec earlier = (old @row).schedule.assignments
  spec later = result.schedule.assignments
  spec was = earlier[old @at]
  spec now = later[old @at]
  claim later.size == earlier.size and later == earlier.with_item_at(old @at, now)
  claim now.is_version_of(was) and now.period == was.period and now.leaves == leaves
  claim is_narrowed(old @row, result, was.school)
  claim every slot: Slot { slot.taken_by(later) == slot.taken_by(earlier) }
  claim every slot: LeaveDay { slot.covered(later) == slot.covered(earlier) }
  claim every slot: LeaveDay {
    slot.on_leave(later) - slot.on_leave(earlier) == slot.leave_from(now) - slot.leave_from(was)
  }

  at = @at
  var row = take @row
  row.schedule.set_leaves(at, leaves)
  row
}

// The body of an ending or an extension.
pub data LastDayForm is Json { last_day: Date }

// `of` is what a refusal calls the dates.
pub fn LastDayForm.day_in(self, dates: Period, of: error.Sentence) -> Day {
  last = @last_day.day_number()
  error.check(
    dates.first <= last <= dates.last,
    "the last day has to be one of {of}",
    code: "bad_dates",
  )
  last
}
