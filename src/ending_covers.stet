// Keeps covers within their leaves. A leave is in its employee's row, and each cover in its
// substitute's, so a change that shortens a leave has to end its covers too.
part of state

// Saves a row whose leaves have been ended or canceled, and does the same to their covers.
pub fn State.save_ending(edit self, employee: Code, row: Employee, ending: Ending) {
  proved require is_narrowed(@employees.row(employee), row, ending.school)
  proved require ends_only(
    ending,
    assignments_of(@employees.row(employee)),
    row.schedule.assignments,
  )
  proved require every slot: Slot {
    slot.taken_by(row.schedule.assignments)
      <= slot.taken_by(assignments_of(@employees.row(employee)))
  }

  claim identical(self, State { ..old self, employees: @employees })
  claim every slot: Slot { @filled(slot) <= (old self).filled(slot) }
  claim if covers_stay_within(old self) { covers_stay_within(self) }
  claim every code: Code {
    is_narrowed((old @employees).row(code), @employees.row(code), ending.school)
  }

  @employees.put(employee, row)
  spec saved = self
  proof totals_follow_row(old self, saved, employee)
  prove every slot: LeaveDay { saved.on_leave(slot) >= 0 }
  @end_covers(ending)
  proof no_cover_remains(ending, saved, self)
  prove every code: Code {
    is_narrowed((old @employees).row(code), @employees.row(code), ending.school)
  } by {
    ending_narrows(
      ending,
      (old @employees).row(code),
      saved.employees.row(code),
      @employees.row(code),
    )
  }
}

fn State.end_covers(edit self, ending: Ending) {
  claim has_less_cover(old self, self)
  claim identical(self, State { ..old self, employees: @employees })
  claim every slot: Slot { @filled(slot) == (old self).filled(slot) }
  claim every code: Code {
    is_ended(ending, (old @employees).row(code), @employees.row(code))
  }

  // Most assignments have no leaves, and ending one needn't gather its school's staff.
  if ending.leaves.is_empty() { return }

  substitutes = @staff_with(ending.year, ending.school, held => ending.reaches(held))
  for done, substitute in substitutes {
    invariant every code: Code {
      if substitutes[done..].has(code) {
        @employees.row(code) == (old @employees).row(code)
      } else {
        is_ended(ending, (old @employees).row(code), @employees.row(code))
      }
    }

    @end_covers_by(substitute, ending)
  }
}

fn State.end_covers_by(edit self, substitute: Code, ending: Ending) {
  claim identical(self, State { ..old self, employees: @employees })
  claim @employees.differs_only_at(old @employees, substitute)
  claim is_ended(ending, (old @employees).row(substitute), @employees.row(substitute))
  claim every slot: Slot { @filled(slot) == (old self).filled(slot) }
  claim has_less_cover(old self, self)

  proof covers_fill_nothing(ending, assignments_of(@employees.row(substitute)))
  proof ending_takes_covers(ending, assignments_of(@employees.row(substitute)))
  _ = @employees.update(substitute, row => row.schedule.end_covers(ending))
}

spec fn is_ended(ending: Ending, was: Employee?, now: Employee?) -> Bool {
  earlier = was else return now is none
  now is some(later)
    and later.name == earlier.name
    and later.schedule.assignments == ending.applied_to(earlier.schedule.assignments)
}

proof fn ending_narrows(ending: Ending, was: Employee?, saved: Employee?, now: Employee?) {
  require is_narrowed(was, saved, ending.school) and is_ended(ending, saved, now)
  claim is_narrowed(was, now, ending.school)
}

proof fn covers_fill_nothing(ending: Ending, all: [Assignment]) {
  claim every slot: Slot { slot.taken_by(ending.applied_to(all)) == slot.taken_by(all) }
}

spec fn has_less_cover(was: State, now: State) -> Bool {
  every slot: LeaveDay {
    now.covered(slot) <= was.covered(slot) and now.on_leave(slot) == was.on_leave(slot)
  }
}

proof fn ending_takes_covers(ending: Ending, all: [Assignment]) {
  spec rest = ending.applied_to(all)
  claim every slot: LeaveDay { slot.on_leave(rest) == slot.on_leave(all) }
  claim every slot: LeaveDay {
    slot.covered(rest) == if slot.is_ended_by(ending) { 0 } else { slot.covered(all) }
  }
}

proof fn no_cover_remains(ending: Ending, was: State, now: State) {
  require every code: Code {
    is_ended(ending, was.employees.row(code), now.employees.row(code))
  }

  claim every slot: LeaveDay {
    if slot.is_ended_by(ending) { now.covered(slot) == 0 }
  }

  prove every entry in now.employees.entries() {
    every slot: LeaveDay {
      if slot.is_ended_by(ending) { slot.covered(entry.1.schedule.assignments) == 0 }
    }
  } by {
    ending_takes_covers(ending, assignments_of(was.employees.row(entry.0)))
  }
}
