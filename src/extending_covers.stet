// Takes a leave's covers along when it's extended. Each is in its substitute's row.
part of state

// Saves a row whose leave has been extended, and does the same to its covers. This fails if a
// substitute isn't free on the added dates, and the whole change is then abandoned.
pub fn State.save_extension(edit self, employee: Code, row: Employee, extension: Extension) {
  spec earlier = assignments_of((old @employees).row(employee))
  spec later = row.schedule.assignments
  proved require is_narrowed(@employees.row(employee), row, extension.school)
  proved require every slot: Slot { slot.taken_by(later) == slot.taken_by(earlier) }
  proved require every slot: LeaveDay {
    slot.covered(later) == slot.covered(earlier)
      and slot.on_leave(later) == slot.on_leave(earlier) + slot.gain(extension, extension.fte.units)
  }

  // No school's allowance changes, and nor does what's assigned from it.
  claim identical(self, State { ..old self, employees: @employees })
  claim if succeeds {
    every slot: Slot { @filled(slot) == (old self).filled(slot) }
  }

  claim if succeeds and covers_stay_within(old self) { covers_stay_within(self) }
  claim if succeeds {
    every code: Code {
      is_lengthened((old @employees).row(code), @employees.row(code), extension)
    }
  }

  @employees.put(employee, row)
  spec saved = self
  proof totals_follow_row(old self, saved, employee)
  carried = @extend_covers(extension)

  // They all covered the old last day, so only two leaves with one id could make this fail.
  if carried > extension.fte { panic("a leave's covers add up to no more than it") }
  prove every code: Code {
    is_lengthened((old @employees).row(code), @employees.row(code), extension)
  } by {
    extension_lengthens(
      extension,
      (old @employees).row(code),
      saved.employees.row(code),
      @employees.row(code),
    )
  }
}

// Returns the time of the covers that it extends.
fn State.extend_covers(edit self, extension: Extension) -> Fte {
  claim identical(self, State { ..old self, employees: @employees })
  claim if succeeds { has_more_cover(old self, self, extension, result.units) }
  claim if succeeds {
    every slot: Slot { @filled(slot) == (old self).filled(slot) }
  }

  claim if succeeds {
    every code: Code {
      is_extended(extension, (old @employees).row(code), @employees.row(code))
    }
  }

  substitutes = @staff_with(extension.year, extension.school, held => extension.reaches(held))
  @check_free(substitutes, extension)
  var carried = Fte(0)
  for done, substitute in substitutes {
    invariant has_more_cover(old self, self, extension, carried.units)
    invariant every code: Code {
      if substitutes[done..].has(code) {
        @employees.row(code) == (old @employees).row(code)
      } else {
        is_extended(extension, (old @employees).row(code), @employees.row(code))
      }
    }

    carried += @extend_covers_by(substitute, extension)
  }

  carried
}

spec fn is_free_for(extension: Extension, substitute: Employee?) -> Bool {
  substitute is some(row) and row.schedule.has_time_for(extension)
}

// A refusal is for the earliest date that anyone lacks, and on a tie for the first code. So all of
// the substitutes are checked before any is changed.
fn State.check_free(self, substitutes: [Code], extension: Extension) {
  claim succeeds == every code in substitutes { is_free_for(extension, @employees.row(code)) }

  busy = substitutes.filter_map(code => {
    short = @employees.read(code, row => row.schedule.shortfall_for(extension))
      else panic("the index has only employees")
    (code, try short)
  })

  if busy.min_by(((code, short)) => (short.day, code[..])) is some((code, short)) {
    fail refusals.substitute_over_full_time(code, short)
  }
}

fn State.extend_covers_by(edit self, substitute: Code, extension: Extension) -> Fte {
  proved require is_free_for(extension, @employees.row(substitute))
  claim identical(self, State { ..old self, employees: @employees })
  claim @employees.differs_only_at(old @employees, substitute)
  claim is_extended(extension, (old @employees).row(substitute), @employees.row(substitute))
  claim every slot: Slot { @filled(slot) == (old self).filled(slot) }
  claim has_more_cover(old self, self, extension, result.units)

  var row = @employees.get(substitute) else panic("the index has only employees")
  proof extension_adds_only_cover(extension, row.schedule.assignments)
  carried = extension.time_in(row.schedule.assignments)
  row.schedule.extend_covers(extension)
  @employees.put(substitute, row)
  proof totals_follow_row(old self, self, substitute)
  carried
}

spec fn is_extended(extension: Extension, was: Employee?, now: Employee?) -> Bool {
  earlier = was else return now is none
  now is some(later)
    and later.name == earlier.name
    and later.schedule.assignments == extension.applied_to(earlier.schedule.assignments)
}

// Only the employee's assignments at the school have changed, and any that's longer is a cover
// with the held post's role and fund.
pub spec fn is_lengthened(was: Employee?, now: Employee?, extension: Extension) -> Bool {
  changes_only_at(was, now, extension.school) and every held in assignments_of(now) {
    was_held(was, held) or (held.covers is not none and extension.has_post_of(held))
  }
}

proof fn extension_lengthens(
  extension: Extension,
  was: Employee?,
  saved: Employee?,
  now: Employee?,
) {
  require is_narrowed(was, saved, extension.school) and is_extended(extension, saved, now)
  claim is_lengthened(was, now, extension)
}

// `units` if this is one of the days that the extension adds to its leave, and otherwise 0.
pub spec fn LeaveDay.gain(self, extension: Extension, units: Int) -> Int {
  is_added = @year == extension.year
    and @school == extension.school
    and @role == extension.role
    and @fund == extension.fund
    and @leave == extension.leave
    and extension.added.first <= @day <= extension.added.last
  if is_added { units } else { 0 }
}

spec fn has_more_cover(was: State, now: State, extension: Extension, units: Int) -> Bool {
  every slot: LeaveDay {
    now.covered(slot) == was.covered(slot) + slot.gain(extension, units)
      and now.on_leave(slot) == was.on_leave(slot)
  }
}

proof fn extension_adds_only_cover(extension: Extension, all: [Assignment]) {
  spec longer = extension.applied_to(all)
  claim every slot: Slot { slot.taken_by(longer) == slot.taken_by(all) }
  claim every slot: LeaveDay { slot.on_leave(longer) == slot.on_leave(all) }
  claim every slot: LeaveDay {
    slot.covered(longer) == slot.covered(all) + slot.gain(extension, extension.carried(all))
  }
}
