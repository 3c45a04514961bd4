// What it means for covers to stay within their leaves. None of this runs: safeguards.stet has it
// proved of every route.
part of state

// One day of a leave, by its id, from a post with that role and fund.
pub data LeaveDay { year: Code, school: Code, role: Code, fund: Code?, leave: Text, day: Day }

pub spec fn LeaveDay.has_post_of(self, held: Assignment) -> Bool {
  held.year == @year and held.school == @school and held.role == @role and held.fund == @fund
}

pub spec fn LeaveDay.cover_by(self, held: Assignment) -> Int {
  if @has_post_of(held) and held.covers == @leave { held.time_on(@day) } else { 0 }
}

pub spec fn LeaveDay.leave_from(self, held: Assignment) -> Int {
  if @has_post_of(held) { leave.time_of(held.leaves, @leave, @day) } else { 0 }
}

// These four are in hundredths of a post.
pub spec fn LeaveDay.covered(self, all: [Assignment]) -> Int { all.sum(held => @cover_by(held)) }
pub spec fn LeaveDay.on_leave(self, all: [Assignment]) -> Int { all.sum(held => @leave_from(held)) }

pub spec fn State.covered(self, slot: LeaveDay) -> Int {
  @employees.entries().sum(((_, employee)) => slot.covered(employee.schedule.assignments))
}

pub spec fn State.on_leave(self, slot: LeaveDay) -> Int {
  @employees.entries().sum(((_, employee)) => slot.on_leave(employee.schedule.assignments))
}

// Nothing is on leave on another date, or from another school, role or fund, so this rules out
// covers of those too.
pub spec fn covers_stay_within(state: State) -> Bool {
  every slot: LeaveDay { state.covered(slot) <= state.on_leave(slot) }
}

pub spec fn State.has_leave_for(self, parts: [Assignment]) -> Bool {
  every slot: LeaveDay {
    slot.covered(parts) == 0 or @covered(slot) + slot.covered(parts) <= @on_leave(slot)
  }
}

// Whether `found` has all of the school's leaves and covers, and no other school's.
pub spec fn State.has_leaves(self, year: Code, school: Code, found: [Assignment]) -> Bool {
  every held in found { held.year == year and held.school == school } and every slot: LeaveDay {
    if slot.year == year and slot.school == school {
      slot.covered(found) == @covered(slot) and slot.on_leave(found) == @on_leave(slot)
    }
  }
}

proof fn scan_has_leaves(rows: [(Code, Employee)], slot: LeaveDay) {
  spec found = scan(rows, slot.year, slot.school)
  claim found.sum(((_, held)) => slot.cover_by(held))
    == rows.sum(((_, employee)) => slot.covered(employee.schedule.assignments))
  claim found.sum(((_, held)) => slot.leave_from(held))
    == rows.sum(((_, employee)) => slot.on_leave(employee.schedule.assignments))

  if rows.size > 0 { scan_has_leaves(rows[..rows.size - 1], slot) }
}

pub spec fn LeaveDay.is_ended_by(self, ending: Ending) -> Bool {
  @year == ending.year
    and @school == ending.school
    and ending.leaves.has(@leave)
    and not (ending.last is some(last) and @day <= last)
}

// No cover is gained, and no leave is lost but what `ending` says.
pub spec fn ends_only(ending: Ending, was: [Assignment], now: [Assignment]) -> Bool {
  every slot: LeaveDay {
    slot.covered(now) <= slot.covered(was)
      and (slot.is_ended_by(ending) or slot.on_leave(now) >= slot.on_leave(was))
  }
}

// What one of the school's leaves has left is also free by the definitions above.
pub proof fn uncovered_is_free(all: [Assignment], away: Leave, slot: LeaveDay) {
  claim if away.id == slot.leave
      and any held in all { held.leaves.has(away) and slot.has_post_of(held) } {
    covers.uncovered(all, away, slot.day) <= slot.on_leave(all) - slot.covered(all)
  }

  prove every held in all {
    if held.leaves.has(away) {
      away.time_on(slot.day) <= leave.time_of(held.leaves, away.id, slot.day)
    }
  }
}

// Saving one row moves the district's totals by as much as the row's own.
pub proof fn totals_follow_row(was: State, now: State, code: Code) {
  require now.employees.differs_only_at(was.employees, code)

  spec earlier = assignments_of(was.employees.row(code))
  spec later = assignments_of(now.employees.row(code))
  claim every slot: LeaveDay {
    now.covered(slot) - was.covered(slot) == slot.covered(later) - slot.covered(earlier)
      and now.on_leave(slot) - was.on_leave(slot) == slot.on_leave(later) - slot.on_leave(earlier)
  }
}
