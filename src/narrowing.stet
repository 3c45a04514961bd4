// What a change to an employee's row leaves alone. None of this runs. It's how the routes that end
// an assignment or change its leaves are proved to keep the rules in safeguards.stet.
part of state

// Only the employee's assignments at the school have changed.
pub spec fn changes_only_at(was: Employee?, now: Employee?, school: Code) -> Bool {
  (earlier, later) = (assignments_of(was), assignments_of(now))
  was?.name == now?.name
    and every held in earlier { held.school == school or later.has(held) }
    and every held in later { held.school == school or earlier.has(held) }
}

// The same, and none of them is new or longer.
pub spec fn is_narrowed(was: Employee?, now: Employee?, school: Code) -> Bool {
  changes_only_at(was, now, school) and every held in assignments_of(now) { was_held(was, held) }
}

// What follows when one assignment is shortened, along with its leaves.
pub proof fn revising_narrows(was: Employee, now: Employee, at: Size) {
  spec earlier = was.schedule.assignments
  spec later = now.schedule.assignments

  require now.name == was.name and at < earlier.size and later.size == earlier.size
  require later == earlier.with_item_at(at, later[at])
  require later[at].is_version_of(earlier[at]) and earlier[at].period.contains(later[at].period)

  claim is_narrowed(was, now, earlier[at].school)
  claim every slot: Slot { slot.taken_by(later) <= slot.taken_by(earlier) }
  claim every slot: LeaveDay { slot.covered(later) <= slot.covered(earlier) }
  claim every slot: LeaveDay {
    slot.on_leave(later) - slot.on_leave(earlier)
      == slot.leave_from(later[at]) - slot.leave_from(earlier[at])
  }
}
