// Substitutes' assignments, which use a held post while its employee is on leave.
import ./assignment { Assignment, Shortfall, daily_loads }
import ./leave { Leave }
import ./names { Code }

// A leave, with the role and fund of the post that it holds.
pub data Opening { leave: Leave, role: Code, fund: Code? }

pub fn find_opening(assignments: [Assignment], id: Str) -> Opening? {
  for held in assignments {
    if held.leaves.first_where(away => away.id == id) is some(away) {
      return Opening { leave: away, role: held.role, fund: held.fund }
    }
  }

  none
}

// Returns the first day on which the leave has too little left for `new`, after its covers among
// the school's assignments.
pub fn shortfall(assignments: [Assignment], away: Leave, new: Assignment) -> Shortfall? {
  loads = daily_loads(assignments.filter(held => held.covers == away.id), new.period)
  for day in new.period.first..=new.period.last {
    free = away.fte - loads[day - new.period.first]
    if free < new.fte { return Shortfall { day, free } }
  }

  none
}
