// What a leave's running longer than planned does to its covers.
import ./assignment { Assignment, Fte }
import ./leave { Leave }
import ./names { Code }
import ./period { Day, Period }

// The dates that are `added` to the end of a leave, from a post with that role and fund.
pub data Extension { year: Code, school: Code, role: Code, fund: Code?, leave: Text, added: Period }

pub fn Extension.of(held: Assignment, away: Leave, last: Day) -> Extension {
  require away.period.last < last

  Extension {
    year: held.year,
    school: held.school,
    role: held.role,
    fund: held.fund,
    leave: away.id,
    added: Period { first: away.period.last + 1, last },
  }
}

// Whether this is a cover that ran to the leave's old last day.
pub fn Extension.reaches(self, held: Assignment) -> Bool {
  held.covers == @leave
    and held.period.last + 1 == @added.first
    and held.year == @year
    and held.school == @school
    and held.role == @role
    and held.fund == @fund
}

// How much more an employee with these assignments would work on each added date.
pub fn Extension.time_in(self, assignments: [Assignment]) -> Fte {
  assignments.sum(held => if @reaches(held) { held.fte } else { Fte(0) })
}
