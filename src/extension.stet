// What a leave's running longer than planned does to its covers.
import ./assignment { Assignment, Fte, Share }
import ./leave { Leave }
import ./names { Code }
import ./period { Day, Period }

// The dates that are `added` to the end of a leave of `fte`, from a post with that role and fund.
pub data Extension {
  year: Code,
  school: Code,
  role: Code,
  fund: Code?,
  leave: Text,
  fte: Share,
  added: Period,
}

pub fn Extension.of(held: Assignment, away: Leave, last: Day) -> Extension {
  require away.period.last < last
  claim result.has_post_of(held) and result.leave == away.id and result.fte == away.fte
  claim result.added.first == away.period.last + 1 and result.added.last == last

  Extension {
    year: held.year,
    school: held.school,
    role: held.role,
    fund: held.fund,
    leave: away.id,
    fte: away.fte,
    added: Period { first: away.period.last + 1, last },
  }
}

// Whether this is a cover that ran to the leave's old last day.
pub fn Extension.reaches(self, held: Assignment) -> Bool {
  claim result == @carries(held)

  held.covers == @leave
    and held.period.last + 1 == @added.first
    and held.year == @year
    and held.school == @school
    and held.role == @role
    and held.fund == @fund
}

// How much more an employee with these assignments would work on each added date.
pub fn Extension.time_in(self, assignments: [Assignment]) -> Fte {
  claim result.units == @carried(assignments)

  assignments.sum(held => if @reaches(held) { held.fte } else { Fte(0) })
}

pub spec fn Extension.has_post_of(self, held: Assignment) -> Bool {
  held.year == @year and held.school == @school and held.role == @role and held.fund == @fund
}

pub spec fn Extension.carries(self, held: Assignment) -> Bool {
  @has_post_of(held) and held.covers == @leave and held.period.last == @added.first - 1
}

// In hundredths of a post.
pub spec fn Extension.carried(self, assignments: [Assignment]) -> Int {
  assignments.sum(held => if @carries(held) { held.fte.units } else { 0 })
}

spec fn Extension.lengthened(self, held: Assignment) -> Assignment {
  if not @carries(held) { return held }
  Assignment { ..held, period: Period { first: held.period.first, last: @added.last } }
}

// What an employee's assignments should become.
pub spec fn Extension.applied_to(self, assignments: [Assignment]) -> [Assignment] {
  assignments.map(held => @lengthened(held))
}

pub proof fn adds_carried_time(extension: Extension, all: [Assignment]) {
  claim every day: Day {
    extension.applied_to(all).sum(held => held.time_on(day))
      == all.sum(held => held.time_on(day))
        + if extension.added.first <= day <= extension.added.last {
          extension.carried(all)
        } else {
          0
        }
  }
}
