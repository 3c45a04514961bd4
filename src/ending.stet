// What a leave's ending early, or being canceled, does to its covers.
import ./assignment { Assignment }
import ./leave
import ./names { Code }
import ./period { Day, Period }

// Some of a school's leaves, by id, which now end by `last`. If that's none, they're canceled.
pub data Ending { year: Code, school: Code, leaves: List<Text>, last: Day? }

pub fn Ending.of_all_leaves(held: Assignment, last: Day?) -> Ending {
  claim result.year == held.year and result.school == held.school and result.last == last
  claim every id: Text, day: Day {
    result.leaves.has(id) or leave.time_of(held.leaves, id, day) == 0
  }

  Ending { year: held.year, school: held.school, leaves: held.leaves.map(away => away.id), last }
}

pub fn Ending.of_leave(held: Assignment, id: Str, last: Day?) -> Ending {
  Ending { year: held.year, school: held.school, leaves: [id], last }
}

// Whether this is a cover that would outlast its leave.
pub fn Ending.reaches(self, held: Assignment) -> Bool {
  id = held.covers else return false
  if @last is some(last) and held.period.last <= last { return false }
  held.year == @year and held.school == @school and @leaves.has(id)
}

// Whether nothing would remain of it.
pub fn Ending.removes(self, held: Assignment) -> Bool {
  @reaches(held) and not (@last is some(last) and held.period.first <= last)
}

spec fn Ending.has_cover(self, held: Assignment) -> Bool {
  held.year == @year and held.school == @school and held.covers is some(id) and @leaves.has(id)
}

spec fn Ending.spares(self, held: Assignment) -> Bool {
  not @has_cover(held) or (@last is some(last) and held.period.first <= last)
}

spec fn Ending.shortened(self, held: Assignment) -> Assignment {
  if @has_cover(held) and @last is some(last) and held.period.first <= last < held.period.last {
    Assignment { ..held, period: Period { first: held.period.first, last } }
  } else {
    held
  }
}

// What should remain of an employee's assignments.
pub spec fn Ending.applied_to(self, assignments: [Assignment]) -> [Assignment] {
  assignments.filter(held => @spares(held)).map(held => @shortened(held))
}
