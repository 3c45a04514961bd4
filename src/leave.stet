// Time away from an assignment, during which its post is held.
import ./assignment { Fte, Share }
import ./period { Day, Period }

pub const max_leaves = 50

pub data Leave { id: Text, fte: Share, period: Period }

// The hundredths of a post that are on leave on the day.
pub spec fn Leave.time_on(self, day: Int) -> Int {
  if day < @period.first or day > @period.last { 0 } else { @fte.units }
}

pub fn Leave.fte_on(self, day: Int) -> Fte {
  claim result.units == @time_on(day)

  if @period.first <= day <= @period.last { @fte } else { 0 }
}

// One assignment's leaves, in date order. No two share a date.
pub type Leaves = List<Leave>
  where it.size <= max_leaves
    and every at in 1..it.size { it[at - 1].period.last < it[at].period.first }

// The hundredths of a post that the leave with that id holds on the day.
pub spec fn time_of(leaves: [Leave], id: Text, day: Day) -> Int {
  claim result >= 0

  leaves.sum(leave => if leave.id == id { leave.time_on(day) } else { 0 })
}

// What remains of the leaves if their assignment ends on `last`.
pub fn until(leaves: Leaves, last: Day) -> Leaves {
  leaves
    .filter(leave => leave.period.first <= last)
    .map(leave => Leave { ..leave, period: leave.period.until(last) })
}
