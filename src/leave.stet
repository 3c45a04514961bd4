// Time away from an assignment, during which its post is held.
import ./assignment { Share }
import ./period { Day, Period }

pub const max_leaves = 50

pub data Leave { id: Text, fte: Share, period: Period }

// The hundredths of a post that are on leave on the day.
pub spec fn Leave.time_on(self, day: Int) -> Int {
  if day < @period.first or day > @period.last { 0 } else { @fte.units }
}

// One assignment's leaves, in date order. No two share a date.
pub type Leaves = List<Leave>
  where it.size <= max_leaves
    and every at in 1..it.size { it[at - 1].period.last < it[at].period.first }

// What remains of the leaves if their assignment ends on `last`.
pub fn until(leaves: Leaves, last: Day) -> Leaves {
  leaves
    .filter(leave => leave.period.first <= last)
    .map(leave => Leave { ..leave, period: leave.period.until(last) })
}
