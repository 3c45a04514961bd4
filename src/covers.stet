// Substitutes' assignments, which use a held post while its employee is on leave.
import ./assignment { Assignment, Shortfall, daily_loads }
import ./leave { Leave }
import ./names { Code }

// A leave, with the role and fund of the post that it holds.
pub data Opening { leave: Leave, role: Code, fund: Code? }

pub spec fn Opening.is_among(self, assignments: [Assignment]) -> Bool {
  any held in assignments {
    held.leaves.has(@leave) and held.role == @role and held.fund == @fund
  }
}

pub fn find_opening(assignments: [Assignment], id: Str) -> Opening? {
  claim match result {
    none => every held in assignments {
      every away in held.leaves { away.id != id }
    }
    some(found) => found.leave.id == id and found.is_among(assignments)
  }

  for held in assignments {
    if held.leaves.first_where(away => away.id == id) is some(away) {
      return Opening { leave: away, role: held.role, fund: held.fund }
    }
  }

  none
}

// The hundredths of a post that the leave has left on the day.
pub spec fn uncovered(assignments: [Assignment], away: Leave, day: Int) -> Int {
  away.time_on(day)
    - assignments.sum(held => if held.covers == away.id { held.time_on(day) } else { 0 })
}

// Returns the first day on which the leave has too little left for `new`, after its covers among
// the school's assignments.
pub fn shortfall(assignments: [Assignment], away: Leave, new: Assignment) -> Shortfall? {
  claim (result is none) == every day in new.period.first..=new.period.last {
    new.fte.units <= uncovered(assignments, away, day)
  }

  claim if result is some(short) {
    new.period.first <= short.day <= new.period.last
      and short.free.units == uncovered(assignments, away, short.day)
      and short.free < new.fte
      and every day in new.period.first..short.day {
        new.fte.units <= uncovered(assignments, away, day)
      }
  }

  loads = daily_loads(assignments.filter(held => held.covers == away.id), new.period)
  for day in new.period.first..=new.period.last {
    free = away.fte_on(day) - loads[day - new.period.first]
    if free < new.fte { return Shortfall { day, free } }
  }

  none
}

// Whether each cover among a school's assignments is within one of their leaves, with its post's
// role and fund, and no leave has too much cover.
pub fn are_within_leaves(assignments: [Assignment]) -> Bool {
  var unchecked = Map<Text, List<Assignment>>()
  for held in assignments {
    if held.covers is some(id) { unchecked.get_or_insert(id, []).push(held) }
  }

  for held in assignments {
    for away in held.leaves {
      found = unchecked.swap_remove(away.id) else continue
      are_alike = found.all(cover => {
        cover.role == held.role and cover.fund == held.fund and away.period.contains(cover.period)
      })

      if not are_alike or daily_loads(found, away.period).any(load => load > away.fte) {
        return false
      }
    }
  }

  unchecked.is_empty()
}
