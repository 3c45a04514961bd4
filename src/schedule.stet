// All of one employee's assignments, in every school and year.
import server/store
import ./assignment { Assignment, Fte, Shortfall, load_on }
import ./names { Code }
import ./period { Day, Period }

pub const full_time: Fte = 1
pub const max_yearly_assignments = 1_000

// A load only rises on the first day of an assignment, so this covers every date, as
// `never_over_full_time` shows. It names just those days because it's tested as a row is read.
pub type Schedule { pub readonly assignments: List<Assignment> = [] }
  // allow(slow-guard): the list usually has a few items for each year
  claim every start in @assignments {
    @assignments.sum(other => other.fte_on(start.period.first).units) <= 100
  }

pub Schedule is store.Row

pub fn Schedule.new() -> Schedule { Schedule {} }

pub proof fn never_over_full_time(schedule: Schedule, day: Day) {
  claim schedule.assignments.sum(it => if it.period.first <= day <= it.period.last {
    it.fte.units
  } else {
    0
  }) <= 100

  all = schedule.assignments
  if all.filter(it => it.period.first <= day).max_by(it => it.period.first) is some(latest) {
    sum_le(all, it => it.fte_on(day).units, it => it.fte_on(latest.period.first).units)
  }
}

pub fn Schedule.count_in(self, year: Code) -> Int { @assignments.count(held => held.year == year) }

// Adds the assignment, unless it would take the employee over full time.
pub fn Schedule.add(edit self, take new: Assignment) -> Shortfall? {
  require @count_in(new.year) < max_yearly_assignments
  claim (result is none) == every day in new.period.first..=new.period.last {
    load_on(old @assignments, day) + new.fte <= 1
  }

  claim @assignments == if result is none { old @assignments + [old new] } else { old @assignments }

  for day in new.period.first..=new.period.last {
    free = full_time - load_on(@assignments, day)
    if new.fte > free { return Shortfall { day, free } }
  }

  // Without this step, the claim on Schedule takes a long search.
  prove every day in new.period.first..=new.period.last {
    @assignments.sum(other => other.fte_on(day).units) + new.fte.units <= 100
  }

  @assignments.push(new)
  none
}

// The hundredths of full time that are assigned on the day.
spec fn Schedule.time_on(self, day: Day) -> Int { @assignments.sum(held => held.time_on(day)) }

// Ends an assignment early. `last` is the last day that's worked.
pub fn Schedule.end(edit self, at: Size, last: Day) {
  require at < @assignments.size
  require @assignments[at].period.first <= last <= @assignments[at].period.last
  spec ended = (old @assignments)[at]
  claim @assignments == (old @assignments).with_item_at(at, Assignment {
    ..ended,
    period: Period { first: ended.period.first, last },
  })

  // Just that assignment's time is freed, from the next day to what was its last.
  claim every day: Day {
    @time_on(day)
      == (old self).time_on(day) - if last < day <= ended.period.last { ended.fte.units } else { 0 }
  }

  @assignments[at].period.last = last
}

pub fn Schedule.cancel(edit self, at: Size) {
  require at < @assignments.size
  claim @assignments == (old @assignments).without(at)
  claim every day: Day {
    @time_on(day) == (old self).time_on(day) - (old @assignments)[at].time_on(day)
  }

  _ = @assignments.remove(at)
}
