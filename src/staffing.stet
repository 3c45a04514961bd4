// A school's positions for one year, set against the staff who fill them.
import ./allotment { Allotment }
import ./assignment { Assignment, Fte, Shortfall, load_on }
import ./period { Day, Period }
import ./policy { Policy }

pub data Staffing { terms: Policy, allotment: Allotment, assignments: List<Assignment> }

pub fn Staffing.allowed_on(self, day: Day) -> Fte { Fte(@allotment.allowance.posts_on(day)) }

// Returns the first day of `dates` on which less than `needed` is free.
pub fn Staffing.shortfall(self, dates: Period, needed: Fte) -> Shortfall? {
  claim (result is none) == every day in dates.first..=dates.last {
    load_on(@assignments, day) + needed <= @allowed_on(day)
  }

  for day in dates.first..=dates.last {
    free = @allowed_on(day) - load_on(@assignments, day)
    if free < needed { return Shortfall { day, free } }
  }

  none
}

// Whether the office may still replace or withdraw the allotment.
pub fn Staffing.is_unused(self) -> Bool { @assignments.is_empty() }
