// A school's positions for one year, set against the staff who fill them.
import ./allotment { Allotment }
import ./assignment { Assignment, Fte, Pool, Shortfall, load_on }
import ./period { Day, Period }
import ./policy { Policy }

pub data Staffing { terms: Policy, allotment: Allotment, assignments: List<Assignment> }

pub fn Staffing.allowed_on(self, pool: Pool, day: Day) -> Fte {
  match pool {
    :teaching => Fte(@allotment.allowance.posts_on(day))
    :restricted(fund) => @allotment.grants.get(fund) else 0
  }
}

pub fn Staffing.paid_from(self, pool: Pool) -> List<Assignment> {
  @assignments.filter(held => held.pool() == pool)
}

// Returns the first day of `dates` on which less than `needed` is free in the pool.
pub fn Staffing.shortfall(self, pool: Pool, dates: Period, needed: Fte) -> Shortfall? {
  claim (result is none) == every day in dates.first..=dates.last {
    load_on(@paid_from(pool), day) + needed <= @allowed_on(pool, day)
  }

  paid = @paid_from(pool)
  for day in dates.first..=dates.last {
    free = @allowed_on(pool, day) - load_on(paid, day)
    if free < needed { return Shortfall { day, free } }
  }

  none
}

// Whether the office may still replace or withdraw the allotment.
pub fn Staffing.is_unused(self) -> Bool { @assignments.is_empty() }
