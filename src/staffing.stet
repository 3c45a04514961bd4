// A school's positions for one year, set against the staff who fill them.
import ./allotment { Allotment }
import ./assignment { Assignment, Fte, Pool, Shortfall, daily_loads, load_on }
import ./conversions { Converted }
import ./names { Code }
import ./period { Day, Period }
import ./policy { Policy }

pub data Staffing { terms: Policy, allotment: Allotment, assignments: List<Assignment> }

// The hundredths of a post that the pool pays for on the day.
pub spec fn Staffing.filled(self, pool: Pool, day: Day) -> Int {
  @assignments.sum(held => held.time_from(pool, day))
}

// This is negative if the school is over its allowance.
pub spec fn Staffing.vacant(self, pool: Pool, day: Day) -> Int {
  @allotment.room(@terms, pool, day) - @filled(pool, day)
}

fn Staffing.converted_on(self, role: Code, day: Day) -> Converted {
  @allotment.conversions.on(role, day)
}

fn Staffing.all_converted_on(self, day: Day) -> Fte {
  Fte.units(@terms.aide_ratios.keys().sum(role => @converted_on(role, day).units))
}

// After a recount, this can be negative for the teaching pool, if more was converted than is left.
pub fn Staffing.allowed_on(self, pool: Pool, day: Day) -> Fte {
  claim result.units == @allotment.room(@terms, pool, day)

  match pool {
    :teaching => Fte(@allotment.allowance.posts_on(day)) - @all_converted_on(day)
    :aide(role) => {
      ratio = @terms.aide_ratios.get(role) else return 0
      conversions.aide_time(@converted_on(role, day), ratio)
    }
    :restricted(fund) => @allotment.grants.get(fund) else 0
  }
}

pub fn Staffing.paid_from(self, pool: Pool) -> List<Assignment> {
  claim every day: Day { result.sum(held => held.time_on(day)) == @filled(pool, day) }
  claim every day: Day {
    result.sum(held => held.leave_on(day)) == @on_leave(pool, day)
  }

  @assignments.filter(held => held.covers is none and held.pool() == pool)
}

// The hundredths of the pool's filled posts that are on leave on the day.
pub spec fn Staffing.on_leave(self, pool: Pool, day: Day) -> Int {
  @assignments.sum(held => if held.is_paid_from(pool) { held.leave_on(day) } else { 0 })
}

// The hundredths that substitutes work in those posts.
pub spec fn Staffing.covered(self, pool: Pool, day: Day) -> Int {
  @assignments.sum(held => {
    if held.covers is not none and held.is_paid_from(pool) { held.time_on(day) } else { 0 }
  })
}

pub fn Staffing.covers_in(self, pool: Pool) -> List<Assignment> {
  claim every day: Day { result.sum(held => held.time_on(day)) == @covered(pool, day) }

  @assignments.filter(held => held.covers is not none and held.pool() == pool)
}

// Returns the first day of `dates` on which less than `needed` is free in the pool.
pub fn Staffing.shortfall(self, pool: Pool, dates: Period, needed: Fte) -> Shortfall? {
  claim (result is none)
    == every day in dates.first..=dates.last { needed.units <= @vacant(pool, day) }

  claim if result is some(short) { short.free.units == @vacant(pool, short.day) }

  loads = daily_loads(@paid_from(pool), dates)
  for day in dates.first..=dates.last {
    free = @allowed_on(pool, day) - loads[day - dates.first]
    if free < needed { return Shortfall { day, free } }
  }

  none
}

// Aide time comes out of the teaching posts. So on a day when a recount has left too few of those,
// aide time that's still vacant can't be filled.
pub fn Staffing.hiring_shortfall(self, new: Assignment) -> Shortfall? {
  claim (result is none) == every day in new.period.first..=new.period.last {
    is_aide = new.fund is none and new.role != "teacher"
    new.fte.units <= @vacant(new.pool(), day) and not (is_aide and @vacant(:teaching, day) < 0)
  }

  if new.pool() is :aide(_) and @shortfall(:teaching, new.period, 0) is some(short) { return short }
  @shortfall(new.pool(), new.period, new.fte)
}

// Whether the day's teachers and converted time take more posts than any count has given.
pub spec fn Staffing.is_beyond_counts(self, day: Day) -> Bool {
  used = @filled(:teaching, day) + @allotment.converted(@terms, day)
  every count in @allotment.allowance.counts { used > count.posts * 100 }
}

pub fn Staffing.first_day_beyond_counts(self) -> Day? {
  spec year = @terms.period
  claim match result {
    none => every day in year.first..=year.last { not @is_beyond_counts(day) }
    some(first) => year.first <= first <= year.last
      and @is_beyond_counts(first)
      and every day in year.first..first { not @is_beyond_counts(day) }
  }

  (dates, most) = (@terms.period, Fte(@allotment.allowance.most_posts()))
  teachers = daily_loads(@paid_from(:teaching), dates)
  for day in dates.first..=dates.last {
    if teachers[day - dates.first] + @all_converted_on(day) > most { return day }
  }

  none
}

// Teaching time to convert.
pub type Amount = Fte where 0 < it <= 10_000, "must be 0.01 to 10000"

// Converts teaching time, if that much is vacant on each of the dates.
pub fn Staffing.convert_to_aide(edit self, role: Code, dates: Period, posts: Amount) -> Shortfall? {
  require @terms.aide_ratios.has(role)
  claim (result is none)
    == every day in dates.first..=dates.last { posts.units <= (old self).vacant(:teaching, day) }

  claim if result is none {
    is_shifted(old self, self, role, dates, posts.units)
  } else {
    identical(self, old self)
  }

  claim is_no_further_over(old self, self)

  if @shortfall(:teaching, dates, posts) is some(short) { return short }
  @allotment.conversions.shift(role, dates, posts)
  none
}

// Takes back teaching time, if that much was converted and no aide is paid from it.
pub fn Staffing.convert_back(edit self, role: Code, dates: Period, posts: Amount) -> Shortfall? {
  require @terms.aide_ratios.has(role)
  claim (result is none) == every day in dates.first..=dates.last {
    left = (old self).converted_on(role, day).units - posts.units
    (old self).filled(:aide(role), day) * 100 <= left * (old @terms).aide_ratios[role].units
  }

  claim if result is none {
    is_shifted(old self, self, role, dates, -posts.units)
  } else {
    identical(self, old self)
  }

  claim is_no_further_over(old self, self)

  (aides, ratio) = (@paid_from(:aide(role)), @terms.aide_ratios[role])
  for day in dates.first..=dates.last {
    free = @converted_on(role, day) - conversions.cost_of(load_on(aides, day), ratio)
    if free < posts { return Shortfall { day, free } }
  }

  @allotment.conversions.shift(role, dates, -posts)
  none
}

spec fn is_no_further_over(was: Staffing, now: Staffing) -> Bool {
  every pool: Pool, day: Day { now.vacant(pool, day) >= min(was.vacant(pool, day), 0) }
}

// Only one role's converted time has changed, by `change` hundredths on each of the dates.
spec fn is_shifted(was: Staffing, now: Staffing, role: Code, dates: Period, change: Int) -> Bool {
  identical(now, Staffing {
    ..was,
    allotment: Allotment { ..was.allotment, conversions: now.allotment.conversions },
  })
    and every other: Code, day: Day {
      is_changed = other == role and dates.first <= day <= dates.last
      now.converted_on(other, day).units
        == was.converted_on(other, day).units + if is_changed { change } else { 0 }
    }
}

// Whatever has been converted, each role's aide time is covered by teaching time that the school
// has given up, and what's left for teachers is never more than the allowance.
pub proof fn conversions_create_nothing(school: Staffing, day: Day) {
  spec posts = school.allotment.allowance.posts_on(day) * 100
  spec teaching = school.allowed_on(:teaching, day).units
  spec ratios = school.terms.aide_ratios
  claim teaching <= posts
  claim teaching + ratios.keys().sum(role => school.converted_on(role, day).units) == posts
  claim every role, ratio in ratios {
    school.allowed_on(:aide(role), day).units * 100
      <= school.converted_on(role, day).units * ratio.units
  }
}

// Whether the office may still withdraw the allotment.
pub fn Staffing.is_unused(self) -> Bool {
  claim if result {
    @assignments.size == 0 and @allotment.allowance.counts.size == 1
  }

  claim if result {
    every role: Code, day: Day { @converted_on(role, day) == 0 }
  }

  @assignments.is_empty()
    and @allotment.conversions.is_empty()
    and not @allotment.allowance.has_recount()
}
