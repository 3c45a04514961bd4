// All that one school has been given for one year.
import ./allowance { Allowance }
import ./assignment { Fte, Pool }
import ./conversions { Conversions }
import ./names { Code }
import ./period { Day }
import ./policy { Policy }

pub const max_grants = 100

pub type Granted = Fte where 0 <= it <= 10_000, "must be 0 to 10000"

// `grants` has the school's restricted positions, by fund.
pub data Allotment {
  allowance: Allowance,
  grants: Map<Code, Granted>,
  conversions: Conversions = Conversions {},
}

// The hundredths of a teaching post that are converted to aide time on the day.
pub spec fn Allotment.converted(self, terms: Policy, day: Day) -> Int {
  terms.aide_ratios.keys().sum(role => @conversions.on(role, day).units)
}

// The hundredths of a post that the pool may pay for on the day. Claims judge the routes by this,
// so don't merge it with `Staffing.allowed_on`, which the routes use.
pub spec fn Allotment.room(self, terms: Policy, pool: Pool, day: Day) -> Int {
  match pool {
    :teaching => @allowance.posts_on(day) * 100 - @converted(terms, day)
    :aide(role) =>
      @conversions.on(role, day).units * (terms.aide_ratios.get(role)?.units else 0) / 100
    :restricted(fund) => @grants.get(fund)?.units else 0
  }
}
