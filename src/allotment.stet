// All that one school has been given for one year.
import ./allowance { Allowance }
import ./assignment { Fte }
import ./conversions { Conversions }
import ./names { Code }

pub const max_grants = 100

pub type Granted = Fte where 0 <= it <= 10_000, "must be 0 to 10000"

// `grants` has the school's restricted positions, by fund.
pub data Allotment {
  allowance: Allowance,
  grants: Map<Code, Granted>,
  conversions: Conversions = Conversions {},
}
