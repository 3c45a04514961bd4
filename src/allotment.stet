// All that one school has been given for one year.
import ./allowance { Allowance }

pub data Allotment { allowance: Allowance }
