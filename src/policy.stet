// The terms that the district sets for one school year.
import ./names { Code }
import ./period { Period }

pub const max_bands = 50

pub type ClassSize = Int where 1 <= it <= 1_000, "must be 1 to 1000"
pub type PolicyPosts = Int where 0 <= it <= 10_000, "must be 0 to 10000 whole posts"

// How much aide time one teaching post buys, in full-time posts.
pub type Ratio = Decimal(2) where 0 < it <= 100, "must be 0.01 to 100"

// The role that a school's teaching posts pay for.
pub const teacher = "teacher"

// By grade band.
pub type ClassSizes = Map<Code, ClassSize>
  where 1 <= it.size <= max_bands, "must have 1 to 50 grade bands"

// By the aide's role.
pub type AideRatios = Map<Code, Ratio>
  where it.size <= 10 and not it.has(teacher), "can have up to 10 roles, and teacher isn't one"

pub data Policy {
  period: Period,
  class_sizes: ClassSizes,
  minimum_posts: PolicyPosts,
  protected_limit: PolicyPosts,
  aide_ratios: AideRatios,
}
