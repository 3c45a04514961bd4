// A school's teaching posts for one year.
import server/store
import ./formula { Bands, Posts }
import ./period { Day }
import ./policy { Policy, PolicyPosts }

// The school holds `posts` from the day `from`.
pub data Count { from: Day, bands: Bands, posts: Posts }

// The first count is the enrollment that was projected.
pub type Allowance {
  pub readonly minimum_posts: PolicyPosts,
  pub readonly protected_limit: PolicyPosts,
  pub readonly counts: List<Count>,
}
  claim @counts.size >= 1

pub Allowance is store.Row

pub fn Allowance.new(terms: Policy, projected: Bands) -> Allowance {
  claim result.counts.size == 1
  claim result.counts[0].posts == formula.earned_posts(projected, terms.minimum_posts)
  claim result.protected_limit == terms.protected_limit

  posts = formula.earned_posts(projected, terms.minimum_posts)
  Allowance {
    minimum_posts: terms.minimum_posts,
    protected_limit: terms.protected_limit,
    counts: [Count { from: terms.period.first, bands: projected, posts }],
  }
}

pub fn Allowance.posts_on(self, day: Day) -> Posts {
  @counts.last_where(count => count.from <= day)?.posts else @counts[0].posts
}
