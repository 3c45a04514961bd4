// A school's teaching posts for one year.
import server/store
import ./formula { Bands, Posts }
import ./period { Day }
import ./policy { Policy, PolicyPosts }

// The school holds `posts` from the day `from`.
pub data Count { from: Day, bands: Bands, posts: Posts }

pub const max_counts = 100
pub type Counts = List<Count> where 1 <= it.size <= max_counts

// The first count is the enrollment that was projected, and the rest are recounts.
pub type Allowance {
  pub readonly minimum_posts: PolicyPosts,
  pub readonly protected_limit: PolicyPosts,
  pub readonly counts: Counts,
}
  // allow(slow-guard): there are at most 100 counts, of at most 50 bands
  claim every count in @counts {
    count.posts >= @minimum_posts and count.posts >= count.bands.sum(band => band.classes())
  }
  // allow(slow-guard): there are at most 100 counts
  claim every later in 0..@counts.size {
    every earlier in 0..later {
      @counts[earlier].from <= @counts[later].from
        and @counts[earlier].posts - @counts[later].posts <= @protected_limit
    }
  }

pub Allowance is store.Row

pub fn Allowance.new(terms: Policy, projected: Bands) -> Allowance {
  claim result.counts.size == 1
  claim result.counts[0].from == terms.period.first and result.counts[0].bands == projected
  claim result.counts[0].posts == formula.earned_posts(projected, terms.minimum_posts)
  claim result.protected_limit == terms.protected_limit
    and result.minimum_posts == terms.minimum_posts

  posts = formula.earned_posts(projected, terms.minimum_posts)
  Allowance {
    minimum_posts: terms.minimum_posts,
    protected_limit: terms.protected_limit,
    counts: [Count { from: terms.period.first, bands: projected, posts }],
  }
}

pub fn Allowance.posts_on(self, day: Day) -> Posts {
  // Each count applies from its own first day until the next count's.
  claim every at, count in @counts {
    if count.from <= day and (at == @counts.size - 1 or day < @counts[at + 1].from) {
      result == count.posts
    }
  }

  @counts.last_where(count => count.from <= day)?.posts else @counts[0].posts
}

pub fn Allowance.latest(self) -> Count { @counts[@counts.size - 1] }

pub fn Allowance.has_recount(self) -> Bool {
  // The routes share this with a rule in safeguards.stet, so one slip would get past both.
  claim result == (@counts.size != 1)

  @counts.size > 1
}

pub fn Allowance.most_posts(self) -> Posts {
  claim every count in @counts { count.posts <= result }
  claim any count in @counts { count.posts == result }

  @counts.max_by(count => count.posts)?.posts else panic("there's always a projection")
}

// What the students earn, unless that's more than the protected limit below the most that the
// school has held. Measuring from the most keeps several recounts from adding up to a larger cut.
pub fn Allowance.posts_for(self, bands: Bands) -> Posts {
  spec earned = formula.earned_posts(bands, @minimum_posts)
  claim result >= earned and every count in @counts { count.posts - result <= @protected_limit }
  claim result == earned or any count in @counts { count.posts - result == @protected_limit }

  max(formula.earned_posts(bands, @minimum_posts), @most_posts() - @protected_limit)
}

pub fn Allowance.recount(edit self, from: Day, bands: Bands) {
  require @counts.size < max_counts and from >= @latest().from
  claim every day: Day {
    @posts_on(day) >= (old self).posts_on(day) - old @protected_limit
  }

  claim every day: Day {
    @posts_on(day)
      == if day < from { (old self).posts_on(day) } else { (old self).posts_for(bands) }
  }

  @counts.push(Count { from, bands, posts: @posts_for(bands) })
}

// Leaves the allowance as it was before its latest recount.
pub fn Allowance.withdraw_recount(edit self) {
  require @has_recount()
  claim @counts == (old @counts)[..old @counts.size - 1]

  @counts.truncate(@counts.size - 1)
}

// However many recounts there have been, no date is cut by more than the limit from an earlier one.
pub proof fn cuts_stay_within_limit(allowance: Allowance, earlier: Day, later: Day) {
  require earlier <= later
  claim allowance.posts_on(earlier) - allowance.posts_on(later) <= allowance.protected_limit
}
