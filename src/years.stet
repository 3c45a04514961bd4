// The routes for school years, each with the district's policy for it.
import error
import format
import json { Json }
import time { Date }
import server/http { Request, Response, SignedIn, Staff }
import server/verbs { Verbs }
import ./names { Code }
import ./period { Period }
import ./policy { AideRatios, ClassSizes, Policy, PolicyPosts }
import ./replies { Page, Wanted }
import ./state { database, State }

pub fn add_routes(edit router: http.Router<Text>) {
  router.read("GET /years", list)
  router.write("PUT /years/:year", save)
}

// Changes are checked a day at a time, so this limits their work.
const max_days = 731

data PolicyForm is Json {
  first_day: Date,
  last_day: Date,
  class_sizes: ClassSizes,
  minimum_posts: PolicyPosts,
  protected_limit: PolicyPosts,
  aide_ratios: AideRatios,
}

data YearReply is Json { year: Code, policy: format.Flat<PolicyForm> }

fn reply_for(year: Code, policy: Policy) -> YearReply {
  form = PolicyForm {
    first_day: policy.period.first_day(),
    last_day: policy.period.last_day(),
    class_sizes: policy.class_sizes,
    minimum_posts: policy.minimum_posts,
    protected_limit: policy.protected_limit,
    aide_ratios: policy.aide_ratios,
  }

  YearReply { year, policy: format.Flat(form) }
}

fn list(_: SignedIn<Text>, request: Request, wanted: Wanted) -> Page<YearReply> {
  database.read(request, state => {
    page =
      state.years.all().page(wanted.from, wanted.limit, (year, policy) => reply_for(year, policy))
    Page { items: page.items, next: page.next }
  })
}

fn save(caller: Staff<Text>, request: Request, year: Code, form: PolicyForm) -> Response {
  dates = period.between(form.first_day, form.last_day)
  error.check(
    dates.day_count() <= max_days,
    "a year has at most {max_days} days",
    code: "bad_dates",
  )
  policy = Policy {
    period: dates,
    class_sizes: form.class_sizes,
    minimum_posts: form.minimum_posts,
    protected_limit: form.protected_limit,
    aide_ratios: form.aide_ratios,
  }

  database.write(request, caller, (state, _) => {
    if overlaps_another(state, year, dates) {
      fail error.conflict("another year has some of those dates", code: "years_overlap")
    }

    // A new ratio or limit would change what schools have already been given.
    if state.allotments.count_under(year) > 0 {
      current = state.policy(year)
      if current != policy {
        fail error.conflict("schools have allotments under this policy", code: "year_in_use")
      }

      // An equal policy may have its bands or roles in another order, so it isn't saved either.
      return replies.saved(false, reply_for(year, current))
    }

    is_new = not state.years.has(year)
    state.years.put(year, policy)
    replies.saved(is_new, reply_for(year, policy))
  })
}

fn overlaps_another(state: State, year: Code, dates: Period) -> Bool {
  claim result == any other: Code {
    other != year and state.years.row(other) is some(terms) and terms.period.overlaps(dates)
  }

  for row in state.years.all() {
    if row.key() != year and row.value().period.overlaps(dates) { return true }
  }

  false
}
