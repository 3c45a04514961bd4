// The routes for the fall head count, and any recount after it.
import error
import json { Json }
import time { Date }
import server/http { Request, Response, SignedIn, Staff }
import server/verbs { Verbs }
import ./allotment { Allotment }
import ./allowance { Allowance, max_counts }
import ./formula { Enrollment, Posts, Students }
import ./names { Code }
import ./period { Day }
import ./refusals
import ./replies { Page, Wanted }
import ./state { database, State }
import ./next_post
import ./access { Viewer }

pub fn add_routes(edit router: http.Router<Text>) {
  router.read("GET /years/:year/head-counts", list)
  router.read("GET /years/:year/schools/:school/head-count", show)
  router.write("POST /years/:year/schools/:school/recounts", record)
  router.read("POST /years/:year/schools/:school/recounts/preview", preview)
  router.write("DELETE /years/:year/schools/:school/recounts/:number", withdraw)
}

// The new allowance applies from `first_day`.
data RecountForm is Json { first_day: Date, students: Enrollment }

// `gain` and `cut` are against the projection. `protected` is how many posts the school keeps
// beyond what its students earn.
pub data Report is Json {
  school: Code,
  is_recounted: Bool,
  first_day: Date,
  projected_posts: Posts,
  earned_posts: Posts,
  posts: Posts,
  gain: Int,
  cut: Int,
  protected: Int,
  students_for_next_post: Int,
  bands: List<BandReport>,
}

pub data BandReport is Json {
  band: Code,
  students: Students,
  classes: Int,
  students_for_next_post: Int,
}

fn report_for(school: Code, allowance: Allowance) -> Report {
  spec counted = allowance.counts[allowance.counts.size - 1]
  claim result.first_day.day_number() == counted.from
  claim result.projected_posts == allowance.counts[0].posts
  claim result.earned_posts
    == max(allowance.minimum_posts, counted.bands.sum(band => band.classes()))

  // `posts` is what hires are checked against, from the date that's shown.
  claim every day: Day {
    if day >= result.first_day.day_number() { allowance.posts_on(day) == result.posts }
  }

  claim result.posts == result.projected_posts + result.gain - result.cut
    and min(result.gain, result.cut) == 0
  claim result.posts == result.earned_posts + result.protected
  claim result.cut <= allowance.protected_limit and result.protected >= 0
  claim next_post.is_fewest(allowance, result.students_for_next_post)
  claim result.bands.size == counted.bands.size and every at, shown in result.bands {
    band = counted.bands[at]
    shown.band == band.name
      and shown.students == band.students
      and shown.classes == band.classes()
      and shown.students_for_next_post == next_post.in_band(allowance, at)
  }

  (projected, latest) = (allowance.counts[0], allowance.latest())
  earned_posts = formula.earned_posts(latest.bands, allowance.minimum_posts)
  Report {
    school,
    is_recounted: allowance.has_recount(),
    first_day: period.date_of(latest.from),
    projected_posts: projected.posts,
    earned_posts,
    posts: latest.posts,
    gain: max(latest.posts - projected.posts, 0),
    cut: max(projected.posts - latest.posts, 0),
    protected: latest.posts - earned_posts,
    students_for_next_post: next_post.fewest(allowance),
    bands: List.filled_by(latest.bands.size, at => BandReport {
      band: latest.bands[at].name,
      students: latest.bands[at].students,
      classes: latest.bands[at].classes(),
      students_for_next_post: next_post.in_band(allowance, at),
    }),
  }
}

fn list(caller: SignedIn<Text>, request: Request, year: Code, wanted: Wanted) -> Page<Report> {
  database.read(request, state => {
    _ = state.policy(year)
    viewer = access.viewer_for(caller)
    page = state.allotments.all()
      .under(year)
      .page(wanted.from, wanted.limit, ((_, school), row) => {
        if viewer.manages_code(state, school) { report_for(school, row.allowance) } else { none }
      })

    Page { items: page.items, next: page.next }
  })
}

fn show(caller: SignedIn<Text>, request: Request, year: Code, school: Code) -> Report {
  database.read(request, state => view(state, access.viewer_for(caller), year, school))
}

pub fn view(state: State, viewer: Viewer, year: Code, school: Code) -> Report {
  viewer.check_school(state, school)
  report_for(school, state.allotment(year, school).allowance)
}

fn record(
  caller: Staff<Text>,
  request: Request,
  year: Code,
  school: Code,
  form: RecountForm,
) -> Response {
  database.write(request, caller, (state, _) => {
    allotment = recounted(state, year, school, form)
    state.allotments.put((year, school), allotment)
    http.json_of(201, report_for(school, allotment.allowance))
  })
}

// A recount can't be withdrawn once its posts are used, so the office can see its report first.
fn preview(
  _: Staff<Text>,
  request: Request,
  year: Code,
  school: Code,
  form: RecountForm,
) -> Report {
  database.read(
    request,
    state => report_for(school, recounted(state, year, school, form).allowance),
  )
}

fn recounted(state: State, year: Code, school: Code, form: RecountForm) -> Allotment {
  // It adds the count that was sent, and changes nothing else.
  claim if succeeds {
    count = result.allowance.latest()
    state.allotments.row((year, school)) is some(was)
      and state.years.row(year) is some(policy)
      and count.from == form.first_day.day_number()
      and formula.are_bands_of(count.bands, form.students, policy)
      and count.posts == was.allowance.posts_for(count.bands)
      and result.allowance.counts == was.allowance.counts + [count]
      and identical(result, Allotment { ..was, allowance: result.allowance })
  }

  terms = state.policy(year)
  var allotment = state.allotment(year, school)
  latest = allotment.allowance.latest()
  from = terms.period.part(form.first_day, none).first
  bands = formula.bands_for(form.students, terms)

  // A band that was forgotten would otherwise count as having lost all of its students.
  if latest.bands.any(band => not form.students.has(band.name)) {
    fail error.bad_request("a recount needs each of the school's grade bands", code: "missing_band")
  }

  if from < latest.from {
    fail error.conflict("a recount can't start before the last one", code: "out_of_order")
  }

  if allotment.allowance.counts.size >= max_counts {
    fail error.conflict("a school has at most {max_counts} counts a year", code: "too_many")
  }

  allotment.allowance.recount(from, bands)
  allotment
}

// `number` is the recount's place in the school's counts, where the projection is 0.
fn withdraw(
  caller: Staff<Text>,
  request: Request,
  year: Code,
  school: Code,
  number: Int,
) -> Response {
  database.write(request, caller, (state, _) => {
    allotment = without_recount(state, year, school, number)
    state.allotments.put((year, school), allotment)
    http.json_of(200, report_for(school, allotment.allowance))
  })
}

fn without_recount(state: State, year: Code, school: Code, number: Int) -> Allotment {
  // It removes the recount that was named, which is the latest, and changes nothing else.
  claim if succeeds {
    state.allotments.row((year, school)) is some(was)
      and 1 <= number
      and number == was.allowance.counts.size - 1
      and result.allowance.counts == was.allowance.counts[..number]
      and identical(result, Allotment { ..was, allowance: result.allowance })
  }

  var staffing = state.staffing(year, school)
  latest = staffing.allotment.allowance.counts.size - 1
  if not (1 <= number <= latest) { fail error.not_found("there's no such recount") }
  if number < latest {
    fail error.conflict("only the latest recount can be withdrawn", code: "not_latest")
  }

  staffing.allotment.allowance.withdraw_recount()
  if staffing.first_day_beyond_counts() is some(day) { fail refusals.recount_in_use(day) }
  staffing.allotment
}
