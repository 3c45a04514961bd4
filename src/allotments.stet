// The routes with which the office gives a school its positions for a year.
import json { Json }
import time { Date }
import server/http { Request, Response, SignedIn, Staff }
import server/verbs { Verbs }
import ./access { Viewer }
import ./allotment { Allotment, Granted }
import ./allowance { Allowance }
import ./formula { Enrollment, Posts, Students }
import ./names { Code }
import ./period
import ./refusals
import ./replies
import ./state { database, State }

pub fn add_routes(edit router: http.Router<Text>) {
  router.read("GET /years/:year/schools/:school", show)
  router.write("PUT /years/:year/schools/:school", project)
  router.write("DELETE /years/:year/schools/:school", withdraw)
}

pub data CountReply is Json { first_day: Date, students: Map<Code, Students>, posts: Posts }
pub data AllotmentReply is Json { counts: List<CountReply>, grants: Map<Code, Granted> }

fn reply_for(allotment: Allotment) -> AllotmentReply {
  counts = allotment.allowance.counts.map(count => CountReply {
    first_day: period.date_of(count.from),
    students: Map.of(count.bands, band => (band.name, band.students)),
    posts: count.posts,
  })

  AllotmentReply { counts, grants: allotment.grants }
}

fn show(caller: SignedIn<Text>, request: Request, year: Code, school: Code) -> AllotmentReply {
  database.read(request, state => view(state, access.viewer_for(caller), year, school))
}

pub fn view(state: State, viewer: Viewer, year: Code, school: Code) -> AllotmentReply {
  viewer.check_school(state, school)
  reply_for(state.allotment(year, school))
}

data Projection is Json { students: Enrollment }

fn project(
  caller: Staff<Text>,
  request: Request,
  year: Code,
  school: Code,
  form: Projection,
) -> Response {
  database.write(request, caller, (state, tx) => {
    access.writer_for(tx).check_school(state, school)
    terms = state.policy(year)
    former = state.allotments.get((year, school))

    // Otherwise a new projection would be a way around the protected limit.
    if former is some(given) and given.allowance.has_recount() {
      fail refusals.allotment_in_use("the allotment is in use, so only a recount can change it")
    }

    allowance = Allowance(terms, formula.bands_for(form.students, terms))
    allotment = match former {
      some(given) => Allotment { ..given, allowance }
      none => Allotment { allowance, grants: Map() }
    }

    state.allotments.put((year, school), allotment)
    if state.staffing(year, school).first_day_beyond_counts() is some(day) {
      fail refusals.projection_too_small(day)
    }

    replies.saved(former is none, reply_for(allotment))
  })
}

fn withdraw(caller: Staff<Text>, request: Request, year: Code, school: Code) -> Response {
  database.write(request, caller, (state, _) => {
    if not state.staffing(year, school).is_unused() {
      fail refusals.allotment_in_use("the allotment is in use, so it can't be withdrawn")
    }

    state.allotments.remove((year, school))
    http.empty(204)
  })
}
