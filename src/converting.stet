// The route with which principals convert teaching posts to aide time, and back.
import error
import json { Json }
import time { Date }
import server/http { Request, Response, SignedIn }
import server/verbs { Verbs }
import ./access
import ./balances
import ./names { Code }
import ./refusals
import ./staffing { Amount }
import ./state { database }

pub fn add_routes(edit router: http.Router<Text>) {
  router.write("POST /years/:year/schools/:school/conversions", convert)
}

type Direction = to_aide | to_teaching

// `posts` is teaching time, in either direction. A date that's left out is the year's.
data ConversionForm is Json {
  direction: Direction,
  role: Code,
  posts: Amount,
  first_day: Date?,
  last_day: Date?,
}

fn convert(
  caller: SignedIn<Text>,
  request: Request,
  year: Code,
  school: Code,
  form: ConversionForm,
) -> Response {
  database.write(request, caller, (state, tx) => {
    access.writer_for(tx).check_school(state, school)
    var staffing = state.staffing(year, school)
    dates = staffing.terms.period.part(form.first_day, form.last_day)
    if not staffing.terms.aide_ratios.has(form.role) {
      fail error.bad_request("the year has no ratio for that role", code: "unknown_role")
    }

    match form.direction {
      :to_aide => if staffing.convert_to_aide(form.role, dates, form.posts) is some(short) {
        fail refusals.over_allowance(short)
      }
      :to_teaching => if staffing.convert_back(form.role, dates, form.posts) is some(short) {
        fail refusals.not_returnable(short)
      }
    }

    state.allotments.put((year, school), staffing.allotment)
    http.json_of(200, balances.reply_for(staffing))
  })
}
