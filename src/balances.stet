// The route that shows a school's positions through the year, and which of them are vacant.
import json { Json }
import time { Date }
import server/http { Request, SignedIn }
import server/verbs { Verbs }
import ./access { Viewer }
import ./assignment { Fte, Pool, load_on }
import ./names { Code }
import ./period { Day }
import ./staffing { Staffing }
import ./state { database, State }

pub fn add_routes(edit router: http.Router<Text>) {
  router.read("GET /years/:year/schools/:school/balance", show)
}

// A run of days on which nothing changes. Only a recount can leave a school `over`.
pub data Stretch is Json {
  first_day: Date,
  last_day: Date,
  allowed: Fte,
  assigned: Fte,
  vacant: Fte,
  over: Fte,
}

// `aides` is by role.
pub data BalanceReply is Json {
  teaching: List<Stretch>,
  aides: Map<Code, List<Stretch>>,
  funds: Map<Code, List<Stretch>>,
}

fn show(caller: SignedIn<Text>, request: Request, year: Code, school: Code) -> BalanceReply {
  database.read(request, state => view(state, access.viewer_for(caller), year, school))
}

pub fn view(state: State, viewer: Viewer, year: Code, school: Code) -> BalanceReply {
  viewer.check_school(state, school)
  reply_for(state.staffing(year, school))
}

pub fn reply_for(school: Staffing) -> BalanceReply {
  (roles, funds) = (school.terms.aide_ratios.keys(), school.allotment.grants.keys())
  BalanceReply {
    teaching: stretches(school, :teaching),
    aides: Map.of(roles, role => (role, stretches(school, :aide(role)))),
    funds: Map.of(funds, fund => (fund, stretches(school, :restricted(fund)))),
  }
}

spec fn Stretch.covers(self, day: Int) -> Bool {
  @first_day.day_number() <= day <= @last_day.day_number()
}

spec fn Stretch.is_right(self, school: Staffing, pool: Pool) -> Bool {
  @vacant.units - @over.units == @allowed.units - @assigned.units
    and min(@vacant.units, @over.units) == 0
    and every day: Day {
      if @covers(day) {
        @assigned.units == school.filled(pool, day)
          and @allowed.units == school.allotment.room(school.terms, pool, day)
      }
    }
}

fn stretches(school: Staffing, pool: Pool) -> List<Stretch> {
  spec year = school.terms.period
  claim every stretch in result { stretch.is_right(school, pool) }
  claim every day in year.first..=year.last {
    any stretch in result { stretch.covers(day) }
  }

  paid = school.paid_from(pool)
  var found = List<Stretch>()
  for day in school.terms.period.first..=school.terms.period.last {
    invariant every stretch in found { stretch.is_right(school, pool) }
    invariant if found.last() is some(open) { open.covers(day - 1) and not open.covers(day) }

    date = period.date_of(day)
    (allowed, assigned) = (school.allowed_on(pool, day), load_on(paid, day))
    if edit found.last() is some(last) and last.allowed == allowed and last.assigned == assigned {
      last.last_day = date
      continue
    }

    (vacant, over) = (max(allowed - assigned, 0), max(assigned - allowed, 0))
    found.push(Stretch { first_day: date, last_day: date, allowed, assigned, vacant, over })
  }

  found
}
