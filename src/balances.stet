// The route that shows a school's positions through the year, and which of them are vacant.
import json { Json }
import time { Date }
import server/http { Request, SignedIn }
import server/verbs { Verbs }
import ./access { Viewer }
import ./assignment { Fte, Pool, daily_leave, daily_loads }
import ./names { Code }
import ./period { Day }
import ./staffing { Staffing }
import ./state { database, State }

pub fn add_routes(edit router: http.Router<Text>) {
  router.read("GET /years/:year/schools/:school/balance", show)
}

// A run of days on which nothing changes. Only a recount or its withdrawal leaves a school `over`.
// `on_leave` is part of `assigned`, and `uncovered` is the part of that with no substitute.
pub data Stretch is Json {
  first_day: Date,
  last_day: Date,
  allowed: Fte,
  assigned: Fte,
  vacant: Fte,
  over: Fte,
  on_leave: Fte,
  uncovered: Fte,
}

// `aides` is by role.
pub data BalanceReply is Json {
  teaching: List<Stretch>,
  aides: Map<Code, List<Stretch>>,
  funds: Map<Code, List<Stretch>>,
}

fn show(caller: SignedIn<Text>, request: Request, year: Code, school: Code) -> BalanceReply {
  database.read(request, state => view(state, access.viewer_for(caller), year, school))
}

pub fn view(state: State, viewer: Viewer, year: Code, school: Code) -> BalanceReply {
  viewer.check_school(state, school)
  reply_for(state.staffing(year, school))
}

pub fn reply_for(school: Staffing) -> BalanceReply {
  claim shows(result.teaching, school, :teaching)
  claim every role, _ in school.terms.aide_ratios {
    result.aides.get(role) is some(shown) and shows(shown, school, :aide(role))
  }

  claim every fund, _ in school.allotment.grants {
    result.funds.get(fund) is some(shown) and shows(shown, school, :restricted(fund))
  }

  var reply = BalanceReply { teaching: stretches(school, :teaching), aides: Map(), funds: Map() }
  for role, _ in school.terms.aide_ratios { reply.aides[role] = stretches(school, :aide(role)) }
  for fund, _ in school.allotment.grants {
    reply.funds[fund] = stretches(school, :restricted(fund))
  }

  reply
}

spec fn Stretch.covers(self, day: Int) -> Bool {
  @first_day.day_number() <= day <= @last_day.day_number()
}

spec fn Stretch.is_right(self, school: Staffing, pool: Pool) -> Bool {
  @vacant.units - @over.units == @allowed.units - @assigned.units
    and min(@vacant.units, @over.units) == 0
    and every day: Day {
      if @covers(day) {
        school.terms.period.first <= day <= school.terms.period.last
          and @assigned.units == school.filled(pool, day)
          and @allowed.units == school.allotment.room(school.terms, pool, day)
          and @on_leave.units == school.on_leave(pool, day)
          and @uncovered.units == @on_leave.units - school.covered(pool, day)
      }
    }
}

// The stretches have the pool's figures for each of the year's dates, and for no other.
spec fn shows(shown: [Stretch], school: Staffing, pool: Pool) -> Bool {
  year = school.terms.period
  shown.all(stretch => stretch.is_right(school, pool)) and every day in year.first..=year.last {
    any stretch in shown { stretch.covers(day) }
  }
}

fn stretches(school: Staffing, pool: Pool) -> List<Stretch> {
  claim shows(result, school, pool)

  (year, paid) = (school.terms.period, school.paid_from(pool))
  (loads, away) = (daily_loads(paid, year), daily_leave(paid, year))
  covered = daily_loads(school.covers_in(pool), year)
  var found = List<Stretch>()
  for day in year.first..=year.last {
    invariant every stretch in found { stretch.is_right(school, pool) }
    invariant if found.last() is some(open) { open.covers(day - 1) and not open.covers(day) }

    (date, at) = (period.date_of(day), day - year.first)
    (allowed, assigned) = (school.allowed_on(pool, day), loads[at])
    (on_leave, uncovered) = (away[at], away[at] - covered[at])
    if edit found.last() is some(last)
        and last.allowed == allowed
        and last.assigned == assigned
        and last.on_leave == on_leave
        and last.uncovered == uncovered {
      last.last_day = date
      continue
    }

    (vacant, over) = (max(allowed - assigned, 0), max(assigned - allowed, 0))
    found.push(Stretch {
      first_day: date,
      last_day: date,
      allowed,
      assigned,
      vacant,
      over,
      on_leave,
      uncovered,
    })
  }

  found
}
