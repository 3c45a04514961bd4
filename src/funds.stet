// The routes for restricted funds: which roles each pays for, and how many positions it gives a
// school.
import error
import json { Json }
import server/http { Request, Response, SignedIn, Staff }
import server/verbs { Verbs }
import ./allotment { Granted, max_grants }
import ./assignment { Pool }
import ./names { Code }
import ./replies { Page, Wanted }
import ./state { database, dropped_roles, Fund, Roles }

pub fn add_routes(edit router: http.Router<Text>) {
  router.read("GET /years/:year/funds", list)
  router.write("PUT /years/:year/funds/:fund", save)
  router.write("PUT /years/:year/schools/:school/grants/:fund", grant)
}

data FundReply is Json { fund: Code, eligible_roles: Roles }

fn list(_: SignedIn<Text>, request: Request, year: Code, wanted: Wanted) -> Page<FundReply> {
  database.read(request, state => {
    _ = state.policy(year)
    page = state.funds.all().under(year).page(wanted.from, wanted.limit, ((_, fund), row) => {
      FundReply { fund, eligible_roles: row.eligible_roles }
    })

    Page { items: page.items, next: page.next }
  })
}

data FundForm is Json { eligible_roles: Roles }

fn save(caller: Staff<Text>, request: Request, year: Code, fund: Code, form: FundForm) -> Response {
  database.write(request, caller, (state, _) => {
    _ = state.policy(year)
    former = state.funds.get((year, fund))
    row = Fund { eligible_roles: form.eligible_roles }
    if dropped_roles(former, row).any(role => state.pays_for(year, fund, role)) {
      fail error.conflict("the fund pays for a role that isn't listed", code: "role_in_use")
    }

    state.funds.put((year, fund), row)
    replies.saved(former is none, FundReply { fund, eligible_roles: form.eligible_roles })
  })
}

data Grant is Json { fte: Granted }

// Sets the school's positions from a fund, for the whole year. A grant of 0 removes it.
fn grant(
  caller: Staff<Text>,
  request: Request,
  year: Code,
  school: Code,
  fund: Code,
  form: Grant,
) -> Response {
  database.write(request, caller, (state, _) => {
    var staffing = state.staffing(year, school)
    if not state.funds.has((year, fund)) { fail error.not_found("there's no such fund") }

    edit grants = staffing.allotment.grants
    grants[fund] = form.fte
    grants.retain((_, fte) => fte > 0)
    if grants.size > max_grants {
      fail error.conflict("a school has at most {max_grants} grants", code: "too_many")
    }

    if staffing.shortfall(Pool.restricted(fund), staffing.terms.period, 0) is not none {
      fail error.conflict("the school has assigned more than that", code: "grant_in_use")
    }

    state.allotments.put((year, school), staffing.allotment)
    http.json_of(200, form)
  })
}
