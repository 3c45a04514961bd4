// These break each rule on purpose. The routes never do, so nothing else would notice if one were
// weakened.
import ./access { Rank }
import ./allotment { Allotment }
import ./assignment { Fte, Share }
import ./formula { Band, Students }
import ./leave { Leave }
import ./period { Period }
import ./policy { Policy }
import ./schedule { Schedule }
import ./state { Fund, School }

const whole_year = Period { first: 0, last: 9 }

fn terms() -> Policy {
  Policy {
    period: whole_year,
    class_sizes: Map.of_pairs([("all", 20)]),
    minimum_posts: 0,
    protected_limit: 1,
    aide_ratios: Map.of_pairs([("aide", 2)]),
  }
}

fn allowance_for(students: Students) -> Allowance {
  Allowance(terms(), [Band { name: "all", class_size: 20, students }])
}

fn assign(edit state: State, role: Code, fund: Code?, fte: Share) {
  var schedule = Schedule()
  _ = schedule.add(Assignment {
    id: "a",
    year: "y",
    school: "oak",
    role,
    fund,
    fte,
    period: whole_year,
  })

  state.employees.put("e{state.employees.size()}", Employee { name: "Sam", schedule })
}

fn change_oak(edit state: State, change: fn(edit Allotment)) {
  _ = state.allotments.update(("y", "oak"), row => change(edit row))
}

// Pat leads Oak, which has half of its one teaching post and half of its one restricted post
// filled.
fn one_school() -> State {
  var before = State {}
  before.schools.put("oak", School { name: "Oak", principals: ["pat"] })
  before.years.put("y", terms())
  before.funds.put(("y", "title-1"), Fund { eligible_roles: ["coach"] })
  grants = Map.of_pairs([(Code("title-1"), allotment.Granted(1))])
  before.allotments.put(("y", "oak"), Allotment { allowance: allowance_for(20), grants })
  assign(edit before, "teacher", none, 0.5)
  assign(edit before, "coach", "title-1", 0.5)
  before
}

// Returns the rule that the edit breaks, or "".
fn broken_from(before: State, user: Str, rank: Rank, make_edit: fn(edit State)) -> Text {
  var after = copy before, tx = saved_state.fake_tx(user, Moment.epoch(), Int(rank))
  make_edit(edit after)
  saved_state.run_rules(before, after, edit tx)
  tx.broken_rule.map(rule => "{rule.text()}") else ""
}

fn broken_by(user: Str, rank: Rank, make_edit: fn(edit State)) -> Text {
  broken_from(one_school(), user, rank, make_edit)
}

fn by_office(make_edit: fn(edit State)) -> Text { broken_by("olga", :office, make_edit) }

test "hires, conversions and grants stay within the allowance" {
  expect by_office(state => assign(edit state, "teacher", none, 0.5)) == ""
  expect by_office(state => assign(edit state, "teacher", none, 0.51)).contains("no hire")
  expect by_office(
    state => change_oak(edit state, row => row.conversions.shift("aide", whole_year, 0.5))
  ) == ""
  expect by_office(
    state => change_oak(edit state, row => row.conversions.shift("aide", whole_year, 0.51))
  ).contains("no conversion")
  expect by_office(state => change_oak(edit state, row => row.grants.clear())).contains("or grant")
}

test "each part of a split has to fit" {
  // Oak has no aide time, and Elm has no allotment.
  (school, role) = each(("oak", "aide"), ("elm", "teacher"))
  expect by_office(state => {
    assign(edit state, "teacher", none, 0.25)
    _ = state.employees.update("e2", row => {
      _ = row.schedule.add(Assignment { ..row.schedule.assignments[0], id: "b", school, role })
    })
  }).contains("no hire")
}

test "no aide is hired with a post that a recount has cut" {
  students = each(0, 20)
  broken = by_office(state => {
    change_oak(edit state, row => {
      row.conversions.shift("aide", whole_year, 0.5)
      row.allowance.recount(5, allowance_for(students).latest().bands)
    })

    assign(edit state, "aide", none, 1)
  })

  expect if students == 0 { broken.contains("no hire") } else { broken == "" }
}

test "a recount in the same change doesn't excuse a conversion or a grant" {
  // Oak's 40 students earn 2 posts, and its 0 earn none.
  expect with_recount(40, row => row.conversions.shift("aide", whole_year, 1.5)) == ""
  expect with_recount(40, row => row.conversions.shift("aide", whole_year, 1.51))
    .contains("no conversion")
  expect with_recount(0, _ => {}) == ""
  expect with_recount(0, row => row.conversions.shift("aide", whole_year, 0.01))
    .contains("no conversion")
  expect with_recount(0, row => row.grants["title-1"] = 0.5) == ""
  expect with_recount(0, row => row.grants["title-1"] = 0.49).contains("or grant")
}

fn with_recount(students: Students, change: fn(edit Allotment)) -> Text {
  by_office(state => change_oak(edit state, row => {
    row.allowance.recount(0, allowance_for(students).latest().bands)
    change(edit row)
  }))
}

test "one recount is withdrawn at a time, and only if the other counts cover the posts in use" {
  expect with_withdrawals(1, converted: 0.5) == ""
  expect with_withdrawals(1, converted: 0.51).contains("its posts are in use")
  expect with_withdrawals(2, converted: 0).contains("only a recount")
}

// Oak's second recount has raised it from 1 post to 2.
fn with_withdrawals(times: Int, converted: Fte) -> Text {
  var before = one_school()
  change_oak(edit before, row => {
    for students in [20, 40] {
      row.allowance.recount(0, allowance_for(students).latest().bands)
    }

    row.conversions.shift("aide", whole_year, converted)
  })

  broken_from(before, "olga", :office, state => change_oak(edit state, row => {
    for _ in 0..times { row.allowance.withdraw_recount() }
  }))
}

test "a new allotment can't have more converted than it holds" {
  expect with_new_allotment(1) == ""
  expect with_new_allotment(1.01).contains("no conversion")
}

fn with_new_allotment(converted: Fte) -> Text {
  var row = Allotment { allowance: allowance_for(20), grants: Map() }
  row.conversions.shift("aide", whole_year, converted)
  by_office(state => state.allotments.put(("y", "elm"), row))
}

test "restricted positions pay only for eligible roles" {
  expect by_office(state => assign(edit state, "coach", "title-1", 0.5)) == ""
  expect by_office(state => assign(edit state, "nurse", "title-1", 0.5)).contains("eligible")
  expect by_office(state => state.funds.remove(("y", "title-1"))).contains("eligible")
  expect with_roles(["nurse", "coach"]) == ""
  expect with_roles(["nurse"]).contains("eligible")
}

fn with_roles(eligible_roles: Roles) -> Text {
  by_office(state => state.funds.put(("y", "title-1"), Fund { eligible_roles }))
}

test "a projection is replaced only before a recount, and only if it covers the posts in use" {
  expect by_office(state => change_oak(edit state, row => row.allowance = allowance_for(1))) == ""
  expect by_office(state => change_oak(edit state, row => row.allowance = allowance_for(0)))
    .contains("replaced while its posts are in use")

  var recounted = one_school()
  change_oak(edit recounted, row => row.allowance.recount(5, allowance_for(20).latest().bands))
  expect broken_from(recounted, "olga", :office, state => {
    change_oak(edit state, row => row.allowance = allowance_for(40))
  }).contains("only a recount")
}

test "what a school has been given isn't taken away" {
  expect by_office(state => state.allotments.remove(("y", "oak"))).contains("only a recount")
  expect by_office(state => state.years.put("y", Policy { ..terms(), protected_limit: 2 }))
    .contains("policy")
  expect by_office(state => state.schools.remove("oak")).contains("never removed")
}

test "a principal changes only their own schools' staffing" {
  expect broken_by("pat", :principal, state => end_first(edit state)) == ""
  expect broken_by("eli", :principal, state => end_first(edit state)).contains("their own")
  expect broken_by("pat", :principal, state => convert_some(edit state)) == ""
  expect broken_by("eli", :principal, state => convert_some(edit state)).contains("their own")

  expect broken_by("pat", :principal, state => match each(0..6) {
    0 => change_oak(edit state, row => row.grants["title-1"] = 9)
    1 => change_oak(edit state, row => row.allowance.recount(5, allowance_for(99).latest().bands))
    2 => state.funds.put(("y", "title-2"), Fund { eligible_roles: ["nurse"] })
    3 => state.admins_removed += 1
    4 => state.invitations.put([0; 32], 1)
    else => assign(edit state, "teacher", none, 0.5)  // This adds an employee.
  }).contains("their own")
}

fn end_first(edit state: State) {
  _ = state.employees.update("e0", row => row.schedule.end(0, 5))
}

fn convert_some(edit state: State) {
  change_oak(edit state, row => row.conversions.shift("aide", whole_year, 0.5))
}

fn short_leave() -> Leave {
  Leave { id: "away", fte: 0.4, period: Period { first: 2, last: 7 } }
}

fn half_cover() -> Assignment {
  Assignment {
    id: "c",
    year: "y",
    school: "oak",
    role: "teacher",
    fund: none,
    fte: 0.2,
    period: short_leave().period,
    covers: "away",
  }
}

// Oak's teacher is on leave, and its coach covers half of that.
fn during_leave(make_edit: fn(edit State)) -> Text {
  var before = one_school()
  change_schedule(edit before, "e0", it => it.set_leaves(0, [short_leave()]))
  change_schedule(edit before, "e1", it => { expect it.add(half_cover()) is none })
  broken_from(before, "olga", :office, make_edit)
}

fn change_schedule(edit state: State, employee: Code, change: fn(edit Schedule)) {
  expect state.employees.update(employee, row => change(edit row.schedule))
}

fn with_cover(new: Assignment) -> Text {
  during_leave(state => change_schedule(edit state, "e1", it => { expect it.add(new) is none }))
}

test "a new cover has to fit its leave, and have its post's school, role and fund" {
  second = Assignment { ..half_cover(), id: "d" }
  expect with_cover(second) == ""
  for bad in [
    Assignment { ..second, fte: 0.21 },
    Assignment { ..second, period: Period { first: 1, last: 2 } },
    Assignment { ..second, period: Period { first: 8, last: 8 } },
    Assignment { ..second, covers: "another" },
    Assignment { ..second, year: "z" },
    Assignment { ..second, school: "elm" },
    Assignment { ..second, role: "aide" },
    Assignment { ..second, fund: "title-1" },
  ] {
    expect with_cover(bad).contains("covers stay within")
  }
}

test "a cover isn't extended without its leave" {
  (held, with_leave) = (half_cover(), each(false, true))
  broken = during_leave(state => {
    longer = Leave { ..short_leave(), period: Period { first: 2, last: 8 } }
    if with_leave {
      change_schedule(edit state, "e0", it => it.set_leaves(0, [longer]))
    }

    change_schedule(edit state, "e1", it => {
      one_more_day = Extension.of(held, short_leave(), 8)
      expect it.shortfall_for(one_more_day) is none
      it.extend_covers(one_more_day)
    })
  })

  expect if with_leave { broken == "" } else { broken.contains("covers stay within") }
}

test "a leave isn't ended without its covers" {
  (way, ends_covers) = (each(0..4), each(false, true))
  broken = during_leave(state => {
    change_schedule(edit state, "e0", it => match way {
      0 => it.set_leaves(0, [])
      1 => it.set_leaves(0, [Leave { ..short_leave(), fte: 0.19 }])
      2 => it.end(0, 6)
      else => it.cancel(0)
    })

    if ends_covers {
      state.end_covers(Ending.of_leave(half_cover(), "away", none))
    }
  })

  expect if ends_covers { broken == "" } else { broken.contains("covers stay within") }
}
