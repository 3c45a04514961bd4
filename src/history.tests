// Nothing is ever deleted, so a request mustn't pay for the years before its own. These build the
// state directly, and slow/history.py does the same through the built server.
import tasks
import ./allotment { Allotment }
import ./allowance { Allowance }
import ./assignment { Assignment }
import ./ending { Ending }
import ./extension { Extension }
import ./formula { Band }
import ./leave { Leave }
import ./names { Code }
import ./period { Day, Period }
import ./policy { Policy }
import ./schedule { Schedule }
import ./state { Employee, Fund, State }

const substitutes = 200

fn add_year(edit state: State, year: Code, dates: Period) {
  terms = Policy {
    period: dates,
    class_sizes: Map.of_pairs([("all", 20)]),
    minimum_posts: 1_000,
    protected_limit: 1,
    aide_ratios: Map(),
  }

  state.years.put(year, terms)
  state.funds.put((year, "title-1"), Fund { eligible_roles: ["teacher", "coach"] })
  state.allotments.put((year, "oak"), Allotment {
    allowance: Allowance(terms, [Band { name: "all", class_size: 20, students: 0 }]),
    grants: Map.of_pairs([("title-1", 1_000)]),
  })
}

fn work_a_day(edit schedule: Schedule, year: Code, day: Day) {
  expect schedule.add(Assignment {
    id: "{day}",
    year,
    school: "oak",
    role: "teacher",
    fund: "title-1",
    fte: 1,
    period: Period { first: day, last: day },
  }) is none
}

// Each substitute has worked 700 days at Oak in the past, and works one there in the new year.
fn old_district() -> State {
  var state = State {}, schedule = Schedule()
  add_year(edit state, "past", Period { first: 0, last: 699 })
  add_year(edit state, "new", Period { first: 700, last: 709 })
  for day in 0..700 { work_a_day(edit schedule, "past", day) }
  work_a_day(edit schedule, "new", 700)
  for n in 0..substitutes {
    state.employees.put("e{n}", Employee { name: "Sam", schedule })
  }

  state
}

test "a school's staffing takes no memory for its staff's earlier years" {
  state = old_district()
  found = tasks.isolated(limits: tasks.Limits { memory: 2 << 20 }, () => {
    state.staffing("new", "oak").assignments.size
  })

  expect found == substitutes
}

const decade_of_days = 7_000

// Twenty substitutes have each worked at Oak for ten years. Their two days in the new year were
// entered before and after all of those.
fn long_serving() -> State {
  var state = State {}, schedule = Schedule()
  add_year(edit state, "new", Period { first: decade_of_days, last: decade_of_days + 9 })
  work_a_day(edit schedule, "new", decade_of_days)
  for day in 0..decade_of_days { work_a_day(edit schedule, "y{day / 700}", day) }
  work_a_day(edit schedule, "new", decade_of_days + 1)
  for n in 0..20 {
    state.employees.put("e{n}", Employee { name: "Sam", schedule })
  }

  state
}

// A test counts steps for this, so it doesn't depend on the machine.
const quick = tasks.Limits { cpu: :total(50ms) }

test "a school's staffing takes no time for its staff's earlier years" {
  state = long_serving()
  tasks.isolated(limits: quick, () => {
    for _ in 0..500 { expect state.staffing("new", "oak").assignments.size == 40 }
  })
}

test "nor does finding the covers of a leave that's extended or ended" {
  dates = Period { first: decade_of_days + 5, last: decade_of_days + 9 }
  away = Leave { id: "away", fte: 1, period: dates.until(dates.first) }
  held = Assignment {
    id: "held",
    year: "new",
    school: "oak",
    role: "teacher",
    fund: none,
    fte: 1,
    period: dates,
    leaves: [away],
  }

  var before = long_serving()
  before.employees.put("tom", employee_with(held))
  longer = Assignment { ..held, leaves: [Leave { ..away, period: dates }] }
  tasks.isolated(limits: quick, () => {
    var state = copy before
    for _ in 0..500 {
      state.save_extension("tom", employee_with(longer), Extension.of(held, away, dates.last))
      state.save_ending("tom", employee_with(held), Ending.of_leave(held, away.id, dates.first))
    }

    expect state.employee("tom").schedule.assignments == [held]
  })
}

fn employee_with(held: Assignment) -> Employee {
  var schedule = Schedule()
  expect schedule.add(held) is none
  Employee { name: "Sam", schedule }
}
