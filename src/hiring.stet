// The route with which principals hire staff and substitutes.
import error
import json { Json }
import time { Date }
import server/http { Request, Response, SignedIn }
import server/verbs { Verbs }
import ./access { Viewer }
import ./assignment { Assignment, Pool, Share }
import ./assignment_replies { AssignmentsReply, reply_for }
import ./covers { Opening }
import ./names { Code }
import ./period { Day }
import ./refusals
import ./schedule { Schedule, max_yearly_assignments }
import ./staffing { Staffing }
import ./state { database, LeaveDay, Slot, State, totals_follow_row, uncovered_is_free }

pub fn add_routes(edit router: http.Router<Text>) {
  router.write("POST /employees/:employee/assignments", hire)
}

const max_school_assignments = 5_000

// A date that's left out is the year's, or that of the leave that it `covers`. Without a `fund`,
// the school's own allowance pays.
data Part is Json {
  school: Code,
  role: Code,
  fund: Code?,
  fte: Share,
  first_day: Date?,
  last_day: Date?,
  covers: Text?,
}

type Parts = List<Part> where 1 <= it.size <= 10, "must have 1 to 10 parts"
data HireForm is Json { year: Code, parts: Parts }

// A hire with several parts is a split assignment. They're saved together or not at all, and each
// is checked with those before it in place.
fn hire(caller: SignedIn<Text>, request: Request, employee: Code, form: HireForm) -> Response {
  database.write(request, caller, (state, tx) => {
    ids = form.parts.map(_ => tx.new_id())
    var gathered = Gathered()
    (parts, openings) = assignments_for(state, edit gathered, access.writer_for(tx), form, ids)
    var row = state.employee(employee)
    assign(state, edit gathered, edit row.schedule, parts, openings)
    spec before = state
    state.employees.put(employee, row)
    proof totals_follow_row(before, state, employee)
    prove every slot: LeaveDay { slot.on_leave(parts) >= 0 }
    http.json_of(201, AssignmentsReply { assignments: parts.map(new => reply_for(employee, new)) })
  })
}

// The staffing that a hire has needed so far, by year and school. Gathering it is the costly step,
// so that's done once for each school.
type Gathered = Map<(Code, Code), Staffing>

spec fn is_gathered_from(state: State, gathered: Gathered) -> Bool {
  every key, found in gathered {
    state.has_staffing(key.0, key.1, found) and state.has_leaves(key.0, key.1, found.assignments)
  }
}

// This fails if the school has no allotment, so calling it sooner would change a hire's refusal.
fn gather(state: State, edit gathered: Gathered, year: Code, school: Code) {
  if not gathered.has((year, school)) { gathered[(year, school)] = state.staffing(year, school) }
}

// Whether each of the parts that's a cover has its leave at the same place in `openings`.
spec fn have_openings(gathered: Gathered, parts: [Assignment], openings: [Opening?]) -> Bool {
  openings.size == parts.size and every at, new in parts {
    new.covers == openings[at]?.leave.id
      and if openings[at] is some(opening) {
        gathered.get((new.year, new.school)) is some(school)
          and opening.is_among(school.assignments)
      }
  }
}

// Returns each part's assignment, and for a cover its leave. Whether they fit is left to `assign`.
fn assignments_for(
  state: State,
  edit gathered: Gathered,
  writer: Viewer,
  form: HireForm,
  ids: [Text],
) -> (List<Assignment>, List<Opening?>) {
  require ids.size == form.parts.size
  proved require is_gathered_from(state, gathered)
  claim if succeeds {
    is_gathered_from(state, gathered) and have_openings(gathered, result.0, result.1)
  }

  claim if succeeds {
    every new in result.0 {
      writer.manages_code(state, new.school)
        and new.leaves.is_empty()
        and (new.covers is not none or state.is_in_its_year(new))
    }
  }

  for part in form.parts { writer.check_school(state, part.school) }

  terms = state.policy(form.year)
  var parts = List<Assignment>(), openings = List<Opening?>()
  for at, part in form.parts {
    invariant is_gathered_from(state, gathered) and have_openings(gathered, parts, openings)

    opening: Opening? = if part.covers is some(id) {
      gather(state, edit gathered, form.year, part.school)
      covers.find_opening(gathered[(form.year, part.school)].assignments, id)
        else fail error.not_found("there's no such leave")
    } else {
      none
    }

    dates = match opening {
      some(it) => it.leave.period.part(part.first_day, part.last_day, of: "the leave's")
      none => terms.period.part(part.first_day, part.last_day)
    }

    openings.push(opening)
    parts.push(Assignment {
      id: ids[at],
      year: form.year,
      school: part.school,
      role: part.role,
      fund: part.fund,
      fte: part.fte,
      period: dates,
      covers: part.covers,
    })
  }

  (parts, openings)
}

fn assign(
  state: State,
  edit gathered: Gathered,
  edit to: Schedule,
  parts: [Assignment],
  openings: [Opening?],
) {
  proved require is_gathered_from(state, gathered) and have_openings(gathered, parts, openings)
  proved require every new in parts { new.covers is not none or state.is_in_its_year(new) }
  proved require every new in parts { new.leaves.is_empty() }
  claim if succeeds { to.assignments == old to.assignments + parts }
  claim if succeeds { parts.all(new => state.is_eligible(new)) }
  claim if succeeds {
    state.has_room_for(parts) and state.has_posts_for_aides(parts) and state.has_leave_for(parts)
  }

  for at, new in parts {
    invariant state.has_room_for(parts[..at])
    invariant state.has_posts_for_aides(parts[..at])
    invariant state.has_leave_for(parts[..at])
    invariant is_gathered_from(state, gathered) and have_openings(gathered, parts, openings)

    gather(state, edit gathered, new.year, new.school)
    var staffing = copy gathered[(new.year, new.school)]
    earlier = parts[..at].filter(part => part.year == new.year and part.school == new.school)
    staffing.assignments.append(earlier)

    // Without this step, the first invariant takes a long search.
    prove every pool: Pool, day: Day {
      slot = Slot { year: new.year, school: new.school, pool, day }
      staffing.filled(pool, day) == state.filled(slot) + slot.taken_by(parts[..at])
    }

    prove every slot: LeaveDay {
      if slot.year == new.year and slot.school == new.school {
        slot.covered(staffing.assignments) == state.covered(slot) + slot.covered(parts[..at])
          and slot.on_leave(staffing.assignments) == state.on_leave(slot)
      }
    }

    if staffing.assignments.size >= max_school_assignments
        or to.count_in(new.year) >= max_yearly_assignments {
      fail too_many(state, parts)
    }

    if openings[at] is some(opening) { check_cover(staffing, to, new, opening) }
    if not state.is_eligible(new) {
      fail error.conflict("those funds don't pay for that role", code: "ineligible_role")
    }

    if new.covers is none and staffing.hiring_shortfall(new) is some(short) {
      fail refusals.over_allowance(short)
    }

    if to.add(new) is some(short) { fail refusals.over_full_time(short) }
  }
}

fn check_cover(school: Staffing, substitute: Schedule, new: Assignment, opening: Opening) {
  proved require new.covers == opening.leave.id and opening.is_among(school.assignments)
  proved require every held in school.assignments {
    held.year == new.year and held.school == new.school
  }

  claim if succeeds {
    every slot: LeaveDay {
      slot.cover_by(new) == 0
        or slot.covered(school.assignments) + slot.cover_by(new)
          <= slot.on_leave(school.assignments)
    }
  }

  prove every slot: LeaveDay {
    if slot.cover_by(new) != 0 and new.role == opening.role and new.fund == opening.fund {
      covers.uncovered(school.assignments, opening.leave, slot.day)
        <= slot.on_leave(school.assignments) - slot.covered(school.assignments)
    }
  } by {
    uncovered_is_free(school.assignments, opening.leave, slot)
  }

  if new.role != opening.role or new.fund != opening.fund {
    fail error.conflict("a cover needs the held assignment's role and fund", code: "wrong_cover")
  }

  if covers.find_opening(substitute.assignments, opening.leave.id) is not none {
    fail error.conflict("nobody can cover their own leave", code: "wrong_cover")
  }

  if covers.shortfall(school.assignments, opening.leave, new) is some(short) {
    fail refusals.over_leave(short)
  }
}

// Names the school if any part would take one past its limit, and otherwise the employee.
fn too_many(state: State, parts: [Assignment]) -> error.Error {
  by_school = parts.group_by(new => (new.year, new.school))
  is_school_full = by_school.any(((year, school), at_school) => {
    state.roster(year, school).size + at_school.size > max_school_assignments
  })

  reason: error.Sentence = if is_school_full {
    "the school has reached its limit of {max_school_assignments} assignments a year"
  } else {
    "the employee has reached their limit of {max_yearly_assignments} assignments a year"
  }

  error.conflict(reason, code: "too_many")
}
