// The routes with which principals hold a post while its employee is away.
import error
import json { Json }
import time { Date }
import server/http { Request, Response, SignedIn }
import server/verbs { Verbs }
import ./access
import ./assignment { Assignment, Fte }
import ./assignment_replies { reply_for_leave }
import ./ending { Ending }
import ./extension { Extension }
import ./leave { Leave, Leaves, max_leaves, time_of }
import ./names { Code }
import ./period { Day, Period }
import ./refusals
import ./revision { LastDayForm, Revision }
import ./state { LeaveDay, database, totals_follow_row }

pub fn add_routes(edit router: http.Router<Text>) {
  router.write("POST /employees/:employee/assignments/:id/leaves", add)
  router.write("POST /employees/:employee/assignments/:id/leaves/:leave/end", end)
  router.write("POST /employees/:employee/assignments/:id/leaves/:leave/extend", extend)
  router.write("DELETE /employees/:employee/assignments/:id/leaves/:leave", cancel)
}

// This isn't a Share, since any amount above the assignment's gets `over_assignment`.
type TimeAway = Fte where it > 0, "must be at least 0.01"

// A field that's left out is the assignment's.
data LeaveForm is Json { first_day: Date?, last_day: Date?, fte: TimeAway? }

fn add(
  caller: SignedIn<Text>,
  request: Request,
  employee: Code,
  id: Str,
  form: LeaveForm,
) -> Response {
  database.write(request, caller, (state, tx) => {
    found = Revision.find(state, access.writer_for(tx), employee, id)
    held = found.held()
    new = leave_for(held, form, tx.new_id())
    spec before = state
    state.employees.put(employee, found.row_with(with_leave(held.leaves, new)))
    proof totals_follow_row(before, state, employee)
    prove every slot: LeaveDay { state.covered(slot) <= before.covered(slot) }
    prove every slot: LeaveDay { state.on_leave(slot) >= before.on_leave(slot) }
    http.json_of(201, reply_for_leave(new))
  })
}

fn leave_for(held: Assignment, form: LeaveForm, id: Str) -> Leave {
  spec first = form.first_day?.day_number() else held.period.first
  spec last = form.last_day?.day_number() else held.period.last
  spec units = form.fte?.units else held.fte.units
  claim succeeds
    == (held.covers is none
      and held.period.first <= first <= last <= held.period.last
      and units <= held.fte.units)
  claim if succeeds {
    result.period.first == first and result.period.last == last and result.fte.units == units
  }

  if held.covers is not none {
    fail error.conflict("a cover can't have a leave", code: "is_cover")
  }

  dates = held.period.part(form.first_day, form.last_day, of: "the assignment's")
  fte = form.fte else held.fte
  if fte > held.fte {
    fail error.conflict("the assignment is for only {held.fte}", code: "over_assignment")
  }

  Leave { id, fte, period: dates }
}

fn with_leave(leaves: Leaves, new: Leave) -> Leaves {
  claim succeeds
    == (leaves.size < 50 and every other in leaves {
      other.period.last < new.period.first or new.period.last < other.period.first
    })

  claim if succeeds {
    every id: Text, day: Day {
      time_of(result, id, day) == time_of(leaves, id, day) + time_of([new], id, day)
    }
  }

  if leaves.any(other => other.period.overlaps(new.period)) { fail refusals.leave_overlaps() }
  if leaves.size >= max_leaves {
    fail error.conflict("an assignment has at most {max_leaves} leaves", code: "too_many")
  }

  at = leaves.find_where(other => other.period.first > new.period.last) else leaves.size
  leaves[..at] + [new] + leaves[at..]
}

// The employee is back on the day after `last_day`.
fn end(
  caller: SignedIn<Text>,
  request: Request,
  employee: Code,
  id: Str,
  leave: Str,
  form: LastDayForm,
) -> Response {
  database.write(request, caller, (state, tx) => {
    found = Revision.find(state, access.writer_for(tx), employee, id)
    held = found.held()
    place = find_leave(held, leave)
    last = form.day_in(held.leaves[place].period, of: "the leave's")

    var leaves = held.leaves
    leaves[place].period.last = last
    prove every other: Text, day: Day {
      (other == leave and day > last)
        or time_of(leaves, other, day) == time_of(held.leaves, other, day)
    }

    state.save_ending(employee, found.row_with(leaves), Ending.of_leave(held, leave, last))
    http.json_of(200, reply_for_leave(leaves[place]))
  })
}

// The employee is away until `last_day`, which is later than planned.
fn extend(
  caller: SignedIn<Text>,
  request: Request,
  employee: Code,
  id: Str,
  leave: Str,
  form: LastDayForm,
) -> Response {
  database.write(request, caller, (state, tx) => {
    found = Revision.find(state, access.writer_for(tx), employee, id)
    held = found.held()
    place = find_leave(held, leave)
    (away, last) = (held.leaves[place], form.last_day.day_number())
    leaves = with_extended(held, place, last)
    if last > away.period.last {
      // The covers have the held post's role and fund, and get new dates.
      if not state.is_eligible(held) { panic("an assignment stays eligible for its funding") }
      state.save_extension(employee, found.row_with(leaves), Extension.of(held, away, last))
    }

    http.json_of(200, reply_for_leave(leaves[place]))
  })
}

// The assignment's leaves, once the one at `place` runs to `last`.
fn with_extended(held: Assignment, place: Size, last: Day) -> Leaves {
  require place < held.leaves.size
  spec was = held.leaves[place]
  claim succeeds
    == (was.period.last <= last <= held.period.last and every other in held.leaves {
      other.period.last <= was.period.last or last < other.period.first
    })

  claim if succeeds {
    result == held.leaves.with_item_at(place, Leave {
      ..was,
      period: Period { first: was.period.first, last },
    })
  }

  error.check(
    held.leaves[place].period.last <= last <= held.period.last,
    "the last day can't be before the leave's or after the assignment's",
    code: "bad_dates",
  )

  if held.leaves.get(place + 1) is some(next) and next.period.first <= last {
    fail refusals.leave_overlaps()
  }

  var leaves = held.leaves
  leaves[place].period.last = last
  leaves
}

fn cancel(
  caller: SignedIn<Text>,
  request: Request,
  employee: Code,
  id: Str,
  leave: Str,
) -> Response {
  database.write(request, caller, (state, tx) => {
    found = Revision.find(state, access.writer_for(tx), employee, id)
    held = found.held()

    var leaves = held.leaves
    _ = leaves.remove(find_leave(held, leave))
    prove every other: Text, day: Day {
      other == leave or time_of(leaves, other, day) == time_of(held.leaves, other, day)
    }

    state.save_ending(employee, found.row_with(leaves), Ending.of_leave(held, leave, none))
    http.empty(204)
  })
}

fn find_leave(held: Assignment, id: Str) -> Size {
  held.leaves.find_where(away => away.id == id) else fail error.not_found("there's no such leave")
}
