// What the routes that change an existing assignment, or its leaves, have in common.
import error
import json { Json }
import time { Date }
import ./access { Viewer }
import ./period { Day, Period }
import ./schedule { Schedule }
import ./state { State }

pub fn find_assignment(state: State, viewer: Viewer, within: Schedule, id: Str) -> Size {
  within.assignments.find_where(held => held.id == id and viewer.manages_code(state, held.school))
    else fail error.not_found("there's no such assignment")
}

// The body of an ending or an extension.
pub data LastDayForm is Json { last_day: Date }

// `of` is what a refusal calls the dates.
pub fn LastDayForm.day_in(self, dates: Period, of: error.Sentence) -> Day {
  last = @last_day.day_number()
  error.check(
    dates.first <= last <= dates.last,
    "the last day has to be one of {of}",
    code: "bad_dates",
  )
  last
}
