// The errors for changes that don't fit. Each says from which date, and how much is free on it.
import error { Sentence }
import ./assignment { Shortfall }
import ./names { Code }
import ./period { Day }

pub fn over_full_time(shortfall: Shortfall) -> error.Error {
  date = in_words(shortfall.day)
  error.conflict("the employee has only {shortfall.free} free on {date}", code: "over_full_time")
}

pub fn substitute_over_full_time(substitute: Code, shortfall: Shortfall) -> error.Error {
  // A Code is safe to log and to send, and any principal may list the employees' codes.
  (who, date) = (error.any_text("the substitute {substitute}"), in_words(shortfall.day))
  error.conflict("{who} has only {shortfall.free} free on {date}", code: "over_full_time")
}

pub fn over_allowance(shortfall: Shortfall) -> error.Error {
  date = in_words(shortfall.day)
  reason: Sentence = if shortfall.free < 0 {
    "the school is already {-shortfall.free} over its allowance on {date}"
  } else {
    "the school has only {shortfall.free} free on {date}"
  }

  error.conflict(reason, code: "over_allowance")
}

pub fn over_leave(shortfall: Shortfall) -> error.Error {
  date = in_words(shortfall.day)
  error.conflict("the leave has only {shortfall.free} free on {date}", code: "over_leave")
}

pub fn leave_overlaps() -> error.Error {
  error.conflict("the assignment has another leave on those dates", code: "leave_overlaps")
}

pub fn not_returnable(shortfall: Shortfall) -> error.Error {
  date = in_words(shortfall.day)
  error.conflict("only {shortfall.free} can be converted back on {date}", code: "not_returnable")
}

pub fn recount_in_use(day: Day) -> error.Error {
  error.conflict(
    "the school uses more posts on {in_words(day)} than its other counts ever gave it",
    code: "recount_in_use",
  )
}

pub fn allotment_in_use(reason: Sentence) -> error.Error {
  error.conflict(reason, code: "allotment_in_use")
}

pub fn projection_too_small(day: Day) -> error.Error {
  allotment_in_use("the school uses more posts on {in_words(day)} than that projection gives it")
}

// A Sentence can hold numbers, but not a Date.
fn in_words(day: Day) -> Sentence {
  date = period.date_of(day)
  "{date.year}-{two_digits(date.month)}-{two_digits(date.day)}"
}

fn two_digits(n: Int) -> Sentence {
  if n < 10 { "0{n}" } else { "{n}" }
}
