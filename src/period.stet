// Ranges of dates. The rules work on day numbers, and only requests and replies have dates.
import error
import time { Date }

pub type Day = time.DayNumber

// Both days are included.
pub data Period { first: Day, last: Day } where first <= last

pub fn between(first_day: Date, last_day: Date) -> Period {
  (first, last) = (first_day.day_number(), last_day.day_number())
  error.check(first <= last, "the last day can't be before the first", code: "bad_dates")
  Period { first, last }
}

pub fn date_of(day: Day) -> Date { Date.from_day_number(day) }

pub fn Period.first_day(self) -> Date { date_of(@first) }
pub fn Period.last_day(self) -> Date { date_of(@last) }
pub fn Period.day_count(self) -> Int { @last - @first + 1 }

pub fn Period.contains(self, other: Period) -> Bool {
  @first <= other.first and other.last <= @last
}

pub fn Period.overlaps(self, other: Period) -> Bool {
  @first <= other.last and other.first <= @last
}

// The dates that aren't after `last`.
pub fn Period.until(self, last: Day) -> Period {
  require @first <= last

  Period { first: @first, last: min(@last, last) }
}

// The part that a request names. A date that it leaves out is the period's own, and `of` is what a
// refusal calls the period.
pub fn Period.part(
  self,
  first_day: Date?,
  last_day: Date?,
  of: error.Sentence = "the school year",
) -> Period {
  claim if succeeds { @first <= result.first and result.last <= @last }
  spec first = first_day?.day_number() else @first
  spec last = last_day?.day_number() else @last
  claim succeeds == (@first <= first <= last <= @last)
  claim if succeeds { result.first == first and result.last == last }

  (from, to) = (first_day else @first_day(), last_day else @last_day())
  is_inside = @first <= from.day_number() <= @last and @first <= to.day_number() <= @last
  error.check(is_inside, "the dates have to be within {of}", code: "bad_dates")
  between(from, to)
}
