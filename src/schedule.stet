// All of one employee's assignments, in every school and year.
import ./assignment { Assignment, Fte, Share, Shortfall, daily_loads, load_on }
import ./ending { Ending }
import ./extension { Extension, adds_carried_time }
import ./leave { Leaves }
import ./names { Code }
import ./period { Day, Period }
import ./places { Places }

pub const full_time: Fte = 1
pub const max_yearly_assignments = 1_000

pub type Schedule { pub readonly assignments: List<Assignment> = [], places: Places = Map() }
  claim is_within_full_time(@assignments)
  claim places.are_right(@places, @assignments)

// The places aren't saved, but worked out again when a row is loaded.
pub data SavedSchedule { assignments: List<Assignment> = [] }

pub Schedule is StandIn {
  fn stand_in(self) -> SavedSchedule { SavedSchedule { assignments: @assignments } }

  fn from_stand_in(take saved: SavedSchedule) -> Schedule? {
    if not is_within_full_time(saved.assignments) { return none }
    Schedule { places: places.of(saved.assignments), assignments: saved.assignments }
  }
}

pub fn Schedule.new() -> Schedule { Schedule {} }

pub proof fn never_over_full_time(schedule: Schedule, day: Day) {
  claim schedule.assignments.sum(it => if it.period.first <= day <= it.period.last {
    it.fte.units
  } else {
    0
  }) <= 100
}

// This is tested whenever a row is loaded, so it makes one pass in order of date. A
// load only rises on an assignment's first day, and at most 100 are open at once.
fn is_within_full_time(assignments: [Assignment]) -> Bool {
  claim result == every day: Day { assignments.sum(held => held.time_on(day)) <= 100 }

  var spans = assignments.map(held => Span { dates: held.period, fte: held.fte })
  spec unsorted = spans
  spans.sort_by_int(span => span.dates.first)
  prove every day: Day {
    time_in(spans, day) == assignments.sum(held => held.time_on(day))
  } by {
    permutation_sum(spans, unsorted, span => span.time_on(day))
  }

  var open = List<Span>()
  for at, next in spans {
    invariant every day: Day { time_in(spans[..at], day) <= 100 }
    invariant every span in open { at > 0 and span.dates.first <= spans[at - 1].dates.first }
    invariant every day: Day {
      if at == 0 or spans[at - 1].dates.first <= day {
        time_in(open, day) == time_in(spans[..at], day)
      }
    }

    open.retain(span => span.dates.last >= next.dates.first)
    open.push(next)
    prove open.sum(span => span.fte.units) == time_in(spans[..at + 1], next.dates.first)
    if open.sum(span => span.fte.units) > full_time.units { return false }
  }

  true
}

// An assignment without its texts, which would be slow to copy.
data Span { dates: Period, fte: Share }

spec fn Span.time_on(self, day: Day) -> Int {
  if @dates.first <= day <= @dates.last { @fte.units } else { 0 }
}

spec fn time_in(spans: [Span], day: Day) -> Int { spans.sum(span => span.time_on(day)) }

pub fn Schedule.count_in(self, year: Code) -> Int { @assignments.count(held => held.year == year) }

// The assignments at a school, whose key is a year and its code. It doesn't look at any others.
pub fn Schedule.held_at(self, key: (Code, Code)) -> List<Assignment> {
  claim result == @assignments.filter(held => held.year == key.0 and held.school == key.1)

  (@places.get(key) else return []).map(at => @assignments[at])
}

// Returns the first of the dates on which the employee has less than `wanted` free.
fn Schedule.shortfall(self, dates: Period, wanted: Fte) -> Shortfall? {
  claim (result is none)
    == every day in dates.first..=dates.last { load_on(@assignments, day) + wanted <= 1 }

  loads = daily_loads(@assignments, dates)
  for day in dates.first..=dates.last {
    free = full_time - loads[day - dates.first]
    if wanted > free { return Shortfall { day, free } }
  }

  none
}

// Adds the assignment, unless it would take the employee over full time.
pub fn Schedule.add(edit self, take new: Assignment) -> Shortfall? {
  require @count_in(new.year) < max_yearly_assignments
  claim (result is none) == every day in new.period.first..=new.period.last {
    load_on(old @assignments, day) + new.fte <= 1
  }

  claim @assignments == if result is none { old @assignments + [old new] } else { old @assignments }

  if @shortfall(new.period, new.fte) is some(short) { return short }

  // Without this step, the claim on Schedule takes a long search.
  prove every day in new.period.first..=new.period.last {
    @assignments.sum(other => other.fte_on(day).units) + new.fte.units <= 100
  }

  @places.get_or_insert((new.year, new.school), []).push(@assignments.size)
  @assignments.push(new)
  none
}

// The hundredths of full time that are assigned on the day.
spec fn Schedule.time_on(self, day: Day) -> Int { @assignments.sum(held => held.time_on(day)) }

// Ends an assignment early. `last` is the last day that's worked.
pub fn Schedule.end(edit self, at: Size, last: Day) {
  require at < @assignments.size
  require @assignments[at].period.first <= last <= @assignments[at].period.last
  spec ended = (old @assignments)[at]
  claim @assignments == (old @assignments).with_item_at(at, ended.until(last))

  // Just that assignment's time is freed, from the next day to what was its last.
  claim every day: Day {
    @time_on(day)
      == (old self).time_on(day) - if last < day <= ended.period.last { ended.fte.units } else { 0 }
  }

  @assignments[at] = @assignments[at].until(last)
  proof places.stay_put(old @assignments, @assignments)  // So `places` is still right.
}

pub fn Schedule.set_leaves(edit self, at: Size, take leaves: Leaves) {
  require at < @assignments.size
  spec was = (old @assignments)[at]
  claim @assignments == (old @assignments).with_item_at(at, @assignments[at])
  claim @assignments[at].is_version_of(was) and @assignments[at].period == was.period
  claim @assignments[at].leaves == old leaves

  // allow(slow-guard): there are at most 50 leaves.
  @assignments[at].leaves = leaves
  proof places.stay_put(old @assignments, @assignments)  // So `places` is still right.
}

pub fn Schedule.cancel(edit self, at: Size) {
  require at < @assignments.size
  claim @assignments == (old @assignments).without(at)
  claim every day: Day {
    @time_on(day) == (old self).time_on(day) - (old @assignments)[at].time_on(day)
  }

  _ = @assignments.remove(at)
  @places = places.of(@assignments)
}

pub fn Schedule.end_covers(edit self, ending: Ending) {
  claim @assignments == ending.applied_to(old @assignments)

  @assignments.retain(held => not ending.removes(held))
  if ending.last is some(last) {
    for edit held in @assignments {
      if ending.reaches(held) { held.period.last = last }
    }
  }

  @places = places.of(@assignments)
}

pub spec fn Schedule.has_time_for(self, extension: Extension) -> Bool {
  every day: Day {
    extension.applied_to(@assignments).sum(held => held.time_on(day)) <= 100
  }
}

// Returns the first added date on which the employee isn't free for the covers that it reaches.
pub fn Schedule.shortfall_for(self, extension: Extension) -> Shortfall? {
  claim (result is none) == @has_time_for(extension)

  proof adds_carried_time(extension, @assignments)
  @shortfall(extension.added, extension.time_in(@assignments))
}

// Lengthens the covers that the extension reaches.
pub fn Schedule.extend_covers(edit self, extension: Extension) {
  proved require @has_time_for(extension)
  claim @assignments == extension.applied_to(old @assignments)

  for edit held in @assignments {
    if extension.reaches(held) { held.period.last = extension.added.last }
  }

  proof places.stay_put(old @assignments, @assignments)  // So `places` is still right.
}
