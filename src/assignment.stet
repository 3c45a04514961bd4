// A fraction of a post that someone fills at a school for a range of dates.
import ./leave { Leave, Leaves }
import ./names { Code }
import ./period { Day, Period }
import ./policy

// Full-time equivalents, so 0.50 is half a post.
pub type Fte = Decimal(2)
pub type Share = Fte where 0 < it <= 1, "must be 0.01 to 1"

// `fund` is the restricted fund that pays for it, if one does. A substitute's assignment is called
// a cover, and `covers` has the id of the leave whose held post it uses.
pub data Assignment {
  id: Text,
  year: Code,
  school: Code,
  role: Code,
  fund: Code?,
  fte: Share,
  period: Period,
  leaves: Leaves = [],
  covers: Text? = none,
}
  where every away in leaves {
    covers is none and period.contains(away.period) and away.fte <= fte
  }

// What remains of the assignment and its leaves if `last` is the last day that's worked.
pub fn Assignment.until(self, last: Day) -> Assignment {
  require @period.first <= last
  claim result.is_version_of(self)
  claim result.period.first == @period.first and result.period.last == min(@period.last, last)
  claim every id: Text, day: Day {
    leave.time_of(result.leaves, id, day)
      == if day <= last { leave.time_of(@leaves, id, day) } else { 0 }
  }

  Assignment { ..self, period: @period.until(last), leaves: leave.until(@leaves, last) }
}

// Whether the two differ only in their dates and leaves.
pub fn Assignment.is_version_of(self, other: Assignment) -> Bool {
  Assignment { id, year, school, role, fund, fte, covers, period: _, leaves: _ } = other
  @id == id
    and @year == year
    and @school == school
    and @role == role
    and @fund == fund
    and @fte == fte
    and @covers == covers
}

// The positions that an assignment uses up. One pool never pays for another's.
pub type Pool = teaching | aide(Code) | restricted(Code)

pub spec fn Assignment.is_paid_from(self, pool: Pool) -> Bool {
  match pool {
    :teaching => @fund is none and @role == "teacher"
    :aide(role) => @fund is none and @role != "teacher" and @role == role
    :restricted(fund) => @fund == fund
  }
}

pub fn Assignment.pool(self) -> Pool {
  claim @is_paid_from(result)
  claim every pool: Pool {
    if @is_paid_from(pool) { pool == result }
  }

  if @fund is some(fund) { return :restricted(fund) }
  if @role == policy.teacher { :teaching } else { :aide(@role) }
}

// The hundredths of a post that it fills on the day.
pub spec fn Assignment.time_on(self, day: Int) -> Int {
  if day < @period.first or day > @period.last { 0 } else { @fte.units }
}

// The same, counting only what it takes from the pool. A cover's post is already taken.
pub spec fn Assignment.time_from(self, pool: Pool, day: Int) -> Int {
  if @covers is none and @is_paid_from(pool) { @time_on(day) } else { 0 }
}

pub fn Assignment.fte_on(self, day: Int) -> Fte {
  claim result.units == @time_on(day)

  if @period.first <= day <= @period.last { @fte } else { 0 }
}

pub fn load_on(assignments: [Assignment], day: Int) -> Fte {
  claim result.units == assignments.sum(held => held.time_on(day))

  assignments.sum(assignment => assignment.fte_on(day))
}

// The first day on which a change doesn't fit, and how much is free on it.
pub data Shortfall { day: Day, free: Fte }

// `load_on` for each of the dates, in one pass over the assignments.
pub fn daily_loads(assignments: [Assignment], dates: Period) -> List<Fte> {
  claim result.size == dates.day_count()
  claim every at in 0..result.size { result[at] == load_on(assignments, dates.first + at) }

  var loads = List.filled(dates.day_count(), Fte(0))
  for held in assignments {
    start = max(held.period.first, dates.first) - dates.first
    end = min(held.period.last, dates.last) - dates.first + 1
    for at in start..end { loads[at] += held.fte }
  }

  loads
}

// The hundredths of a post that its leaves hold on the day.
pub spec fn Assignment.leave_on(self, day: Int) -> Int { @leaves.sum(away => away.time_on(day)) }

pub proof fn leave_is_within_assignment(held: Assignment, day: Day) {
  claim held.leave_on(day) <= held.time_on(day)
}

// The time that's on leave on each of the dates.
pub fn daily_leave(assignments: [Assignment], dates: Period) -> List<Fte> {
  claim result.size == dates.day_count()
  claim every at in 0..result.size {
    result[at].units == assignments.sum(held => held.leave_on(dates.first + at))
  }

  var totals = List.filled(dates.day_count(), Fte(0))
  for held in assignments {
    for away in held.leaves {
      start = max(away.period.first, dates.first) - dates.first
      end = min(away.period.last, dates.last) - dates.first + 1
      for at in start..end { totals[at] += away.fte }
    }
  }

  totals
}

// The assignments in `these` that aren't in `those`. A change leaves most of a long history as it
// was, so this only searches for what lies between the lists' common start and common end.
pub fn difference(these: [Assignment], those: [Assignment]) -> List<Assignment> {
  claim result == these.filter(held => not those.has(held))

  var start = 0, end = these.size, other_end = those.size
  while start < min(end, other_end) and these[start] == those[start] { start += 1 }
  while start < min(end, other_end) and these[end - 1] == those[other_end - 1] {
    end -= 1
    other_end -= 1
  }

  proof filter_none(these[..start], held => not those.has(held))
  proof filter_none(these[end..], held => not those.has(held))
  proof filter_join(these[..end], these[end..], held => not those.has(held))
  missing_from(those, these[start..end])
}

// A leave's covers can lie far apart in a history, so there may be many candidates. Each is first
// looked for by its id.
fn missing_from(all: [Assignment], candidates: [Assignment]) -> List<Assignment> {
  claim result == candidates.filter(held => not all.has(held))

  if candidates.is_empty() { return [] }

  ids = Set.of(candidates.map(held => held.id))
  prove every held in candidates { ids.has(held.id) }
  var places = Map<Text, Size>()
  for at, held in all {
    invariant every seen in all[..at] { places.has(seen.id) or not ids.has(seen.id) }

    if ids.has(held.id) { places[held.id] = at }
  }

  candidates.filter(held => {
    at = places.get(held.id) else return true
    all[at] != held and not all.has(held)
  })
}
