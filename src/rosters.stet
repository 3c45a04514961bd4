// Finds a school's assignments for a year. The code uses an index, and is proved to find just what
// a scan of every employee would.
part of state

// Each of these employees' assignments at the school that year.
pub spec fn scan(rows: [(Code, Employee)], year: Code, school: Code) -> [(Code, Assignment)] {
  rows.flat_map(((code, employee)) => employee.held_at(year, school).map(held => (code, held)))
}

pub spec fn Employee.held_at(self, year: Code, school: Code) -> [Assignment] {
  @schedule.assignments.filter(held => held.year == year and held.school == school)
}

spec fn staff_in(rows: [(Code, Employee)], year: Code, school: Code) -> [(Code, Employee)] {
  rows.filter(((_, employee)) => employee.held_at(year, school).size > 0)
}

proof fn others_add_nothing(rows: [(Code, Employee)], year: Code, school: Code) {
  claim scan(staff_in(rows, year, school), year, school) == scan(rows, year, school)

  if rows.size > 0 { others_add_nothing(rows[..rows.size - 1], year, school) }
}

fn State.staff_of(self, year: Code, school: Code) -> List<Code> {
  spec staff = staff_in(@employees.entries(), year, school).map(((code, _)) => code)
  claim result == staff

  found = @employees.all_with_key(it => it.year_and_school, (year, school)).keys()
  proof same_members_sorted(found, staff, (a, b) => a < b)
  found
}

// The row has the employee's whole history, so it's read where it is, and isn't searched.
fn State.held_by(self, employee: Code, year_and_school: (Code, Code)) -> List<Assignment> {
  @employees.read(employee, row => row.schedule.held_at(year_and_school))
    else panic("the index has only employees")
}

// The employees who have a matching assignment at the school that year, once each.
fn State.staff_with(self, year: Code, school: Code, matches: fn(Assignment) -> Bool) -> List<Code> {
  claim every i in 0..result.size, j in 0..i { result[i] != result[j] }
  claim every code: Code {
    result.has(code) or every held in assignments_of(@employees.row(code)) {
      not (held.year == year and held.school == school and matches(held))
    }
  }

  key = (year, school)
  found = @staff_of(year, school).filter(code => @held_by(code, key).any(held => matches(held)))
  prove every code: Code {
    if @employees.row(code) is some(row) and row.held_at(year, school).any(held => matches(held)) {
      row.held_at(year, school).size > 0 and found.has(code)
    }
  }

  found
}

// A school's assignments for a year, each with its employee.
pub fn State.roster(self, year: Code, school: Code) -> List<(Code, Assignment)> {
  claim result == scan(@employees.entries(), year, school)

  proof others_add_nothing(@employees.entries(), year, school)
  spec staff = staff_in(@employees.entries(), year, school)
  key = (year, school)
  var roster = List<(Code, Assignment)>()
  for done, code in @staff_of(year, school) {
    invariant roster == scan(staff[..done], year, school)

    roster.append(@held_by(code, key).map(held => (code, held)))
  }

  roster
}

// One of a school's pools, on one day.
pub data Slot { year: Code, school: Code, pool: Pool, day: Day }

pub spec fn Slot.taken_by(self, assignments: [Assignment]) -> Int {
  assignments.sum(held => if held.year == @year and held.school == @school {
    held.time_from(@pool, @day)
  } else {
    0
  })
}

// The hundredths of a post that all of the district's employees take from the slot.
pub spec fn State.filled(self, slot: Slot) -> Int {
  @employees.entries().sum(((_, employee)) => slot.taken_by(employee.schedule.assignments))
}

proof fn scan_adds_up(rows: [(Code, Employee)], slot: Slot) {
  claim scan(rows, slot.year, slot.school).sum(((_, held)) => held.time_from(slot.pool, slot.day))
    == rows.sum(((_, employee)) => slot.taken_by(employee.schedule.assignments))

  if rows.size > 0 { scan_adds_up(rows[..rows.size - 1], slot) }
}

pub spec fn State.has_staffing(self, year: Code, school: Code, found: Staffing) -> Bool {
  identical(@years.row(year), some(found.terms))
    and identical(@allotments.row((year, school)), some(found.allotment))
    and every pool: Pool, day: Day {
      found.filled(pool, day) == @filled(Slot { year, school, pool, day })
    }
}

pub fn State.staffing(self, year: Code, school: Code) -> Staffing {
  claim succeeds == (@years.row(year) is not none and @allotments.row((year, school)) is not none)
  claim if succeeds { @has_staffing(year, school, result) }
  claim if succeeds { @has_leaves(year, school, result.assignments) }

  (terms, allotment) = (@policy(year), @allotment(year, school))
  found = Staffing { terms, allotment, assignments: @roster(year, school).map(((_, held)) => held) }
  prove every pool: Pool, day: Day {
    found.filled(pool, day) == @filled(Slot { year, school, pool, day })
  } by {
    scan_adds_up(@employees.entries(), Slot { year, school, pool, day })
  }

  prove every slot: LeaveDay {
    if slot.year == year and slot.school == school {
      slot.covered(found.assignments) == @covered(slot)
        and slot.on_leave(found.assignments) == @on_leave(slot)
    }
  } by {
    scan_has_leaves(@employees.entries(), slot)
  }

  found
}
