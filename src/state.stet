// The stored data. safeguards.stet has the rules that every change to it has to pass.
part ending_covers, extending_covers, invitations, narrowing, rosters
part safeguards, within_allowance, within_leave

import error
import sha256
import client/new_token { NewToken }
import server/saved_state { Tx }
import server/store
import ./access { Viewer }
import ./allotment { Allotment }
import ./allowance { Allowance }
import ./assignment { Assignment, Fte, Pool, load_on }
import ./conversions { Conversions }
import ./covers
import ./ending { Ending }
import ./extension { Extension }
import ./leave { Leave }
import ./names { Code, Name }
import ./period { Day }
import ./policy { Policy }
import ./refusals
import ./schedule { Schedule }
import ./staffing { Staffing }

// `principals` has the ids of their accounts.
pub data School { name: Name, principals: List<Text> }

pub data SchoolIndexes { principal: store.Index<Text> }

pub SchoolIndexes is store.Indexes<Code, School> {
  fn add_keys(edit self, _code: Code, school: School) {
    for id in school.principals { @principal.add(id) }
  }
}

pub type Roles = List<Code> where 1 <= it.size <= 100, "must have 1 to 100 roles"

// A restricted funding source.
pub data Fund { eligible_roles: Roles }

// The roles that `was` lists and `now` doesn't.
pub fn dropped_roles(was: Fund?, now: Fund?) -> List<Code> {
  earlier = was?.eligible_roles else return []
  kept = now?.eligible_roles else return earlier
  earlier.filter(role => not kept.has(role))
}

// An assignment is stored only here, beside the others that count toward the employee's full time.
pub data Employee { name: Name, schedule: Schedule }

spec fn Employee.is_paid_as(self, year: Code, fund: Code, role: Code) -> Bool {
  any held in @schedule.assignments {
    held.year == year and held.fund == fund and held.role == role
  }
}

pub data EmployeeIndexes {
  year_and_school: store.Index<(Code, Code)>,
  year_fund_and_role: store.Index<(Code, Code, Code)>,
}

pub EmployeeIndexes is store.Indexes<Code, Employee> {
  fn add_keys(edit self, _code: Code, employee: Employee) {
    claim every key: (Code, Code) {
      @year_and_school.has(key)
        == ((old @year_and_school).has(key)
          or any held in employee.schedule.assignments { (held.year, held.school) == key })
    }

    claim every key: (Code, Code, Code) {
      @year_fund_and_role.has(key)
        == ((old @year_fund_and_role).has(key) or employee.is_paid_as(key.0, key.1, key.2))
    }

    for held in employee.schedule.assignments {
      @year_and_school.add((held.year, held.school))
      if held.fund is some(fund) { @year_fund_and_role.add((held.year, fund, held.role)) }
    }
  }
}

pub type Employees = store.Table<Code, Employee, store.InMemory, EmployeeIndexes>

pub type State {
  pub schools: store.Table<Code, School, store.InMemory, SchoolIndexes> = store.Table(),
  pub years: store.Table<Code, Policy> = store.Table(),
  pub funds: store.Table<(Code, Code), Fund> = store.Table(),            // by year and fund
  pub allotments: store.Table<(Code, Code), Allotment> = store.Table(),  // by year and school
  pub employees: Employees = store.Table(),

  // The library keeps the invitations themselves, and invitations.stet voids them with these two.
  // The table has, by each code's SHA-256, how many admins had been removed when it was made.
  pub admins_removed: Int = 0,
  pub invitations: store.Table<[u8; 32], Int> = store.Table(),
}

pub State is store.Tables

pub const database = saved_state.Database<State>.new()

pub fn State.policy(self, year: Code) -> Policy {
  @years.get(year) else fail error.not_found("there's no such year")
}

pub fn State.allotment(self, year: Code, school: Code) -> Allotment {
  @allotments.get((year, school))
    else fail error.not_found("the school has no allotment for that year")
}

pub fn State.employee(self, employee: Code) -> Employee {
  @employees.get(employee) else fail error.not_found("there's no such employee")
}

// Whether the assignment's funding may pay for its role.
pub fn State.is_eligible(self, held: Assignment) -> Bool {
  claim if held.fund is some(fund) {
    result
      == (@funds.row((held.year, fund)) is some(row)
        and any role in row.eligible_roles { role == held.role })
  }

  match held.pool() {
    :teaching => true
    :aide(role) => @years.get(held.year) is some(terms) and terms.aide_ratios.has(role)
    :restricted(fund) =>
      @funds.get((held.year, fund)) is some(row) and row.eligible_roles.has(held.role)
  }
}

// Whether the fund pays anyone for that role.
pub fn State.pays_for(self, year: Code, fund: Code, role: Code) -> Bool {
  claim result == any code: Code {
    @employees.row(code) is some(employee) and employee.is_paid_as(year, fund, role)
  }

  @employees.count_by(it => it.year_fund_and_role, (year, fund, role)) > 0
}
