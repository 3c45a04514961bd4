// The stored data, and the rules that every change to it has to pass.
import error
import server/saved_state { Tx }
import server/store
import ./access
import ./allowance { Allowance }
import ./names { Code, Name }
import ./policy { Policy }
import ./schedule { Schedule }

// `principals` has the ids of their accounts.
pub data School { name: Name, principals: List<Text> }

pub data SchoolIndexes { principal: store.Index<Text> }

pub SchoolIndexes is store.Indexes<Code, School> {
  fn add_keys(edit self, _code: Code, school: School) {
    for id in school.principals { @principal.add(id) }
  }
}

// All that one school has been given for one year.
pub data Allotment { allowance: Allowance }

// An assignment is stored only here, beside the others that it must not add up with.
pub data Employee { name: Name, schedule: Schedule }

pub type State {
  pub schools: store.Table<Code, School, store.InMemory, SchoolIndexes> = store.Table(),
  pub years: store.Table<Code, Policy> = store.Table(),
  pub allotments: store.Table<(Code, Code), Allotment> = store.Table(),  // by year and school
  pub employees: store.Table<Code, Employee> = store.Table(),
}

pub State is store.Tables

pub const database = saved_state.Database<State>.new()

pub fn State.policy(self, year: Code) -> Policy {
  @years.get(year) else fail error.not_found("there's no such year")
}

pub fn State.allotment(self, year: Code, school: Code) -> Allotment {
  @allotments.get((year, school))
    else fail error.not_found("the school has no allotment for that year")
}

pub State is saved_state.Stored {
  keeps_members = true

  fn rules(before: State, after: State, edit tx: Tx) {
    // A new table won't compile until it's listed here.
    State { schools, years, allotments, employees } = after

    schools_stay = schools.all_changes(before.schools, (_, _, school) => school is not none)
    tx.guard_rule("a school is never removed", schools_stay)

    policy_stays =
      years.all_changes(before.years, (year, _, _) => allotments.count_under(year) == 0)
    tx.guard_rule("a year's policy is fixed while a school has an allotment", policy_stays)

    writer = access.writer_for(tx)
    records_are_same = schools.all_changes(before.schools, (_, _, _) => false)
      and years.all_changes(before.years, (_, _, _) => false)
      and allotments.all_changes(before.allotments, (_, _, _) => false)
      and employees.all_changes(before.employees, (_, was, now) => was?.name == now?.name)
    tx.guard_rule(
      "only the office changes the district's records",
      writer.is_office() or records_are_same,
    )
  }
}
