// The stored data, and the rules that every change to it has to pass.
import server/saved_state { Tx }
import server/store
import ./access
import ./names { Code, Name }
import ./policy { Policy }

// `principals` has the ids of their accounts.
pub data School { name: Name, principals: List<Text> }

pub data SchoolIndexes { principal: store.Index<Text> }

pub SchoolIndexes is store.Indexes<Code, School> {
  fn add_keys(edit self, _code: Code, school: School) {
    for id in school.principals { @principal.add(id) }
  }
}

pub type State {
  pub schools: store.Table<Code, School, store.InMemory, SchoolIndexes> = store.Table(),
  pub years: store.Table<Code, Policy> = store.Table(),
}

pub State is store.Tables

pub const database = saved_state.Database<State>.new()

pub State is saved_state.Stored {
  keeps_members = true

  fn rules(before: State, after: State, edit tx: Tx) {
    State { schools, years } = after  // A new table won't compile until it's listed here.

    schools_stay = schools.all_changes(before.schools, (_, _, school) => school is not none)
    tx.guard_rule("a school is never removed", schools_stay)

    writer = access.writer_for(tx)
    records_are_same = schools.all_changes(before.schools, (_, _, _) => false)
      and years.all_changes(before.years, (_, _, _) => false)
    tx.guard_rule(
      "only the office changes the district's records",
      writer.is_office() or records_are_same,
    )
  }
}
