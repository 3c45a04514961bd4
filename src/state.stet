// The stored data, and the rules that every change to it has to pass.
import server/saved_state { Tx }
import server/store
import ./names { Code, Name }

pub data School { name: Name }

pub type State { pub schools: store.Table<Code, School> = store.Table() }
pub State is store.Tables

pub const database = saved_state.Database<State>.new()

pub State is saved_state.Stored {
  keeps_members = true

  fn rules(before: State, after: State, edit tx: Tx) {
    State { schools } = after  // A new table won't compile until it's listed here.

    schools_stay = schools.all_changes(before.schools, (_, _, school) => school is not none)
    tx.guard_rule("a school is never removed", schools_stay)
  }
}
