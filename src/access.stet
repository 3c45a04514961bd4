// Who may do what. Handlers don't test the caller themselves. The office's routes take an
// `http.Staff`, and a route that principals share asks a `Viewer` about each school.
import error
import server/http
import server/members
import server/saved_state { Tx }
import ./names { Code }
import ./state { School, State }

// A higher rank includes the lower ones. An account's role in the library is `Int(rank)`, which is
// saved, so don't reorder these.
pub type Rank = principal | office | admin

pub fn rank_of(role: Int) -> Rank { Rank.all.get(role) else panic("each role is a rank") }

pub fn check_admin(caller: http.Staff<Text>) {
  if caller.role < Int(Rank.admin) { fail error.forbidden("only an admin manages accounts") }
}

// The running server's ADMIN_NAME. It isn't saved, so the right that it gives ends when it changes.
pub data NamedAdmin { name: Text? }

// `as_staff` covers only lower ranks, so it refuses an admin's account, even the caller's own.
pub fn permission_to_remove(
  caller: http.Staff<Text>,
  id: Str,
  named: NamedAdmin,
  accounts: members.Members,
) -> members.Permission {
  claim before members.allowed_by_app() {
    caller.role >= 2
      and id != caller.id
      and named.name is some(name)
      and accounts.by_name(name) is some(account)
      and account.id == caller.id
  }

  is_named = named.name is some(name) and accounts.by_name(name)?.id == caller.id
  if is_named and caller.role >= Int(Rank.admin) and id != caller.id {
    members.allowed_by_app()
  } else {
    members.as_staff(caller)
  }
}

// Who is asking. A principal is role 0. The functions that the routes share with the rules in
// safeguards.stet have claims of their own, or one slip would get past both.
pub check Viewer { id: Text, role: Int }

pub fn viewer_for(caller: http.SignedIn<Text>) -> Viewer {
  Viewer { id: caller.id, role: caller.role }
}

// Who a change is for, which a handler can't set.
pub fn writer_for(tx: Tx) -> Viewer {
  claim result.id == tx.user_id and result.role == tx.role

  Viewer { id: tx.user_id, role: tx.role }
}

pub fn Viewer.is_office(self) -> Bool {
  claim result == (@role > 0)

  @role >= Int(Rank.office)
}

// Whether they may see a school's staffing, and assign and convert its posts.
pub fn Viewer.manages(self, school: School) -> Bool { @is_office() or school.principals.has(@id) }

// Another principal's school gets 404, as if it didn't exist.
pub fn Viewer.check_school(self, state: State, school: Code) {
  if not @manages_code(state, school) { fail error.not_found("there's no such school") }
}

pub fn Viewer.manages_code(self, state: State, school: Code) -> Bool {
  claim result
    == (state.schools.row(school) is some(row)
      and (@role > 0 or any id in row.principals { id == @id }))

  state.schools.get(school) is some(row) and @manages(row)
}
