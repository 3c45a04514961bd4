// Accounts and logging in. Nobody signs up by themselves: the admin invites each person, who then
// chooses a password.
import error
import json { Json }
import settings
import server/account
import server/auth
import server/http { Anyone, NoLimit, Request, Response, SignedIn, Staff }
import server/members
import server/password_reset
import server/verbs { Verbs }
import ./access { NamedAdmin, Rank }
import ./replies { Page, Wanted }
import ./state { database }

pub fn add_routes(edit router: http.Router<Text>) {
  router.write("POST /logout", log_out)
  router.read("GET /accounts", list)
  router.write("POST /accounts", invite)
  router.write("DELETE /accounts/:id", remove)

  // These hash a password, so they get a longer time limit.
  router.with(members.slow, group => {
    group.write("POST /login", log_in)
    group.write("POST /join", join)
    group.write("POST /password", change_password)
  })
}

// The library limits the rate of the two public routes itself.
fn log_in(_: Anyone<NoLimit>, request: Request) -> Response {
  members.log_in_by_name(request, database)
}

data JoinForm is Json { code: Text, password: account.Password }

fn join(_: Anyone<NoLimit>, request: Request, form: JoinForm) -> Response {
  // Trying a void code mustn't use up its account's tries, so it's also refused before those count.
  database.state().check_not_void(form.code)
  password_reset.finish(request, form.code, form.password, database, (draft, _) => {
    draft.state.check_not_void(form.code)
    http.empty(204)
  })
}

fn log_out(caller: SignedIn<Text>, request: Request) -> Response {
  members.log_out(request, caller, database)
}

data PasswordForm is Json { old_password: account.Password, password: account.Password }

fn change_password(caller: SignedIn<Text>, request: Request, form: PasswordForm) -> Response {
  members.new_password(request, caller, form.old_password, form.password, database, (_, _) => {
    http.empty(204)
  })
}

data AccountReply is Json { id: Text, name: Text, rank: Rank, has_joined: Bool }

fn list(_: Staff<Text>, wanted: Wanted) -> Page<AccountReply> {
  page = database.members().list(wanted.from, wanted.limit)
  items = page.items.map(member => AccountReply {
    id: member.id,
    name: member.name,
    rank: access.rank_of(member.role),
    has_joined: not member.invited,
  })

  Page { items, next: page.next }
}

data Invitation is Json { name: Text, rank: Rank }

fn invite(caller: Staff<Text>, request: Request, form: Invitation) -> Response {
  access.check_admin(caller)
  error.check(form.rank is not :admin, "an admin can only be added by the server's settings")
  code = auth.new_token()
  permission = members.as_staff(caller)
  response = database.write(request, caller, (state, tx) => {
    member = password_reset.invite_by_hand(edit tx, form.name, code, permission, database)
    members.set_role(edit tx, member.id, Int(form.rank), permission, database)
    state.record_invitation(code)
    reply = AccountReply { id: member.id, name: member.name, rank: form.rank, has_joined: false }
    http.json_of(201, reply)
  })

  response.with_token("code", code)
}

fn remove(caller: Staff<Text>, request: Request, id: Str) -> Response {
  access.check_admin(caller)
  database.write(request, caller, (state, tx) => {
    named = settings.Given<NamedAdmin>.get()
    permission = access.permission_to_remove(caller, id, named, tx.members)
    if tx.members.get(id)?.role == Int(Rank.admin) { state.void_invitations() }
    members.remove_account(edit tx, id, permission, database)
    for school in state.schools.all_with_key(it => it.principal, id).keys() {
      _ = state.schools.update(school, row => row.principals.retain(principal => principal != id))
    }

    http.empty(204)
  })
}
