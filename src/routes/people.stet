// Accounts and sessions. Nobody joins by themselves: a manager invites them, and hands over a code.
import json { Json }
import server/account
import server/auth
import server/http { Anyone, Created, NoLimit, Reply, Request, Response, SignedIn, Staff }
import server/members
import server/password_reset
import server/saved_state { Draft, Tx }
import server/verbs { Verbs }
import ../access { Role }
import ../schedule
import ../state { database }

pub fn add_routes(edit router: http.Router<Text>) {
  router.write("POST /logout", log_out)
  router.read("GET /people", list)
  router.write("POST /people", invite)
  router.write("PUT /people/:id/role", set_role)
  router.write("DELETE /people/:id", dismiss)

  // These hash a password, so they get a longer time limit. The library limits their rate.
  router.with(members.slow, group => {
    group.write("POST /join", join)
    group.write("POST /login", log_in)
    group.write("PUT /password", change_password)
  })
}

data Person is Json { id: Text, name: Text, role: Role, has_joined: Bool, has_left: Bool }

fn view(member: members.Member) -> Person {
  Person {
    id: member.id,
    name: member.name,
    role: Role.all[member.role],
    has_joined: not member.invited,
    has_left: member.disabled,
  }
}

data People is Json { people: List<Person> }

fn list(_: SignedIn<Text>) -> People {
  People { people: database.members().list().items.map(view) }
}

data Invitation is Json { name: Text }

fn invite(manager: Staff<Text>, request: Request, invitation: Invitation) -> Response {
  code = auth.new_token()
  response = database.write(request, manager, (state, tx) => {
    permission = members.as_staff(manager)
    member = password_reset.invite_by_hand(edit tx, invitation.name, code, permission, database)
    state.inviters.put(member.id, tx.user_id)
    Created(view(member)).respond()
  })

  response.with_token("code", code)
}

data Joining is Json { code: Text, password: account.Password }

fn join(_: Anyone<NoLimit>, request: Request, joining: Joining) -> Response {
  password_reset.finish(
    request,
    joining.code,
    joining.password,
    database,
    (Draft { state, tx }, member) => {
      access.check_invited(state, tx, member.id)
      http.empty(204)
    },
  )
}

// Staff may change or dismiss those below them. So that a lost admin can be shut out, an admin may
// also lower or dismiss another admin. Giving them `admin` again is neither, so it's refused like
// any other change to an equal. `new_role` is none for a dismissal.
fn permission_over(manager: Staff<Text>, tx: Tx, id: Str, new_role: Role?) -> members.Permission {
  if new_role != :admin and access.is_fellow_admin(tx, id) {
    members.allowed_by_app()
  } else {
    members.as_staff(manager)
  }
}

data NewRole is Json { role: Role }

fn set_role(manager: Staff<Text>, request: Request, id: Str, new: NewRole) -> Response {
  database.write(request, manager, (_, tx) => {
    permission = permission_over(manager, tx, id, new.role)
    members.set_role(edit tx, id, Int(new.role), permission, database)

    // This refusal comes after any other, and undoes the change.
    if new.role is not :engineer { access.check_joined(tx, id) }
    http.empty(204)
  })
}

// The account is disabled and not removed, so that their findings still have a name.
fn dismiss(manager: Staff<Text>, request: Request, id: Str) -> Response {
  database.write(request, manager, (state, tx) => {
    permission = permission_over(manager, tx, id, new_role: none)
    members.disable(edit tx, id, permission, database)
    schedule.cancel_all(edit state, id, tx.now)
    http.empty(204)
  })
}

fn log_in(_: Anyone<NoLimit>, request: Request) -> Response {
  members.log_in(
    request,
    members.login_in(request, "name"),
    database,
    (_, member) => http.json_of(200, view(member)),
  )
}

fn log_out(caller: SignedIn<Text>, request: Request) -> Response {
  members.log_out(request, caller, database)
}

data NewPassword is Json { old_password: account.Password, password: account.Password }

fn change_password(caller: SignedIn<Text>, request: Request, new: NewPassword) -> Response {
  members.new_password(request, caller, new.old_password, new.password, database, (_, member) => {
    http.json_of(200, view(member))
  })
}
