// Signing up, logging in, leaving and being removed.
import error
import server/account
import server/http { Anyone, NoLimit, Request, Response, SignedIn }
import server/members { Members }
import server/verbs { Verbs }
import ./access { Admin }
import ./state { database, State }

pub fn add_routes(edit router: http.Router<Text>) {
  router.write("POST /logout", log_out)
  router.write("DELETE /members/:member", remove_member)

  // These hash a password, so they get a longer time limit.
  router.with(members.slow, group => {
    group.write("POST /join", join)
    group.write("POST /login", log_in)
    group.write("DELETE /me", leave)
  })

  members.on_removed(edit router, database, State.remove_member)
}

// server/members limits these two itself.
fn join(_: Anyone<NoLimit>, request: Request) -> Response {
  members.sign_up_by_name(request, database)
}

fn log_in(_: Anyone<NoLimit>, request: Request) -> Response {
  members.log_in_by_name(request, database)
}

fn log_out(caller: SignedIn<Text>, request: Request) -> Response {
  members.log_out(request, caller, database)
}

// Ten minutes after logging in, a member has to send their password to do this.
fn leave(caller: SignedIn<Text>, request: Request) -> Response {
  password = account.password_if_sent(request)
  members.confirm_caller(request, caller, password, database, grace: 600s)

  // The check is in the change, so two admins who leave at once can't each count on the other.
  database.write(request, caller, (_, tx) => {
    if tx.role >= access.admin_role and not has_other_admin(tx.members, caller.id) {
      fail error.conflict("The only admin can't leave.", code: "last_admin")
    }

    tx.allow_when_full()
    members.remove_account(edit tx, caller.id, members.as_self(), database)
    http.empty(204)
  })
}

fn has_other_admin(everyone: Members, id: Str) -> Bool {
  everyone.list().items.any(member => member.role >= access.admin_role and member.id != id)
}

// `as_staff` refuses with `outranked` unless the caller's role is the higher. So they can't remove
// themselves, and an admin always remains.
fn remove_member(caller: Admin, request: Request, member: Str) -> Response {
  database.write(request, caller, (_, tx) => {
    if tx.members.get(member) is none { fail error.not_found() }

    tx.allow_when_full()
    members.remove_account(edit tx, member, members.as_staff(caller), database)
    http.empty(204)
  })
}

// Adds the admin that the settings name, if they're new, above every admin who's already there.
pub fn add_admin() {
  roles = database.members().list().items.map(member => member.role)
  members.add_admin_from_env("ADMIN_NAME", "ADMIN_PASSWORD", database, access.role_above(roles))
}
