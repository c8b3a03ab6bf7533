// Signing up, logging in, leaving, and appointing counselors.
import error
import server/account
import server/http { Anyone, NoLimit, Request, Response, SignedIn }
import server/members
import server/verbs { HasRole, Verbs }
import /src/state { admin_role, counselor_role, database, State }
import /src/text_types { is_invisible }

pub fn add_routes(edit router: http.Router<Text>) {
  router.write("POST /logout", log_out)
  router.write("PUT /counselors/:name", appoint)
  router.write("DELETE /counselors/:name", dismiss)

  // These hash a password, so they get a longer time limit.
  router.with(members.slow, group => {
    group.write("POST /join", join)
    group.write("POST /login", log_in)
    group.write("DELETE /me", leave)
  })

  members.on_removed(edit router, database, State.remove_member)
}

// server/members limits these two itself.
fn join(_: Anyone<NoLimit>, request: Request) -> Response {
  members.sign_up_by_name(request, database)
}

fn log_in(_: Anyone<NoLimit>, request: Request) -> Response {
  // The library gives this reply to a name of spaces, but would look an invisible one up. It has
  // its own replies for a body that can't be read.
  sent = account.text_if_sent(request, "name") catch error.Error { .. } { none }
  if sent is some(name) and is_invisible(name) {
    fail error.bad_request("a name has to be 1 to 1,024 bytes")
  }

  members.log_in_by_name(request, database)
}

fn log_out(caller: SignedIn<Text>, request: Request) -> Response {
  members.log_out(request, caller, database)
}

// Ten minutes after logging in, a member has to send their password to do this.
fn leave(caller: SignedIn<Text>, request: Request) -> Response {
  password = account.password_if_sent(request)
  members.delete_account(request, caller, password, database, password_grace: 600s)
}

type Admin = HasRole<Text, admin_role>

fn appoint(admin: Admin, request: Request, name: Str) -> Response {
  set_role(admin, request, name, counselor_role)
}

fn dismiss(admin: Admin, request: Request, name: Str) -> Response {
  set_role(admin, request, name, 0)
}

fn set_role(admin: Admin, request: Request, name: Str, role: Int) -> Response {
  database.write(request, admin.caller, (_, tx) => {
    member = error.found(tx.members.any_by_name(name))
    if member.role >= admin_role {
      fail error.forbidden("an admin's role can't be changed", code: "outranked")
    }

    members.set_role(edit tx, member.id, role, members.allowed_by_app(), database)
    http.empty(204)
  })
}
