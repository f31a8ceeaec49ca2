// Signing up, logging in and leaving. A new account can do nothing until an admin gives it a job.
import server/account
import server/http { Anyone, NoLimit, Request, Response, SignedIn }
import server/members
import server/verbs { Verbs }
import ./access { Admin }
import ./state { database, State }

pub fn add_routes(edit router: http.Router<Text>) {
  router.write("POST /logout", log_out)

  // These hash a password, so they get a longer time limit.
  router.with(members.slow, group => {
    group.write("POST /join", join)
    group.write("POST /login", log_in)
    group.write("DELETE /me", leave)
  })

  router.write("PUT /curators/:member", appoint_curator)
  router.write("DELETE /curators/:member", dismiss_curator)
  members.on_removed(edit router, database, State.remove_member)
}

// server/members limits the rate of these two itself.
fn join(_: Anyone<NoLimit>, request: Request) -> Response {
  members.sign_up_by_name(request, database)
}

fn log_in(_: Anyone<NoLimit>, request: Request) -> Response {
  members.log_in_by_name(request, database)
}

fn log_out(caller: SignedIn<Text>, request: Request) -> Response {
  members.log_out(request, caller, database)
}

// Ten minutes after logging in, a member has to send their password to do this.
fn leave(caller: SignedIn<Text>, request: Request) -> Response {
  password = account.password_if_sent(request)
  members.delete_account(request, caller, password, database, password_grace: 10m)
}

fn appoint_curator(admin: Admin, request: Request, member: Str) -> Response {
  set_role(admin, request, member, access.curator_role)
}

fn dismiss_curator(admin: Admin, request: Request, member: Str) -> Response {
  set_role(admin, request, member, 0)
}

fn set_role(admin: Admin, request: Request, member: Str, role: Int) -> Response {
  database.write(request, admin, (_, tx) => {
    members.set_role(edit tx, member, role, members.as_staff(admin), database)
    tx.log_after_commit("{admin.id} gave member {member} role {role}")
    http.empty(204)
  })
}
