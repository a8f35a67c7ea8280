// Signing up, logging in and out, and appointing officers.
import error
import server/http { Anyone, NoLimit, Request, Response, SignedIn, Staff }
import server/members
import server/saved_state { Draft }
import server/verbs { Verbs }
import /src/memory
import /src/state { chief_role, database, officer_role }

pub fn add_routes(edit router: http.Router<Text>) {
  router.write("POST /logout", log_out)
  router.write("PUT /officers/:id", appoint)
  router.write("DELETE /officers/:id", dismiss)

  // These hash a password, so they get a longer time limit.
  router.with(members.slow, group => {
    group.write("POST /join", join)
    group.write("POST /login", log_in)
  })
}

// server/members limits the rate of these two itself.
fn join(_: Anyone<NoLimit>, request: Request) -> Response {
  if memory.is_full_for_applications() { fail memory.no_room() }
  members.sign_up_by_name(request, database)
}

fn log_in(_: Anyone<NoLimit>, request: Request) -> Response {
  // The write can't read the memory in use, but only it knows who has logged in.
  is_full = memory.is_full_for_applicants_logins()
  login = members.login_in(request, "name")
  members.log_in(request, login, database, (Draft { state, tx }, member) => {
    if is_full and memory.is_stranger(state, tx) { fail memory.no_room() }
    member.to_response()
  })
}

fn log_out(caller: SignedIn<Text>, request: Request) -> Response {
  members.log_out(request, caller, database)
}

fn appoint(officer: Staff<Text>, request: Request, id: Str) -> Response {
  set_role(officer, request, id, officer_role)
}

fn dismiss(officer: Staff<Text>, request: Request, id: Str) -> Response {
  set_role(officer, request, id, 0)
}

fn set_role(officer: Staff<Text>, request: Request, id: Str, role: Int) -> Response {
  if officer.role < chief_role { fail error.forbidden("only the chief officer can do this") }
  database.write(request, officer, (_, tx) => {
    members.set_role(edit tx, id, role, members.as_staff(officer), database)
    http.empty(204)
  })
}
