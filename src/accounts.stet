// Signing up, logging in and joining the crew. A new account can do nothing in the workshop until a
// master takes it on as an apprentice.
import error
import server/http { Anyone, NoLimit, Request, Response, SignedIn }
import server/members
import server/saved_state { Tx }
import server/verbs { Verbs }
import ./state { database }

const outsider_role = 0
pub const apprentice_role = 1
pub const master_role = 2

// The caller of a route that's for apprentices and masters.
pub type Crew = verbs.HasRole<Text, apprentice_role>

// The caller of a route that's only for masters.
pub type Master = http.Staff<Text>

// The name of the member who is making this change. Names are unique and never change, so they're
// what a firing records.
pub fn name_in(tx: Tx) -> Text {
  tx.members.get(tx.user_id)?.name else panic("the change has a signed-in caller")
}

// A `Master` route has already refused anyone else, but the proofs of `State.rules` only see what's
// tested inside a change.
pub fn check_master(tx: Tx) {
  if tx.role < master_role { fail error.forbidden() }
}

pub fn add_routes(edit router: http.Router<Text>) {
  router.write("POST /logout", log_out)
  router.write("PUT /apprentices/:name", take_on)
  router.write("DELETE /apprentices/:name", dismiss)

  // These hash a password, so they get a longer time limit.
  router.with(members.slow, group => {
    group.write("POST /join", join)
    group.write("POST /login", log_in)
  })
}

// server/members limits the rate of these two itself.
fn join(_: Anyone<NoLimit>, request: Request) -> Response {
  members.sign_up_by_name(request, database)
}

fn log_in(_: Anyone<NoLimit>, request: Request) -> Response {
  members.log_in_by_name(request, database)
}

fn log_out(caller: SignedIn<Text>, request: Request) -> Response {
  members.log_out(request, caller, database)
}

fn take_on(master: Master, request: Request, name: Str) -> Response {
  set_role(master, request, name, apprentice_role)
}

fn dismiss(master: Master, request: Request, name: Str) -> Response {
  set_role(master, request, name, outsider_role)
}

// The library refuses to change the role of a master, so the workshop always has one.
fn set_role(master: Master, request: Request, name: Str, role: Int) -> Response {
  database.write(request, master, (_, tx) => {
    member = error.found(tx.members.by_name(name))
    members.set_role(edit tx, member.id, role, members.as_staff(master), database)
    http.empty(204)
  })
}
