// Signing up, logging in, and appointing people as clerks or as township officials.
import error
import server/http { Anyone, NoLimit, Request, Response, SignedIn, Staff }
import server/members
import server/verbs { Verbs }
import ./state { database, Role }

pub fn add_routes(edit router: http.Router<Text>) {
  // These hash a password, so they get a longer time limit.
  router.with(members.slow, group => {
    group.write("POST /join", join)
    group.write("POST /login", log_in)
  })

  router.write("POST /logout", log_out)
  router.read("GET /roles", list_roles)
  router.write("DELETE /roles/:name", dismiss)

  // allow(mass-assignment): the administrator chooses the whole role.
  router.write("PUT /roles/:name", appoint)
}

// server/members limits the rate of these two itself.
fn join(_: Anyone<NoLimit>, request: Request) -> Response {
  members.sign_up_by_name(request, database)
}

fn log_in(_: Anyone<NoLimit>, request: Request) -> Response {
  members.log_in_by_name(request, database)
}

fn log_out(caller: SignedIn<Text>, request: Request) -> Response {
  members.log_out(request, caller, database)
}

fn list_roles(_: Staff<Text>) -> Map<Text, Role> {
  var roles = Map<Text, Role>()
  for (id, role) in database.state().roles.all().to_list() {
    member = database.members().get(id) else panic("accounts are never removed")
    roles[member.name] = role
  }

  roles
}

fn appoint(admin: Staff<Text>, request: Request, name: Str, role: Role) -> Response {
  database.write(request, admin, (state, tx) => {
    state.roles.put(error.found(tx.members.by_name(name)).id, role)
    http.empty(204)
  })
}

fn dismiss(admin: Staff<Text>, request: Request, name: Str) -> Response {
  database.write(request, admin, (state, tx) => {
    id = error.found(tx.members.by_name(name)).id
    state.roles.remove(id)
    http.empty(204)
  })
}
