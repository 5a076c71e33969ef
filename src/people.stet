// The secretary's routes for admitting volunteers, and for removing them or an earlier secretary.
import error
import json { Json }
import server/http { Request, Response }
import server/members
import server/verbs { Verbs }
import ./access { Role, Secretary }
import ./state { database }

pub fn add_routes(edit router: http.Router<Text>) {
  router.read("GET /people", list)
  router.write("POST /people/:id/admit", admit)
  router.write("DELETE /people/:id", remove)
}

data Person { id: Text, name: Text, role: Role }
data People { people: List<Person>, next: Text? }
People is Json { writes_null = true }

data Wanted is http.Query { from: Text = "" }

fn list(_: Secretary, wanted: Wanted) -> People {
  page = database.members().list(after: wanted.from, limit: 200)
  people = page.items.map(member => {
    Person { id: member.id, name: member.name, role: access.role_of(member) }
  })

  People { people, next: page.next }
}

// `as_staff` covers only those whose role is below the caller's, so neither route can touch the
// newest secretary.
fn admit(caller: Secretary, request: Request, id: Str) -> Response {
  database.write(request, caller, (_, tx) => {
    member = error.found(tx.members.get(id))
    if access.role_of(member) is :secretary { fail error.forbidden(code: "outranked") }
    members.set_role(edit tx, id, access.volunteer_role, members.as_staff(caller), database)
    http.empty(204)
  })
}

fn remove(caller: Secretary, request: Request, id: Str) -> Response {
  database.write(request, caller, (state, tx) => {
    _ = error.found(tx.members.get(id))
    members.remove_account(edit tx, id, members.as_staff(caller), database)
    state.remove_claims_of(id)
    http.empty(204)
  })
}
