// The routes for the hall's rooms.
import error
import server/http { Request, Response }
import server/verbs { Verbs }
import ./access { Secretary }
import ./names { Name, storage }
import ./state { database, Room }

pub fn add_routes(edit router: http.Router<Text>) { router.write("PUT /rooms/:name", add_room) }

fn add_room(caller: Secretary, request: Request, name: Str) -> Response {
  check_name(name)
  error.check(name != storage, "Storage is always there, and isn't a room.", code: "bad_name")
  database.write(request, caller, (state, _) => {
    if not state.rooms.has(name) { state.rooms.insert(name, Room {}) }
    http.empty(204)
  })
}

fn check_name(name: Str) {
  error.check(
    Name.of(name) is not none,
    "A name has 1 to 40 lower-case letters, digits and hyphens.",
    code: "bad_name",
  )
}
