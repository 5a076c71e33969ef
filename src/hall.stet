// The routes for the hall's rooms and furniture.
import error
import json { Json }
import server/http { Request, Response }
import server/members
import server/verbs { Verbs }
import ./access { Secretary, Volunteer }
import ./effort { CarryingTime }
import ./names { Name, storage }
import ./state { database, Furniture, Room, State }
import ./stock { Count, Stock }

pub fn add_routes(edit router: http.Router<Text>) {
  router.read("GET /hall", show)
  router.write("PUT /rooms/:name", add_room)
  router.write("DELETE /rooms/:name", remove_room)
  router.write("PUT /furniture/:kind", set_furniture)
  router.write("DELETE /furniture/:kind", remove_furniture)
}

// `by` is a name, or none if that volunteer has been removed.
data ReportView { by: Text?, at: Moment }
data RoomView { name: Text, furniture: Map<Text, Int>, last_report: ReportView? }
data FurnitureView { kind: Text, heavy: Bool, total: Int, in_storage: Int, seconds_each: Int }
data HallView is Json { rooms: List<RoomView>, furniture: List<FurnitureView> }

fn show(_: Volunteer, request: Request) -> HallView {
  people = database.members()
  database.read(request, state => view(state, people))
}

fn view(state: State, people: members.Members) -> HallView {
  kinds = state.furniture.all().to_list()
  rooms = state.rooms.all().to_list().map(((name, room)) => {
    var furniture = Map.of(kinds, ((kind, row)) => (kind, Int(row.stock.in_room(name))))
    furniture.retain((_, count) => count > 0)
    last_report =
      room.last_report.map(last => ReportView { by: people.get(last.by)?.name, at: last.at })
    RoomView { name, furniture, last_report }
  })

  furniture = kinds.map(((kind, row)) => FurnitureView {
    kind,
    heavy: row.is_heavy,
    total: row.stock.total,
    in_storage: row.stock.in_storage,
    seconds_each: row.seconds_each,
  })

  HallView { rooms, furniture }
}

fn add_room(caller: Secretary, request: Request, name: Str) -> Response {
  check_name(name)
  error.check(name != storage, "Storage is always there, and isn't a room.", code: "bad_name")
  database.write(request, caller, (state, _) => {
    if not state.rooms.has(name) { state.rooms.insert(name, Room {}) }
    http.empty(204)
  })
}

fn remove_room(caller: Secretary, request: Request, name: Str) -> Response {
  database.write(request, caller, (state, tx) => {
    _ = error.found(state.rooms.get(name))
    is_booked = state.unfinished_events(tx.now).any(((_, event)) => event.room == name)
    if is_booked or not state.is_room_empty(name) {
      fail error.conflict("That room still has furniture or events.", code: "in_use")
    }

    for id in state.events.all_by(it => it.room_and_end).under(name).keys() {
      state.events.remove(id)
    }

    state.rooms.remove(name)
    http.empty(204)
  })
}

// `heavy` has no default, or a change to the total could leave a piano to one person.
data Holding { total: Count, heavy: Bool, seconds_each: CarryingTime? }
Holding is Json { null_is_none = false }

fn set_furniture(caller: Secretary, request: Request, kind: Str, holding: Holding) -> Response {
  check_name(kind)
  database.write(request, caller, (state, _) => {
    var stock = state.furniture.get(kind)?.stock else Stock.empty()
    if not stock.set_total(holding.total) {
      out = stock.total - stock.in_storage
      fail error.conflict("{out} are out in the rooms. Report those rooms first.", code: "in_use")
    }

    seconds_each = holding.seconds_each else state.furniture.get(kind)?.seconds_each else 0
    state.furniture.put(kind, Furniture { is_heavy: holding.heavy, stock, seconds_each })
    http.empty(204)
  })
}

fn remove_furniture(caller: Secretary, request: Request, kind: Str) -> Response {
  database.write(request, caller, (state, tx) => {
    stock = error.found(state.furniture.get(kind)).stock
    if state.is_kind_wanted(kind, tx.now) or stock.in_storage < stock.total {
      fail error.conflict("That furniture is out in a room, or an event names it.", code: "in_use")
    }

    state.furniture.remove(kind)
    http.empty(204)
  })
}

fn check_name(name: Str) {
  error.check(
    Name.of(name) is not none,
    "A name has 1 to 40 lower-case letters, digits and hyphens.",
    code: "bad_name",
  )
}
