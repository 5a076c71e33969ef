// The routes for the hall's diary.
import error
import format
import json { Json }
import server/http { Created, Reply, Request, Response }
import server/verbs { Verbs }
import ./access { Secretary, Volunteer }
import ./event { Event, Title }
import ./names { Name }
import ./stock { Count }
import ./state { database, State }

pub fn add_routes(edit router: http.Router<Text>) {
  router.read("GET /events", list)
  router.write("POST /events", create)
  router.write("PUT /events/:id", change)
  router.write("DELETE /events/:id", cancel)
}

// An event as it's sent and shown.
data Details is Json {
  title: Title,
  room: Name,
  starts: Moment,
  ends: Moment,
  layout: Map<Text, Count>,
  may_stay: List<Text> = [],
}

fn Details.to_event(self) -> Event {
  Details { title, room, starts, ends, layout, may_stay } = self
  error.check(starts < ends, "An event has to end after it starts.", code: "bad_times")
  event = Event { title, room, starts, ends, layout, may_stay }
  error.check(event.is_in_range(), "That time is thousands of years away.", code: "bad_times")
  event
}

data EventView is Json { id: Text, details: format.Flat<Details> }
data EventList is Json { events: List<EventView> }

fn view(id: Str, event: Event) -> EventView {
  Event { title, room, starts, ends, layout, may_stay } = event
  EventView { id, details: format.Flat(Details { title, room, starts, ends, layout, may_stay }) }
}

fn list(_: Volunteer, request: Request) -> EventList {
  now = Clock.now()
  database.read(request, state => {
    EventList { events: state.unfinished_events(now).map(((id, event)) => view(id, event)) }
  })
}

fn create(caller: Secretary, request: Request, details: Details) -> Response {
  event = details.to_event()
  database.write(request, caller, (state, tx) => {
    error.check(event.ends > tx.now, "That event is already over.", code: "in_the_past")
    id = tx.new_id()
    save(edit state, id, event)
    Created(view(id, event)).respond()
  })
}

// Unlike a new event, this one may be over, as when it has finished early.
fn change(caller: Secretary, request: Request, id: Str, details: Details) -> Response {
  event = details.to_event()
  database.write(request, caller, (state, _) => {
    _ = error.found(state.events.get(id))
    save(edit state, id, event)
    http.json_of(200, view(id, event))
  })
}

fn cancel(caller: Secretary, request: Request, id: Str) -> Response {
  database.write(request, caller, (state, _) => {
    _ = error.found(state.events.get(id))
    state.events.remove(id)
    http.empty(204)
  })
}

fn save(edit state: State, id: Str, event: Event) {
  error.check(state.rooms.has(event.room), "The hall has no such room.", code: "unknown_room")
  are_known = event.kinds().all(kind => state.furniture.has(kind))
  error.check(are_known, "The hall has no such furniture.", code: "unknown_furniture")
  is_repeated = Set.of(event.may_stay).size < event.may_stay.size
  error.check(not is_repeated, "`may_stay` has a kind twice.", code: "repeated_furniture")
  if state.clash(id, event) is some(other) {
    fail error.conflict("That room is booked from {other.starts} to {other.ends}.", code: "clash")
  }

  state.events.put(id, event)
}
