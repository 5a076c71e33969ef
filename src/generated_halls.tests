// Small halls for generated tests. Times are in slots, and places are positions in `places`.
import random { Rng }
import ./diaries { at, at_least, diary_of, exactly, places, stock_of }
import ./job { Job }
import ./planner { plan }
import ./schedule { Booking }
import ./state { Furniture, State }
import ./stock { Count }

pub const slot = 20  // minutes
pub const last_slot = 48

pub type Few = Int where 0 <= it <= 4
pub type Slots = Int where 1 <= it <= 3
pub data Use { length: Slots, chairs: Few, allows_spare: Bool }

// A session as it's drawn: after a pause, an event, and perhaps one or two more that touch.
pub data DrawnSession { pause: Slots, first: Use, second: Use?, third: Use? }
pub type DrawnSessions = List<DrawnSession> where it.size <= 4
pub data Room { chairs: Few, sessions: DrawnSessions }
pub data Hall { stored: Few, rooms: [Room; 3], now: Few }

// A test's own parameter shrinks well, but it's usually a quiet hall, where no two events want the
// same chairs. So this adds some busy ones.
pub fn Hall.and_busy_ones(self, seed: u64, count: Int = 20) -> List<Hall> {
  var rng = random.new(seed), halls: List<Hall> = [self]
  for _ in 0..count {
    rooms = [draw_room(edit rng), draw_room(edit rng), draw_room(edit rng)]
    halls.push(Hall { stored: draw_few(edit rng), rooms, now: draw_few(edit rng) })
  }

  halls
}

fn draw_room(edit rng: Rng) -> Room {
  var sessions = List<DrawnSession>()
  for _ in 0..1 + rng.below(4) {
    sessions.push(DrawnSession {
      pause: Slots(1 + rng.below(3)),
      first: draw_use(edit rng),
      second: if rng.below(4) == 0 { draw_use(edit rng) } else { none },
      third: if rng.below(8) == 0 { draw_use(edit rng) } else { none },
    })
  }

  Room { chairs: draw_few(edit rng), sessions }
}

fn draw_use(edit rng: Rng) -> Use {
  Use {
    length: Slots(1 + rng.below(3)),
    chairs: draw_few(edit rng),
    allows_spare: rng.below(2) == 0,
  }
}

fn draw_few(edit rng: Rng) -> Few { Few(rng.below(5)) }

// The same events, with other needs and counts, to stand for a second kind of furniture.
pub fn Hall.redrawn(self, edit rng: Rng) -> Hall {
  var hall = Hall { ..self, stored: draw_few(edit rng) }
  for edit room in hall.rooms {
    room.chairs = draw_few(edit rng)
    for edit drawn in room.sessions {
      drawn.first.redraw(edit rng)
      if edit drawn.second is some(use) { use.redraw(edit rng) }
      if edit drawn.third is some(use) { use.redraw(edit rng) }
    }
  }

  hall
}

fn Use.redraw(edit self, edit rng: Rng) { self = Use { ..draw_use(edit rng), length: @length } }

// An event. `session_starts` is the first slot of its session, and `most` is the largest need in
// that.
pub data Held {
  id: Text,
  place: Int,
  starts: Int,
  ends: Int,
  use: Use,
  session_starts: Int,
  most: Int,
}

// Each room's events are in order.
pub fn Hall.events(self) -> List<Held> {
  var events = List<Held>()
  for number, room in @rooms {
    var time = 0
    for drawn in room.sessions {
      time += drawn.pause
      uses = [some(drawn.first), drawn.second, drawn.third].filter_map(use => use)
      (session_starts, most) = (time, uses.map(use => use.chairs).max() else 0)
      for use in uses {
        ends = time + use.length
        (id, place) = ("{places[number + 1]}@{time * slot}", number + 1)
        events.push(Held { id, place, starts: time, ends, use, session_starts, most })
        time = ends
      }
    }
  }

  events
}

pub fn Held.booking(self) -> Booking {
  (room, starts, ends) = (places[@place], @starts * slot, @ends * slot)
  if @use.allows_spare {
    return Booking { ..at_least(@use.chairs, room, starts, ends), id: @id }
  }

  Booking { ..exactly(@use.chairs, room, starts, ends), id: @id }
}

pub fn Held.is_suited_by(self, chairs: Int) -> Bool {
  chairs == @use.chairs or (chairs > @use.chairs and @use.allows_spare)
}

// Events that touch, and the one arrangement that NOTES.md gives them. `id` is the first event's.
pub data Session { id: Text, place: Int, starts: Int, ends: Int, need: Int, allows_spare: Bool }

// They're in the order that they're served. This mustn't use src/sessions.stet, which it checks.
pub fn sessions_of(events: [Held]) -> List<Session> {
  firsts =
    events.filter(event => event.session_starts == event.starts).sorted_by(event => event.starts)
  firsts.map(first => {
    together = events.filter(
      event => event.place == first.place and event.session_starts == first.session_starts
    )
    exact = together.find_where(event => not event.use.allows_spare)
    served = together.first_items((exact else together.size) + 1)
    Session {
      id: first.booking().id,
      place: first.place,
      starts: first.starts,
      ends: first.starts + together.sum(event => Int(event.use.length)),
      need: served.map(event => event.use.chairs).max() else 0,
      allows_spare: exact is none,
    }
  })
}

// The most chairs that could stay in a room until one of these sessions uses them.
pub fn needed_again(coming: [Session], place: Int) -> Int {
  var most = 0
  for session in coming.filter(session => session.place == place) {
    most = max(most, session.need)
    if not session.allows_spare { break }
  }

  most
}

// The chairs in each of `places`.
pub fn Hall.counts(self) -> List<Int> { [Int(@stored)] + @rooms.map(room => Int(room.chairs)) }

// The chairs are heavy.
fn chairs_of(counts: [Int]) -> Furniture {
  in_rooms = [1, 2, 3].map(place => (places[place], Count(counts[place])))
  Furniture { is_heavy: true, stock: stock_of(Count(counts.sum()), in_rooms) }
}

pub fn plan_for(events: [Held], counts: [Int], now: Int) -> planner.Plan {
  diary = diary_of(events.map(event => event.booking()))
  plan(diary, "chairs", chairs_of(counts).stock, at(now * slot))
}

pub fn state_of(events: [Held], counts: [Int]) -> State {
  var stored = State {}
  for room in places[1..] { stored.rooms.insert(room, state.Room {}) }
  stored.furniture.insert("chairs", chairs_of(counts))
  for booking in events.map(held => held.booking()) {
    stored.events.insert(booking.id, booking.event)
  }

  stored
}

// Stores new counts as a report does.
pub fn report_counts(edit stored: State, counts: [Int], now: Int) {
  before = copy stored
  stored.furniture.put("chairs", chairs_of(counts))
  stored.follow_change(before, at(now * slot))
}

pub fn jobs_in(stored: State, now: Int) -> List<Job> {
  chairs = stored.furniture.get("chairs") else panic("the hall has chairs")
  plan(stored.diary(at(now * slot)), "chairs", chairs.stock, at(now * slot)).jobs
}

pub fn event_at(events: [Held], place: Int, time: Int) -> Held? {
  events.first_where(event => event.place == place and event.starts <= time < event.ends)
}

pub fn carry(edit counts: List<Int>, move: Job, events: [Held], time: Int) {
  from = places.find(move.from) else panic("no such place")
  to = places.find(move.to) else panic("no such place")
  expect event_at(events, from, time) is none and event_at(events, to, time) is none
  expect from != to and 0 < move.count <= counts[from]
  counts[from] -= move.count
  counts[to] += move.count
}
