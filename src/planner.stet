// Works out the jobs for one kind of furniture, from where it was last reported and the diary.
//
// It goes through the coming sessions in the order that they start. Pieces that a session has
// finished with become a lot, whose next move stays undecided until a later session takes it. So
// a lot that its own room takes never moves, and one that nobody takes is put away.
import ./job { Job, Load, Route }
import ./names { storage }
import ./schedule { Diary, Schedule, distant_future }
import ./sessions { Session, sessions_of }
import ./stock { Stock }

// `expected` is how many pieces each unfinished event will have, by its id, not counting any that
// are left spare for a later one. `short` has the events whose sessions ran out of pieces.
pub data Plan { jobs: List<Job>, expected: Map<Text, Int>, short: Set<Text> }

pub fn plan(diary: Diary, kind: Str, stock: Stock, now: Moment) -> Plan {
  claim every planned in result.jobs { planned.avoids_events(diary) }

  var planner = Planner {}
  for name, schedule in diary {
    count = if name == storage { stock.in_storage } else { stock.in_room(name) }
    planner.add_place(name, schedule, kind, count, now)
  }

  while planner.next_place() is some(place) { planner.furnish_next_session(place) }
  planner.put_away_the_rest()
  Plan {
    jobs: job.jobs_for(diary, kind, planner.loads),
    expected: planner.expected,
    short: planner.short,
  }
}

// The jobs that can be done at this moment.
pub fn open_jobs(diary: Diary, kind: Str, stock: Stock, now: Moment) -> List<Job> {
  // Nobody is sent into a room, or out of one, while an event is on there.
  claim every open in result {
    every room, schedule in diary {
      if room == open.from or room == open.to {
        every booking in schedule.bookings {
          not (booking.event.starts <= now < booking.event.ends)
        }
      }
    }
  }

  plan(diary, kind, stock, now).jobs.filter(planned => planned.window.has(now))
}

// A room, or storage. `sessions` has those that haven't been planned yet, with the next one last.
type Place { name: Str, schedule: read Schedule, sessions: List<Session> }

// Pieces that can leave `place` from `first_gap` on. `last_gap` is set once a session has been
// planned there that doesn't let them stay.
data Lot { place: Size, count: Int, first_gap: Size, last_gap: Size? = none }

type Planner {
  places: List<Place> = [],
  lots: List<Lot> = [],
  loads: Map<Route, Load> = Map(),
  expected: Map<Text, Int> = Map(),
  short: Set<Text> = Set(),
}

fn Planner.add_place(edit self, name: Str, schedule: Schedule, kind: Str, count: Int, now: Moment) {
  from name, schedule

  all = sessions_of(schedule, kind)

  // It's too late to change the room for a session that has begun, or to take anything from it.
  first_gap = all.last_where(session => session.starts <= now)?.gap_after else 0
  for booking in schedule.bookings[..first_gap] {
    if booking.event.ends > now { @expected[booking.id] = count }
  }

  if count > 0 { @lots.push(Lot { place: @places.size, count, first_gap }) }
  coming = all.filter(session => session.starts > now)
  @places.push(Place { name, schedule, sessions: coming.reversed() })
}

// The place whose next session starts first.
fn Planner.next_place(self) -> Size? {
  place = try @places.find_min_by(candidate => candidate.next_start())
  if @places[place].sessions.is_empty() { none } else { place }
}

fn Place.next_start(self) -> Moment { @sessions.last()?.starts else distant_future }

fn Planner.furnish_next_session(edit self, place: Size) {
  session = @places[place].sessions.pop() else panic("the place has a session to plan")
  var gathered = 0
  while gathered < session.need {
    offer = @best_offer(place, session) else break
    count = min(offer.count, session.need - gathered)
    @fetch(offer, count, place, session)
    gathered += count
  }

  if not session.allows_spare {
    for edit lot in @lots {
      if lot.place == place and lot.last_gap is none { lot.last_gap = session.gap_before }
    }
  }

  if gathered > 0 {
    @lots.push(Lot { place, count: gathered, first_gap: session.gap_after })
  }

  for booking in @places[place].schedule.bookings[session.gap_before..session.gap_after] {
    @expected[booking.id] = gathered
    if gathered < session.need { @short.add(booking.id) }
  }
}

// How a lot would reach a session. `direct` has the gap in which it would leave.
type Way = stays | direct(Size) | through_storage

// Where a session would rather get its pieces, best first.
// - `spare_next_door`: pieces that would be put away otherwise, so that one job does for two.
// - `spare_in_a_rush`: the same, but the two rooms are free together only briefly.
// - `needed_again`: pieces that could have stayed out for a later event in their own room.
type Source = same_room | spare_next_door | stored | spare_put_away | spare_in_a_rush | needed_again

const brief = 30m

// Of two offers from the same kind of source, the one with more `merit` wins, and then the first
// place. The order of the lots mustn't decide, since it changes as events go by, and a job that
// somebody has claimed would be swapped for another.
data Offer { lot: Size, place: Size, count: Int, way: Way, source: Source, merit: Duration = 0s }

fn Offer.beats(self, other: Offer) -> Bool {
  if @source != other.source { return Int(@source) < Int(other.source) }
  if @merit != other.merit { @merit > other.merit } else { @place < other.place }
}

fn Planner.best_offer(self, place: Size, session: Session) -> Offer? {
  surplus = @surplus()
  var best: Offer? = none
  for number, lot in @lots {
    offer = @offer_of(number, surplus[lot.place], place, session) else continue
    if best is some(rival) and not offer.beats(rival) { continue }
    best = offer
  }

  best
}

// For each place, how many more pieces could stay there than its later sessions would use.
fn Planner.surplus(self) -> List<Int> {
  var surplus = @places.map(place => -(place.sessions.last()?.worth_keeping else 0))
  for lot in @lots {
    if lot.last_gap is none { surplus[lot.place] += lot.count }
  }

  surplus
}

fn Planner.offer_of(self, number: Size, surplus: Int, place: Size, session: Session) -> Offer? {
  lot = @lots[number]
  way = try @way_to(lot, place, session)
  home = @places[lot.place]
  whole = Offer { lot: number, place: lot.place, count: lot.count, way, source: :stored }
  if home.name == storage { return whole }

  // Using the newest lot lets an older one be put away sooner.
  idle = session.starts - home.schedule.gap(lot.first_gap).opens
  if way is :stays { return Offer { ..whole, source: :same_room, merit: -idle } }

  count = if lot.last_gap is none { min(lot.count, surplus) } else { lot.count }
  if count <= 0 {
    return Offer { ..whole, source: :needed_again, merit: home.next_start() - session.starts }
  }

  :direct(gap) = way else return Offer { ..whole, count, source: :spare_put_away, merit: idle }
  arrival = @places[place].schedule.gap(session.gap_before)
  time = home.schedule.gap(gap).shared_with(arrival).length()
  is_rushed = time < min(brief, arrival.length())
  Offer {
    ..whole,
    count,
    source: if is_rushed { :spare_in_a_rush } else { :spare_next_door },
    merit: time,
  }
}

// Returns none if the lot isn't free before the session starts.
fn Planner.way_to(self, lot: Lot, place: Size, session: Session) -> Way? {
  if lot.place == place and lot.last_gap is none { return :stays }

  source = @places[lot.place].schedule
  if source.gap(lot.first_gap).opens >= session.starts { return none }

  arrival = @places[place].schedule.gap(session.gap_before)
  last_gap = lot.last_gap else source.next_gap(session.starts)
  if source.gap(last_gap).closes <= arrival.opens { return :through_storage }

  // Of the gaps in which it can leave, find the one that shares most time with the session's own.
  var way = Way.through_storage, longest = 0s
  for gap in max(lot.first_gap, source.next_gap(arrival.opens))..=last_gap {
    length = source.gap(gap).shared_with(arrival).length()
    if length > longest {
      way = :direct(gap)
      longest = length
    }
  }

  way
}

fn Planner.fetch(edit self, offer: Offer, count: Int, place: Size, session: Session) {
  lot = @lots[offer.lot]
  @lots[offer.lot].count -= count
  if count == lot.count { _ = @lots.remove(offer.lot) }

  (to, to_gap) = (@places[place].name, session.gap_before)
  event_id = @places[place].schedule.bookings[to_gap].id
  match offer.way {
    :stays => {}
    :direct(from_gap) => {
      route = Route { from: @places[lot.place].name, from_gap, to, to_gap }
      @carry(route, count, @waiting_for(lot) + [event_id])
    }

    // The two rooms are never free together, so the first job's window closes before the second's
    // opens. That's why jobs that are open at the same time can be done in any order.
    :through_storage => {
      @carry(@route_to_storage(lot), count, @waiting_for(lot) + [event_id])
      @carry(Route { from: storage, from_gap: 0, to, to_gap }, count, [event_id])
    }
  }
}

fn Planner.put_away_the_rest(edit self) {
  for lot in replace(edit @lots, []) {
    if @places[lot.place].name != storage {
      @carry(@route_to_storage(lot), lot.count, @waiting_for(lot))
    }
  }
}

fn Planner.route_to_storage(self, lot: Lot) -> Route {
  Route { from: @places[lot.place].name, from_gap: lot.first_gap, to: storage, to_gap: 0 }
}

// The id of the event that needs this lot out of its way, if there is one.
fn Planner.waiting_for(self, lot: Lot) -> List<Text> {
  gap = lot.last_gap else return []
  [@places[lot.place].schedule.bookings[gap].id]
}

fn Planner.carry(edit self, take route: Route, count: Int, for_events: [Text]) {
  edit load = @loads.get_or_insert(route, Load {})
  load.count += count
  for id in for_events { load.for_events.push_unique(id) }
}
