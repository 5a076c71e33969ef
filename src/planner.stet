// Works out the jobs for one kind of furniture, from where it was last reported and the diary.
//
// It goes through the coming sessions in the order that they start. Pieces that a session has
// finished with become a lot, whose next move stays undecided until a later session takes it. So
// a lot that its own room takes never moves, and one that nobody takes is put away.
//
// This file has that loop, and leaves three questions to its parts.
// - src/offers.stet says which lot a session takes. One that's a loan, of pieces that their own
//   room needs again, comes last.
// - src/trips.stet says how a lot travels. Going straight to another room in too short a time is a
//   rush, and going through storage to avoid that is a detour.
// - src/rushing.stet says whether a session may be rushed.
part offers, rushing, trips

import ./job { Job, Load, Route, Wait }
import ./names { storage }
import ./schedule { Diary, Schedule, Window, any_time, distant_future, distant_past, min_long_gap }
import ./sessions { Session, sessions_of }
import ./stock { Stock }

// `expected` is how many pieces each unfinished event will have, by its id, not counting any that
// are left spare for a later one. `ran_out` has the events whose sessions ran out of pieces.
pub data Plan { jobs: List<Job>, expected: Map<Text, Int>, ran_out: Set<Text>, rushes: List<Rush> }

pub fn plan(diary: Diary, kind: Str, stock: Stock, now: Moment) -> Plan {
  claim every planned in result.jobs { planned.avoids_events(diary) }

  var planner = Planner { now }
  for name, schedule in diary {
    planner.add_place(name, schedule, kind, stock.in_place(name))
  }

  while planner.next_place() is some(place) { planner.furnish_next_session(place) }
  planner.put_away_the_rest()
  Plan {
    jobs: job.jobs_for(diary, kind, planner.loads),
    expected: planner.expected,
    ran_out: planner.ran_out,
    rushes: planner.rushes,
  }
}

// The jobs that can be done at this moment, in a plan for this diary.
pub fn Plan.open_jobs(self, diary: Diary, now: Moment) -> List<Job> {
  proved require every planned in @jobs { planned.avoids_events(diary) }
  claim every open in result { open.window.has(now) and open.avoids_events(diary) }

  // Nobody is sent into a room, or out of one, while an event is on there.
  claim every open in result {
    every room, schedule in diary {
      if room == open.from or room == open.to {
        every booking in schedule.bookings {
          not (booking.event.starts <= now < booking.event.ends)
        }
      }
    }
  }

  @jobs.filter(planned => planned.window.has(now))
}

// A room, or storage. `sessions` has those that haven't been planned yet, with the next one last.
// `first_gap` is the first in which its reported pieces can be moved, and `departures` sums up what
// sessions have taken from it so far.
type Place {
  name: Str,
  schedule: read Schedule,
  first_gap: Size,
  clearing_gaps: List<Size>,
  sessions: List<Session>,
  departures: Departures = Departures {},
}

// One of a place's gaps. It keeps its window, since the planner asks for that far too often to look
// it up.
data Gap { number: Size, window: Window }

fn Place.gap(self, number: Size) -> Gap { Gap { number, window: @schedule.gap(number) } }

// Pieces that can leave their place from `first_gap` on. If no session takes them, they're put away
// in `clearing_gap`.
data Lot { count: Int, first_gap: Gap, clearing_gap: Gap }

// Lots in one place, oldest first, and how many pieces they have. `last_gap` is set once a session
// has been planned there that doesn't let them stay. A place has at most one pile without it.
data Pile { place: Size, lots: Deque<Lot> = Deque(), count: Int = 0, last_gap: Gap? = none }

fn Pile.can_stay_in(self, place: Size) -> Bool { @place == place and @last_gap is none }

fn Pile.take_from_oldest(edit self, count: Int) {
  @count -= count
  @lots[0].count -= count
  if @lots[0].count == 0 { _ = @lots.pop_front() }
}

// Takes pieces from as many lots as it has to, starting with the newest.
fn Pile.take_newest(edit self, count: Int) {
  @count -= count
  var left = count
  while left > 0 {
    newest = @lots.size - 1
    taken = min(left, @lots[newest].count)
    @lots[newest].count -= taken
    left -= taken
    if @lots[newest].count == 0 { _ = @lots.pop_back() }
  }
}

type Planner {
  now: Moment,
  places: List<Place> = [],
  piles: List<Pile> = [],
  loads: Map<Route, Load> = Map(),
  expected: Map<Text, Int> = Map(),
  ran_out: Set<Text> = Set(),
  rushes: List<Rush> = [],
}

fn Planner.add_place(edit self, name: Str, schedule: Schedule, kind: Str, count: Int) {
  from name, schedule

  all = sessions_of(schedule, kind)

  // It's too late to change the room for a session that has begun, or to take anything from it.
  first_gap = all.last_where(session => session.starts <= @now)?.gap_after else 0
  for booking in schedule.bookings[..first_gap] {
    if booking.event.ends > @now { @expected[booking.id] = count }
  }

  coming = all.filter(session => session.starts > @now)
  clearing_gaps = schedule.clearing_gaps(kind)
  @places.push(Place { name, schedule, first_gap, clearing_gaps, sessions: coming.reversed() })
  @add_lot(@places.size - 1, count, first_gap)
}

// The pile that can stay in this place. It's usually one of the newest.
fn Planner.own_pile(self, place: Size) -> Size? {
  @piles.find_last_where(pile => pile.can_stay_in(place))
}

fn Planner.add_lot(edit self, place: Size, count: Int, first_gap: Size) {
  if count == 0 { return }
  home = @places[place]
  clearing_gap = home.gap(home.clearing_gaps[first_gap])
  lot = Lot { count, first_gap: home.gap(first_gap), clearing_gap }
  number = @own_pile(place) else @piles.size
  if number == @piles.size { @piles.push(Pile { place }) }
  @piles[number].lots.push_back(lot)
  @piles[number].count += count
}

// The place whose next session starts first.
fn Planner.next_place(self) -> Size? {
  place = try @places.find_min_by(candidate => candidate.next_start())
  if @places[place].sessions.is_empty() { none } else { place }
}

fn Place.next_start(self) -> Moment { @sessions.last()?.starts else distant_future }

// A session that's being furnished, and its place. `arrival` is the gap in which its pieces are set
// out, and src/rushing.stet decides its `terms`.
data Demand { place: Size, session: Session, arrival: Window, terms: Terms }

fn Planner.furnish_next_session(edit self, place: Size) {
  session = @places[place].sessions.pop() else panic("the place has a session to plan")
  arrival = @places[place].schedule.gap(session.gap_before)
  demand = Demand { place, session, arrival, terms: @terms_for(place, session, arrival) }
  var gathered = @use_own_pieces(place, session.need), taken = List<Offer>()
  while gathered < session.need {
    offer = @best_offer(demand) else break
    count = min(offer.count, session.need - gathered)
    @fetch(offer, count, demand)
    gathered += count
    taken.push(offer)
  }

  @note_choices(demand, taken)
  @hold_session(place, session, gathered)
}

// Takes up to `need` pieces that are in the place already, and returns how many. The newest lots go
// first, so that older ones can be put away sooner.
fn Planner.use_own_pieces(edit self, place: Size, need: Int) -> Int {
  own = @own_pile(place) else return 0
  count = min(need, @piles[own].count)
  @piles[own].take_newest(count)
  if @piles[own].count == 0 { _ = @piles.remove(own) }
  count
}

// Records that the session has this many pieces, which are a lot again once it's over.
fn Planner.hold_session(edit self, place: Size, session: Session, count: Int) {
  if not session.allows_spare and @own_pile(place) is some(spare) {
    @piles[spare].last_gap = @places[place].gap(session.gap_before)
  }

  @add_lot(place, count, session.gap_after)
  for booking in @places[place].schedule.bookings[session.gap_before..session.gap_after] {
    @expected[booking.id] = count
    if count < session.need { @ran_out.add(booking.id) }
  }
}

// Takes this many of the offer's pieces, and adds the moves that bring them to the session.
fn Planner.fetch(edit self, offer: Offer, count: Int, demand: Demand) {
  (from, from_gap) = (@places[offer.place].name, offer.trip.gap.number)
  (to, to_gap) = (@places[demand.place].name, demand.session.gap_before)
  event = @places[demand.place].schedule.bookings[to_gap].id
  var for_events = @waiting_for(@piles[offer.pile], count)
  for_events.push(Wait { event, gain: count })
  @piles[offer.pile].take_from_oldest(count)
  if @piles[offer.pile].count == 0 { _ = @piles.remove(offer.pile) }

  if not offer.trip.way.uses_storage {
    @carry(Route { from, from_gap, to, to_gap }, count, for_events)
    return
  }

  (early, late) = offer.trip.legs(demand.arrival)
  @carry(Route { from, from_gap, to: storage, to_gap: 0 }, count, for_events, early)
  @carry(Route { from: storage, from_gap: 0, to, to_gap }, count, for_events.last_items(1), late)
}

fn Planner.put_away_the_rest(edit self) {
  for pile in replace(edit @piles, []) {
    from = @places[pile.place].name
    if from == storage { continue }
    for lot in pile.lots {
      route = Route { from, from_gap: lot.clearing_gap.number, to: storage, to_gap: 0 }
      @carry(route, lot.count, @waiting_for(pile, lot.count))
    }
  }
}

// The event that needs this many of a pile's pieces out of its way, if there is one. Its session
// may not have been planned yet.
fn Planner.waiting_for(self, pile: Pile, count: Int) -> List<Wait> {
  home = @places[pile.place]
  next_exact = home.sessions.last_where(session => not session.allows_spare)
  gap = pile.last_gap?.number else next_exact?.gap_before else return []
  [Wait { event: home.schedule.bookings[gap].id, gain: -count }]
}

fn Planner.carry(
  edit self,
  take route: Route,
  count: Int,
  for_events: [Wait],
  limits: Window = any_time,
) {
  edit load = @loads.get_or_insert(route, Load {})
  load.count += count
  load.limits = load.limits.shared_with(limits)
  for wait in for_events {
    match load.for_events.find_where(known => known.event == wait.event) {
      some(number) => load.for_events[number].gain += wait.gain
      none => load.for_events.push(wait)
    }
  }
}
