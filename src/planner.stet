// Works out the jobs for one kind of furniture, from where it was last reported and the diary.
//
// It goes through the coming sessions in the order that they start. Pieces that a session has
// finished with become a lot, whose next move stays undecided until a later session takes it. So
// a lot that its own room takes never moves, and one that nobody takes is put away.
part rushing

import ./job { Job, Load, Route, Wait }
import ./names { storage }
import ./schedule { Diary, Schedule, Window, any_time, distant_future, distant_past, min_long_gap }
import ./sessions { Session, sessions_of }
import ./stock { Stock }

// `expected` is how many pieces each unfinished event will have, by its id, not counting any that
// are left spare for a later one. `ran_out` has the events whose sessions ran out of pieces.
pub data Plan { jobs: List<Job>, expected: Map<Text, Int>, ran_out: Set<Text>, rushes: List<Rush> }

pub fn plan(diary: Diary, kind: Str, stock: Stock, now: Moment) -> Plan {
  claim every planned in result.jobs { planned.avoids_events(diary) }

  var planner = Planner { now }
  for name, schedule in diary {
    planner.add_place(name, schedule, kind, stock.in_place(name))
  }

  while planner.next_place() is some(place) { planner.furnish_next_session(place) }
  planner.put_away_the_rest()
  Plan {
    jobs: job.jobs_for(diary, kind, planner.loads),
    expected: planner.expected,
    ran_out: planner.ran_out,
    rushes: planner.rushes,
  }
}

// The jobs that can be done at this moment, in a plan for this diary.
pub fn Plan.open_jobs(self, diary: Diary, now: Moment) -> List<Job> {
  proved require every planned in @jobs { planned.avoids_events(diary) }
  claim every open in result { open.window.has(now) and open.avoids_events(diary) }

  // Nobody is sent into a room, or out of one, while an event is on there.
  claim every open in result {
    every room, schedule in diary {
      if room == open.from or room == open.to {
        every booking in schedule.bookings {
          not (booking.event.starts <= now < booking.event.ends)
        }
      }
    }
  }

  @jobs.filter(planned => planned.window.has(now))
}

// A room, or storage. `sessions` has those that haven't been planned yet, with the next one last.
// `first_gap` is the first in which its reported pieces can be moved. `first_detour` and
// `lends_until` sum up the pieces that sessions have taken from it so far, for `would_be_diverted`.
type Place {
  name: Str,
  schedule: read Schedule,
  first_gap: Size,
  clearing_gaps: List<Size>,
  sessions: List<Session>,
  first_detour: Size = 0,
  lends_until: Moment = distant_past,
}

// Pieces that can leave their place from `first_gap` on.
data Lot { count: Int, first_gap: Size }

// Lots in one place, oldest first, and how many pieces they have. `last_gap` is set once a session
// has been planned there that doesn't let them stay. A place has at most one pile without it.
data Pile { place: Size, lots: Deque<Lot> = Deque(), count: Int = 0, last_gap: Size? = none }

fn Pile.can_stay_in(self, place: Size) -> Bool { @place == place and @last_gap is none }

fn Pile.take_from_oldest(edit self, count: Int) {
  @count -= count
  @lots[0].count -= count
  if @lots[0].count == 0 { _ = @lots.pop_front() }
}

// Takes pieces from as many lots as it has to, starting with the newest.
fn Pile.take_newest(edit self, count: Int) {
  @count -= count
  var left = count
  while left > 0 {
    newest = @lots.size - 1
    taken = min(left, @lots[newest].count)
    @lots[newest].count -= taken
    left -= taken
    if @lots[newest].count == 0 { _ = @lots.pop_back() }
  }
}

type Planner {
  now: Moment,
  places: List<Place> = [],
  piles: List<Pile> = [],
  loads: Map<Route, Load> = Map(),
  expected: Map<Text, Int> = Map(),
  ran_out: Set<Text> = Set(),
  rushes: List<Rush> = [],
}

fn Planner.add_place(edit self, name: Str, schedule: Schedule, kind: Str, count: Int) {
  from name, schedule

  all = sessions_of(schedule, kind)

  // It's too late to change the room for a session that has begun, or to take anything from it.
  first_gap = all.last_where(session => session.starts <= @now)?.gap_after else 0
  for booking in schedule.bookings[..first_gap] {
    if booking.event.ends > @now { @expected[booking.id] = count }
  }

  @add_lot(@places.size, Lot { count, first_gap })
  coming = all.filter(session => session.starts > @now)
  clearing_gaps = schedule.clearing_gaps(kind)
  @places.push(Place { name, schedule, first_gap, clearing_gaps, sessions: coming.reversed() })
}

// The pile that can stay in this place. It's usually one of the newest.
fn Planner.own_pile(self, place: Size) -> Size? {
  @piles.find_last_where(pile => pile.can_stay_in(place))
}

fn Planner.add_lot(edit self, place: Size, lot: Lot) {
  if lot.count == 0 { return }
  number = @own_pile(place) else @piles.size
  if number == @piles.size { @piles.push(Pile { place }) }
  @piles[number].lots.push_back(lot)
  @piles[number].count += lot.count
}

// The place whose next session starts first.
fn Planner.next_place(self) -> Size? {
  place = try @places.find_min_by(candidate => candidate.next_start())
  if @places[place].sessions.is_empty() { none } else { place }
}

fn Place.next_start(self) -> Moment { @sessions.last()?.starts else distant_future }

// A session that's being furnished, and its place. `arrival` is the gap in which its pieces are set
// out, and src/rushing.stet decides its `terms`.
data Demand { place: Size, session: Session, arrival: Window, terms: Terms }

fn Planner.furnish_next_session(edit self, place: Size) {
  session = @places[place].sessions.pop() else panic("the place has a session to plan")
  arrival = @places[place].schedule.gap(session.gap_before)
  demand = Demand { place, session, arrival, terms: @terms_for(place, session, arrival) }
  var gathered = @use_own_pieces(place, session.need), taken = List<Offer>()
  while gathered < session.need {
    offer = @best_offer(demand) else break
    count = min(offer.count, session.need - gathered)
    @fetch(offer, count, demand)
    gathered += count
    taken.push(offer)
  }

  @note_choices(demand, taken)
  @hold_session(place, session, gathered)
}

// Takes up to `need` pieces that are in the place already, and returns how many. The newest lots go
// first, so that older ones can be put away sooner.
fn Planner.use_own_pieces(edit self, place: Size, need: Int) -> Int {
  own = @own_pile(place) else return 0
  count = min(need, @piles[own].count)
  @piles[own].take_newest(count)
  if @piles[own].count == 0 { _ = @piles.remove(own) }
  count
}

// Records that the session has this many pieces, which are a lot again once it's over.
fn Planner.hold_session(edit self, place: Size, session: Session, count: Int) {
  if not session.allows_spare and @own_pile(place) is some(spare) {
    @piles[spare].last_gap = session.gap_before
  }

  @add_lot(place, Lot { count, first_gap: session.gap_after })
  for booking in @places[place].schedule.bookings[session.gap_before..session.gap_after] {
    @expected[booking.id] = count
    if count < session.need { @ran_out.add(booking.id) }
  }
}

// How a lot would reach a session, and the gap in which it would leave.
type Way = direct(Size) | through_storage(Size)

// Where a session would rather get its pieces, best first.
// - `spare_in_a_rush`: pieces that would be put away otherwise, from a room that's free together
//   with this one only for a short time. They're offered only to a session that can't avoid a rush.
// - `spare_next_door`: the same, with more time. One job then does for two.
// - `needed_again`: pieces that could have stayed out for a later event in their own room.
type Source = spare_in_a_rush | spare_next_door | stored | spare_put_away | needed_again

// How pieces get to storage on their way, best first.
// - `detour`: they'd be rushed if they went straight to the other room.
// - `in_short_gap`: in a short gap, as they would if no session took them.
// - `brought_forward`: in a short gap, though they could otherwise wait for a long one.
type Pace = easy | detour | in_short_gap | brought_forward

// Of two offers with the same kind of source and pace, the one with more `merit` wins, and then
// their places decide. The order of the piles mustn't, since it changes as events go by, and a job
// that somebody has claimed would be swapped for another.
data Offer {
  pile: Size,
  place: Size,
  count: Int,
  way: Way,
  source: Source,
  pace: Pace = :easy,
  merit: Duration = 0s,
  is_rushed: Bool = false,
}

fn Offer.beats(self, other: Offer) -> Bool {
  if @source != other.source { return Int(@source) < Int(other.source) }
  if @pace != other.pace { return Int(@pace) < Int(other.pace) }
  if @merit != other.merit { return @merit > other.merit }

  // Of two rooms whose sessions start together, the first is furnished first. If it lent its
  // pieces, it would only take the other's to replace them.
  if @source is :needed_again { @place > other.place } else { @place < other.place }
}

fn Planner.best_offer(self, demand: Demand) -> Offer? {
  var best: Offer? = none
  for number in 0..@piles.size {
    offer = @offer_of(number, demand.arrival, demand.terms.may_rush) else continue
    if best is some(rival) and not offer.beats(rival) { continue }
    best = offer
  }

  best
}

// A pile offers other rooms its oldest lot, which has the most gaps to leave in.
fn Planner.offer_of(self, number: Size, arrival: Window, may_rush: Bool) -> Offer? {
  pile = @piles[number]
  (lot, home) = (pile.lots[0], @places[pile.place])

  // In a long diary, nearly every pile has had to leave its room by then. This shortcut is for
  // speed.
  if pile.last_gap is some(gap) and home.schedule.bookings[gap].event.starts <= arrival.opens {
    Trip { way, time, pace, .. } = home.trip_through_storage(lot, arrival)
    return Offer {
      pile: number,
      place: pile.place,
      count: lot.count,
      way,
      source: :spare_put_away,
      pace,
      merit: time,
    }
  }

  count = min(lot.count, @spare_in(pile))
  var trip = try @trip(pile, lot, arrival)
  if trip.is_rushed and not may_rush { trip = try @detour(pile, lot, arrival, is_loan: count == 0) }

  Trip { way, time, pace, is_rushed } = trip
  whole = Offer {
    pile: number,
    place: pile.place,
    count: lot.count,
    way,
    source: :stored,
    pace,
    is_rushed,
  }

  if home.name == storage { return whole }
  if count == 0 {
    return Offer { ..whole, source: :needed_again, merit: home.next_start() - arrival.closes }
  }

  if way is :through_storage(_) {
    return Offer { ..whole, count, source: :spare_put_away, merit: time }
  }

  Offer {
    ..whole,
    count,
    source: if is_rushed { :spare_in_a_rush } else { :spare_next_door },
    merit: time,
  }
}

// How many of a pile's pieces its own room won't need again.
fn Planner.spare_in(self, pile: Pile) -> Int {
  if pile.last_gap is not none { return pile.count }
  max(pile.count - (@places[pile.place].sessions.last()?.worth_keeping else 0), 0)
}

// `time` is how long there is for the move, or for both if it's through storage. A detour's
// counts only from the end of its gap, so that one that narrows no job is taken first.
data Trip { way: Way, time: Duration, pace: Pace = :easy, is_rushed: Bool = false }

// Returns none if the lot isn't free before the session starts.
fn Planner.trip(self, pile: Pile, lot: Lot, arrival: Window) -> Trip? {
  home = @places[pile.place].schedule
  if home.gap(lot.first_gap).opens >= arrival.closes { return none }

  last_gap = pile.last_gap else home.next_gap(arrival.closes)
  gap = shared_gap(home, lot.first_gap, last_gap, arrival)
    else return @places[pile.place].trip_through_storage(lot, arrival)
  time = home.gap(gap).shared_with(arrival).length()
  Trip { way: :direct(gap), time, is_rushed: time < min(min_long_gap, arrival.length()) }
}

// The same, but a lot that would be rushed goes through storage. Returns none if there's no time
// for that either.
fn Planner.unhurried_trip(self, pile: Pile, lot: Lot, arrival: Window, is_loan: Bool) -> Trip? {
  trip = try @trip(pile, lot, arrival)
  if trip.is_rushed { @detour(pile, lot, arrival, is_loan) } else { trip }
}

fn Planner.detour(self, pile: Pile, lot: Lot, arrival: Window, is_loan: Bool) -> Trip? {
  (home, in_time) = (@places[pile.place], Window { ..any_time, closes: stored_by(arrival) })
  var gap = home.clearing_gaps[lot.first_gap]
  if in_time.closes <= @now or home.schedule.gap(gap).shared_with(in_time).is_short() {
    return none
  }

  // Pieces that are lent leave as late as they can, when fewest other sessions could take them.
  if is_loan {
    gap = home.schedule.next_gap(in_time.closes)
    while home.schedule.gap(gap).shared_with(in_time).is_short() { gap -= 1 }
    if @would_be_diverted(pile.place, gap) { return none }
  }

  Trip {
    way: :through_storage(gap),
    time: arrival.closes - home.schedule.gap(gap).closes,
    pace: :detour,
  }
}

// When pieces have to be in storage, to be set out in this gap without a rush.
fn stored_by(arrival: Window) -> Moment { max(arrival.opens, arrival.closes - min_long_gap) }

// Whether pieces that were lent through storage in this gap could go to an earlier session, in
// place of some that it has yet to take from the same room, or to borrow from another. The job
// would then be asked for again as soon as it was done.
fn Planner.would_be_diverted(self, place: Size, gap: Size) -> Bool {
  home = @places[place]
  opens = home.schedule.gap(gap).opens
  gap < home.first_detour
    or @places.any(other => other.lends_until > opens and other.name != home.name)
}

// Pieces that go to storage in the same gap make one job, so they don't stand in a detour's way.
fn Place.note_departure(edit self, offer: Offer, due: Moment) {
  gap = match offer.way {
    :direct(number) | :through_storage(number) => number
  }

  @first_detour = max(@first_detour, if offer.way is :direct(_) { gap + 1 } else { gap })
  if offer.source is :needed_again {
    @lends_until = max(@lends_until, min(@schedule.gap(gap).closes, due))
  }
}

// For a lot that's free before `arrival`, but never during it.
fn Place.trip_through_storage(self, lot: Lot, arrival: Window) -> Trip {
  usual = @clearing_gaps[lot.first_gap]
  gap = if @schedule.gap(usual).closes <= arrival.opens { usual } else { lot.first_gap }
  window = @schedule.gap(gap)
  trip = Trip { way: :through_storage(gap), time: arrival.closes - window.opens }
  if not window.is_short() { return trip }
  Trip { ..trip, pace: if gap == usual { :in_short_gap } else { :brought_forward } }
}

// Of the gaps in which a lot can leave, picks the one that shares most time with `arrival`.
fn shared_gap(source: Schedule, first_gap: Size, last_gap: Size, arrival: Window) -> Size? {
  if source.gap(last_gap).closes <= arrival.opens { return none }

  var best: Size? = none, longest = 0s
  for gap in max(first_gap, source.next_gap(arrival.opens))..=last_gap {
    length = source.gap(gap).shared_with(arrival).length()
    if length > longest {
      best = gap
      longest = length
    }
  }

  best
}

fn Planner.fetch(edit self, offer: Offer, count: Int, demand: Demand) {
  (to, to_gap) = (@places[demand.place].name, demand.session.gap_before)
  event = @places[demand.place].schedule.bookings[to_gap].id
  for_events = @waiting_for(@piles[offer.pile], count) + [Wait { event, gain: count }]
  @piles[offer.pile].take_from_oldest(count)
  if @piles[offer.pile].count == 0 { _ = @piles.remove(offer.pile) }

  from = @places[offer.place].name
  match offer.way {
    :direct(from_gap) => @carry(Route { from, from_gap, to, to_gap }, count, for_events)

    // The first job's window closes before the second's opens. That's why jobs that are open at the
    // same time can be done in any order. Only a detour's gaps have to be narrowed for that.
    :through_storage(from_gap) => {
      closes = min(@places[offer.place].schedule.gap(from_gap).closes, stored_by(demand.arrival))
      (early, late) = (Window { ..any_time, closes }, Window { ..any_time, opens: closes })
      @carry(Route { from, from_gap, to: storage, to_gap: 0 }, count, for_events, early)
      @carry(
        Route { from: storage, from_gap: 0, to, to_gap },
        count,
        for_events.last_items(1),
        late,
      )
    }
  }
}

fn Planner.put_away_the_rest(edit self) {
  for pile in replace(edit @piles, []) {
    from = @places[pile.place].name
    if from == storage { continue }
    for lot in pile.lots {
      from_gap = @places[pile.place].clearing_gaps[lot.first_gap]
      route = Route { from, from_gap, to: storage, to_gap: 0 }
      @carry(route, lot.count, @waiting_for(pile, lot.count))
    }
  }
}

// The event that needs this many of a pile's pieces out of its way, if there is one. Its session
// may not have been planned yet.
fn Planner.waiting_for(self, pile: Pile, count: Int) -> List<Wait> {
  home = @places[pile.place]
  next_exact = home.sessions.last_where(session => not session.allows_spare)
  gap = pile.last_gap else next_exact?.gap_before else return []
  [Wait { event: home.schedule.bookings[gap].id, gain: -count }]
}

fn Planner.carry(
  edit self,
  take route: Route,
  count: Int,
  for_events: [Wait],
  limits: Window = any_time,
) {
  edit load = @loads.get_or_insert(route, Load {})
  load.count += count
  load.limits = load.limits.shared_with(limits)
  for wait in for_events {
    match load.for_events.find_where(known => known.event == wait.event) {
      some(number) => load.for_events[number].gain += wait.gain
      none => load.for_events.push(wait)
    }
  }
}
