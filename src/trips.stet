// How a lot travels to a session.
part of planner

// - `direct`: straight there, while both places are free.
// - `rush`: the same, but they're free together for only a short part of the session's gap.
// - `through_storage`: they're never free together, so it's put away in a long gap and fetched.
// - `in_short_gap`: the same in a short gap, which it would have used if no session took it.
// - `brought_forward`: the same in a short gap, though it could otherwise wait for a long one.
// - `detour`: through storage, in place of a rush.
table Way         | uses_storage: Bool {
  direct          | false
  rush            | false
  through_storage | true
  in_short_gap    | true
  brought_forward | true
  detour          | true
}

// `gap` is the one in which the lot leaves its place.
data Trip { way: Way, gap: Gap }

// How a lot would reach a session whose pieces are set out in `arrival`, or none if it can't. The
// rest of the planner only asks this, so its parts can't disagree about what's possible.
inline fn Planner.trip(
  self,
  pile: Pile,
  lot: Lot,
  arrival: Window,
  may_rush: Bool,
  is_loan: Bool = false,
) -> Trip? {
  if lot.first_gap.window.opens >= arrival.closes { return none }

  gap = @shared_gap(pile, lot, arrival) else return lot.trip_through_storage(arrival)
  time = gap.window.shared_with(arrival)
  if not time.is_short() or time == arrival { return Trip { way: :direct, gap } }
  if may_rush { return Trip { way: :rush, gap } }
  @detour(@places[pile.place], lot, arrival, is_loan)
}

// Of the gaps in which a lot can leave, picks the one that shares most time with `arrival`.
inline fn Planner.shared_gap(self, pile: Pile, lot: Lot, arrival: Window) -> Gap? {
  if pile.last_gap is some(last) and last.window.closes <= arrival.opens { return none }

  home = @places[pile.place]
  first = max(lot.first_gap.number, home.schedule.next_gap(arrival.opens))
  var best: Gap? = none, longest = 0s
  for number in first..=(pile.last_gap?.number else home.schedule.next_gap(arrival.closes)) {
    gap = home.gap(number)
    length = gap.window.shared_with(arrival).length()
    if length > longest {
      best = gap
      longest = length
    }
  }

  best
}

// For a lot that's free before `arrival`, but never during it.
fn Lot.trip_through_storage(self, arrival: Window) -> Trip {
  gap = if @clearing_gap.window.closes <= arrival.opens { @clearing_gap } else { @first_gap }
  if not gap.window.is_short() { return Trip { way: :through_storage, gap } }
  Trip { way: if gap == @clearing_gap { :in_short_gap } else { :brought_forward }, gap }
}

// Returns none if there's no time for one, or the lot is a loan that could be diverted.
fn Planner.detour(self, home: Place, lot: Lot, arrival: Window, is_loan: Bool) -> Trip? {
  in_time = Window { ..any_time, closes: stored_by(arrival) }
  var gap = lot.clearing_gap
  if in_time.closes <= @now or gap.window.shared_with(in_time).is_short() { return none }

  // Pieces that are lent leave as late as they can, when fewest other sessions could take them.
  if is_loan {
    gap = home.gap(home.schedule.next_gap(in_time.closes))
    while gap.window.shared_with(in_time).is_short() { gap = home.gap(gap.number - 1) }
    if @would_be_diverted(home, gap) { return none }
  }

  Trip { way: :detour, gap }
}

// When pieces have to be in storage, to be set out in this gap without a rush.
fn stored_by(arrival: Window) -> Moment { max(arrival.opens, arrival.closes - min_long_gap) }

// The limits on the two jobs of a trip that uses storage. The first closes before the second opens,
// which is why jobs that are open together can be done in any order. Only a detour's gaps have to
// be narrowed for that.
fn Trip.legs(self, arrival: Window) -> (Window, Window) {
  handover = min(@gap.window.closes, stored_by(arrival))
  (Window { ..any_time, closes: handover }, Window { ..any_time, opens: handover })
}

// What the sessions that have been planned take from one place. A loan can take a detour from
// `first_clear_gap` on, when none of those pieces has still to leave. `last_loan_due` is when the
// last of those that are lent has to have left.
data Departures { first_clear_gap: Size = 0, last_loan_due: Moment = distant_past }

// Pieces that go to storage in the same gap make one job, so they don't stand in a detour's way.
fn Departures.add(edit self, trip: Trip, is_loan: Bool, due: Moment) {
  clear_gap = if trip.way.uses_storage { trip.gap.number } else { trip.gap.number + 1 }
  @first_clear_gap = max(@first_clear_gap, clear_gap)
  if is_loan {
    @last_loan_due = max(@last_loan_due, min(trip.gap.window.closes, due))
  }
}

// Whether pieces that were lent through storage in this gap could go to an earlier session, in
// place of some that it has yet to take from the same room, or to borrow from another. The job
// would then be asked for again as soon as it was done.
fn Planner.would_be_diverted(self, home: Place, gap: Gap) -> Bool {
  opens = gap.window.opens
  gap.number < home.departures.first_clear_gap
    or @places.any(other => other.departures.last_loan_due > opens and other.name != home.name)
}
