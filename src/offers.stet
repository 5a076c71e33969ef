// Which pieces a session takes, once it has used all those that are in its own room.
part of planner

// - `spare`: pieces in a room that would be put away otherwise.
// - `loan`: pieces that could have stayed out for a later event in their own room.
type Source = stored | spare | loan

// Some of the pieces in a pile's oldest lot, which has the most gaps to leave in.
data Offer {
  pile: Size,
  place: Size,
  count: Int,
  source: Source,
  trip: Trip,
  rank: Int,
  margin: Duration,
}

// The order of preference, in which the lowest comes first. Spare pieces that go straight to the
// session come before storage, since one job then does for two.
table rank_of(source: Source, way: Way) -> Int {
  :spare  | :rush                                => 1
  :spare  | :direct                              => 2
  :stored | _                                    => 3
  :spare  | :through_storage                     => 4
  :spare  | :detour                              => 5
  :spare  | :in_short_gap                        => 6
  :spare  | :brought_forward                     => 7
  :loan   | :rush or :direct or :through_storage => 8
  :loan   | :detour                              => 9
  :loan   | :in_short_gap                        => 10
  :loan   | :brought_forward                     => 11
}

// Of two offers with the same rank, the one with the wider margin is better.
inline fn margin_of(source: Source, trip: Trip, home: Place, arrival: Window) -> Duration {
  // It's best to borrow the pieces that are needed last.
  if source is :loan { return home.next_start() - arrival.closes }

  match trip.way {
    :direct | :rush => trip.gap.window.shared_with(arrival).length()
    :through_storage | :in_short_gap | :brought_forward => arrival.closes - trip.gap.window.opens

    // This counts from the end of the gap, so that a detour that narrows no job is taken first.
    :detour => arrival.closes - trip.gap.window.closes
  }
}

// If the rank and the margin are equal, the places decide. The order of the piles mustn't, since it
// changes as events go by, and a job that somebody has claimed would be swapped for another.
fn Offer.beats(self, rival: Offer) -> Bool {
  if @rank != rival.rank { return @rank < rival.rank }
  if @margin != rival.margin { return @margin > rival.margin }

  // Of two rooms whose sessions start together, the first is furnished first. If it lent its
  // pieces, it would only take the other's to replace them.
  if @source is :loan { @place > rival.place } else { @place < rival.place }
}

fn Planner.best_offer(self, demand: Demand) -> Offer? {
  var best: Offer? = none
  for number in 0..@piles.size {
    offer = @offer_of(number, demand) else continue
    if best is some(rival) and not offer.beats(rival) { continue }
    best = offer
  }

  best
}

// A pile lends only once it has no spare pieces left.
inline fn Planner.offer_of(self, number: Size, demand: Demand) -> Offer? {
  pile = @piles[number]
  (home, lot, spare) = (@places[pile.place], pile.lots[0], @spare_in(pile))
  source: Source = if spare == 0 { :loan } else if home.name == storage { :stored } else { :spare }
  trip = try @trip(pile, lot, demand.arrival, demand.terms.may_rush, is_loan: source is :loan)
  count = if source is :loan { lot.count } else { min(lot.count, spare) }
  (rank, margin) = (rank_of(source, trip.way), margin_of(source, trip, home, demand.arrival))
  Offer { pile: number, place: pile.place, count, source, trip, rank, margin }
}

// How many of a pile's pieces its own room won't need again.
fn Planner.spare_in(self, pile: Pile) -> Int {
  if pile.last_gap is not none { return pile.count }
  max(pile.count - (@places[pile.place].sessions.last()?.worth_keeping else 0), 0)
}
