// Whether pieces may be rushed to a session, and what has to be remembered of its choices.
part of planner

// An event to which spare pieces are rushed, and a room where work on that can begin. Once it has,
// the rush has to be kept, or pieces that were put away would be fetched in its place.
pub data Rush { event: Text, room: Text }

// Whether pieces may be rushed to a session, and if so, the rooms where work on that could begin.
data Terms { may_rush: Bool = false, rooms_at_stake: List<Size> = [] }

// This has to be asked before the session takes any pieces.
fn Planner.terms_for(self, place: Size, session: Session, arrival: Window) -> Terms {
  if not session.keeps_rush and @can_avoid_rush(place, session.need, arrival) { return Terms {} }
  Terms { may_rush: true, rooms_at_stake: @rooms_at_stake(place, session, arrival) }
}

// Whether the session can have all that it needs from its own room, from storage, and from lots
// that have time to come. Avoiding only part of a rush would add jobs and leave the window as
// short.
fn Planner.can_avoid_rush(self, place: Size, need: Int, arrival: Window) -> Bool {
  var found = if @own_pile(place) is some(own) { @piles[own].count } else { 0 }
  var on_loan = 0, may_borrow = true
  for pile in @piles {
    if found >= need { break }
    if pile.can_stay_in(place) { continue }

    (spare, unhurried) = (@spare_in(pile), @count_in_reach(pile, arrival, may_rush: false))
    found += min(unhurried, spare)
    if unhurried > spare {
      on_loan += max(@count_in_reach(pile, arrival, may_rush: false, is_loan: true) - spare, 0)
    } else if unhurried < spare and unhurried < @count_in_reach(pile, arrival, may_rush: true) {
      // No room gives up pieces that it needs again while there are spare ones, even in a rush.
      may_borrow = false
    }
  }

  found >= need or (may_borrow and found + on_loan >= need)
}

// How many of a pile's pieces have a trip. They're in its oldest lots, since an older lot has all
// the time that a newer one has.
fn Planner.count_in_reach(
  self,
  pile: Pile,
  arrival: Window,
  may_rush: Bool,
  is_loan: Bool = false,
) -> Int {
  in_reach = pile.lots.size.partition_point(number => {
    @trip(pile, pile.lots[number], arrival, may_rush, is_loan) is not none
  })

  var count = 0
  for number in 0..in_reach { count += pile.lots[number].count }

  count
}

// The rooms where work on a rush for this session can begin: its own if it's next there, and those
// whose reported pieces could be rushed to it.
fn Planner.rooms_at_stake(self, place: Size, session: Session, arrival: Window) -> List<Size> {
  var rooms = List<Size>()
  if session.gap_before == @places[place].first_gap { rooms.push(place) }
  for pile in @piles {
    oldest = pile.lots[0]
    if pile.can_stay_in(place) or oldest.first_gap.number != @places[pile.place].first_gap {
      continue
    }

    if @trip(pile, oldest, arrival, may_rush: true)?.way is some(:rush) { rooms.push(pile.place) }
  }

  rooms
}

// This waits until the session has all its pieces, so that none of its choices limits its others.
fn Planner.note_choices(edit self, demand: Demand, taken: [Offer]) {
  for offer in taken {
    @places[offer.place].departures.add(offer.trip, offer.source is :loan, demand.session.starts)
  }

  if not taken.any(offer => offer.trip.way is :rush) { return }

  event = @places[demand.place].schedule.bookings[demand.session.gap_before].id
  for room in demand.terms.rooms_at_stake { @rushes.push(Rush { event, room: @places[room].name }) }
}
