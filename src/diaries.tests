// Helpers that build a diary for the tests of planning. All of its furniture is chairs.
import ./event { Event }
import ./schedule { Booking, Diary, Schedule }
import ./stock { Count, Stock }

pub fn at(minute: Int) -> Moment { Moment.epoch() + 1m * minute }

// An event that needs this many chairs, and no more. Its id is like "main@600".
pub fn exactly(chairs: Count, room: Str, starts: Int, ends: Int) -> Booking {
  layout: Map<Text, Count> = Map.of_pairs([("chairs", chairs)])
  event = Event { title: "Talk", room, starts: at(starts), ends: at(ends), layout }
  Booking { id: "{room}@{starts}", event }
}

// The same, but spare chairs may stay.
pub fn at_least(chairs: Count, room: Str, starts: Int, ends: Int) -> Booking {
  var booking = exactly(chairs, room, starts, ends)
  booking.event.may_stay = ["chairs"]
  booking
}

pub const places: List<Text> = ["storage", "main", "annex", "stage"]

// Each room's bookings have to be in order.
pub fn diary_of(bookings: [Booking]) -> Diary {
  var diary = Diary()
  for place in places {
    diary[place] = Schedule { bookings: bookings.filter(booking => booking.event.room == place) }
  }

  diary
}

pub fn stock_of(total: Count, in_rooms: [(Text, Count)] = []) -> Stock {
  var chairs = Stock.empty()
  expect chairs.set_total(total) and chairs.recount(Map.of(in_rooms, pair => pair))
  chairs
}
