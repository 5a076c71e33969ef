// Helpers that build a diary for the tests of planning. All of its furniture is chairs.
import ./event { Event }
import ./schedule { Booking, Schedule }
import ./stock { Count }

pub fn at(minute: Int) -> Moment { Moment.epoch() + 1m * minute }

// An event that needs this many chairs, and no more. Its id is like "main@600".
pub fn exactly(chairs: Count, room: Str, starts: Int, ends: Int) -> Booking {
  layout: Map<Text, Count> = Map.of_pairs([("chairs", chairs)])
  event = Event { title: "Talk", room, starts: at(starts), ends: at(ends), layout }
  Booking { id: "{room}@{starts}", event }
}

// The same, but spare chairs may stay.
pub fn at_least(chairs: Count, room: Str, starts: Int, ends: Int) -> Booking {
  var booking = exactly(chairs, room, starts, ends)
  booking.event.may_stay = ["chairs"]
  booking
}
