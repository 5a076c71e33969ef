// When each room is free.
import ./event { Event }

// These stand for no limit. An event is refused unless it's between them.
pub const distant_past = Moment.from_seconds(-500_000_000_000)
pub const distant_future = Moment.from_seconds(500_000_000_000)

// A gap or a window that has less time than this is short.
pub const min_long_gap = 30m

// The time from `opens` until just before `closes`. It may be empty.
pub data Window { opens: Moment, closes: Moment }

pub const any_time = Window { opens: distant_past, closes: distant_future }

pub fn Window.has(self, moment: Moment) -> Bool { @opens <= moment < @closes }

pub fn Window.is_empty(self) -> Bool { @closes <= @opens }

pub fn Window.length(self) -> Duration { @closes - @opens }

pub fn Window.is_short(self) -> Bool { @length() < min_long_gap }

pub fn Window.shared_with(self, other: Window) -> Window {
  Window { opens: max(@opens, other.opens), closes: min(@closes, other.closes) }
}

// `rushed` has the kinds for which volunteers have begun on a plan that rushes pieces to the event.
pub data Booking { id: Text, event: Event, rushed: List<Text> = [] }

// One room's events, in order. Its gaps are numbered too: gap 0 comes before the first event, and
// gap n follows the last of n.
pub data Schedule { bookings: List<Booking> = [] }
  where every i in 1..bookings.size { bookings[i - 1].event.ends <= bookings[i].event.starts }

// Whether no event is on at any time in the window.
pub spec fn Schedule.is_free(self, window: Window) -> Bool {
  every booking in @bookings {
    booking.event.ends <= window.opens or window.closes <= booking.event.starts
  }
}

// A gap is empty if one event starts just as another ends.
pub fn Schedule.gap(self, number: Size) -> Window {
  require number <= @bookings.size
  claim @is_free(result)

  Window {
    opens: if number > 0 { @bookings[number - 1].event.ends } else { distant_past },
    closes: if number < @bookings.size { @bookings[number].event.starts } else { distant_future },
  }
}

// The number of the first gap that hasn't closed by this moment.
pub fn Schedule.next_gap(self, moment: Moment) -> Size {
  @bookings.partition_point(booking => booking.event.starts <= moment)
}

// For each gap, the one in which to put away pieces that are spare from then on. That's the first
// that isn't short, if they may stay until then, and otherwise the gap itself.
pub fn Schedule.clearing_gaps(self, kind: Str) -> List<Size> {
  var gaps = List.filled_by(@bookings.size + 1, number => Size(number)), next_long: Size? = none
  for number in reverse 0..=@bookings.size {
    if not @gap(number).is_short() {
      next_long = number
    } else if next_long is some(later) and @bookings[number].event.allows_spare(kind) {
      gaps[number] = later
    } else {
      next_long = none
    }
  }

  gaps
}

// Each place's schedule, by name. Storage has one with no events.
pub type Diary = Map<Text, Schedule>
