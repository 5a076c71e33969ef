// An event, and how it needs its room arranged.
import ./names { Name }
import ./schedule { distant_future, distant_past }
import ./stock { Count }

pub type Title = Text
  where not it.is_blank() and it.char_count() <= 200, "must have 1 to 200 characters"

// The room is in use from `starts` until just before `ends`.
// - `layout` is how many pieces of each kind it needs. Any others have to be out of the room.
// - `may_stay` lists the exceptions: kinds whose spare pieces can be stacked at the side.
pub data Event {
  title: Title,
  room: Name,
  starts: Moment,
  ends: Moment,
  layout: Map<Text, Count>,
  may_stay: List<Text> = [],
} where starts < ends

pub fn Event.is_in_range(self) -> Bool { distant_past < @starts and @ends < distant_future }

pub fn Event.needs(self, kind: Str) -> Count { @layout.get(kind) else 0 }

pub fn Event.allows_spare(self, kind: Str) -> Bool { @may_stay.any(allowed => allowed == kind) }

pub fn Event.is_suited_by(self, kind: Str, count: Int) -> Bool {
  count == @needs(kind) or (count > @needs(kind) and @allows_spare(kind))
}

// The kinds that it names.
pub fn Event.kinds(self) -> List<Text> { @layout.keys() + @may_stay }
