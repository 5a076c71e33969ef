// A job, and the window in which it can be done.
import ./names { storage }
import ./schedule { Diary, Window, any_time, distant_future }

// An event that waits for a job, by its id, and how many more pieces its room has for that job
// being done. That's negative if the job clears the room.
pub data Wait { event: Text, gain: Int }

// Carry `count` pieces from one place to another, at any time in the window. `for_events` has the
// events that wait for it, and is empty if it only puts things away.
pub data Job {
  kind: Text,
  count: Int,
  from: Text,
  to: Text,
  window: Window,
  for_events: List<Wait>,
}

pub fn Job.is_due(self) -> Bool { @window.closes < distant_future }

// The time that there is for it, or none if it's never due.
pub fn Job.time(self, now: Moment) -> Window? {
  if @is_due() {
    Window { opens: max(@window.opens, now), closes: @window.closes }
  } else {
    none
  }
}

// Whether it's due sooner than it was, and less than a day after it can first be done.
pub fn Job.is_at_short_notice(self, was_due: Moment, now: Moment) -> Bool {
  @window.closes < was_due and @window.closes - max(@window.opens, now) < 24h
}

// A job keeps its id when its count changes or it opens at another time, but not if it's due at
// another. The windows between two places never overlap, so no two jobs have the same id.
pub fn Job.id(self) -> Text {
  time: Text = if @is_due() { "by{@window.closes.micros()}" } else { "last" }
  "{@kind}.{@from}.{@to}.{time}"
}

// What a job's id says. `due` is `distant_future` if the job is never due.
pub data IdParts { kind: Str, from: Str, to: Str, due: Moment }

// The reverse of `Job.id`. Returns none for a text that no job could have as its id.
pub fn parse_id(id: Str) -> IdParts? {
  (kind, some(places)) = id.cut('.') else return none
  (from, some(rest)) = places.cut('.') else return none
  (to, some(time)) = rest.cut('.') else return none
  if time == "last" { return IdParts { kind, from, to, due: distant_future } }
  micros = try (try time.strip_prefix("by")).to_int()
  IdParts { kind, from, to, due: try Moment.checked_from_micros(micros) }
}

// Whether both are ids of jobs that carry the same kind between the same places.
pub fn is_same_move(id: Str, other_id: Str) -> Bool {
  one = parse_id(id) else return false
  other = parse_id(other_id) else return false
  (one.kind, one.from, one.to) == (other.kind, other.from, other.to)
}

// A key that sorts first what's due first, and then what clears a room before what fills it.
pub type Urgency = (Moment, Moment, Bool)

pub fn urgency(window: Window, to: Str) -> Urgency { (window.closes, window.opens, to != storage) }

// Whether neither of the job's places has an event at any time in its window.
pub spec fn Job.avoids_events(self, diary: Diary) -> Bool {
  diary.get(@from) is some(source)
    and source.is_free(@window)
    and diary.get(@to) is some(destination)
    and destination.is_free(@window)
}

// A way from one place to another, with the gap that's used in each.
pub data Route { from: Text, from_gap: Size, to: Text, to_gap: Size }

// `limits` narrows the route's gaps, so that pieces are put away before they're fetched.
pub data Load { count: Int = 0, for_events: List<Wait> = [], limits: Window = any_time }

// The planner only chooses routes, and can only narrow their times. So no choice of its own can put
// a job in a room during an event.
pub fn jobs_for(diary: Diary, kind: Str, loads: Map<Route, Load>) -> List<Job> {
  claim every job in result { job.avoids_events(diary) }

  var jobs = List<Job>()
  for route, load in loads {
    Route { from, from_gap, to, to_gap } = route
    source = diary.get(from) else panic("a route starts in the diary")
    destination = diary.get(to) else panic("a route ends in the diary")
    window = source.gap(from_gap).shared_with(destination.gap(to_gap)).shared_with(load.limits)
    jobs.push(Job { kind, count: load.count, from, to, window, for_events: load.for_events })
  }

  jobs
}
