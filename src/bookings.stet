// Questions about the stored events, and the diary that the planner is given.
part of state

// The events that are under way or still to come, with their ids, in the order that they start.
pub fn State.unfinished_events(self, now: Moment) -> List<(Text, Event)> {
  @events.all_by(it => it.ends).after(now).to_list().sorted_by(((_, event)) => event.starts)
}

// Has each room's unfinished events, and also its last finished one, which opened the present gap.
pub fn State.diary(self, now: Moment) -> Diary {
  claim @is_covered_by(result, now)

  var diary = Diary()
  diary[storage] = Schedule {}
  for room in @rooms.all().keys() { diary[room] = @schedule(room, now) }

  diary
}

fn State.schedule(self, room: Text, now: Moment) -> Schedule {
  claim every id: Text {
    if @events.row(id) is some(event) and event.ends > now and event.room == room {
      any booking in result.bookings { identical(booking.event, event) }
    }
  }

  finished = @events.all_by(it => it.room_and_end).under(room).through((room, now))
  unfinished = @events.all_by(it => it.room_and_end).under(room).after((room, now))
  ids = finished.reversed().limit(1).keys() + unfinished.keys()
  prove every id: Text {
    if @events.row(id) is some(event) and event.room == room and event.ends > now { ids.has(id) }
  }

  Schedule {
    bookings: ids.map(id => Booking {
      id,
      event: @events.get(id) else panic("an index has only stored events"),
      rushed: @rushes.get(id)?.kinds else [],
    }),
  }
}

// Whether each room's schedule has every unfinished event that's stored for that room.
pub spec fn State.is_covered_by(self, diary: Diary, now: Moment) -> Bool {
  every id: Text {
    if @events.row(id) is some(event)
        and event.ends > now
        and event.room != storage
        and diary.get(event.room) is some(schedule) {
      any booking in schedule.bookings { identical(booking.event, event) }
    }
  }
}

// Whether no stored event that's unfinished has either of the job's rooms at any time in its
// window.
pub spec fn State.has_time_for(self, job: Job, now: Moment) -> Bool {
  every id: Text {
    if @events.row(id) is some(event)
        and event.ends > now
        and event.room != storage
        and (event.room == job.from or event.room == job.to) {
      event.ends <= job.window.opens or job.window.closes <= event.starts
    }
  }
}

// Returns another event that has the room for some of this one's time.
pub fn State.clash(self, id: Str, event: Event) -> Event? {
  later = @events.all_by(it => it.room_and_end).under(event.room).after((event.room, event.starts))
  for row in later {
    if row.key() == id { continue }
    return if row.value().starts < event.ends { row.value() } else { none }
  }

  none
}

// Whether an unfinished event names this kind.
pub fn State.is_kind_wanted(self, kind: Str, now: Moment) -> Bool {
  @unfinished_events(now).any(((_, event)) => event.kinds().has(kind))
}
