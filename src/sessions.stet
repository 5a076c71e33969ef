// What a room's events ask of one kind of furniture.
import ./schedule { Schedule }

// A run of events with no time between them, so that one arrangement has to do for them all.
// Usually it's a single event. Its bookings are `gap_before..gap_after`.
pub data Session {
  gap_before: Size,
  gap_after: Size,
  starts: Moment,
  need: Int,
  allows_spare: Bool,
}

// The earlier event gets its way. A later one's furniture is set out with it if that may stand
// spare until then.
pub fn sessions_of(schedule: Schedule, kind: Str) -> List<Session> {
  var sessions = List<Session>()
  for number, booking in schedule.bookings {
    event = booking.event
    if sessions.is_empty() or not schedule.gap(number).is_empty() {
      sessions.push(Session {
        gap_before: number,
        gap_after: number,
        starts: event.starts,
        need: 0,
        allows_spare: true,
      })
    }

    edit session = sessions[sessions.size - 1]
    session.gap_after = number + 1
    if session.allows_spare {
      session.need = max(session.need, event.needs(kind))
      session.allows_spare = event.allows_spare(kind)
    }
  }

  sessions
}
