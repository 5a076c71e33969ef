// What a room's events ask of one kind of furniture.
import ./schedule { Schedule }

// Events that touch in one room, so that one arrangement has to do for them all. Usually it's a
// single event. Its bookings are `gap_before..gap_after`.
// `worth_keeping` is the most that it or a later session will use before spare pieces have to go.
pub data Session {
  gap_before: Size,
  gap_after: Size,
  starts: Moment,
  need: Int = 0,
  allows_spare: Bool = true,
  worth_keeping: Int = 0,
  keeps_rush: Bool = false,
}

// The earlier event gets its way. A later one's furniture is set out with it if that may stand
// spare until then.
pub fn sessions_of(schedule: Schedule, kind: Str) -> List<Session> {
  var sessions = List<Session>()
  for number, booking in schedule.bookings {
    event = booking.event
    if sessions.is_empty() or not schedule.gap(number).is_empty() {
      sessions.push(Session { gap_before: number, gap_after: number, starts: event.starts })
    }

    edit session = sessions[sessions.size - 1]
    session.gap_after = number + 1
    if booking.rushed.any(rushed => rushed == kind) { session.keeps_rush = true }
    if session.allows_spare {
      session.need = max(session.need, event.needs(kind))
      session.allows_spare = event.allows_spare(kind)
    }
  }

  var later_need = 0
  for number in reverse 0..sessions.size {
    edit session = sessions[number]
    session.worth_keeping = max(session.need, if session.allows_spare { later_need } else { 0 })
    later_need = session.worth_keeping
  }

  sessions
}
