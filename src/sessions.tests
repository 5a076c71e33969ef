import ./diaries { at_least, exactly }
import ./schedule { Booking }

fn needs(take bookings: List<Booking>) -> List<(Int, Bool)> {
  sessions_of(Schedule { bookings }, "chairs").map(session => (session.need, session.allows_spare))
}

test "events with time between them are separate sessions" {
  expect needs([]) == []
  expect needs([exactly(5, "main", 0, 59), at_least(9, "main", 60, 90)]) == [(5, false), (9, true)]
}

test "in a session, the earlier event gets its way" {
  expect needs([exactly(5, "main", 0, 60), at_least(9, "main", 60, 90)]) == [(5, false)]
  expect needs([at_least(9, "main", 0, 60), exactly(5, "main", 60, 90)]) == [(9, false)]
}

test "a later event's chairs are set out early if they may stand spare" {
  expect needs([at_least(5, "main", 0, 60), exactly(9, "main", 60, 90)]) == [(9, false)]
}
