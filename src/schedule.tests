fn at(hour: Int) -> Moment { Moment.epoch() + 1h * hour }

fn booking(starts: Int, ends: Int) -> Booking {
  event = Event { title: "Talk", room: "main", starts: at(starts), ends: at(ends), layout: Map() }
  Booking { id: "{starts}", event }
}

test "the gaps cover just the times when nothing is on" {
  schedule = Schedule { bookings: [booking(1, 3), booking(3, 4), booking(6, 7)] }
  hour = each(0..9)
  is_in_use = hour is 1 | 2 | 3 | 6
  expect schedule.gap(schedule.next_gap(at(hour))).has(at(hour)) == not is_in_use
  expect schedule.gap(1).is_empty()
  expect schedule.gap(2) == Window { opens: at(4), closes: at(6) }
}

test "two windows that only touch share no time" {
  morning = Window { opens: at(9), closes: at(12) }
  expect morning.shared_with(Window { opens: at(12), closes: at(15) }).is_empty()
  expect morning.shared_with(Window { opens: at(11), closes: at(15) }).length() == 1h
}
