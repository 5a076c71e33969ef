// Rehearses plans for generated halls, by carrying the chairs about one slot of time after another.
// It calls nothing of the planner's but `plan`, and the last test stores its reports.
import ./diaries { at, places }
import ./generated_halls {
  Few, Hall, Held, carry, event_at, jobs_in, last_slot, plan_for, report_counts, slot, state_of,
}
import ./job { Job }
import ./schedule { Window }

// An event that had time for a changeover may only lack chairs, and only if no other could come.
fn expect_good_reason(event: Held, events: [Held], counts: [Int], now: Int) {
  if event.session_starts <= now or event.session_starts < event.starts { return }
  expect counts[event.place] < event.use.chairs
  for place, count in counts {
    other = event_at(events, place, event.starts - 1) else event_at(events, place, event.starts)
    expect if other is some(held) {
      held.session_starts <= now or count <= held.most
    } else {
      count == 0
    }
  }
}

test "the jobs can be done at any time in their windows, and give each event what's expected" (
  first: Hall,
  seed: u64,
  choices: [u8; 7],
) {
  for hall in first.and_busy_ones(seed) { rehearse(hall, choices) }
}

fn rehearse(hall: Hall, choices: [u8; 7]) {
  (events, now) = (hall.events(), Int(hall.now))
  var counts = hall.counts()
  planned = plan_for(events, counts, now)
  expect Set.of(planned.jobs.map(move => move.id())).size == planned.jobs.size
  var timetable = List<(Int, Job)>()
  for number, move in planned.jobs {
    times = List
      .filled_by(last_slot + 1 - now, i => now + i)
      .filter(time => move.window.has(at(time * slot)))
    expect not times.is_empty()
    timetable.push((times[Int(choices[number % 7]) % times.size], move))
  }

  for time in now..=last_slot {
    for event in events.filter(event => max(event.starts, now) == time and time < event.ends) {
      expected = planned.expected.get(event.booking().id) else panic("every event is planned")
      is_suited = event.is_suited_by(counts[event.place])
      expect is_suited == event.is_suited_by(expected)
      if not is_suited {
        expect counts[event.place] == expected
        expect_good_reason(event, events, counts, now)
      }
    }

    for (chosen, move) in timetable {
      if chosen == time { carry(edit counts, move, events, time) }
    }
  }

  expect counts == [hall.counts().sum(), 0, 0, 0]
}

test "doing each job as it's offered, and reporting it, keeps the first plan's promises" (
  first: Hall,
  seed: u64,
) {
  for hall in first.and_busy_ones(seed) { follow_offers(hall) }
}

fn follow_offers(hall: Hall) {
  events = hall.events()
  var counts = hall.counts()
  promised = plan_for(events, counts, hall.now).expected
  for time in hall.now..=last_slot {
    for event in events.filter(event => event.starts == time) {
      if promised.get(event.booking().id) is some(chairs) and event.is_suited_by(chairs) {
        expect event.is_suited_by(counts[event.place])
      }
    }

    var done = 0
    loop {
      offered = plan_for(events, counts, time).jobs.filter(move => move.window.has(at(time * slot)))
      carry(edit counts, offered.first() else break, events, time)
      done += 1
      expect done <= 12  // The chairs don't go round in circles.
    }
  }

  expect counts == [hall.counts().sum(), 0, 0, 0]
}

test "with plenty in storage, a room is brought only the chairs that couldn't have stayed" (
  first: Hall,
  seed: u64,
) {
  for hall in first.and_busy_ones(seed) { expect_fewest_brought(hall) }
}

fn expect_fewest_brought(hall: Hall) {
  // This leaves out the events that have no time before them for a changeover.
  events = hall.events().filter(event => event.session_starts == event.starts)
  var counts = hall.counts()
  counts[0] = 100
  planned = plan_for(events, counts, hall.now).jobs
  for place in 1..=3 {
    var present = counts[place], fewest = 0
    for event in events.filter(event => event.place == place and event.starts > hall.now) {
      fewest += max(event.use.chairs - present, 0)
      present = if event.use.allows_spare {
        max(present, event.use.chairs)
      } else {
        event.use.chairs
      }
    }

    expect planned.filter(move => move.to == places[place]).sum(move => move.count) == fewest
  }
}

// What a volunteer who has claimed one of these jobs relies on, by the job's id.
fn terms(jobs: [Job]) -> Map<Text, (Int, Window)> {
  Map.of(jobs, move => (move.id(), (move.count, move.window)))
}

test "a job keeps its id as time passes, and as other jobs are done" (
  first: Hall,
  seed: u64,
  extra: [Few; 3],
  choices: [u8; 7],
) {
  for hall in first.and_busy_ones(seed) { expect_same_ids(hall, extra, choices) }
}

fn expect_same_ids(hall: Hall, extra: [Few; 3], choices: [u8; 7]) {
  events = hall.events()
  var counts = hall.counts(), turn = 0
  counts[0] += extra.sum(few => Int(few))
  var stored = state_of(events, counts)
  var planned = jobs_in(stored, hall.now)
  for time in hall.now..=last_slot {
    expect terms(jobs_in(stored, time)) == terms(planned)

    // Open jobs are done in any order, and some are put off until their last slot.
    loop {
      turn += 1
      choice = Int(choices[turn % 7])
      chosen = planned.filter(move => {
        is_last_chance = time == last_slot or not move.window.has(at((time + 1) * slot))
        move.window.has(at(time * slot)) and (is_last_chance or choice % 3 > 0)
      })

      if chosen.is_empty() { break }
      done = chosen[choice % chosen.size]
      wanted = planned.filter(move => move.from == "storage").sum(move => move.count)
      draws_all = wanted >= counts[0]
      carry(edit counts, done, events, time)
      others = planned.filter(move => move != done)
      report_counts(edit stored, counts, time)
      planned = jobs_in(stored, time)

      // If the jobs fetch as many chairs as storage has now, taking some from a room can change
      // where the others are best found.
      if done.from == "storage" or not draws_all { expect terms(planned) == terms(others) }
    }
  }

  expect planned.is_empty()
}
