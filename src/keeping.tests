// Checks on generated halls that chairs stay where they're needed again, however few the hall has.
// The model only counts chairs, and calls nothing of the planner's but `plan`.
import ./diaries { places }
import ./generated_halls { Hall, Session, needed_again, plan_for, sessions_of }

// `in_use` has how many chairs each room's latest session got, and `until` when that ends. `held`
// has those and any that are being kept for later. All other chairs are spare, wherever they are.
data Ledger { held: [Int; 4], in_use: [Int; 4], until: [Int; 4] }

fn first_ledger(sessions: [Session], counts: [Int], now: Int) -> Ledger {
  var ledger = Ledger { held: [0, counts[1], counts[2], counts[3]], in_use: [0; 4], until: [0; 4] }
  for begun in sessions.filter(session => session.starts <= now < session.ends) {
    ledger.in_use[begun.place] = counts[begun.place]
    ledger.until[begun.place] = begun.ends
  }

  ledger
}

// Returns each way to furnish the first of these sessions, with how many chairs it's brought. It
// has its own room's chairs first, then spare ones, and only then any that another room is keeping.
fn ways_to_furnish(take ledger: Ledger, coming: [Session], total: Int) -> List<(Int, Ledger)> {
  Session { place, starts, ends, need, .. } = coming[0]
  for room in 1..=3 {
    if ledger.until[room] < starts { ledger.in_use[room] = 0 }
    ledger.held[room] = max(ledger.in_use[room], min(ledger.held[room], needed_again(coming, room)))
  }

  stayed = min(ledger.held[place], need)
  spare = min(need - stayed, total - ledger.held.sum())
  (left, right) = (place % 3 + 1, (place + 1) % 3 + 1)
  left_idle = ledger.held[left] - ledger.in_use[left]
  right_idle = ledger.held[right] - ledger.in_use[right]
  borrowed = min(need - stayed - spare, left_idle + right_idle)

  ledger.held[place] += spare + borrowed
  ledger.in_use[place] = stayed + spare + borrowed
  ledger.until[place] = ends
  var ways = List<(Int, Ledger)>()
  for from_left in max(borrowed - right_idle, 0)..=min(borrowed, left_idle) {
    var way = ledger
    way.held[left] -= from_left
    way.held[right] -= borrowed - from_left
    ways.push((spare + borrowed, way))
  }

  ways
}

test "a room gives up chairs that it needs again only for an event that could get no others" (
  first: Hall,
  seed: u64,
) {
  for hall in first.and_busy_ones(seed) { expect_chairs_kept(hall) }
}

fn expect_chairs_kept(hall: Hall) {
  (events, counts) = (hall.events(), hall.counts())
  planned = plan_for(events, counts, hall.now)
  sessions = sessions_of(events)
  coming = sessions.filter(session => session.starts > hall.now)

  // The rule doesn't say which room lends, so the plan has to agree with one of the choices.
  var ledgers: List<Ledger> = [first_ledger(sessions, counts, hall.now)]
  for number, session in coming {
    brought = planned.jobs.sum(move => {
      is_for_it =
        move.to == places[session.place] and move.for_events.any(wait => wait.event == session.id)
      if is_for_it { move.count } else { 0 }
    })

    expected = planned.expected.get(session.id) else panic("every event is planned")
    ledgers = ledgers
      .flat_map(ledger => ways_to_furnish(ledger, coming[number..], counts.sum()))
      .filter(((count, way)) => count == brought and way.in_use[session.place] == expected)
      .map(((_, way)) => way)
    expect not ledgers.is_empty()
  }
}
