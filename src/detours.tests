// Checks that pieces go through storage when that spares an event a rush.
import server/scenarios { TestClient, move_clock }
import ./diaries { at, places }
import ./generated_halls { Hall, Session, needed_again, plan_for, sessions_of, slot }
import ./scenes {
  book, cancel, open_hall, report, statuses, tick, timed_lines, volunteer, with_server,
}

// Main has 60 chairs that may stay through a fair from 10:00. The annex has a class, and then needs
// them for a concert.
fn fair_and_concert(
  fair_ends: Str,
  class_ends: Str = "17:00",
  concert: Str = "19:00",
) -> TestClient {
  sue = open_hall(seconds_per_chair: 20)
  report(sue, `{"main":{"chairs":60}}`)
  _ = book(sue, "main", 1, "10:00", fair_ends, may_stay: `["chairs"]`)
  _ = book(sue, "annex", 1, "09:00", class_ends)
  _ = book(sue, "annex", 1, concert, "21:00", `{"chairs":60}`)
  sue
}

fn concert_jobs(sue: TestClient) -> List<Text> { timed_lines(sue.get("/board"), "events.2.jobs") }

test "chairs that may stay are put away first, if they'd be rushed afterward" with scenarios {
  with_server(() => {
    sue = fair_and_concert("18:58")
    (board, fetch) = (sue.get("/board"), "60 chairs storage>annex 17:00..19:00")
    expect concert_jobs(sue) == ["60 chairs main>storage ..10:00", fetch]
    expect statuses(board)[2] == "jobs_remain"
    for job in ["events.2.jobs.0", "events.2.jobs.1"] {
      expect board.int_at("{job}.people_needed") == 1 and board.json_at("{job}.fits") == "true"
    }

    expect tick(volunteer("bob"), board.text_at("events.2.jobs.0.id"), 60).status() == 204
    expect concert_jobs(sue) == [fetch]
    expect sue.get("/board").text_at("events.2.jobs.0.id") == board.text_at("events.2.jobs.1.id")
  })
}

test "chairs go straight to another room if there's time, or it's too late to put them away"
    with scenarios {
  with_server(() => {
    (fair_ends, elapsed) = each(("18:00", 0s), ("18:58", 25h))
    sue = fair_and_concert(fair_ends)
    move_clock(elapsed)
    expect concert_jobs(sue) == ["60 chairs main>annex {fair_ends}..19:00"]
  })
}

test "if two rooms share only a short time, chairs are put away before they're fetched"
    with scenarios {
  with_server(() => {
    (concert, handover) = each(("12:00", "10:00"), ("10:28", "09:58"))
    sue = fair_and_concert("18:58", "09:58", concert)
    expect concert_jobs(sue)
      == ["60 chairs main>storage ..{handover}", "60 chairs storage>annex {handover}..{concert}"]
  })
}

test "chairs that have to be lent go through storage to avoid a rush" with scenarios {
  with_server(() => {
    sue = fair_and_concert("18:58")
    _ = book(sue, "main", 2, "19:00", "21:00", `{"chairs":60}`)
    expect concert_jobs(sue)
      == ["40 chairs main>storage ..10:00", "60 chairs storage>annex 17:00..19:00"]
  })
}

test "a loan takes no detour if an earlier event would take it, and so bring the job back"
    with scenarios {
  with_server(() => {
    sue = fair_and_concert("18:58")
    _ = book(sue, "main", 2, "19:00", "21:00", `{"chairs":60}`)
    _ = book(sue, "annex", 1, "07:00", "08:00", `{"chairs":59}`)
    expect timed_lines(sue.get("/board"), "events.3.jobs").has("1 chairs main>annex 18:58..19:00")
  })
}

test "a job to storage keeps its claims when a detour makes it due sooner, and then later"
    with scenarios {
  with_server(() => {
    sue = open_hall(seconds_per_chair: 20)
    _ = book(sue, "main", 1, "10:00", "11:00", `{"chairs":60}`)
    _ = book(sue, "main", 3, "10:00", "18:00")
    _ = book(sue, "annex", 3, "09:00", "09:58")
    id = sue.get("/board").text_at("events.2.jobs.0.id")
    expect sue.put("/jobs/{id}/claim", "").status() == 200

    concert = book(sue, "annex", 3, "10:28", "12:00", `{"chairs":60}`)
    expect timed_lines(sue.get("/my-jobs"), "jobs") == ["60 chairs main>storage 11:00..09:58"]
    cancel(sue, concert)
    expect timed_lines(sue.get("/my-jobs"), "jobs") == ["60 chairs main>storage 11:00..10:00"]
  })
}

test "if a detour's job to storage is missed, the chairs are rushed in what time is left"
    with scenarios {
  with_server(() => {
    sue = fair_and_concert("18:58", "09:50", "10:20")
    move_clock(24h + 50m)
    expect timed_lines(sue.get("/jobs"), "jobs") == ["60 chairs main>annex 09:50..10:00"]
  })
}

// The rest of this file counts the chairs that could reach a session in a generated hall, going by
// the events alone. Its times are in minutes.

// When the session's room is free before it.
fn free_before(session: Session, sessions: [Session]) -> (Int, Int) {
  previous =
    sessions.last_where(other => other.place == session.place and other.ends <= session.starts)
  ((previous?.ends else -100) * slot, session.starts * slot)
}

// Whether chairs that can leave at these times can be set out at those, straight or through
// storage.
fn is_unhurried(leaving: (Int, Int), arriving: (Int, Int)) -> Bool {
  to_set_out = min(30, arriving.1 - arriving.0)
  min(leaving.1, arriving.1) - max(leaving.0, arriving.0) >= to_set_out
    or (leaving.0 + 30 <= leaving.1 and leaving.0 + 30 + to_set_out <= arriving.1)
}

// The most chairs that can be in a room after its last chance to send them unhurried to one of the
// sessions, and how many more it would keep for later.
fn tied_up(hall: Hall, room: Int, sessions: [Session], number: Size) -> (Int, Int) {
  arriving = free_before(sessions[number], sessions)
  served = sessions[..number].filter(other => other.place == room)
  next = sessions[number..].first_where(other => other.place == room)
  last_gap = ((served.last()?.ends else -100) * slot, (next?.starts else 100) * slot)
  gaps = served.map(other => free_before(other, sessions)) + [last_gap]
  chance = gaps.find_last_where(gap => {
    min(gap.1, arriving.1 - min(30, arriving.1 - arriving.0)) > hall.now * slot
      and is_unhurried(gap, arriving)
  })

  var present = if chance is none { hall.counts()[room] } else { 0 }
  var tied = present
  for other in served[(chance else 0)..].filter(other => other.starts > hall.now) {
    tied += max(other.need - present, 0)
    present = if other.allows_spare { max(present, other.need) } else { other.need }
  }

  (tied, max(needed_again(sessions[number..], room) - present, 0))
}

test "no event is rushed if storage and unhurried moves could furnish it" (first: Hall, seed: u64) {
  for hall in first.and_busy_ones(seed) { expect_no_needless_rush(hall) }
}

fn expect_no_needless_rush(hall: Hall) {
  sessions = sessions_of(hall.events())
  jobs = plan_for(hall.events(), hall.counts(), hall.now).jobs
  for number, session in sessions {
    (opens, closes) = free_before(session, sessions)
    is_rushed = jobs.any(move => {
      move.to == places[session.place]
        and at(opens) < move.window.closes <= at(closes)
        and move.window.length() < 1m * min(30, closes - opens)
    })

    if not is_rushed { continue }
    others = [1, 2, 3].filter(room => room != session.place)
    held = others.map(room => tied_up(hall, room, sessions, number))
    (tied, kept) = (held.sum(it => it.0), held.sum(it => it.1))

    // Chairs that are kept for later can be lent, unless spare ones could be rushed (rule 5), or an
    // earlier event might take them on their way (rule 8).
    is_contested = jobs.any(move => {
      move.from != "storage" and move.for_events.any(wait => {
        wait.gain > 0 and sessions[..number].any(earlier => earlier.id == wait.event)
      })
    })

    out_of_reach = if tied > 0 or is_contested { tied + kept } else { 0 }
    expect hall.counts().sum() - out_of_reach < session.need
  }
}
