// Checks that pieces aren't put away in a short gap when they could wait for a longer one.
import server/scenarios { TestClient, move_clock }
import ./diaries { at, places }
import ./generated_halls { Hall, Held, plan_for, slot }
import ./job { Job }
import ./scenes { book, open_hall, report, statuses, timed_lines, with_server }

// Main has 60 chairs for a talk until 10:00, and then a meeting through which they may stay.
fn talk_and_meeting(starts: Str, ends: Str) -> TestClient {
  sue = open_hall(seconds_per_chair: 20)
  report(sue, `{"main":{"chairs":60}}`)
  _ = book(sue, "main", 1, "09:00", "10:00", `{"chairs":60}`)
  _ = book(sue, "main", 1, starts, ends, may_stay: `["chairs"]`)
  sue
}

test "chairs that may stay are put away after the meeting, and not just before it" with scenarios {
  with_server(() => {
    sue = talk_and_meeting("10:03", "11:00")
    expect timed_lines(sue.get("/board"), "putting_away") == ["60 chairs main>storage 11:00.."]

    _ = book(sue, "main", 1, "19:00", "21:00")
    if each(false, true) { _ = book(sue, "main", 8, "19:00", "21:00", `{"chairs":60}`) }

    // It's the same in the short gap, and during the meeting.
    for elapsed in [0s, 25h + 1m, 10m] {
      move_clock(elapsed)
      board = sue.get("/board")
      dance = if elapsed == 0s { 2 } else { 1 }
      expect timed_lines(board, "events.{dance}.jobs") == ["60 chairs main>storage 11:00..19:00"]
      expect board.int_at("events.{dance}.jobs.0.people_needed") == 1
      expect statuses(board)[dance] == "jobs_remain"
    }
  })
}

test "chairs are put away in their first gap if it's long, or no long one comes in time"
    with scenarios {
  with_server(() => {
    (starts, ends, status) = each(("10:30", "11:00", "jobs_remain"), ("10:03", "18:55", "at_risk"))
    sue = talk_and_meeting(starts, ends)
    _ = book(sue, "main", 1, "19:00", "21:00")
    board = sue.get("/board")
    expect timed_lines(board, "events.2.jobs") == ["60 chairs main>storage 10:00..{starts}"]
    expect statuses(board)[2] == status
  })
}

test "just the chairs that another event needs sooner are put away in a short gap" with scenarios {
  with_server(() => {
    sue = talk_and_meeting("10:03", "11:00")
    _ = book(sue, "annex", 1, "08:00", "10:10")
    _ = book(sue, "annex", 1, "10:50", "12:00", `{"chairs":25}`)
    board = sue.get("/board")
    expect timed_lines(board, "events.3.jobs")
      == ["5 chairs main>storage 10:00..10:03", "25 chairs storage>annex 10:10..10:50"]
    expect timed_lines(board, "putting_away")[0] == "55 chairs main>storage 11:00.."
  })
}

// When the room next has 30 minutes free after this job's window, if the chairs may stay till then.
fn next_long_gap(move: Job, events: [Held]) -> Moment? {
  later = events.filter(held => {
    places[held.place] == move.from and at(held.starts * slot) >= move.window.closes
  })

  for number, held in later {
    if not held.use.allows_spare { break }
    if later.get(number + 1) is some(next) and (next.starts - held.ends) * slot < 30 { continue }
    return at(held.ends * slot)
  }

  none
}

// What storage has at this moment, if it's fetched from early and filled late.
fn least_stored(stored: Int, jobs: [Job], moment: Moment) -> Int {
  put_away = jobs.filter(move => move.to == "storage" and move.window.closes <= moment)
  fetched = jobs.filter(move => move.from == "storage" and move.window.opens <= moment)
  stored + put_away.sum(move => move.count) - fetched.sum(move => move.count)
}

test "no chair is put away in a short gap if it could have waited for a long one" (
  first: Hall,
  seed: u64,
) {
  for hall in first.and_busy_ones(seed) {
    events = hall.events()
    jobs = plan_for(events, hall.counts(), hall.now).jobs
    for move in jobs.filter(move => move.to == "storage" and move.window.length() < 30m) {
      chance = next_long_gap(move, events) else continue

      // With one chair fewer from this job, an event before then would find too few in storage.
      expect jobs.any(fetch => {
        fetch.from == "storage"
          and move.window.closes <= fetch.window.opens
          and fetch.window.opens < chance + 30m
          and least_stored(hall.stored, jobs, fetch.window.opens) == 0
      })
    }
  }
}
