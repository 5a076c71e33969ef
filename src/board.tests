import random { Rng }
import server/scenarios { move_clock }
import ./diaries { at, places, stock_of }
import ./generated_halls { Hall, Held, carry, event_at, last_slot, slot }
import ./schedule { Window, distant_future, distant_past }
import ./state { Claim, Furniture, Room }
import ./stock { Count }
import ./scenes { book, event_json, layout_of, lines, open_hall, report, statuses, with_server }

test "the board shows what remains before each event" with scenarios {
  with_server(() => {
    sue = open_hall()
    _ = book(sue, "main", 0, "10:00", "11:00", `{"chairs":60}`)
    _ = book(sue, "main", 0, "12:00", "13:00", `{"mats":12}`, may_stay: `["chairs"]`)
    _ = book(sue, "main", 0, "19:00", "21:00", `{"chairs":40}`, may_stay: `["mats","chairs"]`)
    first = sue.get("/board")
    expect statuses(first) == ["jobs_remain", "jobs_remain", "waiting"]
    expect lines(first, "events.0.jobs") == ["60 chairs storage>main"]
    expect lines(first, "events.1.jobs") == ["12 mats storage>main"]
    expect first.json_at("events.1.jobs.0.open_now") == "false"
    expect lines(first, "putting_away")
      == ["20 chairs main>storage", "12 mats main>storage", "40 chairs main>storage"]

    report(sue, `{"main":{"chairs":60}}`)
    expect statuses(sue.get("/board")) == ["ready", "jobs_remain", "ready"]
    move_clock(1h)
    expect statuses(sue.get("/board")) == ["under_way", "jobs_remain", "ready"]
  })
}

test "a job that clears one room and fills another is shown before both events" with scenarios {
  with_server(() => {
    sue = open_hall()
    report(sue, `{"main":{"tables":4}}`)
    _ = book(sue, "main", 0, "12:00", "13:00")
    _ = book(sue, "annex", 0, "14:00", "15:00", `{"tables":4}`)
    shown = sue.get("/board")
    expect lines(shown, "events.0.jobs") == ["4 tables main>annex"]
    expect shown.json_at("events.1.jobs") == shown.json_at("events.0.jobs")
  })
}

test "the job that clears a room is shown before its event, whenever the other room's is"
    with scenarios {
  with_server(() => {
    (sue, starts) = (open_hall(), each("12:00", "19:00", "20:00"))
    _ = book(sue, "main", 0, "10:00", "11:00", `{"mats":12}`)
    _ = book(sue, "annex", 0, starts, "22:00", `{"mats":12}`)
    dance = book(sue, "main", 0, "19:00", "21:00")
    shown = sue.get("/board")
    path = if shown.text_at("events.1.id") == dance { "events.1" } else { "events.2" }
    expect lines(shown, "{path}.jobs") == ["12 mats main>annex"]
    expect shown.text_at("{path}.status") == "jobs_remain"
  })
}

test "furniture that has to go through storage shows both jobs before its event" with scenarios {
  with_server(() => {
    sue = open_hall()
    report(sue, `{"main":{"tables":6}}`)
    _ = book(sue, "annex", 0, "09:00", "12:00")
    _ = book(sue, "main", 0, "11:00", "15:00")
    _ = book(sue, "annex", 0, "14:00", "15:00", `{"tables":6}`)
    shown = sue.get("/board")
    expect lines(shown, "events.1.jobs") == ["6 tables main>storage"]
    expect lines(shown, "events.2.jobs") == ["6 tables main>storage", "6 tables storage>annex"]
  })
}

test "the board says why an event won't get its layout" with scenarios {
  with_server(() => {
    sue = open_hall()
    _ = book(sue, "main", 0, "10:00", "12:00", `{"chairs":60}`)
    _ = book(sue, "annex", 0, "11:00", "13:00", `{"chairs":30}`)
    _ = book(sue, "main", 0, "12:00", "13:00", `{"mats":2}`)
    shown = sue.get("/board")
    expect statuses(shown) == ["jobs_remain", "at_risk", "at_risk"]
    expect shown.json_at("events.1.problems")
      == `[{"kind":"chairs","needed":30,"expected":20,"reason":"not_enough"}]`
    expect shown.json_at("events.2.problems.0")
      == `{"kind":"chairs","needed":0,"expected":60,"reason":"no_time"}`
    expect shown.json_at("events.2.problems.1")
      == `{"kind":"mats","needed":2,"expected":0,"reason":"no_time"}`

    // Nobody set the chairs out in time.
    move_clock(1h)
    expect sue.get("/board").json_at("events.0.problems")
      == `[{"kind":"chairs","needed":60,"expected":0,"reason":"no_time"}]`
  })
}

test "furniture stays out for an event that's too far off to be shown" with scenarios {
  with_server(() => {
    sue = open_hall()
    report(sue, `{"main":{"chairs":60}}`)
    lecture = event_json("main", 0, "10:00", "11:00", `{"chairs":60}`).replace("2027", "2028")
    expect sue.post("/events", lecture).status() == 201
    expect statuses(sue.get("/board")) == [] and lines(sue.get("/board"), "putting_away") == []
    expect statuses(sue.get("/board?days=400")) == ["ready"]
    expect sue.get("/board?days=0").status() == 400
  })
}

test "a job that's open now is on the board, though its event is too far off" with scenarios {
  with_server(() => {
    sue = open_hall()
    _ = book(sue, "annex", 200, "11:00", "12:00", `{"mats":11}`)
    (shown, job) = (sue.get("/board"), "11 mats storage>annex")
    expect statuses(shown) == [] and lines(shown, "putting_away") == []
    expect lines(shown, "lacking_a_second_person") == [job]
    expect shown.json_at("for_later_events") == sue.get("/jobs").json_at("jobs")

    year = sue.get("/board?days=365")
    expect lines(year, "events.0.jobs") == [job] and year.json_at("for_later_events") == "[]"
  })
}

test "of events that touch, a job that doesn't fit puts at risk those that need its pieces"
    with scenarios {
  with_server(() => {
    (sue, (chairs, status)) =
      (open_hall(seconds_per_chair: 20), each((0, "jobs_remain"), (20, "at_risk")))
    _ = book(sue, "main", 1, "09:00", "09:59")
    _ = book(sue, "main", 1, "10:00", "11:00", layout_of("chairs", chairs), `["chairs"]`)
    _ = book(sue, "main", 1, "11:00", "12:00", `{"chairs":60}`)
    shown = sue.get("/board")
    expect lines(shown, "events.1.jobs") == ["60 chairs storage>main"]
    expect shown.json_at("events.1.jobs.0.fits") == "false" and lines(shown, "events.2.jobs") == []
    expect statuses(shown) == ["ready", status, "at_risk"] and not shown.contains(`"reason"`)
  })
}

test "of events that touch, a job that doesn't fit puts at risk those that need its pieces gone"
    with scenarios {
  with_server(() => {
    sue = open_hall(seconds_per_chair: 20)
    _ = book(sue, "main", 1, "09:00", "09:59", `{"chairs":60}`)
    _ = book(sue, "main", 1, "10:00", "11:00", may_stay: `["chairs"]`)
    _ = book(sue, "main", 1, "11:00", "12:00")
    _ = book(sue, "main", 1, "12:00", "13:00", may_stay: `["chairs"]`)
    expect statuses(sue.get("/board")) == ["jobs_remain", "jobs_remain", "at_risk", "ready"]
  })
}

test "if a job to storage doesn't fit, touching events only miss the pieces meant for them"
    with scenarios {
  with_server(() => {
    (sue, (chairs, status)) =
      (open_hall(seconds_per_chair: 20), each((20, "jobs_remain"), (21, "at_risk")))
    _ = book(sue, "annex", 1, "08:00", "08:59", `{"chairs":60}`)
    _ = book(sue, "main", 1, "08:30", "09:30")
    _ = book(sue, "annex", 1, "09:00", "20:00")
    _ = book(sue, "main", 1, "10:00", "11:00", layout_of("chairs", chairs), `["chairs"]`)
    _ = book(sue, "main", 1, "11:00", "12:00", `{"chairs":40}`)
    shown = sue.get("/board")
    expect lines(shown, "events.3.jobs") == ["60 chairs annex>storage", "40 chairs storage>main"]
    expect statuses(shown)[2..] == ["at_risk", status, "at_risk"]
  })
}

// The rest of this file rehearses the boards of generated halls, which have chairs and heavy
// tables. It goes by what the board shows, and calls nothing else of the program's.

// What a hall's events need of one kind, and how many pieces are in each of `places`.
data Kind { name: Text, events: List<Held>, counts: List<Int> }

data Trial { kinds: [Kind; 2], state: State, now: Int }

fn trial_of(hall: Hall, edit rng: Rng) -> Trial {
  tables = hall.redrawn(edit rng)
  kinds = [
    Kind { name: "chairs", events: hall.events(), counts: hall.counts() },
    Kind { name: "tables", events: tables.events(), counts: tables.counts() },
  ]

  var state = State {}
  for room in places[1..] { state.rooms.insert(room, Room {}) }
  for kind in kinds {
    in_rooms = [1, 2, 3].map(place => (places[place], Count(kind.counts[place])))
    stock = stock_of(Count(kind.counts.sum()), in_rooms)
    state.furniture.insert(kind.name, Furniture { is_heavy: kind.name == "tables", stock })
  }

  for number, held in kinds[0].events {
    var booking = held.booking()
    use = kinds[1].events[number].use
    booking.event.layout["tables"] = use.chairs
    if use.allows_spare { booking.event.may_stay.push("tables") }
    state.events.insert(booking.id, booking.event)
  }

  // Some events are over by then.
  Trial { kinds, state, now: hall.now + rng.below(3) * 4 }
}

fn for_each_trial(first: Hall, seed: u64, check: fn(Trial, edit Rng)) {
  var rng = random.new(~seed)
  for hall in first.and_busy_ones(seed, 4) { check(trial_of(hall, edit rng), edit rng) }
}

fn Trial.board(self, until: Int = last_slot + 1) -> Board {
  board(@state, at(@now * slot), at(until * slot))
}

fn Kind.held(self, shown: Changeover) -> Held {
  @events.first_where(held => held.booking().id == shown.id) else panic("no such event")
}

fn window_of(view: JobView) -> Window {
  Window { opens: view.opens else distant_past, closes: view.due else distant_future }
}

// A job that's listed before two events is done once.
fn jobs_of(events: [Changeover], others: [JobView] = []) -> List<JobView> {
  var jobs = copy others
  for shown in events {
    for view in shown.jobs { jobs.push_unique(view) }
  }

  jobs
}

// Does this kind's jobs, each at some time in its window. Returns the counts as each slot begins.
fn Kind.rehearse(self, jobs: [JobView], now: Int, edit rng: Rng) -> Map<Int, List<Int>> {
  slots = List.filled_by(last_slot + 1 - now, i => now + i)
  var timetable = List<(Int, Job)>()
  for view in jobs.filter(view => view.kind == @name) {
    JobView { kind, count, from, to, .. } = view
    window = window_of(view)
    times = slots.filter(time => window.has(at(time * slot)))
    expect times.all(time => @is_free(from, time) and @is_free(to, time))
    expect view.open_now == times.has(now) and not times.is_empty()
    timetable.push(
      (times[rng.below(times.size)], Job { kind, count, from, to, window, for_events: [] })
    )
  }

  var counts = copy @counts, history = Map<Int, List<Int>>()
  for time in slots {
    history[time] = counts
    for (chosen, move) in timetable {
      if chosen == time { carry(edit counts, move, @events, time) }
    }
  }

  history[last_slot + 1] = counts
  history
}

fn Kind.is_free(self, name: Str, time: Int) -> Bool {
  event_at(@events, places.find(name) else panic("no such place"), time) is none
}

// The problem that the board should have foretold, given the counts as the event's session began.
fn Kind.problem(self, held: Held, counts: [Int], now: Int) -> Problem? {
  (needed, expected) = (Int(held.use.chairs), counts[held.place])
  if held.is_suited_by(expected) { return none }

  // A session's room is arranged for its events up to the first that allows no spare pieces.
  session = @events.filter(
    other => other.place == held.place and other.session_starts == held.session_starts
  )
  exact = session.find_where(other => not other.use.allows_spare) else session.size
  served = session.first_items(exact + 1)
  ran_out = held.session_starts > now
    and expected < needed
    and served.any(other => expected < other.use.chairs)
  Problem { kind: @name, needed, expected, reason: if ran_out { :not_enough } else { :no_time } }
}

test "if the board's jobs are done, each event has just the problems that it showed" (
  first: Hall,
  seed: u64,
) {
  for_each_trial(first, seed, (trial, rng) => {
    whole = trial.board()
    for kind in trial.kinds {
      history = kind.rehearse(jobs_of(whole.events, whole.putting_away), trial.now, edit rng)
      expect history[last_slot + 1] == [kind.counts.sum(), 0, 0, 0]
      for shown in whole.events {
        held = kind.held(shown)
        problem = kind.problem(held, history[max(held.session_starts, trial.now)], trial.now)
        expect shown.problems.filter(listed => listed.kind == kind.name)
          == [problem].filter_map(it => it)
      }
    }
  })
}

test "an event needs no job but those that are listed before it or an earlier one" (
  first: Hall,
  seed: u64,
) {
  for_each_trial(first, seed, (trial, rng) => {
    events = trial.board().events
    shown = rng.choice(events) else return
    jobs = jobs_of(events.filter(other => other.starts <= shown.starts))
    for kind in trial.kinds {
      held = kind.held(shown)
      counts = kind.rehearse(jobs, trial.now, edit rng)[max(held.starts, trial.now)]
      expect held.is_suited_by(counts[held.place])
        == not shown.problems.any(problem => problem.kind == kind.name)
    }
  })
}

test "a room is right for an event after just the jobs that its own events list" (
  first: Hall,
  seed: u64,
) {
  for_each_trial(first, seed, (trial, _) => {
    events = trial.board().events
    for shown in events {
      own = events.filter(other => other.room == shown.room and other.starts <= shown.starts)
      for kind in trial.kinds {
        if shown.problems.any(problem => problem.kind == kind.name) { continue }
        (held, jobs) = (kind.held(shown), jobs_of(own).filter(view => view.kind == kind.name))
        brought = jobs.filter(view => view.to == shown.room).sum(view => view.count)
        taken = jobs.filter(view => view.from == shown.room).sum(view => view.count)
        expect held.is_suited_by(kind.counts[held.place] + brought - taken)
      }
    }
  })
}

test "an event lists the jobs that fill its room, and none that's nothing to do with it" (
  first: Hall,
  seed: u64,
) {
  for_each_trial(first, seed, (trial, _) => {
    whole = trial.board()
    expect whole.putting_away.all(view => view.to == "storage")
    expect not whole.putting_away.any(view => jobs_of(whole.events).has(view))
    for view in jobs_of(whole.events).filter(view => view.to != "storage") {
      next = whole.events.first_where(shown => {
        shown.room == view.to and shown.starts >= window_of(view).closes
      })

      expect next?.jobs.has(view) == true
    }

    for shown in whole.events {
      expect shown.jobs.map(view => window_of(view).closes).is_sorted()
      expect Set.of(shown.jobs.map(view => view.id)).size == shown.jobs.size
      for view in shown.jobs {
        expect window_of(view).closes <= shown.starts
        is_cleared_for_it = view.from == shown.room and not allows_spare(trial, shown, view.kind)
        is_on_its_way = view.to == "storage"
          and shown.jobs.any(next => next.kind == view.kind and next.from == "storage")
        expect view.to == shown.room or is_cleared_for_it or is_on_its_way
      }
    }
  })
}

// Whether spare pieces may stay through this event and all those that it touches.
fn allows_spare(trial: Trial, shown: Changeover, name: Str) -> Bool {
  kind = trial.kinds.first_where(kind => kind.name == name) else panic("no such kind")
  held = kind.held(shown)
  kind.events.all(
    other => other.use.allows_spare
      or (other.place, other.session_starts) != (held.place, held.session_starts)
  )
}

test "the board has each unfinished event in order, with its status" (first: Hall, seed: u64) {
  for_each_trial(first, seed, (trial, _) => {
    events = trial.board().events
    unfinished = trial.kinds[0].events.filter(held => held.ends > trial.now)
    expect events.map(shown => shown.id).sorted()
      == unfinished.map(held => held.booking().id).sorted()
    expect events.map(shown => shown.starts).is_sorted()
    for shown in events {
      event = trial.kinds[0].held(shown).booking().event
      expect (shown.room, shown.starts, shown.ends) == (event.room, event.starts, event.ends)
      is_arranged = trial.kinds.all(kind => {
        held = kind.held(shown)
        held.is_suited_by(kind.counts[held.place])
      })

      has_begun = shown.starts <= at(trial.now * slot)
      (has_problems, has_jobs) = (shown.problems.size > 0, shown.jobs.size > 0)
      expect match shown.status {
        :under_way => has_begun and not has_jobs
        :at_risk => not has_begun and has_problems
        :jobs_remain => not has_begun and not has_problems and has_jobs
        :waiting => not has_begun and not has_problems and not has_jobs and not is_arranged
        :ready => not has_begun and not has_problems and not has_jobs and is_arranged
      }
    }
  })
}

test "a shorter board only leaves out what comes later" (first: Hall, seed: u64) {
  for_each_trial(first, seed, (trial, rng) => {
    until = trial.now + 1 + rng.below(16)
    (whole, part, end) = (trial.board(), trial.board(until), at(until * slot))
    expect part.events == whole.events.filter(shown => shown.starts < end)
    expect part.putting_away == whole.putting_away.filter(view => window_of(view).opens < end)

    later = jobs_of(whole.events).filter(view => {
      window_of(view).opens < end and not jobs_of(part.events).has(view)
    })

    expect part.for_later_events.sorted_by(view => view.id) == later.sorted_by(view => view.id)
    expect part.for_later_events
      .map(view => (window_of(view).closes, window_of(view).opens, view.to != "storage"))
      .is_sorted()
    expect whole.for_later_events.is_empty()
  })
}

test "every job that's open, or opens in time, is somewhere on a shorter board" (
  first: Hall,
  seed: u64,
) {
  for_each_trial(first, seed, (trial, rng) => {
    until = trial.now + 1 + rng.below(16)
    (whole, sent) = (trial.board(), json.encode(trial.board(until)))
    for view in jobs_of(whole.events, whole.putting_away) {
      expect sent.contains(json.encode(view)) == (window_of(view).opens < at(until * slot))
    }
  })
}

test "a heavy job on the board lacks a second person until two have claimed it" (
  first: Hall,
  seed: u64,
) {
  for_each_trial(first, seed, (unclaimed, rng) => {
    var trial = copy unclaimed, names = Map<Text, List<Text>>()
    whole = trial.board()
    for view in jobs_of(whole.events, whole.putting_away) {
      names[view.id] = ["ann", "bo"].filter(_ => rng.below(2) == 0).map(name => Text(name))
      for name in names[view.id] {
        trial.state.claims.insert((view.id, "id of {name}"), Claim { kind: view.kind, name })
      }
    }

    part = trial.board(trial.now + 1 + rng.below(last_slot))
    jobs = jobs_of(part.events, part.putting_away + part.for_later_events)
    for view in jobs {
      expect view.claimed_by == names[view.id] and view.heavy == (view.kind == "tables")
    }

    lacking = jobs.filter(view => view.kind == "tables" and names[view.id].size < 2)
    expect part.lacking_a_second_person.sorted_by(view => view.id)
      == lacking.sorted_by(view => view.id)
    expect part.lacking_a_second_person.map(view => window_of(view).closes).is_sorted()
  })
}
