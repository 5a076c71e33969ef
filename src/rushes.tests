// Checks that a job that's done doesn't come back to avoid a rush, and who is spared one.
import random { Rng }
import server/scenarios { TestClient, kill, move_clock, start }
import ./diaries { at, places }
import ./generated_halls {
  Hall, Held, carry, event_at, jobs_in, last_slot, report_counts, slot, state_of,
}
import ./job { Job }
import ./scenes { book, event_json, layout_of, lines, open_hall, rebook, report, with_server }

// Does and reports what's offered, with any job to storage first, until nothing is. Returns the
// jobs in the order that they were done. The main room starts with 12 mats.
fn do_all_offered(sue: TestClient) -> List<Text> {
  var done = List<Text>(), mats = Map.of_pairs([("main", 12), ("annex", 0), ("storage", 0)])
  while done.size < 20 {
    expect not sue.get("/board").contains(`"reason"`)
    offered = sue.get("/jobs")
    jobs = lines(offered, "jobs")
    if jobs.is_empty() { break }
    number = jobs.find_where(line => line.ends_with(">storage")) else 0
    done.push(jobs[number])
    count = offered.int_at("jobs.{number}.count")
    mats[offered.text_at("jobs.{number}.from")] -= count
    mats[offered.text_at("jobs.{number}.to")] += count
    report(sue, "\{\"main\":\{\"mats\":{mats["main"]}\},\"annex\":\{\"mats\":{mats["annex"]}\}\}")
  }

  done
}

test "spare mats are put away once, and the rest are still rushed next door" with scenarios {
  with_server(() => {
    (sue, need) = (open_hall(), each(11, 5, 1))
    report(sue, `{"main":{"mats":12}}`)
    _ = book(sue, "main", 0, "09:00", "09:50", `{"mats":12}`)
    _ = book(sue, "annex", 0, "09:00", "10:00")
    _ = book(sue, "annex", 0, "11:00", "12:00", layout_of("mats", need))
    _ = book(sue, "main", 0, "10:10", "12:00")
    move_clock(50m)
    expect do_all_offered(sue) == ["{12 - need} mats main>storage"]

    // The rush outlasts a restart, another booking and new mats.
    kill()
    start([])
    _ = book(sue, "main", 9, "10:00", "11:00")
    expect sue.put("/furniture/mats", `{"total":40,"heavy":true}`).status() == 204
    board = sue.get("/board")
    expect lines(board, "events.1.jobs") == ["{need} mats main>annex"]
    expect lines(board, "events.2.jobs") == ["{need} mats main>annex"]
  })
}

test "with time for a detour, the mats are all put away at once, and none is rushed"
    with scenarios {
  with_server(() => {
    (sue, need) = (open_hall(), each(11, 5, 1))
    report(sue, `{"main":{"mats":12}}`)
    _ = book(sue, "annex", 1, "09:00", "10:00")
    _ = book(sue, "annex", 1, "11:00", "12:00", layout_of("mats", need))
    _ = book(sue, "main", 1, "10:10", "12:00")
    expect do_all_offered(sue) == ["12 mats main>storage"]
    expect lines(sue.get("/board"), "events.2.jobs") == ["{need} mats storage>annex"]
  })
}

test "mats that have just been put away aren't fetched again" with scenarios {
  with_server(() => {
    sue = open_hall()
    report(sue, `{"main":{"mats":12}}`)
    _ = book(sue, "main", 0, "09:00", "10:00", `{"mats":12}`)
    _ = book(sue, "annex", 0, "10:11", "11:00", `{"mats":5}`)
    move_clock(61m)
    expect do_all_offered(sue) == ["7 mats main>storage", "5 mats main>annex"]
    expect sue.get("/hall").int_at("furniture.1.in_storage") == 7
  })
}

test "a hall with plenty in storage is spared the rush" with scenarios {
  with_server(() => {
    (sue, gym) = (open_hall(mats: 40), each(12, 11, 5))
    _ = book(sue, "main", 1, "10:00", "10:50", layout_of("mats", gym))
    _ = book(sue, "annex", 1, "11:00", "12:00", `{"mats":11}`)
    board = sue.get("/board")
    expect lines(board, "events.1.jobs") == ["11 mats storage>annex"]
    expect board.json_at("events.1.jobs.0.open_now") == "true"
    expect board.text_at("events.1.jobs.0.due") == "2027-03-02T11:00:00.000Z"
  })
}

test "a rush that nobody has begun on goes when storage can do instead" with scenarios {
  with_server(() => {
    sue = open_hall(mats: 40)
    report(sue, `{"main":{"mats":3}}`)
    _ = book(sue, "annex", 1, "10:00", "11:00")
    _ = book(sue, "main", 1, "10:00", "11:00")
    gym = book(sue, "main", 9, "10:00", "10:50", `{"mats":40}`)
    _ = book(sue, "annex", 9, "11:00", "12:00", `{"mats":11}`)
    report(sue, `{"main":{"mats":0}}`)
    expect lines(sue.get("/board"), "events.3.jobs") == ["11 mats main>annex"]

    rebook(sue, gym, event_json("main", 9, "10:00", "10:50", `{"mats":12}`))
    expect lines(sue.get("/board"), "events.3.jobs") == ["11 mats storage>annex"]
  })
}

// The rest of this file works through generated halls, and goes by the jobs and the events alone.

// One report. `left` has the jobs that it should have left to do, and `planned` those that it did.
data Step {
  events: List<Held>,
  counts: List<Int>,
  done: List<Job>,
  left: List<Job>,
  planned: List<Job>,
}

// Does each job just as it's offered, at some time in its window. A report may be of several.
fn work_through(hall: Hall, stored: Int, edit rng: Rng, check: fn(Step)) {
  events = hall.events()
  var counts = hall.counts(), done = List<Job>()
  counts[0] = stored
  var state = state_of(events, counts)
  for now in hall.now..=last_slot {
    loop {
      var left = jobs_in(state, now)
      open = left.filter(move => move.window.has(at(now * slot)))
      can_wait = now < last_slot and open.all(move => move.window.has(at((now + 1) * slot)))
      if open.is_empty() or (can_wait and rng.below(3) == 0) { break }

      chosen = open[rng.below(open.size)]
      for move in open.filter(move => move == chosen or rng.below(5) == 0) {
        carry(edit counts, move, events, now)
        left.retain(other => other != move)
        done.push(move)
      }

      report_counts(edit state, counts, now)
      check(Step { events, counts, done, left, planned: jobs_in(state, now) })
    }
  }
}

// How many chairs these jobs carry in the same way as this one.
fn count_like(move: Job, jobs: [Job]) -> Int {
  alike =
    jobs.filter(other => (other.from, other.to, other.window) == (move.from, move.to, move.window))
  alike.sum(other => other.count)
}

fn Step.brings_a_job_back(self) -> Bool {
  @done.any(move => count_like(move, @left) == 0 and count_like(move, @planned) > 0)
}

// Whether it goes from room to room in a single slot, though the second room is free for longer.
fn Step.is_rushed(self, move: Job) -> Bool {
  if move.from == "storage" or move.to == "storage" or move.window.length() > 1m * slot {
    return false
  }

  to = places.find(move.to) else panic("no such place")
  time = move.window.opens.seconds() / 60 / slot
  event_at(@events, to, time - 1) is none or event_at(@events, to, time + 1) is none
}

// Whether its room is left with fewer chairs than could have stayed there for later events. Rule 5
// then has storage used first, however long the window.
fn Step.is_loan(self, move: Job) -> Bool {
  from = places.find(move.from) else panic("no such place")
  later =
    @events.filter(held => held.place == from and at(held.starts * slot) >= move.window.closes)
  next = later.first() else return false
  brought =
    @left.filter(other => other.to == move.from and other.window.closes <= move.window.opens)
  taken =
    @left.filter(other => other.from == move.from and other.window.closes <= at(next.starts * slot))
  kept = @counts[from] + brought.sum(other => other.count) - taken.sum(other => other.count)
  exact = later.find_where(held => not held.use.allows_spare) else later.size
  later.first_items(exact + 1).any(held => held.use.chairs > kept)
}

test "a job that's done never comes back so that fewer spare chairs are rushed" (
  first: Hall,
  seed: u64,
) {
  var rng = random.new(~seed)
  for hall in first.and_busy_ones(seed) {
    work_through(hall, hall.stored, edit rng, step => {
      for move in step.left.filter(move => step.is_rushed(move) and not step.is_loan(move)) {
        expect count_like(move, step.planned) >= move.count or not step.brings_a_job_back()
      }
    })
  }
}

// Whether it puts chairs away for an event to which they could have gone straight.
fn Step.is_detour(self, move: Job) -> Bool {
  from = places.find(move.from) else panic("no such place")
  later =
    @events.filter(held => held.place == from and at(held.starts * slot) >= move.window.closes)
  must_leave = later.first_where(held => not held.use.allows_spare)?.session_starts else last_slot
  move.to == "storage" and move.for_events.any(wait => {
    held = @events.first_where(other => other.id == wait.event) else panic("no such event")
    free_from = @events.last_where(
      other => other.place == held.place and other.ends <= held.starts
    )?.ends else 0
    times = List.filled_by(held.starts - free_from, number => free_from + number)
    held.place != from
      and times.any(time => time < must_leave and event_at(@events, from, time) is none)
  })
}

test "a job that's done never comes back as a detour" (first: Hall, seed: u64) {
  var rng = random.new(~seed)
  for hall in first.and_busy_ones(seed) {
    work_through(hall, hall.stored, edit rng, step => {
      for move in step.planned.filter(move => step.is_detour(move)) {
        expect count_like(move, step.done) == 0 or count_like(move, step.left) > 0
      }
    })
  }
}

test "with plenty in storage, nothing is rushed and no job comes back" (first: Hall, seed: u64) {
  var rng = random.new(~seed)
  for hall in first.and_busy_ones(seed, 5) {
    work_through(hall, 100, edit rng, step => {
      expect not step.planned.any(move => step.is_rushed(move)) and not step.brings_a_job_back()
    })
  }
}
