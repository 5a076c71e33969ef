// Scenes in which jobs are ticked off. Their times are on the scene's second day.
import tasks
import server/scenarios { Reply, TestClient, anonymous, kill, move_clock, start }
import ./scenes {
  book, join, lines, open_hall, report, secretary, statuses, tick, volunteer, with_server,
}

with scenarios

// Books the lecture in a new hall, and returns the id of the job that sets out its chairs.
fn book_lecture() -> Text {
  sue = open_hall(seconds_per_chair: 20)
  _ = book(sue, "main", 1, "19:00", "21:00", `{"chairs":60}`)
  only_open_job(sue, "60 chairs storage>main")
}

// Books whist in a new hall whose main room has 30 chairs and the mats, and returns its job's id.
fn book_whist() -> Text {
  sue = open_hall(seconds_per_chair: 20)
  report(sue, `{"main":{"chairs":30,"mats":12}}`)
  _ = book(sue, "annex", 1, "14:00", "16:00", `{"chairs":24}`)
  board = sue.get("/board")
  expect lines(board, "events.0.jobs") == ["24 chairs main>annex"]
  board.text_at("events.0.jobs.0.id")
}

fn only_open_job(client: TestClient, line: Str) -> Text {
  offered = client.get("/jobs")
  expect lines(offered, "jobs") == [line]
  offered.text_at("jobs.0.id")
}

// The annex and the main room, as in `{"chairs":60} by ann`, and the chairs in storage.
fn hall(client: TestClient) -> (Text, Text, Int) {
  shown = client.get("/hall")
  (room_in(shown, 0), room_in(shown, 1), shown.int_at("furniture.0.in_storage"))
}

fn room_in(shown: Reply, number: Int) -> Text {
  furniture = shown.json_at("rooms.{number}.furniture")
  if not shown.json_at("rooms.{number}").contains("last_report") { return furniture }
  "{furniture} by {shown.text_at("rooms.{number}.last_report.by")}"
}

test "a tick reports the job's room, and finishes the job and its claim" {
  with_server(() => {
    (id, ann, bob) = (book_lecture(), volunteer("ann"), volunteer("bob"))
    expect ann.put("/jobs/{id}/claim", "").status() == 200
    expect tick(ann, id, 60).status() == 204
    for _ in 0..2 {
      expect hall(ann) == (`{}`, `{"chairs":60} by ann`, 20)
      expect statuses(ann.get("/board")) == ["ready"] and lines(ann.get("/my-jobs"), "jobs") == []
      expect tick(bob, id, 60).status() == 404
      expect hall(ann) == (`{}`, `{"chairs":60} by ann`, 20)
      kill()
      start([])
    }
  })
}

test "anyone may tick a part of a job, which keeps its id and its claim" {
  with_server(() => {
    (id, ann, bob) = (book_lecture(), volunteer("ann"), volunteer("bob"))
    expect ann.put("/jobs/{id}/claim", "").status() == 200
    expect tick(bob, id, 25).status() == 204
    expect only_open_job(ann, "35 chairs storage>main") == id
    rest = ann.get("/jobs")
    expect rest.json_at("jobs.0.claimed_by") == `["ann"]` and rest.int_at("jobs.0.seconds") == 700
    expect hall(ann) == (`{}`, `{"chairs":25} by bob`, 55)

    expect tick(ann, id, 35).status() == 204
    expect hall(ann) == (`{}`, `{"chairs":60} by ann`, 20)
      and statuses(ann.get("/board")) == ["ready"]
  })
}

test "a tick on a job between two rooms reports both, and leaves their other kinds" {
  with_server(() => {
    (id, ann) = (book_whist(), volunteer("ann"))
    expect tick(ann, id, 24).status() == 204
    expect hall(ann) == (`{"chairs":24} by ann`, `{"chairs":6,"mats":12} by ann`, 50)
    expect statuses(ann.get("/board")) == ["ready"]
  })
}

test "extra pieces are counted, and become a job to put them away, which can be ticked too" {
  with_server(() => {
    (id, ann, bob) = (book_lecture(), volunteer("ann"), volunteer("bob"))
    expect tick(ann, id, 64).status() == 204
    expect hall(ann) == (`{}`, `{"chairs":64} by ann`, 16)
      and statuses(ann.get("/board")) == ["jobs_remain"]
    expect lines(ann.get("/board"), "events.0.jobs") == ["4 chairs main>storage"]

    expect tick(bob, only_open_job(bob, "4 chairs main>storage"), 4).status() == 204
    expect hall(ann) == (`{}`, `{"chairs":60} by bob`, 20)
      and statuses(ann.get("/board")) == ["ready"]
  })
}

test "a job can be ticked before it opens" {
  with_server(() => {
    (id, ann) = (book_lecture(), volunteer("ann"))
    _ = book(secretary(), "main", 1, "10:00", "11:00", `{}`, may_stay: `["chairs"]`)
    board = ann.get("/board")
    expect board.text_at("events.1.jobs.0.id") == id
    expect board.text_at("events.1.jobs.0.opens") == "2027-03-02T11:00:00.000Z"

    expect tick(ann, id, 60).status() == 204
    expect hall(ann) == (`{}`, `{"chairs":60} by ann`, 20)
      and statuses(ann.get("/board")) == ["ready", "ready"]
  })
}

test "a tick with a bad count, id or caller is refused, and changes nothing" {
  with_server(() => {
    (id, ann) = (book_lecture(), volunteer("ann"))
    for count in ["0", "10001", "1.5", "-1", "null", `"60"`] {
      expect ann.post("/jobs/{id}/done", "\{\"count\":{count}\}").status() == 400
    }

    expect ann.post("/jobs/{id}/done", `{}`).status() == 400
    for other in ["x", "chairs", "chairs.storage.main.by1", "chairs.storage.main.last"] {
      expect tick(ann, other, 60).status() == 404
    }

    expect tick(anonymous(), id, 60).status() == 401 and tick(join("cy"), id, 60).status() == 403
    expect hall(ann) == (`{}`, `{}`, 80)
  })
}

test "a job that's been missed takes a report" {
  with_server(() => {
    (id, ann) = (book_lecture(), volunteer("ann"))
    move_clock(34h)
    expect tick(ann, id, 60).status() == 404 and hall(ann) == (`{}`, `{}`, 80)
    report(ann, `{"main":{"chairs":60}}`)
    expect hall(ann) == (`{}`, `{"chairs":60} by ann`, 20)
  })
}

test "a tick may take all that's in the job's `from`, but no more" {
  with_server(() => {
    (id, most) = if each(true, false) { (book_lecture(), 80) } else { (book_whist(), 30) }
    ann = volunteer("ann")
    expect ann.put("/jobs/{id}/claim", "").status() == 200
    before = (ann.get("/hall").body, ann.get("/board").body)
    for count in [most + 1, 10_000] {
      refusal = tick(ann, id, count)
      expect refusal.status() == 409 and refusal.text_at("error") == "too_many"
    }

    expect (ann.get("/hall").body, ann.get("/board").body) == before
    expect tick(ann, id, most).status() == 204
  })
}

test "pieces can't be put away before they've been set out" {
  with_server(() => {
    (id, ann) = (book_lecture(), volunteer("ann"))
    away = ann.get("/board").text_at("putting_away.0.id")
    expect tick(ann, away, 60).status() == 409 and hall(ann) == (`{}`, `{}`, 80)
    expect tick(ann, id, 60).status() == 204 and tick(ann, away, 60).status() == 204
    expect hall(ann) == (`{}`, `{} by ann`, 80)
  })
}

test "each tick counts, even when two come at once, until the job is done" {
  with_server(() => {
    (id, people, count) = (book_lecture(), [volunteer("ann"), volunteer("bob")], each(25, 60))
    answers = simulate(only: [], () => tasks.map_index(2, i => tick(people[i], id, count).status()))
    expect (answers.sorted(), hall(people[0]).2)
      == if count == 25 { ([204, 204], 30) } else { ([204, 404], 20) }
  })
}

test "a tick that races with a report adds to it, or is replaced by it" {
  with_server(() => {
    (id, ann, bob) = (book_lecture(), volunteer("ann"), volunteer("bob"))
    (status, _) = simulate(only: [], () => {
      tasks.all(() => tick(ann, id, 25).status(), () => report(bob, `{"main":{"chairs":10}}`))
    })

    expect status == 204
    expect hall(ann) == (`{}`, `{"chairs":35} by ann`, 45)
      or hall(ann) == (`{}`, `{"chairs":10} by bob`, 70)
  })
}

test "whatever fails, a tick is saved whole or not at all, and a retry with its key counts once" {
  with_server(() => {
    (id, ann) = (book_whist(), volunteer("ann"))
    keyed = ann.with_header("idempotency-key", "first-ten-chairs")
    before = hall(ann)
    after = (`{"chairs":10} by ann`, `{"chairs":20,"mats":12} by ann`, 50)
    reply = simulate(() => tick(keyed, id, 10))
    expect hall(ann) == after or (reply.end is not :status(204) and hall(ann) == before)
    expect tick(keyed, id, 10).status() == 204 and hall(ann) == after
  })
}

// Books a meeting and then the gym, tomorrow and a week later, and has Ann and Bob claim setting
// out the mats for both. Returns Ann, and the id of the first job.
fn claim_two_gyms() -> (TestClient, Text) {
  (sue, ann, bob) = (open_hall(seconds_per_chair: 20), volunteer("ann"), volunteer("bob"))
  for day in [1, 8] {
    _ = book(sue, "main", day, "10:00", "11:00")
    _ = book(sue, "main", day, "19:00", "21:00", `{"mats":12}`)
  }

  board = sue.get("/board")
  ids = [board.text_at("events.1.jobs.0.id"), board.text_at("events.3.jobs.1.id")]
  for id in ids {
    for client in [ann, bob] { expect client.put("/jobs/{id}/claim", "").status() == 200 }
  }

  (ann, ids[0])
}

test "a job that's ticked off before it opens has no claims if it's needed again" {
  with_server(() => {
    (ann, id) = claim_two_gyms()
    expect tick(ann, id, 12).status() == 204
    board = ann.get("/board")
    expect lines(board, "events.0.jobs") == ["12 mats main>storage"]
    expect board.text_at("events.0.jobs.0.due") == "2027-03-02T10:00:00.000Z"
    expect lines(board, "events.1.jobs") == ["12 mats main>storage", "12 mats storage>main"]
    expect board.text_at("events.1.jobs.1.opens") == "2027-03-02T11:00:00.000Z"
    expect board.json_at("events.1.jobs.1.claimed_by") == "[]"
    expect board.int_at("events.1.jobs.1.people_missing") == 2
    expect board.json_at("events.3.jobs.1.claimed_by") == `["ann","bob"]`
    expect secretary().put("/jobs/{id}/claim", "").status() == 200
  })
}

test "the claims on a job that isn't open outlast a tick of part of it, and a report of all of it" {
  with_server(() => {
    (ann, id) = claim_two_gyms()
    if each(true, false) {
      expect tick(ann, id, 5).status() == 204
    } else {
      report(ann, `{"main":{"mats":12}}`)
    }

    own = ann.get("/my-jobs")
    expect lines(own, "jobs") == ["12 mats storage>main", "12 mats storage>main"]
    for number in 0..2 {
      expect own.json_at("jobs.{number}.claimed_by") == `["ann","bob"]`
    }
  })
}
