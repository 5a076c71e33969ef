// Scenes in which furniture takes time to carry. Their times are on the scene's second day.
import tasks
import server/scenarios { Reply, TestClient, kill, move_clock, start }
import ./scenes {
  book, claim_path, event_json, find_job, lines, open_hall, rebook, report, set_carrying_time,
  volunteer, with_server,
}

with scenarios

// A job's id begins with one of these.
const mats = "mats.main.storage"
const chairs = "chairs.storage.main"

// A chair takes 20 seconds, a mat 60, and the piano 600. Returns the secretary.
fn open_timed_hall() -> TestClient {
  sue = open_hall(seconds_per_chair: 20)
  set_carrying_time(sue, "mats", 60)
  expect sue.put("/furniture/piano", `{"total":1,"heavy":true,"seconds_each":600}`).status() == 204
  sue
}

// A hall whose main room has the gym until 11:00, and then a lecture, whose id is `lecture`.
data Changeover { sue: TestClient, lecture: Text }

fn lecture_at(starts: Str) -> Changeover {
  sue = open_timed_hall()
  _ = book(sue, "main", 1, "10:00", "11:00", `{"mats":12}`)
  Changeover { sue, lecture: book(sue, "main", 1, starts, "21:00", `{"chairs":60}`) }
}

fn Changeover.change_lecture(self, starts: Str, layout: Str) {
  rebook(@sue, @lecture, event_json("main", 1, starts, "21:00", layout))
}

fn Changeover.status(self) -> Text { @sue.get("/board").text_at("events.1.status") }

// As in "2 for 600 s", or "6 for 200 s, too long".
fn needs(client: TestClient, move: Str) -> Text {
  job = find_job(client, move)
  verdict = if job.json("fits") == "true" { "" } else { ", too long" }
  "{job.json("people_needed")} for {job.json("seconds")} s{verdict}"
}

// "ok", or the code of a 409.
fn outcome_of(reply: Reply) -> Text {
  if reply.status() == 200 { return "ok" }
  expect reply.status() == 409
  reply.text_at("error")
}

fn offer(client: TestClient, move: Str) -> Text {
  outcome_of(client.put(claim_path(client, move), ""))
}

fn mats_lack_people(client: TestClient) -> Bool {
  lines(client.get("/board"), "lacking_a_second_person").has("12 mats main>storage")
}

test "with all day for a changeover, each job takes one team" {
  with_server(() => {
    (sue, ann, bob) = (lecture_at("19:00").sue, volunteer("ann"), volunteer("bob"))
    expect needs(sue, mats) == "2 for 720 s" and needs(sue, chairs) == "1 for 1200 s"
    expect offer(ann, chairs) == "ok" and offer(ann, mats) == "ok"
    expect offer(bob, chairs) == "taken"
    for move in [mats, chairs] { expect find_job(sue, move).json("overbooked") == "[]" }

    expect lines(ann.get("/my-jobs"), "jobs") == ["12 mats main>storage", "60 chairs storage>main"]
    expect bob.get("/my-jobs").body == `{"jobs":[]}`
  })
}

test "a ten-minute changeover takes more teams" {
  with_server(() => {
    hall = lecture_at("11:10")
    sue = hall.sue
    expect needs(sue, chairs) == "2 for 600 s" and needs(sue, mats) == "4 for 360 s"
    for name in ["ann", "bob"] { expect offer(volunteer(name), mats) == "ok" }
    expect find_job(sue, mats).json("people_missing") == "2" and mats_lack_people(sue)

    for name in ["cy", "di"] { expect offer(volunteer(name), mats) == "ok" }
    expect not mats_lack_people(sue)
    expect offer(sue, mats) == "taken"

    hall.change_lecture("11:10", `{"chairs":61}`)
    expect needs(sue, chairs) == "3 for 420 s"
  })
}

test "an event is at risk while one of its jobs doesn't fit" {
  with_server(() => {
    hall = lecture_at("11:03")
    (sue, ann) = (hall.sue, volunteer("ann"))
    expect needs(sue, chairs) == "6 for 200 s, too long"
    expect needs(sue, mats) == "6 for 240 s, too long"
    expect hall.status() == "at_risk" and sue.get("/board").json_at("events.1.problems") == "[]"
    expect offer(ann, chairs) == "ok" and offer(ann, mats) == "too_busy"

    hall.change_lecture("11:04", `{"chairs":60}`)
    expect needs(sue, chairs) == "5 for 240 s" and needs(sue, mats) == "6 for 240 s"
    expect hall.status() == "jobs_remain"

    hall.change_lecture("11:04", `{"chairs":60,"piano":1}`)
    expect needs(sue, "piano.storage.main") == "2 for 600 s, too long"
    expect hall.status() == "at_risk"
  })
}

test "an open job's time runs from now, and it keeps its claims when it needs fewer people" {
  with_server(() => {
    (sue, ann, bob) = (open_timed_hall(), volunteer("ann"), volunteer("bob"))
    lecture = event_json("main", 0, "19:00", "21:00", `{"chairs":60}`)
    soon = lecture.replace("2027-03-01T19:00:00Z", "{Clock.now() + 12m}")
    expect sue.post("/events", soon).status() == 201
    expect needs(sue, chairs) == "2 for 600 s"
    expect offer(ann, chairs) == "ok" and offer(bob, chairs) == "ok"

    report(ann, `{"main":{"chairs":40}}`)
    expect find_job(sue, chairs).json("count") == "20" and needs(sue, chairs) == "1 for 400 s"
    expect find_job(sue, chairs).json("claimed_by") == `["ann","bob"]`
    expect find_job(sue, chairs).json("people_missing") == "0"
  })
}

test "with no carrying times, one team is enough for the shortest changeover" {
  with_server(() => {
    hall = lecture_at("11:03")
    (sue, ann) = (hall.sue, volunteer("ann"))
    for kind in ["chairs", "mats", "piano"] { set_carrying_time(sue, kind, 0) }
    expect hall.status() == "jobs_remain"
    expect needs(sue, chairs) == "1 for 0 s" and needs(sue, mats) == "2 for 0 s"
    expect offer(ann, chairs) == "ok" and offer(ann, mats) == "ok"
  })
}

// Who is overbooked for the job and how many are missing, as in `["ann"] 1`.
fn cover(client: TestClient, move: Str) -> Text {
  job = find_job(client, move)
  "{job.json("overbooked")} {job.json("people_missing")}"
}

test "a claim is refused while the caller has no time for it" {
  with_server(() => {
    (sue, ann) = (lecture_at("11:31").sue, volunteer("ann"))
    expect offer(ann, chairs) == "ok" and offer(ann, mats) == "too_busy"
    expect find_job(sue, mats).json("claimed_by") == "[]"
    expect offer(ann, "chairs.main.storage.last") == "ok"

    expect ann.delete(claim_path(ann, chairs)).status() == 204
    expect offer(ann, mats) == "ok"

    // She has no time for the chairs now, but the first reason is that they're covered.
    expect offer(sue, chairs) == "ok" and offer(ann, chairs) == "taken"
  })
}

test "someone who comes to be overbooked keeps their claims, but isn't cover" {
  with_server(() => {
    hall = lecture_at("11:32")
    (sue, ann, bob, cy) = (hall.sue, volunteer("ann"), volunteer("bob"), volunteer("cy"))
    expect offer(ann, chairs) == "ok" and offer(ann, mats) == "ok" and offer(bob, mats) == "ok"
    expect cover(sue, chairs) == "[] 0" and cover(sue, mats) == "[] 0"

    hall.change_lecture("11:32", `{"chairs":61}`)
    for _ in 0..2 {
      expect find_job(sue, chairs).json("claimed_by") == `["ann"]`
      expect find_job(sue, mats).json("claimed_by") == `["ann","bob"]`
      expect cover(sue, chairs) == `["ann"] 1` and cover(sue, mats) == `["ann"] 1`
      expect mats_lack_people(sue)
      kill()
      start([])
    }

    for move in [chairs, mats] {
      repeated = ann.put(claim_path(ann, move), "")
      expect repeated.status() == 200 and repeated.json_at("overbooked") == `["ann"]`
    }

    expect offer(cy, chairs) == "ok" and cover(sue, chairs) == `["ann"] 0`
    expect ann.delete(claim_path(ann, chairs)).status() == 204
    expect cover(sue, mats) == "[] 0"
  })
}

test "a person can break off one job for another, until a carrying time leaves no room" {
  with_server(() => {
    (sue, ann, piano) = (lecture_at("11:30").sue, volunteer("ann"), "piano.storage.annex")
    _ = book(sue, "annex", 1, "09:00", "11:05")
    _ = book(sue, "annex", 1, "11:25", "12:00", `{"piano":1}`)
    expect offer(ann, chairs) == "ok" and offer(ann, piano) == "ok"
    for (seconds, expected) in [(601, `["ann"]`), (600, "[]")] {
      set_carrying_time(sue, "piano", seconds)
      for move in [chairs, piano] { expect find_job(sue, move).json("overbooked") == expected }
    }
  })
}

test "time passing overbooks someone, until one of their jobs is missed" {
  with_server(() => {
    (sue, ann, piano) = (open_timed_hall(), volunteer("ann"), "piano.storage.annex")
    _ = book(sue, "annex", 0, "09:35", "12:00", `{"piano":1}`)
    _ = book(sue, "main", 0, "09:40", "12:00", `{"chairs":45}`)
    expect offer(ann, chairs) == "ok" and offer(ann, piano) == "ok"

    move_clock(20m)
    expect cover(sue, chairs) == `["ann"] 1` and cover(sue, piano) == `["ann"] 2`
    expect sue.get("/jobs").json_at("jobs.0.overbooked") == `["ann"]`

    move_clock(15m)
    expect find_job(sue, chairs).json("overbooked") == "[]"
  })
}

test "a job that the board doesn't show still takes its claimant's time" {
  with_server(() => {
    (sue, ann) = (open_timed_hall(), volunteer("ann"))
    _ = book(sue, "main", 2, "19:00", "21:00", `{"chairs":50}`)
    _ = book(sue, "annex", 1, "09:30", "10:00")
    _ = book(sue, "annex", 1, "19:00", "21:00", `{"mats":12}`)
    expect offer(ann, chairs) == "ok" and offer(ann, "mats.storage.annex") == "ok"

    // The chairs now take 50 of the 58 hours at most that she has, and the mats take 9.
    set_carrying_time(sue, "mats", 2_700)
    set_carrying_time(sue, "chairs", 3_600)
    board = sue.get("/board?days=1")
    expect lines(board, "for_later_events") == ["50 chairs storage>main"]
    expect board.json_at("for_later_events.0.overbooked") == `["ann"]`
    expect sue.get("/jobs").json_at("jobs.0.overbooked") == `["ann"]`
  })
}

test "when one person claims two jobs at once, and has time for either, they get one" {
  with_server(() => {
    (_, ann) = (lecture_at("11:31"), volunteer("ann"))
    paths = [claim_path(ann, chairs), claim_path(ann, mats)]
    outcomes = simulate(only: [], () => tasks.map_index(2, i => outcome_of(ann.put(paths[i], ""))))
    expect outcomes.sorted() == ["ok", "too_busy"]
  })
}

test "when two people offer at once to stand in for one who's overbooked, one does" {
  with_server(() => {
    hall = lecture_at("11:32")
    (ann, others) = (volunteer("ann"), [hall.sue, volunteer("bob")])
    expect offer(ann, chairs) == "ok" and offer(ann, mats) == "ok"
    hall.change_lecture("11:32", `{"chairs":61}`)
    path = claim_path(ann, chairs)
    outcomes =
      simulate(only: [], () => tasks.map_index(2, i => outcome_of(others[i].put(path, ""))))
    expect outcomes.sorted() == ["ok", "taken"]
  })
}
