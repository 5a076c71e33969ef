// Scenes in which furniture takes time to carry. Their times are on the scene's second day.
import server/scenarios { Reply, TestClient }
import ./scenes { event_json, lines, report, secretary, set_carrying_time, volunteer, with_server }

with scenarios

// A job's id begins with one of these.
const mats = "mats.main.storage"
const chairs = "chairs.storage.main"

// Returns the secretary.
fn open_hall() -> TestClient {
  sue = secretary()
  for room in ["main", "annex"] { expect sue.put("/rooms/{room}", "").status() == 204 }
  for (kind, body) in [
    ("chairs", `{"total":80,"heavy":false,"seconds_each":20}`),
    ("mats", `{"total":12,"heavy":true,"seconds_each":60}`),
    ("piano", `{"total":1,"heavy":true,"seconds_each":600}`),
  ] {
    expect sue.put("/furniture/{kind}", body).status() == 204
  }

  sue
}

fn tomorrow(room: Str, starts: Str, ends: Str, layout: Str) -> Text {
  event_json(room, starts, ends, layout).replace("2027-03-01", "2027-03-02")
}

// Returns the event's path.
fn book(sue: TestClient, event: Str) -> Text {
  reply = sue.post("/events", event)
  expect reply.status() == 201
  "/events/{reply.text_at("id")}"
}

// A hall whose main room has the gym until 11:00, and then a lecture, whose path is `lecture`.
data Changeover { sue: TestClient, lecture: Text }

fn lecture_at(starts: Str) -> Changeover {
  sue = open_hall()
  _ = book(sue, tomorrow("main", "10:00", "11:00", `{"mats":12}`))
  Changeover { sue, lecture: book(sue, tomorrow("main", starts, "21:00", `{"chairs":60}`)) }
}

fn Changeover.change_lecture(self, starts: Str, layout: Str) {
  expect @sue.put(@lecture, tomorrow("main", starts, "21:00", layout)).status() == 200
}

fn Changeover.status(self) -> Text { @sue.get("/board").text_at("events.1.status") }

// The board, and the path in it of the first job that makes this move.
fn find_job(client: TestClient, move: Str) -> (Reply, Text) {
  board = client.get("/board")
  lists = List.filled_by(board.int_at("events.size"), number => "events.{number}.jobs")
  for list in lists + ["putting_away", "for_later_events"] {
    for number in 0..board.int_at("{list}.size") {
      path = "{list}.{number}"
      if board.text_at("{path}.id").starts_with(move) { return (board, path) }
    }
  }

  panic("no such job")
}

fn field_of(client: TestClient, move: Str, name: Str) -> Text {
  (board, path) = find_job(client, move)
  board.json_at("{path}.{name}")
}

// As in "2 for 600 s", or "6 for 200 s, too long".
fn needs(client: TestClient, move: Str) -> Text {
  (people, seconds) = (field_of(client, move, "people_needed"), field_of(client, move, "seconds"))
  verdict = if field_of(client, move, "fits") == "true" { "" } else { ", too long" }
  "{people} for {seconds} s{verdict}"
}

fn claim_path(client: TestClient, move: Str) -> Text {
  (board, path) = find_job(client, move)
  "/jobs/{board.text_at("{path}.id")}/claim"
}

// "ok", or the code of a 409.
fn outcome_of(reply: Reply) -> Text {
  if reply.status() == 200 { return "ok" }
  expect reply.status() == 409
  reply.text_at("error")
}

fn offer(client: TestClient, move: Str) -> Text {
  outcome_of(client.put(claim_path(client, move), ""))
}

fn mats_lack_people(client: TestClient) -> Bool {
  lines(client.get("/board"), "lacking_a_second_person").has("12 mats main>storage")
}

test "with all day for it, each job takes one team" {
  with_server(() => {
    (sue, ann, bob) = (lecture_at("19:00").sue, volunteer("ann"), volunteer("bob"))
    expect needs(sue, mats) == "2 for 720 s" and needs(sue, chairs) == "1 for 1200 s"
    expect offer(ann, chairs) == "ok" and offer(ann, mats) == "ok"
    expect offer(bob, chairs) == "taken"
  })
}

test "a ten-minute changeover takes more teams" {
  with_server(() => {
    hall = lecture_at("11:10")
    sue = hall.sue
    expect needs(sue, chairs) == "2 for 600 s" and needs(sue, mats) == "4 for 360 s"
    for name in ["ann", "bob"] { expect offer(volunteer(name), mats) == "ok" }
    expect field_of(sue, mats, "people_missing") == "2" and mats_lack_people(sue)

    for name in ["cy", "di"] { expect offer(volunteer(name), mats) == "ok" }
    expect not mats_lack_people(sue)
    expect offer(sue, mats) == "taken"

    hall.change_lecture("11:10", `{"chairs":61}`)
    expect needs(sue, chairs) == "3 for 420 s"
  })
}

test "an event is at risk while one of its jobs doesn't fit" {
  with_server(() => {
    hall = lecture_at("11:03")
    (sue, ann) = (hall.sue, volunteer("ann"))
    expect needs(sue, chairs) == "6 for 200 s, too long"
    expect needs(sue, mats) == "6 for 240 s, too long"
    expect hall.status() == "at_risk" and sue.get("/board").json_at("events.1.problems") == "[]"
    expect offer(ann, chairs) == "ok"

    hall.change_lecture("11:04", `{"chairs":60}`)
    expect needs(sue, chairs) == "5 for 240 s" and needs(sue, mats) == "6 for 240 s"
    expect hall.status() == "jobs_remain"

    hall.change_lecture("11:04", `{"chairs":60,"piano":1}`)
    expect needs(sue, "piano.storage.main") == "2 for 600 s, too long"
    expect hall.status() == "at_risk"
  })
}

test "an open job's time runs from now, and it keeps its claims when it needs fewer people" {
  with_server(() => {
    (sue, ann, bob) = (open_hall(), volunteer("ann"), volunteer("bob"))
    lecture = event_json("main", "19:00", "21:00", `{"chairs":60}`)
    _ = book(sue, lecture.replace("2027-03-01T19:00:00Z", "{Clock.now() + 12m}"))
    expect needs(sue, chairs) == "2 for 600 s"
    expect offer(ann, chairs) == "ok" and offer(bob, chairs) == "ok"

    report(ann, `{"main":{"chairs":40}}`)
    expect field_of(sue, chairs, "count") == "20" and needs(sue, chairs) == "1 for 400 s"
    expect field_of(sue, chairs, "claimed_by") == `["ann","bob"]`
    expect field_of(sue, chairs, "people_missing") == "0"
  })
}

test "with no carrying times, one team is enough for the shortest changeover" {
  with_server(() => {
    hall = lecture_at("11:03")
    (sue, ann) = (hall.sue, volunteer("ann"))
    for kind in ["chairs", "mats", "piano"] { set_carrying_time(sue, kind, 0) }
    expect hall.status() == "jobs_remain"
    expect needs(sue, chairs) == "1 for 0 s" and needs(sue, mats) == "2 for 0 s"
    expect offer(ann, chairs) == "ok" and offer(ann, mats) == "ok"
  })
}
