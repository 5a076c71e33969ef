// Helpers for the tests that run the real server on a simulated network, disk and clock.
import json
import time
import server/scenarios { Reply, TestClient, anonymous, as_user }
import ./main

// The server starts on 2027-03-01, just after 09:00 UTC.
pub fn with_server(scene: fn()) {
  settings = ["SECRETARY_NAME=sue", "SECRETARY_PASSWORD=sue password"]
  scenarios.run(main.main, settings: settings, scene)
}

pub fn join(name: Str) -> TestClient { enter("/join", name) }

pub fn log_in(name: Str) -> TestClient { enter("/login", name) }

pub fn secretary() -> TestClient { log_in("sue") }

fn enter(path: Str, name: Str) -> TestClient {
  as_user(name).with_login(anonymous().post(path, "name={name}&password={name}+password", :form))
}

pub fn id_of(name: Str) -> Text {
  anonymous().post("/login", "name={name}&password={name}+password", :form).text_at("id")
}

// Has someone join, and the secretary admit them.
pub fn volunteer(name: Str) -> TestClient {
  client = join(name)
  expect secretary().post("/people/{id_of(name)}/admit", "").status() == 204
  client
}

// Gives the hall the rooms main, annex and stage, and 80 chairs, some heavy mats and 6 heavy tables
// in storage. Only the chairs may take any time to carry. Returns the secretary.
pub fn open_hall(seconds_per_chair: Int = 0, mats: Int = 12) -> TestClient {
  sue = secretary()
  for room in ["main", "annex", "stage"] { expect sue.put("/rooms/{room}", "").status() == 204 }
  for (kind, body) in [
    ("chairs", "\{\"total\":80,\"heavy\":false,\"seconds_each\":{seconds_per_chair}\}"),
    ("mats", "\{\"total\":{mats},\"heavy\":true\}"),
    ("tables", `{"total":6,"heavy":true}`),
  ] {
    expect sue.put("/furniture/{kind}", body).status() == 204
  }

  sue
}

// Changes nothing else about the kind.
pub fn set_carrying_time(sue: TestClient, kind: Str, seconds: Int) {
  hall = json.parse(sue.get("/hall").body)
  for row in hall.at("furniture").items() {
    if row.at("kind").text() != kind { continue }
    body = json.object().put("total", row.at("total").int()).put("heavy", row.at("heavy").bool())
    expect sue.put("/furniture/{kind}", body.put("seconds_each", seconds).finish()).status() == 204
    return
  }

  panic("no such kind")
}

pub fn report(client: TestClient, rooms: Str) {
  expect client.post("/reports", "\{\"rooms\":{rooms}\}").status() == 204
}

pub fn tick(client: TestClient, id: Str, count: Int) -> Reply {
  client.post("/jobs/{id}/done", "\{\"count\":{count}\}")
}

// Day 0 is the scene's first, wherever the clock has got to. The times are like "19:00".
pub fn event_json(
  room: Str,
  day: Int,
  starts: Str,
  ends: Str,
  layout: Str = `{}`,
  may_stay: Str = "[]",
) -> Text {
  midnight = "{(time.parse("2027-03-01T00:00:00Z") else panic("it's a time")) + 24h * day}"
  date = midnight.cut('T').0
  """
    \{"title":"{room} at {starts}","room":"{room}","layout":{layout},"may_stay":{may_stay},
    "starts":"{date}T{starts}:00Z","ends":"{date}T{ends}:00Z"\}
    """
}

// Adds such an event, and returns its id.
pub fn book(
  sue: TestClient,
  room: Str,
  day: Int,
  starts: Str,
  ends: Str,
  layout: Str = `{}`,
  may_stay: Str = "[]",
) -> Text {
  reply = sue.post("/events", event_json(room, day, starts, ends, layout, may_stay))
  expect reply.status() == 201
  reply.text_at("id")
}

pub fn rebook(sue: TestClient, id: Str, event: Str) {
  expect sue.put("/events/{id}", event).status() == 200
}

pub fn cancel(sue: TestClient, id: Str) { expect sue.delete("/events/{id}").status() == 204 }

// A layout of one kind, for a count that varies.
pub fn layout_of(kind: Str, count: Int) -> Text { "\{\"{kind}\":{count}\}" }

// A board, and the path of one of its jobs.
pub data Listing { board: Reply, path: Text }

pub fn Listing.json(self, field: Str) -> Text { @board.json_at("{@path}.{field}") }

pub fn Listing.text(self, field: Str) -> Text { @board.text_at("{@path}.{field}") }

pub fn Listing.claim_path(self) -> Text { "/jobs/{@text("id")}/claim" }

// The jobs on the board for the next year, in its order. Two events may both list the same one.
pub fn listings(client: TestClient) -> List<Listing> {
  board = client.get("/board?days=365")
  lists = List.filled_by(board.int_at("events.size"), number => "events.{number}.jobs")
  (lists + ["putting_away", "for_later_events"]).flat_map(list => {
    List.filled_by(board.int_at("{list}.size"), at => Listing { board, path: "{list}.{at}" })
  })
}

// The first job that makes this move, which is the start of its id, as in "mats.main.storage".
pub fn find_job(client: TestClient, move: Str) -> Listing {
  listings(client).first_where(job => job.text("id").starts_with(move)) else panic("no such job")
}

pub fn claim_path(client: TestClient, move: Str) -> Text { find_job(client, move).claim_path() }

pub fn statuses(board: Reply) -> List<Text> {
  List.filled_by(board.int_at("events.size"), number => board.text_at("events.{number}.status"))
}

// Each job in a reply's list, as in "60 chairs storage>main".
pub fn lines(reply: Reply, path: Str) -> List<Text> {
  List.filled_by(reply.int_at("{path}.size"), number => {
    at = "{path}.{number}"
    (from, to) = (reply.text_at("{at}.from"), reply.text_at("{at}.to"))
    "{reply.int_at("{at}.count")} {reply.text_at("{at}.kind")} {from}>{to}"
  })
}

// The same with their times of day, as in "60 chairs storage>main 11:00..19:00".
pub fn timed_lines(reply: Reply, path: Str) -> List<Text> {
  var jobs = lines(reply, path)
  for number in 0..jobs.size {
    times = ["opens", "due"].map(name => {
      Text(reply.json_at("{path}.{number}.{name}").cut('T').1?.first_bytes(5) else "")
    })

    jobs[number].add(" {times.join("..")}")
  }

  jobs
}
