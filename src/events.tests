import tasks
import server/scenarios { move_clock }
import ./scenes { book, event_json, open_hall, with_server }

with scenarios

test "the diary lists unfinished events in order, and they can be changed or canceled" {
  with_server(() => {
    sue = open_hall()
    lecture = book(sue, "main", 0, "19:00", "21:00", `{"chairs":60}`)
    gym = book(sue, "main", 0, "10:00", "11:00", `{"mats":12}`)
    expect sue.get("/events").text_at("events.0.id") == gym
    expect sue.get("/events").int_at("events.1.layout.chairs") == 60

    longer = event_json("main", 0, "18:00", "21:00", `{"chairs":50}`)
    expect sue.put("/events/{lecture}", longer).status() == 200
    move_clock(2h)
    expect sue.get("/events").int_at("events.size") == 1
    expect sue.get("/events").int_at("events.0.layout.chairs") == 50

    expect sue.delete("/events/{lecture}").status() == 204
    expect sue.delete("/events/{lecture}").status() == 404
    expect sue.put("/events/{lecture}", longer).status() == 404
  })
}

test "events in one room may touch, but not overlap" {
  with_server(() => {
    sue = open_hall()
    _ = book(sue, "main", 0, "12:00", "14:00")
    for (starts, ends) in [
      ("11:00", "12:01"),
      ("13:59", "15:00"),
      ("12:30", "13:00"),
      ("10:00", "16:00"),
    ] {
      expect sue.post("/events", event_json("main", 0, starts, ends)).status() == 409
    }

    earlier = book(sue, "main", 0, "11:00", "12:00")
    _ = book(sue, "main", 0, "14:00", "15:00")
    _ = book(sue, "annex", 0, "12:00", "14:00")
    expect sue.put("/events/{earlier}", event_json("main", 0, "11:00", "12:30")).status() == 409
  })
}

test "an event that makes no sense is refused" {
  with_server(() => {
    sue = open_hall()
    for body in [
      event_json("main", 0, "12:00", "12:00"),
      event_json("main", 0, "07:00", "08:00"),
      event_json("main", 0, "12:00", "13:00").replace("2027", "+019000"),
      event_json("main", 0, "12:00", "13:00").replace(`starts":"2027`, `starts":"-015000`),
      event_json("storage", 0, "12:00", "13:00"),
      event_json("main", 0, "12:00", "13:00", `{"sofas":1}`),
      event_json("main", 0, "12:00", "13:00", `{"chairs":-1}`),
      event_json("main", 0, "12:00", "13:00", may_stay: `["sofas"]`),
      event_json("main", 0, "12:00", "13:00", may_stay: `["mats","mats"]`),
    ] {
      expect sue.post("/events", body).status() == 400
    }
  })
}

test "of two bookings for the same hour, only one succeeds" {
  with_server(() => {
    sue = open_hall()
    body = event_json("main", 0, "12:00", "13:00")
    statuses = simulate(only: [], () => tasks.map_index(2, _ => sue.post("/events", body).status()))
    expect statuses.has(201) and statuses.has(409)
  })
}

test "a title has up to 200 characters, however many bytes, and can't be blank" {
  with_server(() => {
    sue = open_hall()
    (event, longest) = (event_json("main", 0, "12:00", "13:00"), "é".repeat(200))
    for title in ["", "   ", "é".repeat(201)] {
      expect sue.post("/events", event.replace("main at 12:00", title)).status() == 400
    }

    expect sue.post("/events", event.replace("main at 12:00", longest)).status() == 201
    expect sue.get("/events").text_at("events.0.title") == longest
  })
}
