import server/scenarios { anonymous, move_clock, stored_rows }
import ./scenes {
  book, join, open_hall, report, secretary, set_carrying_time, volunteer, with_server,
}

with scenarios

test "the secretary adds a room, and nobody else can" {
  with_server(() => {
    sue = secretary()
    expect anonymous().put("/rooms/main", "").status() == 401
    expect join("ann").put("/rooms/main", "").status() == 403
    for _ in 0..2 { expect sue.put("/rooms/main", "").status() == 204 }
    for name in ["storage", "Main", "a.b"] { expect sue.put("/rooms/{name}", "").status() == 400 }
    expect stored_rows("rooms").size == 1
  })
}

test "a hall has at most 20 rooms" {
  with_server(() => {
    sue = secretary()
    for number in 0..20 { expect sue.put("/rooms/r{number}", "").status() == 204 }
    expect sue.put("/rooms/extra", "").status() == 409
  })
}

test "new furniture starts in storage, where a volunteer sees it" {
  with_server(() => {
    (sue, ann) = (secretary(), volunteer("ann"))
    expect sue.put("/furniture/chairs", `{"total":80,"heavy":false}`).status() == 204
    expect ann.get("/hall").json_at("furniture")
      == `[{"kind":"chairs","heavy":false,"total":80,"in_storage":80,"seconds_each":0}]`

    for body in [`{"total":-1,"heavy":false}`, `{"total":10001,"heavy":false}`, `{"total":1}`] {
      expect sue.put("/furniture/chairs", body).status() == 400
    }
  })
}

test "a carrying time is a whole number of seconds up to an hour, and stays if it's left out" {
  with_server(() => {
    sue = open_hall()
    for seconds in [3_600, 0, 20] {
      set_carrying_time(sue, "chairs", seconds)
      expect sue.get("/hall").int_at("furniture.0.seconds_each") == seconds
    }

    for seconds in ["-1", "3601", "1.5", "null"] {
      body = "\{\"total\":80,\"heavy\":false,\"seconds_each\":{seconds}\}"
      expect sue.put("/furniture/chairs", body).status() == 400
    }

    expect sue.put("/furniture/chairs", `{"total":90,"heavy":false}`).status() == 204
    report(sue, `{"main":{"chairs":1}}`)
    expect sue.get("/hall").json_at("furniture.0")
      == `{"kind":"chairs","heavy":false,"total":90,"in_storage":89,"seconds_each":20}`
  })
}

test "a hall has at most 50 kinds of furniture" {
  with_server(() => {
    (sue, body) = (secretary(), `{"total":1,"heavy":false}`)
    for number in 0..50 { expect sue.put("/furniture/k{number}", body).status() == 204 }
    expect sue.put("/furniture/extra", body).status() == 409
  })
}

test "a room or a kind of furniture can be removed once nothing uses it" {
  with_server(() => {
    (sue, path) = (open_hall(), each("/rooms/main", "/furniture/chairs"))
    _ = book(sue, "main", 0, "10:00", "11:00", may_stay: `["chairs"]`)
    expect sue.delete(path).status() == 409

    move_clock(2h)
    report(sue, `{"main":{"chairs":1}}`)
    expect sue.delete(path).status() == 409

    report(sue, `{"main":{"chairs":0}}`)
    expect sue.delete(path).status() == 204
    expect sue.delete(path).status() == 404
    expect sue.get("/board").int_at("events.size") == 0
  })
}
