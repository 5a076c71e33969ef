import server/scenarios { Reply, move_clock }
import ./scenes { book, event_json, furnish, lines, report, secretary, with_server }

with scenarios

fn statuses(reply: Reply) -> List<Text> {
  List.filled_by(reply.int_at("events.size"), number => reply.text_at("events.{number}.status"))
}

test "the board shows what remains before each event" {
  with_server(() => {
    sue = secretary()
    furnish(sue)
    _ = book(sue, "main", "10:00", "11:00", `{"chairs":60}`)
    _ = book(sue, "main", "12:00", "13:00", `{"mats":12}`, may_stay: `["chairs"]`)
    _ = book(sue, "main", "19:00", "21:00", `{"chairs":40}`, may_stay: `["mats","chairs"]`)
    first = sue.get("/board")
    expect statuses(first) == ["jobs_remain", "jobs_remain", "waiting"]
    expect lines(first, "events.0.jobs") == ["60 chairs storage>main"]
    expect lines(first, "events.1.jobs") == ["12 mats storage>main"]
    expect first.json_at("events.1.jobs.0.open_now") == "false"
    expect lines(first, "putting_away")
      == ["20 chairs main>storage", "12 mats main>storage", "40 chairs main>storage"]

    report(sue, `{"main":{"chairs":60}}`)
    expect statuses(sue.get("/board")) == ["ready", "jobs_remain", "ready"]
    move_clock(1h)
    expect statuses(sue.get("/board")) == ["under_way", "jobs_remain", "ready"]
  })
}

test "a job that clears one room and fills another is shown before both events" {
  with_server(() => {
    sue = secretary()
    furnish(sue)
    report(sue, `{"main":{"tables":4}}`)
    _ = book(sue, "main", "12:00", "13:00", `{}`)
    _ = book(sue, "annex", "14:00", "15:00", `{"tables":4}`)
    shown = sue.get("/board")
    expect lines(shown, "events.0.jobs") == ["4 tables main>annex"]
    expect shown.json_at("events.1.jobs") == shown.json_at("events.0.jobs")
  })
}

test "the board says why an event won't get its layout" {
  with_server(() => {
    sue = secretary()
    furnish(sue)
    _ = book(sue, "main", "10:00", "12:00", `{"chairs":60}`)
    _ = book(sue, "annex", "11:00", "13:00", `{"chairs":30}`)
    _ = book(sue, "main", "12:00", "13:00", `{"mats":2}`)
    shown = sue.get("/board")
    expect statuses(shown) == ["jobs_remain", "at_risk", "at_risk"]
    expect shown.json_at("events.1.problems")
      == `[{"kind":"chairs","needed":30,"expected":20,"reason":"not_enough"}]`
    expect shown.json_at("events.2.problems.0")
      == `{"kind":"chairs","needed":0,"expected":60,"reason":"no_time"}`
    expect shown.json_at("events.2.problems.1")
      == `{"kind":"mats","needed":2,"expected":0,"reason":"no_time"}`

    // Nobody set the chairs out in time.
    move_clock(1h)
    expect sue.get("/board").json_at("events.0.problems")
      == `[{"kind":"chairs","needed":60,"expected":0,"reason":"no_time"}]`
  })
}

test "furniture stays out for an event that's too far off to be shown" {
  with_server(() => {
    sue = secretary()
    furnish(sue)
    report(sue, `{"main":{"chairs":60}}`)
    lecture = event_json("main", "10:00", "11:00", `{"chairs":60}`).replace("2027", "2028")
    expect sue.post("/events", lecture).status() == 201
    expect statuses(sue.get("/board")) == [] and lines(sue.get("/board"), "putting_away") == []
    expect statuses(sue.get("/board?days=400")) == ["ready"]
    expect sue.get("/board?days=0").status() == 400
  })
}
