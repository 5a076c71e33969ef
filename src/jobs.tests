import server/scenarios { TestClient, anonymous, move_clock }
import ./scenes { book, event_json, join, lines, open_hall, report, volunteer, with_server }

with scenarios

fn offered(client: TestClient) -> List<Text> { lines(client.get("/jobs"), "jobs") }

test "between the gym and the lecture, the mats go away and sixty chairs come out" {
  with_server(() => {
    (sue, ann) = (open_hall(), volunteer("ann"))
    _ = book(sue, "main", 0, "10:00", "11:00", `{"mats":12}`)
    _ = book(sue, "main", 0, "19:00", "21:00", `{"chairs":60}`)
    expect offered(ann) == ["12 mats storage>main"]
    report(ann, `{"main":{"mats":12}}`)
    expect offered(ann) == []

    move_clock(1h)
    expect offered(ann) == []

    move_clock(1h)
    expect offered(ann) == ["12 mats main>storage", "60 chairs storage>main"]
    expect ann.get("/jobs").text_at("jobs.1.opens") == "2027-03-01T11:00:00.000Z"
    expect ann.get("/jobs").text_at("jobs.1.due") == "2027-03-01T19:00:00.000Z"

    // She didn't keep to the plan.
    report(ann, `{"main":{"mats":0,"chairs":45,"tables":1},"annex":{"mats":12}}`)
    expect offered(ann)
      == ["1 tables main>storage", "15 chairs storage>main", "12 mats annex>storage"]

    // What's left undone isn't offered during the lecture.
    move_clock(8h)
    expect offered(ann) == ["12 mats annex>storage"]
  })
}

test "my jobs are those that I've claimed, however far off, until they're missed" {
  with_server(() => {
    (sue, ann) = (open_hall(), volunteer("ann"))
    far_off = event_json("annex", 0, "10:00", "11:00", `{"chairs":60}`).replace("2027", "2527")
    expect sue.post("/events", far_off).status() == 201
    _ = book(sue, "main", 0, "10:00", "11:00", `{"tables":2,"mats":12}`)
    open = ann.get("/jobs")
    for number in reverse 0..3 {
      expect ann.put("/jobs/{open.text_at("jobs.{number}.id")}/claim", "").status() == 200
    }

    expect ann.get("/my-jobs").body == ann.get("/jobs").body
    expect ann.put("/jobs/mats.main.storage.last/claim", "").status() == 200
    expect lines(ann.get("/my-jobs"), "jobs") == offered(ann) + ["12 mats main>storage"]
    expect lines(sue.get("/my-jobs"), "jobs") == []

    // The mats never came out, so there are none to put away either.
    move_clock(1h)
    expect lines(ann.get("/my-jobs"), "jobs") == ["60 chairs storage>annex"]
  })
}

test "only someone who's been admitted has jobs" {
  with_server(() => {
    expect anonymous().get("/my-jobs").status() == 401
    expect join("ann").get("/my-jobs").status() == 403
  })
}
