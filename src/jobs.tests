import server/scenarios { TestClient, move_clock }
import ./scenes { book, furnish, lines, report, secretary, volunteer, with_server }

with scenarios

fn offered(client: TestClient) -> List<Text> { lines(client.get("/jobs"), "jobs") }

test "between the gym and the lecture, the mats go away and sixty chairs come out" {
  with_server(() => {
    (sue, ann) = (secretary(), volunteer("ann"))
    furnish(sue)
    _ = book(sue, "main", "10:00", "11:00", `{"mats":12}`)
    _ = book(sue, "main", "19:00", "21:00", `{"chairs":60}`)
    expect offered(ann) == ["12 mats storage>main"]
    report(ann, `{"main":{"mats":12}}`)
    expect offered(ann) == []

    move_clock(1h)
    expect offered(ann) == []

    move_clock(1h)
    expect offered(ann) == ["12 mats main>storage", "60 chairs storage>main"]
    expect ann.get("/jobs").text_at("jobs.1.opens") == "2027-03-01T11:00:00.000Z"
    expect ann.get("/jobs").text_at("jobs.1.due") == "2027-03-01T19:00:00.000Z"

    // She didn't keep to the plan.
    report(ann, `{"main":{"mats":0,"chairs":45,"tables":1},"annex":{"mats":12}}`)
    expect offered(ann)
      == ["1 tables main>storage", "15 chairs storage>main", "12 mats annex>storage"]

    // What's left undone isn't offered during the lecture.
    move_clock(8h)
    expect offered(ann) == ["12 mats annex>storage"]
  })
}
