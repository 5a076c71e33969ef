import tasks
import server/scenarios { TestClient, power_loss, start }
import ./scenes { open_hall, report, volunteer, with_server }

with scenarios

// The chairs in the annex, the main room and storage.
fn chairs(client: TestClient) -> (Text, Text, Int) {
  hall = client.get("/hall")
  expect hall.text_at("rooms.0.name") == "annex" and hall.text_at("furniture.0.kind") == "chairs"
  (
    hall.json_at("rooms.0.furniture"),
    hall.json_at("rooms.1.furniture"),
    hall.int_at("furniture.0.in_storage"),
  )
}

test "a report moves the difference to or from storage, and survives a power cut" {
  with_server(() => {
    _ = open_hall()
    ann = volunteer("ann")
    report(ann, `{"main":{"chairs":58,"mats":3}}`)
    report(ann, `{"main":{"chairs":50}}`)
    power_loss()
    start([])
    expect chairs(ann) == (`{}`, `{"chairs":50,"mats":3}`, 30)
    expect ann.get("/hall").text_at("rooms.1.last_report.by") == "ann"
  })
}

test "chairs that came from another room need both rooms in the report" {
  with_server(() => {
    sue = open_hall()
    report(sue, `{"main":{"chairs":80}}`)
    refusal = sue.post("/reports", `{"rooms":{"annex":{"mats":1,"chairs":30}}}`)
    expect refusal.status() == 409 and refusal.text_at("field") == "chairs"
    expect chairs(sue) == (`{}`, `{"chairs":80}`, 0)

    report(sue, `{"annex":{"chairs":30},"main":{"chairs":50}}`)
    expect chairs(sue) == (`{"chairs":30}`, `{"chairs":50}`, 0)
    expect sue.put("/furniture/chairs", `{"total":79,"heavy":false}`).status() == 409
  })
}

test "a report that makes no sense is refused" {
  with_server(() => {
    sue = open_hall()
    for rooms in [
      `{}`,
      `{"main":{}}`,
      `{"attic":{"chairs":1}}`,
      `{"storage":{"chairs":1}}`,
      `{"main":{"chairs":1,"sofas":1}}`,
      `{"main":{"chairs":-1}}`,
    ] {
      expect sue.post("/reports", "\{\"rooms\":{rooms}\}").status() == 400
    }

    expect chairs(sue) == (`{}`, `{}`, 80)
  })
}

test "two people can't both report the same chairs" {
  with_server(() => {
    _ = open_hall()
    (ann, bo) = (volunteer("ann"), volunteer("bo"))
    statuses = simulate(
      only: [],
      () => tasks.all(
        () => ann.post("/reports", `{"rooms":{"main":{"chairs":60}}}`).status(),
        () => bo.post("/reports", `{"rooms":{"annex":{"chairs":30}}}`).status(),
      ),
    )

    expect (statuses, chairs(ann)) == ((204, 409), (`{}`, `{"chairs":60}`, 20))
      or (statuses, chairs(ann)) == ((409, 204), (`{"chairs":30}`, `{}`, 50))
  })
}

test "whatever fails, a report is saved whole or not at all, and is kept once it's acknowledged" {
  with_server(() => {
    sue = open_hall()
    report(sue, `{"main":{"chairs":60}}`)
    body = `{"rooms":{"main":{"chairs":0,"mats":4},"annex":{"chairs":70}}}`
    reply = simulate(() => sue.post("/reports", body))
    is_saved = chairs(sue) == (`{"chairs":70}`, `{"mats":4}`, 10)
    expect is_saved
      or (reply.end is not :status(204) and chairs(sue) == (`{}`, `{"chairs":60}`, 20))
  })
}
