import tasks
import server/scenarios { TestClient, kill, move_clock, start }
import ./scenes {
  book, event_json, furnish, id_of, lines, report, secretary, volunteer, with_server,
}

with scenarios

// Books a supper that needs 4 heavy tables and 20 chairs, and returns its id.
fn book_supper(sue: TestClient) -> Text {
  furnish(sue)
  book(sue, "main", "19:00", "21:00", `{"chairs":20,"tables":4}`)
}

// The path by which to claim one of the first event's jobs.
fn claim_path(client: TestClient, line: Str) -> Text {
  board = client.get("/board")
  number =
    lines(board, "events.0.jobs").find_where(shown => shown == line) else panic("no such job")
  "/jobs/{board.text_at("events.0.jobs.{number}.id")}/claim"
}

fn lacks_second(client: TestClient, line: Str) -> Bool {
  lines(client.get("/board"), "lacking_a_second_person").has(line)
}

const tables = "4 tables storage>main"

test "a heavy job lacks a second person until two different people have claimed it" {
  with_server(() => {
    (sue, ann, bo) = (secretary(), volunteer("ann"), volunteer("bo"))
    _ = book_supper(sue)
    path = claim_path(ann, tables)
    expect lines(ann.get("/board"), "lacking_a_second_person") == [tables, "4 tables main>storage"]
    for _ in 0..2 {
      claimed = ann.put(path, "")
      expect claimed.json_at("claimed_by") == `["ann"]` and claimed.int_at("people_missing") == 1
      expect lacks_second(ann, tables)
    }

    expect bo.put(path, "").int_at("people_missing") == 0
    kill()
    start([])
    expect not lacks_second(ann, tables)
    expect sue.put(path, "").status() == 409
    expect sue.delete(path).status() == 404

    expect ann.delete(path).status() == 204
    expect lacks_second(ann, tables)
    expect ann.get("/jobs").json_at("jobs.1.claimed_by") == `["bo"]`
  })
}

test "a light job takes one person, and a second if its kind turns out to be heavy" {
  with_server(() => {
    (sue, ann) = (secretary(), volunteer("ann"))
    _ = book_supper(sue)
    path = claim_path(ann, "20 chairs storage>main")
    expect ann.put(path, "").int_at("people_missing") == 0
    expect sue.put(path, "").status() == 409

    expect sue.put("/furniture/chairs", `{"total":80,"heavy":true}`).status() == 204
    expect lacks_second(ann, "20 chairs storage>main")
    expect sue.put(path, "").status() == 200

    expect sue.put("/furniture/chairs", `{"total":80,"heavy":false}`).status() == 204
    expect ann.put(path, "").int_at("people_missing") == 0
  })
}

test "only a job that's on the board can be claimed" {
  with_server(() => {
    sue = secretary()
    _ = book_supper(sue)
    for id in ["tables", "sofas.storage.main.by1", "tables.storage.main.by1"] {
      expect sue.put("/jobs/{id}/claim", "").status() == 404
    }
  })
}

test "a volunteer who is removed no longer counts as the second person" {
  with_server(() => {
    (sue, ann) = (secretary(), volunteer("ann"))
    _ = book_supper(sue)
    for client in [sue, ann] {
      expect client.put(claim_path(sue, tables), "").status() == 200
    }

    expect sue.delete("/people/{id_of("ann")}").status() == 204
    expect lacks_second(sue, tables)
    expect sue.get("/jobs").json_at("jobs.1.claimed_by") == `["sue"]`
  })
}

test "when three people claim a heavy job at once, two get it" {
  with_server(() => {
    people = [secretary(), volunteer("ann"), volunteer("bo")]
    _ = book_supper(people[0])
    path = claim_path(people[0], tables)
    statuses = simulate(only: [], () => tasks.map_index(3, i => people[i].put(path, "").status()))
    expect statuses.sorted() == [200, 200, 409]
  })
}

test "a claim outlasts a part of its job being done, but not the whole" {
  with_server(() => {
    (sue, ann) = (secretary(), volunteer("ann"))
    _ = book_supper(sue)
    for client in [sue, ann] {
      expect client.put(claim_path(sue, tables), "").status() == 200
    }

    report(ann, `{"main":{"tables":3,"chairs":20}}`)
    expect lines(ann.get("/jobs"), "jobs") == ["1 tables storage>main"]
    expect ann.get("/jobs").json_at("jobs.0.claimed_by") == `["ann","sue"]`

    // The job is finished, and later somebody puts the tables back.
    report(ann, `{"main":{"tables":4}}`)
    report(ann, `{"main":{"tables":0}}`)
    expect lacks_second(ann, tables)
    expect ann.get("/jobs").json_at("jobs.0.claimed_by") == `[]`
  })
}

test "a claim ends when its job is done, even if replanning brings another just like it" {
  with_server(() => {
    (sue, ann) = (secretary(), volunteer("ann"))
    furnish(sue)
    report(ann, `{"main":{"tables":6}}`)
    _ = book(sue, "annex", "10:00", "11:00", `{"tables":2}`)
    _ = book(sue, "main", "11:00", "18:00", `{}`, may_stay: `["tables"]`)
    _ = book(sue, "annex", "12:00", "13:00", `{"tables":4}`)
    _ = book(sue, "main", "20:00", "21:00", `{"tables":6}`)
    offered = ann.get("/jobs")
    expect lines(offered, "jobs") == ["2 tables main>annex", "2 tables main>storage"]
    for client in [sue, ann] {
      expect client.put("/jobs/{offered.text_at("jobs.1.id")}/claim", "").status() == 200
    }

    // The two that are now in storage will go to the annex's first event, so its second needs two
    // more to be put away.
    report(ann, `{"main":{"tables":4}}`)
    expect lacks_second(ann, "2 tables main>storage")
  })
}

test "a claim outlasts a late report, unless another change came first" {
  with_server(() => {
    (sue, is_next) = (secretary(), each(true, false))
    _ = book_supper(sue)
    board = sue.get("/board")
    expect lines(board, "putting_away")[1] == "4 tables main>storage"
    expect sue.put("/jobs/{board.text_at("putting_away.1.id")}/claim", "").status() == 200

    // As far as anyone has said, the supper has begun without its tables.
    move_clock(10h)
    expect lines(sue.get("/board"), "putting_away") == []
    if not is_next { report(sue, `{"annex":{"mats":1}}`) }
    report(sue, `{"main":{"tables":4}}`)
    claimed_by = sue.get("/board").json_at("lacking_a_second_person.0.claimed_by")
    expect claimed_by == if is_next { `["sue"]` } else { `[]` }
  })
}

test "a claim outlasts a new layout, but not a new time" {
  with_server(() => {
    sue = secretary()
    path = "/events/{book_supper(sue)}"
    expect sue.put(claim_path(sue, tables), "").status() == 200
    for (starts, claimed_by) in [("19:00", `["sue"]`), ("12:00", `[]`), ("19:00", `[]`)] {
      expect sue.put(path, event_json("main", starts, "22:00", `{"tables":6}`)).status() == 200
      expect sue.get("/jobs").json_at("jobs.0.claimed_by") == claimed_by
    }
  })
}

test "a claim to put things away outlasts its event ending early or late, but not being put off" {
  with_server(() => {
    sue = secretary()
    path = "/events/{book_supper(sue)}"
    report(sue, `{"main":{"tables":4}}`)
    first = sue.get("/board")
    expect lines(first, "putting_away")[1] == "4 tables main>storage"
    expect sue.put("/jobs/{first.text_at("putting_away.1.id")}/claim", "").status() == 200
    move_clock(11h)
    for (starts, ends, claimed_by) in [
      ("19:00", "21:15", `["sue"]`),
      ("19:00", "20:00", `["sue"]`),
      ("22:00", "23:00", `[]`),
    ] {
      expect sue.put(path, event_json("main", starts, ends, `{"tables":4}`)).status() == 200
      board = sue.get("/board")
      expect lines(board, "putting_away") == ["4 tables main>storage"]
      expect board.json_at("putting_away.0.claimed_by") == claimed_by
    }
  })
}
