import tasks
import server/scenarios { TestClient, kill, move_clock, start }
import ./scenes {
  Listing, book, cancel, claim_path, event_json, id_of, lines, listings, open_hall, rebook, report,
  set_carrying_time, volunteer, with_server,
}

with scenarios

const tables = "4 tables storage>main"

// Books a supper that needs 4 heavy tables and 20 chairs, and returns its id.
fn book_supper(sue: TestClient) -> Text {
  id = book(sue, "main", 0, "19:00", "21:00", `{"chairs":20,"tables":4}`)
  expect lines(sue.get("/board"), "events.0.jobs") == ["20 chairs storage>main", tables]
  id
}

fn lacks_second(client: TestClient, line: Str) -> Bool {
  lines(client.get("/board"), "lacking_a_second_person").has(line)
}

test "a heavy job lacks a second person until two different people have claimed it" {
  with_server(() => {
    (sue, ann, bo) = (open_hall(), volunteer("ann"), volunteer("bo"))
    _ = book_supper(sue)
    path = claim_path(ann, "tables.storage.main")
    expect lines(ann.get("/board"), "lacking_a_second_person") == [tables, "4 tables main>storage"]
    for _ in 0..2 {
      claimed = ann.put(path, "")
      expect claimed.json_at("claimed_by") == `["ann"]` and claimed.int_at("people_missing") == 1
      expect lacks_second(ann, tables)
    }

    expect bo.put(path, "").int_at("people_missing") == 0
    kill()
    start([])
    expect not lacks_second(ann, tables)
    expect sue.put(path, "").status() == 409
    expect sue.delete(path).status() == 404

    expect ann.delete(path).status() == 204
    expect lacks_second(ann, tables)
    expect ann.get("/jobs").json_at("jobs.1.claimed_by") == `["bo"]`
  })
}

test "a light job takes one person, and a second if its kind turns out to be heavy" {
  with_server(() => {
    (sue, ann) = (open_hall(), volunteer("ann"))
    _ = book_supper(sue)
    path = claim_path(ann, "chairs.storage.main")
    expect ann.put(path, "").int_at("people_missing") == 0
    expect sue.put(path, "").status() == 409

    expect sue.put("/furniture/chairs", `{"total":80,"heavy":true}`).status() == 204
    expect lacks_second(ann, "20 chairs storage>main")
    expect sue.put(path, "").status() == 200

    expect sue.put("/furniture/chairs", `{"total":80,"heavy":false}`).status() == 204
    expect ann.put(path, "").int_at("people_missing") == 0
  })
}

test "only a job that's on the board can be claimed" {
  with_server(() => {
    sue = open_hall()
    _ = book_supper(sue)
    for id in ["tables", "sofas.storage.main.by1", "tables.storage.main.by1"] {
      expect sue.put("/jobs/{id}/claim", "").status() == 404
    }
  })
}

test "a volunteer who is removed no longer counts as the second person" {
  with_server(() => {
    (sue, ann) = (open_hall(), volunteer("ann"))
    _ = book_supper(sue)
    for client in [sue, ann] {
      expect client.put(claim_path(sue, "tables.storage.main"), "").status() == 200
    }

    expect sue.delete("/people/{id_of("ann")}").status() == 204
    expect lacks_second(sue, tables)
    expect sue.get("/jobs").json_at("jobs.1.claimed_by") == `["sue"]`
  })
}

test "when three people claim a heavy job at once, two get it" {
  with_server(() => {
    people = [open_hall(), volunteer("ann"), volunteer("bo")]
    _ = book_supper(people[0])
    path = claim_path(people[0], "tables.storage.main")
    statuses = simulate(only: [], () => tasks.map_index(3, i => people[i].put(path, "").status()))
    expect statuses.sorted() == [200, 200, 409]
  })
}

test "a claim outlasts a part of its job being done, but not the whole" {
  with_server(() => {
    (sue, ann) = (open_hall(), volunteer("ann"))
    _ = book_supper(sue)
    for client in [sue, ann] {
      expect client.put(claim_path(sue, "tables.storage.main"), "").status() == 200
    }

    report(ann, `{"main":{"tables":3,"chairs":20}}`)
    expect lines(ann.get("/jobs"), "jobs") == ["1 tables storage>main"]
    expect ann.get("/jobs").json_at("jobs.0.claimed_by") == `["ann","sue"]`

    // The job is finished, and later somebody puts the tables back.
    report(ann, `{"main":{"tables":4}}`)
    report(ann, `{"main":{"tables":0}}`)
    expect lacks_second(ann, tables)
    expect ann.get("/jobs").json_at("jobs.0.claimed_by") == `[]`
  })
}

test "a claim ends when its job is done, even if replanning brings another just like it" {
  with_server(() => {
    (sue, ann) = (open_hall(), volunteer("ann"))
    report(ann, `{"main":{"tables":6}}`)
    _ = book(sue, "annex", 0, "10:00", "11:00", `{"tables":2}`)
    _ = book(sue, "main", 0, "11:00", "18:00", may_stay: `["tables"]`)
    _ = book(sue, "annex", 0, "12:00", "13:00", `{"tables":4}`)
    _ = book(sue, "main", 0, "20:00", "21:00", `{"tables":6}`)
    offered = ann.get("/jobs")
    expect lines(offered, "jobs") == ["2 tables main>annex", "2 tables main>storage"]
    for client in [sue, ann] {
      expect client.put("/jobs/{offered.text_at("jobs.1.id")}/claim", "").status() == 200
    }

    // The two that are now in storage will go to the annex's first event, so its second needs two
    // more to be put away.
    report(ann, `{"main":{"tables":4}}`)
    expect lacks_second(ann, "2 tables main>storage")
  })
}

test "a claim outlasts a late report, unless another change came first" {
  with_server(() => {
    (sue, is_next) = (open_hall(), each(true, false))
    _ = book_supper(sue)
    board = sue.get("/board")
    expect lines(board, "putting_away")[1] == "4 tables main>storage"
    expect sue.put("/jobs/{board.text_at("putting_away.1.id")}/claim", "").status() == 200

    // As far as anyone has said, the supper has begun without its tables.
    move_clock(10h)
    expect lines(sue.get("/board"), "putting_away") == []
    if not is_next { report(sue, `{"annex":{"mats":1}}`) }
    report(sue, `{"main":{"tables":4}}`)
    claimed_by = sue.get("/board").json_at("lacking_a_second_person.0.claimed_by")
    expect claimed_by == if is_next { `["sue"]` } else { `[]` }
  })
}

test "a new carrying time doesn't end a claim that waits for a late report" {
  with_server(() => {
    sue = open_hall()
    _ = book_supper(sue)
    expect sue.put("/jobs/tables.main.storage.last/claim", "").status() == 200
    move_clock(10h)
    expect lines(sue.get("/board"), "putting_away") == []

    set_carrying_time(sue, each("tables", "mats"), 60)
    report(sue, `{"main":{"tables":4}}`)
    expect sue.get("/board").json_at("putting_away.0.claimed_by") == `["sue"]`
  })
}

test "a claim outlasts a new layout, but not a new time" {
  with_server(() => {
    sue = open_hall()
    supper = book_supper(sue)
    expect sue.put(claim_path(sue, "tables.storage.main"), "").status() == 200
    for (starts, claimed_by) in [("19:00", `["sue"]`), ("12:00", `[]`), ("19:00", `[]`)] {
      rebook(sue, supper, event_json("main", 0, starts, "22:00", `{"tables":6}`))
      expect sue.get("/jobs").json_at("jobs.0.claimed_by") == claimed_by
    }
  })
}

test "a claim to put things away outlasts its event ending early or late, but not being put off" {
  with_server(() => {
    sue = open_hall()
    supper = book_supper(sue)
    report(sue, `{"main":{"tables":4}}`)
    first = sue.get("/board")
    expect lines(first, "putting_away")[1] == "4 tables main>storage"
    expect sue.put("/jobs/{first.text_at("putting_away.1.id")}/claim", "").status() == 200
    move_clock(11h)
    for (starts, ends, claimed_by) in [
      ("19:00", "21:15", `["sue"]`),
      ("19:00", "20:00", `["sue"]`),
      ("22:00", "23:00", `[]`),
    ] {
      rebook(sue, supper, event_json("main", 0, starts, ends, `{"tables":4}`))
      board = sue.get("/board")
      expect lines(board, "putting_away") == ["4 tables main>storage"]
      expect board.json_at("putting_away.0.claimed_by") == claimed_by
    }
  })
}

fn clearing_up(client: TestClient) -> List<Listing> {
  listings(client).filter(job => job.text("to") == "storage")
}

// Each job that puts mats away, in order, as in `12 from 03-02T11:00 ["ann"]`.
fn crews(client: TestClient) -> List<Text> {
  clearing_up(client).map(job => {
    "{job.json("count")} from {job.text("opens")[5..16]} {job.json("claimed_by")}"
  })
}

// Books tomorrow's gym, and has Ann and Bob claim putting its mats away. Returns Sue and Bob.
fn claim_after_gym() -> (TestClient, TestClient) {
  (sue, ann, bob) = (open_hall(), volunteer("ann"), volunteer("bob"))
  _ = book(sue, "main", 1, "10:00", "11:00", `{"mats":12}`)
  for client in [ann, bob] {
    expect client.put(claim_path(sue, "mats.main.storage"), "").status() == 200
  }

  (sue, bob)
}

const covered = `12 from 03-02T11:00 ["ann","bob"]`

test "the claims to put things away outlast a later event being booked, moved and canceled" {
  with_server(() => {
    (sue, bob) = claim_after_gym()
    talk = book(sue, "main", 21, "19:00", "20:00")
    expect crews(sue) == [covered]
    kill()
    start([])
    expect crews(sue) == [covered]

    rebook(sue, talk, event_json("main", 30, "19:00", "20:00"))
    expect crews(sue) == [covered]
    cancel(sue, talk)
    expect crews(sue) == [covered] and lines(sue.get("/board"), "putting_away").size == 1

    expect bob.delete(claim_path(bob, "mats.main.storage")).status() == 204
    board = sue.get("/board")
    expect lines(board, "lacking_a_second_person")[1] == "12 mats main>storage"
    expect board.json_at("lacking_a_second_person.1.claimed_by") == `["ann"]`
  })
}

test "the board shows the claims to put things away, though the next event is too far off" {
  with_server(() => {
    (sue, _) = claim_after_gym()
    _ = book(sue, "main", 21, "19:00", "20:00")
    for _ in 0..2 {
      (board, job) = (sue.get("/board"), "for_later_events.0")
      expect lines(board, "for_later_events") == ["12 mats main>storage"]
      expect board.text_at("{job}.opens") == "2027-03-02T11:00:00.000Z"
      expect board.text_at("{job}.due") == "2027-03-22T19:00:00.000Z"
      expect board.json_at("{job}.claimed_by") == `["ann","bob"]`
      expect board.int_at("{job}.people_missing") == 0
      kill()
      start([])
    }
  })
}

test "claims to put things away end if the job is now due sooner, within 24 hours of opening" {
  with_server(() => {
    (sue, _) = claim_after_gym()
    talk = book(sue, "main", 2, "11:00", "12:00")
    expect crews(sue) == [covered]
    rebook(sue, talk, event_json("main", 2, "10:59", "12:00"))
    expect crews(sue) == ["12 from 03-02T11:00 []"]
  })
}

test "once a job to storage is open, the 24 hours' notice of a sooner due time count from now" {
  with_server(() => {
    (sue, _) = claim_after_gym()
    report(sue, `{"main":{"mats":12}}`)
    move_clock(72h)
    (starts, expected) = each(("09:30", covered), ("08:30", "12 from 03-02T11:00 []"))
    _ = book(sue, "main", 4, starts, "12:00")
    expect crews(sue) == [expected]
  })
}

test "claims to put the mats away end if a later event keeps them out" {
  with_server(() => {
    (sue, _) = claim_after_gym()
    _ = book(sue, "main", 21, "10:00", "11:00", `{"mats":12}`)
    expect crews(sue) == ["12 from 03-22T11:00 []"]
  })
}

test "claims to put things away follow a job that's split, and give way if it joins a claimed one" {
  with_server(() => {
    ((sue, _), is_claimed) = (claim_after_gym(), each(true, false))
    _ = book(sue, "main", 21, "19:00", "20:00")
    yoga = book(sue, "main", 11, "10:00", "11:00", `{"mats":5}`)
    expect crews(sue) == [`7 from 03-02T11:00 ["ann","bob"]`, "5 from 03-12T11:00 []"]

    if is_claimed {
      expect sue.put(clearing_up(sue)[1].claim_path(), "").status() == 200
    }

    cancel(sue, yoga)
    expect crews(sue) == [if is_claimed { `12 from 03-02T11:00 ["sue"]` } else { covered }]
  })
}

test "both people stay on a job to storage that's redated, though its kind is no longer heavy" {
  with_server(() => {
    (sue, _) = claim_after_gym()
    expect sue.put("/furniture/mats", `{"total":12,"heavy":false}`).status() == 204
    _ = book(sue, "main", 21, "19:00", "20:00")
    expect crews(sue) == [covered]
  })
}

test "a claim that races with a later booking is kept, or is refused" {
  with_server(() => {
    (sue, bob) = claim_after_gym()
    path = claim_path(bob, "mats.main.storage")
    expect bob.delete(path).status() == 204
    (status, _) = simulate(only: [], () => {
      tasks.all(() => bob.put(path, "").status(), () => book(sue, "main", 21, "19:00", "20:00"))
    })

    expect (status, crews(sue)) == (200, [covered])
      or (status, crews(sue)) == (404, [`12 from 03-02T11:00 ["ann"]`])
  })
}

test "claims to put things away don't pass to a later event's job that's due when theirs was" {
  with_server(() => {
    (sue, ann, bob) = (open_hall(), volunteer("ann"), volunteer("bob"))
    _ = book(sue, "main", 1, "10:00", "11:00", `{"mats":12}`)
    is_talk_first = each(false, true)
    if is_talk_first { _ = book(sue, "main", 21, "19:00", "21:00") }
    for client in [ann, bob] {
      expect client.put(claim_path(sue, "mats.main.storage"), "").status() == 200
    }

    if not is_talk_first { _ = book(sue, "main", 21, "19:00", "21:00") }
    expect crews(sue) == [covered]

    _ = book(sue, "main", 21, "17:00", "18:00", `{"mats":12}`)
    for _ in 0..2 {
      expect crews(sue) == ["12 from 03-22T18:00 []"]
      expect sue.get("/board?days=365").int_at("events.2.jobs.0.people_missing") == 2
      kill()
      start([])
    }

    expect sue.put(claim_path(sue, "mats.main.storage"), "").status() == 200
  })
}

test "claims to clear up by a due time outlast their event's new end, but not its being put off" {
  with_server(() => {
    (sue, _) = claim_after_gym()
    gym = sue.get("/events").text_at("events.0.id")
    _ = book(sue, "main", 21, "19:00", "21:00")
    for (day, ends, expected) in [
      (1, "10:30", `12 from 03-02T10:30 ["ann","bob"]`),
      (1, "11:30", `12 from 03-02T11:30 ["ann","bob"]`),
      (11, "11:30", "12 from 03-12T11:30 []"),
    ] {
      rebook(sue, gym, event_json("main", day, "10:00", ends, `{"mats":12}`))
      expect crews(sue) == [expected]
    }
  })
}

test "a claim on a job that followed no event ends when it comes to follow one" {
  with_server(() => {
    sue = open_hall()
    report(sue, `{"main":{"mats":12}}`)
    if each(true, false) { _ = book(sue, "main", 21, "19:00", "21:00") }
    expect sue.put("/jobs/{sue.get("/jobs").text_at("jobs.0.id")}/claim", "").status() == 200
    _ = book(sue, "main", 21, "17:00", "18:00", `{"mats":12}`)
    expect crews(sue) == ["12 from 03-22T18:00 []"]
  })
}
