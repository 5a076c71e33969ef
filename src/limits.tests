// Scenes in which the hall does something that a user might not expect. README.md gives each of
// them among its limits.
import server/scenarios { TestClient, move_clock }
import ./scenes {
  book, cancel, claim_path, lines, open_hall, report, set_carrying_time, statuses, timed_lines,
  volunteer, with_server,
}

with scenarios

test "spare chairs are rushed before a room lends those that it needs again" {
  with_server(() => {
    sue = open_hall(seconds_per_chair: 20)
    report(sue, `{"main":{"chairs":40},"stage":{"chairs":40}}`)
    _ = book(sue, "main", 1, "17:00", "18:50", `{"chairs":40}`)
    _ = book(sue, "annex", 1, "19:00", "21:00", `{"chairs":40}`)
    play = book(sue, "stage", 8, "19:00", "21:00", `{"chairs":40}`)
    (rushed, job) = (sue.get("/board"), "events.1.jobs.0")
    expect timed_lines(rushed, "events.1.jobs") == ["40 chairs main>annex 18:50..19:00"]
    expect rushed.int_at("{job}.people_needed") == 2 and rushed.json_at("{job}.fits") == "true"

    cancel(sue, play)
    spared = sue.get("/board")
    expect timed_lines(spared, "events.1.jobs") == ["40 chairs stage>annex ..19:00"]
    expect spared.json_at("{job}.open_now") == "true" and spared.int_at("{job}.people_needed") == 1
  })
}

test "chairs are set out in the last gap, though they could have stayed through the meeting" {
  with_server(() => {
    sue = open_hall(seconds_per_chair: 20)
    _ = book(sue, "main", 1, "10:00", "18:57", may_stay: `["chairs"]`)
    _ = book(sue, "main", 1, "19:00", "21:00", `{"chairs":60}`)
    (board, job) = (sue.get("/board"), "events.1.jobs.0")
    expect timed_lines(board, "events.1.jobs") == ["60 chairs storage>main 18:57..19:00"]
    expect board.int_at("{job}.people_needed") == 6 and board.json_at("{job}.fits") == "false"
    expect statuses(board) == ["ready", "at_risk"]
  })
}

test "a lecture that touches an all-day fair takes chairs from a morning talk" {
  with_server(() => {
    (sue, fair_ends) = (open_hall(seconds_per_chair: 20), each("19:00", "18:00"))
    _ = book(sue, "main", 1, "09:00", fair_ends, may_stay: `["chairs"]`)
    _ = book(sue, "main", 1, "19:00", "21:00", `{"chairs":60}`)
    _ = book(sue, "annex", 1, "10:00", "11:00", `{"chairs":60}`)
    (board, do_touch) = (sue.get("/board"), fair_ends == "19:00")
    expect statuses(board).map(status => status == "at_risk") == [false, do_touch, false]
    expect board.json_at("events.1.problems")
      == if do_touch {
        `[{"kind":"chairs","needed":60,"expected":20,"reason":"not_enough"}]`
      } else {
        "[]"
      }
  })
}

// Ann and Bob claim putting the mats away after tomorrow's gym, and then Sue books yoga in the
// annex. Returns Sue, Ann and Bob.
fn gym_and_far_yoga() -> (TestClient, TestClient, TestClient) {
  (sue, ann, bob) = (open_hall(seconds_per_chair: 20), volunteer("ann"), volunteer("bob"))
  _ = book(sue, "main", 1, "10:00", "11:00", `{"mats":12}`)
  for client in [ann, bob] {
    expect client.put("/jobs/mats.main.storage.last/claim", "").status() == 200
  }

  _ = book(sue, "annex", 21, "19:00", "21:00", `{"mats":12}`)
  (sue, ann, bob)
}

test "a far booking in another room ends the claims to put the mats away tomorrow" {
  with_server(() => {
    (sue, ann, _) = gym_and_far_yoga()
    board = sue.get("/board")
    expect lines(board, "for_later_events") == ["12 mats main>annex"]
    expect board.text_at("for_later_events.0.opens") == "2027-03-02T11:00:00.000Z"
    expect board.json_at("for_later_events.0.claimed_by") == "[]"
    expect lines(ann.get("/my-jobs"), "jobs") == []
  })
}

test "a job between two rooms keeps its id and its claims when it comes to open later" {
  with_server(() => {
    (sue, ann, bob) = gym_and_far_yoga()
    id = sue.get("/board").text_at("for_later_events.0.id")
    for client in [ann, bob] { expect client.put("/jobs/{id}/claim", "").status() == 200 }

    _ = book(sue, "main", 21, "17:00", "18:00", `{"mats":12}`)
    own = ann.get("/my-jobs")
    expect lines(own, "jobs") == ["12 mats main>annex"] and own.text_at("jobs.0.id") == id
    expect own.text_at("jobs.0.opens") == "2027-03-22T18:00:00.000Z"
    expect own.json_at("jobs.0.claimed_by") == `["ann","bob"]`
  })
}

test "deleting a finished event brings back the claims on a job that was missed before it" {
  with_server(() => {
    (sue, ann, bob) = (open_hall(seconds_per_chair: 20), volunteer("ann"), volunteer("bob"))
    report(sue, `{"main":{"mats":12}}`)
    _ = book(sue, "main", 0, "10:00", "11:00", `{"mats":12}`)
    lecture = book(sue, "main", 0, "19:00", "21:00")
    _ = book(sue, "main", 7, "19:00", "21:00")
    id = sue.get("/board").text_at("events.1.jobs.0.id")
    for client in [ann, bob] { expect client.put("/jobs/{id}/claim", "").status() == 200 }

    move_clock(13h)
    expect sue.get("/jobs").json_at("jobs.0.claimed_by") == "[]"
    cancel(sue, lecture)
    expect sue.get("/jobs").json_at("jobs.0.claimed_by") == `["ann","bob"]`
  })
}

test "two people who are never free together are cover for a heavy job" {
  with_server(() => {
    (sue, ann, bob) = (open_hall(seconds_per_chair: 20), volunteer("ann"), volunteer("bob"))
    for kind in ["chairs", "mats"] { set_carrying_time(sue, kind, 600) }
    for (room, meeting_ends, starts, layout) in [
      ("annex", "10:00", "11:00", `{"chairs":6}`),
      ("stage", "11:00", "12:00", `{"chairs":6}`),
      ("main", "10:00", "12:00", `{"mats":6}`),
    ] {
      _ = book(sue, room, 1, "09:00", meeting_ends)
      _ = book(sue, room, 1, starts, "13:00", layout)
    }

    for (client, move) in [
      (ann, "chairs.storage.annex"),
      (bob, "chairs.storage.stage"),
      (ann, "mats.storage.main"),
      (bob, "mats.storage.main"),
    ] {
      expect client.put(claim_path(client, move), "").status() == 200
    }

    own = ann.get("/my-jobs")
    expect timed_lines(own, "jobs")[1] == "6 mats storage>main 10:00..12:00"
    expect own.json_at("jobs.1.overbooked") == "[]" and own.int_at("jobs.1.people_missing") == 0
  })
}
