// Checks that pieces go through storage when that spares an event a rush.
import server/scenarios { TestClient, move_clock }
import ./scenes { book_on, open_hall, report, statuses, tick, timed_lines, volunteer, with_server }

// Main has 60 chairs that may stay through a fair from 10:00. The annex has a class, and then needs
// them for a concert.
fn fair_and_concert(
  fair_ends: Str,
  class_ends: Str = "17:00",
  concert: Str = "19:00",
) -> TestClient {
  sue = open_hall()
  report(sue, `{"main":{"chairs":60}}`)
  _ = book_on(sue, "main", 1, "10:00", fair_ends, may_stay: `["chairs"]`)
  _ = book_on(sue, "annex", 1, "09:00", class_ends)
  _ = book_on(sue, "annex", 1, concert, "21:00", `{"chairs":60}`)
  sue
}

fn concert_jobs(sue: TestClient) -> List<Text> { timed_lines(sue.get("/board"), "events.2.jobs") }

test "chairs that may stay are put away first, if they'd be rushed afterward" with scenarios {
  with_server(() => {
    sue = fair_and_concert("18:58")
    (board, fetch) = (sue.get("/board"), "60 chairs storage>annex 17:00..19:00")
    expect concert_jobs(sue) == ["60 chairs main>storage ..10:00", fetch]
    expect statuses(board)[2] == "jobs_remain"
    for job in ["events.2.jobs.0", "events.2.jobs.1"] {
      expect board.int_at("{job}.people_needed") == 1 and board.json_at("{job}.fits") == "true"
    }

    expect tick(volunteer("bob"), board.text_at("events.2.jobs.0.id"), 60).status() == 204
    expect concert_jobs(sue) == [fetch]
    expect sue.get("/board").text_at("events.2.jobs.0.id") == board.text_at("events.2.jobs.1.id")
  })
}

test "they go straight there if there's time, or it's too late to put them away" with scenarios {
  with_server(() => {
    (fair_ends, elapsed) = each(("18:00", 0s), ("18:58", 25h))
    sue = fair_and_concert(fair_ends)
    move_clock(elapsed)
    expect concert_jobs(sue) == ["60 chairs main>annex {fair_ends}..19:00"]
  })
}

test "if the rooms are briefly free together, the chairs are put away before they're fetched"
    with scenarios {
  with_server(() => {
    (concert, handover) = each(("12:00", "10:00"), ("10:28", "09:58"))
    sue = fair_and_concert("18:58", "09:58", concert)
    expect concert_jobs(sue)
      == ["60 chairs main>storage ..{handover}", "60 chairs storage>annex {handover}..{concert}"]
  })
}

test "chairs that have to be lent go through storage too" with scenarios {
  with_server(() => {
    sue = fair_and_concert("18:58")
    _ = book_on(sue, "main", 2, "19:00", "21:00", `{"chairs":60}`)
    expect concert_jobs(sue)
      == ["40 chairs main>storage ..10:00", "60 chairs storage>annex 17:00..19:00"]
  })
}
