// Checks that a job that's done doesn't come back to avoid a rush, and who is spared one.
import server/scenarios { TestClient, kill, move_clock, start }
import ./scenes { book_mats, lines, report, secretary, stock_mats, with_server }

// Does and reports what's offered, with any job to storage first, until nothing is. Returns the
// jobs in the order that they were done. The main room starts with 12 mats.
fn do_all_offered(sue: TestClient) -> List<Text> {
  var done = List<Text>(), mats = Map.of_pairs([("main", 12), ("annex", 0), ("storage", 0)])
  while done.size < 20 {
    expect not sue.get("/board").contains(`"reason"`)
    offered = sue.get("/jobs")
    jobs = lines(offered, "jobs")
    if jobs.is_empty() { break }
    number = jobs.find_where(line => line.ends_with(">storage")) else 0
    done.push(jobs[number])
    count = offered.int_at("jobs.{number}.count")
    mats[offered.text_at("jobs.{number}.from")] -= count
    mats[offered.text_at("jobs.{number}.to")] += count
    report(sue, "\{\"main\":\{\"mats\":{mats["main"]}\},\"annex\":\{\"mats\":{mats["annex"]}\}\}")
  }

  done
}

test "spare mats are put away once, and the rest are still rushed next door" with scenarios {
  with_server(() => {
    (sue, need) = (secretary(), each(11, 5, 1))
    stock_mats(sue)
    report(sue, `{"main":{"mats":12}}`)
    _ = book_mats(sue, "annex", 1, "09:00", "10:00")
    _ = book_mats(sue, "annex", 1, "11:00", "12:00", mats: need)
    _ = book_mats(sue, "main", 1, "10:10", "12:00")
    expect do_all_offered(sue) == ["{12 - need} mats main>storage"]

    // The rush outlasts a restart, another booking and new mats.
    kill()
    start([])
    _ = book_mats(sue, "main", 9, "10:00", "11:00")
    expect sue.put("/furniture/mats", `{"total":40,"heavy":true}`).status() == 204
    board = sue.get("/board")
    expect lines(board, "events.1.jobs") == ["{need} mats main>annex"]
    expect lines(board, "events.2.jobs") == ["{need} mats main>annex"]
  })
}

test "mats that have just been put away aren't fetched again" with scenarios {
  with_server(() => {
    sue = secretary()
    stock_mats(sue)
    report(sue, `{"main":{"mats":12}}`)
    _ = book_mats(sue, "main", 0, "09:00", "10:00", mats: 12)
    _ = book_mats(sue, "annex", 0, "10:11", "11:00", mats: 5)
    move_clock(61m)
    expect do_all_offered(sue) == ["7 mats main>storage", "5 mats main>annex"]
    expect sue.get("/hall").int_at("furniture.0.in_storage") == 7
  })
}

test "a hall with plenty in storage is spared the rush" with scenarios {
  with_server(() => {
    (sue, gym) = (secretary(), each(12, 11, 5))
    stock_mats(sue, total: 40)
    _ = book_mats(sue, "main", 1, "10:00", "10:50", mats: gym)
    _ = book_mats(sue, "annex", 1, "11:00", "12:00", mats: 11)
    board = sue.get("/board")
    expect lines(board, "events.1.jobs") == ["11 mats storage>annex"]
    expect board.json_at("events.1.jobs.0.open_now") == "true"
    expect board.text_at("events.1.jobs.0.due") == "2027-03-02T11:00:00.000Z"
  })
}
