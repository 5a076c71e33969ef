import ./diaries { at, at_least, diary_of, exactly, stock_of }
import ./schedule { Booking, distant_past }

// Each job as a line such as "60 storage>main 660..1140", whose times are in minutes.
fn jobs(chairs: Stock, bookings: [Booking], now: Int = 0) -> List<Text> {
  planned = plan(diary_of(bookings), "chairs", chairs, at(now)).jobs
  planned.sorted_by(move => (move.window.closes, move.window.opens)).map(move => {
    "{move.count} {move.from}>{move.to} {minute(move.window.opens)}..{minute(move.window.closes)}"
  })
}

fn minute(moment: Moment) -> Text {
  if distant_past < moment < distant_future { "{moment.seconds() / 60}" } else { "" }
}

test "chairs are set out between two events, and put away afterward" {
  bookings = [exactly(0, "main", 600, 660), exactly(60, "main", 1140, 1260)]
  expect jobs(stock_of(80), bookings) == ["60 storage>main 660..1140", "60 main>storage 1260.."]
}

test "jobs start from what was reported" {
  lecture = [exactly(60, "main", 600, 660)]
  expect jobs(stock_of(80, [("main", 58)]), lecture)[0] == "2 storage>main ..600"
  expect jobs(stock_of(80, [("main", 65)]), lecture)[0] == "5 main>storage ..600"
  expect jobs(stock_of(80, [("main", 60)]), lecture) == ["60 main>storage 660.."]
}

test "chairs that are needed again stay out, unless an event in between needs them gone" {
  (chairs, later) = (stock_of(80, [("main", 60)]), exactly(40, "main", 900, 960))
  expect jobs(chairs, [at_least(0, "main", 600, 660), later])
    == ["20 main>storage ..600", "40 main>storage 960.."]
  expect jobs(chairs, [exactly(0, "main", 600, 660), later])
    == ["60 main>storage ..600", "40 storage>main 660..900", "40 main>storage 960.."]
}

test "chairs go straight to another room if both are free together" {
  (chairs, later) = (stock_of(60, [("main", 60)]), exactly(60, "annex", 900, 960))
  clear_main = exactly(0, "main", 600, 660)
  expect jobs(chairs, [clear_main, later])[0] == "60 main>annex ..600"
  expect jobs(chairs, [clear_main, exactly(0, "annex", -60, 600), later])[..2]
    == ["60 main>storage ..600", "60 storage>annex 600..900"]
}

test "an event that's under way is left alone, and keeps what's in its room" {
  bookings = [exactly(5, "main", 600, 720), exactly(60, "annex", 660, 700)]
  chairs = stock_of(60, [("main", 50)])
  expect jobs(chairs, bookings, now: 600)
    == ["10 storage>annex ..660", "10 annex>storage 700..", "50 main>storage 720.."]

  expected = plan(diary_of(bookings), "chairs", chairs, at(600)).expected
  expect expected.get("main@600") == 50 and expected.get("annex@660") == 10
}

test "another room takes from storage before it takes chairs that are needed again" {
  bookings = [exactly(30, "annex", 600, 660), exactly(50, "main", 900, 960)]
  expect jobs(stock_of(80, [("main", 60)]), bookings) == [
    "10 main>annex ..600",
    "20 storage>annex ..600",
    "30 annex>storage 660..",
    "50 main>storage 960..",
  ]
}

test "a room that has to borrow chairs takes those that are needed last" {
  (sooner, later) = each(("main", "stage"), ("stage", "main"))
  bookings = [
    exactly(10, "annex", 600, 2000),
    exactly(10, sooner, 900, 960),
    exactly(10, later, 1200, 1260),
  ]
  expect jobs(stock_of(20, [("main", 10), ("stage", 10)]), bookings)[0] == "10 {later}>annex ..600"
}

test "a room doesn't lend chairs that it would have to replace from another room" {
  bookings = [exactly(2, "main", 20, 40), exactly(1, "annex", 40, 60), exactly(1, "stage", 40, 60)]
  expect jobs(stock_of(3, [("annex", 1), ("stage", 2)]), bookings)
    == ["2 stage>main ..20", "2 main>storage 40..", "1 annex>storage 60.."]
}

test "one job does for two, unless it would have to be rushed" {
  (chairs, later) = (stock_of(20, [("main", 10)]), exactly(10, "annex", 900, 960))
  expect jobs(chairs, [exactly(10, "main", 600, 870), later])[0] == "10 main>annex 870..900"
  expect jobs(chairs, [exactly(10, "main", 600, 871), later])[0] == "10 storage>annex ..900"
}

test "storage is used to avoid a rush only if it avoids all of it" {
  bookings = [exactly(10, "main", 600, 880), exactly(8, "annex", 900, 960)]
  expect jobs(stock_of(18, [("main", 10)]), bookings)[..2]
    == ["8 storage>annex ..900", "10 main>storage 880.."]
  expect jobs(stock_of(17, [("main", 10)]), bookings)[..2]
    == ["8 main>annex 880..900", "2 main>storage 880.."]
}

test "a room that has time to lend its chairs does so before one that hasn't" {
  bookings = [
    exactly(10, "main", -60, 890),
    exactly(10, "annex", 900, 960),
    exactly(10, "stage", 1200, 1260),
    exactly(10, "main", 1500, 1560),
  ]
  expect jobs(stock_of(20, [("main", 10), ("stage", 10)]), bookings)[0] == "10 stage>annex ..900"
}

// If the stage's 2 went to storage, its third would be needed again. The annex would then take one
// from storage in its place, and the job would be back.
test "a loan takes no detour while an earlier event has yet to take spare chairs from its room" {
  bookings = [
    exactly(0, "main", -60, 120),
    exactly(0, "annex", -60, 120),
    exactly(3, "stage", -60, 100),
    exactly(1, "annex", 140, 300),
    at_least(0, "stage", 140, 160),
    exactly(2, "main", 160, 180),
    exactly(2, "stage", 220, 240),
  ]
  expect jobs(stock_of(3, [("stage", 3)]), bookings)[..2]
    == ["1 stage>annex 120..140", "2 stage>main 120..140"]
}

test "a rushed job is replaced by chairs in storage, unless work on it has begun" {
  var bookings = [
    exactly(1, "main", 600, 880),
    exactly(1, "stage", 600, 880),
    exactly(1, "annex", 900, 960),
  ]
  expect jobs(stock_of(2, [("main", 1), ("stage", 1)]), bookings, now: 880)
    == ["1 main>annex 880..900", "1 stage>storage 880..", "1 annex>storage 960.."]
  expect jobs(stock_of(2, [("main", 1)]), bookings, now: 880)
    == ["1 storage>annex ..900", "1 main>storage 880..", "1 annex>storage 960.."]

  bookings[2].rushed = ["chairs"]
  expect jobs(stock_of(2, [("main", 1)]), bookings, now: 880)
    == ["1 main>annex 880..900", "1 annex>storage 960.."]
}

test "a choice between two rooms stays the same as their events go by" {
  bookings = [
    exactly(1, "main", 60, 120),
    exactly(1, "annex", 30, 60),
    exactly(0, "stage", 60, 120),
    exactly(1, "stage", 180, 240),
  ]

  now = each(0, 30, 60, 120)
  expect jobs(stock_of(2, [("main", 1), ("annex", 1)]), bookings, now).has("1 main>stage 120..180")
}

test "a thousand lots that were left in one room can all go to another" {
  var bookings = List<Booking>()
  for number in 0..1_000 {
    bookings.push(at_least(stock.Count(1_000 - number), "main", 15 * number + 5, 15 * number + 15))
  }

  bookings.push(exactly(1_000, "annex", 20_000, 20_060))
  planned = plan(diary_of(bookings), "chairs", stock_of(1_000), at(0))
  expect planned.ran_out.is_empty() and planned.expected.get("annex@20000") == 1_000
}
