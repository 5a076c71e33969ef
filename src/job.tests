test "an id can be taken apart again, whenever its job is due" {
  due = each(Moment.epoch() - 1h, Moment.epoch() + 1h, distant_future)
  window = Window { ..any_time, closes: due }
  id = Job { kind: "mats", count: 1, from: "by1", to: "last", window, for_events: [] }.id()
  expect parse_id(id) == IdParts { kind: "mats", from: "by1", to: "last", due }
}

test "a text that isn't an id has no parts" {
  for text in ["", "mats", "mats.main.storage", "mats.main.storage.last.1"] {
    expect parse_id(text) is none
  }

  for time in ["", "by", "1", "after1", "by9223372036854775807"] {
    expect parse_id("mats.main.storage.{time}") is none
  }
}

test "two ids are of the same move if only their times differ" {
  id = "mats.main.storage.by1"
  expect is_same_move(id, "mats.main.storage.last")
  for move in ["chairs.main.storage", "mats.annex.storage", "mats.main.annex"] {
    expect not is_same_move(id, "{move}.by1")
  }
}
