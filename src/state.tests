// These tests break each rule in `State.rules` on purpose. The routes never do, so nothing else
// would notice if a rule were weakened or removed.

fn small_hall() -> State {
  var state = State {}
  for room in ["main", "stage"] { state.rooms.insert(room, Room {}) }
  state.furniture.insert("tables", Furniture { is_heavy: true, stock: stock_of(10) })
  add_event(edit state, "talk", 0)
  for member_id in ["bo", "cy"] { add_claim(edit state, "covered", member_id) }
  state
}

fn stock_of(total: stock.Count) -> Stock {
  var pieces = Stock.empty()
  expect pieces.set_total(total)
  pieces
}

// Returns whether the rules let Ann make this edit to the small hall, if she has this role.
fn is_allowed(role: Int, make_edit: fn(edit State)) -> Bool {
  before = small_hall()
  var after = copy before, tx = saved_state.fake_tx("ann", Moment.epoch(), role)
  make_edit(edit after)
  saved_state.run_rules(before, after, edit tx)
  tx.broken_rule is none
}

fn needs_role(role: Int, make_edit: fn(edit State)) -> Bool {
  is_allowed(role, make_edit) and not is_allowed(role - 1, make_edit)
}

test "only the secretary adds or removes a room" {
  expect needs_role(access.secretary_role, state => state.rooms.insert("annex", Room {}))
  expect needs_role(access.secretary_role, state => state.rooms.remove("stage"))
}

test "only the secretary changes what the hall owns" {
  for (kind, is_heavy, total) in [("tables", true, 9), ("tables", false, 10), ("mats", true, 10)] {
    row = Furniture { is_heavy, stock: stock_of(total) }
    expect needs_role(access.secretary_role, state => state.furniture.put(kind, row))
  }

  slower = Furniture { is_heavy: true, stock: stock_of(10), seconds_each: 1 }
  expect needs_role(access.secretary_role, state => state.furniture.put("tables", slower))
  expect needs_role(access.secretary_role, state => state.furniture.remove("tables"))
}

test "only a volunteer reports on the rooms" {
  var tables = Furniture { is_heavy: true, stock: stock_of(10) }
  expect tables.stock.recount(Map.of_pairs([("main", stock.Count(2))]))
  expect needs_role(access.volunteer_role, state => state.furniture.put("tables", tables))

  room = Room { last_report: LastReport { by: "ann", at: Moment.epoch() } }
  expect needs_role(access.volunteer_role, state => state.rooms.put("main", room))

  rushed = Rushed { kinds: ["tables"] }
  expect needs_role(access.volunteer_role, state => state.rushes.put("talk", rushed))
}

fn add_event(edit state: State, id: Str, hour: Int) {
  starts = Moment.epoch() + 1h * hour
  state.events.put(id, Event {
    title: "Talk",
    room: "main",
    starts,
    ends: starts + 1h,
    layout: Map(),
  })
}

test "only the secretary changes the events" {
  expect needs_role(access.secretary_role, state => add_event(edit state, "new", 1))
  expect needs_role(access.secretary_role, state => state.events.remove("talk"))
}

test "a room has one event at a time" {
  expect not is_allowed(access.secretary_role, state => {
    state.claims.clear()  // With claims, replanning would stop the change before the rules ran.
    add_event(edit state, "new", 0)
  })
}

fn edit_talk(edit state: State, make_edit: fn(edit Event)) {
  expect state.events.update("talk", make_edit)
}

test "an event has only rooms, furniture and times that can be planned" {
  role = access.secretary_role
  expect is_allowed(role, state => edit_talk(edit state, talk => talk.layout["tables"] = 1))
  expect not is_allowed(role, state => edit_talk(edit state, talk => talk.layout["sofas"] = 1))
  expect not is_allowed(role, state => edit_talk(edit state, talk => talk.may_stay = ["sofas"]))
  expect not is_allowed(role, state => edit_talk(edit state, talk => talk.room = "attic"))
  expect not is_allowed(role, state => {
    edit_talk(edit state, talk => talk.ends = schedule.distant_future)
  })

  expect not is_allowed(role, state => state.rooms.insert(storage, Room {}))
  expect not is_allowed(role, state => state.rooms.remove("main"))
}

test "a kind can't be removed while an unfinished event names it" {
  var before = small_hall()
  edit_talk(edit before, talk => talk.layout["tables"] = 1)
  var after = copy before
  after.furniture.remove("tables")
  elapsed = each(59m, 1h)
  var tx = saved_state.fake_tx("ann", Moment.epoch() + elapsed, access.secretary_role)
  saved_state.run_rules(before, after, edit tx)
  expect (tx.broken_rule is none) == (elapsed == 1h)
}

test "a hall has at most 1,000 coming events" {
  count = each(1_000, 1_001)
  is_accepted = is_allowed(access.secretary_role, state => {
    for hour in 1..count { add_event(edit state, "{hour}", hour) }
    add_event(edit state, "over", -1)
  })

  expect is_accepted == (count == 1_000)
}

test "the diary has a room's last finished event and all that follow" {
  var state = small_hall()
  for room in ["ma", "main-2"] { state.rooms.insert(room, Room {}) }
  for hour in [9, 2, 5, 3] { add_event(edit state, "{hour}", hour) }
  diary = state.diary(Moment.epoch() + 3h)
  expect diary.get("main")?.bookings.map(booking => booking.id) == some(["2", "3", "5", "9"])
  expect diary.get(each("ma", "main-2", "storage")) == some(Schedule {})
}

fn add_claim(edit state: State, job_id: Str, member_id: Str) {
  state.claims.put((job_id, member_id), Claim { kind: "tables", name: member_id })
}

test "a volunteer claims jobs only for themselves" {
  expect needs_role(access.volunteer_role, state => add_claim(edit state, "new", "ann"))
  expect not is_allowed(access.secretary_role, state => add_claim(edit state, "new", "bo"))
}

test "nobody joins a job that has enough people" {
  expect not is_allowed(access.volunteer_role, state => add_claim(edit state, "covered", "ann"))
}

// Returns whether the rules let the secretary put these people on the job of clearing the stage,
// when Bo and Cy had claimed `old_id`, and Di a job like it.
fn may_move(old_id: Str, member_ids: [Str], is_booking: Bool = true) -> Bool {
  var before = small_hall(), tables = Furniture { is_heavy: false, stock: stock_of(10) }
  expect tables.stock.recount(Map.of_pairs([("stage", stock.Count(2))]))
  before.furniture.put("tables", tables)
  for member_id in ["bo", "cy"] { add_claim(edit before, old_id, member_id) }
  add_claim(edit before, "tables.stage.storage.by2", "di")

  var after = copy before, tx = saved_state.fake_tx("ann", Moment.epoch(), access.secretary_role)
  after.claims.clear()
  for member_id in member_ids {
    add_claim(edit after, "tables.stage.storage.last", member_id)
  }

  if is_booking { add_event(edit after, "later", 5) }
  saved_state.run_rules(before, after, edit tx)
  tx.broken_rule is none
}

test "other people's claims only move together, to a job like theirs, when the events change" {
  alike = "tables.stage.storage.by1"
  expect may_move(alike, ["bo", "cy"])
  expect not may_move(alike, ["bo"], is_booking: false)
  expect not may_move(alike, ["bo", each("ann", "di")])
  expect not may_move(alike, ["ed"])
  expect not may_move("tables.main.storage.by1", ["bo"])
}

test "a volunteer has at most 500 claims" {
  count = each(500, 501)
  is_accepted = is_allowed(access.volunteer_role, state => {
    for number in 0..count { add_claim(edit state, "{number}", "ann") }
  })

  expect is_accepted == (count == 500)
}

test "furniture is only in the hall's rooms or in storage" {
  (room, is_removed) = each(("attic", false), ("stage", true))
  var tables = Furniture { is_heavy: true, stock: stock_of(10) }
  expect tables.stock.recount(Map.of_pairs([(room, stock.Count(2))]))
  expect not is_allowed(access.secretary_role, state => {
    state.furniture.put("tables", tables)
    if is_removed { state.rooms.remove(room) }
  })
}
