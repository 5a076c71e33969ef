// The routes by which a volunteer says how they left the rooms, or what they carried. Nothing else
// moves furniture.
import error
import json { Json }
import server/http { Request, Response }
import server/verbs { Verbs }
import ./access { Volunteer }
import ./job { Job }
import ./jobs
import ./names { storage }
import ./state { ClaimKey, database, Furniture, LastReport, State }
import ./stock { Count }

pub fn add_routes(edit router: http.Router<Text>) {
  router.write("POST /reports", take_report)
  router.write("POST /jobs/:id/done", take_tick)
}

// How many pieces are now in each room, by room and then by kind. What it leaves out stays as it
// was, so two people who work on different kinds in one room don't undo each other's reports.
data Report is Json { rooms: Map<Text, Map<Text, Count>> }

fn take_report(volunteer: Volunteer, request: Request, sent: Report) -> Response {
  database.write(request, volunteer.caller, (state, tx) => {
    record(edit state, sent, LastReport { by: tx.user_id, at: tx.now })
    http.empty(204)
  })
}

// How many pieces have gone from a job's `from` to its `to`. It needn't be the job's own count.
type Carried = Int where 1 <= it <= 10_000
data Tick is Json { count: Carried }

fn take_tick(volunteer: Volunteer, request: Request, id: Str, sent: Tick) -> Response {
  database.write(request, volunteer.caller, (state, tx) => {
    done = jobs.with_id(state, id, tx.now)
    tick_off(edit state, done, sent.count, LastReport { by: tx.user_id, at: tx.now })
    http.empty(204)
  })
}

// Reports what the job's rooms have, now that this many pieces have been carried.
fn tick_off(edit state: State, done: Job, count: Carried, last_report: LastReport) {
  require done.from != done.to
  claim if fails { identical(state, old state) }
  claim identical(state.events, old state.events)

  // A job that's ticked off in full has no claims left, and no other claim is touched.
  claim if succeeds {
    every key: ClaimKey {
      if key.0 == done.id() and count >= done.count {
        state.claims.row(key) is none
      } else {
        identical(state.claims.row(key), (old state).claims.row(key))
      }
    }
  }

  // Nobody can carry pieces that weren't there.
  claim if succeeds {
    (old state).furniture.row(done.kind) is some(was) and count <= was.stock.in_place(done.from)
  }

  claim if succeeds {
    every kind: Text, room: Text {
      if room != storage and (old state).furniture.row(kind) is some(was) {
        gain = if room == done.to { count } else if room == done.from { -count } else { 0 }
        state.furniture.row(kind) is some(row)
          and row.stock.in_room(room)
            == was.stock.in_room(room) + (if kind == done.kind { gain } else { 0 })
          and row.stock.total == was.stock.total
      }
    }
  }

  claim if succeeds {
    every room: Text {
      if room != storage {
        state.rooms.row(room)?.last_report
          == if room == done.from or room == done.to {
            some(last_report)
          } else {
            (old state).rooms.row(room)?.last_report
          }
      }
    }
  }

  record(edit state, report_after(state, done, count), last_report)

  // New counts can only show that an open job is done, but a tick names its job.
  if count >= done.count { _ = state.claims.remove_range(:under(done.id())) }
}

// The new counts in the job's rooms. Fails if its `from` has too few pieces.
fn report_after(state: State, done: Job, count: Carried) -> Report {
  require done.from != done.to
  claim state.furniture.row(done.kind) is some(row)
    and succeeds == (count <= row.stock.in_place(done.from))

  // So `record` has no reason to refuse it.
  claim if succeeds { has_pieces_for(state, result.by_kind()) }
  claim if succeeds and is_place(state, done.from) and is_place(state, done.to) {
    result.names_real_rooms(state)
  }

  Job { kind, from, to, .. } = done
  stock = state.furniture.get(kind)?.stock else panic("a job's kind is one of the hall's")
  had = stock.in_place(from)
  if count > had {
    fail error.conflict(
      "The last reports leave only {had} in the place that they came from. Report the rooms instead.",
      code: "too_many",
    )
  }

  var rooms = Map<Text, Map<Text, Count>>()
  if from != storage { rooms[from] = Map.of_pairs([(kind, Count(had - count))]) }
  if to != storage {
    rooms[to] = Map.of_pairs([(kind, Count(stock.in_room(to) + count))])
  }

  sent = Report { rooms }
  prove every counts: Map<Text, Count> {
    if every room: Text { counts.get(room) == sent.count(room, kind) } {
      stock.extra_in(counts) <= stock.in_storage
    }
  } by {
    stock.extra_in_two(counts, from, to)
  }

  sent
}

spec fn is_place(state: State, name: Text) -> Bool {
  name == storage or state.rooms.row(name) is not none
}

// Stores all of a report, or none of it.
fn record(edit state: State, sent: Report, last_report: LastReport) {
  claim succeeds == (sent.names_real_rooms(old state) and has_pieces_for(old state, sent.by_kind()))
  claim if fails { identical(state, old state) }
  claim identical(state.events, old state.events) and identical(state.claims, old state.claims)
  claim every room: Text { state.rooms.has(room) == (old state).rooms.has(room) }
  claim every kind: Text { state.furniture.has(kind) == (old state).furniture.has(kind) }
  claim if succeeds {
    every kind: Text, room: Text {
      if (old state).furniture.row(kind) is some(was) and state.furniture.row(kind) is some(row) {
        row.stock.in_room(room) == (sent.count(room, kind) else was.stock.in_room(room))
          and row.stock.total == was.stock.total
          and row.is_heavy == was.is_heavy
          and row.seconds_each == was.seconds_each
      }
    }
  }

  claim if succeeds {
    every room: Text {
      state.rooms.row(room)?.last_report
        == if sent.rooms.has(room) {
          some(last_report)
        } else {
          (old state).rooms.row(room)?.last_report
        }
    }
  }

  check_rooms(state, sent)
  rows = recounted(state, sent.by_kind())
  for kind, row in rows {
    invariant every name: Text {
      identical(
        state.furniture.row(name),
        if rows.has(name) and not _rest.has(name) {
          rows.get(name)
        } else {
          (old state).furniture.row(name)
        },
      )
    }

    state.furniture.put(kind, row)
  }

  for room, _ in sent.rooms {
    _ = state.rooms.update(room, row => { row.last_report = last_report })
  }
}

spec fn Report.count(self, room: Str, kind: Str) -> Count? { (try @rooms.get(room)).get(kind) }

spec fn Report.names_real_rooms(self, state: State) -> Bool {
  @rooms.size > 0
    and every room, counts in @rooms { state.rooms.row(room) is not none and counts.size > 0 }
}

fn check_rooms(state: State, sent: Report) {
  claim succeeds == sent.names_real_rooms(state)

  error.check(not sent.rooms.is_empty(), "Name at least one room.", code: "empty_report")
  for room, counts in sent.rooms {
    error.check(
      state.rooms.has(room),
      "That room isn't one of the hall's. Storage needs no report.",
      code: "unknown_room",
    )
    error.check(not counts.is_empty(), "Give a count for each room.", code: "empty_report")
  }
}

// A report's counts, by kind and then by room.
type ByKind = Map<Text, Map<Text, Count>>

// A kind's rooms are counted together, so that pieces can go straight from one to another.
fn Report.by_kind(self) -> ByKind {
  claim every kind: Text, room: Text { result.get(kind)?.get(room) == @count(room, kind) }
  claim every _, counts in result { counts.size > 0 }

  var by_kind = ByKind()
  for room, counts in @rooms {
    invariant every name: Text, place: Text {
      by_kind.get(name)?.get(place) == if _rest.has(place) { none } else { @count(place, name) }
    }

    spec before = by_kind
    for kind, count in counts {
      invariant every name: Text, place: Text {
        by_kind.get(name)?.get(place)
          == if place == room and counts.has(name) and not _rest.has(name) {
            counts.get(name)
          } else {
            before.get(name)?.get(place)
          }
      }

      by_kind.get_or_insert(kind, Map()).put(room, count)
    }
  }

  by_kind
}

// Whether the hall has each of these kinds, and storage can make up the difference.
spec fn has_pieces_for(state: State, by_kind: ByKind) -> Bool {
  every kind, counts in by_kind {
    state.furniture.row(kind) is some(row) and row.stock.extra_in(counts) <= row.stock.in_storage
  }
}

// The new row for each of these kinds.
fn recounted(state: State, by_kind: ByKind) -> Map<Text, Furniture> {
  claim succeeds == has_pieces_for(state, by_kind)
  claim if succeeds {
    every kind: Text { result.has(kind) == by_kind.has(kind) }
  }

  claim if succeeds {
    every kind, row in result {
      state.furniture.row(kind) is some(was)
        and by_kind.get(kind) is some(counts)
        and is_recount_of(row, was, counts)
    }
  }

  var rows = Map<Text, Furniture>()
  for kind, counts in by_kind {
    var row = state.furniture.get(kind)
      else fail error.bad_request("The hall has no such furniture.", code: "unknown_furniture")
    if not row.stock.recount(counts) {
      too_many = error.conflict(
        "The rooms would have more than the {row.stock.total} that the hall owns. If some came from another room, report that room too.",
        code: "too_many",
      )

      fail error.with_field(too_many, kind)
    }

    rows[kind] = row
  }

  rows
}

spec fn is_recount_of(row: Furniture, was: Furniture, counts: Map<Text, Count>) -> Bool {
  row.is_heavy == was.is_heavy
    and row.seconds_each == was.seconds_each
    and row.stock.total == was.stock.total
    and every room: Text {
      row.stock.in_room(room) == (counts.get(room) else was.stock.in_room(room))
    }
}
