// The stored data. Its parts have the questions that are asked of it, and the rules that every
// change has to follow.
part bookings, claimants, replanning, staffing

import server/saved_state { Tx }
import server/store
import ./access
import ./effort { CarryingTime, Effort }
import ./event { Event }
import ./job { IdParts, Job }
import ./names { storage }
import ./planner
import ./schedule { Booking, Diary, Schedule, Window, distant_future }
import ./stock { Stock }
import ./workload { Task }

// `by` is a member's id.
pub data LastReport { by: Text, at: Moment }

pub data Room { last_report: LastReport? = none }

pub data Furniture { is_heavy: Bool, stock: Stock, seconds_each: CarryingTime = 0 }

pub data EventIndexes { ends: store.Index<Moment>, room_and_end: store.Index<(Text, Moment)> }

pub EventIndexes is store.Indexes<Text, Event> {
  fn add_keys(edit self, _id: Text, event: Event) {
    @ends.add(event.ends)
    @room_and_end.add((event.room, event.ends))
  }
}

// A volunteer's offer to do a job. It has the job's kind of furniture and the volunteer's name.
pub data Claim { kind: Text, name: Text }

// The job's id and the volunteer's, so that one person can't count as two.
pub type ClaimKey = (Text, Text)

pub data ClaimIndexes { volunteer: store.Index<Text> }

pub ClaimIndexes is store.Indexes<ClaimKey, Claim> {
  fn add_keys(edit self, key: ClaimKey, _row: Claim) { @volunteer.add(key.1) }
}

// The kinds for which volunteers have begun on a plan that rushes pieces to an event. The counts
// alone can't tell pieces that they've just put away from those that were in storage all along.
pub data Rushed { kinds: List<Text> = [] }

pub type State {
  pub rooms: store.Table<Text, Room> = store.Table(),  // by name
  pub furniture: store.Table<Text, Furniture> = store.Table(),  // by the kind's name
  pub events: store.Table<Text, Event, store.InMemory, EventIndexes> = store.Table(),  // by id
  pub claims: store.Table<ClaimKey, Claim, store.InMemory, ClaimIndexes> = store.Table(),
  pub rushes: store.Table<Text, Rushed> = store.Table(),  // by the event's id
}

pub State is store.Tables

// Whether every piece that's out of storage is in one of the hall's rooms.
spec fn State.hides_no_furniture(self) -> Bool {
  every kind: Text, room: Text {
    if @furniture.row(kind) is some(row) and row.stock.in_room(room) > 0 {
      @rooms.row(room) is not none
    }
  }
}

pub proof fn new_hall_hides_no_furniture() { claim State {}.hides_no_furniture() }

pub fn State.is_room_empty(self, room: Str) -> Bool {
  @furniture.all().values().all(row => row.stock.in_room(room) == 0)
}

fn State.can_plan_for(self, event: Event) -> Bool {
  event.is_in_range() and @rooms.has(event.room) and event.kinds().all(kind => @furniture.has(kind))
}

pub fn State.is_heavy(self, kind: Str) -> Bool {
  @furniture.read(kind, row => row.is_heavy) else panic("a job's kind is one of the hall's")
}

// Whether this claim, and every other on its job, was on one and the same job before.
fn State.has_moved_claims(self, before: State, key: ClaimKey) -> Bool {
  claim every old_id: Text {
    if @claims.row(key) is not none and @has_claims_from(before, key.0, old_id) { result }
  }

  crew = @claims.all().under(key.0).keys()
  earlier = before.claims.all_with_key(it => it.volunteer, key.1).keys()
  prove every held in crew { held.0 == key.0 and @claims.row((key.0, held.1)) is not none }
  prove every old_id: Text {
    if before.claims.row((old_id, key.1)) is not none { earlier.has((old_id, key.1)) }
  }

  earlier.any(((old_id, _)) => {
    crew.all(held => @claims.get(held) == before.claims.get((old_id, held.1)))
  })
}

// Whether the same person has lost a claim to carry that kind between the same places.
fn State.replaces_a_claim(self, before: State, key: ClaimKey) -> Bool {
  before.claims.all_with_key(it => it.volunteer, key.1).keys().any(old_key => {
    job.is_same_move(old_key.0, key.0) and not @claims.has(old_key)
  })
}

pub const database = saved_state.Database<State>.new()

pub State is saved_state.Stored {
  keeps_members = true

  fn add_to_change(before: State, edit after: State, edit tx: Tx) {
    // A new carrying time isn't followed, or it would end the claims that wait for a late report.
    only_retimed = after.furniture.all_changes(before.furniture, (_, was, is_now) => {
      was?.stock == is_now?.stock and was?.is_heavy == is_now?.is_heavy
    })

    same_plans = only_retimed and after.events.all_changes(before.events, (_, _, _) => false)
    if not same_plans { after.follow_change(before, tx.now) }
  }

  // If a change breaks a rule, nothing is saved. A rule with a message is a quota, and gets 409.
  fn rules(before: State, after: State, edit tx: Tx) {
    // A new table won't compile until it's listed here.
    State { rooms, furniture, events, claims, rushes } = after
    is_secretary = tx.role >= access.secretary_role

    same_rooms =
      rooms.all_changes(before.rooms, (name, _, _) => { rooms.has(name) == before.rooms.has(name) })

    tx.guard_rule("only the secretary adds or removes a room", is_secretary or same_rooms)
    tx.guard_rule("at most 20 rooms", rooms.size() <= 20, message: "A hall can have 20 rooms.")

    same_totals = furniture.all_changes(before.furniture, (_, was, is_now) => {
      was?.stock.total == is_now?.stock.total
        and was?.is_heavy == is_now?.is_heavy
        and was?.seconds_each == is_now?.seconds_each
    })

    tx.guard_rule("only the secretary changes what the hall owns", is_secretary or same_totals)
    tx.guard_rule(
      "at most 50 kinds",
      furniture.size() <= 50,
      message: "A hall can have 50 kinds of furniture.",
    )

    // A stock's own claim keeps its sum exact, and this keeps every piece where it can be seen.
    in_real_rooms = rooms.all_changes(
      before.rooms,
      (name, _, _) => rooms.has(name) or after.is_room_empty(name),
    )
      and furniture.all_changes(before.furniture, (_, _, saved) => {
        if saved is some(row) { row.stock.rooms().all(name => rooms.has(name)) } else { true }
      })

    tx.guard_rule("furniture is only in the hall's rooms or in storage", in_real_rooms)
    if not tx.skips_proof {
      proved require if before.hides_no_furniture() { after.hides_no_furniture() }
    }

    nothing_reported = furniture.all_changes(before.furniture, (_, _, _) => false)
      and rooms.all_changes(before.rooms, (_, _, _) => false)
      and rushes.all_changes(before.rushes, (_, _, _) => false)
    tx.guard_rule(
      "only a volunteer reports on the rooms",
      tx.role >= access.volunteer_role or nothing_reported,
    )

    same_events = events.all_changes(before.events, (_, _, _) => false)
    tx.guard_rule("only the secretary changes the events", is_secretary or same_events)

    no_clash = events.all_changes(before.events, (id, _, saved) => {
      if saved is some(event) { after.clash(id, event) is none } else { true }
    })

    tx.guard_rule("a room has one event at a time", no_clash)

    // The planner only sees the hall's rooms and kinds, so it would overlook any other.
    can_be_planned = events.all_changes(before.events, (_, _, saved) => {
      if saved is some(event) { after.can_plan_for(event) } else { true }
    })
      and rooms.all_changes(before.rooms, (name, _, _) => {
        if rooms.has(name) {
          name != storage
        } else {
          events.all_by(it => it.room_and_end).under(name).count() == 0
        }
      })
      and furniture.all_changes(before.furniture, (kind, _, _) => {
        furniture.has(kind) or not after.is_kind_wanted(kind, tx.now)
      })

    tx.guard_rule(
      "an event has only rooms, furniture and times that can be planned",
      can_be_planned,
    )

    fits_diary = same_events or events.all_by(it => it.ends).after(tx.now).count() <= 1_000
    tx.guard_rule(
      "at most 1,000 events",
      fits_diary,
      message: "A hall can have 1,000 coming events.",
    )

    no_new_claims = claims.all_changes(before.claims, (_, _, saved) => saved is none)
    tx.guard_rule("only a volunteer claims jobs", tx.role >= access.volunteer_role or no_new_claims)

    // A change to the events may give a job a new id, and its claims then move there together.
    own_claims = claims.all_changes(before.claims, (key, _, saved) => {
      saved is none or key.1 == tx.user_id or after.has_moved_claims(before, key)
    })

    kept_own_claims = tx.keeps_rule("a volunteer claims jobs only for themselves", own_claims)
    proved require kept_own_claims

    // A job that takes no time needs one team. It takes a plan to tell what another needs, so
    // that's left to `claims.join`.
    not_crowded = claims.all_changes(before.claims, (key, _, saved) => {
      if saved is some(row) {
        after.is_timed(row.kind)
          or claims.count_under(key.0) <= effort.team_size(after.is_heavy(row.kind))
          or after.has_moved_claims(before, key)
      } else {
        true
      }
    })

    kept_not_crowded = tx.keeps_rule("nobody joins a job that has enough people", not_crowded)
    proved require kept_not_crowded

    truly_moved = claims.all_changes(before.claims, (key, _, saved) => {
      saved is none
        or key.1 == tx.user_id
        or (not same_events and after.replaces_a_claim(before, key))
    })

    tx.guard_rule("a claim moves only when the events change, and keeps its places", truly_moved)
    tx.guard_rule(
      "at most 500 claims each",
      claims.count_by(it => it.volunteer, tx.user_id) <= 500,
      message: "A volunteer can have 500 claims.",
    )
  }
}
