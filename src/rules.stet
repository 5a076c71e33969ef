// What's added to every change, and the rules that it then has to follow.
part of state

pub State is saved_state.Stored {
  keeps_members = true

  fn add_to_change(before: State, edit after: State, edit tx: Tx) {
    // A new carrying time isn't followed, or it would end the claims that wait for a late report.
    only_retimed = after.furniture.all_changes(before.furniture, (_, was, is_now) => {
      was?.stock == is_now?.stock and was?.is_heavy == is_now?.is_heavy
    })

    same_plans = only_retimed and is_unchanged(after.events, before.events)
    if not same_plans { after.follow_change(before, tx.now) }
  }

  // If a change breaks a rule, nothing is saved. A rule with a message is a quota, and gets 409.
  fn rules(before: State, after: State, edit tx: Tx) {
    // A new table won't compile until it's listed here, and so is given its rules.
    State { rooms: _, furniture: _, events: _, claims: _, rushes: _ } = after
    check_rooms(before, after, edit tx)
    check_furniture(before, after, edit tx)
    check_reports(before, after, edit tx)
    check_events(before, after, edit tx)
    check_claims(before, after, edit tx)

    // It's proved that no route breaks the rest. That needs their `proved require`s to be here, and
    // their helpers to be `inline`.
    if not tx.skips_proof {
      proved require if before.hides_no_furniture() { after.hides_no_furniture() }
    }

    own_claims = adds_only_own_claims(before, after, tx.user_id)
    kept_own_claims = tx.keeps_rule("a volunteer claims jobs only for themselves", own_claims)
    proved require kept_own_claims

    not_crowded = crowds_no_job(before, after)
    kept_not_crowded = tx.keeps_rule("nobody joins a job that has enough people", not_crowded)
    proved require kept_not_crowded
  }
}

fn is_secretary(tx: Tx) -> Bool { tx.role >= access.secretary_role }

fn is_volunteer(tx: Tx) -> Bool { tx.role >= access.volunteer_role }

fn check_rooms(before: State, after: State, edit tx: Tx) {
  rooms = after.rooms
  same_rooms =
    rooms.all_changes(before.rooms, (name, _, _) => { rooms.has(name) == before.rooms.has(name) })

  tx.guard_rule("only the secretary adds or removes a room", is_secretary(tx) or same_rooms)
  tx.guard_rule("at most 20 rooms", rooms.size() <= 20, message: "A hall can have 20 rooms.")
}

fn check_furniture(before: State, after: State, edit tx: Tx) {
  same_totals = after.furniture.all_changes(before.furniture, (_, was, is_now) => {
    was?.stock.total == is_now?.stock.total
      and was?.is_heavy == is_now?.is_heavy
      and was?.seconds_each == is_now?.seconds_each
  })

  tx.guard_rule("only the secretary changes what the hall owns", is_secretary(tx) or same_totals)
  tx.guard_rule(
    "at most 50 kinds",
    after.furniture.size() <= 50,
    message: "A hall can have 50 kinds of furniture.",
  )

  // A stock's own claim keeps its sum exact, and this keeps every piece where it can be seen.
  tx.guard_rule(
    "furniture is only in the hall's rooms or in storage",
    keeps_furniture_in_real_rooms(before, after),
  )
}

fn keeps_furniture_in_real_rooms(before: State, after: State) -> Bool {
  State { rooms, furniture, .. } = after
  removes_only_empty_rooms =
    rooms.all_changes(before.rooms, (name, _, _) => rooms.has(name) or after.is_room_empty(name))
  removes_only_empty_rooms and furniture.all_changes(before.furniture, (_, _, saved) => {
    if saved is some(row) { row.stock.rooms().all(name => rooms.has(name)) } else { true }
  })
}

// Whether every piece that's out of storage is in one of the hall's rooms.
spec fn State.hides_no_furniture(self) -> Bool {
  every kind: Text, room: Text {
    if @furniture.row(kind) is some(row) and row.stock.in_room(room) > 0 {
      @rooms.row(room) is not none
    }
  }
}

pub proof fn new_hall_hides_no_furniture() { claim State {}.hides_no_furniture() }

fn check_reports(before: State, after: State, edit tx: Tx) {
  nothing_reported = is_unchanged(after.furniture, before.furniture)
    and is_unchanged(after.rooms, before.rooms)
    and is_unchanged(after.rushes, before.rushes)
  tx.guard_rule("only a volunteer reports on the rooms", is_volunteer(tx) or nothing_reported)
}

fn check_events(before: State, after: State, edit tx: Tx) {
  same_events = is_unchanged(after.events, before.events)
  tx.guard_rule("only the secretary changes the events", is_secretary(tx) or same_events)

  no_clash = after.events.all_changes(before.events, (id, _, saved) => {
    if saved is some(event) { after.clash(id, event) is none } else { true }
  })

  tx.guard_rule("a room has one event at a time", no_clash)
  tx.guard_rule(
    "an event has only rooms, furniture and times that can be planned",
    keeps_events_plannable(before, after, tx.now),
  )

  fits_diary = same_events or after.events.all_by(it => it.ends).after(tx.now).count() <= 1_000
  tx.guard_rule("at most 1,000 events", fits_diary, message: "A hall can have 1,000 coming events.")
}

// The planner only sees the hall's rooms and kinds, so it would overlook any other.
fn keeps_events_plannable(before: State, after: State, now: Moment) -> Bool {
  State { rooms, furniture, events, .. } = after
  events.all_changes(before.events, (_, _, saved) => {
    if saved is some(event) { after.can_plan_for(event) } else { true }
  })
    and rooms.all_changes(before.rooms, (name, _, _) => {
      if rooms.has(name) {
        name != storage
      } else {
        events.all_by(it => it.room_and_end).under(name).count() == 0
      }
    })
    and furniture.all_changes(before.furniture, (kind, _, _) => {
      furniture.has(kind) or not after.is_kind_wanted(kind, now)
    })
}

fn State.can_plan_for(self, event: Event) -> Bool {
  event.is_in_range() and @rooms.has(event.room) and event.kinds().all(kind => @furniture.has(kind))
}

fn check_claims(before: State, after: State, edit tx: Tx) {
  claims = after.claims
  no_new_claims = claims.all_changes(before.claims, (_, _, saved) => saved is none)
  tx.guard_rule("only a volunteer claims jobs", is_volunteer(tx) or no_new_claims)

  same_events = is_unchanged(after.events, before.events)
  truly_moved = claims.all_changes(before.claims, (key, _, saved) => {
    saved is none
      or key.1 == tx.user_id
      or (not same_events and after.replaces_a_claim(before, key))
  })

  tx.guard_rule("a claim moves only when the events change, and keeps its places", truly_moved)
  tx.guard_rule(
    "at most 500 claims each",
    claims.count_by(it => it.volunteer, tx.user_id) <= 500,
    message: "A volunteer can have 500 claims.",
  )
}

// A change to the events may give a job a new id, and its claims then move there together.
inline fn adds_only_own_claims(before: State, after: State, member_id: Text) -> Bool {
  after.claims.all_changes(before.claims, (key, _, saved) => {
    saved is none or key.1 == member_id or after.has_moved_claims(before, key)
  })
}

// A job that takes no time needs one team. It takes a plan to tell what another needs, so that's
// left to `claims.join`.
inline fn crowds_no_job(before: State, after: State) -> Bool {
  after.claims.all_changes(before.claims, (key, _, saved) => {
    if saved is some(row) {
      after.is_timed(row.kind)
        or after.claims.count_under(key.0) <= effort.team_size(after.is_heavy(row.kind))
        or after.has_moved_claims(before, key)
    } else {
      true
    }
  })
}

// Whether this claim, and every other on its job, was on one and the same job before.
fn State.has_moved_claims(self, before: State, key: ClaimKey) -> Bool {
  claim every old_id: Text {
    if @claims.row(key) is not none and @has_claims_from(before, key.0, old_id) { result }
  }

  crew = @claims.all().under(key.0).keys()
  earlier = before.claims.all_with_key(it => it.volunteer, key.1).keys()
  prove every held in crew { held.0 == key.0 and @claims.row((key.0, held.1)) is not none }
  prove every old_id: Text {
    if before.claims.row((old_id, key.1)) is not none { earlier.has((old_id, key.1)) }
  }

  earlier.any(((old_id, _)) => {
    crew.all(held => @claims.get(held) == before.claims.get((old_id, held.1)))
  })
}

// Whether the same person has lost a claim to carry that kind between the same places.
fn State.replaces_a_claim(self, before: State, key: ClaimKey) -> Bool {
  before.claims.all_with_key(it => it.volunteer, key.1).keys().any(old_key => {
    job.is_same_move(old_key.0, key.0) and not @claims.has(old_key)
  })
}
