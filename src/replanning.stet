// What a change to the furniture or the events does to the rushes and the claims that are stored.
part of state

// Brings the rushes and the claims up to date with a change to the furniture or the events.
pub fn State.follow_change(edit self, before: State, now: Moment) {
  progress = progress_between(before, self, now)
  @keep_rushes(progress.rushes, now)
  if @claims.size() == 0 { return }

  fates = @fates_of_claims(before, progress.finished, now)
  @keep_only_claims_on(fates.lasting)
  @move_claims(before, fates.moving)
}

// The ids of the jobs that new counts show to be done, and the event and kind of each rush on which
// they show that work has begun.
data Progress { finished: Set<Text> = Set(), rushes: Set<(Text, Text)> = Set() }

fn progress_between(before: State, after: State, now: Moment) -> Progress {
  var progress = Progress {}
  if after.furniture.all_changes(before.furniture, (_, _, _) => false) { return progress }

  diary = before.diary(now)
  for (kind, was) in before.furniture.all().to_list() {
    stock = after.furniture.get(kind)?.stock else continue
    if stock == was.stock { continue }

    plan = planner.plan(diary, kind, was.stock, now)
    for open in plan.jobs.filter(planned => planned.window.has(now)) {
      if stock.carried_since(was.stock, open.from, open.to) >= open.count {
        progress.finished.add(open.id())
      }
    }

    for rush in plan.rushes {
      if stock.in_room(rush.room) != was.stock.in_room(rush.room) {
        progress.rushes.add((rush.event, kind))
      }
    }
  }

  progress
}

// A rush that has been begun is kept until its event is over or canceled.
fn State.keep_rushes(edit self, begun: Set<(Text, Text)>, now: Moment) {
  for (id, kind) in begun {
    var row = @rushes.get(id) else Rushed {}
    row.kinds.push_unique(kind)
    @rushes.put(id, row)
  }

  for id in @rushes.all().keys() {
    if @events.read(id, event => event.ends > now) != true { @rushes.remove(id) }
  }
}

// The room's last event that's over by this moment, with its id.
fn State.event_before(self, room: Text, moment: Moment) -> (Text, Event)? {
  over = @events.all_by(it => it.room_and_end).under(room).through((room, moment))
  over.reversed().limit(1).to_list().first()
}

// Whether a job that goes to storage is still the one that was claimed under its id. The id only
// says when it's due, and not which event it follows. An event that ends early or runs late keeps
// some of its time.
fn State.is_same_clearing(self, before: State, planned: Job) -> Bool {
  (room, due) = (planned.from, planned.window.closes)
  follows = @event_before(room, due)?.0
  (id, was) = before.event_before(room, due) else return follows is none
  event = @events.get(id) else return planned.is_due()
  if event.starts >= was.ends { return false }
  if not planned.is_due() { return follows == id and was.starts < event.ends }

  // If its event has left the room, it follows an earlier one, and only opens sooner.
  follows == id or event.room != room
}

// When each of these jobs is due, by its room and when it opens. It has only those that take pieces
// to storage after an event.
fn State.clearing_times(self, job_ids: Set<Text>) -> Map<(Text, Moment), Moment> {
  var times = Map<(Text, Moment), Moment>()
  for id in job_ids {
    IdParts { from, to, due, .. } = job.parse_id(id) else continue
    if to != storage { continue }
    (_, event) = @event_before(from, due) else continue
    times[(from, event.ends)] = due
  }

  times
}

// `lasting` has the ids of the jobs that keep the claims that they have. `moving` has the old and
// the new id of each job whose claims go with it.
data Fates { lasting: Set<Text> = Set(), moving: List<(Text, Text)> = [] }

// A claim ends with its job. If the same job were needed again, it would otherwise be shown as
// covered by people who have gone home.
fn State.fates_of_claims(self, before: State, finished: Set<Text>, now: Moment) -> Fates {
  diary = @diary(now)
  same_events = @events.all_changes(before.events, (_, _, _) => false)
  var fates = Fates {}, outdated = copy finished
  for kind, claimed in @claimed_jobs() {
    row = @furniture.get(kind) else continue
    old_times = before.clearing_times(if same_events { Set() } else { claimed })
    for planned in planner.plan(diary, kind, row.stock, now).jobs {
      id = planned.id()
      if claimed.has(id) and (planned.to != storage or @is_same_clearing(before, planned)) {
        fates.lasting.add(id)
      }

      if planned.to != storage { continue }
      Window { opens, closes } = planned.window
      old_due = old_times.get((planned.from, opens)) else continue
      if old_due == closes { continue }
      old_id = Job { ..planned, window: Window { opens, closes: old_due } }.id()
      outdated.add(old_id)
      if closes > old_due or not planned.is_at_short_notice(now) { fates.moving.push((old_id, id)) }
    }
  }

  // Another job may now have the id of one that's done, or of one that's due at another time.
  for id in outdated { _ = fates.lasting.swap_remove(id) }

  fates
}

fn State.keep_only_claims_on(edit self, job_ids: Set<Text>) {
  claim every key: ClaimKey {
    @claims.row(key) is none or identical(@claims.row(key), (old self).claims.row(key))
  }

  for key in @claims.all().keys() {
    if not job_ids.has(key.0) { @claims.remove(key) }
  }
}

// Whether every claim on this job was on that one before.
spec fn State.has_claims_from(self, before: State, id: Text, old_id: Text) -> Bool {
  every member_id: Text {
    @claims.row((id, member_id)) is none
      or identical(@claims.row((id, member_id)), before.claims.row((old_id, member_id)))
  }
}

fn State.move_claims(edit self, before: State, moving: [(Text, Text)]) {
  claim every key: ClaimKey {
    identical(@claims.row(key), (old self).claims.row(key))
      or any (old_id, _) in moving { @has_claims_from(before, key.0, old_id) }
  }

  for (old_id, id) in moving {
    invariant every key: ClaimKey {
      identical(@claims.row(key), (old self).claims.row(key))
        or any (source, _) in moving { @has_claims_from(before, key.0, source) }
    }

    // If two claimed jobs have become one, it keeps the people whose due time is unchanged.
    if @claims.count_under(id) == 0 { @copy_claims(before, old_id, id) }
  }
}

fn State.copy_claims(edit self, before: State, old_id: Text, id: Text) {
  claim every key: ClaimKey {
    identical(@claims.row(key), (old self).claims.row(key))
      or (key.0 == id and identical(@claims.row(key), before.claims.row((old_id, key.1))))
  }

  for ((_, member_id), row) in before.claims.all().under(old_id).to_list() {
    @claims.insert((id, member_id), row)
  }
}
