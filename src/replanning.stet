// What a change to the furniture or the events does to the rushes and the claims that are stored.
part of state

// Brings the rushes and the claims up to date with a change to the furniture or the events.
pub fn State.follow_change(edit self, before: State, now: Moment) {
  progress = progress_between(before, self, now)
  @keep_rushes(progress.rushes, now)
  if @claims.size() == 0 { return }

  fates = @fates_of_claims(before, progress.finished, now)
  @keep_only_claims_on(fates.lasting)
  @move_claims(before, fates.moving)
}

// The ids of the jobs that new counts show to be done, and the event and kind of each rush on which
// they show that work has begun.
data Progress { finished: Set<Text> = Set(), rushes: Set<(Text, Text)> = Set() }

fn progress_between(before: State, after: State, now: Moment) -> Progress {
  var progress = Progress {}
  if is_unchanged(after.furniture, before.furniture) { return progress }

  diary = before.diary(now)
  for (kind, was) in before.furniture.all().to_list() {
    stock = after.furniture.get(kind)?.stock else continue
    if stock == was.stock { continue }

    plan = planner.plan(diary, kind, was.stock, now)
    for open in plan.jobs.filter(planned => planned.window.has(now)) {
      if stock.carried_since(was.stock, open.from, open.to) >= open.count {
        progress.finished.add(open.id())
      }
    }

    for rush in plan.rushes {
      if stock.in_room(rush.room) != was.stock.in_room(rush.room) {
        progress.rushes.add((rush.event, kind))
      }
    }
  }

  progress
}

// A rush that has been begun is kept until its event is over or canceled.
fn State.keep_rushes(edit self, begun: Set<(Text, Text)>, now: Moment) {
  for (id, kind) in begun {
    var row = @rushes.get(id) else Rushed {}
    row.kinds.push_unique(kind)
    @rushes.put(id, row)
  }

  for id in @rushes.all().keys() {
    if @events.read(id, event => event.ends > now) != true { @rushes.remove(id) }
  }
}

// `lasting` has the ids of the jobs that keep the claims that they have. `moving` has the old and
// the new id of each job whose claims go with it. All other claims end.
data Fates { lasting: Set<Text> = Set(), moving: List<(Text, Text)> = [] }

// These are the cases under "When a claim ends" in NOTES.md. A claim has to end with its job, or if
// the same job were needed again, it would be shown as covered by people who have gone home.
fn State.fates_of_claims(self, before: State, finished: Set<Text>, now: Moment) -> Fates {
  var fates = Fates {}
  for id, successor in @successors(before, now) {
    match successor {
      :same_id(planned) => {
        if finished.has(id) or @follows_another_event(before, planned) { continue }
        fates.lasting.add(id)
      }
      :redated(planned, was_due) => {
        if planned.is_at_short_notice(was_due, now) { continue }
        fates.moving.push((id, planned.id()))
      }
    }
  }

  fates
}

// The job that's now planned in a claimed one's place. One that's `redated` comes with the time
// when it was due.
type Successor = same_id(Job) | redated(Job, Moment)

// What each claimed job has become, by the id under which it was claimed. One that's gone has none.
fn State.successors(self, before: State, now: Moment) -> Map<Text, Successor> {
  diary = @diary(now)
  same_events = is_unchanged(@events, before.events)
  var found = Map<Text, Successor>()
  for kind, claimed in @claimed_jobs() {
    row = @furniture.get(kind) else continue
    jobs = planner.plan(diary, kind, row.stock, now).jobs
    for planned in jobs {
      id = planned.id()
      if claimed.has(id) { found[id] = :same_id(planned) }
    }

    // Only a change to the events redates a job. It outranks another job that now has its old id.
    if same_events { continue }
    for (id, successor) in before.redated_among(claimed, jobs) { found[id] = successor }
  }

  found
}

// Finds the claimed jobs to storage that are now due at another time. Such a job is told by its
// room and when it opens, which is when the event before it ended.
fn State.redated_among(self, claimed: Set<Text>, jobs: [Job]) -> List<(Text, Successor)> {
  var by_opening = Map<(Text, Moment), (Text, Moment)>(), redated = List<(Text, Successor)>()
  for id in claimed {
    IdParts { from, to, due, .. } = job.parse_id(id) else continue
    if to == storage and @event_before(from, due) is some((_, event)) {
      by_opening[(from, event.ends)] = (id, due)
    }
  }

  for planned in jobs {
    if planned.to != storage { continue }
    (id, was_due) = by_opening.get((planned.from, planned.window.opens)) else continue
    if was_due != planned.window.closes { redated.push((id, :redated(planned, was_due))) }
  }

  redated
}

// Whether a job to storage now clears up after another event than the one that it was claimed for.
// Its id can't tell, since that only says when it's due.
fn State.follows_another_event(self, before: State, planned: Job) -> Bool {
  planned.to == storage and ends_claims(@change_ahead_of(before, planned), planned.is_due())
}

// What has become of the event that a job followed.
// - `kept`: it's the same, or ends early or late. Or the job still follows no event.
// - `put_off` and `brought_forward`: it keeps none of its time.
// - `displaced`: the job now follows another event in its place, or follows one for the first time.
type EventChange = kept | put_off | displaced | canceled | changed_room | brought_forward

// If a job that's due loses its event, it only opens sooner. One that's never due has nothing but
// its event to say when its claimants meant to come.
table ends_claims(change: EventChange, is_due: Bool) -> Bool {
  :kept                  | _                             => false
  :put_off or :displaced | _                             => true
  :canceled or :changed_room or :brought_forward | true  => false
  :canceled or :changed_room or :brought_forward | false => true
}

fn State.change_ahead_of(self, before: State, planned: Job) -> EventChange {
  (room, due) = (planned.from, planned.window.closes)
  follows = @event_before(room, due)?.0
  (id, was) = before.event_before(room, due)
    else return if follows is none { :kept } else { :displaced }
  event = @events.get(id) else return :canceled
  if event.starts >= was.ends { return :put_off }
  if event.room != room { return :changed_room }
  if follows != id { return :displaced }
  if event.ends <= was.starts { :brought_forward } else { :kept }
}

// The room's last event that's over by this moment, with its id.
fn State.event_before(self, room: Text, moment: Moment) -> (Text, Event)? {
  over = @events.all_by(it => it.room_and_end).under(room).through((room, moment))
  over.reversed().limit(1).to_list().first()
}

fn State.keep_only_claims_on(edit self, job_ids: Set<Text>) {
  claim every key: ClaimKey {
    @claims.row(key) is none or identical(@claims.row(key), (old self).claims.row(key))
  }

  for key in @claims.all().keys() {
    if not job_ids.has(key.0) { @claims.remove(key) }
  }
}

// Whether every claim on this job was on that one before.
spec fn State.has_claims_from(self, before: State, id: Text, old_id: Text) -> Bool {
  every member_id: Text {
    @claims.row((id, member_id)) is none
      or identical(@claims.row((id, member_id)), before.claims.row((old_id, member_id)))
  }
}

fn State.move_claims(edit self, before: State, moving: [(Text, Text)]) {
  claim every key: ClaimKey {
    identical(@claims.row(key), (old self).claims.row(key))
      or any (old_id, _) in moving { @has_claims_from(before, key.0, old_id) }
  }

  for (old_id, id) in moving {
    invariant every key: ClaimKey {
      identical(@claims.row(key), (old self).claims.row(key))
        or any (source, _) in moving { @has_claims_from(before, key.0, source) }
    }

    // If two claimed jobs have become one, it keeps the people whose due time is unchanged.
    if @claims.count_under(id) == 0 { @copy_claims(before, old_id, id) }
  }
}

fn State.copy_claims(edit self, before: State, old_id: Text, id: Text) {
  claim every key: ClaimKey {
    identical(@claims.row(key), (old self).claims.row(key))
      or (key.0 == id and identical(@claims.row(key), before.claims.row((old_id, key.1))))
  }

  for ((_, member_id), row) in before.claims.all().under(old_id).to_list() {
    @claims.insert((id, member_id), row)
  }
}
