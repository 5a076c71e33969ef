// Checks on generated halls which claims a change ends. It tells jobs apart as a volunteer would,
// by their places and times, and only uses a job's id to look up its claims.
import random { Rng }
import ./diaries { at, places }
import ./generated_halls { Hall, Held, carry, jobs_in, last_slot, slot, state_of }
import ./job { Job }
import ./schedule { Window, distant_future, distant_past }
import ./state { Claim, State }

data Scene { events: List<Held>, counts: List<Int> }

fn Scene.state(self) -> State { state_of(@events, @counts) }

fn Scene.jobs(self, now: Int) -> List<Job> { jobs_in(@state(), now) }

// Has a different person claim each of these jobs, and then makes the change. Returns the jobs that
// there are after it, each with the job that its claimant had signed up for.
fn claims_after(was: Scene, claimed: [Job], changed: Scene, now: Int) -> List<(Job, Job?)> {
  var before = was.state(), after = changed.state()
  for number, move in claimed {
    before.claims.insert((move.id(), "{number}"), Claim { kind: "chairs", name: "{number}" })
  }

  after.claims = copy before.claims
  after.follow_change(before, at(now * slot))
  jobs = jobs_in(after, now).map(move => {
    number = after.claimants(move.id()).first()?.to_int()
    (copy move, number.map(n => copy claimed[n]))
  })

  expect after.claims.size() == jobs.count(((_, signed_up)) => signed_up is not none)
  jobs
}

fn is_same_job(one: Job, other: Job) -> Bool {
  (one.from, one.to, one.window.closes) == (other.from, other.to, other.window.closes)
}

test "a report ends the claims on the jobs that it finishes, and on no other that's left" (
  first: Hall,
  seed: u64,
) {
  var rng = random.new(~seed)
  for hall in first.and_busy_ones(seed) { work_through(hall, edit rng) }
}

// Each report is of one job or of all that are open from one place, and some are only partly done.
fn work_through(hall: Hall, edit rng: Rng) {
  var scene = Scene { events: hall.events(), counts: hall.counts() }
  for now in hall.now..=last_slot {
    loop {
      (was, jobs) = (copy scene, scene.jobs(now))
      open = jobs.filter(move => move.window.has(at(now * slot)))
      chosen = rng.choice(open) else break
      var unfinished = copy jobs
      for move in open.filter(move => move.from == chosen.from) {
        if move != chosen and rng.below(3) > 0 { continue }
        count = if rng.below(4) == 0 { 1 } else { move.count }
        carry(edit scene.counts, Job { ..move, count }, scene.events, now)
        if count == move.count { unfinished.retain(other => other != move) }
      }

      for (move, signed_up) in claims_after(was, jobs, scene, now) {
        expect signed_up == unfinished.first_where(other => is_same_job(move, other))
      }
    }
  }
}

const day = 24 * 60 / slot

type Change =
  | ends_early
  | runs_late
  | starts_early
  | starts_late
  | canceled
  | put_off
  | brought_forward
  | changes_room
  | repeated

// Returns none if the event is too short for that, or would run into another. One that's put off or
// repeated is `delay` slots later, and one that's brought forward is as much earlier.
fn Scene.changed(self, number: Size, change: Change, delay: Int) -> Scene? {
  var scene = copy self
  var held = if change is :repeated { @events[number] } else { scene.events.remove(number) }
  match change {
    :ends_early => held.ends -= 1
    :runs_late => held.ends += 1
    :starts_early => held.starts -= 1
    :starts_late => held.starts += 1
    :canceled => return scene
    :put_off => held = later_by(held, delay)
    :brought_forward => held = later_by(held, -delay)
    :changes_room => held.place = held.place % 3 + 1
    :repeated => held = Held { ..later_by(held, delay), id: "{held.id}+{delay}" }
  }

  if held.starts == held.ends or scene.events.any(other => overlap(held, other)) { return none }
  scene.events.push(held)
  scene
}

fn later_by(held: Held, delay: Int) -> Held {
  Held { ..held, starts: held.starts + delay, ends: held.ends + delay }
}

fn overlap(one: Held, other: Held) -> Bool {
  one.place == other.place and one.starts < other.ends and other.starts < one.ends
}

// The last event in the job's room before it's due.
fn Scene.event_before(self, move: Job) -> Held? {
  over = @events.filter(
    held => places[held.place] == move.from and at(held.ends * slot) <= move.window.closes
  )
  over.max_by(held => held.starts)
}

// Whether a job that puts things away, and is due when it was, now clears up after something else.
fn follows_another_event(move: Job, was: Scene, scene: Scene) -> Bool {
  if move.to != "storage" { return false }
  latest = scene.event_before(move)
  first = was.event_before(move) else return latest is not none
  if move.window.closes == distant_future {
    return not (latest is some(held) and overlap(first, held))
  }

  moved = scene.events.first_where(held => held.id == first.id) else return false
  is_passed = latest is some(held) and held.place == moved.place and held.starts > moved.starts
  is_passed or moved.starts >= first.ends
}

// Whether a whole event in the room comes between when one job opens and when another does.
fn Scene.has_event_between(self, one: Job, other: Job) -> Bool {
  @events.any(held => {
    places[held.place] == one.from
      and one.window.opens <= at(held.starts * slot)
      and at(held.ends * slot) <= other.window.opens
  })
}

// Whether both put things away from the same room, once the same event is over.
fn clear_up_alike(one: Job, other: Job) -> Bool {
  (one.from, one.to, one.window.opens) == (other.from, "storage", other.window.opens)
    and other.to == "storage"
    and one.window.opens > distant_past
}

// Which of the claimed jobs should hand its people on to this one of the `planned`.
fn forerunner(
  move: Job,
  claimed: [Job],
  planned: [Job],
  is_other_occasion: Bool,
  now: Int,
) -> Job? {
  if claimed.first_where(old_job => is_same_job(old_job, move)) is some(due_alike) {
    goes_elsewhere = planned.any(other => other != move and clear_up_alike(other, due_alike))
    if not goes_elsewhere and not is_other_occasion { return due_alike }
  }

  redated = try claimed.first_where(old_job => clear_up_alike(old_job, move))
  Window { opens, closes } = move.window
  is_short_notice = closes < redated.window.closes and closes < max(opens, at(now * slot)) + 24h
  if is_short_notice { none } else { redated }
}

test "a change to an event ends a claim just when its job is another, or is at short notice" (
  first: Hall,
  seed: u64,
) {
  var rng = random.new(~seed)
  for hall in first.and_busy_ones(seed) {
    var was = Scene { events: hall.events(), counts: hall.counts() }
    if was.events.is_empty() { continue }

    // Some events happen again about a day after they end.
    for _ in 0..rng.below(3) {
      number = rng.below(was.events.size)
      was = was.changed(number, :repeated, day + rng.below(8)) else continue
    }

    (number, now) = (rng.below(was.events.size), rng.below(16))
    claimed = was.jobs(now).filter(_ => rng.below(4) > 0)
    for change in Change.all {
      delay = [last_slot, day + rng.below(8), 1 + rng.below(8)][rng.below(3)]
      scene = was.changed(number, change, delay) else continue
      planned = scene.jobs(now)
      for (move, signed_up) in claims_after(was, claimed, scene, now) {
        // Nobody who offered to clear up is kept waiting through a later event.
        if signed_up is some(offered) and move.to == "storage" {
          expect not scene.has_event_between(offered, move)
        }

        is_other_occasion = follows_another_event(move, was, scene)
        expect signed_up == forerunner(move, claimed, planned, is_other_occasion, now)
      }
    }
  }
}
