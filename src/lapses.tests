// Checks on generated halls which claims a change ends. It tells jobs apart as a volunteer would,
// by their places and times, and only uses a job's id to look up its claims.
import random { Rng }
import ./diaries { at, places }
import ./halls { Hall, Held, carry, event_at, jobs_in, last_slot, slot, state_of }
import ./job { Job }
import ./schedule { distant_future }
import ./state { Claim, State }

data Scene { events: List<Held>, counts: List<Int> }

fn Scene.state(self) -> State { state_of(@events, @counts) }

fn Scene.jobs(self, now: Int) -> List<Job> { jobs_in(@state(), now) }

// Has Ann claim every job, and then makes the change. Returns the jobs that there are after it, and
// those of them that are hers.
fn claims_after(was: Scene, changed: Scene, now: Int) -> (List<Job>, List<Job>) {
  var after = changed.state()
  for move in was.jobs(now) {
    after.claims.insert((move.id(), "ann"), Claim { kind: "chairs", name: "ann" })
  }

  after.follow_change(was.state(), at(now * slot))
  jobs = jobs_in(after, now)
  claimed = jobs.filter(move => after.claims.has((move.id(), "ann")))
  expect after.claims.size() == claimed.size
  (jobs, claimed)
}

fn is_same_job(one: Job, other: Job) -> Bool {
  (one.from, one.to, one.window.closes) == (other.from, other.to, other.window.closes)
}

test "a report ends the claims on the jobs that it finishes, and on no other that's left" (
  first: Hall,
  seed: u64,
) {
  var rng = random.new(~seed)
  for hall in first.and_busy_ones(seed) { work_through(hall, edit rng) }
}

// Each report is of one job or of all that are open from one place, and some are only partly done.
fn work_through(hall: Hall, edit rng: Rng) {
  var scene = Scene { events: hall.events(), counts: hall.counts() }
  for now in hall.now..=last_slot {
    loop {
      (was, jobs) = (copy scene, scene.jobs(now))
      open = jobs.filter(move => move.window.has(at(now * slot)))
      chosen = rng.choice(open) else break
      var unfinished = copy jobs
      for move in open.filter(move => move.from == chosen.from) {
        if move != chosen and rng.below(3) > 0 { continue }
        count = if rng.below(4) == 0 { 1 } else { move.count }
        carry(edit scene.counts, Job { ..move, count }, scene.events, now)
        if count == move.count { unfinished.retain(other => other != move) }
      }

      (planned, claimed) = claims_after(was, scene, now)
      expect claimed == planned.filter(move => unfinished.any(other => is_same_job(move, other)))
    }
  }
}

type Change = ends_early | runs_late | starts_late | canceled | put_off | repeated

// Returns none if the event is too short for that, or would run into the next.
fn Scene.changed(self, number: Size, change: Change) -> Scene? {
  var scene = copy self
  held = @events[number]
  later = Held { ..held, starts: held.starts + last_slot, ends: held.ends + last_slot }
  if change is :ends_early | :starts_late and held.use.length == 1 { return none }
  if change is :runs_late and event_at(@events, held.place, held.ends) is not none { return none }
  match change {
    :ends_early => scene.events[number].ends -= 1
    :runs_late => scene.events[number].ends += 1
    :starts_late => scene.events[number].starts += 1
    :canceled => _ = scene.events.remove(number)
    :put_off => scene.events[number] = later
    :repeated => scene.events.push(later)
  }

  scene
}

test "a change to an event ends a claim just when its job is for another place or occasion" (
  first: Hall,
  seed: u64,
) {
  var rng = random.new(~seed)
  for hall in first.and_busy_ones(seed) {
    (was, now) = (Scene { events: hall.events(), counts: hall.counts() }, rng.below(16))
    if was.events.is_empty() { continue }
    (number, claimed) = (rng.below(was.events.size), was.jobs(now))
    held = was.events[number]
    is_last = not was.events.any(other => other.place == held.place and other.starts > held.starts)
    for change in Change.all {
      scene = was.changed(number, change) else continue

      // A job with no due time clears up after its room's last event.
      has_other_last = change is :put_off | :repeated or (change is :canceled and is_last)
      (planned, kept) = claims_after(was, scene, now)
      expect kept == planned.filter(move => {
        follows_it = move.from == places[held.place] and move.window.closes == distant_future
        claimed.any(other => is_same_job(move, other)) and not (follows_it and has_other_last)
      })
    }
  }
}
