// Checks on generated halls which claims a change ends. It tells jobs apart as a volunteer would,
// by their places and times, and only uses a job's id to look up its claims.
import random { Rng }
import ./diaries { at, places, stock_of }
import ./halls { Hall, Held, carry, last_slot, slot }
import ./job { Job }
import ./planner
import ./state { Claim, Furniture, Room, State }
import ./stock { Count }

data Scene { events: List<Held>, counts: List<Int> }

fn Scene.state(self) -> State {
  var state = State {}
  for room in places[1..] { state.rooms.insert(room, Room {}) }
  in_rooms = [1, 2, 3].map(place => (places[place], Count(@counts[place])))
  stock = stock_of(Count(@counts.sum()), in_rooms)
  state.furniture.insert("chairs", Furniture { is_heavy: true, stock })
  for booking in @events.map(held => held.booking()) {
    state.events.insert(booking.id, booking.event)
  }

  state
}

fn Scene.jobs(self, now: Int) -> List<Job> {
  state = @state()
  chairs = state.furniture.get("chairs") else panic("the hall has chairs")
  planner.plan(state.diary(at(now * slot)), "chairs", chairs.stock, at(now * slot)).jobs
}

// Has Ann claim every job, and then makes the change. Returns the jobs that are hers after it.
fn still_claimed(was: Scene, changed: Scene, now: Int) -> List<Job> {
  var after = changed.state()
  for move in was.jobs(now) {
    after.claims.insert((move.id(), "ann"), Claim { kind: "chairs", name: "ann" })
  }

  after.remove_lapsed_claims(was.state(), at(now * slot))
  claimed = changed.jobs(now).filter(move => after.claims.has((move.id(), "ann")))
  expect after.claims.size() == claimed.size
  claimed
}

fn is_same_job(one: Job, other: Job) -> Bool {
  (one.from, one.to, one.window.closes) == (other.from, other.to, other.window.closes)
}

test "a report ends the claims on the jobs that it finishes, and on no other that's left" (
  first: Hall,
  seed: u64,
) {
  var rng = random.new(~seed)
  for hall in first.and_busy_ones(seed) { work_through(hall, edit rng) }
}

// Each report is of one job or of all that are open from one place, and some are only partly done.
fn work_through(hall: Hall, edit rng: Rng) {
  var scene = Scene { events: hall.events(), counts: hall.counts() }
  for now in hall.now..=last_slot {
    loop {
      (was, jobs) = (copy scene, scene.jobs(now))
      open = jobs.filter(move => move.window.has(at(now * slot)))
      chosen = rng.choice(open) else break
      var unfinished = copy jobs
      for move in open.filter(move => move.from == chosen.from) {
        if move != chosen and rng.below(3) > 0 { continue }
        count = if rng.below(4) == 0 { 1 } else { move.count }
        carry(edit scene.counts, Job { ..move, count }, scene.events, now)
        if count == move.count { unfinished.retain(other => other != move) }
      }

      expect still_claimed(was, scene, now)
        == scene.jobs(now).filter(move => unfinished.any(other => is_same_job(move, other)))
    }
  }
}
