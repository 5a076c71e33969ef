// Runs a random day at the hall on the real server, and on plain lists of what it has been told.
// The model doesn't plan. It checks that whatever jobs the server sends agree with those lists.
import json { Json }
import random { Rng }
import time
import server/scenarios { TestClient, kill, move_clock, start }
import ./scenes { id_of, secretary, set_carrying_time, volunteer, with_server }

const rooms: List<Text> = ["annex", "main", "stage"]
const kinds: List<Text> = ["chairs", "tables"]
const names: List<Text> = ["ann", "bo", "cy", "sue"]

// The JSON that's sent and received.
data Holding is Json { total: Int, heavy: Bool }
data Report is Json { rooms: Map<Text, Map<Text, Int>> }
data Tick is Json { count: Int }

data Event is Json {
  title: Text = "Talk",
  room: Text,
  starts: Moment,
  ends: Moment,
  layout: Map<Text, Int>,
  may_stay: List<Text>,
}

data Job is Json {
  id: Text,
  kind: Text,
  count: Int,
  from: Text,
  to: Text,
  opens: Moment?,
  due: Moment?,
  open_now: Bool,
  heavy: Bool,
  people_needed: Int,
  seconds: Int,
  fits: Bool,
  claimed_by: List<Text>,
  overbooked: List<Text>,
  people_missing: Int,
}

data Problem { kind: Text }
data Changeover { id: Text, status: Text, jobs: List<Job>, problems: List<Problem> }

data Board is Json {
  events: List<Changeover>,
  putting_away: List<Job>,
  lacking_a_second_person: List<Job>,
}

data JobList is Json { jobs: List<Job> }

fn Board.jobs(self) -> List<Job> {
  var jobs = @putting_away + @events.flat_map(shown => copy shown.jobs)
  jobs.sort_by(job => job.id[..])
  jobs.dedup()
  jobs
}

// `counts` is by room and kind, and `claims` has a job's id and a name. `people` has those who
// haven't been removed. `seen` has each job as the board last showed it, by its id. `reporters` has
// who last reported each room. Unless `sends_ticks`, a report is sent in each tick's place.
type Day {
  rng: Rng,
  sue: TestClient,
  people: Map<Text, TestClient>,
  now: Moment,
  holdings: Map<Text, Holding> = Map(),
  seconds_each: Map<Text, Int> = Map(),
  counts: Map<(Text, Text), Int> = Map(),
  reporters: Map<Text, Text> = Map(),
  events: Map<Text, Event> = Map(),
  claims: Set<(Text, Text)> = Set(),
  seen: Map<Text, Job> = Map(),
  sends_ticks: Bool = true,
}

fn Day.pick(edit self, words: [Text]) -> Text { words[@rng.below(words.size)] }

fn Day.count(self, room: Text, kind: Text) -> Int { @counts.get((room, kind)) else 0 }

fn Day.out(self, kind: Text) -> Int { rooms.sum(room => @count(room, kind)) }

fn Day.board(self) -> Board { json.decode<Board>(@sue.get("/board").body) }

fn Day.claimants(self, job: Job) -> List<Text> { names.filter(name => @claims.has((job.id, name))) }

// When the job's time begins and ends.
fn Job.time(self) -> (Moment, Moment)? { (max(@opens else Moment.epoch(), Clock.now()), try @due) }

data Crew { people: Int, seconds: Int, fits: Bool }

// Tries each number of teams, dealing the pieces out to them in turn.
fn Day.crew_for(self, job: Job) -> Crew {
  (team, choices) = if @holdings[job.kind].heavy { (2, 3) } else { (1, 6) }
  var crews = List<Crew>()
  for teams in 1..=min(choices, job.count) {
    var busy = List.filled(teams, 0)
    for piece in 0..job.count { busy[piece % teams] += @seconds_each[job.kind] }

    seconds = busy.max() else panic("there's a team")
    is_late = job.time() is some((begins, ends)) and begins + 1s * seconds > ends
    crews.push(Crew { people: teams * team, seconds, fits: not is_late })
  }

  crews.first_where(crew => crew.fits) else crews[crews.size - 1]
}

data Task { id: Text, begins: Moment, ends: Moment, takes: Duration }

// Tries each stretch from when one of the person's jobs begins until one ends.
fn Day.is_overbooked(self, name: Text, job: Job, jobs: [Job]) -> Bool {
  var tasks = List<Task>()
  for held in jobs.filter(other => @claims.has((other.id, name))) {
    (begins, ends) = held.time() else continue
    crew = @crew_for(held)
    takes = if crew.fits { 1s * crew.seconds } else { ends - begins }
    if crew.seconds > 0 { tasks.push(Task { id: held.id, begins, ends, takes }) }
  }

  for first in tasks {
    for last in tasks {
      inside = tasks.filter(task => first.begins <= task.begins and task.ends <= last.ends)
      is_overloaded = inside.sum(task => task.takes.micros()) > (last.ends - first.begins).micros()
      if is_overloaded and inside.any(task => task.id == job.id) { return true }
    }
  }

  false
}

fn Day.overbooked(self, job: Job, jobs: [Job]) -> List<Text> {
  @claimants(job).filter(name => @is_overbooked(name, job, jobs))
}

fn Day.people_missing(self, job: Job, jobs: [Job]) -> Int {
  with_time = @claimants(job).count(name => not @is_overbooked(name, job, jobs))
  max(@crew_for(job).people - with_time, 0)
}

fn Day.set_carrying_time(edit self, kind: Text) {
  @seconds_each[kind] = [0, 0, 300, 600, 1_200, 3_600][@rng.below(6)]
  set_carrying_time(@sue, kind, @seconds_each[kind])
}

fn Day.set_furniture(edit self, kind: Text) {
  holding = Holding { total: 2 + @rng.below(6), heavy: @rng.below(3) > 0 }
  status = @sue.put("/furniture/{kind}", json.encode(holding)).status()
  expect status == if holding.total >= @out(kind) { 204 } else { 409 }
  if status == 204 { @holdings[kind] = holding }
}

// Adds an event, or replaces the one with this id. It may have begun, or be over.
fn Day.book(edit self, id: Text?) {
  starts = @now + 20m * (@rng.below(14) - 2) + if @rng.below(6) == 0 { 24h } else { 0s }
  var event = Event {
    room: @pick(rooms),
    starts,
    ends: starts + 20m * (1 + @rng.below(3)),
    layout: Map(),
    may_stay: [],
  }

  for kind in kinds {
    if @rng.below(4) > 0 { event.layout[kind] = @rng.below(5) }
    if @rng.below(2) == 0 { event.may_stay.push(kind) }
  }

  clashes = @events.any((key, other) => {
    id != key and other.room == event.room and other.starts < event.ends and starts < other.ends
  })

  if id is some(known) {
    expect @sue.put("/events/{known}", json.encode(event)).status()
      == if clashes { 409 } else { 200 }
    if not clashes { @events[known] = event }
    return
  }

  reply = @sue.post("/events", json.encode(event))
  expect reply.status() == if event.ends <= @now { 400 } else if clashes { 409 } else { 201 }
  if reply.status() == 201 { @events[reply.text_at("id")] = event }
}

fn Day.report(edit self, counts: [(Text, Text, Int)]) {
  var sent = Report { rooms: Map() }
  before = copy @counts
  for (room, kind, count) in counts {
    sent.rooms.get_or_insert(room, Map()).put(kind, count)
    if count > 0 { @counts[(room, kind)] = count } else { _ = @counts.swap_remove((room, kind)) }
  }

  do_exist = kinds.all(kind => @out(kind) <= @holdings[kind].total)
  name = @pick(@people.keys())
  expect @people[name].post("/reports", json.encode(sent)).status()
    == if do_exist { 204 } else { 409 }
  if not do_exist {
    @counts = before
    return
  }

  for room, _ in sent.rooms { @reporters[room] = name }
}

fn Day.do_job(edit self, job: Job) {
  changes = [(job.from, -job.count), (job.to, job.count)].filter(((place, _)) => place != "storage")
  @report(changes.map(((room, change)) => (room, job.kind, @count(room, job.kind) + change)))
}

// Ticks off the whole job, or a few pieces, which may be more than it has.
fn Day.tick(edit self, job: Job) {
  (name, count) =
    (@pick(@people.keys()), if @rng.below(2) == 0 { job.count } else { 1 + @rng.below(4) })
  do_exist = count <= @count_in(job.from, job.kind)
  if @sends_ticks {
    expect @people[name].post("/jobs/{job.id}/done", json.encode(Tick { count })).status()
      == if do_exist { 204 } else { 409 }
  }

  if not do_exist { return }

  // This is all that a tick does and its report may not, so without ticks the claims are given up.
  if count >= job.count {
    for claimant in @claimants(job) {
      _ = @claims.swap_remove((job.id, claimant))
      if not @sends_ticks {
        expect @people[claimant].delete("/jobs/{job.id}/claim").status() == 204
      }
    }
  }

  var new_counts = Report { rooms: Map() }
  for (room, change) in [(job.from, -count), (job.to, count)] {
    if room == "storage" { continue }
    @counts.get_or_insert((room, job.kind), 0) += change
    @reporters[room] = name
    new_counts.rooms[room] = Map.of_pairs([(job.kind, @count(room, job.kind))])
  }

  @counts.retain((_, left) => left > 0)
  if not @sends_ticks {
    expect @people[name].post("/reports", json.encode(new_counts)).status() == 204
  }
}

fn Day.claim(edit self, job: Job, jobs: [Job]) {
  (name, was) = (@pick(@people.keys()), copy self)
  reply = @people[name].put("/jobs/{job.id}/claim", "")
  @claims.add((job.id, name))
  is_new = @claims != was.claims
  is_taken = was.people_missing(job, jobs) == 0
  if is_new and (is_taken or @is_overbooked(name, job, jobs)) {
    expect reply.status() == 409
    expect reply.text_at("error") == if is_taken { "taken" } else { "too_busy" }
    @claims = was.claims
    return
  }

  shown = json.decode<Job>(reply.body)
  expect reply.status() == 200 and shown.overbooked == @overbooked(job, jobs)
  expect shown.people_missing == @people_missing(job, jobs)

  // An accepted claim overbooks nobody, for any job.
  expect jobs.all(other => @overbooked(other, jobs) == was.overbooked(other, jobs))
}

fn Day.give_up(edit self, job: Job) {
  name = @pick(@people.keys())
  status = @people[name].delete("/jobs/{job.id}/claim").status()
  expect status == if @claims.swap_remove((job.id, name)) { 204 } else { 404 }
}

fn Day.act(edit self, jobs: [Job]) {
  open = jobs.filter(job => job.open_now)
  match @rng.below(46) {
    0..=7 => @book(none)
    8..=9 => if not @events.is_empty() { @book(@pick(@events.keys())) }
    10 => if not @events.is_empty() {
      id = @pick(@events.keys())
      expect @sue.delete("/events/{id}").status() == 204
      _ = @events.swap_remove(id)
    }
    11..=14 =>
      @report(List.filled_by(1 + @rng.below(4), _ => (@pick(rooms), @pick(kinds), @rng.below(4))))
    15..=18 => if @rng.choice(open) is some(job) { @do_job(job) }
    19..=29 => if @rng.choice(jobs.first_items(4)) is some(job) { @claim(job, jobs) }
    30..=31 => if @rng.choice(jobs.first_items(4)) is some(job) { @give_up(job) }
    32..=33 => @set_furniture(@pick(kinds))
    34..=37 => {
      elapsed = 20m * (1 + @rng.below(2))
      move_clock(elapsed)
      @now += elapsed
    }
    38 => if @people.swap_remove("cy") is not none {
      expect @sue.delete("/people/{id_of("cy")}").status() == 204
      @claims.retain(((_, name)) => name != "cy")
    }
    39..=40 => @set_carrying_time(@pick(kinds))
    41..=44 => if @rng.choice(jobs) is some(job) { @tick(job) }
    else => {
      kill()
      start([])
    }
  }
}

fn Day.count_in(self, place: Text, kind: Text) -> Int {
  if place == "storage" { @holdings[kind].total - @out(kind) } else { @count(place, kind) }
}

// Whether the job's pieces arrived, and are more than any other place could have given.
fn Day.shows_done(self, was: Day, job: Job) -> Bool {
  var arrived = 0, from_others = 0
  for place in rooms + ["storage"] {
    gain = @count_in(place, job.kind) - was.count_in(place, job.kind)
    if place == job.to { arrived = gain } else if place != job.from { from_others += max(-gain, 0) }
  }

  @holdings == was.holdings and arrived - from_others >= job.count
}

// The id of the last event in the job's room before it's due.
fn Day.event_before(self, job: Job) -> Text? {
  over = @events.keys().filter(id => {
    @events[id].room == job.from and @events[id].ends <= (job.due else @now + 1000h)
  })

  over.max_by(id => @events[id].starts)
}

fn Day.follows_another_event(self, was: Day, job: Job) -> Bool {
  if job.to != "storage" { return false }
  latest = @event_before(job)
  id = was.event_before(job) else return latest is not none
  if job.due is none and latest != id { return true }

  (first, moved) = (was.events[id], @events.get(id) else return false)
  is_passed =
    moved.room == job.from and latest is some(other) and @events[other].starts > moved.starts
  is_passed or moved.starts >= first.ends or (job.due is none and moved.ends <= first.starts)
}

// Ends or moves the claims after a change to the furniture or the events.
fn Day.settle_claims(edit self, was: Day, offered: [Job], jobs: [Job]) {
  lasting = jobs.filter(job => not @follows_another_event(was, job))
  done = offered.filter(job => job.open_now and @shows_done(was, job))
  var kept = Set<(Text, Text)>(), moved = List<(Text, Text)>()
  for (id, name) in @claims {
    claimed = @seen[id]
    same = jobs.first_where(job => {
      (job.kind, job.from, job.to, job.opens)
        == (claimed.kind, claimed.from, claimed.to, claimed.opens)
    })

    if same is some(job)
        and @events != was.events
        and job.to == "storage"
        and job.opens is some(opens)
        and job.due != claimed.due {
      never_due = @now + 1000h
      is_short_notice =
        (job.due else never_due) < min(claimed.due else never_due, max(opens, @now) + 24h)
      if not is_short_notice { moved.push((job.id, name)) }
    } else if lasting.any(job => job.id == id) and not done.any(job => job.id == id) {
      kept.add((id, name))
    }
  }

  moved.retain(((id, _)) => not kept.any(((other, _)) => other == id))
  kept.extend(moved)
  @claims = kept
}

fn Day.check_hall(self) {
  hall = json.parse(@sue.get("/hall").body)
  for number, kind in kinds {
    row = hall.at("furniture").item(number)
    expect row.at("total").int() == @holdings[kind].total
    expect row.at("in_storage").int() == @holdings[kind].total - @out(kind)
    for position, room in rooms {
      shown = hall.at("rooms").item(position).at("furniture").at(kind).opt_int()
      expect (shown else 0) == @count(room, kind)
    }
  }

  // Someone who has been removed isn't named.
  for position, room in rooms {
    shown = hall.at("rooms").item(position).at("last_report").at("by").opt_text()
    expect shown
      == if @reporters.get(room) is some(name) and @people.has(name) { name } else { none }
  }
}

fn Day.check_own_jobs(edit self, jobs: [Job]) {
  name = @pick(@people.keys())
  own = json.decode<JobList>(@people[name].get("/my-jobs").body).jobs
  expect own.sorted_by(job => job.id[..]) == jobs.filter(job => @claims.has((job.id, name)))
  expect own.map(job => job.due else @now + 1000h).is_sorted()
}

// What a room will have once these jobs are done.
fn Day.count_after(self, jobs: [Job], room: Text, kind: Text) -> Int {
  @count(room, kind)
    + jobs.filter(job => job.kind == kind and job.to == room).sum(job => job.count)
    - jobs.filter(job => job.kind == kind and job.from == room).sum(job => job.count)
}

// The first of the events that touch this one, or else itself.
fn Day.first_in_session(self, shown: Changeover, board: Board) -> Changeover {
  event = @events[shown.id]
  previous = board.events.first_where(other => {
    (@events[other.id].room, @events[other.id].ends) == (event.room, event.starts)
  })

  @first_in_session(previous else return shown, board)
}

// Whether an event is sure to be at risk, and whether it may be. They differ only if it touches
// another, since the board doesn't say how much of a job to storage is on its way to them.
fn Day.risk_to(self, shown: Changeover, board: Board) -> (Bool, Bool) {
  if not shown.problems.is_empty() { return (true, true) }

  (event, first) = (@events[shown.id], @first_in_session(shown, board))
  var is_sure = false, is_possible = false
  for job in first.jobs.filter(job => not @crew_for(job).fits) {
    cleared_for = board.events.first_where(other => {
      @events[other.id].room == job.from and other.jobs.has(job)
    })

    changes = if job.to == event.room {
      [-job.count, -job.count]
    } else if cleared_for?.id == first.id {
      [job.count, job.count]
    } else {
      [-job.count, -1]
    }

    count = @count_at(event, job.kind, board.jobs())
    lacks = changes.map(change => not event.is_suited_by(job.kind, max(count + change, 0)))
    if not lacks.has(false) { is_sure = true }
    if lacks.has(true) { is_possible = true }
  }

  (is_sure, is_possible)
}

// What an event's room will have, if every job is done.
fn Day.count_at(self, event: Event, kind: Text, jobs: [Job]) -> Int {
  @count_after(jobs.filter(job => job.due is some(due) and due <= event.starts), event.room, kind)
}

fn Event.is_suited_by(self, kind: Text, count: Int) -> Bool {
  spare = count - (@layout.get(kind) else 0)
  spare == 0 or (spare > 0 and @may_stay.has(kind))
}

fn Day.check_jobs(self, board: Board) {
  jobs = board.jobs()
  for job in jobs {
    (opens, due) = (job.opens else Moment.epoch(), job.due else @now + 1000h)
    expect due > @now and job.open_now == (opens <= @now)
    for _, event in @events {
      if [job.from, job.to].has(event.room) { expect event.ends <= opens or due <= event.starts }
    }

    expect job.heavy == @holdings[job.kind].heavy and job.claimed_by == @claimants(job)
    expect Crew { people: job.people_needed, seconds: job.seconds, fits: job.fits }
      == @crew_for(job)
    expect job.overbooked == @overbooked(job, jobs)
    expect job.people_missing == @people_missing(job, jobs)
  }

  for shown in board.events.filter(shown => @events[shown.id].starts > @now) {
    (is_sure, is_possible) = @risk_to(shown, board)
    expect if shown.status == "at_risk" { is_possible } else { not is_sure }
  }

  offered = json.decode<JobList>(@sue.get("/jobs").body).jobs
  expect offered.sorted_by(job => job.id[..]) == jobs.filter(job => job.open_now)
  expect board.lacking_a_second_person.sorted_by(job => job.id[..])
    == jobs.filter(job => @holdings[job.kind].heavy and @people_missing(job, jobs) > 0)

  // From the rooms as they were reported, the jobs lead to each layout, and at last to empty rooms.
  expect board.events.size == @events.count((_, event) => event.ends > @now)
  for kind in kinds {
    expect rooms.all(room => @count_after(jobs, room, kind) == 0)
    for shown in board.events {
      event = @events[shown.id]
      is_suited = event.is_suited_by(kind, @count_at(event, kind, jobs))
      expect is_suited == not shown.problems.has(Problem { kind })
    }
  }
}

fn new_day(seed: u64) -> Day {
  sue = secretary()
  for room in rooms { expect sue.put("/rooms/{room}", "").status() == 204 }
  people = Map.of(names, name => (name, if name == "sue" { sue } else { volunteer(name) }))
  var day = Day { rng: random.new(seed), sue, people, now: Clock.now() }
  for kind in kinds {
    day.set_furniture(kind)
    day.set_carrying_time(kind)
  }

  day
}

// Checks the server's answers after each of 60 steps.
fn Day.run(edit self, step: fn(edit Day, [Job])) {
  var board = @board()
  for _ in 0..60 {
    (was, offered) = (copy self, board.jobs())
    for job in offered { @seen[job.id] = job }

    step(edit self, offered)
    board = @board()
    if (was.holdings, was.counts, was.events) != (@holdings, @counts, @events) {
      @settle_claims(was, offered, board.jobs())
    }

    @check_hall()
    @check_jobs(board)
    @check_own_jobs(board.jobs())
  }
}

test "the server agrees with what it has been told, all day" (seed: u64) with scenarios {
  set_time_limit(5m)
  with_server(() => {
    var day = new_day(seed)
    day.run((today, jobs) => today.act(jobs))
  })
}

// Hardly anyone is overbooked on an ordinary day.
test "the server agrees with what it has been told when two people try to do everything" (seed: u64)
    with scenarios {
  set_time_limit(5m)
  with_server(() => {
    var day = new_day(seed)
    day.people.retain((name, _) => name == "ann" or name == "sue")
    for _ in 0..16 { day.book(none) }

    day.run((today, jobs) => match today.rng.below(6) {
      0 => today.set_carrying_time(today.pick(kinds))
      1 => today.act(jobs)
      else => if today.rng.choice(jobs) is some(job) { today.claim(job, jobs) }
    })
  })
}

// Runs a day of much carrying on a new server, and returns the board before each step. The events'
// ids are left out, since each server makes up its own. `run` checks the hall.
fn boards_of_day(seed: u64, sends_ticks: Bool) -> List<Board> {
  var boards = List<Board>()
  with_server(() => {
    // The servers don't start at quite the same moment, and the jobs' ids have their times.
    var day = Day {
      ..new_day(seed),
      sends_ticks,
      now: time.parse("2027-03-01T10:00:00Z") else panic("it's a time"),
    }

    // A move is rounded down to a millisecond, and the clock must never be behind the day's time.
    move_clock(day.now - Clock.now() + 1ms)
    for _ in 0..16 { day.book(none) }

    day.run((today, jobs) => {
      var board = today.board()
      for edit shown in board.events {
        shown.id = "{today.events[shown.id].room} at {today.events[shown.id].starts}"
      }

      board.events.sort_by(shown => shown.id[..])
      boards.push(board)
      if today.rng.below(3) > 0 { return today.act(jobs) }
      if today.rng.choice(jobs.filter(job => job.open_now)) is some(job) { today.tick(job) }
    })
  })

  boards
}

test "a day of ticks goes just as it would with reports of the new counts" (seed: u64)
    with scenarios {
  set_time_limit(5m)
  expect boards_of_day(seed, sends_ticks: true) == boards_of_day(seed, sends_ticks: false)
}
