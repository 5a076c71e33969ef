// How many people the planned jobs need, and which of their claimants have time for them.
part of state

pub fn State.effort_for(self, planned: Job, now: Moment) -> Effort {
  claim @furniture.row(planned.kind) is some(row)
    and result.people >= (if row.is_heavy { 2 } else { 1 })
    and if row.seconds_each == 0 {
      result.people == if row.is_heavy { 2 } else { 1 }
    }

  (is_heavy, seconds_each) = @furniture.read(planned.kind, row => (row.is_heavy, row.seconds_each))
    else panic("a job's kind is one of the hall's")
  effort.effort_of(planned.count, is_heavy, seconds_each, planned.time(now).map(it => it.length()))
}

// Whether the hall has this kind, and it takes any time to carry.
pub fn State.is_timed(self, kind: Str) -> Bool {
  @furniture.read(kind, row => row.seconds_each > 0) == true
}

// What a job asks of each claimant, or none if it doesn't count toward their time.
fn State.task_for(self, planned: Job, now: Moment) -> Task? {
  time = try planned.time(now)
  seconds = @effort_for(planned, now).seconds
  if seconds == 0 { return none }
  Task { time, takes: min(Duration.from_seconds(seconds), time.length()) }
}

// What claimed jobs ask of each claimant, by the jobs' ids. A job that's been missed is in no plan,
// and so isn't here.
pub type Tasks = Map<Text, Task>

// Plans each of these kinds, and returns the tasks of their claimed jobs. `visit` gets each plan in
// turn, so that a route needn't make it again, or hold them all at once.
pub inline fn State.plan_kinds(
  self,
  kinds: [Text],
  diary: Diary,
  now: Moment,
  visit: fn(Text, Stock, planner.Plan),
) -> Tasks {
  var tasks = Tasks()
  for kind in kinds {
    stock = @furniture.get(kind)?.stock else panic("only the hall's kinds are planned")
    plan = planner.plan(diary, kind, stock, now)
    if @is_timed(kind) { @add_tasks(edit tasks, plan.jobs, now) }
    visit(kind, stock, plan)
  }

  tasks
}

fn State.add_tasks(self, edit tasks: Tasks, jobs: [Job], now: Moment) {
  for planned in jobs {
    id = planned.id()
    if @claims.count_under(id) > 0 and @task_for(planned, now) is some(task) { tasks[id] = task }
  }
}

// Has at least those that are on this job. It plans only the kinds that its claimants have claimed.
pub fn State.overbookings_around(self, planned: Job, now: Moment) -> Overbookings {
  claim if not @is_timed(planned.kind) { result.is_empty() }

  if @task_for(planned, now) is none { return Overbookings() }

  member_ids = @claims.all().under(planned.id()).keys().map(key => copy key.1)
  kinds = @kinds_claimed_by(member_ids).keys().filter(kind => @is_timed(kind))
  tasks = @plan_kinds(kinds, @diary(now), now, (_, _, _) => {})
  @overbookings_on([planned.id()], tasks)
}

// Claims whose holders are overbooked for their jobs.
pub type Overbookings = Set<ClaimKey>

// Has at least those that are on these jobs, if `tasks` has all of their claimants'.
pub fn State.overbookings_on(self, job_ids: [Text], tasks: Tasks) -> Overbookings {
  var member_ids = Set<Text>(), found = Overbookings()
  for id in job_ids.filter(id => tasks.has(id)) {
    for key in @claims.all().under(id).keys() { member_ids.add(key.1) }
  }

  for member_id in member_ids {
    held = @claims_of(member_id).filter_map(key => (copy key, try tasks.get(key.0)))
    found.extend(overbooked_among(held))
  }

  found
}

// Takes each of one person's claims that has a task.
fn overbooked_among(held: [(ClaimKey, Task)]) -> List<ClaimKey> {
  spec all = held.map(it => it.1)
  claim every key: ClaimKey {
    result.has(key) == any it in held { it.0 == key and workload.is_overbooked(all, it.1) }
  }

  in_order = held.sorted_by(it => it.1.time.closes)
  tasks = in_order.map(it => it.1)
  flags = workload.overbooked(tasks)
  prove every i, it in in_order { flags[i] == workload.is_overbooked(all, it.1) }
  var found = List<ClaimKey>()
  for number, (key, _) in in_order {
    invariant every other: ClaimKey {
      found.has(other) == any i in 0..number { in_order[i].0 == other and flags[i] }
    }

    if flags[number] { found.push(key) }
  }

  found
}

// The names of those who are overbooked for this job, in order.
pub fn State.overbooked_for(self, job_id: Text, overbookings: Overbookings) -> List<Text> {
  claim result.size == @claims.all().under(job_id).keys().count(key => overbookings.has(key))
  claim result.size <= @claims.count_in(:under(job_id))
  claim if overbookings.is_empty() { result.is_empty() }

  keys = @claims.all().under(job_id).keys().filter(key => overbookings.has(key))
  keys.map(key => @claims.get(key)?.name else panic("a walk has only stored claims")).sorted()
}
