// How many people the planned jobs need, and which of their claimants have time for them.
part of state

pub fn State.effort_for(self, planned: Job, now: Moment) -> Effort {
  (is_heavy, seconds_each) = @furniture.read(planned.kind, row => (row.is_heavy, row.seconds_each))
    else panic("a job's kind is one of the hall's")
  effort.effort_of(planned.count, is_heavy, seconds_each, planned.time(now).map(it => it.length()))
}

// Whether the hall has this kind, and it takes any time to carry.
fn State.is_timed(self, kind: Str) -> Bool {
  @furniture.read(kind, row => row.seconds_each > 0) == true
}

// What a job asks of each claimant, or none if it doesn't count toward their time.
fn State.task_for(self, planned: Job, now: Moment) -> Task? {
  time = try planned.time(now)
  seconds = @effort_for(planned, now).seconds
  if seconds == 0 { return none }
  Task { time, takes: min(Duration.from_seconds(seconds), time.length()) }
}

// The tasks of these jobs, by id. A job that's been missed is in no plan, and so has none.
fn State.tasks_for(self, job_ids: Set<Text>, now: Moment) -> Map<Text, Task> {
  var tasks = Map<Text, Task>()
  kinds = job.kinds_in_ids(job_ids).keys().filter(kind => @is_timed(kind))
  if kinds.is_empty() { return tasks }

  diary = @diary(now)
  for kind in kinds {
    row = @furniture.get(kind) else panic("a timed kind is one of the hall's")
    for planned in planner.plan(diary, kind, row.stock, now).jobs {
      id = planned.id()
      if job_ids.has(id) and @task_for(planned, now) is some(task) { tasks[id] = task }
    }
  }

  tasks
}

// Claims whose holders are overbooked for their jobs.
pub type Overbookings = Set<ClaimKey>

// This plans each kind that these people have claimed, so call it once in a request.
fn State.overbookings_of(self, member_ids: Set<Text>, now: Moment) -> Overbookings {
  held = member_ids.map(id => @claims_of(id))
  tasks = @tasks_for(Set.of(held.flat_map(keys => keys.map(key => copy key.0))), now)
  var found = Overbookings()
  for keys in held {
    own = keys.filter(key => tasks.has(key.0)).sorted_by(key => tasks[key.0].time.closes)
    for number, is_overbooked in workload.overbooked(own.map(key => tasks[key.0])) {
      if is_overbooked { found.add(own[number]) }
    }
  }

  found
}

pub fn State.all_overbookings(self, now: Moment) -> Overbookings {
  @overbookings_of(Set.of(@claims.all().map(row => copy row.key().1)), now)
}

// Has at least those that are on these jobs.
pub fn State.overbookings_on(self, jobs: [Job], now: Moment) -> Overbookings {
  var member_ids = Set<Text>()
  for planned in jobs {
    if @task_for(planned, now) is none { continue }
    for key in @claims.all().under(planned.id()).keys() { member_ids.add(key.1) }
  }

  @overbookings_of(member_ids, now)
}

// The names of those who are overbooked for this job, in order.
pub fn State.overbooked_for(self, planned: Job, overbookings: Overbookings) -> List<Text> {
  if not @is_timed(planned.kind) { return [] }

  rows = @claims.all().under(planned.id()).to_list()
  rows.filter(((key, _)) => overbookings.has(key)).map(((_, row)) => copy row.name).sorted()
}
