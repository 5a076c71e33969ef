// How many people the planned jobs need.
part of state

pub fn State.effort_for(self, planned: Job, now: Moment) -> Effort {
  (is_heavy, seconds_each) = @furniture.read(planned.kind, row => (row.is_heavy, row.seconds_each))
    else panic("a job's kind is one of the hall's")
  effort.effort_of(planned.count, is_heavy, seconds_each, planned.time(now).map(it => it.length()))
}

// Whether the hall has this kind, and it takes any time to carry.
fn State.is_timed(self, kind: Str) -> Bool {
  @furniture.read(kind, row => row.seconds_each > 0) == true
}
