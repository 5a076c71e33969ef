// The routes for jobs. No job is stored: each request works them out from the reports and the
// diary.
import error
import json { Json }
import server/http { Request }
import server/verbs { Verbs }
import ./access { Volunteer }
import ./job { Job }
import ./names { storage }
import ./planner
import ./schedule { Window, distant_future, distant_past }
import ./state { database, Overbookings, State }

pub fn add_routes(edit router: http.Router<Text>) {
  router.read("GET /jobs", list_open)
  router.read("GET /my-jobs", list_claimed)
}

// `opens` is none if nothing has ever stood in the job's way, and `due` if nothing will.
// `overbooked` has those of `claimed_by` who have no time for it, and so don't count as cover.
pub data JobView {
  id: Text,
  kind: Text,
  count: Int,
  from: Text,
  to: Text,
  opens: Moment?,
  due: Moment?,
  open_now: Bool,
  heavy: Bool,
  people_needed: Int,
  seconds: Int,
  fits: Bool,
  claimed_by: List<Text>,
  overbooked: List<Text>,
  people_missing: Int,
}

pub JobView is Json { writes_null = true }

// Whether, going by what it shows, the job can't send anyone to a room during a stored event that's
// under way or still to come.
pub spec fn JobView.avoids_events(self, state: State, now: Moment) -> Bool {
  every id: Text {
    if state.events.row(id) is some(event)
        and event.ends > now
        and event.is_in_range()
        and event.room != storage
        and (event.room == @from or event.room == @to) {
      ((@opens is some(opens) and event.ends <= opens)
          or (@due is some(due) and due <= event.starts))
        and not (@open_now and event.starts <= now)
    }
  }
}

// Whether it says that the job is heavy just when its kind is, and counts as cover just the
// claimants that it doesn't show as overbooked. A heavy job needs two, who are enough if its kind
// takes no time.
pub spec fn JobView.shows_staffing(self, state: State) -> Bool {
  state.furniture.row(@kind) is some(row)
    and row.is_heavy == @heavy
    and @claimed_by.size == state.claims.count_in(:under(@id))
    and @people_missing == max(@people_needed - (@claimed_by.size - @overbooked.size), 0)
    and @people_needed >= (if @heavy { 2 } else { 1 })
    and (if @heavy and not state.has_two_people(@id) { @people_missing > 0 })
    and if row.seconds_each == 0 and state.has_two_people(@id) { @people_missing == 0 }
}

// What's proved of every job that a route sends.
pub spec fn JobView.is_faithful(self, state: State, now: Moment) -> Bool {
  @avoids_events(state, now) and @shows_staffing(state)
}

pub fn JobView.lacks_second_person(self) -> Bool { @heavy and @people_missing > 0 }

pub fn JobView.urgency(self) -> job.Urgency {
  job.urgency(Window { opens: @opens else distant_past, closes: @due else distant_future }, @to)
}

// The most urgent job comes first.
pub fn views(
  state: State,
  take planned: List<Job>,
  overbookings: Overbookings,
  now: Moment,
) -> List<JobView> {
  proved require every next in planned { state.has_time_for(next, now) }
  claim every shown in result { shown.is_faithful(state, now) }
  claim if every next in old planned { next.window.has(now) } {
    every shown in result { shown.open_now }
  }

  planned.sort_by(next => job.urgency(next.window, next.to))
  planned.map(next => view(state, next, overbookings, now))
}

pub fn view(state: State, planned: Job, overbookings: Overbookings, now: Moment) -> JobView {
  proved require state.has_time_for(planned, now)
  claim result.is_faithful(state, now)
  claim result.open_now == (planned.window.opens <= now < planned.window.closes)
  claim result.id == planned.id() and result.people_needed == state.effort_for(planned, now).people
  claim result.overbooked.size
    == if state.is_timed(planned.kind) {
      state.claims.all().under(result.id).keys().count(key => overbookings.has(key))
    } else {
      0
    }

  Job { kind, count, from, to, window, .. } = planned
  id = planned.id()
  needed = state.effort_for(planned, now)
  claimed_by = state.claimants(id)
  overbooked = if state.is_timed(kind) { state.overbooked_for(id, overbookings) } else { [] }
  cover = claimed_by.size - overbooked.size
  JobView {
    id,
    kind,
    count,
    from,
    to,
    opens: if window.opens > distant_past { window.opens } else { none },
    due: if window.closes < distant_future { window.closes } else { none },
    open_now: window.has(now),
    heavy: state.is_heavy(kind),
    people_needed: needed.people,
    seconds: needed.seconds,
    fits: needed.fits,
    claimed_by,
    overbooked,
    people_missing: max(needed.people - cover, 0),
  }
}

// The job that a route's path names, open or not. Fails with 404 if there isn't one.
pub fn with_id(state: State, id: Str, now: Moment) -> Job {
  claim if succeeds { state.has_time_for(result, now) }

  find_job(state, id, now)
    else fail error.not_found("There's no such job now. It may have been done or replanned.")
}

fn find_job(state: State, id: Str, now: Moment) -> Job? {
  claim if result is some(found) { state.has_time_for(found, now) }

  kind = try job.parse_id(id)?.kind
  row = try state.furniture.get(kind)
  planned = planner.plan(state.diary(now), kind, row.stock, now).jobs
  planned.first_where(candidate => candidate.id() == id)
}

data JobList is Json { jobs: List<JobView> }

fn list_open(_: Volunteer, request: Request) -> JobList {
  now = Clock.now()
  database.read(request, state => JobList { jobs: open_views(state, now) })
}

fn open_views(state: State, now: Moment) -> List<JobView> {
  claim every shown in result { shown.open_now and shown.is_faithful(state, now) }

  diary = state.diary(now)
  var open = List<Job>()
  tasks = state.plan_kinds(state.kinds(), diary, now, (_, _, plan) => {
    invariant every next in open { next.window.has(now) and state.has_time_for(next, now) }

    open.append(plan.open_jobs(diary, now))
  })

  overbookings = state.overbookings_on(open.map(next => next.id()), tasks)
  views(state, open, overbookings, now)
}

fn list_claimed(volunteer: Volunteer, request: Request) -> JobList {
  now = Clock.now()
  database.read(request, state => JobList { jobs: claimed_views(state, volunteer.caller.id, now) })
}

fn claimed_views(state: State, member_id: Text, now: Moment) -> List<JobView> {
  claim every shown in result { shown.is_faithful(state, now) }

  // A partner may be overbooked by jobs of any kind that takes time.
  own_kinds = state.kinds_claimed_by([member_id])
  kinds = state.kinds().filter(kind => own_kinds.has(kind) or state.is_timed(kind))
  var claimed = List<Job>()
  tasks = state.plan_kinds(kinds, state.diary(now), now, (_, _, plan) => {
    invariant every next in claimed { state.has_time_for(next, now) }

    claimed.append(plan.jobs.filter(next => state.claims.has((next.id(), member_id))))
  })

  overbookings = state.overbookings_on(claimed.map(next => next.id()), tasks)
  views(state, claimed, overbookings, now)
}
