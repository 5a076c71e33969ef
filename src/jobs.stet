// The routes for jobs. No job is stored: each request works them out from the reports and the
// diary.
import json { Json }
import server/http { Request }
import server/verbs { Verbs }
import ./access { Volunteer }
import ./job { Job }
import ./names { storage }
import ./planner
import ./schedule { distant_future, distant_past }
import ./state { database, State }

pub fn add_routes(edit router: http.Router<Text>) { router.read("GET /jobs", list_open) }

// `opens` is none if nothing has ever stood in the job's way, and `due` if nothing will.
pub data JobView {
  id: Text,
  kind: Text,
  count: Int,
  from: Text,
  to: Text,
  opens: Moment?,
  due: Moment?,
  open_now: Bool,
  heavy: Bool,
  claimed_by: List<Text>,
  people_missing: Int,
}

pub JobView is Json { writes_null = true }

// Whether, going by what it shows, the job can't send anyone to a room during a stored event that's
// under way or still to come.
pub spec fn JobView.avoids_events(self, state: State, now: Moment) -> Bool {
  every id: Text {
    if state.events.row(id) is some(event)
        and event.ends > now
        and event.is_in_range()
        and event.room != storage
        and (event.room == @from or event.room == @to) {
      ((@opens is some(opens) and event.ends <= opens)
          or (@due is some(due) and due <= event.starts))
        and not (@open_now and event.starts <= now)
    }
  }
}

// The most urgent job comes first.
pub fn views(state: State, take planned: List<Job>, now: Moment) -> List<JobView> {
  proved require every next in planned { state.has_time_for(next, now) }
  claim every shown in result { shown.avoids_events(state, now) }
  claim if every next in old planned { next.window.has(now) } {
    every shown in result { shown.open_now }
  }

  job.sort_by_urgency(edit planned)
  planned.map(next => view(state, next, now))
}

pub fn view(state: State, planned: Job, now: Moment) -> JobView {
  proved require state.has_time_for(planned, now)
  claim result.avoids_events(state, now)
  claim result.open_now == (planned.window.opens <= now < planned.window.closes)

  Job { kind, count, from, to, window, .. } = planned
  id = planned.id()
  claimed_by = state.claims.all().under(id).values().map(row => copy row.name).sorted()
  JobView {
    id,
    kind,
    count,
    from,
    to,
    opens: if window.opens > distant_past { window.opens } else { none },
    due: if window.closes < distant_future { window.closes } else { none },
    open_now: window.has(now),
    heavy: state.is_heavy(kind),
    claimed_by,
    people_missing: max(state.people_needed(kind) - claimed_by.size, 0),
  }
}

data JobList is Json { jobs: List<JobView> }

fn list_open(_: Volunteer, request: Request) -> JobList {
  now = Clock.now()
  database.read(request, state => JobList { jobs: open_views(state, now) })
}

fn open_views(state: State, now: Moment) -> List<JobView> {
  claim every shown in result { shown.open_now and shown.avoids_events(state, now) }

  diary = state.diary(now)
  var open = List<Job>()
  for (kind, row) in state.furniture.all().to_list() {
    invariant every next in open { next.window.has(now) and state.has_time_for(next, now) }

    open.append(planner.open_jobs(diary, kind, row.stock, now))
  }

  views(state, open, now)
}
