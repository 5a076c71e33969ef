// The routes for jobs. No job is stored: each request works them out from the reports and the
// diary.
import json { Json }
import server/http { Request }
import server/verbs { Verbs }
import ./access { Volunteer }
import ./job { Job }
import ./planner
import ./schedule { distant_future, distant_past }
import ./state { database, State }

pub fn add_routes(edit router: http.Router<Text>) { router.read("GET /jobs", list_open) }

// `opens` is none if nothing has ever stood in the job's way, and `due` if nothing will.
pub data JobView {
  id: Text,
  kind: Text,
  count: Int,
  from: Text,
  to: Text,
  opens: Moment?,
  due: Moment?,
  open_now: Bool,
  heavy: Bool,
  claimed_by: List<Text>,
  people_missing: Int,
}

pub JobView is Json { writes_null = true }

// The most urgent job comes first.
pub fn views(state: State, take planned: List<Job>, now: Moment) -> List<JobView> {
  job.sort_by_urgency(edit planned)
  planned.map(next => view(state, next, now))
}

pub fn view(state: State, planned: Job, now: Moment) -> JobView {
  Job { kind, count, from, to, window, .. } = planned
  id = planned.id()
  claimed_by = state.claims.all().under(id).values().map(row => copy row.name).sorted()
  JobView {
    id,
    kind,
    count,
    from,
    to,
    opens: if window.opens > distant_past { window.opens } else { none },
    due: if window.closes < distant_future { window.closes } else { none },
    open_now: window.has(now),
    heavy: state.is_heavy(kind),
    claimed_by,
    people_missing: max(state.people_needed(kind) - claimed_by.size, 0),
  }
}

data JobList is Json { jobs: List<JobView> }

fn list_open(_: Volunteer, request: Request) -> JobList {
  now = Clock.now()
  database.read(request, state => {
    diary = state.diary(now)
    open = state.furniture.all()
      .to_list()
      .flat_map(((kind, row)) => { planner.open_jobs(diary, kind, row.stock, now) })

    JobList { jobs: views(state, open, now) }
  })
}
