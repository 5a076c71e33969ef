// The route that shows what remains before each event.
import json { Json }
import server/http { Request }
import server/verbs { Verbs }
import ./access { Volunteer }
import ./event { Event }
import ./job { Job, Wait }
import ./jobs { JobView }
import ./planner
import ./state { database, State, Tasks }

pub fn add_routes(edit router: http.Router<Text>) { router.read("GET /board", show) }

// - `at_risk`: it won't get its layout, even if every job is done, or without one that doesn't fit.
// - `waiting`: it has no jobs of its own, and the room will be right once earlier ones are done.
// - `ready`: it has no jobs, and the room was last reported as it needs it.
type Status = under_way | at_risk | jobs_remain | waiting | ready

// Either the pieces don't exist or are in use elsewhere, or the room isn't free to be changed.
type Reason = not_enough | no_time

data Problem { kind: Text, needed: Int, expected: Int, reason: Reason }

data Changeover {
  id: Text,
  title: Text,
  room: Text,
  starts: Moment,
  ends: Moment,
  status: Status,
  jobs: List<JobView>,
  problems: List<Problem>,
}

// `putting_away` has the jobs that no event waits for, and `for_later_events` those that only
// events beyond the board's last day do. `lacking_a_second_person` repeats the heavy jobs, from
// anywhere on the board, that have people missing.
data Board is Json {
  events: List<Changeover>,
  putting_away: List<JobView>,
  for_later_events: List<JobView>,
  lacking_a_second_person: List<JobView>,
}

// This limits what's shown. The plan always looks ahead to the end of the diary.
type Days = Int where 1 <= it <= 36_500
data Wanted is http.Query { days: Days = 14 }

fn show(_: Volunteer, request: Request, wanted: Wanted) -> Board {
  now = Clock.now()
  database.read(request, state => board(state, now, until: now + 24h * wanted.days))
}

// What the plans for all kinds of furniture say about one event.
data Outlook {
  jobs: List<Job> = [],
  problems: List<Problem> = [],
  is_arranged: Bool = true,
  needs_unfit_job: Bool = false,
}

// What the plans say about each event that's shown, by its id, and the other jobs that are shown.
// `tasks` is for all the claimed jobs, shown or not.
data Survey {
  outlooks: Map<Text, Outlook>,
  putting_away: List<Job> = [],
  for_later_events: List<Job> = [],
  tasks: Tasks = Tasks(),
}

spec fn Survey.is_clear(self, state: State, now: Moment) -> Bool {
  (every planned in @putting_away { state.has_time_for(planned, now) })
    and (every planned in @for_later_events { state.has_time_for(planned, now) })
    and every _, outlook in @outlooks {
      every planned in outlook.jobs { state.has_time_for(planned, now) }
    }
}

fn board(state: State, now: Moment, until: Moment) -> Board {
  claim every view in result.putting_away { view.is_faithful(state, now) }
  claim every view in result.for_later_events { view.is_faithful(state, now) }
  claim every view in result.lacking_a_second_person { view.is_faithful(state, now) }
  claim every shown in result.events {
    every view in shown.jobs { view.is_faithful(state, now) }
  }

  // A job lacks a second person just when it's on the board, is heavy, and has people missing.
  claim every view: JobView {
    result.lacking_a_second_person.has(view)
      == (is_listed(view, result.events, result.putting_away + result.for_later_events)
        and state.furniture.row(view.kind)?.is_heavy == true
        and view.people_missing > 0)
  }

  shown = state.unfinished_events(now).filter(((_, event)) => event.starts < until)
  var survey = survey_of(state, shown, now, until), events = List<Changeover>()
  overbookings = state.overbookings_on(survey.tasks.keys(), survey.tasks)
  for (id, event) in shown {
    invariant survey.is_clear(state, now)
    invariant every done in events {
      every view in done.jobs { view.is_faithful(state, now) }
    }

    outlook = survey.outlooks.swap_remove(id) else panic("each event that's shown has an outlook")
    views = jobs.views(state, outlook.jobs, overbookings, now)
    events.push(Changeover {
      id,
      title: event.title,
      room: event.room,
      starts: event.starts,
      ends: event.ends,
      status: status_of(event, outlook, views, now),
      jobs: views,
      problems: outlook.problems,
    })
  }

  putting_away = jobs.views(state, survey.putting_away, overbookings, now)
  for_later_events = jobs.views(state, survey.for_later_events, overbookings, now)
  lacking_a_second_person = lacking_people(events, putting_away + for_later_events)
  Board { events, putting_away, for_later_events, lacking_a_second_person }
}

// Whether the job is shown before one of these events, or among the others.
spec fn is_listed(view: JobView, events: [Changeover], others: [JobView]) -> Bool {
  others.has(view) or any shown in events { shown.jobs.has(view) }
}

// The heavy jobs that lack people, each once, with the most urgent first.
fn lacking_people(events: [Changeover], others: [JobView]) -> List<JobView> {
  claim every view: JobView {
    result.has(view) == (is_listed(view, events, others) and view.heavy and view.people_missing > 0)
  }

  var found = others.filter(view => view.lacks_second_person())
  for done, shown in events {
    invariant every view: JobView {
      found.has(view) == (is_listed(view, events[..done], others) and view.lacks_second_person())
    }

    found.append(shown.jobs.filter(view => view.lacks_second_person()))
  }

  found.sort_by(view => (view.urgency(), view.id[..]))
  found.dedup()
  found
}

fn survey_of(state: State, shown: [(Text, Event)], now: Moment, until: Moment) -> Survey {
  claim result.is_clear(state, now)

  (diary, firsts) = (state.diary(now), firsts_in_runs(shown))
  var survey = Survey { outlooks: Map.of(shown, ((id, _)) => (id, Outlook {})) }
  for (kind, row) in state.furniture.all().to_list() {
    plan = planner.plan(diary, kind, row.stock, now)
    state.add_tasks(edit survey.tasks, kind, plan, now)
    for planned in plan.jobs {
      if planned.window.opens < until {
        if planned.for_events.is_empty() {
          survey.putting_away.push(planned)
        } else if not planned.for_events.any(wait => survey.outlooks.has(wait.event)) {
          survey.for_later_events.push(planned)
        }
      }

      for wait in planned.for_events {
        invariant survey.is_clear(state, now)

        edit outlook = survey.outlooks.get(wait.event) else continue
        outlook.jobs.push(planned)
      }
    }

    doubts = doubts_in(state, plan, now)
    for number, (id, event) in shown {
      edit outlook = survey.outlooks.get(id) else panic("each event that's shown has an outlook")
      if not event.is_suited_by(kind, row.stock.in_room(event.room)) { outlook.is_arranged = false }
      if problem_with(plan, kind, id, event) is some(problem) { outlook.problems.push(problem) }
      if doubts.get(firsts[number]) is some(gains)
          and not gains.all(gain => event.is_suited_by(kind, plan.expected[id] - gain)) {
        outlook.needs_unfit_job = true
      }
    }
  }

  survey
}

// For each event, the id of the one that lists its jobs. That's the first of a run of events that
// touch, or else itself.
fn firsts_in_runs(shown: [(Text, Event)]) -> List<Text> {
  var firsts = List<Text>(), by_end = Map<(Text, Moment), Text>()
  for (id, event) in shown {
    first = by_end.get((event.room, event.starts)) else id
    firsts.push(first)
    by_end[(event.room, event.ends)] = first
  }

  firsts
}

// The least and the most that an event's room gains from a job that doesn't fit, by the id of the
// event that lists it. A layout that can do without either can do without any in between.
fn doubts_in(state: State, plan: planner.Plan, now: Moment) -> Map<Text, [Int; 2]> {
  var doubts = Map<Text, [Int; 2]>()
  for planned in plan.jobs {
    if state.effort_for(planned, now).fits { continue }
    for Wait { event, gain } in planned.for_events {
      edit gains = doubts.get_or_insert(event, [gain, gain])
      gains = [min(gains[0], gain), max(gains[1], gain)]
    }
  }

  doubts
}

fn problem_with(plan: planner.Plan, kind: Str, id: Str, event: Event) -> Problem? {
  expected = plan.expected.get(id) else panic("a plan covers every unfinished event")
  if event.is_suited_by(kind, expected) { return none }

  needed = event.needs(kind)
  reason: Reason = if expected < needed and plan.ran_out.has(id) { :not_enough } else { :no_time }
  Problem { kind, needed, expected, reason }
}

fn status_of(event: Event, outlook: Outlook, views: [JobView], now: Moment) -> Status {
  if event.starts <= now { return :under_way }
  if not outlook.problems.is_empty() or outlook.needs_unfit_job { return :at_risk }
  if not views.is_empty() { return :jobs_remain }
  if outlook.is_arranged { :ready } else { :waiting }
}
