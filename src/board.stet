// The route that shows what remains before each event.
import json { Json }
import server/http { Request }
import server/verbs { Verbs }
import ./access { Volunteer }
import ./event { Event }
import ./job { Job, Wait }
import ./jobs { JobView }
import ./planner
import ./state { database, State, Tasks }
import ./stock { Stock }

pub fn add_routes(edit router: http.Router<Text>) { router.read("GET /board", show) }

// - `at_risk`: it won't get its layout, even if every job is done, or without one that doesn't fit.
// - `waiting`: it has no jobs of its own, and the room will be right once earlier ones are done.
// - `ready`: it has no jobs, and the room was last reported as it needs it.
type Status = under_way | at_risk | jobs_remain | waiting | ready

// Either the pieces don't exist or are in use elsewhere, or the room isn't free to be changed.
type Reason = not_enough | no_time

data Problem { kind: Text, needed: Int, expected: Int, reason: Reason }

data Changeover {
  id: Text,
  title: Text,
  room: Text,
  starts: Moment,
  ends: Moment,
  status: Status,
  jobs: List<JobView>,
  problems: List<Problem>,
}

// `putting_away` has the jobs that no event waits for, and `for_later_events` those that only
// events beyond the board's last day do. `lacking_a_second_person` repeats the heavy jobs, from
// anywhere on the board, that have people missing.
data Board is Json {
  events: List<Changeover>,
  putting_away: List<JobView>,
  for_later_events: List<JobView>,
  lacking_a_second_person: List<JobView>,
}

// This limits what's shown. The plan always looks ahead to the end of the diary.
type Days = Int where 1 <= it <= 36_500
data Wanted is http.Query { days: Days = 14 }

fn show(_: Volunteer, request: Request, wanted: Wanted) -> Board {
  now = Clock.now()
  database.read(request, state => board(state, now, until: now + 24h * wanted.days))
}

// What the plans for all kinds of furniture say about one event.
data Outlook {
  jobs: List<Job> = [],
  problems: List<Problem> = [],
  is_arranged: Bool = true,
  needs_unfit_job: Bool = false,
}

// What the plans say about each event that's shown, by its id, and the other jobs that are shown.
// `tasks` is for all the claimed jobs, shown or not.
data Survey {
  outlooks: Map<Text, Outlook>,
  putting_away: List<Job> = [],
  for_later_events: List<Job> = [],
  tasks: Tasks = Tasks(),
}

spec fn Survey.is_clear(self, state: State, now: Moment) -> Bool {
  (every planned in @putting_away { state.has_time_for(planned, now) })
    and (every planned in @for_later_events { state.has_time_for(planned, now) })
    and every _, outlook in @outlooks {
      every planned in outlook.jobs { state.has_time_for(planned, now) }
    }
}

fn board(state: State, now: Moment, until: Moment) -> Board {
  claim every view in result.putting_away { view.is_faithful(state, now) }
  claim every view in result.for_later_events { view.is_faithful(state, now) }
  claim every view in result.lacking_a_second_person { view.is_faithful(state, now) }
  claim every shown in result.events {
    every view in shown.jobs { view.is_faithful(state, now) }
  }

  // A job lacks a second person just when it's on the board, is heavy, and has people missing.
  claim every view: JobView {
    result.lacking_a_second_person.has(view)
      == (is_listed(view, result.events, result.putting_away + result.for_later_events)
        and state.furniture.row(view.kind)?.is_heavy == true
        and view.people_missing > 0)
  }

  shown = state.unfinished_events(now).filter(((_, event)) => event.starts < until)
  var survey = survey_of(state, shown, now, until), events = List<Changeover>()
  overbookings = state.overbookings_on(survey.tasks.keys(), survey.tasks)
  for (id, event) in shown {
    invariant survey.is_clear(state, now)
    invariant every done in events {
      every view in done.jobs { view.is_faithful(state, now) }
    }

    outlook = survey.outlooks.swap_remove(id) else panic("each event that's shown has an outlook")
    views = jobs.views(state, outlook.jobs, overbookings, now)
    events.push(Changeover {
      id,
      title: event.title,
      room: event.room,
      starts: event.starts,
      ends: event.ends,
      status: status_of(event, outlook, views, now),
      jobs: views,
      problems: outlook.problems,
    })
  }

  putting_away = jobs.views(state, survey.putting_away, overbookings, now)
  for_later_events = jobs.views(state, survey.for_later_events, overbookings, now)
  lacking_a_second_person = lacking_people(events, putting_away + for_later_events)
  Board { events, putting_away, for_later_events, lacking_a_second_person }
}

// Whether the job is shown before one of these events, or among the others.
spec fn is_listed(view: JobView, events: [Changeover], others: [JobView]) -> Bool {
  others.has(view) or any shown in events { shown.jobs.has(view) }
}

// The heavy jobs that lack people, each once, with the most urgent first.
fn lacking_people(events: [Changeover], others: [JobView]) -> List<JobView> {
  claim every view: JobView {
    result.has(view) == (is_listed(view, events, others) and view.heavy and view.people_missing > 0)
  }

  var found = others.filter(view => view.lacks_second_person())
  for done, shown in events {
    invariant every view: JobView {
      found.has(view) == (is_listed(view, events[..done], others) and view.lacks_second_person())
    }

    found.append(shown.jobs.filter(view => view.lacks_second_person()))
  }

  found.sort_by(view => (view.urgency(), view.id[..]))
  found.dedup()
  found
}

fn survey_of(state: State, shown: [(Text, Event)], now: Moment, until: Moment) -> Survey {
  claim result.is_clear(state, now)

  firsts = firsts_in_sessions(shown)
  var survey = Survey { outlooks: Map.of(shown, ((id, _)) => (id, Outlook {})) }
  tasks = state.plan_kinds(state.kinds(), state.diary(now), now, (kind, stock, plan) => {
    invariant survey.is_clear(state, now)

    survey.list_jobs(plan.jobs, until)
    unfit = unfit_gains(state, plan.jobs, now)
    for number, (id, event) in shown {
      edit outlook = survey.outlooks.get(id) else panic("each event that's shown has an outlook")
      outlook.assess(kind, stock, plan, id, event, unfit.get(firsts[number]))
    }
  })

  Survey { ..survey, tasks }
}

// Lists each job before the events that wait for it, or else among the others if it opens in time.
fn Survey.list_jobs(edit self, jobs: [Job], until: Moment) {
  claim every state: State, now: Moment {
    if (old self).is_clear(state, now)
        and every planned in jobs { state.has_time_for(planned, now) } {
      @is_clear(state, now)
    }
  }

  for planned in jobs {
    if planned.window.opens < until {
      if planned.for_events.is_empty() {
        @putting_away.push(planned)
      } else if not planned.for_events.any(wait => @outlooks.has(wait.event)) {
        @for_later_events.push(planned)
      }
    }

    for wait in planned.for_events {
      edit outlook = @outlooks.get(wait.event) else continue
      outlook.jobs.push(planned)
    }
  }
}

// Adds what one kind's plan means for the event. `unfit` is for its session's jobs that don't fit.
fn Outlook.assess(
  edit self,
  kind: Str,
  stock: Stock,
  plan: planner.Plan,
  id: Str,
  event: Event,
  unfit: Gains?,
) {
  if not event.is_suited_by(kind, stock.in_room(event.room)) { @is_arranged = false }
  if problem_with(plan, kind, id, event) is some(problem) { @problems.push(problem) }
  if unfit is some(gains) and not gains.can_be_missed(event, kind, plan.expected[id]) {
    @needs_unfit_job = true
  }
}

// The least and the most pieces that a room gains from any one of some jobs. A job that clears the
// room has a negative gain.
data Gains { least: Int, most: Int }

// Whether an event that expects this many pieces would have its layout without any one of the jobs.
// One that can do without the least and the most can do without any in between.
fn Gains.can_be_missed(self, event: Event, kind: Str, expected: Int) -> Bool {
  event.is_suited_by(kind, expected - @least) and event.is_suited_by(kind, expected - @most)
}

// What's gained from the jobs that don't fit, by the id of the event that lists them.
fn unfit_gains(state: State, jobs: [Job], now: Moment) -> Map<Text, Gains> {
  var by_event = Map<Text, Gains>()
  for planned in jobs {
    if state.effort_for(planned, now).fits { continue }
    for Wait { event, gain } in planned.for_events {
      edit gains = by_event.get_or_insert(event, Gains { least: gain, most: gain })
      gains = Gains { least: min(gains.least, gain), most: max(gains.most, gain) }
    }
  }

  by_event
}

// For each event, the id of the one that lists its jobs. That's the first of its session.
fn firsts_in_sessions(shown: [(Text, Event)]) -> List<Text> {
  var firsts = List<Text>(), by_end = Map<(Text, Moment), Text>()
  for (id, event) in shown {
    first = by_end.get((event.room, event.starts)) else id
    firsts.push(first)
    by_end[(event.room, event.ends)] = first
  }

  firsts
}

fn problem_with(plan: planner.Plan, kind: Str, id: Str, event: Event) -> Problem? {
  expected = plan.expected.get(id) else panic("a plan covers every unfinished event")
  if event.is_suited_by(kind, expected) { return none }

  needed = event.needs(kind)
  reason: Reason = if expected < needed and plan.ran_out.has(id) { :not_enough } else { :no_time }
  Problem { kind, needed, expected, reason }
}

fn status_of(event: Event, outlook: Outlook, views: [JobView], now: Moment) -> Status {
  if event.starts <= now { return :under_way }
  if not outlook.problems.is_empty() or outlook.needs_unfit_job { return :at_risk }
  if not views.is_empty() { return :jobs_remain }
  if outlook.is_arranged { :ready } else { :waiting }
}
