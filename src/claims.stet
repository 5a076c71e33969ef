// The routes by which a volunteer takes a job, or gives it up.
import error
import server/http { Request, Response }
import server/verbs { Verbs }
import ./access { Volunteer }
import ./job { Job }
import ./jobs { JobView }
import ./planner
import ./state { Claim, database, State }

pub fn add_routes(edit router: http.Router<Text>) {
  router.write("PUT /jobs/:id/claim", take_job)
  router.write("DELETE /jobs/:id/claim", give_up)
}

// A job can be claimed before its window opens, so that a second person can be found in time.
fn take_job(volunteer: Volunteer, request: Request, id: Str) -> Response {
  database.write(request, volunteer.caller, (state, tx) => {
    wanted = find_job(state, id, tx.now)
      else fail error.not_found("There's no such job now. It may have been done or replanned.")

    // A new claim is weighed with the caller's others once it's stored. Refusing it undoes that.
    key = (Text(id), tx.user_id)
    is_new = not state.claims.has(key)
    if is_new {
      name = tx.members.get(tx.user_id)?.name else panic("the caller is a member")
      state.claims.insert(key, Claim { kind: wanted.kind, name })
    }

    overbookings = state.overbookings_on([key.0], state.tasks_around(wanted, tx.now))
    shown = jobs.view(state, wanted, overbookings, tx.now)
    if is_new { check_new_claim(shown, is_too_busy: overbookings.has(key)) }
    http.json_of(200, shown)
  })
}

// `shown` is the job as it would be with the new claim.
fn check_new_claim(shown: JobView, is_too_busy: Bool) {
  others = shown.claimed_by.size - shown.overbooked.size - if is_too_busy { 0 } else { 1 }
  if others >= shown.people_needed {
    fail error.conflict("That job has enough people.", code: "taken")
  }

  if is_too_busy {
    fail error.conflict("Your other jobs leave you no time for that one.", code: "too_busy")
  }
}

fn find_job(state: State, id: Str, now: Moment) -> Job? {
  claim if result is some(found) { state.has_time_for(found, now) }

  kind = job.kind_in_id(id)
  row = try state.furniture.get(kind)
  planned = planner.plan(state.diary(now), kind, row.stock, now).jobs
  planned.first_where(candidate => candidate.id() == id)
}

fn give_up(volunteer: Volunteer, request: Request, id: Str) -> Response {
  database.write(request, volunteer.caller, (state, tx) => {
    if not state.claims.has((id, tx.user_id)) {
      fail error.not_found("You haven't claimed that job.")
    }

    state.claims.remove((id, tx.user_id))
    http.empty(204)
  })
}
