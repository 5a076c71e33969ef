// The routes by which a volunteer takes a job, or gives it up.
import error
import server/http { Request, Response }
import server/verbs { Verbs }
import ./access { Volunteer }
import ./job { Job }
import ./jobs { JobView }
import ./state { Claim, database, State }

pub fn add_routes(edit router: http.Router<Text>) {
  router.write("PUT /jobs/:id/claim", take_job)
  router.write("DELETE /jobs/:id/claim", give_up)
}

// A job can be claimed before its window opens, so that a second person can be found in time.
fn take_job(volunteer: Volunteer, request: Request, id: Str) -> Response {
  database.write(request, volunteer.caller, (state, tx) => {
    wanted = jobs.with_id(state, id, tx.now)
    name = tx.members.get(tx.user_id)?.name else panic("the caller is a member")
    http.json_of(200, join(edit state, wanted, tx.user_id, name, tx.now))
  })
}

// A new claim is stored first, so that it's weighed with the member's others. The change has to be
// dropped if this fails.
fn join(edit state: State, wanted: Job, member_id: Text, name: Text, now: Moment) -> JobView {
  proved require state.has_time_for(wanted, now)
  claim if succeeds { result.is_faithful(state, now) }

  // A new claim is accepted just when its holder has time for the job, and is needed on it.
  claim succeeds
    == ((old state).claims.row((wanted.id(), member_id)) is not none or {
      overbookings = state.overbookings_around(wanted, now)
      idle = state.claims.all().under(wanted.id()).keys().count(key => overbookings.has(key))
      not overbookings.has((wanted.id(), member_id))
        and state.claims.count_in(:under(wanted.id())) - idle
          <= state.effort_for(wanted, now).people
    })

  key = (wanted.id(), member_id)
  is_new = not state.claims.has(key)
  if is_new { state.claims.insert(key, Claim { kind: wanted.kind, name }) }

  overbookings = state.overbookings_around(wanted, now)
  shown = jobs.view(state, wanted, overbookings, now)
  if not is_new { return shown }

  is_too_busy = overbookings.has(key)
  others = shown.claimed_by.size - shown.overbooked.size - if is_too_busy { 0 } else { 1 }
  if others >= shown.people_needed {
    fail error.conflict("That job has enough people.", code: "taken")
  }

  if is_too_busy {
    fail error.conflict("Your other jobs leave you no time for that one.", code: "too_busy")
  }

  shown
}

fn give_up(volunteer: Volunteer, request: Request, id: Str) -> Response {
  database.write(request, volunteer.caller, (state, tx) => {
    if not state.claims.has((id, tx.user_id)) {
      fail error.not_found("You haven't claimed that job.")
    }

    state.claims.remove((id, tx.user_id))
    http.empty(204)
  })
}
