// The route by which a volunteer says how they left the rooms. Nothing else moves furniture.
import error
import json { Json }
import server/http { Request, Response }
import server/verbs { Verbs }
import ./access { Volunteer }
import ./state { database, LastReport, State }
import ./stock { Count }

pub fn add_routes(edit router: http.Router<Text>) { router.write("POST /reports", take_report) }

// How many pieces are now in each room, by room and then by kind. What it leaves out stays as it
// was, so two people who work on different kinds in one room don't undo each other's reports.
data Report is Json { rooms: Map<Text, Map<Text, Count>> }

fn take_report(volunteer: Volunteer, request: Request, sent: Report) -> Response {
  database.write(request, volunteer.caller, (state, tx) => {
    record(edit state, sent, LastReport { by: tx.user_id, at: tx.now })
    http.empty(204)
  })
}

fn record(edit state: State, sent: Report, last_report: LastReport) {
  // A kind's rooms are counted together, so that pieces can go straight from one to another.
  var by_kind = Map<Text, Map<Text, Count>>()
  for room, counts in sent.rooms {
    is_known = state.rooms.update(room, row => { row.last_report = last_report })
    error.check(
      is_known,
      "That room isn't one of the hall's. Storage needs no report.",
      code: "unknown_room",
    )
    error.check(not counts.is_empty(), "Give a count for each room.", code: "empty_report")
    for kind, count in counts { by_kind.get_or_insert(kind, Map()).put(room, count) }
  }

  error.check(not by_kind.is_empty(), "Name at least one room.", code: "empty_report")
  for kind, counts in by_kind {
    var row = state.furniture.get(kind)
      else fail error.bad_request("The hall has no such furniture.", code: "unknown_furniture")
    if not row.stock.recount(counts) {
      too_many = error.conflict(
        "The rooms would have more than the {row.stock.total} that the hall owns. If some came from another room, report that room too.",
        code: "too_many",
      )

      fail error.with_field(too_many, kind)
    }

    state.furniture.put(kind, row)
  }
}
