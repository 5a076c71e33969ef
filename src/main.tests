// Tests of the server as a whole. They find each route by themselves.
import server/access_test { Customer }
import server/request_search
import server/scenarios { anonymous }
import server/two_worlds
import ./scenes {
  book, event_json, id_of, join, open_hall, report, secretary, volunteer, with_server,
}

with scenarios

fn set_up_hall(name: Str) -> Customer {
  sue = secretary()
  (annex, chairs, mats) = ("{name}-annex", "{name}-chairs", "{name}-mats")
  for room in [Text(name), annex] { expect sue.put("/rooms/{room}", "").status() == 204 }
  expect sue.put("/furniture/{chairs}", `{"total":80,"heavy":true}`).status() == 204
  expect sue.put("/furniture/{mats}", `{"total":2,"heavy":false}`).status() == 204
  report(sue, "\{\"{name}\":\{\"{chairs}\":1,\"{mats}\":1\},\"{annex}\":\{\"{mats}\":1\}\}")

  // The job needs many chairs, so that ticking a few off leaves it there for the other routes.
  (layout, may_stay) = ("\{\"{chairs}\":80,\"{mats}\":1\}", "[\"{chairs}\",\"{mats}\"]")
  id = book(sue, name, 0, "19:00", "21:00", layout, may_stay)
  expect sue.put("/events/{id}", event_json(name, 0, "19:00", "22:00", layout, may_stay)).status()
    == 200

  removed = volunteer("{name}-removed")
  expect sue.delete("/people/{id_of("{name}-removed")}").status() == 204
  (helper, stranger, spare) = (volunteer(name), join("{name}-stranger"), volunteer("{name}-spare"))
  job = "/jobs/{helper.get("/jobs").text_at("jobs.0.id")}"
  expect helper.post("{job}/done", `{"count":1}`).status() == 204
  path = "{job}/claim"
  expect helper.put(path, "").status() == 200 and helper.delete(path).status() == 204
  expect spare.put(path, "").status() == 200
  Customer {
    people: [sue, helper],
    refused: [
      (stranger, "/* except /join /login /logout /healthz"),
      (removed, "/* except /join /login /healthz"),
      (
        helper,
        "/* except /join /login /logout /healthz /hall /reports /events /board /jobs/* /my-jobs",
      ),
      (helper, "POST /events"),
    ],
    leavers: [(spare, sue.new_request("DELETE", "/people/{id_of("{name}-spare")}", ""))],
  }
}

test "each route refuses those whose role is too low" {
  set_time_limit(5m)
  access_test.run(with_server, set_up_hall, [:shared("/*")])
}

test "a stranger can't tell what's on at the hall, or what's in it" {
  set_time_limit(5m)
  (path, body) = each(
    ("/events", event_json("main", 0, "19:00", "21:00", `{"chairs":60}`)),
    ("/reports", `{"rooms":{"main":{"chairs":60}}}`),
  )

  two_worlds.run(with_server, worlds => {
    (sue, stranger) = (open_hall(), join("ann"))
    known = book(sue, "annex", 0, "10:00", "11:00")
    outsiders = [stranger, anonymous()]
    _ = worlds.secretly(owner: sue, outsiders: outsiders, () => sue.post(path, body))

    // A 409 for any of these would give the secret away.
    clashing = event_json("main", 0, "20:00", "22:00")
    for outsider in outsiders {
      _ = outsider.post("/events", clashing)
      _ = outsider.put("/events/{known}", clashing)
      _ = outsider.delete("/rooms/main")
    }
  })
}

// This sends thousands of generated requests, and fails if one breaks a rule in rules.stet, causes
// a panic or gets a 500.
test "no sequence of requests breaks a rule" (seed: request_search.Seed) {
  set_time_limit(5m)
  request_search.run(with_server, seed, set_up_hall)
}
