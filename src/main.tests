// Tests of the server as a whole. They find each route by themselves.
import server/access_test { Customer }
import server/request_search
import server/scenarios
import ./scenes { book, id_of, join, report, secretary, volunteer, with_server }

with scenarios

fn set_up_hall(name: Str) -> Customer {
  sue = secretary()
  expect sue.put("/rooms/{name}", "").status() == 204
  expect sue.put("/furniture/{name}-chairs", `{"total":2,"heavy":true}`).status() == 204
  report(sue, "\{\"{name}\":\{\"{name}-chairs\":1\}\}")
  _ = book(sue, name, "19:00", "21:00", "\{\"{name}-chairs\":2\}")
  (helper, stranger, spare) = (volunteer(name), join("{name}-stranger"), volunteer("{name}-spare"))
  path = "/jobs/{helper.get("/jobs").text_at("jobs.0.id")}/claim"
  expect helper.put(path, "").status() == 200 and helper.delete(path).status() == 204
  expect spare.put(path, "").status() == 200
  Customer {
    people: [sue, helper],
    refused: [
      (stranger, "/* except /join /login /logout /healthz"),
      (helper, "/* except /join /login /logout /healthz /hall /reports /events /board /jobs/*"),
      (helper, "POST /events"),
    ],
    leavers: [(spare, sue.new_request("DELETE", "/people/{id_of("{name}-spare")}", ""))],
  }
}

test "each route refuses those whose role is too low" {
  set_time_limit(5m)
  access_test.run(with_server, set_up_hall, [:shared("/*")])
}

// This sends thousands of generated requests, and fails if one breaks a rule in state.stet, causes
// a panic or gets a 500.
test "no sequence of requests breaks a rule" (seed: request_search.Seed) {
  set_time_limit(5m)
  request_search.run(with_server, seed, set_up_hall)
}
