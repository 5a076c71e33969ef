import random
import tasks
import server/scenarios { TestClient, anonymous, start }
import ./scenes { book, id_of, join, log_in, open_hall, report, secretary, volunteer, with_server }

with scenarios

test "someone who joins waits until the secretary admits them" {
  with_server(() => {
    (sue, ann) = (secretary(), join("ann"))
    path = "/people/{id_of("ann")}"
    expect sue.get("/people").body.contains(`"name":"ann","role":"waiting"`)
    expect ann.post("{path}/admit", "").status() == 403
    expect sue.post("{path}/admit", "").status() == 204
    expect sue.get("/people").body.contains(`"name":"ann","role":"volunteer"`)
    expect ann.get("/people").status() == 403

    expect sue.delete(path).status() == 204
    expect ann.get("/people").status() == 401
    expect sue.post("{path}/admit", "").status() == 404
  })
}

test "the secretary can't be demoted or removed" {
  with_server(() => {
    (sue, path) = (secretary(), "/people/{id_of("sue")}")
    expect sue.post("{path}/admit", "").status() == 403
    expect sue.delete(path).status() == 403
  })
}

fn restart_with_secretary(name: Str) {
  start(["SECRETARY_NAME={name}", "SECRETARY_PASSWORD={name} password"])
}

test "a new secretary removes the old one, and takes over the hall" {
  with_server(() => {
    sue = open_hall()
    _ = book(sue, "main", 1, "10:00", "11:00", `{"mats":12}`)
    report(sue, `{"main":{"mats":2}}`)
    expect sue.put("/jobs/{sue.get("/jobs").text_at("jobs.0.id")}/claim", "").status() == 200
    events = sue.get("/events").body

    restart_with_secretary("tom")
    tom = log_in("tom")
    for client in [sue, tom] {
      expect client.delete("/people/{id_of("tom")}").status() == 403
    }

    expect tom.delete("/people/{id_of("sue")}").status() == 204
    expect sue.get("/board").status() == 401
    expect tom.get("/jobs").json_at("jobs.0.claimed_by") == "[]"
    expect tom.get("/events").body == events
    expect tom.get("/hall").json_at("rooms.1.furniture") == `{"mats":2}`

    _ = book(tom, "annex", 1, "10:00", "11:00")
    ann = join("ann")
    expect tom.post("/people/{id_of("ann")}/admit", "").status() == 204
    expect ann.get("/board").status() == 200
  })
}

// Everyone's name and role, as in "sue secretary", in the order of their names.
fn roles(sue: TestClient) -> List<Text> {
  shown = sue.get("/people")
  List
    .filled_by(shown.int_at("people.size"), number => {
      "{shown.text_at("people.{number}.name")} {shown.text_at("people.{number}.role")}"
    })
    .sorted()
}

test "a secretary's name that a volunteer had is never tried again, even once they're removed" {
  with_server(() => {
    (sue, _, _) = (secretary(), volunteer("ann"), volunteer("bob"))
    restart_with_secretary("ann")
    expect roles(sue) == ["ann volunteer", "bob volunteer", "sue secretary"]

    expect sue.delete("/people/{id_of("ann")}").status() == 204
    restart_with_secretary("ann")
    expect roles(sue) == ["bob volunteer", "sue secretary"]
    expect anonymous().post("/login", "name=ann&password=ann+password", :form).status() == 401
  })
}

test "when three secretaries all try to remove one another at once, the newest is left" {
  with_server(() => {
    var accounts: List<(TestClient, Text)> = [(secretary(), id_of("sue"))]
    for name in ["tom", "una"] {
      restart_with_secretary(name)
      accounts.push((log_in(name), id_of(name)))
    }

    _ = simulate(only: [], () => {
      tasks.map_index(9, i => accounts[i / 3].0.delete("/people/{accounts[i % 3].1}").status())
    })

    expect accounts.map(((client, _)) => client.get("/people").status()) == [401, 401, 200]
  })
}

const names: List<Text> = ["sue", "tom", "una", "al", "bea"]

test "a secretary can remove just those who came before them, and can demote none" (seed: u64) {
  set_time_limit(5m)
  with_server(() => {
    // `accounts` has everyone who has been a secretary, in order, and `serving` those who still
    // are.
    var rng = random.new(seed), accounts: List<(TestClient, Text)> = [(secretary(), id_of("sue"))]
    var serving = Set.of([0])
    for _ in 0..60 {
      // The server restarts with the next name, or with one that it has had.
      if rng.below(4) == 0 {
        number = rng.below(min(accounts.size + 1, names.size))
        restart_with_secretary(names[number])
        if number < accounts.size { continue }
        accounts.push((log_in(names[number]), id_of(names[number])))
        serving.add(number)
      }

      (caller, other, removes) =
        (rng.below(accounts.size), rng.below(accounts.size), rng.below(2) == 0)
      (client, path) = (accounts[caller].0, "/people/{accounts[other].1}")
      reply = if removes { client.delete(path) } else { client.post("{path}/admit", "") }
      expected = match (serving.has(caller), serving.has(other)) {
        (false, _) => 401
        (true, false) => 404
        (true, true) => if removes and other < caller { 204 } else { 403 }
      }

      expect reply.status() == expected
      if expected == 204 { _ = serving.swap_remove(other) }
    }

    newest = accounts[accounts.size - 1].0
    expect newest.get("/people").body.count(`"role":"secretary"`) == serving.size
  })
}
