import server/scenarios
import ./scenes { id_of, join, secretary, with_server }

with scenarios

test "someone who joins waits until the secretary admits them" {
  with_server(() => {
    (sue, ann) = (secretary(), join("ann"))
    path = "/people/{id_of("ann")}"
    expect sue.get("/people").body.contains(`"name":"ann","role":"waiting"`)
    expect ann.post("{path}/admit", "").status() == 403
    expect sue.post("{path}/admit", "").status() == 204
    expect sue.get("/people").body.contains(`"name":"ann","role":"volunteer"`)
    expect ann.get("/people").status() == 403

    expect sue.delete(path).status() == 204
    expect ann.get("/people").status() == 401
    expect sue.post("{path}/admit", "").status() == 404
  })
}

test "the secretary can't be demoted or removed" {
  with_server(() => {
    (sue, path) = (secretary(), "/people/{id_of("sue")}")
    expect sue.post("{path}/admit", "").status() == 403
    expect sue.delete(path).status() == 403
  })
}
