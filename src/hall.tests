import server/scenarios { anonymous, stored_rows }
import ./scenes { join, secretary, with_server }

with scenarios

test "the secretary adds a room, and nobody else can" {
  with_server(() => {
    sue = secretary()
    expect anonymous().put("/rooms/main", "").status() == 401
    expect join("ann").put("/rooms/main", "").status() == 403
    for _ in 0..2 { expect sue.put("/rooms/main", "").status() == 204 }
    for name in ["storage", "Main", "a.b"] { expect sue.put("/rooms/{name}", "").status() == 400 }
    expect stored_rows("rooms").size == 1
  })
}

test "a hall has at most 20 rooms" {
  with_server(() => {
    sue = secretary()
    for number in 0..20 { expect sue.put("/rooms/r{number}", "").status() == 204 }
    expect sue.put("/rooms/extra", "").status() == 409
  })
}
