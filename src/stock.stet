// Where the pieces of one kind of furniture were last reported to be.
import server/store

pub type Count = Int where 0 <= it <= 10_000

pub type Stock {
  pub readonly total: Count = 0,
  pub readonly in_storage: Count = 0,
  in_rooms: Map<Text, Count> = Map(),
}
  // No piece appears or vanishes.
  claim @in_storage + @in_rooms.values().sum() == @total

pub Stock is store.Row

pub fn Stock.empty() -> Stock { Stock {} }

pub fn Stock.in_room(self, room: Str) -> Count { @in_rooms.get(room) else 0 }

// Pieces that are bought go into storage, and those that are written off come out of it. Returns
// false if storage has too few for that.
pub fn Stock.set_total(edit self, total: Count) -> Bool {
  claim result == (total >= old @total - old @in_storage)
  claim if result { @total == total } else { identical(self, old self) }
  claim identical(@in_rooms, old @in_rooms)

  @in_storage = Count.of(@in_storage + total - @total) else return false
  @total = total
  true
}

test "a change in the total is made in storage" {
  var chairs = Stock { total: 10, in_storage: 4, in_rooms: Map.of_pairs([("main", 6)]) }
  expect chairs.set_total(12) and chairs.in_storage == 6
  expect not chairs.set_total(5) and chairs.total == 12
  expect chairs.set_total(6) and chairs.in_storage == 0 and chairs.in_room("main") == 6
}
