// Where the pieces of one kind of furniture were last reported to be.
import server/store
import ./names { storage }

pub type Count = Int where 0 <= it <= 10_000

pub type Stock {
  pub readonly total: Count = 0,
  pub readonly in_storage: Count = 0,
  in_rooms: Map<Text, Count> = Map(),
}
  // No piece appears or vanishes.
  claim @in_storage + @in_rooms.values().sum() == @total

pub Stock is store.Row

pub fn Stock.empty() -> Stock { Stock {} }

pub fn Stock.in_room(self, room: Str) -> Count { @in_rooms.get(room) else 0 }

// The rooms that have any.
pub fn Stock.rooms(self) -> List<Text> { @in_rooms.keys() }

pub fn Stock.in_place(self, place: Str) -> Count {
  if place == storage { @in_storage } else { @in_room(place) }
}

// How many pieces must have gone from one place to another, to get from the earlier counts to
// these. Any that could have gone to a third place, or been written off, don't count.
pub fn Stock.carried_since(self, earlier: Stock, from: Str, to: Str) -> Int {
  gains = (@rooms() + [storage]).sum(place => max(@in_place(place) - earlier.in_place(place), 0))
  arrived = max(@in_place(to) - earlier.in_place(to), 0)
  left = earlier.in_place(from) - @in_place(from)
  (left - (gains - arrived)).clamp(0, arrived)
}

// Pieces that are bought go into storage, and those that are written off come out of it. Returns
// false if storage has too few for that.
pub fn Stock.set_total(edit self, total: Count) -> Bool {
  claim result == (total >= old @total - old @in_storage)
  claim if result { @total == total } else { identical(self, old self) }
  claim identical(@in_rooms, old @in_rooms)

  @in_storage = Count.of(@in_storage + total - @total) else return false
  @total = total
  true
}

// How many more pieces these counts put in their rooms than were there.
pub spec fn Stock.extra_in(self, counts: Map<Text, Count>) -> Int {
  counts.entry_list().sum(entry => entry.value - @in_room(entry.key))
}

// The same, for counts that name no rooms but these two.
pub proof fn Stock.extra_in_two(self, counts: Map<Text, Count>, one: Text, other: Text) {
  require one != other, every room, _ in counts { room == one or room == other }
  claim @extra_in(counts)
    == (if counts.get(one) is some(count) { count - @in_room(one) } else { 0 })
      + (if counts.get(other) is some(count) { count - @in_room(other) } else { 0 })
}

// Takes new counts for some rooms. Storage makes up the difference. Returns false if the rooms
// would then have more pieces than there are.
pub fn Stock.recount(edit self, counts: Map<Text, Count>) -> Bool {
  claim result == ((old self).extra_in(counts) <= old @in_storage)
  claim @total == old @total
  claim if not result { identical(self, old self) }
  claim if result {
    every room: Text {
      @in_room(room) == (counts.get(room) else (old self).in_room(room))
    }
  }

  var in_rooms = copy @in_rooms
  for room, count in counts {
    invariant in_rooms.values().sum()
        + _rest.entry_list().sum(entry => entry.value - @in_room(entry.key))
      == @in_rooms.values().sum() + @extra_in(counts)
    invariant every name: Text {
      (in_rooms.get(name) else 0)
        == if counts.has(name) and not _rest.has(name) {
          counts.get(name) else 0
        } else {
          @in_room(name)
        }
    }

    if count > 0 { in_rooms[room] = count } else { _ = in_rooms.swap_remove(room) }
  }

  @in_storage = Count.of(@total - in_rooms.values().sum()) else return false
  @in_rooms = in_rooms
  true
}

test "a change in the total is made in storage" {
  var chairs = Stock { total: 10, in_storage: 4, in_rooms: Map.of_pairs([("main", 6)]) }
  expect chairs.set_total(12) and chairs.in_storage == 6
  expect not chairs.set_total(5) and chairs.total == 12
  expect chairs.set_total(6) and chairs.in_storage == 0 and chairs.in_room("main") == 6
}

test "a recount is accepted just when the pieces exist" {
  (main, annex) = (each(0..=5), each(0..=5))
  var chairs = Stock { total: 5, in_rooms: Map.of_pairs([("main", 4), ("stage", 1)]) }
  is_accepted = chairs.recount(Map.of_pairs([("annex", Count(annex)), ("main", Count(main))]))
  expect is_accepted == (main + annex <= 4)
  expect chairs.in_storage == if is_accepted { 4 - main - annex } else { 0 }
}

test "pieces count as carried only if they can't have gone anywhere else" {
  earlier = Stock { total: 9, in_storage: 2, in_rooms: Map.of_pairs([("main", 5), ("stage", 2)]) }
  var chairs = copy earlier
  expect chairs.set_total(7) and chairs.carried_since(earlier, storage, "main") == 0

  chairs = Stock { total: 9, in_storage: 4, in_rooms: Map.of_pairs([("annex", 5)]) }
  expect chairs.carried_since(earlier, "main", "annex") == 3
  expect chairs.carried_since(earlier, "main", storage) == 0
  expect chairs.carried_since(earlier, "annex", "main") == 0
}
