// The stored data. Its parts have the questions that are asked of it, and the rules that every
// change has to follow.
part bookings, claimants, replanning, rules, staffing

import server/saved_state { Tx }
import server/store
import ./access
import ./effort { CarryingTime, Effort }
import ./event { Event }
import ./job { IdParts, Job }
import ./names { storage }
import ./planner
import ./schedule { Booking, Diary, Schedule, Window, distant_future }
import ./stock { Stock }
import ./workload { Task }

// `by` is a member's id.
pub data LastReport { by: Text, at: Moment }

pub data Room { last_report: LastReport? = none }

pub data Furniture { is_heavy: Bool, stock: Stock, seconds_each: CarryingTime = 0 }

pub data EventIndexes { ends: store.Index<Moment>, room_and_end: store.Index<(Text, Moment)> }

pub EventIndexes is store.Indexes<Text, Event> {
  fn add_keys(edit self, _id: Text, event: Event) {
    @ends.add(event.ends)
    @room_and_end.add((event.room, event.ends))
  }
}

// A volunteer's offer to do a job. It has the job's kind of furniture and the volunteer's name.
pub data Claim { kind: Text, name: Text }

// The job's id and the volunteer's, so that one person can't count as two.
pub type ClaimKey = (Text, Text)

pub data ClaimIndexes { volunteer: store.Index<Text> }

pub ClaimIndexes is store.Indexes<ClaimKey, Claim> {
  fn add_keys(edit self, key: ClaimKey, _row: Claim) { @volunteer.add(key.1) }
}

// The kinds for which volunteers have begun on a plan that rushes pieces to an event. The counts
// alone can't tell pieces that they've just put away from those that were in storage all along.
pub data Rushed { kinds: List<Text> = [] }

pub type State {
  pub rooms: store.Table<Text, Room> = store.Table(),  // by name
  pub furniture: store.Table<Text, Furniture> = store.Table(),  // by the kind's name
  pub events: store.Table<Text, Event, store.InMemory, EventIndexes> = store.Table(),  // by id
  pub claims: store.Table<ClaimKey, Claim, store.InMemory, ClaimIndexes> = store.Table(),
  pub rushes: store.Table<Text, Rushed> = store.Table(),  // by the event's id
}

pub State is store.Tables

pub fn State.kinds(self) -> List<Text> { @furniture.all().keys() }

pub fn State.is_room_empty(self, room: Str) -> Bool {
  @furniture.all().values().all(row => row.stock.in_room(room) == 0)
}

pub fn State.is_heavy(self, kind: Str) -> Bool {
  @furniture.read(kind, row => row.is_heavy) else panic("a job's kind is one of the hall's")
}

// Whether no row has been added, edited or removed since `before`, which is the same table from
// earlier in the same change.
inline fn is_unchanged<K: store.SavedKey, V: Copy + Owned + Equal, By: store.Indexes<K, V>>(
  after: store.Table<K, V, store.InMemory, By>,
  before: store.Table<K, V, store.InMemory, By>,
) -> Bool {
  after.all_changes(before, (_, _, _) => false)
}

pub const database = saved_state.Database<State>.new()
