// The stored data, and the rules that every change has to follow.
import server/saved_state { Tx }
import server/store
import ./access
import ./stock { Stock }

// `by` is a member's id.
pub data LastReport { by: Text, at: Moment }

pub data Room { last_report: LastReport? = none }

// A job that moves a heavy kind takes two people.
pub data Furniture { is_heavy: Bool, stock: Stock }

pub type State {
  pub rooms: store.Table<Text, Room> = store.Table(),           // by name
  pub furniture: store.Table<Text, Furniture> = store.Table(),  // by the kind's name
}

pub State is store.Tables

pub const database = saved_state.Database<State>.new()

pub State is saved_state.Stored {
  keeps_members = true

  // If a change breaks a rule, nothing is saved. A rule with a message is a quota, and gets 409.
  fn rules(before: State, after: State, edit tx: Tx) {
    // A new table won't compile until it's listed here.
    State { rooms, furniture } = after
    is_secretary = tx.role >= access.secretary_role

    same_rooms =
      rooms.all_changes(before.rooms, (name, _, _) => { rooms.has(name) == before.rooms.has(name) })

    tx.guard_rule("only the secretary adds or removes a room", is_secretary or same_rooms)
    tx.guard_rule("at most 20 rooms", rooms.size() <= 20, message: "A hall can have 20 rooms.")

    same_totals = furniture.all_changes(before.furniture, (_, was, is_now) => {
      was?.stock.total == is_now?.stock.total and was?.is_heavy == is_now?.is_heavy
    })

    tx.guard_rule("only the secretary changes what the hall owns", is_secretary or same_totals)
    tx.guard_rule(
      "at most 50 kinds",
      furniture.size() <= 50,
      message: "A hall can have 50 kinds of furniture.",
    )

    nothing_reported = furniture.all_changes(before.furniture, (_, _, _) => false)
      and rooms.all_changes(before.rooms, (_, _, _) => false)
    tx.guard_rule(
      "only a volunteer reports on the rooms",
      tx.role >= access.volunteer_role or nothing_reported,
    )
  }
}
