// The stored data, and the rules that it follows. Rows are kept in memory, and each change is
// synced to a log on disk before its response is sent.
import server/saved_state { Tx }
import server/store
import ./catalog { Variety }

pub const curator_role = 1

pub type State {
  pub varieties: store.Table<Text, Variety> = store.Table(),  // by name
}

pub State is store.Tables

pub const database = saved_state.Database<State>.new()

// Deletes a removed member's rows. The library calls it as that member.
pub fn State.remove_member(edit self, edit _tx: Tx, _member_id: Str) {
  State { varieties: _ } = self  // A new table won't compile until it's listed here.
}

pub State is saved_state.Stored {
  keeps_members = true

  // This runs after every change, whichever route or job made it. If a rule is broken, nothing is
  // saved. A rule with a message gets 409 and that text.
  fn rules(before: State, after: State, edit tx: Tx) {
    State { varieties } = after  // A new table won't compile until it's listed here.
    is_curator = tx.role >= curator_role

    tx.guard_rule(
      "only the curator changes the tables",
      varieties.all_changes(before.varieties, (_, _, _) => is_curator),
    )

    tx.guard_rule(
      "the tables have a limited size",
      varieties.size() <= catalog.max_varieties,
      message: "The tables are full.",
    )
  }
}
