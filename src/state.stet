// The stored data, and the rules that it follows. Rows are kept in memory, and each change is
// synced to a log on disk before its response is sent.
import error
import server/saved_state { Tx }
import server/store
import ./catalog { Variety }

pub const curator_role = 1

pub data Exchange { closes_at: Moment }

pub type Status = open | closed

pub fn Exchange.status(self, now: Moment) -> Status {
  if now < @closes_at { :open } else { :closed }
}

pub type State {
  pub varieties: store.Table<Text, Variety> = store.Table(),   // by name
  pub exchanges: store.Table<Text, Exchange> = store.Table(),  // by name
}

pub State is store.Tables

pub const database = saved_state.Database<State>.new()

pub fn State.require_open(self, exchange: Str, now: Moment) {
  if error.found(@exchanges.get(exchange)).status(now) is not :open {
    fail error.conflict("this exchange has closed", code: "closed")
  }
}

// Deletes a removed member's rows. The library calls it as that member.
pub fn State.remove_member(edit self, edit _tx: Tx, _member_id: Str) {
  State { varieties: _, exchanges: _ } = self  // A new table won't compile until it's listed here.
}

pub State is saved_state.Stored {
  keeps_members = true

  // This runs after every change, whichever route or job made it. If a rule is broken, nothing is
  // saved. A rule with a message gets 409 and that text.
  fn rules(before: State, after: State, edit tx: Tx) {
    State { varieties, exchanges } = after  // A new table won't compile until it's listed here.
    is_curator = tx.role >= curator_role

    tx.guard_rule(
      "only the curator changes the tables",
      varieties.all_changes(before.varieties, (_, _, _) => is_curator),
    )

    tx.guard_rule(
      "the tables have a limited size",
      varieties.size() <= catalog.max_varieties,
      message: "The tables are full.",
    )

    tx.guard_rule(
      "only the curator sets a closing time, and not once it has passed",
      exchanges.all_changes(before.exchanges, (_, was, _) => {
        is_curator and (was?.status(tx.now) else :open) is :open
      }),
    )
  }
}
