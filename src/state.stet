// The stored data, and the rules that it follows. Rows are kept in memory, and each change is
// synced to a log on disk before its response is sent.
import error
import server/private_rows { Private }
import server/saved_state { Tx }
import server/store
import ./catalog { Variety }
import ./entry { Entry }

pub const curator_role = 1

pub data Exchange { closes_at: Moment }

pub type Status = open | closed

pub fn Exchange.status(self, now: Moment) -> Status {
  if now < @closes_at { :open } else { :closed }
}

pub type State {
  pub varieties: store.Table<Text, Variety> = store.Table(),   // by name
  pub exchanges: store.Table<Text, Exchange> = store.Table(),  // by name

  // By exchange and member. Only access.stet can look inside a private row.
  pub entries: store.Table<(Text, Text), Private<Entry>> = store.Table(),
}

pub State is store.Tables

pub const database = saved_state.Database<State>.new()

pub fn State.require_open(self, exchange: Str, now: Moment) {
  if error.found(@exchanges.get(exchange)).status(now) is not :open {
    fail error.conflict("this exchange has closed", code: "closed")
  }
}

// Deletes a removed member's rows. The library calls it as that member.
pub fn State.remove_member(edit self, edit tx: Tx, _member_id: Str) {
  // A new table won't compile until it's listed here.
  State { varieties: _, exchanges: _, entries: _ } = self
  for exchange in @exchanges.all().keys() { @entries.remove((exchange, tx.user_id)) }
}

pub State is saved_state.Stored {
  keeps_members = true

  // This runs after every change, whichever route or job made it. If a rule is broken, nothing is
  // saved. A rule with a message gets 409 and that text.
  fn rules(before: State, after: State, edit tx: Tx) {
    // A new table won't compile until it's listed here.
    State { varieties, exchanges, entries } = after
    is_curator = tx.role >= curator_role

    tx.guard_rule(
      "only the curator changes the tables",
      varieties.all_changes(before.varieties, (_, _, _) => is_curator),
    )

    tx.guard_rule(
      "the tables have a limited size",
      varieties.size() <= catalog.max_varieties,
      message: "The tables are full.",
    )

    tx.guard_rule(
      "only the curator sets a closing time, and not once it has passed",
      exchanges.all_changes(before.exchanges, (_, was, _) => {
        is_curator and (was?.status(tx.now) else :open) is :open
      }),
    )

    tx.guard_rule(
      "a member changes only their own entry",
      entries.all_changes(before.entries, ((_, member), _, row) => {
        member == tx.user_id and (row?.owner else member) == member
      }),
    )

    tx.guard_rule(
      "an entry is sealed at closing, and goes only if its member leaves",
      entries.all_changes(before.entries, ((exchange, member), _, row) => {
        before.exchanges.get(exchange)?.status(tx.now) == :open
          or (row is none and tx.members.get(member) is none)
      }),
    )

    tx.guard_rule(
      "an exchange has a limited size",
      entries.all_changes(before.entries, ((exchange, _), _, _) => {
        entries.count_under(exchange) <= entry.max_entries
      }),
      message: "This exchange is full.",
    )
  }
}
