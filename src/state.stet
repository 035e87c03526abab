// The stored data, and the rules that it follows. Rows are kept in memory, and each change is
// synced to a log on disk before its response is sent.
import error
import server/private_rows { Private }
import server/saved_state { Tx }
import server/store
import ./access
import ./catalog { Catalog, LastSpecies, Name, Variety }
import ./deal { Share }
import ./entry { Entry }
import ./saved_promises { forgets_no_posting, is_valid, others_stay_valid, total_due, total_posted }
import ./supply { Supply }

pub const curator_role = 1

// A dealt exchange has its members' ids, in the order of the first round.
pub type Stage = open | sealed | dealt(List<Text>)

pub data Exchange { closes_at: Moment, stage: Stage = :open }

pub type Status = open | closed | dealt

// An exchange is closed from its closing time on, even if the step that seals it runs late.
pub fn Exchange.status(self, now: Moment) -> Status {
  match @stage {
    :open => if now < @closes_at { :open } else { :closed }
    :sealed => :closed
    :dealt(_) => :dealt
  }
}

pub data ExchangeIndexes { closes: store.Due }

pub ExchangeIndexes is store.Indexes<Text, Exchange> {
  fn add_keys(edit self, _name: Text, exchange: Exchange) {
    if exchange.stage is :open { @closes.add(exchange.closes_at) }
  }
}

pub type State {
  // By name.
  pub varieties: store.Table<Name, Variety> = store.Table(),
  pub exchanges: store.Table<Text, Exchange, store.InMemory, ExchangeIndexes> = store.Table(),

  // By exchange: the tables that it was dealt by. A tableless deal has none (older_data.stet).
  pub dealt_tables: store.Table<Text, Frozen<Catalog>> = store.Table(),

  // By exchange: the varieties of its entries' trees that were deleted while it was open.
  pub last_species: store.Table<Text, Frozen<LastSpecies>> = store.Table(),

  // By exchange and member. Only access.stet can look inside a private row.
  pub entries: store.Table<(Text, Text), Private<Entry>> = store.Table(),
  pub shares: store.Table<(Text, Text), Private<Share>> = store.Table(),
  pub supplies: store.Table<(Text, Text), Private<Supply>> = store.Table(),

  // See `releases.always_save_something`.
  pub releases: Int = 0,
}

pub State is store.Tables

pub const database = saved_state.Database<State>.new()

pub fn State.require_open(self, exchange: Str, now: Moment) {
  if error.found(@exchanges.get(exchange)).status(now) is not :open {
    fail error.conflict("this exchange has closed", code: "closed")
  }
}

// A deal reads the tables each time that it's tried, so they have to stay as they were at closing.
pub fn State.require_not_dealing(self, now: Moment) {
  if @exchanges.all().values().any(exchange => exchange.status(now) is :closed) {
    fail error.conflict("the tables can't change while an exchange is being dealt", code: "dealing")
  }
}

pub fn State.order_of_turns(self, exchange: Str) -> List<Text> {
  :dealt(order) = error.found(@exchanges.get(exchange)).stage
    else fail error.conflict("this exchange hasn't been dealt yet", code: "not_dealt")

  order
}

// Deletes a removed member's rows in one exchange, in a change that's made for that member.
pub fn State.remove_member(edit self, tx: Tx, exchange: Str) {
  claim if is_valid(old self) { is_valid(self) }

  if tx.members.get(tx.user_id) is not none { panic("their account has been removed") }

  // A new table won't compile until it's listed here.
  State {
    varieties: _,
    exchanges: _,
    dealt_tables: _,
    last_species: _,
    entries: _,
    shares: _,
    supplies: _,
    releases: _,
  } = self

  @entries.remove((exchange, tx.user_id))
  @shares.remove((exchange, tx.user_id))
  @supplies.remove((exchange, tx.user_id))

  prove every place: Int, name: Name {
    total_due(self, exchange, place, name) <= total_due(old self, exchange, place, name)
  }

  prove every place: Int, name: Name {
    total_posted(self, exchange, place, name) <= total_posted(old self, exchange, place, name)
  }

  proof others_stay_valid(old self, self, exchange)
}

pub State is saved_state.Stored {
  keeps_members = true
  keeps_jobs = true

  // This runs after every change, whichever route or job made it. If a rule is broken, nothing is
  // saved. It's proved that no route or job breaks one, apart from the two limits, which an honest
  // request can meet. That gets 409 and the rule's message.
  fn rules(before: State, after: State, edit tx: Tx) {
    // A new table won't compile until it's listed here.
    State {
      varieties,
      exchanges,
      dealt_tables,
      last_species,
      entries,
      shares,
      supplies,
      releases: _,
    } = after

    is_curator = tx.role >= curator_role

    kept_tables = tx.keeps_rule(
      "only the curator changes the tables",
      varieties.all_changes(before.varieties, (_, _, _) => is_curator),
    )
    proved require kept_tables

    kept_tables_still = tx.keeps_rule(
      "the tables don't change between an exchange's closing and its deal",
      varieties.all_changes(before.varieties, (_, _, _) => {
        before.exchanges.all().values().all(exchange => exchange.status(tx.now) is not :closed)
      }),
    )
    proved require kept_tables_still

    kept_last_species = tx.keeps_rule(
      "only the curator tells an exchange of a deleted variety, and only until closing",
      last_species.all_changes(before.last_species, (exchange, _, _) => {
        is_curator and before.exchanges.get(exchange)?.status(tx.now) == :open
      }),
    )
    proved require kept_last_species

    tx.guard_rule(
      "the tables have a limited size",
      varieties.size() <= catalog.max_varieties,
      message: "The tables are full.",
    )

    kept_closing_time = tx.keeps_rule(
      "only the curator sets a closing time, and not once it has passed",
      exchanges.all_changes(before.exchanges, (_, was, now) => {
        was?.closes_at == now?.closes_at
          or (is_curator and (was?.status(tx.now) else :open) is :open)
      }),
    )
    proved require kept_closing_time

    kept_stages = tx.keeps_rule(
      "an exchange is sealed after its closing time, and then dealt once",
      exchanges.all_changes(before.exchanges, (_, was, now) => match (was?.stage, now?.stage) {
        (none, some(:open)) | (some(:open), some(:open)) | (some(:sealed), some(:dealt(_))) => true
        (some(:open), some(:sealed)) => now is some(sealed) and sealed.closes_at <= tx.now
        else => was == now
      }),
    )
    proved require kept_stages

    kept_dealt_tables = tx.keeps_rule(
      "a deal saves the tables that it used, and they never change",
      exchanges.all_changes(before.exchanges, (exchange, _, now) => {
        now?.stage is not some(:dealt(_)) or dealt_tables.has(exchange)
      })
        and dealt_tables.all_changes(before.dealt_tables, (exchange, _, _) => {
          before.exchanges.get(exchange)?.stage is some(:sealed)
            and exchanges.get(exchange)?.stage is some(:dealt(_))
        }),
    )
    proved require kept_dealt_tables

    kept_shares = tx.keeps_rule(
      "a share is saved in the deal, and goes only if its member leaves",
      shares.all_changes(before.shares, ((exchange, member), was, row) => match row {
        some(share) => share.owner == member
          and (was is not none or before.exchanges.get(exchange)?.stage is some(:sealed))
          and exchanges.get(exchange)?.stage is some(:dealt(_))
        none => tx.members.get(member) is none
      }),
    )
    proved require kept_shares

    kept_cuttings = tx.keeps_rule(
      "only a cutting that's due changes, only its donor posts it, and only a partner is swapped",
      shares.all_changes(before.shares, ((exchange, _), was, now) => {
        match (before.exchanges.get(exchange)?.stage, was, now) {
          (some(:dealt(order)), some(one), some(other)) =>
            access.is_fair_change(one, other, order, tx.user_id)
          else => true
        }
      }),
    )
    proved require kept_cuttings

    kept_supplies = tx.keeps_rule(
      "only its donor or a release changes a supply, after the deal, and only a leaver's goes",
      supplies.all_changes(before.supplies, ((exchange, member), was, row) => match row {
        some(supply) => (member == tx.user_id
            or (is_curator
              and access.is_release(before.entries.get((exchange, member)), was, supply)))
          and supply.owner == member
          and before.exchanges.get(exchange)?.stage is some(:dealt(_))
        none => tx.members.get(member) is none
      }),
    )
    proved require kept_supplies

    kept_own_entry = tx.keeps_rule(
      "a member changes only their own entry",
      entries.all_changes(before.entries, ((_, member), _, row) => {
        member == tx.user_id and (row?.owner else member) == member
      }),
    )
    proved require kept_own_entry

    kept_seal = tx.keeps_rule(
      "an entry is sealed at closing, and goes only if its member leaves",
      entries.all_changes(before.entries, ((exchange, member), _, row) => {
        before.exchanges.get(exchange)?.status(tx.now) == :open
          or (row is none and tx.members.get(member) is none)
      }),
    )
    proved require kept_seal

    tx.guard_rule(
      "an exchange has a limited size",
      entries.all_changes(before.entries, ((exchange, _), _, _) => {
        entries.count_under(exchange) <= entry.max_entries
      }),
      message: "This exchange is full.",
    )

    // These never run, and are only proved.
    if not tx.skips_proof {
      proved require if is_valid(before) { is_valid(after) }
      proved require forgets_no_posting(before, after)
    }
  }
}
