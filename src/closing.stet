// Closes an exchange and deals it. That takes two changes, one to seal the entries and one to save
// every share, so that a long deal holds up no other writer and a crash leaves no half of one.
import cores
import error
import random
import tasks
import server/http
import server/jobs
import server/members { Members }
import server/private_rows { Private }
import server/saved_state { Tx }
import ./access
import ./catalog { Catalog, LastSpecies, Name }
import ./deal { Share }
import ./entry { Entry }
import ./promises {
  as_counted, counts_alike, is_all_due, keeps_promises, keeps_within_offers, total_asked,
}
import ./saved_promises {
  has_checked_shares, has_each_once, has_true_supplies, is_valid, is_within_supplies,
  others_stay_valid, saved_entry, saved_order, saved_share, total_due, total_posted,
}
import ./state { database, State }

// Each job holds the name of a sealed exchange.
data Deals {}
Deals is jobs.Queue { name = "deals" }

// Nobody could restart a deal that was given up, so it's tried until it's saved.
const options = jobs.Options {
  give_up: :not_ever,
  try_timeout: 10m,
  limits: tasks.Limits { cpu: :total(5m) },
}

pub fn add_tasks(edit router: http.Router<Text>) {
  router.background(() => jobs.when_due(database, s => s.exchanges.times(it => it.closes), seal))
  router.background(() => Deals {}.run(database, :one_peer, work_out, save, options))
}

pub fn seal(edit state: State, edit tx: Tx, exchange: Str) {
  var closing = state.exchanges.get(exchange) else panic("an exchange is never removed")
  if closing.stage is not :open or tx.now < closing.closes_at {
    fail error.other("this exchange isn't due to be sealed")
  }

  closing.stage = :sealed
  state.exchanges.put(exchange, closing)
  Deals {}.add(edit tx, exchange, exchange)
}

// The tables, the members' ids in the order of the first round, and the entry and share of each.
type Outcome {
  catalog: Catalog,
  last_species: Frozen<LastSpecies>?,
  order: List<Text>,
  entries: List<Entry>,
  shares: List<Share>,
}
  claim @entries.size == @order.size and @shares.size == @order.size
  claim keeps_within_offers(@entries, @shares)
  claim has_each_once(@order)
  claim every place, share in @shares {
    keeps_promises(
      @catalog,
      place,
      as_counted(@catalog, @last_species, @entries[place]),
      share.cuttings,
    ) and is_all_due(share.cuttings)
  }

pub fn work_out(job: jobs.Job<Text>) -> Outcome {
  (state, accounts) = (database.state(), database.members())
  seed = Random.bytes(8).load_le64(0)
  cores.compute(() => draw_and_deal(state, accounts, job.value, seed))
    else fail error.unavailable("the deal was interrupted")
}

fn draw_and_deal(state: State, accounts: Members, exchange: Str, seed: u64) -> Outcome {
  // Everyone who has an entry and an account gets one place, and nobody else does.
  claim every member: Text {
    is_playing =
      saved_entry(state, exchange, member) is not none and accounts.get(member) is not none
    result.order.count_of(member) == if is_playing { 1 } else { 0 }
  }

  // Each place is dealt by its own member's entry, and the curator's tables.
  claim every place, member in result.order {
    saved_entry(state, exchange, member) is some(entry) and identical(entry, result.entries[place])
  }

  claim identical(result.catalog, state.varieties.all().to_map())
  claim identical(result.last_species, state.last_species.row(exchange))
  claim result.shares == deal.deal(
    result.catalog,
    result.entries.map(entry => entry.as_counted(result.catalog, result.last_species)),
  )

  entrants = state.entries.all().under(exchange).keys().map(((_, member)) => member)
  prove every member: Text {
    entrants.has(member) == (saved_entry(state, exchange, member) is not none)
  }

  prove every i in 0..entrants.size {
    every j in 0..i { entrants[i] != entrants[j] }
  }

  prove every member: Text { entrants.count_of(member) <= 1 }

  // A member's entry outlasts their account by a moment.
  var order = entrants.filter(member => accounts.get(member) is not none)
  var rng = random.new(seed)
  rng.shuffle(edit order)
  catalog: Catalog = state.varieties.all().to_map()
  entries = order.map(member => access.entry_of(state, exchange, member))
  last_species = state.last_species.get(exchange)
  counted = entries.map(entry => entry.as_counted(catalog, last_species))
  shares = deal.deal(catalog, counted)
  prove every place, share in shares {
    keeps_promises(catalog, place, counted[place], share.cuttings)
  }

  Outcome { catalog, last_species, order, entries, shares }
}

fn save(edit state: State, edit tx: Tx, exchange: Str, outcome: Outcome) {
  claim if succeeds { saved_order(state, exchange) == outcome.order }
  claim if succeeds {
    state.dealt_tables.row(exchange) is some(tables)
      and identical(tables, Frozen.of(outcome.catalog))
  }

  claim if succeeds {
    every place, member in outcome.order {
      saved_share(state, exchange, member) == outcome.shares[place]
    }
  }

  claim if succeeds and is_valid(old state) { is_valid(state) }

  var dealt = state.exchanges.get(exchange) else panic("an exchange is never removed")
  if dealt.stage is not :sealed { panic("a job's result is saved once") }
  if state.last_species.get(exchange) != outcome.last_species {
    panic("no deletion reaches an exchange once it's sealed")
  }

  for place, member in outcome.order {
    invariant every i in 0..place {
      saved_share(state, exchange, outcome.order[i]) == outcome.shares[i]
    }

    invariant every i in 0..place {
      saved_entry(state, exchange, outcome.order[i]) == outcome.entries[i]
    }

    // Their wood can't be counted on now, so the job deals again without them. Any other failure
    // would make it wait longer each time.
    if tx.members.get(member) is none { fail jobs.again_in(0s) }

    // This is what lets the deal's proof carry over to the entries that are saved now.
    if state.entries.get((exchange, member)) != Private(member, outcome.entries[place]) {
      panic("an entry doesn't change once it's sealed")
    }

    state.shares.insert((exchange, member), Private(member, outcome.shares[place]))
  }

  dealt.stage = :dealt(outcome.order)
  state.exchanges.put(exchange, dealt)
  state.dealt_tables.insert(exchange, Frozen.of(outcome.catalog))

  prove every place: Int, name: Name {
    total_due(state, exchange, place, name) == total_asked(outcome.shares, place, name)
  }

  prove every place: Int, name: Name { total_posted(state, exchange, place, name) == 0 }

  // So this exchange is within its offers, and the others are as they were.
  prove if is_valid(old state) { is_within_supplies(state, exchange) }
  prove if is_valid(old state) { has_true_supplies(state, exchange) }
  spec saved_species = state.last_species.row(exchange)
  prove every entry in outcome.entries {
    identical(
      as_counted(outcome.catalog, saved_species, entry),
      as_counted(outcome.catalog, outcome.last_species, entry),
    )
  } by {
    counts_alike(outcome.catalog, saved_species, outcome.last_species, entry)
  }

  prove has_checked_shares(state, exchange)
  proof others_stay_valid(old state, state, exchange)
}
