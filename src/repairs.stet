// Mends the saved shares when a donor runs short or leaves.
import error
import json { Json }
import server/http { Request, Response, SignedIn }
import server/members { Members }
import server/private_rows { Private }
import server/saved_state { Tx }
import server/verbs { Verbs }
import ./access
import ./catalog { Catalog, Name }
import ./deal { Share }
import ./entry { Entry }
import ./mending
import ./results
import ./state { database, State }
import ./withholding

pub fn add_routes(edit router: http.Router<Text>) {
  // At the limits, mending can take longer than a change is usually given.
  router.with(http.Options { cpu: 30s }, group => {
    group.write("PUT /exchanges/:exchange/supply/:variety", put_supply)
  })

  database.background(edit router, operator => {
    members.clean_up_removed(operator, database, leave_one_exchange)
  })
}

// From this long after closing, nothing is replaced.
const wood_keeps_for = 60 * 24h

data Count is Json { sticks: Int }

fn put_supply(
  caller: SignedIn<Text>,
  request: Request,
  exchange: Name,
  variety: Name,
  count: Count,
) -> Response {
  database.write(request, caller, (state, tx) => {
    set_supply(edit state, tx, exchange, variety, count.sticks)
    http.json_of(200, results.packing_list(state, tx.members, caller, exchange))
  })
}

pub fn set_supply(edit state: State, tx: Tx, exchange: Str, variety: Name, sticks: Int) {
  (donor, order) = (tx.user_id, state.order_of_turns(exchange))
  if not order.has(donor) { fail error.not_found() }

  offered = error.found(access.sealed_entry(state, exchange, donor).offers.get(variety))
  var supply = access.supply_of(state, exchange, donor)
  posted = supply.posted.get(variety) else 0
  if not (posted <= sticks <= offered) {
    refusal = error.bad_request("must be from the number posted up to the number offered")
    fail error.with_field(refusal, "sticks")
  }

  // Which cuttings are due may depend on a mending that hasn't followed a leaver yet.
  if order.any(id => tx.members.get(id) is none and state.entries.has((exchange, id))) {
    mend_shares(edit state, tx, exchange)
  }

  supply.sticks[variety] = sticks
  state.supplies.put((exchange, donor), Private(donor, supply))
  mend_shares(edit state, tx, exchange)
}

// The library calls this as a removed member, even after a crash, until it returns false. Mending a
// large exchange takes a while, so each has a change of its own.
pub fn leave_one_exchange(edit state: State, edit tx: Tx, _member_id: Str) -> Bool {
  exchanges = state.exchanges.all().keys()
  exchange = exchanges.first_where(name => state.entries.has((name, tx.user_id))) else return false
  if state.exchanges.get(exchange)?.stage is some(:dealt(_)) {
    mend_shares(edit state, tx, exchange)
  }

  state.remove_member(tx, exchange)
  true
}

fn mend_shares(edit state: State, tx: Tx, exchange: Str) {
  (order, tables) = (state.order_of_turns(exchange), state.tables_of(exchange))
  entries = order.map(member => entry_if_present(state, tx.members, exchange, member))
  unposted = List.filled_by(order.size, place => match entries[place] {
    some(entry) => access.supply_of(state, exchange, order[place]).unposted(entry)
    none => Map()
  })

  // Earlier versions deleted a leaver's rows without mending the others' shares. Those losses stay.
  is_long_gone = order.map(member => not state.entries.has((exchange, member)))
  shares = List.filled_by(order.size, place => match entries[place] {
    some(entry) =>
      settled(tables, entry, access.dealt_share(state, exchange, order[place]), is_long_gone)
    none => Share {}
  })

  is_wood_fresh = tx.now < error.found(state.exchanges.get(exchange)).closes_at + wood_keeps_for
  for place, share in mending.mend(tables, entries, unposted, shares, is_wood_fresh) {
    (member, row) = (order[place], Private(order[place], share))
    if entries[place] is none {
      // What was due to them may just have gone to someone else.
      state.shares.remove((exchange, member))
    } else if state.shares.get((exchange, member)) != row {
      state.shares.put((exchange, member), row)
    }
  }
}

fn entry_if_present(state: State, members: Members, exchange: Str, member: Str) -> Entry? {
  if members.get(member) is none { none } else { access.sealed_entry(state, exchange, member) }
}

fn settled(tables: Catalog, entry: Entry, share: Share, has_left: [Bool]) -> Share {
  Share { ..share, cuttings: withholding.as_they_stand(tables, entry, share.cuttings, has_left) }
}
