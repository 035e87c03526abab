// Mends the saved shares when a donor runs short.
import error
import json { Json }
import server/http { Request, Response, SignedIn }
import server/members { Members }
import server/private_rows { Private }
import server/saved_state { Tx }
import server/verbs { Verbs }
import ./access
import ./catalog { Catalog, Name }
import ./deal { Share }
import ./entry { Entry }
import ./mending
import ./results
import ./state { database, State }
import ./withholding

pub fn add_routes(edit router: http.Router<Text>) {
  router.write("PUT /exchanges/:exchange/supply/:variety", put_supply)
}

data Count is Json { sticks: Int }

fn put_supply(
  caller: SignedIn<Text>,
  request: Request,
  exchange: Name,
  variety: Name,
  count: Count,
) -> Response {
  database.write(request, caller, (state, tx) => {
    set_supply(edit state, tx, exchange, variety, count.sticks)
    http.json_of(200, results.packing_list(state, tx.members, caller, exchange))
  })
}

pub fn set_supply(edit state: State, tx: Tx, exchange: Str, variety: Name, sticks: Int) {
  donor = tx.user_id
  if not state.order_of_turns(exchange).has(donor) { fail error.not_found() }

  offered = error.found(access.sealed_entry(state, exchange, donor).offers.get(variety))
  var supply = access.supply_of(state, exchange, donor)
  posted = supply.posted.get(variety) else 0
  if not (posted <= sticks <= offered) {
    refusal = error.bad_request("must be from the number posted up to the number offered")
    fail error.with_field(refusal, "sticks")
  }

  supply.sticks[variety] = sticks
  state.supplies.put((exchange, donor), Private(donor, supply))
  mend_shares(edit state, tx, exchange)
}

fn mend_shares(edit state: State, tx: Tx, exchange: Str) {
  (order, tables) = (state.order_of_turns(exchange), state.tables_of(exchange))
  entries = order.map(member => entry_if_present(state, tx.members, exchange, member))
  unposted = List.filled_by(order.size, place => match entries[place] {
    some(entry) => access.supply_of(state, exchange, order[place]).unposted(entry)
    none => Map()
  })

  // Earlier versions deleted a leaver's rows without saving what that did to the others' shares.
  is_long_gone = order.map(member => not state.entries.has((exchange, member)))
  shares = List.filled_by(order.size, place => match entries[place] {
    some(entry) =>
      settled(tables, entry, access.dealt_share(state, exchange, order[place]), is_long_gone)
    none => Share {}
  })

  for place, share in mending.mend(tables, entries, unposted, shares) {
    (member, row) = (order[place], Private(order[place], share))
    if entries[place] is none {
      // What was due to them may just have gone to someone else.
      state.shares.remove((exchange, member))
    } else if state.shares.get((exchange, member)) != row {
      state.shares.put((exchange, member), row)
    }
  }
}

fn entry_if_present(state: State, members: Members, exchange: Str, member: Str) -> Entry? {
  if members.get(member) is none { none } else { access.sealed_entry(state, exchange, member) }
}

fn settled(tables: Catalog, entry: Entry, share: Share, has_left: [Bool]) -> Share {
  Share { ..share, cuttings: withholding.as_they_stand(tables, entry, share.cuttings, has_left) }
}
