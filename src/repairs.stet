// Mends the saved shares when a donor runs short, is released or leaves.
import error
import json { Json }
import server/http { Request, Response, SignedIn, Staff }
import server/members { Members }
import server/private_rows { Private }
import server/saved_state { Tx }
import server/verbs { Verbs }
import ./access
import ./catalog { Name }
import ./deal { Share }
import ./entry { Entry }
import ./mending
import ./promises {
  is_mended_from, keeps_promises, only_drops, sticks_asked, sticks_in, total_asked,
}
import ./results
import ./saved_promises {
  counted_entry, forgets_no_posting, has_checked_shares, has_each_once, has_true_supplies, is_valid,
  is_valid_exchange, is_within_supplies, others_stay_valid, saved_entry, saved_order, saved_share,
  saved_supply, saved_tables, sticks_dealt, sticks_in_supply, sticks_posted, sticks_spent,
  total_dealt, total_posted,
}
import ./standing { DealtExchange, Standing }
import ./state { database, State }
import ./stock { Place }
import ./supply { Supply }

pub fn add_routes(edit router: http.Router<Text>) {
  // At the limits, mending can take longer than a change is usually given.
  router.with(http.Options { cpu: 60s, time_limit: 60s }, group => {
    group.write("PUT /exchanges/:exchange/supply/:variety", put_supply)
    group.write("POST /exchanges/:exchange/release", post_release)
  })

  database.background(edit router, operator => {
    members.clean_up_removed(operator, database, leave_one_exchange)
  })
}

// From this long after closing, nothing is replaced.
const wood_keeps_for = 60 * 24h

pub data Count is Json { sticks: Int, confirm: Bool = false }

fn put_supply(
  caller: SignedIn<Text>,
  request: Request,
  exchange: Name,
  variety: Name,
  count: Count,
) -> Response {
  database.write(request, caller, (state, tx) => {
    set_supply(edit state, tx, exchange, variety, count)
    http.json_of(200, results.packing_list(state, tx.members, caller, exchange))
  })
}

pub fn set_supply(edit state: State, tx: Tx, exchange: Str, variety: Name, count: Count) {
  claim if succeeds and is_valid(old state) { is_valid(state) }
  claim if succeeds {
    sticks_in_supply(state, exchange, tx.user_id, variety) == count.sticks
  }

  // Nothing else changes but the shares, which are mended.
  claim if succeeds {
    is_only_mended(State { ..old state, supplies: state.supplies }, state, tx.members, exchange)
      and state.exchanges.row(exchange)?.stage is some(:dealt(_))
      and state.supplies.differs_only_at((old state).supplies, (exchange, tx.user_id))
      and state.supplies.row((exchange, tx.user_id))?.owner == tx.user_id
      and forgets_no_posting(old state, state)
  }

  (donor, order) = (tx.user_id, state.order_of_turns(exchange))
  own_place = error.found(order.find_where(id => id == donor))

  offered = error.found(access.sealed_entry(state, exchange, donor).offers.get(variety))
  var supply = access.supply_of(state, exchange, donor)
  posted = supply.posted.get(variety) else 0
  if not (posted <= count.sticks <= offered) {
    refusal = error.bad_request("must be from the number posted up to the number offered")
    fail error.with_field(refusal, "sticks")
  }

  mend_for_leavers(edit state, tx, exchange)
  if not count.confirm {
    excess = posted + sticks_due(state, tx.members, exchange, own_place, variety) - count.sticks
    if excess > 0 {
      fail error.conflict(
        "{excess} of the cuttings due from you would fall through, which can't be undone",
        code: "would_drop",
      )
    }
  }

  spec caught_up = state
  prove if is_valid(old state) { is_mendable(state, exchange) }
  supply.sticks[variety] = count.sticks
  state.supplies.put((exchange, donor), Private(donor, supply))
  prove every place: Int, name: Name {
    total_posted(state, exchange, place, name) == total_posted(caught_up, exchange, place, name)
  }

  prove if is_valid(old state) { is_mendable(state, exchange) }
  mend_shares(edit state, tx, exchange)
  proof others_stay_valid(old state, state, exchange)
}

// This goes by the shares as they stand, since a cutting that an earlier version withheld is still
// saved as due.
fn sticks_due(state: State, members: Members, exchange: Str, donor: Place, variety: Name) -> Int {
  dealt = DealtExchange(state, members, exchange)
  dealt.order.sum(member => {
    if members.get(member) is none { return 0 }
    entry = access.sealed_entry(state, exchange, member)
    share = dealt.standing(entry, access.dealt_share(state, exchange, member)).share
    share.cuttings.count(it => it.status is :due and it.donor == donor and it.variety == variety)
  })
}

data Release is Json { donor: Text }

// The answer is the same whoever is named, since it would otherwise show who has entered.
fn post_release(
  curator: Staff<Text>,
  request: Request,
  exchange: Name,
  wanted: Release,
) -> Response {
  database.write(request, curator, (state, tx) => {
    release(edit state, tx, exchange, wanted.donor)
    state.releases += 1
    http.empty(204)
  })
}

pub fn release(edit state: State, tx: Tx, exchange: Str, donor_name: Str) {
  claim if succeeds and is_valid(old state) { is_valid(state) }

  // Nobody is left waiting for that donor.
  claim if succeeds and is_valid(old state) {
    dealt_in = saved_order(state, exchange)
    if dealt_in.find_where(id => tx.members.get(id)?.name == donor_name) is some(place) {
      every name: Name { total_dealt(state, exchange, place, name) <= 0 }
    }
  }

  // Nothing else changes but the shares, which are mended, so nothing that's posted does.
  claim if succeeds {
    is_only_mended(State { ..old state, supplies: state.supplies }, state, tx.members, exchange)
      and state.exchanges.row(exchange)?.stage is some(:dealt(_))
      and forgets_no_posting(old state, state)
      and every other: Text, member: Text {
        key = (other, member)
        identical(state.supplies.row(key), (old state).supplies.row(key))
          or (other == exchange
            and tx.members.get(member)?.name == donor_name
            and state.supplies.row(key) is some(now)
            and now.owner == member
            and access.is_release(state.entries.row(key), (old state).supplies.row(key), now))
      }
  }

  order = state.order_of_turns(exchange)
  mend_for_leavers(edit state, tx, exchange)
  if order.first_where(id => tx.members.get(id)?.name == donor_name) is some(donor) {
    cut_supplies(edit state, exchange, donor)
  }

  prove if is_valid(old state) { is_mendable(state, exchange) }
  mend_shares(edit state, tx, exchange)
  proof others_stay_valid(old state, state, exchange)
}

fn cut_supplies(edit state: State, exchange: Str, donor: Str) {
  spec key = (exchange, donor)
  claim identical(state, State { ..old state, supplies: state.supplies })
    and state.supplies.differs_only_at((old state).supplies, key)
    and forgets_no_posting(old state, state)
  claim state.supplies.row(key) is some(now)
    and now.owner == donor
    and access.is_release(state.entries.row(key), (old state).supplies.row(key), now)
  claim saved_entry(state, exchange, donor) is not none
  claim every name: Name {
    sticks_in_supply(state, exchange, donor, name) <= sticks_spent(state, exchange, donor, name)
  }

  claim if is_mendable(old state, exchange) { is_mendable(state, exchange) }

  entry = access.sealed_entry(state, exchange, donor)
  supply = access.supply_of(state, exchange, donor).released(entry)
  state.supplies.put((exchange, donor), Private(donor, supply))

  prove every place: Int, name: Name {
    total_posted(state, exchange, place, name) == total_posted(old state, exchange, place, name)
  }

  prove every member: Text, name: Name {
    sticks_spent(state, exchange, member, name) == sticks_spent(old state, exchange, member, name)
  }

  prove every member: Text, name: Name {
    sticks_in_supply(state, exchange, member, name)
      == if member != donor {
        sticks_in_supply(old state, exchange, member, name)
      } else if entry.offers.has(name) {
        sticks_spent(old state, exchange, member, name)
      } else {
        0
      }
  }

  prove saved_supply(state, exchange, donor) is some(cut)
    and cut.posted == (saved_supply(old state, exchange, donor) else Supply {}).posted
  prove saved_supply(state, exchange, donor) is some(cut) and every name, _ in entry.offers {
    cut.sticks.get(name)
      == ((saved_supply(old state, exchange, donor) else Supply {}).posted.get(name) else 0)
  }

  prove if has_true_supplies(old state, exchange) { has_true_supplies(state, exchange) }
}

// Which cuttings are due may depend on a mending that hasn't followed a leaver yet.
fn mend_for_leavers(edit state: State, tx: Tx, exchange: Str) {
  claim is_only_mended(old state, state, tx.members, exchange)
  claim if succeeds and is_mendable(old state, exchange) { is_mendable(state, exchange) }

  order = state.order_of_turns(exchange)
  if order.any(id => tx.members.get(id) is none and state.entries.has((exchange, id))) {
    mend_shares(edit state, tx, exchange)
  }
}

// The library calls this as a removed member, even after a crash, until it returns false. Mending a
// large exchange takes a while, so each has a change of its own.
pub fn leave_one_exchange(edit state: State, edit tx: Tx, _member_id: Str) -> Bool {
  claim if succeeds and is_valid(old state) { is_valid(state) }

  exchanges = state.exchanges.all().keys()
  exchange = exchanges.first_where(name => state.entries.has((name, tx.user_id))) else return false
  if state.exchanges.get(exchange)?.stage is some(:dealt(_)) {
    mend_shares(edit state, tx, exchange)
  }

  proof others_stay_valid(old state, state, exchange)
  state.remove_member(tx, exchange)
  true
}

// This is a valid exchange, except that a donor may be asked for more than they have.
spec fn is_mendable(state: State, exchange: Str) -> Bool {
  has_each_once(saved_order(state, exchange))
    and has_true_supplies(state, exchange)
    and has_checked_shares(state, exchange)
}

// Only this exchange's shares differ. Each has been mended, or has gone with its member.
spec fn is_only_mended(before: State, after: State, members: Members, exchange: Str) -> Bool {
  identical(after, State { ..before, shares: after.shares }) and every other: Text, member: Text {
    key = (other, member)
    identical(after.shares.row(key), before.shares.row(key))
      or (other == exchange
        and match (saved_share(before, other, member), saved_share(after, other, member)) {
          (some(was), some(now)) =>
            after.shares.row(key)?.owner == member and is_mended_from(was.cuttings, now.cuttings)
          else => after.shares.row(key) is none and members.get(member) is none
        })
  }
}

fn mend_shares(edit state: State, tx: Tx, exchange: Str) {
  claim is_only_mended(old state, state, tx.members, exchange)
  claim if succeeds { state.exchanges.row(exchange)?.stage is some(:dealt(_)) }
  claim if succeeds and is_mendable(old state, exchange) { is_valid_exchange(state, exchange) }

  dealt = DealtExchange.before_mending(state, exchange)
  order = dealt.order
  is_wood_fresh = tx.now < error.found(state.exchanges.get(exchange)).closes_at + wood_keeps_for
  (entries, shares) = load_shares(state, tx.members, exchange, dealt)
  unposted = List.filled_by(order.size, place => {
    unposted_wood(state, exchange, order[place], entries[place])
  })

  mended = mending.mend(dealt.tables, entries, unposted, shares, is_wood_fresh)
  prove every place, member in order {
    if tx.members.get(member) is not none {
      saved_share(state, exchange, member) is some(was)
        and is_mended_from(was.cuttings, mended[place].cuttings)
    }
  }

  save_shares(edit state, tx.members, exchange, order, mended)

  prove if is_mendable(old state, exchange) { is_valid_exchange(state, exchange) } by {
    prove every place, member in order {
      every donor: Int, name: Name {
        sticks_dealt(state, exchange, member, donor, name)
          <= sticks_asked(mended[place].cuttings, donor, name)
      }
    }

    prove every donor: Int, name: Name {
      total_dealt(state, exchange, donor, name) <= total_asked(mended, donor, name)
    }

    prove every member: Text, donor: Int, name: Name {
      sticks_posted(state, exchange, member, donor, name)
        <= sticks_posted(old state, exchange, member, donor, name)
    }

    prove every donor: Int, name: Name {
      total_posted(state, exchange, donor, name) <= total_posted(old state, exchange, donor, name)
    }

    prove every place, donor in order {
      saved_entry(state, exchange, donor) is none or every name: Name {
        sticks_in(unposted, place, name) + sticks_spent(state, exchange, donor, name)
          <= sticks_in_supply(state, exchange, donor, name)
      }
    }

    prove is_within_supplies(state, exchange)
    prove has_true_supplies(state, exchange)
    prove has_checked_shares(state, exchange)
  }
}

// Each member's entry and share, by place. One who has left has no entry, and an empty share.
fn load_shares(
  state: State,
  members: Members,
  exchange: Str,
  dealt: DealtExchange,
) -> (List<Entry?>, List<Share>) {
  proved require dealt.is_of(state, exchange)
  claim result.0.size == dealt.order.size and result.1.size == dealt.order.size
  claim every place, member in dealt.order {
    is_loaded(state, members, exchange, member, result.0[place], result.1[place])
  }

  var entries = List<Entry?>(), shares = List<Share>()
  for place, member in dealt.order {
    invariant entries.size == place and shares.size == place and every done in 0..place {
      is_loaded(state, members, exchange, dealt.order[done], entries[done], shares[done])
    }

    if members.get(member) is none {
      entries.push(none)
      shares.push(Share {})
    } else {
      sent = access.sealed_entry(state, exchange, member)
      Standing { entry, share } =
        take dealt.standing(sent, access.dealt_share(state, exchange, member))
      entries.push(entry)
      shares.push(share)
    }
  }

  (entries, shares)
}

// The share is as it's saved, less some cuttings that were due, and still keeps its promises.
spec fn is_loaded(
  state: State,
  members: Members,
  exchange: Str,
  member: Str,
  entry: Entry?,
  share: Share,
) -> Bool {
  own = entry else return members.get(member) is none
  tables = saved_tables(state, exchange)
  members.get(member) is not none
    and identical(entry, counted_entry(state, exchange, member))
    and saved_share(state, exchange, member) is some(saved)
    and only_drops(saved.cuttings, share.cuttings)
    and every place: Int {
      if keeps_promises(tables, place, own, saved.cuttings) {
        keeps_promises(tables, place, own, share.cuttings)
      }
    }
}

fn unposted_wood(state: State, exchange: Str, donor: Str, entry: Entry?) -> Map<Name, Size> {
  claim if entry is none or identical(entry, counted_entry(state, exchange, donor)) {
    every name: Name {
      (result.get(name) else 0) <= max(
        sticks_in_supply(state, exchange, donor, name) - sticks_spent(state, exchange, donor, name),
        0,
      )
    }
  }

  access.supply_of(state, exchange, donor).unposted(entry else return Map())
}

fn save_shares(edit state: State, members: Members, exchange: Str, order: [Text], shares: [Share]) {
  require shares.size == order.size
  proved require every place, member in order {
    members.get(member) is none
      or (saved_share(state, exchange, member) is some(was)
        and is_mended_from(was.cuttings, shares[place].cuttings))
  }

  claim is_only_mended(old state, state, members, exchange)
  claim if has_each_once(order) {
    every place, member in order {
      saved_share(state, exchange, member)
        == if members.get(member) is none { none } else { some(shares[place]) }
    }
  }

  for place, member in order {
    invariant is_only_mended(old state, state, members, exchange)
    invariant if has_each_once(order) {
      every done in 0..place {
        saved_share(state, exchange, order[done])
          == if members.get(order[done]) is none { none } else { some(shares[done]) }
      }
    }

    row = Private(member, shares[place])
    if members.get(member) is none {
      // What was due to them may just have gone to someone else.
      state.shares.remove((exchange, member))
    } else if state.shares.get((exchange, member)) != row {
      state.shares.put((exchange, member), row)
    }
  }
}
