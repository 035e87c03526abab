// Loads an exchange's rows, has mending.stet mend them, and saves the shares. It follows a change
// of supply, a release or a leaver, in the same change to the store.
import error
import server/http
import server/members { Members }
import server/private_rows { Private }
import server/saved_state { Tx }
import ./access
import ./catalog { Name }
import ./deal { Share }
import ./entry { Entry }
import ./mending
import ./promises {
  is_mended_from, keeps_promises, only_drops, sticks_asked, sticks_held, total_asked,
}
import ./saved_promises {
  counted_entry, has_checked_shares, has_each_once, has_true_supplies, is_valid_exchange,
  is_within_supplies, saved_entry, saved_order, saved_share, saved_tables, sticks_due,
  sticks_in_supply, sticks_posted, sticks_spent, total_due, total_posted,
}
import ./standing { DealtExchange, Standing }
import ./state { State }

// At the limits, mending can take longer than a change is usually given.
pub const route_options = http.Options { cpu: 60s, time_limit: 60s }

// From this long after closing, nothing is replaced.
const wood_keeps_for = 60 * 24h

pub fn mend_and_save(edit state: State, tx: Tx, exchange: Str) {
  claim is_only_mended(old state, state, tx.members, exchange)
  claim if succeeds { state.exchanges.row(exchange)?.stage is some(:dealt(_)) }
  claim if succeeds and is_mendable(old state, exchange) { is_valid_exchange(state, exchange) }

  dealt = DealtExchange.before_mending(state, exchange)
  order = dealt.order
  is_wood_fresh = tx.now < error.found(state.exchanges.get(exchange)).closes_at + wood_keeps_for
  (entries, shares) = load_shares(state, tx.members, exchange, dealt)
  unposted = List.filled_by(order.size, place => {
    unposted_wood(state, exchange, order[place], entries[place])
  })

  mended = mending.mend(dealt.tables, entries, unposted, shares, is_wood_fresh)
  prove every place, member in order {
    if tx.members.get(member) is not none {
      saved_share(state, exchange, member) is some(was)
        and is_mended_from(was.cuttings, mended[place].cuttings)
    }
  }

  save_shares(edit state, tx.members, exchange, order, mended)

  prove if is_mendable(old state, exchange) { is_valid_exchange(state, exchange) } by {
    prove every place, member in order {
      every donor: Int, name: Name {
        sticks_due(state, exchange, member, donor, name)
          <= sticks_asked(mended[place].cuttings, donor, name)
      }
    }

    prove every donor: Int, name: Name {
      total_due(state, exchange, donor, name) <= total_asked(mended, donor, name)
    }

    prove every member: Text, donor: Int, name: Name {
      sticks_posted(state, exchange, member, donor, name)
        <= sticks_posted(old state, exchange, member, donor, name)
    }

    prove every donor: Int, name: Name {
      total_posted(state, exchange, donor, name) <= total_posted(old state, exchange, donor, name)
    }

    prove every place, donor in order {
      saved_entry(state, exchange, donor) is none or every name: Name {
        sticks_held(unposted, place, name) + sticks_spent(state, exchange, donor, name)
          <= sticks_in_supply(state, exchange, donor, name)
      }
    }

    prove is_within_supplies(state, exchange)
    prove has_true_supplies(state, exchange)
    prove has_checked_shares(state, exchange)
  }
}

// Which cuttings are due may depend on a mending that hasn't followed a leaver yet.
pub fn catch_up_with_leavers(edit state: State, tx: Tx, exchange: Str) {
  claim is_only_mended(old state, state, tx.members, exchange)
  claim if succeeds and is_mendable(old state, exchange) { is_mendable(state, exchange) }

  order = state.order_of_turns(exchange)
  if order.any(id => tx.members.get(id) is none and state.entries.has((exchange, id))) {
    mend_and_save(edit state, tx, exchange)
  }
}

// Each member's entry and share, by place. One who has left has no entry, and an empty share.
fn load_shares(
  state: State,
  members: Members,
  exchange: Str,
  dealt: DealtExchange,
) -> (List<Entry?>, List<Share>) {
  proved require dealt.is_of(state, exchange)
  claim result.0.size == dealt.order.size and result.1.size == dealt.order.size
  claim every place, member in dealt.order {
    is_loaded(state, members, exchange, member, result.0[place], result.1[place])
  }

  var entries = List<Entry?>(), shares = List<Share>()
  for place, member in dealt.order {
    invariant entries.size == place and shares.size == place and every done in 0..place {
      is_loaded(state, members, exchange, dealt.order[done], entries[done], shares[done])
    }

    if members.get(member) is none {
      entries.push(none)
      shares.push(Share {})
    } else {
      sent = access.entry_of(state, exchange, member)
      Standing { entry, share } =
        take dealt.standing(sent, access.share_of(state, exchange, member))
      entries.push(entry)
      shares.push(share)
    }
  }

  (entries, shares)
}

fn unposted_wood(state: State, exchange: Str, donor: Str, entry: Entry?) -> Map<Name, Size> {
  claim if entry is none or identical(entry, counted_entry(state, exchange, donor)) {
    every name: Name {
      (result.get(name) else 0) <= max(
        sticks_in_supply(state, exchange, donor, name) - sticks_spent(state, exchange, donor, name),
        0,
      )
    }
  }

  access.supply_of(state, exchange, donor).unposted(entry else return Map())
}

fn save_shares(edit state: State, members: Members, exchange: Str, order: [Text], shares: [Share]) {
  require shares.size == order.size
  proved require every place, member in order {
    members.get(member) is none
      or (saved_share(state, exchange, member) is some(was)
        and is_mended_from(was.cuttings, shares[place].cuttings))
  }

  claim is_only_mended(old state, state, members, exchange)
  claim if has_each_once(order) {
    every place, member in order {
      saved_share(state, exchange, member)
        == if members.get(member) is none { none } else { some(shares[place]) }
    }
  }

  for place, member in order {
    invariant is_only_mended(old state, state, members, exchange)
    invariant if has_each_once(order) {
      every done in 0..place {
        saved_share(state, exchange, order[done])
          == if members.get(order[done]) is none { none } else { some(shares[done]) }
      }
    }

    row = Private(member, shares[place])
    if members.get(member) is none {
      // What was due to them may just have gone to someone else.
      state.shares.remove((exchange, member))
    } else if state.shares.get((exchange, member)) != row {
      state.shares.put((exchange, member), row)
    }
  }
}

// ## What the claims above say

// This is a valid exchange, except that a donor may be asked for more than they have.
pub spec fn is_mendable(state: State, exchange: Str) -> Bool {
  has_each_once(saved_order(state, exchange))
    and has_true_supplies(state, exchange)
    and has_checked_shares(state, exchange)
}

// Only this exchange's shares differ. Each has been mended, or has gone with its member.
pub spec fn is_only_mended(before: State, after: State, members: Members, exchange: Str) -> Bool {
  identical(after, State { ..before, shares: after.shares }) and every other: Text, member: Text {
    key = (other, member)
    identical(after.shares.row(key), before.shares.row(key))
      or (other == exchange
        and match (saved_share(before, other, member), saved_share(after, other, member)) {
          (some(was), some(now)) =>
            after.shares.row(key)?.owner == member and is_mended_from(was.cuttings, now.cuttings)
          else => after.shares.row(key) is none and members.get(member) is none
        })
  }
}

// The share is as it's saved, less some cuttings that were due, and still keeps its promises.
spec fn is_loaded(
  state: State,
  members: Members,
  exchange: Str,
  member: Str,
  entry: Entry?,
  share: Share,
) -> Bool {
  own = entry else return members.get(member) is none
  tables = saved_tables(state, exchange)
  members.get(member) is not none
    and identical(entry, counted_entry(state, exchange, member))
    and saved_share(state, exchange, member) is some(saved)
    and only_drops(saved.cuttings, share.cuttings)
    and every place: Int {
      if keeps_promises(tables, place, own, saved.cuttings) {
        keeps_promises(tables, place, own, share.cuttings)
      }
    }
}
