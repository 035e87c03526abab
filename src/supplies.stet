// The route by which a donor says how much wood they really have.
import error
import json { Json }
import server/http { Request, Response, SignedIn }
import server/members { Members }
import server/private_rows { Private }
import server/saved_state { Tx }
import server/verbs { Verbs }
import ./access
import ./catalog { Name }
import ./results
import ./saved_mending { catch_up_with_leavers, is_mendable, is_only_mended, mend_and_save }
import ./saved_promises {
  forgets_no_posting, has_true_supplies, is_valid, others_stay_valid, sticks_in_entry,
  sticks_in_supply, sticks_spent, total_posted,
}
import ./standing { DealtExchange }
import ./state { database, State }
import ./stock { Place }

pub fn add_routes(edit router: http.Router<Text>) {
  router.with(saved_mending.route_options, group => {
    group.write("PUT /exchanges/:exchange/supply/:variety", put_supply)
  })
}

pub data Count is Json { sticks: Int, confirm: Bool = false }

fn put_supply(
  caller: SignedIn<Text>,
  request: Request,
  exchange: Name,
  variety: Name,
  count: Count,
) -> Response {
  database.write(request, caller, (state, tx) => {
    set_supply(edit state, tx, exchange, variety, count)
    http.json_of(200, results.packing_list(state, tx.members, caller, exchange))
  })
}

pub fn set_supply(edit state: State, tx: Tx, exchange: Str, variety: Name, count: Count) {
  claim if succeeds and is_valid(old state) { is_valid(state) }
  claim if succeeds {
    sticks_in_supply(state, exchange, tx.user_id, variety) == count.sticks
  }

  // Nothing else changes but the shares, which are mended.
  claim if succeeds {
    is_only_mended(State { ..old state, supplies: state.supplies }, state, tx.members, exchange)
      and state.exchanges.row(exchange)?.stage is some(:dealt(_))
      and state.supplies.differs_only_at((old state).supplies, (exchange, tx.user_id))
      and state.supplies.row((exchange, tx.user_id))?.owner == tx.user_id
      and forgets_no_posting(old state, state)
  }

  donor = tx.user_id
  place = error.found(state.order_of_turns(exchange).find_where(id => id == donor))
  unposted = check_count(state, exchange, donor, variety, count.sticks)
  catch_up_with_leavers(edit state, tx, exchange)
  if not count.confirm {
    require_no_loss(state, tx.members, exchange, place, variety, unposted)
  }

  save_count(edit state, exchange, donor, variety, count.sticks)
  mend_and_save(edit state, tx, exchange)
  proof others_stay_valid(old state, state, exchange)
}

// Fails unless the donor could have this many sticks. Returns how many of them aren't posted.
fn check_count(state: State, exchange: Str, donor: Str, variety: Name, sticks: Int) -> Int {
  claim if succeeds { is_possible(state, exchange, donor, variety, sticks) }

  offered = error.found(access.entry_of(state, exchange, donor).offers.get(variety))
  posted = access.supply_of(state, exchange, donor).posted.get(variety) else 0
  if not (posted <= sticks <= offered) {
    refusal = error.bad_request("must be from the number posted up to the number offered")
    fail error.with_field(refusal, "sticks")
  }

  sticks - posted
}

spec fn is_possible(state: State, exchange: Str, donor: Str, variety: Name, sticks: Int) -> Bool {
  sticks_spent(state, exchange, donor, variety)
    <= sticks
    <= sticks_in_entry(state, exchange, donor, variety)
}

// Fails if more of this variety is due from the donor than they have unposted.
fn require_no_loss(
  state: State,
  members: Members,
  exchange: Str,
  donor: Place,
  variety: Name,
  unposted: Int,
) {
  dealt = DealtExchange(state, members, exchange)
  due = dealt.order.sum(member => {
    if members.get(member) is none { return 0 }
    entry = access.entry_of(state, exchange, member)
    share = dealt.standing(entry, access.share_of(state, exchange, member)).share
    share.cuttings.count(it => it.status is :due and it.donor == donor and it.variety == variety)
  })

  if due > unposted {
    fail error.conflict(
      "{due - unposted} of the cuttings due from you would fall through, which can't be undone",
      code: "would_drop",
    )
  }
}

fn save_count(edit state: State, exchange: Str, donor: Str, variety: Name, sticks: Int) {
  proved require is_possible(state, exchange, donor, variety, sticks)
  claim identical(state, State { ..old state, supplies: state.supplies })
    and state.supplies.differs_only_at((old state).supplies, (exchange, donor))
    and state.supplies.row((exchange, donor))?.owner == donor
    and forgets_no_posting(old state, state)
  claim sticks_in_supply(state, exchange, donor, variety) == sticks
  claim if is_mendable(old state, exchange) { is_mendable(state, exchange) }

  var supply = access.supply_of(state, exchange, donor)
  supply.sticks[variety] = sticks
  state.supplies.put((exchange, donor), Private(donor, supply))

  prove every place: Int, name: Name {
    total_posted(state, exchange, place, name) == total_posted(old state, exchange, place, name)
  }

  prove every member: Text, name: Name {
    sticks_spent(state, exchange, member, name) == sticks_spent(old state, exchange, member, name)
  }

  prove every member: Text, name: Name {
    sticks_in_supply(state, exchange, member, name)
      == if member == donor and name == variety {
        sticks
      } else {
        sticks_in_supply(old state, exchange, member, name)
      }
  }

  prove if has_true_supplies(old state, exchange) { has_true_supplies(state, exchange) }
}
