// The route by which the curator releases a donor who has fallen silent.
import json { Json }
import server/http { Request, Response, Staff }
import server/private_rows { Private }
import server/saved_state { Tx }
import server/verbs { Verbs }
import ./access
import ./catalog { Name }
import ./saved_mending { catch_up_with_leavers, is_mendable, is_only_mended, mend_and_save }
import ./saved_promises {
  forgets_no_posting, has_true_supplies, is_valid, others_stay_valid, saved_entry, saved_order,
  saved_supply, sticks_in_supply, sticks_spent, total_due, total_posted,
}
import ./state { database, State }
import ./supply { Supply }

pub fn add_routes(edit router: http.Router<Text>) {
  router.with(saved_mending.route_options, group => {
    group.write("POST /exchanges/:exchange/release", post_release)
  })
}

data Release is Json { donor: Text }

// The answer is the same whoever is named, since it would otherwise show who has entered.
fn post_release(
  curator: Staff<Text>,
  request: Request,
  exchange: Name,
  wanted: Release,
) -> Response {
  database.write(request, curator, (state, tx) => {
    release(edit state, tx, exchange, wanted.donor)
    always_save_something(edit state)
    http.empty(204)
  })
}

// Nothing reads this count. Without it, releasing someone who hasn't entered would save nothing. So
// a wait for the disk, or a refusal when it's full, would tell the curator that they had.
fn always_save_something(edit state: State) { state.releases += 1 }

pub fn release(edit state: State, tx: Tx, exchange: Str, donor_name: Str) {
  claim if succeeds and is_valid(old state) { is_valid(state) }

  // Nobody is left waiting for that donor.
  claim if succeeds and is_valid(old state) {
    dealt_in = saved_order(state, exchange)
    if dealt_in.find_where(id => tx.members.get(id)?.name == donor_name) is some(place) {
      every name: Name { total_due(state, exchange, place, name) <= 0 }
    }
  }

  // Nothing else changes but the shares, which are mended, so nothing that's posted does.
  claim if succeeds {
    is_only_mended(State { ..old state, supplies: state.supplies }, state, tx.members, exchange)
      and state.exchanges.row(exchange)?.stage is some(:dealt(_))
      and forgets_no_posting(old state, state)
      and every other: Text, member: Text {
        key = (other, member)
        identical(state.supplies.row(key), (old state).supplies.row(key))
          or (other == exchange
            and tx.members.get(member)?.name == donor_name
            and state.supplies.row(key) is some(now)
            and now.owner == member
            and access.is_release(state.entries.row(key), (old state).supplies.row(key), now))
      }
  }

  order = state.order_of_turns(exchange)
  catch_up_with_leavers(edit state, tx, exchange)
  if order.first_where(id => tx.members.get(id)?.name == donor_name) is some(donor) {
    cut_supplies(edit state, exchange, donor)
  }

  prove if is_valid(old state) { is_mendable(state, exchange) }
  mend_and_save(edit state, tx, exchange)
  proof others_stay_valid(old state, state, exchange)
}

fn cut_supplies(edit state: State, exchange: Str, donor: Str) {
  spec key = (exchange, donor)
  claim identical(state, State { ..old state, supplies: state.supplies })
    and state.supplies.differs_only_at((old state).supplies, key)
    and forgets_no_posting(old state, state)
  claim state.supplies.row(key) is some(now)
    and now.owner == donor
    and access.is_release(state.entries.row(key), (old state).supplies.row(key), now)
  claim saved_entry(state, exchange, donor) is not none
  claim every name: Name {
    sticks_in_supply(state, exchange, donor, name) <= sticks_spent(state, exchange, donor, name)
  }

  claim if is_mendable(old state, exchange) { is_mendable(state, exchange) }

  entry = access.entry_of(state, exchange, donor)
  supply = access.supply_of(state, exchange, donor).released(entry)
  state.supplies.put((exchange, donor), Private(donor, supply))

  prove every place: Int, name: Name {
    total_posted(state, exchange, place, name) == total_posted(old state, exchange, place, name)
  }

  prove every member: Text, name: Name {
    sticks_spent(state, exchange, member, name) == sticks_spent(old state, exchange, member, name)
  }

  prove every member: Text, name: Name {
    sticks_in_supply(state, exchange, member, name)
      == if member != donor {
        sticks_in_supply(old state, exchange, member, name)
      } else if entry.offers.has(name) {
        sticks_spent(old state, exchange, member, name)
      } else {
        0
      }
  }

  prove saved_supply(state, exchange, donor) is some(cut)
    and cut.posted == (saved_supply(old state, exchange, donor) else Supply {}).posted
  prove saved_supply(state, exchange, donor) is some(cut) and every name, _ in entry.offers {
    cut.sticks.get(name)
      == ((saved_supply(old state, exchange, donor) else Supply {}).posted.get(name) else 0)
  }

  prove if has_true_supplies(old state, exchange) { has_true_supplies(state, exchange) }
}
