import ./samples { blank_entry }
import ./state { Exchange }

// A sealed exchange that this many members have entered, and a Tx that knows their accounts.
fn sealed_exchange(count: Int) -> (State, Tx) {
  var state = State {}, tx = saved_state.fake_tx("", Moment.epoch())
  state.exchanges.put("winter", Exchange { closes_at: Moment.epoch(), stage: :sealed })
  for i in 0..count {
    id = members.add_account(edit tx, "member{i}", members.no_password(), database).id
    state.entries.put(("winter", id), Private(id, blank_entry()))
  }

  (state, tx)
}

test "an exchange isn't sealed early, or twice" {
  var (state, tx) = sealed_exchange(0)
  expect seal(edit state, edit tx, "winter") fails error.Error { .. }

  state.exchanges.put("winter", Exchange { closes_at: tx.now + 1ms })
  expect seal(edit state, edit tx, "winter") fails error.Error { .. }

  state.exchanges.put("winter", Exchange { closes_at: tx.now })
  seal(edit state, edit tx, "winter")
  expect state.exchanges.get("winter")?.stage is some(:sealed)
}

test "the draw can give any order of turns" {
  (state, tx) = sealed_exchange(3)
  orders = List.filled_by(100, seed => draw_and_deal(state, tx.members, "winter", u64(seed)).order)
  expect Set.of(orders).size == 6
}

test "if a member leaves during the deal, it's done again without them" {
  var (state, tx) = sealed_exchange(2)
  outcome = draw_and_deal(state, tx.members, "winter", 0)
  members.remove_account(edit tx, outcome.order[0], members.allowed_by_app(), database)
  expect save(edit state, edit tx, "winter", outcome) fails error.Error { .. }
  expect draw_and_deal(state, tx.members, "winter", 0).order == [outcome.order[1]]
}

test "an exchange that nobody entered is dealt too" {
  var (state, tx) = sealed_exchange(0)
  save(edit state, edit tx, "winter", draw_and_deal(state, tx.members, "winter", 0))
  expect state.order_of_turns("winter") == []
}
