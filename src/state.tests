// These tests break each rule in `State.rules` on purpose. The routes never do, so nothing else
// would notice if a rule were weakened or removed.
import ./samples { apple }

// Returns whether the rules let `user_id` make this edit to `before`.
fn is_allowed(before: State, user_id: Str, make_edit: fn(edit State)) -> Bool {
  role = if user_id == "curator" { curator_role } else { 0 }
  var after = copy before, tx = saved_state.fake_tx(user_id, Moment.epoch(), role)
  make_edit(edit after)
  saved_state.run_rules(before, after, edit tx)
  tx.broken_rule is none
}

fn add_varieties(edit state: State, count: Int) {
  for i in 0..count { state.varieties.put("apple-{i}", apple(120, 130)) }
}

test "only the curator changes the tables" {
  expect is_allowed(State {}, "curator", state => add_varieties(edit state, 1))
  expect not is_allowed(State {}, "ann", state => add_varieties(edit state, 1))
}

test "the tables hold at most 2,000 varieties" {
  expect is_allowed(State {}, "curator", state => add_varieties(edit state, 2_000))
  expect not is_allowed(State {}, "curator", state => add_varieties(edit state, 2_001))
}

// The rules are run at the epoch.
const open = Exchange { closes_at: Moment.epoch() + 1ms }
const closed = Exchange { closes_at: Moment.epoch() }

fn with_exchange(exchange: Exchange) -> State {
  var state = State {}
  state.exchanges.put("winter", exchange)
  state
}

fn postpone(edit state: State) {
  state.exchanges.put("winter", Exchange { closes_at: Moment.epoch() + 1h })
}

test "only the curator sets a closing time, and not once it has passed" {
  expect is_allowed(State {}, "curator", postpone)
  expect is_allowed(with_exchange(open), "curator", postpone)
  expect not is_allowed(with_exchange(open), "ann", postpone)
  expect not is_allowed(with_exchange(closed), "curator", postpone)
}
