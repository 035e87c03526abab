import ./entry { Entry }
import ./state { Exchange }

fn sealed_exchange(members: [Str]) -> State {
  var state = State {}
  state.exchanges.put("winter", Exchange { closes_at: Moment.epoch(), stage: :sealed })
  for member in members {
    state.entries.put(("winter", member), Private(member, Entry { ship_to: "the hall", zone: 6 }))
  }

  state
}

test "the draw can give any order of turns" {
  state = sealed_exchange(["ann", "bo", "cy"])
  orders = List.filled_by(100, seed => draw_and_deal(state, "winter", u64(seed)).order)
  expect Set.of(orders).size == 6
}

test "a deal isn't saved if one of its members has left meanwhile" {
  outcome = draw_and_deal(sealed_exchange(["ann", "bo"]), "winter", 0)
  var state = sealed_exchange(["ann"]), tx = saved_state.fake_tx("", Moment.epoch())
  expect save(edit state, edit tx, "winter", outcome) fails error.Error { .. }
}

test "an exchange that nobody entered is dealt too" {
  var state = sealed_exchange([]), tx = saved_state.fake_tx("", Moment.epoch())
  save(edit state, edit tx, "winter", draw_and_deal(state, "winter", 0))
  expect state.order_of_turns("winter") == []
}
