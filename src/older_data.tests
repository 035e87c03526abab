// Data that earlier versions saved.
import server/private_rows { Private }
import server/saved_state
import ./bare_store { store_with }
import ./deal { Cutting, Share }
import ./mending_model { Step }
import ./samples { sample_catalog, wishing }
import ./standing { DealtExchange }
import ./state { Exchange, State }

test "what an earlier version lost stays lost, and what it withheld is spare" {
  var store = store_with([[("cox", 1)], [("cox", 1)], [("fiesta", 2)], [("fiesta", 1)]])
  store.state.shares.put(("winter", store.order[0]), Private(store.order[0], Share {
    cuttings: [
      Cutting { variety: "cox", donor: 2 },
      Cutting { variety: "fiesta", donor: 5, partner_of: "cox" },
    ],
  }))

  store.delete_account(5)
  store.change(5, (state, tx) => state.remove_member(tx, "winter"))
  expect store.take_step(:post(2, 0, ["cox"])) == 409

  // Nothing is due from that donor, so they needn't confirm that they have none.
  var unwarned = copy store
  expect unwarned.take_step(:supply(2, "cox", 0, false)) == 200

  _ = store.take_step(each(Step.leave(3), Step.supply(3, "cox", 0, true)))
  expect store.cuttings(0) == "cox:withheld:2 fiesta:lost:5"
  expect store.cuttings(1) == "cox:due:2 fiesta:due:4"
}

test "without its own tables, a cutting passes on even if today's lack it" {
  var store = store_with([[("cox", 4)], [("cox", 2)], [("fiesta", 2)]])
  store.state.dealt_tables.remove("winter")
  _ = store.take_step(:leave(2))
  expect store.cuttings(0) == "cox:due:3 fiesta:due:4"
}

test "without its own tables, a share that's whole has nothing stranded" {
  var state = State {}
  state.exchanges.put("winter", Exchange { closes_at: Moment.epoch(), stage: :dealt([]) })
  cox = Cutting { variety: "cox", donor: 0, status: :posted }
  fiesta = Cutting { variety: "fiesta", donor: 1, partner_of: "cox" }

  // The curator has deleted every variety since the deal.
  expect stranded_in(state, [cox, fiesta]) == []
  expect stranded_in(state, [cox, Cutting { ..fiesta, status: :lost }]) == [cox]

  state.dealt_tables.put("winter", Frozen.of(sample_catalog()))
  expect stranded_in(state, [cox, fiesta]) == []
}

fn stranded_in(state: State, cuttings: [Cutting]) -> List<Cutting> {
  dealt = DealtExchange(state, saved_state.fake_tx("", Moment.epoch()).members, "winter")
  dealt.stranded(dealt.standing(wishing(["cox"]), Share { cuttings }))
}
