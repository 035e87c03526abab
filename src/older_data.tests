// Data that earlier versions saved.
import server/private_rows { Private }
import ./bare_store { store_with }
import ./deal { Cutting, Share }
import ./mending_model { Step }

test "what an earlier version lost stays lost, and what it withheld is spare" {
  var store = store_with([[("cox", 1)], [("cox", 1)], [("fiesta", 2)], [("fiesta", 1)]])
  store.state.shares.put(("winter", store.order[0]), Private(store.order[0], Share {
    cuttings: [
      Cutting { variety: "cox", donor: 2 },
      Cutting { variety: "fiesta", donor: 5, partner_of: "cox" },
    ],
  }))

  store.delete_account(5)
  store.change(5, (state, tx) => state.remove_member(tx, "winter"))
  expect store.take_step(:post(2, 0, ["cox"])) == 409

  // Nothing is due from that donor, so they needn't confirm that they have none.
  var unwarned = copy store
  expect unwarned.take_step(:supply(2, "cox", 0, false)) == 200

  _ = store.take_step(each(Step.leave(3), Step.supply(3, "cox", 0, true)))
  expect store.cuttings(0) == "cox:withheld:2 fiesta:lost:5"
  expect store.cuttings(1) == "cox:due:2 fiesta:due:4"
}

test "without its own tables, a cutting passes on even if today's lack it" {
  var store = store_with([[("cox", 4)], [("cox", 2)], [("fiesta", 2)]])
  store.state.dealt_tables.remove("winter")
  _ = store.take_step(:leave(2))
  expect store.cuttings(0) == "cox:due:3 fiesta:due:4"
}
