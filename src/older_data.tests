import server/private_rows { Private }
import server/saved_state
import ./bare_store { store_with }
import ./deal { Share }
import ./mending_model { Step }
import ./samples { apple, sample_catalog, wishing }
import ./standing { DealtExchange }
import ./state { Exchange }
import ./withholding

// ## Tableless deals

// An exchange that has been dealt to nobody, in a state that holds only tables.
fn winter_in(tables: State) -> DealtExchange {
  var state = copy tables
  state.exchanges.put("winter", Exchange { closes_at: Moment.epoch(), stage: :dealt([]) })
  DealtExchange(state, saved_state.fake_tx("", Moment.epoch()).members, "winter")
}

test "a tableless deal goes by today's tables, and any other by its own" {
  var state = State {}
  state.varieties.put("new", apple())
  expect winter_in(state).tables.keys() == ["new"]

  state.dealt_tables.put("winter", Frozen.of(sample_catalog()))
  expect winter_in(state).tables.keys() == sample_catalog().keys()
}

test "if today's tables lack a variety, it's withheld only once one of the member's donors leaves" {
  entry = wishing([], :variety("cox"))
  saved = [
    Cutting { variety: "deleted", donor: 0 },
    Cutting { variety: "fiesta", donor: 0 },
    Cutting { variety: "discovery", donor: 1 },
  ]

  expect withholding.as_they_stand(sample_catalog(), entry, saved, [false, false, true]) == saved
  standing = withholding.as_they_stand(sample_catalog(), entry, saved, [false, true, false])
  expect standing
    == [Cutting { ..saved[0], status: :withheld }, saved[1], Cutting { ..saved[2], status: :lost }]
}

fn stranded_in(state: State, cuttings: [Cutting]) -> List<Cutting> {
  dealt = winter_in(state)
  dealt.stranded(dealt.standing(wishing(["cox"]), Share { cuttings }))
}

test "in a tableless deal, a share that's whole has nothing stranded" {
  var state = State {}
  cox = Cutting { variety: "cox", donor: 0, status: :posted }
  fiesta = Cutting { variety: "fiesta", donor: 1, partner_of: "cox" }

  // The curator has deleted every variety since the deal.
  expect stranded_in(state, [cox, fiesta]) == []
  expect stranded_in(state, [cox, Cutting { ..fiesta, status: :lost }]) == [cox]

  state.dealt_tables.put("winter", Frozen.of(sample_catalog()))
  expect stranded_in(state, [cox, fiesta]) == []
}

test "in a tableless deal, a cutting passes on even if today's lack it" {
  var store = store_with([[("cox", 4)], [("cox", 2)], [("fiesta", 2)]])
  store.state.dealt_tables.remove("winter")
  _ = store.take_step(:leave(2))
  expect store.cuttings(0) == "cox:due:3 fiesta:due:4"
}

// ## Forgotten leavers

test "a forgotten leaver's losses stay, and the wood that they left withheld is spare" {
  var store = store_with([[("cox", 1)], [("cox", 1)], [("fiesta", 2)], [("fiesta", 1)]])
  store.state.shares.put(("winter", store.order[0]), Private(store.order[0], Share {
    cuttings: [
      Cutting { variety: "cox", donor: 2 },
      Cutting { variety: "fiesta", donor: 5, partner_of: "cox" },
    ],
  }))

  store.delete_account(5)
  store.change(5, (state, tx) => state.remove_member(tx, "winter"))
  expect store.take_step(:post(2, 0, ["cox"])) == 409

  // Nothing is due from that donor, so they needn't confirm that they have none.
  var unwarned = copy store
  expect unwarned.take_step(:supply(2, "cox", 0, false)) == 200

  _ = store.take_step(each(Step.leave(3), Step.supply(3, "cox", 0, true)))
  expect store.cuttings(0) == "cox:withheld:2 fiesta:lost:5"
  expect store.cuttings(1) == "cox:due:2 fiesta:due:4"
}
