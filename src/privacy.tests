// Each of these runs in two worlds, which differ only in one member's entry. Then the others try
// every route, and the test fails if they're sent anything different.
import server/scenarios { TestClient, anonymous }
import server/two_worlds
import ./samples { offering, wishing }
import ./scenes {
  close_and_deal, confirm_supply, cox_and_fiesta, enter, entry_path, only_for_bo, open_with,
  packing_path, post_wood, save_samples, send_entry, send_release, share_path, sign_up, with_server,
}

// The search can't make up these requests by itself.
fn ask_about(name: Str, outsiders: [TestClient]) {
  for outsider in outsiders {
    for variety in ["rare", "cox"] {
      _ = post_wood(outsider, name, [variety])
      _ = confirm_supply(outsider, variety, 1)
    }

    _ = send_release(outsider, name)
  }
}

// The search varies the requests that it sees, so these are written out. Given other shapes, it may
// have the curator enter and then close. Their own `turn` then hints at how many entered, as any
// member's does, which README.md lists as a limit of privacy.
const donors_entry = `{"ship_to":"ann Farm","zone":6,"offers":{"cox":1,"fiesta":2}}`

const wishers_entry =
  `{"ship_to":"bo Farm","zone":6,"trees":[{"species":"apple"}],"wishes":[{"variety":"cox"}]}`

test "nobody else can tell that Ann has entered, not even the curator" with scenarios {
  secret = each(donors_entry, wishers_entry)
  two_worlds.run(with_server, worlds => {
    (curator, ann, bo) = (open_with([]), sign_up("ann"), sign_up("bo"))
    _ = send_entry(bo, wishers_entry)
    _ = worlds.secretly(
      owner: ann,
      outsiders: [bo, curator, anonymous()],
      () => send_entry(ann, secret),
    )
    ask_about("ann", [bo, curator])
  })
}

test "a release doesn't tell the curator whether Ann entered, or what she offered" with scenarios {
  secret = each(donors_entry, wishers_entry)
  two_worlds.run(with_server, worlds => {
    (curator, ann, bo) = (open_with([]), sign_up("ann"), sign_up("bo"))
    _ = send_entry(bo, wishers_entry)
    _ = worlds.secretly(
      owner: ann,
      outsiders: [curator, anonymous()],
      () => send_entry(ann, secret),
    )
    close_and_deal(curator)
    expect curator.delete(entry_path).status() == 409
    ask_about("ann", [curator])
  })
}

// Bo is dealt Ann's cox and fiesta by either of these. They differ in all but his address: his
// zone, trees, offers, waivers and room, the rank of his wishes, and whether he misses one.
const plain_entry = `{"ship_to":"bo Farm","zone":6,"trees":[{"species":"apple"}],"offers":{"late":1},"wishes":[{"variety":"cox"}]}`
const other_entry = `{"ship_to":"bo Farm","zone":9,"trees":[{"variety":"cox"}],"offers":{"late":5,"rare":2},"wishes":[{"variety":"rare"},{"variety":"fiesta"},{"variety":"cox","waive":["hardiness"]}],"max_cuttings":2}`

// Ann sends wood to Bo, who sends some to Cy. Returns the curator, Ann, Bo and Cy, before Bo
// enters.
fn chain_of_donors() -> (TestClient, TestClient, TestClient, TestClient) {
  (curator, ann, bo, cy) = (open_with([]), sign_up("ann"), sign_up("bo"), sign_up("cy"))
  save_samples(curator, ["late", "rare"])
  _ = enter(ann, cox_and_fiesta())
  _ = enter(cy, wishing(["late"], :variety("rare")))
  (curator, ann, bo, cy)
}

test "a donor learns nothing of Bo's entry but his address and what to send him" with scenarios {
  is_dealt = each(false, true)
  two_worlds.run(with_server, worlds => {
    (curator, ann, bo, cy) = chain_of_donors()
    _ = worlds.secretly_either(
      owner: bo,
      outsiders: [ann, cy, curator, anonymous()],
      () => send_entry(bo, plain_entry),
      () => send_entry(bo, other_entry),
    )

    if is_dealt {
      close_and_deal(curator)
      expect ann.get(packing_path).int_at("parcels.0.varieties.size") == 2
      for outsider in [ann, cy, curator] { expect outsider.delete(entry_path).status() == 409 }
    }

    ask_about("bo", [ann, cy, curator])
  })
}

test "after the deal, those who send Bo nothing can't tell his address or what he got"
    with scenarios {
  two_worlds.run(with_server, worlds => {
    (curator, _, bo, cy) = chain_of_donors()
    _ = worlds.secretly_either(
      owner: bo,
      outsiders: [cy, curator, anonymous()],
      () => send_entry(bo, other_entry),
      () => send_entry(bo, `{"ship_to":"The Old Mill","zone":3,"offers":{"late":1}}`),
    )

    close_and_deal(curator)
    expect cy.get(share_path).text_at("cuttings.0.donor") == "bo"
    for outsider in [cy, curator] { expect outsider.delete(entry_path).status() == 409 }
    ask_about("bo", [cy, curator])
  })
}

test "a new donor learns no more than another, not even whether they send a partner"
    with scenarios {
  two_worlds.run(with_server, worlds => {
    (curator, ann, bo, di) = (open_with([]), sign_up("ann"), sign_up("bo"), sign_up("di"))
    _ = (enter(ann, cox_and_fiesta()), enter(di, offering([("fiesta", 1)])))
    _ = worlds.secretly_either(
      owner: bo,
      outsiders: [di, curator, anonymous()],
      () => enter(bo, wishing(["cox"])),
      () => enter(bo, wishing(["fiesta"], :variety("cox"))),
    )

    close_and_deal(curator)
    _ = confirm_supply(ann, "fiesta", 0)
    expect di.get(packing_path).body == only_for_bo("fiesta")
    for outsider in [di, curator] { expect outsider.delete(entry_path).status() == 409 }
    ask_about("bo", [di, curator])
  })
}
