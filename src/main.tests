// These tests run the real server on a simulated network, disk and clock.
import json { Json }
import random
import tasks
import server/access_test { Customer }
import server/request_search
import server/scenarios {
  Reply, TestClient, anonymous, as_user, becomes_true, day, kill, move_clock, power_loss,
  set_disk_fault, start, stored_rows, wait,
}
import server/two_worlds
import ./catalog { Catalog, Name, Variety }
import ./deal { Cutting, CuttingStatus }
import ./deal_model { draw_entry, draw_variety, maybe_limited, names }
import ./entry { Entry, Wish }
import ./mending_model { Club }
import ./samples { apple, blank_entry, offering, offering_one_each, rootstock, wishing }
import ./scenes {
  Entrant, SeenCutting, SeenPosted, SeenShare, after_deal, close, close_and_deal, confirm_supply,
  cox_and_fiesta, cox_posted, cox_with_partner, enter, entry_path, falstaff_for_two,
  in_order_of_turn, leave, leave_and_wait, log_in, nothing_to_pack, one_donor, only_for_bo,
  open_exchange, open_with, packing_list_of, packing_path, post_wood, read_share,
  release_as_curator, save_samples, save_variety, send_entry, send_release, send_supply, share_of,
  share_path, sign_up, status_of_exchange, two_donors, wait_for_deal, with_server, with_spare_cox,
}

// ## Packing lists

test "a donor is told what to cut and where it goes, and nobody else gets the addresses"
    with scenarios {
  with_server(() => {
    (curator, ann, bo) = (open_with(one_donor()), log_in("ann"), log_in("bo"))
    (al, dee) = (sign_up("al"), sign_up("dee"))
    _ = enter(al, wishing(["fiesta"], :variety("cox")))
    _ = enter(dee, Entry { ..wishing(["cox"]), trees: [] })
    expect ann.get(packing_path).text_at("error") == "not_dealt"
    close_and_deal(curator)

    list = ann.get(packing_path)
    expect list.int_at("sticks.cox") == 1 and list.int_at("sticks.fiesta") == 2
    expect list.int_at("parcels.size") == 2
    expect list.json_at("parcels.0")
      == `{"recipient":"al","ship_to":"al Farm","varieties":["fiesta"]}`
    expect list.json_at("parcels.1")
      == `{"recipient":"bo","ship_to":"bo Farm","varieties":["cox","fiesta"]}`

    for other in [al, bo, dee] { expect other.get(packing_path).body == nothing_to_pack }
    expect not bo.get(share_path).contains("Farm")
    expect curator.get(packing_path).status() == 404
  })
}

// ## Donors who leave after the deal

test "a wish and its partner are sent together or not at all, also after a restart" with scenarios {
  (leaver, other, expected) = each(
    ("cy", "ann", "cox:withheld:ann +fiesta:lost:null"),
    ("ann", "cy", "cox:lost:null +fiesta:withheld:cy"),
  )

  after_deal(two_donors(), () => {
    expect share_of("bo") == "cox:due:ann +fiesta:due:cy"
    expect packing_list_of(other) != nothing_to_pack

    leave(leaver)
    expect share_of("bo") == expected and packing_list_of(other) == nothing_to_pack
    expect log_in("bo")
        .get(share_path)
        .json_at("cuttings.{if leaver == "cy" { 1 } else { 0 }}.donor")
      == "null"
    kill()
    start([])
    expect share_of("bo") == expected and packing_list_of(other) == nothing_to_pack
  })
}

test "one withholding causes another, unless the pollinator check was waived" with scenarios {
  is_waived = each(false, true)
  bramley = Wish { variety: "bramley", waive: if is_waived { [:pollinator] } else { [] } }
  bo = Entry { ..wishing([]), wishes: [Wish { variety: "cox" }, bramley] }
  after_deal(two_donors(bo) + [("di", offering([("bramley", 1)]))], () => {
    leave("cy")
    expect share_of("bo")
      == "cox:withheld:ann +fiesta:lost:null bramley:{if is_waived { "due" } else { "withheld" }}:di"
    expect packing_list_of("ann") == nothing_to_pack
    expect packing_list_of("di") == if is_waived { only_for_bo("bramley") } else { nothing_to_pack }
  })
}

test "losing a cutting that nothing needs withholds nothing" with scenarios {
  after_deal(two_donors(wishing(["cox", "bramley"])) + [("di", offering([("bramley", 1)]))], () => {
    leave("di")
    expect share_of("bo") == "cox:due:ann +fiesta:due:cy bramley:lost:null"
    expect packing_list_of("ann") == only_for_bo("cox")
  })
}

test "cuttings that pollinate each other stay due, but don't save one that lost its partner"
    with scenarios {
  (count, expected) = each((1, "gala:withheld:di"), (2, "gala:due:di discovery:due:di"))
  wanted: List<Name> = ["cox", "fiesta", "gala", "discovery"]
  di = offering_one_each(wanted[2..2 + count])
  after_deal(two_donors(wishing(wanted[..2 + count])) + [("di", di)], () => {
    leave("cy")
    expect share_of("bo") == "cox:withheld:ann +fiesta:lost:null {expected}"
  })
}

test "what's withheld goes by the tables as they were at the deal" with scenarios {
  bo = wishing(["gala", "fiesta"], :variety("cox"))
  after_deal(
    [("ann", offering([("gala", 1)])), ("cy", offering([("fiesta", 1)])), ("bo", bo)],
    () => {
      expect log_in("curator").delete("/varieties/cox").status() == 204
      leave("cy")
      expect share_of("bo") == "gala:due:ann fiesta:lost:null"
      expect packing_list_of("ann") == only_for_bo("gala")
    },
  )
}

// ## Posting

test "a posted cutting stays posted when its donor leaves, and keeps its pair due" with scenarios {
  after_deal(two_donors(), () => {
    for _ in 0..2 {
      reply = post_wood(log_in("ann"), "bo", ["cox"])
      expect reply.status() == 200 and reply.body == cox_posted
    }

    expect packing_list_of("ann") == cox_posted
    leave("ann")
    for _ in 0..2 {
      expect share_of("bo") == "cox:posted:null +fiesta:due:cy"
      expect packing_list_of("cy") == only_for_bo("fiesta")
      kill()
      start([])
    }
  })
}

test "a posted cutting is stranded if its pollinator is lost" with scenarios {
  after_deal(two_donors(), () => {
    _ = post_wood(log_in("ann"), "bo", ["cox"])
    leave("cy")
    expect share_of("bo") == "cox:posted:ann:stranded +fiesta:lost:null"
  })
}

test "a posted cutting that has lost its pair still pollinates others, and needs them"
    with scenarios {
  bo = wishing(["cox", "fiesta", "gala", "bramley"])
  after_deal(two_donors(bo) + [("di", offering_one_each(["gala", "bramley"]))], () => {
    _ = post_wood(log_in("ann"), "bo", ["cox"])
    leave("cy")
    expect share_of("bo") == "cox:posted:ann +fiesta:lost:null gala:due:di bramley:due:di"

    _ = post_wood(log_in("di"), "bo", ["bramley"])
    leave("di")
    expect share_of("bo")
      == "cox:posted:ann:stranded +fiesta:lost:null gala:lost:null bramley:posted:null"
  })
}

test "only what's due from the caller can be posted, and each refusal is the same" with scenarios {
  with_server(() => {
    curator = open_with(two_donors())
    early = post_wood(log_in("ann"), "bo", ["cox"])
    expect early.status() == 409 and early.text_at("error") == "not_dealt"
    close_and_deal(curator)

    refusal = post_wood(log_in("ann"), "bo", ["cox", "fiesta"])
    expect refusal.status() == 409 and refusal.text_at("error") == "not_due"
    expect share_of("bo") == "cox:due:ann +fiesta:due:cy"
    for name in ["cy", "zed", "ann", "curator", ""] {
      reply = post_wood(log_in("ann"), name, ["cox"])
      expect reply.status() == 409 and reply.body == refusal.body
    }

    expect post_wood(log_in("ann"), "bo", []).status() == 400
    expect post_wood(log_in("curator"), "bo", ["cox"]).status() == 404

    // Nor can it be once it's withheld, or its recipient has gone.
    leave(each("cy", "bo"))
    expect post_wood(log_in("ann"), "bo", ["cox"]).body == refusal.body
  })
}

fn posted_to(recipient: Str, varieties: [Name]) -> Text {
  json.encode(SeenPosted { recipient, varieties })
}

test "part of a parcel can be posted, to a member of any name" with scenarios {
  bo = each("bo", "Bo", "bo@example.com")
  after_deal([("ann", offering([("cox", 1), ("fiesta", 1)])), (bo, wishing(["cox"]))], () => {
    list = post_wood(log_in("ann"), bo, ["fiesta", "fiesta"])
    expect list.json_at("sticks") == `{"cox":1}`
      and list.json_at("parcels.0.varieties") == `["cox"]`
    expect list.json_at("posted.0") == posted_to(bo, ["fiesta"])
    expect post_wood(log_in("ann"), bo, ["fiesta", "cox"]).json_at("posted.0")
      == posted_to(bo, ["cox", "fiesta"])
  })
}

// ## Short wood

fn is_bad_count(reply: Reply) -> Bool {
  reply.status() == 400 and reply.text_at("field") == "sticks"
}

test "a supply is from the number posted up to the number offered" with scenarios {
  with_server(() => {
    curator = open_with(two_donors())
    early = confirm_supply(log_in("ann"), "cox", 1)
    expect early.status() == 409 and early.text_at("error") == "not_dealt"
    close_and_deal(curator)

    expect is_bad_count(confirm_supply(log_in("ann"), "cox", 2))
      and is_bad_count(confirm_supply(log_in("ann"), "cox", -1))
    expect confirm_supply(log_in("ann"), "fiesta", 0).status() == 404
      and confirm_supply(log_in("curator"), "cox", 0).status() == 404
    expect confirm_supply(log_in("ann"), "cox", 1).body == only_for_bo("cox")

    _ = post_wood(log_in("ann"), "bo", ["cox"])
    expect is_bad_count(confirm_supply(log_in("ann"), "cox", 0))
      and confirm_supply(log_in("ann"), "cox", 1).body == cox_posted

    // Wood that was posted to a member stays spent when they leave.
    leave("bo")
    wait(1m)
    expect is_bad_count(confirm_supply(log_in("ann"), "cox", 0))
      and confirm_supply(log_in("ann"), "cox", 1).body == nothing_to_pack
  })
}

test "a supply that would drop a cutting has to be confirmed, and then the loss stays"
    with scenarios {
  after_deal([("ann", offering([("cox", 5), ("fiesta", 5)])), ("bo", wishing(["cox"]))], () => {
    (ann, path) = (log_in("ann"), "/exchanges/winter/supply/cox")
    for body in [`{"sticks":0}`, `{"sticks":0,"confirm":false}`] {
      refusal = ann.put(path, body)
      expect refusal.status() == 409 and refusal.text_at("error") == "would_drop"
      expect refusal.text_at("message").starts_with("1 ")
      expect share_of("bo") == "cox:due:ann +fiesta:due:ann"
    }

    expect is_bad_count(ann.put(path, `{"sticks":6}`))
    expect ann.put(path, `{"sticks":1}`).status() == 200
    for body in [`{"sticks":0,"confirm":true}`, `{"sticks":5}`] {
      expect ann.put(path, body).status() == 200
      expect share_of("bo") == "cox:lost:ann +fiesta:withheld:ann"
    }
  })
}

test "the warning says how many would fall through, and counts those posted" with scenarios {
  wishers = ["bo", "cy", "di", "eve"].map(name => (name, wishing(["falstaff"])))
  after_deal([("ann", offering([("falstaff", 9)]))] + wishers, () => {
    _ = post_wood(log_in("ann"), "bo", ["falstaff"])
    refusal = send_supply(log_in("ann"), "falstaff", 2)
    expect refusal.text_at("message")
      == "2 of the cuttings due from you would fall through, which can't be undone"
  })
}

test "the latest turn falls through first, unless its pair is posted" with scenarios {
  is_pair_posted = each(false, true)
  donors = [("ann", offering([("cox", 2)])), ("cy", offering([("fiesta", 2)]))]
  after_deal(donors + [("bo", wishing(["cox"])), ("eve", wishing(["cox"]))], () => {
    [earlier, later] = in_order_of_turn(["bo", "eve"]) else panic("there are two")
    if is_pair_posted { _ = post_wood(log_in("cy"), later, ["fiesta"]) }
    (keeper, loser) = if is_pair_posted { (later, earlier) } else { (earlier, later) }

    // The loss stays, even if the wood turns up again.
    for count in [1, 2] {
      list = confirm_supply(log_in("ann"), "cox", count)
      expect list.json_at("sticks") == `{"cox":1}` and list.text_at("parcels.0.recipient") == keeper
      expect share_of(loser) == "cox:lost:ann +fiesta:withheld:cy"
      expect share_of(keeper)
        == "cox:due:ann +fiesta:{if is_pair_posted { "posted" } else { "due" }}:cy"
    }
  })
}

// ## Replacements

test "a cutting that falls through passes to another donor" with scenarios {
  does_ann_leave = each(false, true)
  after_deal(with_spare_cox(), () => {
    expect confirm_supply(log_in("ann"), "cox", 1).body == only_for_bo("cox")
    expect share_of("bo") == "cox:due:ann +fiesta:due:cy"
    if does_ann_leave {
      leave_and_wait("ann")
    } else {
      expect confirm_supply(log_in("ann"), "cox", 0).body == nothing_to_pack
      expect log_in("ann").get(entry_path).int_at("offers.cox") == 3
    }

    expect share_of("bo") == "cox:due:di +fiesta:due:cy"
    expect packing_list_of("di") == only_for_bo("cox")
  })
}

test "nothing is replaced from 60 days after closing" with scenarios {
  is_late = each(false, true)
  after_deal(with_spare_cox(), () => {
    move_clock(60 * day - if is_late { 0s } else { 1m })
    _ = confirm_supply(log_in("ann"), "cox", 0)
    expect share_of("bo")
      == if is_late { "cox:lost:ann +fiesta:withheld:cy" } else { "cox:due:di +fiesta:due:cy" }
  })
}

test "a replacement isn't the member's own wood" with scenarios {
  donors = [("ann", offering([("cox", 3)])), ("cy", offering([("fiesta", 1)]))]
  after_deal(
    donors + [("bo", Entry { ..wishing(["cox"]), offers: Map.of_pairs([("cox", 2)]) })],
    () => {
      _ = confirm_supply(log_in("ann"), "cox", 0)
      expect share_of("bo") == "cox:lost:ann +fiesta:withheld:cy"
    },
  )
}

test "a leaver's wood is spare again, unless it was posted to them" with scenarios {
  is_posted = each(false, true)
  after_deal(falstaff_for_two(1), () => {
    [for_bo, for_eve] = ["bo", "eve"].map(name => {
      log_in(name).get(share_path).text_at("cuttings.0.donor")
    }) else panic("there are two")

    if is_posted {
      expect post_wood(log_in(for_eve), "eve", ["falstaff"]).status() == 200
    }

    leave("eve")
    leave_and_wait(for_bo)
    expect share_of("bo") == if is_posted { "falstaff:lost:null" } else { "falstaff:due:{for_eve}" }
    expect packing_list_of(for_eve)
      == if is_posted { nothing_to_pack } else { only_for_bo("falstaff") }
  })
}

test "a replacement that would be withheld at once isn't made" with scenarios {
  donors = [("ann", offering([("cox", 2), ("fiesta", 1)])), ("di", offering([("cox", 1)]))]
  after_deal(donors + [("bo", wishing(["cox"]))], () => {
    expect share_of("bo") == "cox:due:ann +fiesta:due:ann"
    leave_and_wait("ann")
    expect share_of("bo") == "cox:lost:null +fiesta:lost:null"
    expect packing_list_of("di") == nothing_to_pack
  })
}

test "the last spare stick goes to the earlier turn" with scenarios {
  after_deal(falstaff_for_two(3), () => {
    members = in_order_of_turn(["bo", "eve"])
    expect members.all(name => share_of(name) == "falstaff:due:ann")
    leave_and_wait("ann")
    expect members.map(name => share_of(name)) == ["falstaff:due:di", "falstaff:lost:null"]
  })
}

test "a partner that can't be passed on is swapped for another variety" with scenarios {
  donors = [
    ("ann", offering([("cox", 1)])),
    ("cy", offering([("fiesta", 3)])),
    ("di", offering([("bramley", 5), ("gala", 2), ("discovery", 1)])),
  ]

  after_deal(donors + [("bo", wishing(["cox"]))], () => {
    expect share_of("bo") == "cox:due:ann +fiesta:due:cy"
    leave_and_wait("cy")
    expect share_of("bo") == "cox:due:ann +gala/fiesta:due:di"
    expect log_in("bo").get(share_path).text_at("cuttings.1.partner_of") == "cox"
    expect packing_list_of("di") == only_for_bo("gala")

    expect confirm_supply(log_in("di"), "gala", 0).body == only_for_bo("discovery")
    expect share_of("bo") == "cox:due:ann +discovery/fiesta:due:di"
    for (variety, count) in [("discovery", 0), ("gala", 2)] {
      expect confirm_supply(log_in("di"), variety, count).body == nothing_to_pack
      expect share_of("bo") == "cox:withheld:ann +discovery/fiesta:lost:di"
    }
  })
}

// ## Silent donors

test "a released donor's cutting passes on, and doesn't go back to them" with scenarios {
  after_deal(with_spare_cox(), () => {
    _ = post_wood(log_in("cy"), "bo", ["fiesta"])
    release_as_curator("ann")
    for _ in 0..2 {
      expect share_of("bo") == "cox:due:di +fiesta:posted:cy"
      expect packing_list_of("di") == only_for_bo("cox")
      expect packing_list_of("ann") == nothing_to_pack
      kill()
      start([])
    }

    expect confirm_supply(log_in("di"), "cox", 0).status() == 200
    expect share_of("bo") == "cox:lost:di +fiesta:posted:cy:stranded"
  })
}

test "a release replaces nothing from 60 days after closing" with scenarios {
  after_deal(with_spare_cox(), () => {
    _ = post_wood(log_in("cy"), "bo", ["fiesta"])
    move_clock(60 * day)
    release_as_curator("ann")
    expect share_of("bo") == "cox:lost:ann +fiesta:posted:cy:stranded"
    expect packing_list_of("di") == nothing_to_pack
  })
}

test "a release leaves what's posted" with scenarios {
  after_deal(with_spare_cox(), () => {
    _ = (post_wood(log_in("cy"), "bo", ["fiesta"]), post_wood(log_in("ann"), "bo", ["cox"]))
    release_as_curator("ann")
    expect share_of("bo") == "cox:posted:ann +fiesta:posted:cy"
    expect packing_list_of("ann") == cox_posted
  })
}

test "only the curator releases, after the deal, and the answer is the same for anyone"
    with scenarios {
  with_server(() => {
    (curator, _) = (open_with(with_spare_cox()), sign_up("eve"))
    early = send_release(curator, "ann")
    expect early.status() == 409 and early.text_at("error") == "not_dealt"
    close_and_deal(curator)

    expect send_release(log_in("bo"), "ann").status() == 403
    expect send_release(anonymous(), "ann").status() == 401
    expect send_release(curator, "ann", "summer").status() == 404
    for name in ["bo", "eve", "zed", "curator", ""] { release_as_curator(name) }
    expect share_of("bo") == "cox:due:ann +fiesta:due:cy"

    for _ in 0..2 {
      release_as_curator("ann")
      expect share_of("bo") == "cox:due:di +fiesta:due:cy"
    }
  })
}

test "on a full disk too, a release gets the same answer for anyone" with scenarios {
  after_deal(with_spare_cox(), () => {
    curator = log_in("curator")
    set_disk_fault(:full)
    expect send_release(curator, each("ann", "bo", "zed")).status() == 507
  })
}

test "a released donor keeps their entry and share, and may raise a supply again" with scenarios {
  ann = each("ann", "ann@example.com")
  others = [("di", offering([("falstaff", 2)])), ("bo", wishing(["falstaff"]))]
  after_deal(
    [(ann, Entry { ..wishing(["falstaff"]), offers: Map.of_pairs([("falstaff", 3)]) })] + others,
    () => {
      entry = log_in(ann).get(entry_path).body
      release_as_curator(ann)
      expect log_in(ann).get(entry_path).body == entry
      expect share_of(ann) == "falstaff:due:di" and share_of("bo") == "falstaff:due:di"

      expect send_supply(log_in(ann), "falstaff", 1).body == nothing_to_pack
      _ = confirm_supply(log_in("di"), "falstaff", 0)
      expect share_of("bo") == "falstaff:due:{ann}"
    },
  )
}

// ## Wood that a mending frees

// Bo, Eve and their donors enter one exchange after another, until Bo draws a turn before Eve's,
// and Cy before Di's. Returns that exchange.
fn deal_cys_cox_to(bo: Entry) -> Text {
  entrants: List<Entrant> = [
    ("bo", bo),
    ("eve", wishing(["cox"])),
    ("cy", offering([("cox", 1), ("fiesta", 1)])),
    ("di", offering([("cox", 1)])),
    ("ann", offering([("tender", 1)])),
  ]

  curator = log_in("curator")
  save_samples(curator, ["cox", "fiesta", "gala", "tender"])
  clients = entrants.map(((name, _)) => sign_up(name))
  for draw in 0..100 {
    exchange = "draw-{draw}"
    open_exchange(curator, exchange)
    for i, client in clients { _ = enter(client, entrants[i].1, exchange) }

    close_and_deal(curator, exchange)
    turns = clients.map(client => read_share(client, exchange).turn)
    if turns[0] < turns[1] and turns[2] < turns[3] { return exchange }
  }

  panic("one draw in four will do")
}

test "a lost cutting gets the stick that a later share frees" with scenarios {
  does_cy_leave = each(true, false)
  with_server(() => {
    exchange = deal_cys_cox_to(wishing(["cox"], :variety("gala")))
    expect share_of("bo", exchange) == "cox:due:cy"
    expect share_of("eve", exchange) == "cox:due:di +fiesta:due:cy"

    if does_cy_leave { leave_and_wait("cy") } else { release_as_curator("cy", exchange) }

    expect share_of("bo", exchange) == "cox:due:di"
    expect share_of("eve", exchange)
      == "cox:withheld:di +fiesta:lost:{if does_cy_leave { "null" } else { "cy" }}"
    expect packing_list_of("di", exchange) == only_for_bo("cox")
  })
}

test "what a mending withheld is due again once it has freed the pair's stick" with scenarios {
  with_server(() => {
    exchange = deal_cys_cox_to(Entry { ..wishing(["cox", "tender"]), zone: 8 })
    expect share_of("bo", exchange) == "cox:due:cy +tender:due:ann"

    leave_and_wait("cy")
    expect share_of("bo", exchange) == "cox:due:di +tender:due:ann"
    expect packing_list_of("ann", exchange) == only_for_bo("tender")
    expect share_of("eve", exchange) == "cox:withheld:di +fiesta:lost:null"
  })
}

// ## Crashes and races after the deal

test "whatever fails as a donor leaves, their cutting is replaced" with scenarios {
  after_deal(with_spare_cox(), () => {
    ann = log_in("ann")
    simulate(() => {
      _ = ann.delete("/me")
      wait(1s)
    })

    wait(2m)
    donor = if ann.get("/exchanges").status() == 401 { "di" } else { "ann" }
    expect share_of("bo") == "cox:due:{donor} +fiesta:due:cy"
    expect packing_list_of(donor) == only_for_bo("cox")
  })
}

test "until a leaver's cutting is replaced, its pair isn't sent" with scenarios {
  after_deal(with_spare_cox(), () => {
    (ann, bo, cy) = (log_in("ann"), log_in("bo"), log_in("cy"))
    set_disk_fault(:slow(500ms))
    expect ann.delete("/me").status() == 204
    expect read_share(bo).described() == "cox:lost:null +fiesta:withheld:cy"
    expect cy.get(packing_path).body == nothing_to_pack

    power_loss()
    start([])
    wait(1m)
    expect share_of("bo") == "cox:due:di +fiesta:due:cy"
  })
}

test "a cutting that's posted as its donor runs short is sent once" with scenarios {
  after_deal(with_spare_cox(), () => {
    ann = log_in("ann")
    (posted, counted) = simulate(
      only: [],
      () => tasks.all(
        () => post_wood(ann, "bo", ["cox"]).status(),
        () => confirm_supply(ann, "cox", 0).status(),
      ),
    )

    expect (posted, counted, share_of("bo"), packing_list_of("di"))
      == if posted == 200 {
        (200, 400, "cox:posted:ann +fiesta:due:cy", nothing_to_pack)
      } else {
        (409, 200, "cox:due:di +fiesta:due:cy", only_for_bo("cox"))
      }
  })
}

test "a cutting that's posted as its donor is released is sent once" with scenarios {
  after_deal(with_spare_cox(), () => {
    (ann, curator) = (log_in("ann"), log_in("curator"))
    (posted, released) = simulate(
      only: [],
      () => tasks.all(
        () => post_wood(ann, "bo", ["cox"]).status(),
        () => send_release(curator, "ann").status(),
      ),
    )

    expect (posted, released, share_of("bo"), packing_list_of("di"))
      == if posted == 200 {
        (200, 204, "cox:posted:ann +fiesta:due:cy", nothing_to_pack)
      } else {
        (409, 204, "cox:due:di +fiesta:due:cy", only_for_bo("cox"))
      }
  })
}

test "when two donors drop out at once, the last spare stick goes to one member" with scenarios {
  after_deal(falstaff_for_two(1) + [("cy", offering([("falstaff", 1)]))], () => {
    donors = ["ann", "cy", "di"].sorted_by(name => packing_list_of(name) == nothing_to_pack)
    (short, leaver) = (log_in(donors[0]), log_in(donors[1]))
    simulate(only: [], () => {
      _ = tasks.all(() => confirm_supply(short, "falstaff", 0), () => leaver.delete("/me"))
      wait(1s)
    })

    expect [share_of("bo"), share_of("eve")].count(share => share.contains("due")) == 1
    expect log_in(donors[2]).get(packing_path).json_at("sticks") == `{"falstaff":1}`
  })
}

// ## Whole exchanges
// These compare what each member reads with the plain version, given what the members sent. They
// know a member only by their name and the turn that their share shows.

data Player { client: TestClient, entry: Entry }

data SeenParcel { recipient: Text, ship_to: Text, varieties: List<Name> }

data SeenList is Json {
  sticks: Map<Name, Int>,
  parcels: List<SeenParcel>,
  posted: List<SeenPosted>,
}

// `players` are in the order of turns.
fn expect_plain_results(exchange: Str, players: [Player], club: Club) {
  for place in club.present() {
    (player, share) = (players[place], club.shares[place])
    cuttings = share.cuttings.map(cutting => {
      has_left = club.gone.has(cutting.donor)
      SeenCutting {
        variety: cutting.variety,
        donor: if has_left { none } else { players[cutting.donor].client.name },
        partner_of: cutting.partner_of,
        replaces: cutting.replaces,
        status: if has_left and cutting.status is :withheld { "lost" } else { cutting.status.name },
        stranded: club.is_stranded(place, cutting),
      }
    })

    expect read_share(player.client, exchange)
      == SeenShare { turn: place + 1, cuttings, missed: share.missed }

    list =
      json.decode_strict<SeenList>(player.client.get("/exchanges/{exchange}/packing-list").body)
    expect list == plain_packing_list(players, club, place)
    expect list.sticks.all((name, sticks) => sticks <= (player.entry.offers.get(name) else 0))
  }
}

fn wood_in(cuttings: [Cutting], donor: Int, status: CuttingStatus) -> List<Name> {
  names.filter(name => cuttings.any(c => (c.variety, c.donor, c.status) == (name, donor, status)))
}

fn plain_packing_list(players: [Player], club: Club, donor: Int) -> SeenList {
  var list = SeenList { sticks: Map(), parcels: [], posted: [] }
  for place in club.present().sorted_by(place => players[place].client.name[..]) {
    (recipient, ship_to) = (players[place].client.name, players[place].entry.ship_to)
    due = wood_in(club.shares[place].cuttings, donor, :due)
    posted = wood_in(club.shares[place].cuttings, donor, :posted)
    for name in due { list.sticks.increment(name) }
    if not due.is_empty() {
      list.parcels.push(SeenParcel { recipient, ship_to, varieties: due })
    }

    if not posted.is_empty() {
      list.posted.push(SeenPosted { recipient, varieties: posted })
    }
  }

  list
}

// Has a few donors post wood, set their supply or be released.
fn carry_on(
  edit rng: random.Rng,
  curator: TestClient,
  exchange: Str,
  players: [Player],
  edit club: Club,
) {
  if club.present().is_empty() { return }
  for _ in 0..4 {
    step = club.draw_step(edit rng)
    reply = match step {
      :post(donor, to, varieties) =>
        post_wood(players[donor].client, players[to].client.name, varieties, exchange)
      :supply(donor, variety, sticks, is_confirmed) =>
        send_supply(players[donor].client, variety, sticks, is_confirmed, exchange)
      :release(donor) => send_release(curator, players[donor].client.name, exchange)
      :leave(_) => continue
    }

    expect reply.status() == club.take_step(step)
  }

  expect_plain_results(exchange, players, club)
}

// Opens an exchange, and has most of the members enter it at the same time.
fn enter_at_random(
  edit rng: random.Rng,
  curator: TestClient,
  exchange: Str,
  clients: [TestClient],
) -> List<Player> {
  open_exchange(curator, exchange)
  players = clients.filter(_ => rng.chance(0.85)).map(client => Player {
    client,
    entry: maybe_limited(edit rng, Entry {
      ..draw_entry(edit rng),
      ship_to: "{client.name} at {exchange}",
    }),
  })

  replies =
    tasks.map(players, player => send_entry(player.client, json.encode(player.entry), exchange))
  expect replies.all(reply => reply.status() == 200)
  players
}

// Two exchanges close together. One member leaves before that. After the deal the curator draws new
// tables, the power fails, and two more leave in turn, while donors post and run short.
fn play_two_exchanges(seed: Int) {
  var rng = random.new(seed)
  curator = log_in("curator")
  catalog: Catalog = Map.of(names[..7], name => (name, draw_variety(edit rng)))
  for name, variety in catalog { _ = save_variety(curator, name, variety) }

  // This makes every name and species that an entry may draw acceptable, until it's deleted.
  _ = save_variety(curator, "deleted", Variety { ..apple(1, 9), grafts_onto: ["pear"] })

  clients = rng.sample(["ann", "bo", "cy", "dee", "ed", "flo"], 6).map(name => sign_up(name))
  exchanges = ["winter", "winter-2"]
  entrants = exchanges.map(exchange => enter_at_random(edit rng, curator, exchange, clients))
  expect curator.delete("/varieties/deleted").status() == 204

  early = clients[1]
  expect early.delete("/me").status() == 204
  _ = tasks.map(exchanges, exchange => close(curator, exchange))
  for exchange in exchanges { wait_for_deal(curator, exchange) }

  by_turn = List.filled_by(2, i => {
    entrants[i]
      .filter(player => player.client.name != early.name)
      .sorted_by(player => read_share(player.client, exchanges[i]).turn)
  })

  // The variety that was deleted was an apple.
  var clubs = by_turn.map(players => Club(catalog, players.map(player => Entry {
    ..player.entry,
    trees: player.entry.trees.map(tree => if tree == :variety("deleted") {
      rootstock
    } else {
      tree
    }),
  })))

  for i, exchange in exchanges {
    expect_plain_results(exchange, by_turn[i], clubs[i])
    carry_on(edit rng, curator, exchange, by_turn[i], edit clubs[i])
  }

  for name, _ in catalog {
    expect save_variety(curator, name, draw_variety(edit rng)).status() == 200
  }

  power_loss()
  start([])
  for late in clients[3..5] {
    expect late.delete("/me").status() == 204
    wait(1s)
    for i, exchange in exchanges {
      if by_turn[i].find_where(player => player.client.name == late.name) is some(place) {
        _ = clubs[i].take_step(:leave(place))
      }

      expect_plain_results(exchange, by_turn[i], clubs[i])
      carry_on(edit rng, curator, exchange, by_turn[i], edit clubs[i])
    }
  }
}

test "shares and packing lists agree with the plain version" (seed: Int) with scenarios {
  set_time_limit(120s)
  with_server(() => play_two_exchanges(seed))
}

// ## Secrets
// Each of these runs in two worlds, which differ only in one member's entry. Then the others try
// every route, and the test fails if they're sent anything different.

// The search can't make up these requests by itself.
fn ask_about(name: Str, outsiders: [TestClient]) {
  for outsider in outsiders {
    for variety in ["rare", "cox"] {
      _ = post_wood(outsider, name, [variety])
      _ = confirm_supply(outsider, variety, 1)
    }

    _ = send_release(outsider, name)
  }
}

// The search varies the requests that it sees, so these are written out. Given other shapes, it may
// have the curator enter and then close. Their own `turn` then hints at how many entered, as any
// member's does, which README.md lists as a limit of privacy.
const donors_entry = `{"ship_to":"ann Farm","zone":6,"offers":{"cox":1,"fiesta":2}}`

const wishers_entry =
  `{"ship_to":"bo Farm","zone":6,"trees":[{"species":"apple"}],"wishes":[{"variety":"cox"}]}`

test "nobody else can tell that Ann has entered, not even the curator" with scenarios {
  secret = each(donors_entry, wishers_entry)
  two_worlds.run(with_server, worlds => {
    (curator, ann, bo) = (open_with([]), sign_up("ann"), sign_up("bo"))
    _ = send_entry(bo, wishers_entry)
    _ = worlds.secretly(
      owner: ann,
      outsiders: [bo, curator, anonymous()],
      () => send_entry(ann, secret),
    )
    ask_about("ann", [bo, curator])
  })
}

test "a release doesn't tell the curator whether Ann entered, or what she offered" with scenarios {
  secret = each(donors_entry, wishers_entry)
  two_worlds.run(with_server, worlds => {
    (curator, ann, bo) = (open_with([]), sign_up("ann"), sign_up("bo"))
    _ = send_entry(bo, wishers_entry)
    _ = worlds.secretly(
      owner: ann,
      outsiders: [curator, anonymous()],
      () => send_entry(ann, secret),
    )
    close_and_deal(curator)
    expect curator.delete(entry_path).status() == 409
    ask_about("ann", [curator])
  })
}

// Bo is dealt Ann's cox and fiesta by either of these. They differ in all but his address: his
// zone, trees, offers, waivers and room, the rank of his wishes, and whether he misses one.
const plain_entry = `{"ship_to":"bo Farm","zone":6,"trees":[{"species":"apple"}],"offers":{"late":1},"wishes":[{"variety":"cox"}]}`
const other_entry = `{"ship_to":"bo Farm","zone":9,"trees":[{"variety":"cox"}],"offers":{"late":5,"rare":2},"wishes":[{"variety":"rare"},{"variety":"fiesta"},{"variety":"cox","waive":["hardiness"]}],"max_cuttings":2}`

// Ann sends wood to Bo, who sends some to Cy. Returns the curator, Ann, Bo and Cy, before Bo
// enters.
fn chain_of_donors() -> (TestClient, TestClient, TestClient, TestClient) {
  (curator, ann, bo, cy) = (open_with([]), sign_up("ann"), sign_up("bo"), sign_up("cy"))
  save_samples(curator, ["late", "rare"])
  _ = enter(ann, cox_and_fiesta())
  _ = enter(cy, wishing(["late"], :variety("rare")))
  (curator, ann, bo, cy)
}

test "a donor learns nothing of Bo's entry but his address and what to send him" with scenarios {
  is_dealt = each(false, true)
  two_worlds.run(with_server, worlds => {
    (curator, ann, bo, cy) = chain_of_donors()
    _ = worlds.secretly_either(
      owner: bo,
      outsiders: [ann, cy, curator, anonymous()],
      () => send_entry(bo, plain_entry),
      () => send_entry(bo, other_entry),
    )

    if is_dealt {
      close_and_deal(curator)
      expect ann.get(packing_path).int_at("parcels.0.varieties.size") == 2
      for outsider in [ann, cy, curator] { expect outsider.delete(entry_path).status() == 409 }
    }

    ask_about("bo", [ann, cy, curator])
  })
}

test "after the deal, those who send Bo nothing can't tell his address or what he got"
    with scenarios {
  two_worlds.run(with_server, worlds => {
    (curator, _, bo, cy) = chain_of_donors()
    _ = worlds.secretly_either(
      owner: bo,
      outsiders: [cy, curator, anonymous()],
      () => send_entry(bo, other_entry),
      () => send_entry(bo, `{"ship_to":"The Old Mill","zone":3,"offers":{"late":1}}`),
    )

    close_and_deal(curator)
    expect cy.get(share_path).text_at("cuttings.0.donor") == "bo"
    for outsider in [cy, curator] { expect outsider.delete(entry_path).status() == 409 }
    ask_about("bo", [cy, curator])
  })
}

test "a new donor learns no more than another, not even whether they send a partner"
    with scenarios {
  two_worlds.run(with_server, worlds => {
    (curator, ann, bo, di) = (open_with([]), sign_up("ann"), sign_up("bo"), sign_up("di"))
    _ = (enter(ann, cox_and_fiesta()), enter(di, offering([("fiesta", 1)])))
    _ = worlds.secretly_either(
      owner: bo,
      outsiders: [di, curator, anonymous()],
      () => enter(bo, wishing(["cox"])),
      () => enter(bo, wishing(["fiesta"], :variety("cox"))),
    )

    close_and_deal(curator)
    _ = confirm_supply(ann, "fiesta", 0)
    expect di.get(packing_path).body == only_for_bo("fiesta")
    for outsider in [di, curator] { expect outsider.delete(entry_path).status() == 409 }
    ask_about("bo", [di, curator])
  })
}

// ## Accounts

test "a member who leaves after the deal drops out of the others' lists" with scenarios {
  with_server(() => {
    (curator, ann, bo) = (open_with(one_donor()), log_in("ann"), log_in("bo"))
    close_and_deal(curator)

    has_donor_left = each(true, false)
    expect (if has_donor_left { ann } else { bo }).delete("/me").status() == 204
    wait(1m)
    if has_donor_left {
      expect bo.get(share_path).json_at("cuttings")
        == cox_with_partner.replace(`"ann"`, "null").replace("due", "lost")
    } else {
      expect ann.get(packing_path).body == nothing_to_pack
    }
  })
}

test "the wood of a member who left before closing isn't dealt" with scenarios {
  with_server(() => {
    (curator, ann, bo) = (open_with(one_donor()), log_in("ann"), log_in("bo"))
    expect ann.delete("/me").status() == 204
    close_and_deal(curator)
    expect bo.get(share_path).text_at("missed.0.reason") == "no_wood"
  })
}

// Closes the exchange while members leave, each after their pause. The disk is slow, so that they
// leave between a deal and its saving. It has to be dealt soon after the last has gone.
fn close_amid_leavers(pauses: [Duration]) {
  (curator, bo) = (open_with(one_donor()), log_in("bo"))
  leavers = List.filled_by(pauses.size, i => sign_up("leaver{i}"))
  for leaver in leavers { expect enter(leaver, blank_entry()).status() == 200 }

  set_disk_fault(:slow(500ms))
  _ = tasks.map_index(pauses.size + 1, i => {
    if i == 0 { return close(curator) }
    _ = tasks.sleep(pauses[..i].sum())
    leavers[i - 1].delete("/me")
  })

  set_disk_fault(:ok)
  expect becomes_true(3s, () => status_of_exchange(bo) == "dealt")
  expect bo.get(share_path).json_at("cuttings") == cox_with_partner
}

test "members who leave one after another don't put the deal off once they've gone" with scenarios {
  with_server(() => close_amid_leavers(List.filled(30, 400ms)))
}

// The pauses are shorter than a save, since a gap would let the deal through.
test "however many leave, the deal follows soon after the last" (seed: Int) with scenarios {
  var rng = random.new(seed)
  pauses = List.filled_by(rng.between(1, 60), _ => rng.between(300, 450) * 1ms)
  with_server(() => close_amid_leavers(pauses))
}

// ## What a member can store

test "saving an entry again takes no more room, even under a new idempotency key" with scenarios {
  with_server(() => {
    (_, ann) = (open_with(one_donor()), log_in("ann"))
    rows = stored_rows().size
    for i in 0..20 {
      expect enter(ann.with_header("idempotency-key", "key-{i}"), cox_and_fiesta()).status() == 200
    }

    expect stored_rows().size == rows
  })
}

test "posting again or setting a supply again takes no more room" with scenarios {
  after_deal(with_spare_cox(), () => {
    ann = log_in("ann")
    _ = send_supply(ann, "cox", 3)
    rows = stored_rows().size
    for i in 0..20 {
      expect post_wood(ann, "bo", ["cox"]).status() == 200
      expect send_supply(ann, "cox", 1 + i % 3).status() == 200
    }

    expect stored_rows().size == rows
  })
}

test "deleting one variety after another takes no more room" with scenarios {
  with_server(() => {
    curator = open_with([])
    sizes = List.filled_by(20, i => {
      name: Name = "name-{i.zero_pad(2)}"
      _ = save_variety(curator, name, apple())
      if i % 2 == 0 { _ = enter(curator, wishing([], :variety(name))) }
      expect curator.delete("/varieties/{name}").status() == 204
      (stored_rows().size, stored_rows("last_species").sum(row => row.value.size))
    })

    expect sizes.all(size => size == sizes[0]) and sizes[0].1 > 0
  })
}

// Each write that a member can make before the deal.
type Errand = enter | withdraw | log_in_and_out | join_and_leave

// Every request has an idempotency key that hasn't been used before.
fn run_errand(member: TestClient, errand: Errand, key: Str) {
  keyed = member.with_header("idempotency-key", key)
  match errand {
    :enter => expect enter(keyed, wishing(["cox"])).status() == 200
    :withdraw => expect keyed.delete(entry_path).status() is 204 | 404
    :log_in_and_out | :join_and_leave => {
      (path, name) = if errand is :log_in_and_out {
        ("/login", member.name)
      } else {
        ("/join", key)
      }

      login = anonymous()
        .with_header("idempotency-key", "{key}-in")
        .post(path, "name={name}&password={name}+password", :form)
      visitor = as_user(name).with_login(login).with_header("idempotency-key", "{key}-out")
      gone = if errand is :log_in_and_out {
        visitor.post("/logout", "")
      } else {
        visitor.delete("/me")
      }

      expect gone.status() == 204
    }
  }
}

test "the store grows only by accounts, sessions and entries that are still there" (
  errands: List<Errand>,
) with scenarios {
  with_server(() => {
    (_, ann) = (open_with(one_donor()), log_in("ann"))
    tables = stored_rows().map(row => row.table).sorted()
    for i, errand in errands { run_errand(ann, errand, "errand{i}") }

    expect enter(ann, cox_and_fiesta()).status() == 200
    wait(1m)
    expect stored_rows().map(row => row.table).sorted() == tables
  })
}

// ## Every route
// These tests find each route by themselves. If one can't make a request work, send that route one
// in the set-up.

fn set_up_customer(name: Str) -> Customer {
  (curator, owner, spare) = (open_with([]), sign_up(name), log_in(name))
  wishes = [Wish { variety: "cox", waive: [:graft] }, Wish { variety: "fiesta" }]
  _ = enter(owner, Entry { ..cox_and_fiesta(), wishes })

  // An exchange that has been dealt, in which the member sends wood to a neighbor.
  (past, neighbor) =
    ("past-{curator.get("/exchanges").int_at("exchanges.size")}", sign_up("{name}2"))
  open_exchange(curator, past)
  _ = (enter(owner, cox_and_fiesta(), past), enter(neighbor, wishing(["cox"]), past))
  close_and_deal(curator, past)
  expect post_wood(owner, neighbor.name, ["cox"], past).status() == 200
  expect send_supply(owner, "fiesta", 1, exchange: past).status() == 200
  expect send_release(curator, neighbor.name, past).status() == 204

  Customer {
    people: [owner, neighbor],
    staff: [curator],
    staff_only: [
      "PUT DELETE /varieties/:name",
      "PUT /exchanges/:exchange",
      "POST /exchanges/:exchange/close",
      "POST /exchanges/:exchange/release",
    ],
    leavers: [(spare, spare.new_request("POST", "/logout", ""))],
  }
}

test "each route keeps members apart" with scenarios {
  set_time_limit(5m)

  access_test.run(with_server, set_up_customer, [
    // Every member may enter any exchange, so its name is no secret.
    :shared_input("/exchanges/*", "exchange"),

    // This is a count, which the test would take for an id, since two members offer as many.
    :shared_input("PUT /exchanges/:exchange/supply/:variety", "sticks"),
  ])
}

test "no sequence of requests breaks a rule" (seed: request_search.Seed) with scenarios {
  request_search.run(with_server, seed, set_up_customer)
}
