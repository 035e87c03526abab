// What follows when a member deletes their account. replacements.tests has how their cuttings are
// replaced, which is the same however they fell through.
import random
import tasks
import server/scenarios { becomes_true, kill, power_loss, set_disk_fault, start, wait }
import ./bare_store { store_with }
import ./catalog { Name }
import ./entry { Entry, Wish }
import ./samples { blank_entry, offering, offering_one_each, wishing }
import ./scenes {
  after_deal, close, close_and_deal, confirm_supply, cox_posted, cox_with_partner, enter,
  falstaff_for_two, leave, leave_and_wait, log_in, nothing_to_pack, one_donor, only_for_bo,
  open_with, packing_list_of, packing_path, post_wood, read_share, send_supply, share_of,
  share_path, sign_up, status_of_exchange, two_donors, with_server, with_spare_cox,
}

// ## Before the deal

test "the wood of a member who left before closing isn't dealt" with scenarios {
  with_server(() => {
    (curator, ann, bo) = (open_with(one_donor()), log_in("ann"), log_in("bo"))
    expect ann.delete("/me").status() == 204
    close_and_deal(curator)
    expect bo.get(share_path).text_at("missed.0.reason") == "no_wood"
  })
}

// Closes the exchange while members leave, each after their pause. The disk is slow, so that they
// leave between a deal and its saving. It has to be dealt soon after the last has gone.
fn close_amid_leavers(pauses: [Duration]) {
  (curator, bo) = (open_with(one_donor()), log_in("bo"))
  leavers = List.filled_by(pauses.size, i => sign_up("leaver{i}"))
  for leaver in leavers { expect enter(leaver, blank_entry()).status() == 200 }

  set_disk_fault(:slow(500ms))
  _ = tasks.map_index(pauses.size + 1, i => {
    if i == 0 { return close(curator) }
    _ = tasks.sleep(pauses[..i].sum())
    leavers[i - 1].delete("/me")
  })

  set_disk_fault(:ok)
  expect becomes_true(3s, () => status_of_exchange(bo) == "dealt")
  expect bo.get(share_path).json_at("cuttings") == cox_with_partner
}

test "members who leave one after another don't put the deal off once they've gone" with scenarios {
  with_server(() => close_amid_leavers(List.filled(30, 400ms)))
}

// The pauses are shorter than a save, since a gap would let the deal through.
test "however many leave, the deal follows soon after the last" (seed: Int) with scenarios {
  var rng = random.new(seed)
  pauses = List.filled_by(rng.between(1, 60), _ => rng.between(300, 450) * 1ms)
  with_server(() => close_amid_leavers(pauses))
}

// ## After the deal

test "a member who leaves after the deal drops out of the others' lists" with scenarios {
  after_deal(one_donor(), () => {
    (ann, bo) = (log_in("ann"), log_in("bo"))
    has_donor_left = each(true, false)
    expect (if has_donor_left { ann } else { bo }).delete("/me").status() == 204
    wait(1m)
    if has_donor_left {
      expect bo.get(share_path).json_at("cuttings")
        == cox_with_partner.replace(`"ann"`, "null").replace("due", "lost")
    } else {
      expect ann.get(packing_path).body == nothing_to_pack
    }
  })
}

test "a leaver's wood is spare again, unless it was posted to them" with scenarios {
  is_posted = each(false, true)
  after_deal(falstaff_for_two(1), () => {
    [for_bo, for_eve] = ["bo", "eve"].map(name => {
      log_in(name).get(share_path).text_at("cuttings.0.donor")
    }) else panic("there are two")

    if is_posted {
      expect post_wood(log_in(for_eve), "eve", ["falstaff"]).status() == 200
    }

    leave("eve")
    leave_and_wait(for_bo)
    expect share_of("bo") == if is_posted { "falstaff:lost:null" } else { "falstaff:due:{for_eve}" }
    expect packing_list_of(for_eve)
      == if is_posted { nothing_to_pack } else { only_for_bo("falstaff") }
  })
}

test "a wish and its partner are sent together or not at all, also after a restart" with scenarios {
  (leaver, other, expected) = each(
    ("cy", "ann", "cox:withheld:ann +fiesta:lost:null"),
    ("ann", "cy", "cox:lost:null +fiesta:withheld:cy"),
  )

  after_deal(two_donors(), () => {
    bo = log_in("bo")
    expect read_share(bo).described() == "cox:due:ann +fiesta:due:cy"
    expect packing_list_of(other) != nothing_to_pack

    leave(leaver)
    expect read_share(bo).described() == expected and packing_list_of(other) == nothing_to_pack
    expect bo.get(share_path).contains(`"donor":null`)
    kill()
    start([])
    expect share_of("bo") == expected and packing_list_of(other) == nothing_to_pack
  })
}

test "one withholding causes another, unless the pollinator check was waived" with scenarios {
  is_waived = each(false, true)
  bramley = Wish { variety: "bramley", waive: if is_waived { [:pollinator] } else { [] } }
  bo = Entry { ..wishing([]), wishes: [Wish { variety: "cox" }, bramley] }
  after_deal(two_donors(bo) + [("di", offering([("bramley", 1)]))], () => {
    leave("cy")
    expect share_of("bo")
      == "cox:withheld:ann +fiesta:lost:null bramley:{if is_waived { "due" } else { "withheld" }}:di"
    expect packing_list_of("ann") == nothing_to_pack
    expect packing_list_of("di") == if is_waived { only_for_bo("bramley") } else { nothing_to_pack }
  })
}

test "losing a cutting that nothing needs withholds nothing" with scenarios {
  after_deal(two_donors(wishing(["cox", "bramley"])) + [("di", offering([("bramley", 1)]))], () => {
    leave("di")
    expect share_of("bo") == "cox:due:ann +fiesta:due:cy bramley:lost:null"
    expect packing_list_of("ann") == only_for_bo("cox")
  })
}

test "cuttings that pollinate each other stay due, but don't save one that lost its partner"
    with scenarios {
  (count, expected) = each((1, "gala:withheld:di"), (2, "gala:due:di discovery:due:di"))
  wanted: List<Name> = ["cox", "fiesta", "gala", "discovery"]
  di = offering_one_each(wanted[2..2 + count])
  after_deal(two_donors(wishing(wanted[..2 + count])) + [("di", di)], () => {
    leave("cy")
    expect share_of("bo") == "cox:withheld:ann +fiesta:lost:null {expected}"
  })
}

test "a withheld cutting shows as lost once its donor leaves, and isn't replaced" with scenarios {
  after_deal(with_spare_cox(), () => {
    cy = log_in("cy")
    _ = confirm_supply(cy, "fiesta", 0)
    expect share_of("bo") == "cox:withheld:ann +fiesta:lost:cy"

    expect send_supply(cy, "fiesta", 1).status() == 200
    leave_and_wait("ann")
    expect share_of("bo") == "cox:lost:null +fiesta:lost:cy"
    expect packing_list_of("cy") == nothing_to_pack and packing_list_of("di") == nothing_to_pack
  })
}

test "what's withheld goes by the tables as they were at the deal" with scenarios {
  bo = wishing(["gala", "fiesta"], :variety("cox"))
  donors = [("ann", offering([("gala", 1)])), ("cy", offering([("fiesta", 1)]))]
  after_deal(donors + [("bo", bo)], () => {
    expect log_in("curator").delete("/varieties/cox").status() == 204
    leave("cy")
    expect share_of("bo") == "gala:due:ann fiesta:lost:null"
    expect packing_list_of("ann") == only_for_bo("gala")
  })
}

// ## Cuttings that were posted first

test "a posted cutting stays posted when its donor leaves, and keeps its pair due" with scenarios {
  after_deal(two_donors(), () => {
    for _ in 0..2 {
      reply = post_wood(log_in("ann"), "bo", ["cox"])
      expect reply.status() == 200 and reply.body == cox_posted
    }

    expect packing_list_of("ann") == cox_posted
    leave("ann")
    for _ in 0..2 {
      expect share_of("bo") == "cox:posted:null +fiesta:due:cy"
      expect packing_list_of("cy") == only_for_bo("fiesta")
      kill()
      start([])
    }
  })
}

test "a posted cutting is stranded if its pollinator is lost" with scenarios {
  after_deal(two_donors(), () => {
    _ = post_wood(log_in("ann"), "bo", ["cox"])
    leave("cy")
    expect share_of("bo") == "cox:posted:ann:stranded +fiesta:lost:null"
  })
}

test "a posted cutting that has lost its pair still pollinates others, and needs them"
    with scenarios {
  bo = wishing(["cox", "fiesta", "gala", "bramley"])
  after_deal(two_donors(bo) + [("di", offering_one_each(["gala", "bramley"]))], () => {
    _ = post_wood(log_in("ann"), "bo", ["cox"])
    leave("cy")
    expect share_of("bo") == "cox:posted:ann +fiesta:lost:null gala:due:di bramley:due:di"

    _ = post_wood(log_in("di"), "bo", ["bramley"])
    leave("di")
    expect share_of("bo")
      == "cox:posted:ann:stranded +fiesta:lost:null gala:lost:null bramley:posted:null"
  })
}

// ## Crashes and races

test "whatever fails as a donor leaves, their cutting is replaced" with scenarios {
  after_deal(with_spare_cox(), () => {
    ann = log_in("ann")
    simulate(() => {
      _ = ann.delete("/me")
      wait(1s)
    })

    wait(2m)
    donor = if ann.get("/exchanges").status() == 401 { "di" } else { "ann" }
    expect share_of("bo") == "cox:due:{donor} +fiesta:due:cy"
    expect packing_list_of(donor) == only_for_bo("cox")
  })
}

test "until a leaver's cutting is replaced, its pair isn't sent" with scenarios {
  after_deal(with_spare_cox(), () => {
    (ann, bo, cy) = (log_in("ann"), log_in("bo"), log_in("cy"))
    set_disk_fault(:slow(500ms))
    expect ann.delete("/me").status() == 204
    expect read_share(bo).described() == "cox:lost:null +fiesta:withheld:cy"
    expect cy.get(packing_path).body == nothing_to_pack

    power_loss()
    start([])
    wait(1m)
    expect share_of("bo") == "cox:due:di +fiesta:due:cy"
  })
}

test "when two donors drop out at once, the last spare stick goes to one member" with scenarios {
  after_deal(falstaff_for_two(1) + [("cy", offering([("falstaff", 1)]))], () => {
    donors = ["ann", "cy", "di"].sorted_by(name => packing_list_of(name) == nothing_to_pack)
    (short, leaver) = (log_in(donors[0]), log_in(donors[1]))
    simulate(only: [], () => {
      _ = tasks.all(() => confirm_supply(short, "falstaff", 0), () => leaver.delete("/me"))
      wait(1s)
    })

    expect [share_of("bo"), share_of("eve")].count(share => share.contains("due")) == 1
    expect log_in(donors[2]).get(packing_path).json_at("sticks") == `{"falstaff":1}`
  })
}

// ## While a leaver's rows remain

test "a leaver's shares are mended before a supply that follows is counted" {
  var store = store_with([[("cox", 4)], [("cox", 2)], [("fiesta", 2)]])
  store.delete_account(2)
  expect store.take_step(:supply(3, "cox", 1, false)) == 409
  _ = store.take_step(:supply(3, "cox", 1, true))
  store.clean_up(2)
  expect store.cuttings(0) == "cox:due:3 fiesta:due:4"
  expect store.cuttings(1) == "cox:lost:3 fiesta:withheld:4"
}

test "a leaver neither gets wood nor gives it while their rows remain" {
  var store = store_with([[("cox", 1)], [("cox", 1)], [("fiesta", 2)]])
  leaver = each(0, 2)
  for place in [leaver, 3] { store.delete_account(place) }
  for place in [3, leaver] { store.clean_up(place) }
  expect store.cuttings(1)
    == if leaver == 0 { "cox:due:2 fiesta:due:4" } else { "cox:lost:3 fiesta:withheld:4" }
}

test "a release that follows a leaver also takes back what their mending gave that donor" {
  var store = store_with([[("cox", 6)], [("cox", 4)], [("fiesta", 2)], [("cox", 1)]])
  store.delete_account(2)
  _ = store.take_step(:release(3))
  expect store.cuttings(0) == "cox:due:5 fiesta:due:4"
  expect store.cuttings(1) == "cox:lost:3 fiesta:withheld:4"
}
