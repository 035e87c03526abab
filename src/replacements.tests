// mending.tests has the finer points of choosing a swap.
import server/scenarios { day, move_clock }
import ./samples { offering, wishing }
import ./scenes {
  Entrant, after_deal, close_and_deal, confirm_supply, enter, entry_path, falstaff_for_two,
  in_order_of_turn, leave_and_wait, log_in, misses_of, nothing_to_pack, only_for_bo, open_exchange,
  packing_list_of, read_share, release_as_curator, save_samples, send_supply, share_of, share_path,
  sign_up, two_donors, with_server, with_spare_cox,
}

test "a cutting that falls through passes to another donor" with scenarios {
  does_ann_leave = each(false, true)
  after_deal(with_spare_cox(), () => {
    expect confirm_supply(log_in("ann"), "cox", 1).body == only_for_bo("cox")
    expect share_of("bo") == "cox:due:ann +fiesta:due:cy"
    if does_ann_leave {
      leave_and_wait("ann")
    } else {
      expect confirm_supply(log_in("ann"), "cox", 0).body == nothing_to_pack
      expect log_in("ann").get(entry_path).int_at("offers.cox") == 3
    }

    expect share_of("bo") == "cox:due:di +fiesta:due:cy"
    expect packing_list_of("di") == only_for_bo("cox")
  })
}

test "nothing is replaced from 60 days after closing" with scenarios {
  is_late = each(false, true)
  after_deal(with_spare_cox(), () => {
    move_clock(60 * day - if is_late { 0s } else { 1m })
    _ = confirm_supply(log_in("ann"), "cox", 0)
    expect share_of("bo")
      == if is_late { "cox:lost:ann +fiesta:withheld:cy" } else { "cox:due:di +fiesta:due:cy" }
  })
}

test "a replacement isn't the member's own wood" with scenarios {
  donors = [("ann", offering([("cox", 3)])), ("cy", offering([("fiesta", 1)]))]
  after_deal(
    donors + [("bo", Entry { ..wishing(["cox"]), offers: Map.of_pairs([("cox", 2)]) })],
    () => {
      _ = confirm_supply(log_in("ann"), "cox", 0)
      expect share_of("bo") == "cox:lost:ann +fiesta:withheld:cy"
    },
  )
}

test "a replacement that would be withheld at once isn't made" with scenarios {
  donors = [("ann", offering([("cox", 2), ("fiesta", 1)])), ("di", offering([("cox", 1)]))]
  after_deal(donors + [("bo", wishing(["cox"]))], () => {
    expect share_of("bo") == "cox:due:ann +fiesta:due:ann"
    leave_and_wait("ann")
    expect share_of("bo") == "cox:lost:null +fiesta:lost:null"
    expect packing_list_of("di") == nothing_to_pack
  })
}

test "the last spare stick goes to the earlier turn" with scenarios {
  after_deal(falstaff_for_two(3), () => {
    members = in_order_of_turn(["bo", "eve"])
    expect members.all(name => share_of(name) == "falstaff:due:ann")
    leave_and_wait("ann")
    expect members.map(name => share_of(name)) == ["falstaff:due:di", "falstaff:lost:null"]
  })
}

test "a partner that can't be passed on is swapped for another variety" with scenarios {
  donors = [
    ("ann", offering([("cox", 1)])),
    ("cy", offering([("fiesta", 3)])),
    ("di", offering([("bramley", 5), ("gala", 2), ("discovery", 1)])),
  ]

  after_deal(donors + [("bo", wishing(["cox"]))], () => {
    expect share_of("bo") == "cox:due:ann +fiesta:due:cy"
    leave_and_wait("cy")
    expect share_of("bo") == "cox:due:ann +gala/fiesta:due:di"
    expect log_in("bo").get(share_path).text_at("cuttings.1.partner_of") == "cox"
    expect packing_list_of("di") == only_for_bo("gala")

    expect confirm_supply(log_in("di"), "gala", 0).body == only_for_bo("discovery")
    expect share_of("bo") == "cox:due:ann +discovery/fiesta:due:di"
    for (variety, count) in [("discovery", 0), ("gala", 2)] {
      expect confirm_supply(log_in("di"), variety, count).body == nothing_to_pack
      expect share_of("bo") == "cox:withheld:ann +discovery/fiesta:lost:di"
    }
  })
}

test "a partner that was swapped out isn't missed, and can come back in a later swap"
    with scenarios {
  after_deal(two_donors(wishing(["cox", "fiesta"])) + [("di", offering([("gala", 1)]))], () => {
    expect share_of("bo") == "cox:due:ann +fiesta:due:cy"
    _ = confirm_supply(log_in("cy"), "fiesta", 0)
    expect share_of("bo") == "cox:due:ann +gala/fiesta:due:di"

    expect send_supply(log_in("cy"), "fiesta", 1).status() == 200
    expect share_of("bo") == "cox:due:ann +gala/fiesta:due:di" and misses_of("bo") == ""

    _ = confirm_supply(log_in("di"), "gala", 0)
    expect share_of("bo") == "cox:due:ann +fiesta/fiesta:due:cy"
    expect read_share(log_in("bo")).cuttings[1].partner_of == "cox"
  })
}

// ## Wood that a mending frees

// Bo, Eve and their donors enter one exchange after another, until Bo draws a turn before Eve's,
// and Cy before Di's. Returns that exchange.
fn deal_cys_cox_to(bo: Entry) -> Text {
  entrants: List<Entrant> = [
    ("bo", bo),
    ("eve", wishing(["cox"])),
    ("cy", offering([("cox", 1), ("fiesta", 1)])),
    ("di", offering([("cox", 1)])),
    ("ann", offering([("tender", 1)])),
  ]

  curator = log_in("curator")
  save_samples(curator, ["cox", "fiesta", "gala", "tender"])
  clients = entrants.map(((name, _)) => sign_up(name))
  for draw in 0..100 {
    exchange = "draw-{draw}"
    open_exchange(curator, exchange)
    for i, client in clients { _ = enter(client, entrants[i].1, exchange) }

    close_and_deal(curator, exchange)
    turns = clients.map(client => read_share(client, exchange).turn)
    if turns[0] < turns[1] and turns[2] < turns[3] { return exchange }
  }

  panic("one draw in four will do")
}

test "a lost cutting gets the stick that a later share frees" with scenarios {
  does_cy_leave = each(true, false)
  with_server(() => {
    exchange = deal_cys_cox_to(wishing(["cox"], :variety("gala")))
    expect share_of("bo", exchange) == "cox:due:cy"
    expect share_of("eve", exchange) == "cox:due:di +fiesta:due:cy"

    if does_cy_leave { leave_and_wait("cy") } else { release_as_curator("cy", exchange) }

    expect share_of("bo", exchange) == "cox:due:di"
    expect share_of("eve", exchange)
      == "cox:withheld:di +fiesta:lost:{if does_cy_leave { "null" } else { "cy" }}"
    expect packing_list_of("di", exchange) == only_for_bo("cox")
  })
}

test "what a mending withheld is due again once it has freed the pair's stick" with scenarios {
  with_server(() => {
    exchange = deal_cys_cox_to(Entry { ..wishing(["cox", "tender"]), zone: 8 })
    expect share_of("bo", exchange) == "cox:due:cy +tender:due:ann"

    leave_and_wait("cy")
    expect share_of("bo", exchange) == "cox:due:di +tender:due:ann"
    expect packing_list_of("ann", exchange) == only_for_bo("tender")
    expect share_of("eve", exchange) == "cox:withheld:di +fiesta:lost:null"
  })
}
