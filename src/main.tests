// These tests run the real server on a simulated network, disk and clock.
import json { Json }
import random
import tasks
import server/access_test { Customer }
import server/request_search
import server/scenarios { TestClient, anonymous, as_user, power_loss, start, stored_rows, wait }
import server/two_worlds
import ./catalog { Catalog, Name, Variety }
import ./deal { Cutting, CuttingStatus }
import ./deal_model { draw_entry, draw_variety, maybe_limited, names }
import ./entry { Entry, Wish }
import ./mending_model { Club }
import ./samples { apple, offering, rootstock, wishing }
import ./scenes {
  SeenCutting, SeenPosted, SeenShare, after_deal, close, close_and_deal, confirm_supply,
  cox_and_fiesta, enter, entry_path, log_in, one_donor, only_for_bo, open_exchange, open_with,
  packing_path, post_wood, read_share, save_samples, save_variety, send_entry, send_release,
  send_supply, share_path, sign_up, wait_for_deal, with_server, with_spare_cox,
}

// ## Whole exchanges
// These compare what each member reads with the plain version, given what the members sent. They
// know a member only by their name and the turn that their share shows.

data Player { client: TestClient, entry: Entry }

data SeenParcel { recipient: Text, ship_to: Text, varieties: List<Name> }

data SeenList is Json {
  sticks: Map<Name, Int>,
  parcels: List<SeenParcel>,
  posted: List<SeenPosted>,
}

// `players` are in the order of turns.
fn expect_plain_results(exchange: Str, players: [Player], club: Club) {
  for place in club.present() {
    (player, share) = (players[place], club.shares[place])
    cuttings = share.cuttings.map(cutting => {
      has_left = club.gone.has(cutting.donor)
      SeenCutting {
        variety: cutting.variety,
        donor: if has_left { none } else { players[cutting.donor].client.name },
        partner_of: cutting.partner_of,
        replaces: cutting.replaces,
        status: if has_left and cutting.status is :withheld { "lost" } else { cutting.status.name },
        stranded: club.is_stranded(place, cutting),
      }
    })

    expect read_share(player.client, exchange)
      == SeenShare { turn: place + 1, cuttings, missed: share.missed }

    list =
      json.decode_strict<SeenList>(player.client.get("/exchanges/{exchange}/packing-list").body)
    expect list == plain_packing_list(players, club, place)
    expect list.sticks.all((name, sticks) => sticks <= (player.entry.offers.get(name) else 0))
  }
}

fn wood_in(cuttings: [Cutting], donor: Int, status: CuttingStatus) -> List<Name> {
  names.filter(name => cuttings.any(c => (c.variety, c.donor, c.status) == (name, donor, status)))
}

fn plain_packing_list(players: [Player], club: Club, donor: Int) -> SeenList {
  var list = SeenList { sticks: Map(), parcels: [], posted: [] }
  for place in club.present().sorted_by(place => players[place].client.name[..]) {
    (recipient, ship_to) = (players[place].client.name, players[place].entry.ship_to)
    due = wood_in(club.shares[place].cuttings, donor, :due)
    posted = wood_in(club.shares[place].cuttings, donor, :posted)
    for name in due { list.sticks.increment(name) }
    if not due.is_empty() {
      list.parcels.push(SeenParcel { recipient, ship_to, varieties: due })
    }

    if not posted.is_empty() {
      list.posted.push(SeenPosted { recipient, varieties: posted })
    }
  }

  list
}

// Has a few donors post wood, set their supply or be released.
fn carry_on(
  edit rng: random.Rng,
  curator: TestClient,
  exchange: Str,
  players: [Player],
  edit club: Club,
) {
  if club.present().is_empty() { return }
  for _ in 0..4 {
    step = club.draw_step(edit rng)
    reply = match step {
      :post(donor, to, varieties) =>
        post_wood(players[donor].client, players[to].client.name, varieties, exchange)
      :supply(donor, variety, sticks, is_confirmed) =>
        send_supply(players[donor].client, variety, sticks, is_confirmed, exchange)
      :release(donor) => send_release(curator, players[donor].client.name, exchange)
      :leave(_) => continue
    }

    expect reply.status() == club.take_step(step)
  }

  expect_plain_results(exchange, players, club)
}

// Opens an exchange, and has most of the members enter it at the same time.
fn enter_at_random(
  edit rng: random.Rng,
  curator: TestClient,
  exchange: Str,
  clients: [TestClient],
) -> List<Player> {
  open_exchange(curator, exchange)
  players = clients.filter(_ => rng.chance(0.85)).map(client => Player {
    client,
    entry: maybe_limited(edit rng, Entry {
      ..draw_entry(edit rng),
      ship_to: "{client.name} at {exchange}",
    }),
  })

  replies =
    tasks.map(players, player => send_entry(player.client, json.encode(player.entry), exchange))
  expect replies.all(reply => reply.status() == 200)
  players
}

// Two exchanges close together. One member leaves before that. After the deal the curator draws new
// tables, the power fails, and two more leave in turn, while donors post and run short.
fn play_two_exchanges(seed: Int) {
  var rng = random.new(seed)
  curator = log_in("curator")
  catalog: Catalog = Map.of(names[..7], name => (name, draw_variety(edit rng)))
  for name, variety in catalog { _ = save_variety(curator, name, variety) }

  // This makes every name and species that an entry may draw acceptable, until it's deleted.
  _ = save_variety(curator, "deleted", Variety { ..apple(1, 9), grafts_onto: ["pear"] })

  clients = rng.sample(["ann", "bo", "cy", "dee", "ed", "flo"], 6).map(name => sign_up(name))
  exchanges = ["winter", "winter-2"]
  entrants = exchanges.map(exchange => enter_at_random(edit rng, curator, exchange, clients))
  expect curator.delete("/varieties/deleted").status() == 204

  early = clients[1]
  expect early.delete("/me").status() == 204
  _ = tasks.map(exchanges, exchange => close(curator, exchange))
  for exchange in exchanges { wait_for_deal(curator, exchange) }

  by_turn = List.filled_by(2, i => {
    entrants[i]
      .filter(player => player.client.name != early.name)
      .sorted_by(player => read_share(player.client, exchanges[i]).turn)
  })

  // The variety that was deleted was an apple.
  var clubs = by_turn.map(players => Club(catalog, players.map(player => Entry {
    ..player.entry,
    trees: player.entry.trees.map(tree => if tree == :variety("deleted") {
      rootstock
    } else {
      tree
    }),
  })))

  for i, exchange in exchanges {
    expect_plain_results(exchange, by_turn[i], clubs[i])
    carry_on(edit rng, curator, exchange, by_turn[i], edit clubs[i])
  }

  for name, _ in catalog {
    expect save_variety(curator, name, draw_variety(edit rng)).status() == 200
  }

  power_loss()
  start([])
  for late in clients[3..5] {
    expect late.delete("/me").status() == 204
    wait(1s)
    for i, exchange in exchanges {
      if by_turn[i].find_where(player => player.client.name == late.name) is some(place) {
        _ = clubs[i].take_step(:leave(place))
      }

      expect_plain_results(exchange, by_turn[i], clubs[i])
      carry_on(edit rng, curator, exchange, by_turn[i], edit clubs[i])
    }
  }
}

test "shares and packing lists agree with the plain version" (seed: Int) with scenarios {
  set_time_limit(120s)
  with_server(() => play_two_exchanges(seed))
}

// ## Secrets
// Each of these runs in two worlds, which differ only in one member's entry. Then the others try
// every route, and the test fails if they're sent anything different.

// The search can't make up these requests by itself.
fn ask_about(name: Str, outsiders: [TestClient]) {
  for outsider in outsiders {
    for variety in ["rare", "cox"] {
      _ = post_wood(outsider, name, [variety])
      _ = confirm_supply(outsider, variety, 1)
    }

    _ = send_release(outsider, name)
  }
}

// The search varies the requests that it sees, so these are written out. Given other shapes, it may
// have the curator enter and then close. Their own `turn` then hints at how many entered, as any
// member's does, which README.md lists as a limit of privacy.
const donors_entry = `{"ship_to":"ann Farm","zone":6,"offers":{"cox":1,"fiesta":2}}`

const wishers_entry =
  `{"ship_to":"bo Farm","zone":6,"trees":[{"species":"apple"}],"wishes":[{"variety":"cox"}]}`

test "nobody else can tell that Ann has entered, not even the curator" with scenarios {
  secret = each(donors_entry, wishers_entry)
  two_worlds.run(with_server, worlds => {
    (curator, ann, bo) = (open_with([]), sign_up("ann"), sign_up("bo"))
    _ = send_entry(bo, wishers_entry)
    _ = worlds.secretly(
      owner: ann,
      outsiders: [bo, curator, anonymous()],
      () => send_entry(ann, secret),
    )
    ask_about("ann", [bo, curator])
  })
}

test "a release doesn't tell the curator whether Ann entered, or what she offered" with scenarios {
  secret = each(donors_entry, wishers_entry)
  two_worlds.run(with_server, worlds => {
    (curator, ann, bo) = (open_with([]), sign_up("ann"), sign_up("bo"))
    _ = send_entry(bo, wishers_entry)
    _ = worlds.secretly(
      owner: ann,
      outsiders: [curator, anonymous()],
      () => send_entry(ann, secret),
    )
    close_and_deal(curator)
    expect curator.delete(entry_path).status() == 409
    ask_about("ann", [curator])
  })
}

// Bo is dealt Ann's cox and fiesta by either of these. They differ in all but his address: his
// zone, trees, offers, waivers and room, the rank of his wishes, and whether he misses one.
const plain_entry = `{"ship_to":"bo Farm","zone":6,"trees":[{"species":"apple"}],"offers":{"late":1},"wishes":[{"variety":"cox"}]}`
const other_entry = `{"ship_to":"bo Farm","zone":9,"trees":[{"variety":"cox"}],"offers":{"late":5,"rare":2},"wishes":[{"variety":"rare"},{"variety":"fiesta"},{"variety":"cox","waive":["hardiness"]}],"max_cuttings":2}`

// Ann sends wood to Bo, who sends some to Cy. Returns the curator, Ann, Bo and Cy, before Bo
// enters.
fn chain_of_donors() -> (TestClient, TestClient, TestClient, TestClient) {
  (curator, ann, bo, cy) = (open_with([]), sign_up("ann"), sign_up("bo"), sign_up("cy"))
  save_samples(curator, ["late", "rare"])
  _ = enter(ann, cox_and_fiesta())
  _ = enter(cy, wishing(["late"], :variety("rare")))
  (curator, ann, bo, cy)
}

test "a donor learns nothing of Bo's entry but his address and what to send him" with scenarios {
  is_dealt = each(false, true)
  two_worlds.run(with_server, worlds => {
    (curator, ann, bo, cy) = chain_of_donors()
    _ = worlds.secretly_either(
      owner: bo,
      outsiders: [ann, cy, curator, anonymous()],
      () => send_entry(bo, plain_entry),
      () => send_entry(bo, other_entry),
    )

    if is_dealt {
      close_and_deal(curator)
      expect ann.get(packing_path).int_at("parcels.0.varieties.size") == 2
      for outsider in [ann, cy, curator] { expect outsider.delete(entry_path).status() == 409 }
    }

    ask_about("bo", [ann, cy, curator])
  })
}

test "after the deal, those who send Bo nothing can't tell his address or what he got"
    with scenarios {
  two_worlds.run(with_server, worlds => {
    (curator, _, bo, cy) = chain_of_donors()
    _ = worlds.secretly_either(
      owner: bo,
      outsiders: [cy, curator, anonymous()],
      () => send_entry(bo, other_entry),
      () => send_entry(bo, `{"ship_to":"The Old Mill","zone":3,"offers":{"late":1}}`),
    )

    close_and_deal(curator)
    expect cy.get(share_path).text_at("cuttings.0.donor") == "bo"
    for outsider in [cy, curator] { expect outsider.delete(entry_path).status() == 409 }
    ask_about("bo", [cy, curator])
  })
}

test "a new donor learns no more than another, not even whether they send a partner"
    with scenarios {
  two_worlds.run(with_server, worlds => {
    (curator, ann, bo, di) = (open_with([]), sign_up("ann"), sign_up("bo"), sign_up("di"))
    _ = (enter(ann, cox_and_fiesta()), enter(di, offering([("fiesta", 1)])))
    _ = worlds.secretly_either(
      owner: bo,
      outsiders: [di, curator, anonymous()],
      () => enter(bo, wishing(["cox"])),
      () => enter(bo, wishing(["fiesta"], :variety("cox"))),
    )

    close_and_deal(curator)
    _ = confirm_supply(ann, "fiesta", 0)
    expect di.get(packing_path).body == only_for_bo("fiesta")
    for outsider in [di, curator] { expect outsider.delete(entry_path).status() == 409 }
    ask_about("bo", [di, curator])
  })
}

// ## What a member can store

test "saving an entry again takes no more room, even under a new idempotency key" with scenarios {
  with_server(() => {
    (_, ann) = (open_with(one_donor()), log_in("ann"))
    rows = stored_rows().size
    for i in 0..20 {
      expect enter(ann.with_header("idempotency-key", "key-{i}"), cox_and_fiesta()).status() == 200
    }

    expect stored_rows().size == rows
  })
}

test "posting again or setting a supply again takes no more room" with scenarios {
  after_deal(with_spare_cox(), () => {
    ann = log_in("ann")
    _ = send_supply(ann, "cox", 3)
    rows = stored_rows().size
    for i in 0..20 {
      expect post_wood(ann, "bo", ["cox"]).status() == 200
      expect send_supply(ann, "cox", 1 + i % 3).status() == 200
    }

    expect stored_rows().size == rows
  })
}

test "deleting one variety after another takes no more room" with scenarios {
  with_server(() => {
    curator = open_with([])
    sizes = List.filled_by(20, i => {
      name: Name = "name-{i.zero_pad(2)}"
      _ = save_variety(curator, name, apple())
      if i % 2 == 0 { _ = enter(curator, wishing([], :variety(name))) }
      expect curator.delete("/varieties/{name}").status() == 204
      (stored_rows().size, stored_rows("last_species").sum(row => row.value.size))
    })

    expect sizes.all(size => size == sizes[0]) and sizes[0].1 > 0
  })
}

// Each write that a member can make before the deal.
type Errand = enter | withdraw | log_in_and_out | join_and_leave

// Every request has an idempotency key that hasn't been used before.
fn run_errand(member: TestClient, errand: Errand, key: Str) {
  keyed = member.with_header("idempotency-key", key)
  match errand {
    :enter => expect enter(keyed, wishing(["cox"])).status() == 200
    :withdraw => expect keyed.delete(entry_path).status() is 204 | 404
    :log_in_and_out | :join_and_leave => {
      (path, name) = if errand is :log_in_and_out {
        ("/login", member.name)
      } else {
        ("/join", key)
      }

      login = anonymous()
        .with_header("idempotency-key", "{key}-in")
        .post(path, "name={name}&password={name}+password", :form)
      visitor = as_user(name).with_login(login).with_header("idempotency-key", "{key}-out")
      gone = if errand is :log_in_and_out {
        visitor.post("/logout", "")
      } else {
        visitor.delete("/me")
      }

      expect gone.status() == 204
    }
  }
}

test "the store grows only by accounts, sessions and entries that are still there" (
  errands: List<Errand>,
) with scenarios {
  with_server(() => {
    (_, ann) = (open_with(one_donor()), log_in("ann"))
    tables = stored_rows().map(row => row.table).sorted()
    for i, errand in errands { run_errand(ann, errand, "errand{i}") }

    expect enter(ann, cox_and_fiesta()).status() == 200
    wait(1m)
    expect stored_rows().map(row => row.table).sorted() == tables
  })
}

// ## Every route
// These tests find each route by themselves. If one can't make a request work, send that route one
// in the set-up.

fn set_up_customer(name: Str) -> Customer {
  (curator, owner, spare) = (open_with([]), sign_up(name), log_in(name))
  wishes = [Wish { variety: "cox", waive: [:graft] }, Wish { variety: "fiesta" }]
  _ = enter(owner, Entry { ..cox_and_fiesta(), wishes })

  // An exchange that has been dealt, in which the member sends wood to a neighbor.
  (past, neighbor) =
    ("past-{curator.get("/exchanges").int_at("exchanges.size")}", sign_up("{name}2"))
  open_exchange(curator, past)
  _ = (enter(owner, cox_and_fiesta(), past), enter(neighbor, wishing(["cox"]), past))
  close_and_deal(curator, past)
  expect post_wood(owner, neighbor.name, ["cox"], past).status() == 200
  expect send_supply(owner, "fiesta", 1, exchange: past).status() == 200
  expect send_release(curator, neighbor.name, past).status() == 204

  Customer {
    people: [owner, neighbor],
    staff: [curator],
    staff_only: [
      "PUT DELETE /varieties/:name",
      "PUT /exchanges/:exchange",
      "POST /exchanges/:exchange/close",
      "POST /exchanges/:exchange/release",
    ],
    leavers: [(spare, spare.new_request("POST", "/logout", ""))],
  }
}

test "each route keeps members apart" with scenarios {
  set_time_limit(5m)

  access_test.run(with_server, set_up_customer, [
    // Every member may enter any exchange, so its name is no secret.
    :shared_input("/exchanges/*", "exchange"),

    // This is a count, which the test would take for an id, since two members offer as many.
    :shared_input("PUT /exchanges/:exchange/supply/:variety", "sticks"),
  ])
}

test "no sequence of requests breaks a rule" (seed: request_search.Seed) with scenarios {
  request_search.run(with_server, seed, set_up_customer)
}
