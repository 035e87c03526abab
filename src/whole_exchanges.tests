// These compare what each member reads with the plain version, given what the members sent. They
// know a member only by their name and the turn that their share shows.
import json { Json }
import random
import tasks
import server/scenarios { TestClient, power_loss, start, wait }
import ./catalog { Catalog, Name, Variety }
import ./deal { Cutting, CuttingStatus }
import ./deal_model { draw_entry, draw_variety, maybe_limited, names }
import ./entry { Entry }
import ./mending_model { Club }
import ./samples { apple, rootstock }
import ./scenes {
  SeenCutting, SeenPosted, SeenShare, close, log_in, open_exchange, post_wood, read_share,
  save_variety, send_entry, send_release, send_supply, sign_up, wait_for_deal, with_server,
}

data Player { client: TestClient, entry: Entry }

data SeenParcel { recipient: Text, ship_to: Text, varieties: List<Name> }

data SeenList is Json {
  sticks: Map<Name, Int>,
  parcels: List<SeenParcel>,
  posted: List<SeenPosted>,
}

// `players` are in the order of turns.
fn expect_plain_results(exchange: Str, players: [Player], club: Club) {
  for place in club.present() {
    (player, share) = (players[place], club.shares[place])
    cuttings = share.cuttings.map(cutting => {
      has_left = club.gone.has(cutting.donor)
      SeenCutting {
        variety: cutting.variety,
        donor: if has_left { none } else { players[cutting.donor].client.name },
        partner_of: cutting.partner_of,
        replaces: cutting.replaces,
        status: if has_left and cutting.status is :withheld { "lost" } else { cutting.status.name },
        stranded: club.is_stranded(place, cutting),
      }
    })

    expect read_share(player.client, exchange)
      == SeenShare { turn: place + 1, cuttings, missed: share.missed }

    list =
      json.decode_strict<SeenList>(player.client.get("/exchanges/{exchange}/packing-list").body)
    expect list == plain_packing_list(players, club, place)
    expect list.sticks.all((name, sticks) => sticks <= (player.entry.offers.get(name) else 0))
  }
}

fn wood_in(cuttings: [Cutting], donor: Int, status: CuttingStatus) -> List<Name> {
  names.filter(name => cuttings.any(c => (c.variety, c.donor, c.status) == (name, donor, status)))
}

fn plain_packing_list(players: [Player], club: Club, donor: Int) -> SeenList {
  var list = SeenList { sticks: Map(), parcels: [], posted: [] }
  for place in club.present().sorted_by(place => players[place].client.name[..]) {
    (recipient, ship_to) = (players[place].client.name, players[place].entry.ship_to)
    due = wood_in(club.shares[place].cuttings, donor, :due)
    posted = wood_in(club.shares[place].cuttings, donor, :posted)
    for name in due { list.sticks.increment(name) }
    if not due.is_empty() {
      list.parcels.push(SeenParcel { recipient, ship_to, varieties: due })
    }

    if not posted.is_empty() {
      list.posted.push(SeenPosted { recipient, varieties: posted })
    }
  }

  list
}

// Has a few donors post wood, set their supply or be released.
fn carry_on(
  edit rng: random.Rng,
  curator: TestClient,
  exchange: Str,
  players: [Player],
  edit club: Club,
) {
  if club.present().is_empty() { return }
  for _ in 0..4 {
    step = club.draw_step(edit rng)
    reply = match step {
      :post(donor, to, varieties) =>
        post_wood(players[donor].client, players[to].client.name, varieties, exchange)
      :supply(donor, variety, sticks, is_confirmed) =>
        send_supply(players[donor].client, variety, sticks, is_confirmed, exchange)
      :release(donor) => send_release(curator, players[donor].client.name, exchange)
      :leave(_) => continue
    }

    expect reply.status() == club.take_step(step)
  }

  expect_plain_results(exchange, players, club)
}

// Opens an exchange, and has most of the members enter it at the same time.
fn enter_at_random(
  edit rng: random.Rng,
  curator: TestClient,
  exchange: Str,
  clients: [TestClient],
) -> List<Player> {
  open_exchange(curator, exchange)
  players = clients.filter(_ => rng.chance(0.85)).map(client => Player {
    client,
    entry: maybe_limited(edit rng, Entry {
      ..draw_entry(edit rng),
      ship_to: "{client.name} at {exchange}",
    }),
  })

  replies =
    tasks.map(players, player => send_entry(player.client, json.encode(player.entry), exchange))
  expect replies.all(reply => reply.status() == 200)
  players
}

// Two exchanges close together. One member leaves before that. After the deal the curator draws new
// tables, the power fails, and two more leave in turn, while donors post and run short.
fn play_two_exchanges(seed: Int) {
  var rng = random.new(seed)
  curator = log_in("curator")
  catalog: Catalog = Map.of(names[..7], name => (name, draw_variety(edit rng)))
  for name, variety in catalog { _ = save_variety(curator, name, variety) }

  // This makes every name and species that an entry may draw acceptable, until it's deleted.
  _ = save_variety(curator, "deleted", Variety { ..apple(1, 9), grafts_onto: ["pear"] })

  clients = rng.sample(["ann", "bo", "cy", "dee", "ed", "flo"], 6).map(name => sign_up(name))
  exchanges = ["winter", "winter-2"]
  entrants = exchanges.map(exchange => enter_at_random(edit rng, curator, exchange, clients))
  expect curator.delete("/varieties/deleted").status() == 204

  early = clients[1]
  expect early.delete("/me").status() == 204
  _ = tasks.map(exchanges, exchange => close(curator, exchange))
  for exchange in exchanges { wait_for_deal(curator, exchange) }

  by_turn = List.filled_by(2, i => {
    entrants[i]
      .filter(player => player.client.name != early.name)
      .sorted_by(player => read_share(player.client, exchanges[i]).turn)
  })

  // The variety that was deleted was an apple.
  var clubs = by_turn.map(players => Club(catalog, players.map(player => Entry {
    ..player.entry,
    trees: player.entry.trees.map(tree => if tree == :variety("deleted") {
      rootstock
    } else {
      tree
    }),
  })))

  for i, exchange in exchanges {
    expect_plain_results(exchange, by_turn[i], clubs[i])
    carry_on(edit rng, curator, exchange, by_turn[i], edit clubs[i])
  }

  for name, _ in catalog {
    expect save_variety(curator, name, draw_variety(edit rng)).status() == 200
  }

  power_loss()
  start([])
  for late in clients[3..5] {
    expect late.delete("/me").status() == 204
    wait(1s)
    for i, exchange in exchanges {
      if by_turn[i].find_where(player => player.client.name == late.name) is some(place) {
        _ = clubs[i].take_step(:leave(place))
      }

      expect_plain_results(exchange, by_turn[i], clubs[i])
      carry_on(edit rng, curator, exchange, by_turn[i], edit clubs[i])
    }
  }
}

test "shares and packing lists agree with the plain version" (seed: Int) with scenarios {
  set_time_limit(120s)
  with_server(() => play_two_exchanges(seed))
}
