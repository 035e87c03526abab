// These make each change to a State directly, so that they can try many worlds.
import random
import server/members
import server/saved_state
import ./catalog { Variety }
import ./deal { Cutting, CuttingStatus }
import ./deal_model { draw_entry, draw_variety, draw_world, maybe_limited, names }
import ./entry { Sticks }
import ./mending_model { Club, Step }
import ./posting { Posting }
import ./samples { offering, sample_catalog, wishing }
import ./state { curator_role, Exchange }

type Store { state: State, members: Members, order: List<Text>, now: Moment = Moment.epoch() }

// An exchange that closed at the epoch, and was dealt these shares.
fn Store.new(club: Club) -> Store {
  var state = State {}, tx = saved_state.fake_tx("", Moment.epoch()), order = List<Text>()
  for place, entry in club.entries {
    id = members.add_account(edit tx, "member{place}", members.no_password(), database).id
    state.entries.put(("winter", id), Private(id, entry))
    state.shares.put(("winter", id), Private(id, club.shares[place]))
    order.push(id)
  }

  state.exchanges.put("winter", Exchange { closes_at: Moment.epoch(), stage: :dealt(order) })
  state.dealt_tables.put("winter", Frozen.of(club.catalog))
  Store { state, members: tx.members, order }
}

// Makes a change for one member, and checks it against the rules.
fn Store.change(edit self, place: Int, make_edit: fn(edit State, edit Tx) fails error.Error) {
  @change_as(@order[place], 0, make_edit)
}

fn Store.change_as(
  edit self,
  user_id: Str,
  role: Int,
  make_edit: fn(edit State, edit Tx) fails error.Error,
) {
  var tx = saved_state.fake_tx(user_id, @now, role), after = copy @state
  tx.members = copy @members
  make_edit(edit after, edit tx)
  saved_state.run_rules(@state, after, edit tx)
  expect tx.broken_rule is none
  (@state, @members) = (after, tx.members)
}

fn Store.delete_account(edit self, place: Int) {
  @change(place, (_, tx) => {
    members.remove_account(edit tx, copy tx.user_id, members.allowed_by_app(), database)
  })
}

fn Store.clean_up(edit self, place: Int) {
  @change(place, (state, tx) => expect leave_one_exchange(edit state, edit tx, ""))
  @change(place, (state, tx) => expect not leave_one_exchange(edit state, edit tx, ""))
}

fn Store.take_step(edit self, step: Step) -> Int {
  {
    match step {
      :post(donor, recipient, varieties) => @change(donor, (state, tx) => {
        request = Posting { recipient: "member{recipient}", varieties }
        posting.mark_posted(edit state, tx.members, "winter", tx.user_id, request)
      })
      :supply(donor, variety, sticks, confirm) => @change(donor, (state, tx) => {
        set_supply(edit state, tx, "winter", variety, Count { sticks, confirm })
      })
      :release(donor) => {
        @change_as("curator", curator_role, (state, tx) => {
          release(edit state, tx, "winter", "member{donor}")
        })

        return 204
      }
      :leave(place) => {
        @delete_account(place)
        @clean_up(place)
        return 204
      }
    }
  } catch refusal {
    return Int(refusal.status)
  }

  200
}

fn Store.share(self, place: Int) -> Share { access.dealt_share(@state, "winter", @order[place]) }

// Every variety thrives here and no tree has pollen, so a share may need several partners. Most of
// them come from one donor.
fn draw_needy_world(edit rng: random.Rng) -> (Catalog, List<Entry>) {
  catalog: Catalog = Map.of(names, name => {
    (name, Variety { ..draw_variety(edit rng), species: "apple", grafts_onto: ["apple"] })
  })

  wanted = rng.sample(names, rng.between(2, 4))
  (
    catalog,
    [
      wishing(wanted),
      Entry { ..wishing(wanted.reversed()), offers: draw_entry(edit rng).offers },
      offering(wanted.map(name => (name, 2))),
      offering(rng.sample(names, 4).map(name => (name, 9))),
      offering(rng.sample(names, 5).map(name => (name, rng.between(1, 2)))),
    ],
  )
}

// Most cuttings here need a partner, and there's hardly any wood to spare until some is withheld.
fn draw_scarce_club(edit rng: random.Rng) -> Club {
  catalog: Catalog = Map.of(names[..7], name => {
    (name, Variety { ..draw_variety(edit rng), species: "apple", grafts_onto: ["apple"] })
  })

  wishers = List.filled_by(rng.between(2, 5), _ => {
    wanted = rng.sample(names[..7], rng.between(1, 3))
    Entry { ..wishing(wanted), zone: rng.between(4, 6) }
  })

  donors = List.filled_by(3, _ => {
    offering(rng.sample(names[..7], 4).map(name => (name, rng.between(1, 2))))
  })

  Club(catalog, wishers + donors)
}

fn draw_club(edit rng: random.Rng, has_limits: Bool) -> Club {
  (catalog, drawn) = if rng.chance(0.5) { draw_world(edit rng) } else { draw_needy_world(edit rng) }

  Club(catalog, if has_limits { drawn.map(entry => maybe_limited(edit rng, entry)) } else { drawn })
}

// Takes random steps in the world that this seed gives, and returns the cuttings at the end.
fn compare(seed: Int, has_limits: Bool) -> List<Cutting> {
  var rng = random.new(seed)
  club = draw_club(edit rng, has_limits)
  compare_from(edit rng, club)
}

fn compare_from(edit rng: random.Rng, dealt: Club) -> List<Cutting> {
  var club = copy dealt, store = Store(club)
  for _ in 0..8 {
    if club.present().is_empty() { break }
    if rng.chance(0.03) {
      (club.is_wood_stale, store.now) = (true, Moment.epoch() + 60 * 24h)
    }

    step = club.draw_step(edit rng)
    expect store.take_step(step) == club.take_step(step)
    for place in club.present() {
      expect store.share(place) == club.shares[place]
      expect club.entries[place].offers.all((name, _) => club.spare(place, name) >= 0)
    }
  }

  club.shares.flat_map(share => share.cuttings)
}

test "the saved shares agree with the plain version" (seed: Int) {
  _ = compare(seed, each(false, true))
}

test "they agree in 5,000 worlds, which have cuttings of every kind" {
  set_time_limit(120s)
  has_limits = each(false, true)
  cuttings = List.filled_by(5_000, seed => seed).flat_map(seed => compare(seed, has_limits))
  for status in CuttingStatus.all { expect cuttings.count(it => it.status == status) > 300 }
  expect cuttings.count(cutting => cutting.replaces is not none) > 300
}

test "they agree in 3,000 worlds where wood is scarce" {
  set_time_limit(120s)
  for seed in 0..3_000 {
    var rng = random.new(seed)
    club = draw_scarce_club(edit rng)
    _ = compare_from(edit rng, club)
  }
}

// ## Harms
// These judge what the real code saves, without asking how the plain version would mend it.

// Takes random steps in 2,000 worlds, and shows `judge` each step, with the store before and after.
fn each_step(judge: fn(Store, Step, Store)) {
  for seed in 0..2_000 {
    var rng = random.new(seed)
    var club = draw_club(edit rng, has_limits: seed % 4 == 0), store = Store(club)
    for _ in 0..4 {
      if club.present().is_empty() { break }
      (before, step) = (copy store, club.draw_step(edit rng))
      _ = (store.take_step(step), club.take_step(step))
      judge(before, step, store)
    }
  }
}

test "a supply changes no share unless it's confirmed, and needn't be if it's harmless" {
  set_time_limit(120s)
  each_step((before, step, _) => {
    :supply(donor, variety, sticks, _) = step else return
    var plain = copy before, confirmed = copy before
    status = plain.take_step(:supply(donor, variety, sticks, false))
    confirmed_status = confirmed.take_step(:supply(donor, variety, sticks, true))

    expect plain.shares() == before.shares()
    expect status == if confirmed.shares() == before.shares() { confirmed_status } else { 409 }
  })
}

// The shares of those who haven't left, by their place.
fn Store.shares(self) -> List<(Int, Share)> {
  List
    .filled_by(@order.size, place => place)
    .filter(place => @members.get(@order[place]) is not none)
    .map(place => (place, @share(place)))
}

fn Store.all_cuttings(self) -> List<Cutting> { @shares().flat_map(((_, share)) => share.cuttings) }

test "nobody waits for a released donor, and nothing that's posted changes" {
  set_time_limit(120s)
  each_step((before, step, after) => {
    :release(donor) = step else return
    expect after.all_cuttings().all(it => it.status is not :due or it.donor != donor)
    expect after.all_cuttings().filter(it => it.status is :posted)
      == before.all_cuttings().filter(it => it.status is :posted)

    var twice = copy after
    _ = twice.take_step(step)
    expect twice.shares() == after.shares()
  })
}

test "no mending loses a cutting that the wood it leaves spare could replace" {
  set_time_limit(120s)
  for seed in 0..5_000 {
    var rng = random.new(seed)
    var club = if seed % 4 == 0 { draw_club(edit rng, false) } else { draw_scarce_club(edit rng) }
    var store = Store(club)
    for _ in 0..4 {
      if club.present().is_empty() { break }
      (before, step) = (copy club.shares, club.draw_step(edit rng))
      _ = (store.take_step(step), club.take_step(step))

      // The plain version only counts the spare wood here, by the shares that were really saved.
      for (place, share) in store.shares() { club.shares[place] = share }
      for place in club.present() {
        expect not club.could_replace_a_loss(place, before[place].cuttings)
      }
    }
  }
}

// ## Losses that haven't been saved

// The members at places 0 and 1 each wish for cox, and these donors follow them.
fn store_with(donors: [List<(Name, Sticks)>]) -> Store {
  entries = List.filled(2, wishing(["cox"])) + donors.map(offers => offering(offers))
  Store(Club(sample_catalog(), entries))
}

fn Store.cuttings(self, place: Int) -> Text {
  @share(place).cuttings.map(it => "{it.variety}:{it.status.name}:{it.donor}").join(" ")
}

test "what an earlier version lost stays lost, and what it withheld is spare" {
  var store = store_with([[("cox", 1)], [("cox", 1)], [("fiesta", 2)], [("fiesta", 1)]])
  store.state.shares.put(("winter", store.order[0]), Private(store.order[0], Share {
    cuttings: [
      Cutting { variety: "cox", donor: 2 },
      Cutting { variety: "fiesta", donor: 5, partner_of: "cox" },
    ],
  }))

  store.delete_account(5)
  store.change(5, (state, tx) => state.remove_member(tx, "winter"))
  expect store.take_step(:post(2, 0, ["cox"])) == 409

  // Nothing is due from that donor, so they needn't confirm that they have none.
  var unwarned = copy store
  expect unwarned.take_step(:supply(2, "cox", 0, false)) == 200

  _ = store.take_step(each(Step.leave(3), Step.supply(3, "cox", 0, true)))
  expect store.cuttings(0) == "cox:withheld:2 fiesta:lost:5"
  expect store.cuttings(1) == "cox:due:2 fiesta:due:4"
}

test "without its own tables, a cutting passes on even if today's lack it" {
  var store = store_with([[("cox", 4)], [("cox", 2)], [("fiesta", 2)]])
  store.state.dealt_tables.remove("winter")
  _ = store.take_step(:leave(2))
  expect store.cuttings(0) == "cox:due:3 fiesta:due:4"
}

test "a leaver's shares are mended before a supply that follows is counted" {
  var store = store_with([[("cox", 4)], [("cox", 2)], [("fiesta", 2)]])
  store.delete_account(2)
  expect store.take_step(:supply(3, "cox", 1, false)) == 409
  _ = store.take_step(:supply(3, "cox", 1, true))
  store.clean_up(2)
  expect store.cuttings(0) == "cox:due:3 fiesta:due:4"
  expect store.cuttings(1) == "cox:lost:3 fiesta:withheld:4"
}

test "a leaver neither gets wood nor gives it while their rows remain" {
  var store = store_with([[("cox", 1)], [("cox", 1)], [("fiesta", 2)]])
  leaver = each(0, 2)
  for place in [leaver, 3] { store.delete_account(place) }
  for place in [3, leaver] { store.clean_up(place) }
  expect store.cuttings(1)
    == if leaver == 0 { "cox:due:2 fiesta:due:4" } else { "cox:lost:3 fiesta:withheld:4" }
}

test "a release that follows a leaver also takes back what their mending gave that donor" {
  var store = store_with([[("cox", 6)], [("cox", 4)], [("fiesta", 2)], [("cox", 1)]])
  store.delete_account(2)
  _ = store.take_step(:release(3))
  expect store.cuttings(0) == "cox:due:5 fiesta:due:4"
  expect store.cuttings(1) == "cox:lost:3 fiesta:withheld:4"
}
