// These make each change to a State directly, so that they can try many worlds.
import random
import server/members
import server/saved_state
import ./catalog { Variety }
import ./deal { Cutting, CuttingStatus }
import ./deal_model { draw_entry, draw_variety, draw_world, names }
import ./entry { Wish }
import ./mending_model { Club, Step }
import ./posting { Posting }
import ./state { Exchange }

type Store { state: State, members: Members, order: List<Text>, now: Moment = Moment.epoch() }

// An exchange that closed at the epoch, and was dealt these shares.
fn Store.new(club: Club) -> Store {
  var state = State {}, tx = saved_state.fake_tx("", Moment.epoch()), order = List<Text>()
  for place, entry in club.entries {
    id = members.add_account(edit tx, "member{place}", members.no_password(), database).id
    state.entries.put(("winter", id), Private(id, entry))
    state.shares.put(("winter", id), Private(id, club.shares[place]))
    order.push(id)
  }

  state.exchanges.put("winter", Exchange { closes_at: Moment.epoch(), stage: :dealt(order) })
  state.dealt_tables.put("winter", Frozen.of(club.catalog))
  Store { state, members: tx.members, order }
}

// Makes a change for one member, and checks it against the rules.
fn Store.change(edit self, place: Int, make_edit: fn(edit State, edit Tx) fails error.Error) {
  var tx = saved_state.fake_tx(@order[place], @now), after = copy @state
  tx.members = copy @members
  make_edit(edit after, edit tx)
  saved_state.run_rules(@state, after, edit tx)
  expect tx.broken_rule is none
  (@state, @members) = (after, tx.members)
}

fn Store.delete_account(edit self, place: Int) {
  @change(place, (_, tx) => {
    members.remove_account(edit tx, copy tx.user_id, members.allowed_by_app(), database)
  })
}

fn Store.clean_up(edit self, place: Int) {
  @change(place, (state, tx) => expect leave_one_exchange(edit state, edit tx, ""))
  @change(place, (state, tx) => expect not leave_one_exchange(edit state, edit tx, ""))
}

fn Store.take_step(edit self, step: Step) -> Int {
  {
    match step {
      :post(donor, recipient, varieties) => @change(donor, (state, tx) => {
        request = Posting { recipient: "member{recipient}", varieties }
        posting.mark_posted(edit state, tx.members, "winter", tx.user_id, request)
      })
      :supply(donor, variety, sticks) =>
        @change(donor, (state, tx) => set_supply(edit state, tx, "winter", variety, sticks))
      :leave(place) => {
        @delete_account(place)
        @clean_up(place)
        return 204
      }
    }
  } catch refusal {
    return Int(refusal.status)
  }

  200
}

fn Store.share(self, place: Int) -> Share { access.dealt_share(@state, "winter", @order[place]) }

// Every variety thrives here and no tree has pollen, so a share may need several partners. Most of
// them come from one donor.
fn draw_needy_world(edit rng: random.Rng) -> (Catalog, List<Entry>) {
  catalog: Catalog = Map.of(names, name => {
    (name, Variety { ..draw_variety(edit rng), species: "apple", grafts_onto: ["apple"] })
  })

  wanted = rng.sample(names, rng.between(2, 4))
  wishes = wanted.map(variety => Wish { variety })
  plain = Entry { ship_to: "the hall", zone: 6, trees: [:species("apple")] }
  (
    catalog,
    [
      Entry { ..plain, wishes },
      Entry { ..plain, wishes: wishes.reversed(), offers: draw_entry(edit rng).offers },
      Entry { ..plain, offers: Map.of(wanted, name => (name, 2)) },
      Entry { ..plain, offers: Map.of(rng.sample(names, 4), name => (name, 9)) },
      Entry { ..plain, offers: Map.of(rng.sample(names, 5), name => (name, rng.between(1, 2))) },
    ],
  )
}

// Takes random steps in the world that this seed gives, and returns the cuttings at the end.
fn compare(seed: Int) -> List<Cutting> {
  var rng = random.new(seed)
  (catalog, entries) = if rng.chance(0.5) {
    draw_world(edit rng)
  } else {
    draw_needy_world(edit rng)
  }

  var club = Club(catalog, entries), store = Store(club)
  for _ in 0..8 {
    if club.present().is_empty() { break }
    if rng.chance(0.03) {
      (club.is_wood_stale, store.now) = (true, Moment.epoch() + 60 * 24h)
    }

    step = club.draw_step(edit rng)
    expect store.take_step(step) == club.take_step(step)
    for place in club.present() {
      expect store.share(place) == club.shares[place]
      expect entries[place].offers.all((name, _) => club.spare(place, name) >= 0)
    }
  }

  club.shares.flat_map(share => share.cuttings)
}

test "the saved shares agree with the plain version" (seed: Int) { _ = compare(seed) }

test "they agree in 5,000 worlds, which have cuttings of every kind" {
  set_time_limit(120s)
  cuttings = List.filled_by(5_000, seed => seed).flat_map(seed => compare(seed))
  for status in CuttingStatus.all { expect cuttings.count(it => it.status == status) > 300 }
  expect cuttings.count(cutting => cutting.replaces is not none) > 300
}
