// A store without a server around it. Each change is made to the State directly, and checked
// against its rules, so a test can try thousands of worlds, or stop between two changes.
import error
import random
import server/members { Members }
import server/private_rows { Private }
import server/saved_state { Tx }
import ./access
import ./catalog { Catalog, Name, Variety }
import ./deal { Share }
import ./deal_model { draw_entry, draw_variety, draw_world, maybe_limited, names }
import ./entry { Entry, Sticks }
import ./leavers
import ./mending_model { Club, Step }
import ./posting { Posting }
import ./releases
import ./samples { offering, sample_catalog, wishing }
import ./state { Exchange, State, curator_role, database }
import ./supplies { Count }

pub data Store { state: State, members: Members, order: List<Text>, now: Moment = Moment.epoch() }

// An exchange that closed at the epoch, and was dealt these shares.
pub fn Store.new(club: Club) -> Store {
  var state = State {}, tx = saved_state.fake_tx("", Moment.epoch()), order = List<Text>()
  for place, entry in club.entries {
    id = members.add_account(edit tx, "member{place}", members.no_password(), database).id
    state.entries.put(("winter", id), Private(id, entry))
    state.shares.put(("winter", id), Private(id, club.shares[place]))
    order.push(id)
  }

  state.exchanges.put("winter", Exchange { closes_at: Moment.epoch(), stage: :dealt(order) })
  state.dealt_tables.put("winter", Frozen.of(club.catalog))
  Store { state, members: tx.members, order }
}

// The members at places 0 and 1 each wish for cox, and these donors follow them.
pub fn store_with(donors: [List<(Name, Sticks)>]) -> Store {
  entries = List.filled(2, wishing(["cox"])) + donors.map(offers => offering(offers))
  Store(Club(sample_catalog(), entries))
}

// Makes a change for one member, and checks it against the rules.
pub fn Store.change(edit self, place: Int, make_edit: fn(edit State, edit Tx) fails error.Error) {
  @change_as(@order[place], 0, make_edit)
}

fn Store.change_as(
  edit self,
  user_id: Str,
  role: Int,
  make_edit: fn(edit State, edit Tx) fails error.Error,
) {
  var tx = saved_state.fake_tx(user_id, @now, role), after = copy @state
  tx.members = copy @members
  make_edit(edit after, edit tx)
  saved_state.run_rules(@state, after, edit tx)
  expect tx.broken_rule is none
  (@state, @members) = (after, tx.members)
}

pub fn Store.delete_account(edit self, place: Int) {
  @change(place, (_, tx) => {
    members.remove_account(edit tx, copy tx.user_id, members.allowed_by_app(), database)
  })
}

pub fn Store.clean_up(edit self, place: Int) {
  @change(place, (state, tx) => expect leavers.leave_one_exchange(edit state, edit tx, ""))
  @change(place, (state, tx) => expect not leavers.leave_one_exchange(edit state, edit tx, ""))
}

// Returns the status of the reply, as `Club.take_step` does.
pub fn Store.take_step(edit self, step: Step) -> Int {
  {
    match step {
      :post(donor, recipient, varieties) => @change(donor, (state, tx) => {
        request = Posting { recipient: "member{recipient}", varieties }
        posting.mark_posted(edit state, tx.members, "winter", tx.user_id, request)
      })
      :supply(donor, variety, sticks, confirm) => @change(donor, (state, tx) => {
        supplies.set_supply(edit state, tx, "winter", variety, Count { sticks, confirm })
      })
      :release(donor) => {
        @change_as("curator", curator_role, (state, tx) => {
          releases.release(edit state, tx, "winter", "member{donor}")
        })

        return 204
      }
      :leave(place) => {
        @delete_account(place)
        @clean_up(place)
        return 204
      }
    }
  } catch refusal {
    return Int(refusal.status)
  }

  200
}

pub fn Store.share(self, place: Int) -> Share { access.share_of(@state, "winter", @order[place]) }

// The shares of those who haven't left, by their place.
pub fn Store.shares(self) -> List<(Int, Share)> {
  List
    .filled_by(@order.size, place => place)
    .filter(place => @members.get(@order[place]) is not none)
    .map(place => (place, @share(place)))
}

// Each saved cutting with its status and its donor's place, as in "cox:due:2".
pub fn Store.cuttings(self, place: Int) -> Text {
  @share(place).cuttings.map(it => "{it.variety}:{it.status.name}:{it.donor}").join(" ")
}

// ## Random worlds

// Every variety thrives here and no tree has pollen, so a share may need several partners. Most of
// them come from one donor.
fn draw_needy_world(edit rng: random.Rng) -> (Catalog, List<Entry>) {
  catalog: Catalog = Map.of(names, name => {
    (name, Variety { ..draw_variety(edit rng), species: "apple", grafts_onto: ["apple"] })
  })

  wanted = rng.sample(names, rng.between(2, 4))
  (
    catalog,
    [
      wishing(wanted),
      Entry { ..wishing(wanted.reversed()), offers: draw_entry(edit rng).offers },
      offering(wanted.map(name => (name, 2))),
      offering(rng.sample(names, 4).map(name => (name, 9))),
      offering(rng.sample(names, 5).map(name => (name, rng.between(1, 2)))),
    ],
  )
}

// Most cuttings here need a partner, and there's hardly any wood to spare until some is withheld.
pub fn draw_scarce_club(edit rng: random.Rng) -> Club {
  catalog: Catalog = Map.of(names[..7], name => {
    (name, Variety { ..draw_variety(edit rng), species: "apple", grafts_onto: ["apple"] })
  })

  wishers = List.filled_by(rng.between(2, 5), _ => {
    wanted = rng.sample(names[..7], rng.between(1, 3))
    Entry { ..wishing(wanted), zone: rng.between(4, 6) }
  })

  donors = List.filled_by(3, _ => {
    offering(rng.sample(names[..7], 4).map(name => (name, rng.between(1, 2))))
  })

  Club(catalog, wishers + donors)
}

pub fn draw_club(edit rng: random.Rng, has_limits: Bool) -> Club {
  (catalog, drawn) = if rng.chance(0.5) { draw_world(edit rng) } else { draw_needy_world(edit rng) }

  Club(catalog, if has_limits { drawn.map(entry => maybe_limited(edit rng, entry)) } else { drawn })
}

// Takes random steps in 2,000 worlds, and shows `judge` each step, with the store before and after.
pub fn each_step(judge: fn(Store, Step, Store)) {
  for seed in 0..2_000 {
    var rng = random.new(seed)
    var club = draw_club(edit rng, has_limits: seed % 4 == 0), store = Store(club)
    for _ in 0..4 {
      if club.present().is_empty() { break }
      (before, step) = (copy store, club.draw_step(edit rng))
      _ = (store.take_step(step), club.take_step(step))
      judge(before, step, store)
    }
  }
}
