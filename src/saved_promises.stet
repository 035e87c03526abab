// What the saved rows promise each member. The deal knows a member by their place in the order of
// turns, and these know them by their id, as the routes do. They're only for claims.
import server/members { Members }
import server/private_rows { Private }
import ./access { Parcel, PostedParcel }
import ./catalog { Catalog, Name }
import ./deal { Cutting, Share }
import ./entry { Entry }
import ./promises {
  as_counted, has_all_it_needs, is_live, is_lost, is_safe_as_saved, is_safe_to_send, is_sent,
  keeps_promises, sticks_asked, sticks_with,
}
import ./state { State }
import ./supply { Supply }

spec fn inside<T: Copy>(row: Private<T>?) -> T? {
  stored = try row
  stored.read(private_rows.read_as(stored.owner))
}

pub spec fn saved_entry(state: State, exchange: Str, member: Str) -> Entry? {
  inside(state.entries.row((exchange, member)))
}

// The entry as it's judged, in which a tree whose variety was deleted is known by its species.
pub spec fn counted_entry(state: State, exchange: Str, member: Str) -> Entry? {
  entry = try saved_entry(state, exchange, member)
  as_counted(saved_tables(state, exchange), state.last_species.row(exchange), entry)
}

pub spec fn has_tree(state: State, exchange: Str, member: Str, name: Name) -> Bool {
  saved_entry(state, exchange, member) is some(entry) and entry.trees.has(:variety(name))
}

// What a tree of this variety would count as, if the exchange closed now.
pub spec fn species_of(state: State, exchange: Str, name: Name) -> Name? {
  state.varieties.row(name)?.species else state.last_species.row(exchange)?.get(name)
}

pub spec fn saved_share(state: State, exchange: Str, member: Str) -> Share? {
  inside(state.shares.row((exchange, member)))
}

pub spec fn saved_supply(state: State, exchange: Str, member: Str) -> Supply? {
  inside(state.supplies.row((exchange, member)))
}

pub spec fn saved_order(state: State, exchange: Str) -> [Text] {
  if state.exchanges.row(exchange)?.stage is some(:dealt(order)) { order } else { [] }
}

// How many sticks of a variety this recipient's share has saved as due from the donor at this
// place.
pub spec fn sticks_due(state: State, exchange: Str, recipient: Str, place: Int, name: Name) -> Int {
  share = saved_share(state, exchange, recipient) else return 0
  sticks_asked(share.cuttings, place, name)
}

pub spec fn total_due(state: State, exchange: Str, place: Int, name: Name) -> Int {
  saved_order(state, exchange).sum(member => sticks_due(state, exchange, member, place, name))
}

pub spec fn sticks_posted(
  state: State,
  exchange: Str,
  recipient: Str,
  place: Int,
  name: Name,
) -> Int {
  share = saved_share(state, exchange, recipient) else return 0
  sticks_with(:posted, share.cuttings, place, name)
}

pub spec fn total_posted(state: State, exchange: Str, place: Int, name: Name) -> Int {
  saved_order(state, exchange).sum(member => sticks_posted(state, exchange, member, place, name))
}

// How many this donor has posted, even to members who have left since.
pub spec fn sticks_spent(state: State, exchange: Str, donor: Str, name: Name) -> Int {
  supply = saved_supply(state, exchange, donor) else return 0
  supply.posted.get(name) else 0
}

pub spec fn sticks_in_entry(state: State, exchange: Str, donor: Str, name: Name) -> Int {
  entry = saved_entry(state, exchange, donor) else return 0
  entry.offers.get(name) else 0
}

pub spec fn sticks_in_supply(state: State, exchange: Str, donor: Str, name: Name) -> Int {
  if saved_supply(state, exchange, donor) is some(supply)
      and supply.sticks.get(name) is some(sticks) {
    sticks
  } else {
    sticks_in_entry(state, exchange, donor, name)
  }
}

// What a member has posted and what the saved shares ask of them add up to no more than their
// supply.
pub spec fn is_within_supplies(state: State, exchange: Str) -> Bool {
  every place, donor in saved_order(state, exchange) {
    saved_entry(state, exchange, donor) is none or every name: Name {
      total_due(state, exchange, place, name) + sticks_spent(state, exchange, donor, name)
        <= sticks_in_supply(state, exchange, donor, name)
    }
  }
}

// Every posted cutting is counted against its donor's supply, which is no more than their offer.
pub spec fn has_true_supplies(state: State, exchange: Str) -> Bool {
  every place, donor in saved_order(state, exchange) {
    saved_entry(state, exchange, donor) is none or every name: Name {
      total_posted(state, exchange, place, name)
        <= sticks_spent(state, exchange, donor, name)
        <= sticks_in_supply(state, exchange, donor, name)
        <= sticks_in_entry(state, exchange, donor, name)
    }
  }
}

// Each share keeps the promises to its member by the deal's tables, unless it's a tableless deal.
pub spec fn has_checked_shares(state: State, exchange: Str) -> Bool {
  every place, member in saved_order(state, exchange) {
    if state.dealt_tables.row(exchange) is some(tables)
        and saved_share(state, exchange, member) is some(share)
        and saved_entry(state, exchange, member) is some(entry) {
      counted = as_counted(tables, state.last_species.row(exchange), entry)
      keeps_promises(tables, place, counted, share.cuttings)
    }
  }
}

pub spec fn has_each_once(order: [Text]) -> Bool {
  every i in 0..order.size {
    every j in 0..i { order[i] != order[j] }
  }
}

pub spec fn is_valid_exchange(state: State, exchange: Str) -> Bool {
  has_each_once(saved_order(state, exchange))
    and is_within_supplies(state, exchange)
    and has_true_supplies(state, exchange)
    and has_checked_shares(state, exchange)
    and (state.exchanges.row(exchange)?.stage is some(:dealt(_))
      or every member: Text { state.supplies.row((exchange, member)) is none })
}

// This is proved of a new store, and `State.rules` has it proved of every change.
pub spec fn is_valid(state: State) -> Bool {
  every exchange: Text { is_valid_exchange(state, exchange) }
}

// So is this: whoever else leaves, what a member has posted stays spent.
pub spec fn forgets_no_posting(before: State, after: State) -> Bool {
  every exchange: Text, donor: Text, name: Name {
    sticks_spent(after, exchange, donor, name) >= sticks_spent(before, exchange, donor, name)
      or saved_entry(after, exchange, donor) is none
  }
}

pub spec fn is_same_in(exchange: Str, before: State, after: State) -> Bool {
  identical(before.exchanges.row(exchange), after.exchanges.row(exchange))
    and identical(before.dealt_tables.row(exchange), after.dealt_tables.row(exchange))
    and identical(before.last_species.row(exchange), after.last_species.row(exchange))
    and every member: Text {
      key = (exchange, member)
      identical(before.entries.row(key), after.entries.row(key))
        and identical(before.shares.row(key), after.shares.row(key))
        and identical(before.supplies.row(key), after.supplies.row(key))
    }
}

// A change to one exchange's rows has only that exchange to answer for.
pub proof fn others_stay_valid(before: State, after: State, exchange: Str) {
  require every other: Text { other == exchange or is_same_in(other, before, after) }
  claim if is_valid(before) and is_valid_exchange(after, exchange) { is_valid(after) }

  prove every other: Text {
    if other != exchange and is_valid_exchange(before, other) { is_valid_exchange(after, other) }
  } by {
    same_rows_stay_valid(before, after, other)
  }
}

proof fn same_rows_stay_valid(before: State, after: State, exchange: Str) {
  require is_same_in(exchange, before, after), is_valid_exchange(before, exchange)
  claim is_valid_exchange(after, exchange)

  prove every place: Int, name: Name {
    total_due(after, exchange, place, name) == total_due(before, exchange, place, name)
  }

  prove every place: Int, name: Name {
    total_posted(after, exchange, place, name) == total_posted(before, exchange, place, name)
  }
}

// If just one member's share changes, the totals move with it.
pub proof fn one_share_changes(before: State, after: State, exchange: Str, member: Str) {
  spec order = saved_order(before, exchange)

  require saved_order(after, exchange) == order, has_each_once(order), order.has(member)
  require every other: Text {
    other == member or saved_share(after, exchange, other) == saved_share(before, exchange, other)
  }

  claim every place: Int, name: Name {
    total_due(after, exchange, place, name) - total_due(before, exchange, place, name)
      == sticks_due(after, exchange, member, place, name)
        - sticks_due(before, exchange, member, place, name)
  }

  claim every place: Int, name: Name {
    total_posted(after, exchange, place, name) - total_posted(before, exchange, place, name)
      == sticks_posted(after, exchange, member, place, name)
        - sticks_posted(before, exchange, member, place, name)
  }
}

pub proof fn new_state_is_valid() { claim is_valid(State {}) }

// ## What's still due

// A tableless deal goes by today's tables.
pub spec fn saved_tables(state: State, exchange: Str) -> Catalog {
  if state.dealt_tables.row(exchange) is some(tables) {
    tables
  } else {
    state.varieties.all().to_map()
  }
}

pub spec fn places_left(state: State, members: Members, exchange: Str) -> [Bool] {
  saved_order(state, exchange).map(member => members.get(member) is none)
}

pub spec fn cuttings_coming(
  state: State,
  members: Members,
  exchange: Str,
  recipient: Str,
) -> [Cutting] {
  share = saved_share(state, exchange, recipient) else return []
  entry =
    counted_entry(state, exchange, recipient) else return share.cuttings.filter(it => is_live(it))
  (tables, has_left) = (saved_tables(state, exchange), places_left(state, members, exchange))
  share.cuttings.filter(cutting => is_sent(tables, entry, share.cuttings, has_left, cutting))
}

pub spec fn has_lost_a_cutting(
  state: State,
  members: Members,
  exchange: Str,
  recipient: Str,
) -> Bool {
  saved_share(state, exchange, recipient) is some(share)
    and any cutting in share.cuttings { is_lost(places_left(state, members, exchange), cutting) }
}

// Nothing more is withheld from a member whose donors are all still there.
pub proof fn whole_share_is_coming(state: State, members: Members, exchange: Str, recipient: Str) {
  claim if not has_lost_a_cutting(state, members, exchange, recipient)
      and saved_share(state, exchange, recipient) is some(share) {
    cuttings_coming(state, members, exchange, recipient) == share.cuttings.filter(it => is_live(it))
  }
}

// Whoever has left or run short, no cutting is due without its pair, or with no pollinator and no
// waiver.
pub proof fn due_cuttings_are_safe(state: State, members: Members, exchange: Str, recipient: Str) {
  require is_valid(state), saved_order(state, exchange).has(recipient)
  require state.dealt_tables.row(exchange) is not none
    or has_lost_a_cutting(state, members, exchange, recipient)
  claim if saved_share(state, exchange, recipient) is some(share)
      and counted_entry(state, exchange, recipient) is some(entry) {
    is_safe_to_send(
      saved_tables(state, exchange),
      entry,
      share.cuttings,
      places_left(state, members, exchange),
      cuttings_coming(state, members, exchange, recipient),
    )
  }

  if saved_share(state, exchange, recipient) is some(share)
      and counted_entry(state, exchange, recipient) is some(entry) {
    all_that_is_coming_is_safe(
      saved_tables(state, exchange),
      entry,
      share.cuttings,
      places_left(state, members, exchange),
      cuttings_coming(state, members, exchange, recipient),
    )
  }
}

proof fn all_that_is_coming_is_safe(
  catalog: Catalog,
  entry: Entry,
  saved: [Cutting],
  has_left: [Bool],
  coming: [Cutting],
) {
  require is_safe_as_saved(catalog, entry, saved)
    or any cutting in saved { is_lost(has_left, cutting) }
  require coming == saved.filter(cutting => is_sent(catalog, entry, saved, has_left, cutting))
  claim is_safe_to_send(catalog, entry, saved, has_left, coming)

  if any cutting in saved { is_lost(has_left, cutting) } {
    prove every sent: List<Cutting>, cutting: Cutting {
      if is_safe_to_send(catalog, entry, saved, has_left, sent) and sent.has(cutting) {
        is_live(cutting)
          and not is_lost(has_left, cutting)
          and (cutting.status is :posted
            or has_all_it_needs(catalog, entry, saved, coming, cutting))
      }
    }
  }
}

// ## Packing lists

// Nothing is sent to a member who has left.
pub spec fn sticks_to_send(
  state: State,
  members: Members,
  exchange: Str,
  recipient: Str,
  place: Int,
  name: Name,
) -> Int {
  if members.get(recipient) is none {
    0
  } else {
    sticks_asked(cuttings_coming(state, members, exchange, recipient), place, name)
  }
}

// It has this member's name and address, and just the wood that they're due from this place.
pub spec fn is_parcel_for(
  state: State,
  members: Members,
  exchange: Str,
  recipient: Str,
  place: Int,
  parcel: Parcel,
) -> Bool {
  members.get(recipient)?.name == parcel.recipient
    and saved_entry(state, exchange, recipient)?.ship_to == parcel.ship_to
    and not parcel.varieties.is_empty()
    and every name: Name {
      parcel.varieties.count_of(name)
        == sticks_asked(cuttings_coming(state, members, exchange, recipient), place, name)
    }
}

pub spec fn sticks_packed(parcels: [Parcel], name: Name) -> Int {
  parcels.sum(parcel => parcel.varieties.count_of(name))
}

// The parcel itself, which is all that a packing list may depend on for this recipient.
pub spec fn parcel_due(
  state: State,
  members: Members,
  exchange: Str,
  recipient: Str,
  place: Int,
) -> Parcel? {
  varieties = varieties_due(state, members, exchange, recipient, place)
  if varieties.is_empty() { return none }
  Parcel {
    recipient: try members.get(recipient)?.name,
    ship_to: try saved_entry(state, exchange, recipient)?.ship_to,
    varieties,
  }
}

pub spec fn varieties_due(
  state: State,
  members: Members,
  exchange: Str,
  recipient: Str,
  place: Int,
) -> [Name] {
  cuttings_coming(state, members, exchange, recipient)
    .filter(cutting => cutting.donor == place and cutting.status is :due)
    .map(cutting => cutting.variety)
    .sorted()
}

pub spec fn parcels_due(state: State, members: Members, exchange: Str, place: Int) -> [Parcel?] {
  saved_order(state, exchange).map(member => parcel_due(state, members, exchange, member, place))
}

// What this place has posted to this member, which is all else that the list may depend on.
pub spec fn varieties_posted(state: State, exchange: Str, recipient: Str, place: Int) -> [Name] {
  share = saved_share(state, exchange, recipient) else return []
  share.cuttings
    .filter(cutting => cutting.donor == place and cutting.status is :posted)
    .map(cutting => cutting.variety)
    .sorted()
}

pub spec fn parcel_posted(
  state: State,
  members: Members,
  exchange: Str,
  recipient: Str,
  place: Int,
) -> PostedParcel? {
  varieties = varieties_posted(state, exchange, recipient, place)
  if varieties.is_empty() { return none }
  PostedParcel { recipient: try members.get(recipient)?.name, varieties }
}

pub spec fn parcels_posted(
  state: State,
  members: Members,
  exchange: Str,
  place: Int,
) -> [PostedParcel?] {
  saved_order(state, exchange).map(member => parcel_posted(state, members, exchange, member, place))
}

// Nobody is asked to send a member a variety that has been posted to them.
pub proof fn posted_is_not_sent_again(
  state: State,
  members: Members,
  exchange: Str,
  recipient: Str,
  posted: Cutting,
  place: Int,
) {
  require is_valid(state), saved_order(state, exchange).has(recipient)
  require state.dealt_tables.row(exchange) is not none
  require saved_entry(state, exchange, recipient) is not none
  require saved_share(state, exchange, recipient) is some(share) and share.cuttings.has(posted)
  require posted.status is :posted
  claim sticks_to_send(state, members, exchange, recipient, place, posted.variety) == 0
}
