// What the saved rows promise each member. The deal knows a member by their place in the order of
// turns, and these know them by their id, as the routes do. They're only for claims.
import server/members { Members }
import server/private_rows { Private }
import ./access { Parcel }
import ./catalog { Catalog, Name }
import ./deal { Cutting, Share }
import ./entry { Entry }
import ./promises {
  has_all_it_needs, is_sent, is_lost, is_safe_to_send, passes_checks, sticks_asked,
}
import ./state { State }

spec fn inside<T: Copy>(row: Private<T>?) -> T? {
  stored = try row
  stored.read(private_rows.read_as(stored.owner))
}

pub spec fn saved_entry(state: State, exchange: Str, member: Str) -> Entry? {
  inside(state.entries.row((exchange, member)))
}

pub spec fn saved_share(state: State, exchange: Str, member: Str) -> Share? {
  inside(state.shares.row((exchange, member)))
}

pub spec fn saved_order(state: State, exchange: Str) -> [Text] {
  if state.exchanges.row(exchange)?.stage is some(:dealt(order)) { order } else { [] }
}

// How many sticks of a variety this recipient's share has from the donor at this place.
pub spec fn sticks_dealt(
  state: State,
  exchange: Str,
  recipient: Str,
  place: Int,
  name: Name,
) -> Int {
  share = saved_share(state, exchange, recipient) else return 0
  sticks_asked(share.cuttings, place, name)
}

pub spec fn total_dealt(state: State, exchange: Str, place: Int, name: Name) -> Int {
  saved_order(state, exchange).sum(member => sticks_dealt(state, exchange, member, place, name))
}

// The saved shares ask no member for more than their own saved entry offers.
pub spec fn is_within_saved_offers(state: State, exchange: Str) -> Bool {
  every place, donor in saved_order(state, exchange) {
    if saved_entry(state, exchange, donor) is some(entry) {
      every name: Name {
        total_dealt(state, exchange, place, name) <= (entry.offers.get(name) else 0)
      }
    }
  }
}

// Each share passes its member's checks by the tables that were saved with it, if any were.
pub spec fn has_checked_shares(state: State, exchange: Str) -> Bool {
  every member in saved_order(state, exchange) {
    if state.dealt_tables.row(exchange) is some(tables)
        and saved_share(state, exchange, member) is some(share)
        and saved_entry(state, exchange, member) is some(entry) {
      passes_checks(tables, entry, share.cuttings)
    }
  }
}

// This is proved of a new store, and `State.rules` has it proved of every change.
pub spec fn is_valid(state: State) -> Bool {
  every exchange: Text {
    is_within_saved_offers(state, exchange) and has_checked_shares(state, exchange)
  }
}

pub proof fn new_state_is_valid() { claim is_valid(State {}) }

// ## What's still due

// An exchange that an earlier version dealt goes by today's tables.
pub spec fn saved_tables(state: State, exchange: Str) -> Catalog {
  if state.dealt_tables.row(exchange) is some(tables) {
    tables
  } else {
    state.varieties.all().to_map()
  }
}

pub spec fn places_left(state: State, members: Members, exchange: Str) -> [Bool] {
  saved_order(state, exchange).map(member => members.get(member) is none)
}

pub spec fn cuttings_coming(
  state: State,
  members: Members,
  exchange: Str,
  recipient: Str,
) -> [Cutting] {
  share = saved_share(state, exchange, recipient) else return []
  entry = saved_entry(state, exchange, recipient) else return share.cuttings
  (tables, has_left) = (saved_tables(state, exchange), places_left(state, members, exchange))
  share.cuttings.filter(cutting => is_sent(tables, entry, share.cuttings, has_left, cutting))
}

pub spec fn has_lost_a_cutting(
  state: State,
  members: Members,
  exchange: Str,
  recipient: Str,
) -> Bool {
  saved_share(state, exchange, recipient) is some(share)
    and any cutting in share.cuttings { is_lost(places_left(state, members, exchange), cutting) }
}

// Nothing is withheld from a member whose donors are all still there.
pub proof fn whole_share_is_due(state: State, members: Members, exchange: Str, recipient: Str) {
  claim if not has_lost_a_cutting(state, members, exchange, recipient)
      and saved_share(state, exchange, recipient) is some(share) {
    cuttings_coming(state, members, exchange, recipient) == share.cuttings
  }
}

// Whoever has left, no cutting is due without its pair, or with no pollinator and no waiver.
pub proof fn due_cuttings_are_safe(state: State, members: Members, exchange: Str, recipient: Str) {
  require is_valid(state), saved_order(state, exchange).has(recipient)
  require state.dealt_tables.row(exchange) is not none
    or has_lost_a_cutting(state, members, exchange, recipient)
  claim if saved_share(state, exchange, recipient) is some(share)
      and saved_entry(state, exchange, recipient) is some(entry) {
    is_safe_to_send(
      saved_tables(state, exchange),
      entry,
      share.cuttings,
      places_left(state, members, exchange),
      cuttings_coming(state, members, exchange, recipient),
    )
  }

  if saved_share(state, exchange, recipient) is some(share)
      and saved_entry(state, exchange, recipient) is some(entry) {
    all_that_is_due_is_safe(
      saved_tables(state, exchange),
      entry,
      share.cuttings,
      places_left(state, members, exchange),
      cuttings_coming(state, members, exchange, recipient),
    )
  }
}

proof fn all_that_is_due_is_safe(
  catalog: Catalog,
  entry: Entry,
  dealt: [Cutting],
  has_left: [Bool],
  due: [Cutting],
) {
  require passes_checks(catalog, entry, dealt)
    or any cutting in dealt { is_lost(has_left, cutting) }
  require due == dealt.filter(cutting => is_sent(catalog, entry, dealt, has_left, cutting))
  claim is_safe_to_send(catalog, entry, dealt, has_left, due)

  if any cutting in dealt { is_lost(has_left, cutting) } {
    prove every sent: List<Cutting> {
      if is_safe_to_send(catalog, entry, dealt, has_left, sent) {
        every cutting in sent {
          is_sent(catalog, entry, dealt, has_left, cutting) and due.has(cutting)
        }
      }
    }

    prove every sent: List<Cutting>, cutting: Cutting {
      if is_safe_to_send(catalog, entry, dealt, has_left, sent) and sent.has(cutting) {
        not is_lost(has_left, cutting) and has_all_it_needs(catalog, entry, dealt, due, cutting)
      }
    }

    prove every cutting in due {
      not is_lost(has_left, cutting) and has_all_it_needs(catalog, entry, dealt, due, cutting)
    } by {
      unfold is_sent(catalog, entry, dealt, has_left, cutting)
    }
  } else {
    prove due == dealt
  }
}

// ## Packing lists

// Nothing is sent to a member who has left.
pub spec fn sticks_to_send(
  state: State,
  members: Members,
  exchange: Str,
  recipient: Str,
  place: Int,
  name: Name,
) -> Int {
  if members.get(recipient) is none {
    0
  } else {
    sticks_asked(cuttings_coming(state, members, exchange, recipient), place, name)
  }
}

// It has this member's name and address, and just the wood that they're due from this place.
pub spec fn is_parcel_for(
  state: State,
  members: Members,
  exchange: Str,
  recipient: Str,
  place: Int,
  parcel: Parcel,
) -> Bool {
  members.get(recipient)?.name == parcel.recipient
    and saved_entry(state, exchange, recipient)?.ship_to == parcel.ship_to
    and not parcel.varieties.is_empty()
    and every name: Name {
      parcel.varieties.count_of(name)
        == sticks_asked(cuttings_coming(state, members, exchange, recipient), place, name)
    }
}

pub spec fn sticks_packed(parcels: [Parcel], name: Name) -> Int {
  parcels.sum(parcel => parcel.varieties.count_of(name))
}

// The parcel itself, which is all that a packing list may depend on for this recipient.
pub spec fn parcel_due(
  state: State,
  members: Members,
  exchange: Str,
  recipient: Str,
  place: Int,
) -> Parcel? {
  varieties = varieties_due(state, members, exchange, recipient, place)
  if varieties.is_empty() { return none }
  Parcel {
    recipient: try members.get(recipient)?.name,
    ship_to: try saved_entry(state, exchange, recipient)?.ship_to,
    varieties,
  }
}

pub spec fn varieties_due(
  state: State,
  members: Members,
  exchange: Str,
  recipient: Str,
  place: Int,
) -> [Name] {
  cuttings_coming(state, members, exchange, recipient)
    .filter(cutting => cutting.donor == place and cutting.status is :due)
    .map(cutting => cutting.variety)
    .sorted()
}

pub spec fn parcels_due(state: State, members: Members, exchange: Str, place: Int) -> [Parcel?] {
  saved_order(state, exchange).map(member => parcel_due(state, members, exchange, member, place))
}
