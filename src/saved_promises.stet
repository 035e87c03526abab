// What the saved rows promise each member. The deal knows a member by their place in the order of
// turns, and these know them by their id, as the routes do. They're only for claims.
import server/members { Members }
import server/private_rows { Private }
import ./access { Parcel }
import ./catalog { Name }
import ./deal { Share }
import ./entry { Entry }
import ./promises { sticks_asked }
import ./state { State }

spec fn inside<T: Copy>(row: Private<T>?) -> T? {
  stored = try row
  stored.read(private_rows.read_as(stored.owner))
}

pub spec fn saved_entry(state: State, exchange: Str, member: Str) -> Entry? {
  inside(state.entries.row((exchange, member)))
}

pub spec fn saved_share(state: State, exchange: Str, member: Str) -> Share? {
  inside(state.shares.row((exchange, member)))
}

pub spec fn saved_order(state: State, exchange: Str) -> [Text] {
  if state.exchanges.row(exchange)?.stage is some(:dealt(order)) { order } else { [] }
}

// How many sticks of a variety this recipient's share has from the donor at this place.
pub spec fn sticks_due(state: State, exchange: Str, recipient: Str, place: Int, name: Name) -> Int {
  share = saved_share(state, exchange, recipient) else return 0
  sticks_asked(share.cuttings, place, name)
}

pub spec fn total_due(state: State, exchange: Str, place: Int, name: Name) -> Int {
  saved_order(state, exchange).sum(member => sticks_due(state, exchange, member, place, name))
}

// The saved shares ask no member for more than their own saved entry offers.
pub spec fn is_within_saved_offers(state: State, exchange: Str) -> Bool {
  every place, donor in saved_order(state, exchange) {
    if saved_entry(state, exchange, donor) is some(entry) {
      every name: Name {
        total_due(state, exchange, place, name) <= (entry.offers.get(name) else 0)
      }
    }
  }
}

// This is proved of a new store, and `State.rules` has it proved of every change.
pub spec fn is_valid(state: State) -> Bool {
  every exchange: Text { is_within_saved_offers(state, exchange) }
}

pub proof fn new_state_is_valid() { claim is_valid(State {}) }

// ## Packing lists

// Nothing is sent to a member who has left.
pub spec fn sticks_to_send(
  state: State,
  members: Members,
  exchange: Str,
  recipient: Str,
  place: Int,
  name: Name,
) -> Int {
  if members.get(recipient) is none {
    0
  } else {
    sticks_due(state, exchange, recipient, place, name)
  }
}

// It has this member's name and address, and just the wood that they're due from this place.
pub spec fn is_parcel_for(
  state: State,
  members: Members,
  exchange: Str,
  recipient: Str,
  place: Int,
  parcel: Parcel,
) -> Bool {
  members.get(recipient)?.name == parcel.recipient
    and saved_entry(state, exchange, recipient)?.ship_to == parcel.ship_to
    and not parcel.varieties.is_empty()
    and every name: Name {
      parcel.varieties.count_of(name) == sticks_due(state, exchange, recipient, place, name)
    }
}

pub spec fn sticks_packed(parcels: [Parcel], name: Name) -> Int {
  parcels.sum(parcel => parcel.varieties.count_of(name))
}

// The parcel itself, which is all that a packing list may depend on for this recipient.
pub spec fn parcel_due(
  state: State,
  members: Members,
  exchange: Str,
  recipient: Str,
  place: Int,
) -> Parcel? {
  varieties = varieties_due(state, exchange, recipient, place)
  if varieties.is_empty() { return none }
  Parcel {
    recipient: try members.get(recipient)?.name,
    ship_to: try saved_entry(state, exchange, recipient)?.ship_to,
    varieties,
  }
}

pub spec fn varieties_due(state: State, exchange: Str, recipient: Str, place: Int) -> [Name] {
  share = saved_share(state, exchange, recipient) else return []
  share.cuttings.filter(cutting => cutting.donor == place).map(cutting => cutting.variety).sorted()
}

pub spec fn parcels_due(state: State, members: Members, exchange: Str, place: Int) -> [Parcel?] {
  saved_order(state, exchange).map(member => parcel_due(state, members, exchange, member, place))
}
