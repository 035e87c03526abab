// Who may see what. Handlers look inside private rows only through these functions.
import error
import server/http
import server/private_rows { Private }
import ./catalog { Name }
import ./deal { Share }
import ./entry { Entry }
import ./state { State }

pub fn own_entry(state: State, caller: http.SignedIn<Text>, exchange: Str) -> Entry {
  claim before private_rows.read_as(owner) { owner == caller.id }

  stored = error.found(state.entries.get((exchange, caller.id)))
  error.found(stored.read(private_rows.read_as(caller.id)))
}

pub fn own_share(state: State, caller: http.SignedIn<Text>, exchange: Str) -> Share {
  claim before private_rows.read_as(owner) { owner == caller.id }

  stored = error.found(state.shares.get((exchange, caller.id)))
  error.found(stored.read(private_rows.read_as(caller.id)))
}

// All that a donor learns of another member's entry and share.
pub data Parcel { recipient_id: Text, ship_to: Text, varieties: List<Name> }

// A packing list is read from the recipients' shares, so the two can't disagree.
pub fn own_parcels(state: State, caller: http.SignedIn<Text>, exchange: Str) -> List<Parcel> {
  order = state.order_of_turns(exchange)
  donor = error.found(order.find_where(id => id == caller.id))
  var parcels = List<Parcel>()
  for row in state.shares.all().under(exchange) {
    varieties = contents(row.value()).varieties_from(donor)
    if varieties.is_empty() { continue }

    (_, recipient_id) = row.key()
    entry = state.entries.get(row.key()) else panic("a share is removed along with its entry")
    parcels.push(Parcel { recipient_id, ship_to: contents(entry).ship_to, varieties })
  }

  parcels
}

// Anyone's entry. main.stet keeps this for the deal alone.
pub fn sealed_entry(state: State, exchange: Str, member: Str) -> Entry {
  contents(state.entries.get((exchange, member)) else panic("this member has entered"))
}

fn contents<T: Copy>(stored: Private<T>) -> T {
  stored.read(private_rows.read_as(stored.owner)) else panic("its owner can read a row")
}
