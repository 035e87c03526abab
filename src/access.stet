// Who may see what. Handlers look inside private rows only through these functions.
import error
import json { Json }
import server/http
import server/members { Members }
import server/private_rows { Private }
import ./catalog { Name }
import ./deal { Cutting, Share }
import ./entry { Entry }
import ./promises { is_live, sticks_asked }
import ./saved_promises {
  cuttings_coming, has_tree, is_parcel_for, parcel_due, parcel_posted, parcels_due, parcels_posted,
  saved_order, sticks_packed, sticks_to_send, varieties_due,
}
import ./standing { DealtExchange }
import ./state { State }
import ./stock { Place }
import ./supply { Supply }

pub fn own_entry(state: State, caller: http.SignedIn<Text>, exchange: Str) -> Entry {
  claim before private_rows.read_as(owner) { owner == caller.id }

  stored = error.found(state.entries.get((exchange, caller.id)))
  error.found(stored.read(private_rows.read_as(caller.id)))
}

pub fn own_share(state: State, caller: http.SignedIn<Text>, exchange: Str) -> Share {
  claim before private_rows.read_as(owner) { owner == caller.id }

  stored = error.found(state.shares.get((exchange, caller.id)))
  error.found(stored.read(private_rows.read_as(caller.id)))
}

// All that a donor learns of another member's entry and share.
pub data Parcel { recipient: Text, ship_to: Text, varieties: List<Name> }

pub Parcel is Json

// The parcels that the caller has to send, by recipient. They're read from the recipients' shares.
pub fn own_parcels(
  state: State,
  members: Members,
  caller: http.SignedIn<Text>,
  exchange: Str,
) -> List<Parcel> {
  spec dealt_in = saved_order(state, exchange)
  spec place = dealt_in.find_where(id => id == caller.id) else -1
  claim succeeds == (place >= 0)

  // There's a parcel for each member who is due some of the caller's wood, and for nobody else.
  claim if succeeds {
    every member in dealt_in {
      every name: Name {
        if sticks_to_send(state, members, exchange, member, place, name) > 0 {
          any parcel in result {
            is_parcel_for(state, members, exchange, member, place, parcel)
          }
        }
      }
    }
  }

  claim if succeeds {
    every parcel in result {
      any member in dealt_in {
        is_parcel_for(state, members, exchange, member, place, parcel)
      }
    }
  }

  // No parcel comes twice.
  claim if succeeds {
    every name: Name {
      sticks_packed(result, name)
        == dealt_in.sum(member => sticks_to_send(state, members, exchange, member, place, name))
    }
  }

  // Nothing else shows, even in their order.
  claim if succeeds {
    result
      == by_recipient(parcels_due(state, members, exchange, place).filter_map(parcel => parcel))
  }

  dealt = DealtExchange(state, members, exchange)
  order = dealt.order
  donor = error.found(order.find_where(id => id == caller.id))
  by_place = order.map(member => parcel_for(state, members, exchange, dealt, member, donor))
  prove by_place == parcels_due(state, members, exchange, donor)
  parcels = by_place.filter_map(parcel => parcel)
  prove every i in 0..order.size {
    if by_place[i] is some(parcel) { parcels.has(parcel) }
  }

  prove every name: Name {
    sticks_packed(parcels, name)
      == order.sum(member => sticks_to_send(state, members, exchange, member, donor, name))
  } by {
    packs_each_once(by_place, name)
    prove by_place.map(parcel => parcel?.varieties.count_of(name) else 0)
      == order.map(member => sticks_to_send(state, members, exchange, member, donor, name))
  }

  // Sorting changes only their order.
  sorted = by_recipient(parcels)
  prove every parcel in sorted { parcels.has(parcel) }
  prove every name: Name { sticks_packed(sorted, name) == sticks_packed(parcels, name) }
  sorted
}

fn by_recipient(parcels: [Parcel]) -> List<Parcel> {
  parcels.sorted_by(parcel => parcel.recipient[..])
}

proof fn packs_each_once(parcels: [Parcel?], name: Name) {
  claim sticks_packed(parcels.filter_map(parcel => parcel), name)
    == parcels.sum(parcel => parcel?.varieties.count_of(name) else 0)
}

fn parcel_for(
  state: State,
  members: Members,
  exchange: Str,
  dealt: DealtExchange,
  member: Str,
  donor: Place,
) -> Parcel? {
  proved require dealt.is_current(state, members, exchange)
  claim result == parcel_due(state, members, exchange, member, donor)
  claim if result is some(parcel) {
    is_parcel_for(state, members, exchange, member, donor, parcel)
  }

  claim every name: Name {
    (result?.varieties.count_of(name) else 0)
      == sticks_to_send(state, members, exchange, member, donor, name)
  }

  // A member's rows are deleted a moment after their account is.
  recipient = try members.get(member)?.name
  share = contents(try state.shares.get((exchange, member)))
  if share.cuttings.all(cutting => cutting.donor != donor) { return none }

  entry = contents(
    state.entries.get((exchange, member)) else panic("a share is removed along with its entry")
  )

  standing = dealt.standing(entry, share)
  spec coming = standing.share.cuttings.filter(cutting => is_live(cutting))
  prove coming == cuttings_coming(state, members, exchange, member)
  proof all_that_is_due_is_coming(standing.share.cuttings, donor)
  varieties = deal.varieties_from(standing.share.cuttings, donor, :due)
  prove varieties == varieties_due(state, members, exchange, member, donor)
  if varieties.is_empty() { return none }
  Parcel { recipient, ship_to: standing.entry.ship_to, varieties }
}

proof fn all_that_is_due_is_coming(cuttings: [Cutting], donor: Int) {
  spec coming = cuttings.filter(cutting => is_live(cutting))
  claim coming.filter(cutting => cutting.donor == donor and cutting.status is :due)
    == cuttings.filter(cutting => cutting.donor == donor and cutting.status == :due)
  claim every name: Name {
    sticks_asked(coming, donor, name) == sticks_asked(cuttings, donor, name)
  }
}

// A parcel that's on its way. The donor has no more need of the address.
pub data PostedParcel { recipient: Text, varieties: List<Name> }

pub PostedParcel is Json

// What the caller has posted to the members who remain, by recipient.
pub fn own_posted(
  state: State,
  members: Members,
  caller: http.SignedIn<Text>,
  exchange: Str,
) -> List<PostedParcel> {
  spec place = saved_order(state, exchange).find_where(id => id == caller.id) else -1
  claim succeeds == (place >= 0)
  claim if succeeds {
    result == in_name_order(parcels_posted(state, members, exchange, place).filter_map(it => it))
  }

  order = state.order_of_turns(exchange)
  donor = error.found(order.find_where(id => id == caller.id))
  by_place = order.map(member => posted_to(state, members, exchange, member, donor))
  prove by_place == parcels_posted(state, members, exchange, donor)
  in_name_order(by_place.filter_map(parcel => parcel))
}

fn in_name_order(parcels: [PostedParcel]) -> List<PostedParcel> {
  parcels.sorted_by(parcel => parcel.recipient[..])
}

fn posted_to(
  state: State,
  members: Members,
  exchange: Str,
  member: Str,
  donor: Place,
) -> PostedParcel? {
  claim result == parcel_posted(state, members, exchange, member, donor)

  recipient = try members.get(member)?.name
  share = contents(try state.shares.get((exchange, member)))
  varieties = deal.varieties_from(share.cuttings, donor, :posted)
  if varieties.is_empty() { return none }
  PostedParcel { recipient, varieties }
}

// For `State.rules`: whether a change that's made for `user` may turn one saved share into another.
pub fn is_fair_change(was: Private<Share>, now: Private<Share>, order: [Text], user: Str) -> Bool {
  (before, after) = (contents(was).cuttings, contents(now).cuttings)
  before.size == after.size and every i, cutting in before {
    match (cutting.status, after[i].status) {
      (:due, :posted) =>
        after[i] == Cutting { ..cutting, status: :posted } and order.get(cutting.donor) == user
      (:due, _) => after[i].partner_of == cutting.partner_of
        and (after[i].variety == cutting.variety or cutting.partner_of is not none)
      else => after[i] == cutting
    }
  }
}

// For `State.rules`: whether a supply has only been cut down to what's posted.
pub fn is_release(entry: Private<Entry>?, was: Private<Supply>?, now: Private<Supply>) -> Bool {
  offers = contents(entry else return false).offers
  before = if was is some(row) { contents(row) } else { Supply {} }
  after = contents(now)
  after.posted == before.posted
    and every name, _ in offers { after.sticks.get(name) == (before.posted.get(name) else 0) }
}

// The varieties that an exchange's entries list as trees. It doesn't say whose they are.
pub fn varieties_grown(state: State, exchange: Str) -> Set<Name> {
  claim every member: Text, name: Name {
    if has_tree(state, exchange, member, name) { result.has(name) }
  }

  keys = state.entries.all().under(exchange).keys()
  var grown = Set<Name>()
  for done, (_, member) in keys {
    invariant every i in 0..done {
      every name: Name {
        if has_tree(state, exchange, keys[i].1, name) { grown.has(name) }
      }
    }

    spec so_far = grown
    trees = entry_of(state, exchange, member).trees
    for at, tree in trees {
      invariant every name: Name {
        grown.has(name) == (so_far.has(name) or trees[..at].has(:variety(name)))
      }

      if tree is :variety(name) { grown.add(name) }
    }
  }

  grown
}

// Anyone's entry, share and supply, at any stage of an exchange. Only the functions that main.stet
// lists may use these.
pub fn entry_of(state: State, exchange: Str, member: Str) -> Entry {
  contents(state.entries.get((exchange, member)) else panic("this member has entered"))
}

pub fn share_of(state: State, exchange: Str, member: Str) -> Share {
  contents(state.shares.get((exchange, member)) else panic("this member was dealt in"))
}

pub fn supply_of(state: State, exchange: Str, member: Str) -> Supply {
  contents(state.supplies.get((exchange, member)) else return Supply {})
}

fn contents<T: Copy>(stored: Private<T>) -> T {
  stored.read(private_rows.read_as(stored.owner)) else panic("its owner can read a row")
}
