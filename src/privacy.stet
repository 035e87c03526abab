// Proves that what a member reads gives away no more of anyone else's entry or share than they need
// to post the wood, and doesn't depend on today's tables. Nothing calls this code.
import error
import server/http { SignedIn }
import server/members { Members }
import server/private_rows { Private }
import ./access { Parcel, PostedParcel }
import ./catalog { Name, Variety }
import ./deal { Share }
import ./entry { Entry }
import ./results { PackingList, ShareView }
import ./saved_promises {
  cuttings_coming, has_lost_a_cutting, parcel_due, parcels_due, parcels_posted, saved_entry,
  saved_order, varieties_due, varieties_posted, whole_share_is_coming,
}
import ./state { State }
import ./supply { Supply }

// Each GET route that reads entries or shares. Add a case for each new one.
pub type Page = entry | share | packing_list

pub data Visit { caller: SignedIn<Text>, exchange: Text, page: Page }

type Reply = entry(Entry) | share(ShareView) | packing_list(PackingList) | refused(error.Error)

fn reply_to(state: State, members: Members, visit: Visit) -> Reply {
  Visit { caller, exchange, page } = visit
  {
    match page {
      :entry => :entry(access.own_entry(state, caller, exchange))
      :share => :share(results.share_view(state, members, caller, exchange))
      :packing_list => :packing_list(results.packing_list(state, members, caller, exchange))
    }
  } catch refusal {
    :refused(refusal)
  }
}

spec fn place_of(state: State, exchange: Str, member: Str) -> Int {
  saved_order(state, exchange).find_where(id => id == member) else -1
}

// The varieties that one member has to send another, by name.
spec fn wood_between(
  state: State,
  members: Members,
  exchange: Str,
  donor: Str,
  recipient: Str,
) -> [Name] {
  varieties_due(state, members, exchange, recipient, place_of(state, exchange, donor))
}

spec fn parcels_for(state: State, members: Members, visit: Visit) -> [Parcel?] {
  parcels_due(state, members, visit.exchange, place_of(state, visit.exchange, visit.caller.id))
}

spec fn posted_for(state: State, members: Members, visit: Visit) -> [PostedParcel?] {
  parcels_posted(state, members, visit.exchange, place_of(state, visit.exchange, visit.caller.id))
}

proof fn same_parcels(one: State, other: State, members: Members, exchange: Str, place: Int) {
  require saved_order(one, exchange) == saved_order(other, exchange)
  require every recipient: Text {
    parcel_due(one, members, exchange, recipient, place)
      == parcel_due(other, members, exchange, recipient, place)
  }

  claim parcels_due(one, members, exchange, place) == parcels_due(other, members, exchange, place)
}

// Adding, changing or removing a member's entry makes no difference to anyone else's reply, unless
// they send that member wood and the address has changed. If one of that member's donors has left,
// it may also change which wood the reader still has to send them.
pub fn entry_is_hidden(
  edit state: State,
  members: Members,
  visit: Visit,
  exchange: Str,
  member: Str,
  other: Entry?,
) -> ProofOnly<Bool> fails nothing {
  claim result

  if visit.caller.id == member { return proof_only(true) }
  spec is_donor = not wood_between(state, members, exchange, visit.caller.id, member).is_empty()
  spec has_moved = saved_entry(state, exchange, member)?.ship_to != other?.ship_to
  spec has_lost_wood = has_lost_a_cutting(state, members, exchange, member)

  before = reply_to(state, members, visit)
  match other {
    some(entry) => state.entries.put((exchange, member), Private(member, entry))
    none => state.entries.remove((exchange, member))
  }

  after = reply_to(state, members, visit)
  spec sends_other_wood = wood_between(state, members, exchange, visit.caller.id, member)
    != wood_between(old state, members, exchange, visit.caller.id, member)
  proof whole_share_is_coming(state, members, exchange, member)
  proof whole_share_is_coming(old state, members, exchange, member)
  prove has_lost_wood == has_lost_a_cutting(state, members, exchange, member)
  prove has_lost_wood or not sends_other_wood
  prove every recipient: Text {
    if visit.exchange != exchange or recipient != member {
      cuttings_coming(state, members, visit.exchange, recipient)
        == cuttings_coming(old state, members, visit.exchange, recipient)
    }
  }

  spec place = place_of(state, visit.exchange, visit.caller.id)
  prove place == place_of(old state, visit.exchange, visit.caller.id)
  prove if not (is_donor and has_moved) and not sends_other_wood {
    parcels_for(state, members, visit) == parcels_for(old state, members, visit)
  } by {
    same_parcels(state, old state, members, visit.exchange, place)
  }

  prove posted_for(state, members, visit) == posted_for(old state, members, visit)
  proof_only(
    (is_donor and has_moved) or (has_lost_wood and sends_other_wood) or identical(before, after)
  )
}

// Nor does changing a member's share, which shows their wishes, unless the reader then has other
// wood to send them, or has posted them other wood.
pub fn share_is_hidden(
  edit state: State,
  members: Members,
  visit: Visit,
  exchange: Str,
  member: Str,
  other: Share,
) -> ProofOnly<Bool> fails nothing {
  claim result

  if visit.caller.id == member { return proof_only(true) }
  before = reply_to(state, members, visit)
  state.shares.put((exchange, member), Private(member, other))
  after = reply_to(state, members, visit)

  spec sends_other_wood = wood_between(state, members, exchange, visit.caller.id, member)
    != wood_between(old state, members, exchange, visit.caller.id, member)
  prove sends_other_wood
    or parcels_for(state, members, visit) == parcels_for(old state, members, visit)

  spec place = place_of(state, exchange, visit.caller.id)
  spec sent_other_wood = varieties_posted(state, exchange, member, place)
    != varieties_posted(old state, exchange, member, place)
  prove sent_other_wood
    or posted_for(state, members, visit) == posted_for(old state, members, visit)
  proof_only(sends_other_wood or sent_other_wood or identical(before, after))
}

// Nor does what a member has said of their supply.
pub fn supply_is_hidden(
  edit state: State,
  members: Members,
  visit: Visit,
  exchange: Str,
  member: Str,
  other: Supply,
) -> ProofOnly<Bool> fails nothing {
  claim result

  before = reply_to(state, members, visit)
  state.supplies.put((exchange, member), Private(member, other))
  after = reply_to(state, members, visit)
  proof_only(identical(before, after))
}

// No edit to the tables makes a difference to a reply, unless it's about a tableless deal.
pub fn later_tables_are_ignored(
  edit state: State,
  members: Members,
  visit: Visit,
  name: Name,
  other: Variety?,
) -> ProofOnly<Bool> fails nothing {
  claim result

  if not state.dealt_tables.has(visit.exchange) { return proof_only(true) }
  before = reply_to(state, members, visit)
  match other {
    some(variety) => state.varieties.put(name, variety)
    none => state.varieties.remove(name)
  }

  after = reply_to(state, members, visit)
  prove parcels_for(state, members, visit) == parcels_for(old state, members, visit)
  prove posted_for(state, members, visit) == posted_for(old state, members, visit)
  proof_only(identical(before, after))
}
