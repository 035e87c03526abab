// The routes that tell a member how an exchange came out for them.
import json { Json }
import server/http { Request, SignedIn }
import server/members { Members }
import server/verbs { Verbs }
import ./access { Parcel, PostedParcel }
import ./catalog { Name }
import ./deal { CuttingStatus, Miss }
import ./promises { is_live, is_stranded }
import ./saved_promises {
  counted_entry, cuttings_coming, is_valid, saved_entry, saved_order, saved_share, sticks_due,
  sticks_in_supply, sticks_packed, sticks_spent, sticks_to_send, total_due,
}
import ./standing { DealtExchange }
import ./state { database, State }

pub fn add_routes(edit router: http.Router<Text>) {
  router.read("GET /exchanges/:exchange/share", show_share)
  router.read("GET /exchanges/:exchange/packing-list", show_packing_list)
}

// `donor` is null if they've since deleted their account.
pub data CuttingView {
  variety: Name,
  donor: Text?,
  partner_of: Name?,
  replaces: Name?,
  status: CuttingStatus,
  stranded: Bool,
}

CuttingView is Json { writes_null = true }

pub data ShareView is Json { turn: Int, cuttings: List<CuttingView>, missed: List<Miss> }

fn show_share(caller: SignedIn<Text>, request: Request, exchange: Name) -> ShareView {
  members = database.members()
  database.read(request, state => share_view(state, members, caller, exchange))
}

pub fn share_view(
  state: State,
  members: Members,
  caller: SignedIn<Text>,
  exchange: Str,
) -> ShareView {
  spec dealt_in = saved_order(state, exchange)
  spec on_its_way = cuttings_coming(state, members, exchange, caller.id)
  spec share_owner = state.shares.row((exchange, caller.id))?.owner
  claim if dealt_in.has(caller.id) and share_owner == caller.id { succeeds }
  claim if succeeds { dealt_in.get(result.turn - 1) == caller.id }

  // It's the caller's own share, and each donor is the member whose packing list has that stick
  // while it's due.
  claim if succeeds {
    saved_share(state, exchange, caller.id) is some(saved)
      and result.missed == saved.missed
      and result.cuttings.size == saved.cuttings.size
      and every i, shown in result.cuttings {
        cutting = saved.cuttings[i]
        shown.variety == cutting.variety
          and shown.partner_of == cutting.partner_of
          and dealt_in.get(cutting.donor) is some(donor)
          and shown.donor == members.get(donor)?.name
          and shown.replaces == cutting.replaces
          and (shown.status is :posted) == (cutting.status is :posted)
          and (shown.status is :lost)
            == (cutting.status is :lost or (shown.donor is none and cutting.status is not :posted))
          and (shown.status is :due | :posted) == on_its_way.has(cutting)
      }
  }

  claim if succeeds
      and state.dealt_tables.row(exchange) is some(tables)
      and saved_share(state, exchange, caller.id) is some(saved)
      and counted_entry(state, exchange, caller.id) is some(entry) {
    result.cuttings.size == saved.cuttings.size and every i, shown in result.cuttings {
      shown.stranded == is_stranded(tables, entry, on_its_way, saved.cuttings[i])
    }
  }

  // A member is never shown more cuttings than they have room for.
  claim if succeeds
      and is_valid(state)
      and state.dealt_tables.row(exchange) is not none
      and saved_entry(state, exchange, caller.id)?.max_cuttings is some(limit) {
    result.cuttings.size <= limit
  }

  dealt = DealtExchange(state, members, exchange)
  share = access.own_share(state, caller, exchange)
  place = dealt.order.find_where(id => id == caller.id) else panic("whoever has a share had a turn")
  sent = access.own_entry(state, caller, exchange) catch _ {
    panic("a share is removed along with its entry")
  }

  spec as_saved = share.cuttings
  standing = dealt.standing(sent, share)
  spec now = standing.share.cuttings
  prove now.filter(cutting => is_live(cutting)) == on_its_way
  prove every i, was in as_saved { is_live(now[i]) == on_its_way.has(was) }
  stranded = dealt.stranded(standing)
  prove state.dealt_tables.row(exchange) is none or every i, was in as_saved {
    stranded.has(now[i]) == is_stranded(dealt.tables, standing.entry, on_its_way, was)
  }

  cuttings = standing.share.cuttings.map(cutting => {
    donor = members.get(dealt.order[cutting.donor])?.name
    CuttingView {
      variety: cutting.variety,
      donor,
      partner_of: cutting.partner_of,
      replaces: cutting.replaces,
      status: shown_status(cutting.status, has_donor_left: donor is none),
      stranded: stranded.has(cutting),
    }
  })

  ShareView { turn: place + 1, cuttings, missed: standing.share.missed }
}

// A cutting that's saved as withheld never changes, but it shows as lost once its donor has left.
fn shown_status(status: CuttingStatus, has_donor_left: Bool) -> CuttingStatus {
  if status is :withheld and has_donor_left { :lost } else { status }
}

// `sticks` is how many of each variety to cut, for all of the parcels together.
pub data PackingList { sticks: Map<Name, Int>, parcels: List<Parcel>, posted: List<PostedParcel> }

pub PackingList is Json

fn show_packing_list(caller: SignedIn<Text>, request: Request, exchange: Name) -> PackingList {
  members = database.members()
  database.read(request, state => packing_list(state, members, caller, exchange))
}

pub fn packing_list(
  state: State,
  members: Members,
  caller: SignedIn<Text>,
  exchange: Str,
) -> PackingList {
  claim succeeds == saved_order(state, exchange).has(caller.id)
  claim if succeeds {
    result.parcels == access.own_parcels(state, members, caller, exchange)
      and result.posted == access.own_posted(state, members, caller, exchange)
  }

  claim if succeeds {
    every name: Name {
      (result.sticks.get(name) else 0) == sticks_packed(result.parcels, name)
    }
  }

  // A donor is never told to cut more than is left of their supply, or than their entry offers.
  claim if succeeds and is_valid(state) and saved_entry(state, exchange, caller.id) is some(entry) {
    every name: Name {
      (result.sticks.get(name) else 0) + sticks_spent(state, exchange, caller.id, name)
        <= sticks_in_supply(state, exchange, caller.id, name)
        <= (entry.offers.get(name) else 0)
    }
  }

  parcels = access.own_parcels(state, members, caller, exchange)
  spec place = saved_order(state, exchange).find_where(id => id == caller.id) else -1
  prove every member: Text, name: Name {
    sticks_to_send(state, members, exchange, member, place, name)
      <= sticks_due(state, exchange, member, place, name)
  }

  prove every name: Name {
    sticks_packed(parcels, name) <= total_due(state, exchange, place, name)
  }

  posted = access.own_posted(state, members, caller, exchange)
  PackingList { sticks: sticks_to_cut(parcels), parcels, posted }
}

fn sticks_to_cut(parcels: [Parcel]) -> Map<Name, Int> {
  claim every name: Name { (result.get(name) else 0) == sticks_packed(parcels, name) }

  var sticks = Map<Name, Int>()
  for parcel in parcels {
    for variety in parcel.varieties { sticks.get_or_insert(variety, 0) += 1 }
  }

  sticks
}
