// The routes that tell a member how an exchange came out for them.
import json { Json }
import server/http { Request, SignedIn }
import server/verbs { Verbs }
import ./access
import ./catalog { Name }
import ./deal { Miss }
import ./state { database }

pub fn add_routes(edit router: http.Router<Text>) {
  router.read("GET /exchanges/:exchange/share", show_share)
  router.read("GET /exchanges/:exchange/packing-list", show_packing_list)
}

// `donor` is null if they've since deleted their account.
data CuttingView { variety: Name, donor: Text?, partner_of: Name? }
CuttingView is Json { writes_null = true }

data ShareView is Json { turn: Int, cuttings: List<CuttingView>, missed: List<Miss> }

fn show_share(caller: SignedIn<Text>, request: Request, exchange: Name) -> ShareView {
  members = database.members()
  database.read(request, state => {
    order = state.order_of_turns(exchange)
    share = access.own_share(state, caller, exchange)
    place = order.find_where(id => id == caller.id) else panic("whoever has a share had a turn")
    cuttings = share.cuttings.map(cutting => CuttingView {
      variety: cutting.variety,
      donor: members.get(order[cutting.donor])?.name,
      partner_of: cutting.partner_of,
    })

    ShareView { turn: place + 1, cuttings, missed: share.missed }
  })
}

data ParcelView { recipient: Text, ship_to: Text, varieties: List<Name> }

// `sticks` is how many of each variety to cut, for all of the parcels together.
data PackingList is Json { sticks: Map<Name, Int>, parcels: List<ParcelView> }

fn show_packing_list(caller: SignedIn<Text>, request: Request, exchange: Name) -> PackingList {
  members = database.members()
  database.read(request, state => {
    var sticks = Map<Name, Int>(), parcels = List<ParcelView>()
    for parcel in access.own_parcels(state, caller, exchange) {
      // A member's rows are deleted a moment after their account is.
      recipient = members.get(parcel.recipient_id)?.name else continue
      for variety in parcel.varieties { sticks.increment(variety) }
      parcels.push(ParcelView { recipient, ship_to: parcel.ship_to, varieties: parcel.varieties })
    }

    PackingList { sticks, parcels: parcels.sorted_by(parcel => parcel.recipient[..]) }
  })
}
