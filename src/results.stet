// The routes that tell a member how an exchange came out for them.
import json { Json }
import server/http { Request, SignedIn }
import server/verbs { Verbs }
import ./access
import ./catalog { Name }
import ./deal { Miss }
import ./state { database }

pub fn add_routes(edit router: http.Router<Text>) {
  router.read("GET /exchanges/:exchange/share", show_share)
}

// `donor` is null if they've since deleted their account.
data CuttingView { variety: Name, donor: Text?, partner_of: Name? }
CuttingView is Json { writes_null = true }

data ShareView is Json { turn: Int, cuttings: List<CuttingView>, missed: List<Miss> }

fn show_share(caller: SignedIn<Text>, request: Request, exchange: Name) -> ShareView {
  members = database.members()
  database.read(request, state => {
    order = state.order_of_turns(exchange)
    share = access.own_share(state, caller, exchange)
    place = order.find_where(id => id == caller.id) else panic("whoever has a share had a turn")
    cuttings = share.cuttings.map(cutting => CuttingView {
      variety: cutting.variety,
      donor: members.get(order[cutting.donor])?.name,
      partner_of: cutting.partner_of,
    })

    ShareView { turn: place + 1, cuttings, missed: share.missed }
  })
}
