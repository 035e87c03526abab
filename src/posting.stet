// The route by which a donor says what they're about to post.
import error
import json { Json }
import server/http { Request, Response, SignedIn }
import server/members { Members }
import server/private_rows { Private }
import server/verbs { Verbs }
import ./access
import ./catalog { Name }
import ./results
import ./state { database, State }
import ./withholding

pub fn add_routes(edit router: http.Router<Text>) {
  router.write("POST /exchanges/:exchange/posted", post)
}

type Varieties = List<Name> where not it.is_empty(), "must list at least one variety"

pub data Posting is Json { recipient: Text, varieties: Varieties }

fn post(caller: SignedIn<Text>, request: Request, exchange: Name, posting: Posting) -> Response {
  database.write(request, caller, (state, tx) => {
    mark_posted(edit state, tx.members, exchange, tx.user_id, posting)
    http.json_of(200, results.packing_list(state, tx.members, caller, exchange))
  })
}

pub fn mark_posted(
  edit state: State,
  members: Members,
  exchange: Str,
  donor: Str,
  posting: Posting,
) {
  order = state.order_of_turns(exchange)
  place = error.found(order.find_where(id => id == donor))

  // `members.by_name` wouldn't find a name that looks like an email address.
  recipient =
    order.first_where(id => members.get(id)?.name == posting.recipient) else fail not_due()
  var share = access.dealt_share(state, exchange, recipient)
  entry = access.sealed_entry(state, exchange, recipient)
  has_left = access.who_has_left(members, order)
  coming = withholding.still_coming(state.tables_of(exchange), entry, share.cuttings, has_left)
  if not posting.varieties.all(name => coming.any(it => it.variety == name and it.donor == place)) {
    fail not_due()
  }

  var supply = access.supply_of(state, exchange, donor)
  for edit cutting in share.cuttings {
    if cutting.status is :due
        and cutting.donor == place
        and posting.varieties.has(cutting.variety) {
      cutting.status = :posted
      supply.posted.get_or_insert(cutting.variety, 0) += 1
    }
  }

  state.supplies.put((exchange, donor), Private(donor, supply))
  state.shares.put((exchange, recipient), Private(recipient, share))
}

// There's one refusal for every reason, so that it says nothing of the member who was named.
fn not_due() -> error.Error {
  error.conflict("not all of those are due from you to that member", code: "not_due")
}
