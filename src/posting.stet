// The route by which a donor says what they're about to post.
import error
import json { Json }
import server/http { Request, Response, SignedIn }
import server/members { Members }
import server/private_rows { Private }
import server/verbs { Verbs }
import ./access
import ./catalog { Catalog, Name }
import ./deal { Cutting, Share }
import ./entry { Entry }
import ./promises { keeps_promises, sticks_asked, sticks_with }
import ./results
import ./saved_promises {
  has_checked_shares, has_true_supplies, is_valid, is_valid_exchange, is_within_supplies,
  one_share_changes, others_stay_valid, saved_order, saved_share, saved_supply, sticks_due,
  sticks_in_supply, sticks_posted, sticks_spent, total_due,
}
import ./standing { DealtExchange }
import ./state { database, State }
import ./stock { Place }
import ./supply { Supply }

pub fn add_routes(edit router: http.Router<Text>) {
  router.write("POST /exchanges/:exchange/posted", post)
}

type Varieties = List<Name> where not it.is_empty(), "must list at least one variety"

pub data Posting is Json { recipient: Text, varieties: Varieties }

fn post(caller: SignedIn<Text>, request: Request, exchange: Name, posting: Posting) -> Response {
  database.write(request, caller, (state, tx) => {
    mark_posted(edit state, tx.members, exchange, tx.user_id, posting)
    http.json_of(200, results.packing_list(state, tx.members, caller, exchange))
  })
}

pub fn mark_posted(
  edit state: State,
  members: Members,
  exchange: Str,
  donor: Str,
  posting: Posting,
) {
  claim if succeeds and is_valid(old state) { is_valid(state) }
  claim if succeeds {
    any recipient in saved_order(old state, exchange) {
      members.get(recipient)?.name == posting.recipient
        and is_a_posting(old state, state, exchange, donor, recipient, posting.varieties)
    }
  }

  dealt = DealtExchange(state, members, exchange)
  place = error.found(dealt.order.find_where(id => id == donor))

  // `members.by_name` wouldn't find a name that looks like an email address.
  recipient =
    dealt.order.first_where(id => members.get(id)?.name == posting.recipient) else fail not_due()
  var share = access.share_of(state, exchange, recipient)
  standing = dealt.standing(access.entry_of(state, exchange, recipient), share).share
  if not posting.varieties.all(name => is_coming_from(place, name, standing)) { fail not_due() }

  var supply = access.supply_of(state, exchange, donor)
  post_cuttings(edit share.cuttings, edit supply, place, posting.varieties)
  state.supplies.put((exchange, donor), Private(donor, supply))
  state.shares.put((exchange, recipient), Private(recipient, share))

  prove is_a_posting(old state, state, exchange, donor, recipient, posting.varieties)
  prove if is_valid(old state) { is_valid(state) } by {
    posting_stays_valid(old state, state, exchange, donor, recipient, posting.varieties)
  }
}

fn is_coming_from(donor: Place, name: Name, share: Share) -> Bool {
  share.cuttings.any(
    cutting => cutting.is_coming() and cutting.donor == donor and cutting.variety == name
  )
}

// Marks these varieties as posted if they're due from this donor, and counts them.
fn post_cuttings(edit cuttings: List<Cutting>, edit supply: Supply, donor: Place, names: [Name]) {
  claim is_posted_up_to(cuttings.size, old cuttings, cuttings, donor, names)
  claim identical(supply.sticks, old supply.sticks)
  claim is_counted(old cuttings, cuttings, old supply, supply, donor)

  for at in 0..cuttings.size {
    invariant is_posted_up_to(at, old cuttings, cuttings, donor, names)
    invariant is_counted(old cuttings, cuttings, old supply, supply, donor)

    cutting = cuttings[at]
    if cutting.status is :due and cutting.donor == donor and names.has(cutting.variety) {
      supply.posted.get_or_insert(cutting.variety, 0) += 1
      cuttings[at].status = :posted
    }
  }
}

// There's one refusal for every reason, so that it says nothing of the member who was named.
fn not_due() -> error.Error {
  error.conflict("not all of those are due from you to that member", code: "not_due")
}

// ## What a posting does

// Those of these varieties that were due from the donor to the recipient are posted and counted,
// and nothing else has changed.
spec fn is_a_posting(
  before: State,
  after: State,
  exchange: Str,
  donor: Str,
  recipient: Str,
  names: [Name],
) -> Bool {
  place = saved_order(before, exchange).find_where(id => id == donor) else return false
  was = saved_share(before, exchange, recipient) else return false
  now = saved_share(after, exchange, recipient) else return false
  had = saved_supply(before, exchange, donor) else Supply {}
  has = saved_supply(after, exchange, donor) else return false
  identical(after, State { ..before, shares: after.shares, supplies: after.supplies })
    and after.shares.differs_only_at(before.shares, (exchange, recipient))
    and after.supplies.differs_only_at(before.supplies, (exchange, donor))
    and after.shares.row((exchange, recipient))?.owner == recipient
    and after.supplies.row((exchange, donor))?.owner == donor
    and is_posted_up_to(was.cuttings.size, was.cuttings, now.cuttings, place, names)
    and is_counted(was.cuttings, now.cuttings, had, has, place)
    and identical(has.sticks, had.sticks)
}

proof fn posting_stays_valid(
  before: State,
  after: State,
  exchange: Str,
  donor: Str,
  recipient: Str,
  names: [Name],
) {
  require is_valid(before), saved_order(before, exchange).has(recipient)
  require is_a_posting(before, after, exchange, donor, recipient, names)
  claim is_valid(after)

  order = saved_order(before, exchange)
  place = order.find_where(id => id == donor) else -1
  prove is_valid_exchange(before, exchange)
  one_share_changes(before, after, exchange, recipient)
  prove every at, other in order { (other == donor) == (at == place) }
  prove every other: Text, name: Name {
    sticks_in_supply(after, exchange, other, name)
      == sticks_in_supply(before, exchange, other, name)
  }

  prove every at, other in order {
    every name: Name {
      added =
        sticks_spent(after, exchange, other, name) - sticks_spent(before, exchange, other, name)
      sticks_due(after, exchange, recipient, at, name) + added
          == sticks_due(before, exchange, recipient, at, name)
        and sticks_posted(after, exchange, recipient, at, name) - added
          == sticks_posted(before, exchange, recipient, at, name)
    }
  }

  prove every at: Int, name: Name { total_due(after, exchange, at, name) >= 0 }
  prove is_within_supplies(after, exchange)
  prove has_true_supplies(after, exchange)
  if saved_share(before, exchange, recipient) is some(was)
      and saved_share(after, exchange, recipient) is some(now) {
    posting_keeps_promises(was.cuttings, now.cuttings, place, names)
  }

  prove has_checked_shares(after, exchange)
  others_stay_valid(before, after, exchange)
}

proof fn posting_keeps_promises(before: [Cutting], after: [Cutting], donor: Int, names: [Name]) {
  require is_posted_up_to(before.size, before, after, donor, names)
  claim every catalog: Catalog, place: Int, entry: Entry {
    if keeps_promises(catalog, place, entry, before) {
      keeps_promises(catalog, place, entry, after)
    }
  }
}

spec fn is_posted_up_to(
  end: Int,
  before: [Cutting],
  after: [Cutting],
  donor: Int,
  names: [Name],
) -> Bool {
  before.size == after.size and every i, was in before {
    if i < end and was.status is :due and was.donor == donor and names.has(was.variety) {
      after[i] == Cutting { ..was, status: :posted }
    } else {
      after[i] == was
    }
  }
}

// Each stick that's added to the donor's count has gone from due to posted, and no other has.
spec fn is_counted(
  before: [Cutting],
  after: [Cutting],
  was: Supply,
  now: Supply,
  donor: Int,
) -> Bool {
  every place: Int, name: Name {
    added = (now.posted.get(name) else 0) - (was.posted.get(name) else 0)
    moved = if place == donor { added } else { 0 }
    added >= 0
      and sticks_asked(after, place, name) == sticks_asked(before, place, name) - moved
      and sticks_with(:posted, after, place, name)
        == sticks_with(:posted, before, place, name) + moved
  }
}
