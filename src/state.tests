// These tests break each rule in `State.rules` on purpose. The routes never do, so nothing else
// would notice if a rule were weakened or removed.
import server/members
import ./deal { Cutting, CuttingStatus }
import ./samples { apple, blank_entry, offering, sample_catalog }

// Returns whether the rules let `user_id` make this edit to `before`.
fn is_allowed(before: State, user_id: Str, make_edit: fn(edit State)) -> Bool {
  role = if user_id == "curator" { curator_role } else { 0 }
  var after = copy before, tx = saved_state.fake_tx(user_id, Moment.epoch(), role)
  make_edit(edit after)
  saved_state.run_rules(before, after, edit tx)
  tx.broken_rule is none
}

fn add_varieties(edit state: State, count: Int) {
  for i in 0..count { state.varieties.put("apple-{i}", apple()) }
}

test "only the curator changes the tables" {
  expect is_allowed(State {}, "curator", state => add_varieties(edit state, 1))
  expect not is_allowed(State {}, "ann", state => add_varieties(edit state, 1))
}

test "the tables hold at most 2,000 varieties" {
  expect is_allowed(State {}, "curator", state => add_varieties(edit state, 2_000))
  expect not is_allowed(State {}, "curator", state => add_varieties(edit state, 2_001))
}

// The rules are run at the epoch.
const open = Exchange { closes_at: Moment.epoch() + 1ms }
const closed = Exchange { closes_at: Moment.epoch() }

fn with_exchange(exchange: Exchange) -> State {
  var state = State {}
  state.exchanges.put("winter", exchange)
  state
}

fn postpone(edit state: State) {
  state.exchanges.put("winter", Exchange { closes_at: Moment.epoch() + 1h })
}

test "only the curator sets a closing time, and not once it has passed" {
  expect is_allowed(State {}, "curator", postpone)
  expect is_allowed(with_exchange(open), "curator", postpone)
  expect not is_allowed(with_exchange(open), "ann", postpone)
  expect not is_allowed(with_exchange(closed), "curator", postpone)
}

fn enter(edit state: State, member: Str) {
  state.entries.put(("winter", member), Private(member, blank_entry()))
}

test "a member changes only their own entry" {
  var before = with_exchange(open)
  expect is_allowed(before, "ann", state => enter(edit state, "ann"))
  expect not is_allowed(before, "curator", state => enter(edit state, "ann"))

  for_bo = Private("bo", blank_entry())
  expect not is_allowed(before, "ann", state => state.entries.put(("winter", "ann"), for_bo))

  enter(edit before, "ann")
  expect not is_allowed(before, "bo", state => state.entries.remove(("winter", "ann")))
}

test "nobody enters an exchange that's closed or doesn't exist" {
  expect not is_allowed(with_exchange(closed), "ann", state => enter(edit state, "ann"))
  expect not is_allowed(State {}, "ann", state => enter(edit state, "ann"))
}

test "a member who stays can't remove their entry, share or supply after closing" {
  var tx = saved_state.fake_tx("", Moment.epoch()), before = with_exchange(dealt)
  ann = members.add_account(edit tx, "ann", members.no_password(), database).id
  enter(edit before, ann)
  before.shares.put(("winter", ann), Private(ann, Share {}))
  give_supply(edit before, ann)

  var after = copy before, as_ann = saved_state.fake_tx(ann, Moment.epoch())
  as_ann.members = tx.members
  match each(0..3) {
    0 => after.entries.remove(("winter", ann))
    1 => after.shares.remove(("winter", ann))
    else => after.supplies.remove(("winter", ann))
  }

  saved_state.run_rules(before, after, edit as_ann)
  expect as_ann.broken_rule is not none
}

test "an exchange has at most 500 entries" {
  var before = with_exchange(open)
  for i in 1..500 { enter(edit before, "member-{i}") }
  expect is_allowed(before, "ann", state => enter(edit state, "ann"))

  enter(edit before, "bo")
  expect not is_allowed(before, "ann", state => enter(edit state, "ann"))
}

test "a removed member's rows are deleted, and nobody else's are" {
  var state = with_exchange(closed), tx = saved_state.fake_tx("ann", Moment.epoch())
  for member in ["ann", "bo"] {
    enter(edit state, member)
    state.shares.put(("winter", member), Private(member, Share {}))
    give_supply(edit state, member)
  }

  expect is_allowed(state, "ann", after => after.remove_member(tx, "winter"))

  state.remove_member(tx, "winter")
  expect state.entries.all().keys() == [("winter", "bo")]
  expect state.shares.all().keys() == [("winter", "bo")]
  expect state.supplies.all().keys() == [("winter", "bo")]
}

const sealed = Exchange { ..closed, stage: :sealed }
const dealt = Exchange { ..closed, stage: :dealt(["ann"]) }

test "the tables don't change while any exchange is closed and not yet dealt" {
  for (exchange, may_edit) in [(open, true), (closed, false), (sealed, false), (dealt, true)] {
    var before = with_exchange(exchange)
    before.exchanges.put("autumn", dealt)
    before.exchanges.put("year-after", open)
    before.varieties.put("cox", apple())
    expect is_allowed(before, "curator", state => add_varieties(edit state, 1)) == may_edit
    expect is_allowed(before, "curator", state => state.varieties.remove("cox")) == may_edit
  }
}

fn note_deleted_cox(edit state: State) {
  state.last_species.put("winter", Frozen.of(Map.of_pairs([("cox", "apple")])))
}

test "a deletion reaches an exchange only from the curator, and only until closing" {
  expect is_allowed(with_exchange(open), "curator", note_deleted_cox)
  expect not is_allowed(with_exchange(open), "ann", note_deleted_cox)
  expect not is_allowed(with_exchange(each(closed, sealed, dealt)), "curator", note_deleted_cox)
}

fn keep_tables(edit state: State) {
  state.dealt_tables.put("winter", Frozen.of(sample_catalog()))
}

fn may_become(was: Exchange, now: Exchange) -> Bool {
  is_allowed(with_exchange(was), "", state => {
    state.exchanges.put("winter", now)
    if was.stage is not :dealt(_) and now.stage is :dealt(_) { keep_tables(edit state) }
  })
}

test "an exchange is sealed after its closing time, and then dealt once" {
  expect may_become(closed, sealed) and may_become(sealed, dealt)
  expect not may_become(open, Exchange { ..open, stage: :sealed })
  expect not may_become(closed, dealt) and not may_become(sealed, closed)
  expect not may_become(dealt, sealed)
  expect not is_allowed(dealt_by(Map()), "", state => {
    state.exchanges.put("winter", Exchange { ..dealt, stage: :dealt(["bo"]) })
  })

  expect not is_allowed(with_exchange(open), "curator", state => state.exchanges.remove("winter"))
}

fn dealt_by(tables: Catalog) -> State {
  var state = with_exchange(dealt)
  state.dealt_tables.put("winter", Frozen.of(tables))
  state
}

fn deal_to_ann(edit state: State, owner: Str = "ann") {
  state.exchanges.put("winter", dealt)
  state.shares.put(("winter", "ann"), Private(owner, Share {}))
  if not state.dealt_tables.has("winter") { keep_tables(edit state) }
}

test "a share is saved only in the deal, and for its own member" {
  expect is_allowed(with_exchange(sealed), "", state => deal_to_ann(edit state))
  expect not is_allowed(with_exchange(sealed), "", state => deal_to_ann(edit state, "bo"))
  expect not is_allowed(dealt_by(sample_catalog()), "", state => deal_to_ann(edit state))
}

// Ann has the only place in `dealt`, so this is her wood.
const cox = Cutting { variety: "cox", donor: 0 }

fn give_bo(edit state: State, cuttings: [Cutting]) {
  state.shares.put(("winter", "bo"), Private("bo", Share { cuttings }))
}

fn may_change(user_id: Str, was: [Cutting], now: [Cutting]) -> Bool {
  var before = with_exchange(dealt)
  give_bo(edit before, was)
  is_allowed(before, user_id, state => give_bo(edit state, now))
}

test "only a cutting that's due changes, and only its donor posts it" {
  posted = Cutting { ..cox, status: :posted }
  expect may_change("ann", [cox], [posted]) and not may_change("bo", [cox], [posted])
  expect not may_change("ann", [cox], []) and not may_change("ann", [cox], [cox, cox])
  expect not may_change("ann", [cox], [Cutting { ..posted, variety: "fiesta" }])

  (was, now) = (each(CuttingStatus.all[1..]), each(CuttingStatus.all))
  expect may_change("ann", [Cutting { ..cox, status: was }], [Cutting { ..cox, status: now }])
    == (was == now)
}

test "only a partner is swapped, and it stays in its pair" {
  partner = Cutting { ..cox, partner_of: "gala" }
  expect may_change("cy", [partner], [Cutting { ..partner, variety: "fiesta", donor: 1 }])
  expect not may_change("cy", [cox], [Cutting { ..cox, variety: "fiesta" }])
  expect not may_change("cy", [partner], [cox])
}

fn give_supply(edit state: State, member: Str) {
  state.supplies.put(("winter", member), Private(member, Supply {}))
}

test "a donor changes only their own supply, and only after the deal" {
  expect is_allowed(with_exchange(dealt), "ann", state => give_supply(edit state, "ann"))
  expect not is_allowed(with_exchange(dealt), "bo", state => give_supply(edit state, "ann"))
  expect not is_allowed(with_exchange(sealed), "ann", state => give_supply(edit state, "ann"))
  expect not is_allowed(with_exchange(dealt), "ann", state => {
    state.supplies.put(("winter", "ann"), Private("bo", Supply {}))
  })
}

fn may_set_anns_cox(user_id: Str, sticks: Size?, posted: Size) -> Bool {
  var before = with_exchange(dealt)
  before.entries.put(("winter", "ann"), Private("ann", offering([("cox", 5)])))
  was = Supply { sticks: Map.of_pairs([("cox", 3)]), posted: Map.of_pairs([("cox", 1)]) }
  before.supplies.put(("winter", "ann"), Private("ann", was))

  var now = Supply { posted: Map.of_pairs([("cox", posted)]) }
  if sticks is some(count) { now.sticks["cox"] = count }
  is_allowed(before, user_id, state => state.supplies.put(("winter", "ann"), Private("ann", now)))
}

test "the curator can only cut another's supply down to what's posted" {
  expect may_set_anns_cox("curator", 1, posted: 1) and not may_set_anns_cox("bo", 1, posted: 1)
  expect not may_set_anns_cox("curator", each(some(0), some(2), some(4), none), posted: 1)
  expect not may_set_anns_cox("curator", each(some(0), some(1)), posted: 0)
}

test "a deal saves the tables that it used, and they never change" {
  expect not is_allowed(with_exchange(sealed), "", state => state.exchanges.put("winter", dealt))
  expect not is_allowed(with_exchange(sealed), "", keep_tables)
  expect not is_allowed(dealt_by(Map()), "curator", keep_tables)
  expect not is_allowed(dealt_by(Map()), "curator", state => state.dealt_tables.remove("winter"))
}
