import server/scenarios { day, kill, move_clock, power_loss, start, wait }
import ./samples { blank_entry, wishing }
import ./scenes {
  close, close_and_deal, cox_and_fiesta, cox_with_partner, enter, log_in, one_donor, open_exchange,
  open_with, read_share, share_path, sign_up, wait_for_deal, with_server,
}
import ./state { Exchange }

// A sealed exchange that this many members have entered, and a Tx that knows their accounts.
fn sealed_exchange(count: Int) -> (State, Tx) {
  var state = State {}, tx = saved_state.fake_tx("", Moment.epoch())
  state.exchanges.put("winter", Exchange { closes_at: Moment.epoch(), stage: :sealed })
  for i in 0..count {
    id = members.add_account(edit tx, "member{i}", members.no_password(), database).id
    state.entries.put(("winter", id), Private(id, blank_entry()))
  }

  (state, tx)
}

test "an exchange isn't sealed early, or twice" {
  var (state, tx) = sealed_exchange(0)
  expect seal(edit state, edit tx, "winter") fails error.Error { .. }

  state.exchanges.put("winter", Exchange { closes_at: tx.now + 1ms })
  expect seal(edit state, edit tx, "winter") fails error.Error { .. }

  state.exchanges.put("winter", Exchange { closes_at: tx.now })
  seal(edit state, edit tx, "winter")
  expect state.exchanges.get("winter")?.stage is some(:sealed)
}

test "the draw can give any order of turns" {
  (state, tx) = sealed_exchange(3)
  orders = List.filled_by(100, seed => draw_and_deal(state, tx.members, "winter", u64(seed)).order)
  expect Set.of(orders).size == 6
}

test "if a member leaves during the deal, it's done again without them" {
  var (state, tx) = sealed_exchange(2)
  outcome = draw_and_deal(state, tx.members, "winter", 0)
  members.remove_account(edit tx, outcome.order[0], members.allowed_by_app(), database)
  expect save(edit state, edit tx, "winter", outcome) fails error.Error { .. }
  expect draw_and_deal(state, tx.members, "winter", 0).order == [outcome.order[1]]
}

test "an exchange that nobody entered is dealt too" {
  var (state, tx) = sealed_exchange(0)
  save(edit state, edit tx, "winter", draw_and_deal(state, tx.members, "winter", 0))
  expect state.order_of_turns("winter") == []
}

// ## Through the server

test "an exchange is dealt at its closing time, even if the server was down then" with scenarios {
  with_server(() => {
    (curator, ann, bo) = (open_with(one_donor()), log_in("ann"), log_in("bo"))
    expect bo.get(share_path).text_at("error") == "not_dealt"

    kill()
    wait(2 * day)
    start([])
    wait_for_deal(bo)
    expect bo.get(share_path).json_at("cuttings") == cox_with_partner
    expect ann.get(share_path).int_at("turn") + bo.get(share_path).int_at("turn") == 1 + 2
    expect curator.get(share_path).status() == 404

    // Neither a change to the tables nor a clock that's set back alters the result.
    expect curator.delete("/varieties/cox").status() == 204
    move_clock(-3 * day)
    expect enter(bo, blank_entry()).text_at("error") == "closed"
    expect close(curator).text_at("error") == "closed"
    expect bo.get(share_path).json_at("cuttings") == cox_with_partner
  })
}

test "of two members who want the last stick, the one who drew the earlier turn gets it"
    with scenarios {
  with_server(() => {
    (curator, bo, cy) = (open_with(one_donor()), log_in("bo"), sign_up("cy"))
    _ = enter(cy, wishing(["cox"]))
    expect close(bo).status() == 403 and close(curator).status() == 202
    wait_for_deal(bo)

    shares = [bo.get(share_path), cy.get(share_path)].sorted_by(share => share.int_at("turn"))
    expect shares[0].json_at("cuttings") == cox_with_partner
    expect shares[1].json_at("missed") == `[{"variety":"cox","reason":"no_wood"}]`
  })
}

test "each exchange has a draw of its own, so the same member isn't always first" with scenarios {
  with_server(() => {
    (curator, ann, bo) = (open_with([]), sign_up("ann"), sign_up("bo"))
    turns = List.filled_by(24, year => {
      exchange = "winter-{year}"
      open_exchange(curator, exchange)
      _ = (enter(ann, cox_and_fiesta(), exchange), enter(bo, wishing(["cox"]), exchange))
      close_and_deal(curator, exchange)
      read_share(ann, exchange).turn
    })

    expect turns.has(1) and turns.has(2)
  })
}

test "an entry that races with the closing is dealt if it was accepted, and only then"
    with scenarios {
  with_server(() => {
    (curator, cy) = (open_with(one_donor()), sign_up("cy"))
    statuses = simulate(only: [], () => {
      tasks
        .map_index(3, i => if i == 0 { enter(cy, wishing(["cox"])) } else { close(curator) })
        .map(reply => reply.status())
    })

    expect statuses[1..].sorted() == [202, 409]
    wait_for_deal(cy)
    expect (statuses[0], cy.get(share_path).status()) is (200, 200) | (409, 404)
  })
}

test "whatever fails during the closing, the exchange is dealt whole, and once" with scenarios {
  with_server(() => {
    (curator, ann, bo) = (open_with(one_donor()), log_in("ann"), log_in("bo"))
    reply = simulate(() => {
      closing = close(curator)
      wait(1s)
      closing
    })

    if reply.end is not :status(202) { _ = close(curator) }
    wait_for_deal(bo, limit: 15m)
    share = bo.get(share_path)
    expect share.json_at("cuttings") == cox_with_partner and ann.get(share_path).status() == 200

    power_loss()
    start([])
    wait(1m)
    expect bo.get(share_path).body == share.body
  })
}
