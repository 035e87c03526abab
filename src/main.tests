// These tests find each route by themselves. If one can't make a request work, send that route one
// in the set-up.
import server/access_test { Customer }
import server/request_search
import server/scenarios
import ./entry { Entry, Wish }
import ./samples { wishing }
import ./scenes {
  close_and_deal, cox_and_fiesta, enter, log_in, open_exchange, open_with, post_wood, send_release,
  send_supply, sign_up, with_server,
}

fn set_up_customer(name: Str) -> Customer {
  (curator, owner, spare) = (open_with([]), sign_up(name), log_in(name))
  wishes = [Wish { variety: "cox", waive: [:graft] }, Wish { variety: "fiesta" }]
  _ = enter(owner, Entry { ..cox_and_fiesta(), wishes })

  // An exchange that has been dealt, in which the member sends wood to a neighbor.
  (past, neighbor) =
    ("past-{curator.get("/exchanges").int_at("exchanges.size")}", sign_up("{name}2"))
  open_exchange(curator, past)
  _ = (enter(owner, cox_and_fiesta(), past), enter(neighbor, wishing(["cox"]), past))
  close_and_deal(curator, past)
  expect post_wood(owner, neighbor.name, ["cox"], past).status() == 200
  expect send_supply(owner, "fiesta", 1, exchange: past).status() == 200
  expect send_release(curator, neighbor.name, past).status() == 204

  Customer {
    people: [owner, neighbor],
    staff: [curator],
    staff_only: [
      "PUT DELETE /varieties/:name",
      "PUT /exchanges/:exchange",
      "POST /exchanges/:exchange/close",
      "POST /exchanges/:exchange/release",
    ],
    leavers: [(spare, spare.new_request("POST", "/logout", ""))],
  }
}

test "each route keeps members apart" with scenarios {
  set_time_limit(5m)

  access_test.run(with_server, set_up_customer, [
    // Every member may enter any exchange, so its name is no secret.
    :shared_input("/exchanges/*", "exchange"),

    // This is a count, which the test would take for an id, since two members offer as many.
    :shared_input("PUT /exchanges/:exchange/supply/:variety", "sticks"),
  ])
}

test "no sequence of requests breaks a rule" (seed: request_search.Seed) with scenarios {
  request_search.run(with_server, seed, set_up_customer)
}
