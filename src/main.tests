// These tests run the real server on a simulated network, disk and clock.
import json
import server/access_test { Customer }
import server/request_search
import server/scenarios { Reply, TestClient, anonymous, as_user, day, kill, start, wait }
import server/two_worlds
import ./samples { apple }

fn with_server(scenario: fn()) {
  settings = ["CURATOR_NAME=curator", "CURATOR_PASSWORD=curator password"]
  scenarios.run(main, settings: settings, scenario)
}

fn sign_up(name: Str) -> TestClient {
  as_user(name).with_login(anonymous().post("/join", "name={name}&password={name}+password", :form))
}

fn log_in(name: Str) -> TestClient {
  as_user(name)
    .with_login(anonymous().post("/login", "name={name}&password={name}+password", :form))
}

// ## The curator's tables

test "the curator keeps the tables, members read them, and they survive a crash" with scenarios {
  with_server(() => {
    (curator, ann) = (log_in("curator"), sign_up("ann"))
    cox = json.encode(apple(120, 130))
    expect ann.put("/varieties/cox", cox).status() == 403
    expect curator.put("/varieties/cox", cox).status() == 200

    kill()
    start([])
    expect ann.get("/varieties").json_at("varieties.cox") == cox
    expect anonymous().get("/varieties").status() == 401

    expect ann.delete("/varieties/cox").status() == 403
    expect curator.delete("/varieties/cox").status() == 204
    expect curator.delete("/varieties/cox").status() == 404
    expect ann.get("/varieties").json_at("varieties") == `{}`
  })
}

test "a variety that makes no sense is refused" with scenarios {
  with_server(() => {
    curator = log_in("curator")
    cox = json.encode(apple(120, 130))
    expect curator.put("/varieties/Cox", cox).status() == 404
    expect curator.put("/varieties/cox", cox.replace("130", "119")).status() == 400
    expect curator.put("/varieties/cox", cox.replace(`:4,`, `:14,`)).status() == 400
    expect curator.put("/varieties/cox", cox.replace(`["apple"]`, "[]")).status() == 400
  })
}

// ## Exchanges

// A scene begins on 1 March 2027, just after 09:00.
fn schedule(client: TestClient, date: Str) -> Reply {
  client.put("/exchanges/winter", json.object().put("closes_at", "{date}T09:00:00Z").finish())
}

fn status_of_exchange(client: TestClient) -> Text {
  client.get("/exchanges").text_at("exchanges.0.status")
}

test "the curator can move a closing time until it has passed" with scenarios {
  with_server(() => {
    (curator, ann) = (log_in("curator"), sign_up("ann"))
    expect schedule(ann, "2027-03-02").status() == 403
    expect schedule(curator, "2026-03-02").status() == 400
    expect schedule(curator, "2027-03-02").status() == 200
    expect schedule(curator, "2027-03-03").status() == 200

    wait(day)
    expect status_of_exchange(ann) == "open"
    wait(day)
    expect status_of_exchange(ann) == "closed"
    expect schedule(curator, "2027-03-09").text_at("error") == "closed"
  })
}

// ## Entries

const entry_path = "/exchanges/winter/entry"

// Lists two apples that blossom together, opens an exchange until tomorrow, and returns the
// curator.
fn open_exchange() -> TestClient {
  curator = log_in("curator")
  _ = curator.put("/varieties/cox", json.encode(apple(120, 130)))
  _ = curator.put("/varieties/discovery", json.encode(apple(118, 126)))
  _ = schedule(curator, "2027-03-02")
  curator
}

// `fields` is the JSON of the entry's trees, offers and wishes.
fn enter(member: TestClient, fields: Str) -> Reply {
  member.put(entry_path, "\{\"ship_to\":\"{member.name} Farm\",\"zone\":6,{fields}}")
}

const offers_both = `"offers":{"cox":1,"discovery":2}`
const wants_cox = `"trees":[{"species":"apple"}],"wishes":[{"variety":"cox"}]`
const wants_both = `"wishes":[{"variety":"cox","waive":["graft"]},{"variety":"discovery"}]`

test "a member can replace or withdraw an entry until closing" with scenarios {
  with_server(() => {
    ann = sign_up("ann")
    expect enter(ann, wants_cox).status() == 404
    _ = open_exchange()
    expect enter(ann, wants_cox).status() == 200
    expect ann.delete(entry_path).status() == 204
    expect ann.get(entry_path).status() == 404
    expect ann.delete(entry_path).status() == 404
    expect enter(ann, wants_cox).status() == 200
    expect enter(ann, offers_both).status() == 200

    wait(day)
    expect enter(ann, wants_cox).text_at("error") == "closed"
    expect ann.delete(entry_path).text_at("error") == "closed"
    saved = ann.get(entry_path)
    expect saved.int_at("offers.discovery") == 2 and saved.int_at("wishes.size") == 0
  })
}

test "a mistake in an entry is refused, and its field is named" with scenarios {
  with_server(() => {
    _ = open_exchange()
    ann = sign_up("ann")
    for (fields, field) in [
      (`"trees":[{"variety":"cox"},{"variety":"cocks"}]`, "trees[1]"),
      (`"trees":[{"species":"aple"}]`, "trees[0]"),
      (`"offers":{"cocks":1}`, "offers.cocks"),
      (`"offers":{"cox":0}`, "offers.cox"),
      (`"wishes":[{"variety":"cocks"}]`, "wishes[0].variety"),
      (`"wishes":[{"variety":"cox"},{"variety":"cox"}]`, "wishes"),
      (`"wishes":[{"variety":"cox","waive":["all"]}]`, "wishes[0].waive[0]"),
    ] {
      reply = enter(ann, fields)
      expect reply.status() == 400 and reply.text_at("field") == field
    }
  })
}

// This runs in two worlds, and Ann enters in only one. Then the others try every route, and the
// test fails if they're sent anything different.
test "nobody else can tell that Ann has entered, not even the curator" with scenarios {
  two_worlds.run(with_server, worlds => {
    (curator, ann, bo) = (open_exchange(), sign_up("ann"), sign_up("bo"))
    _ = enter(bo, wants_cox)
    _ = worlds.secretly(
      owner: ann,
      outsiders: [bo, curator, anonymous()],
      () => enter(ann, offers_both),
    )
  })
}

// ## Accounts

test "an old session needs the password to delete the account" with scenarios {
  with_server(() => {
    ann = sign_up("ann")
    wait(day)
    expect ann.delete("/me").status() == 403
    expect ann.call("DELETE", "/me", `{"password":"ann password"}`).status() == 204
  })
}

// ## Every route
// These tests find each route by themselves. If one can't make a request work, send that route one
// in the set-up.

fn set_up_customer(name: Str) -> Customer {
  (curator, owner, spare) = (open_exchange(), sign_up(name), log_in(name))
  _ = enter(owner, "{offers_both},{wants_both}")
  Customer {
    people: [owner],
    staff: [curator],
    staff_only: ["PUT DELETE /varieties/:name", "PUT /exchanges/:exchange"],
    leavers: [(spare, spare.new_request("POST", "/logout", ""))],
  }
}

test "each route keeps members apart" with scenarios {
  set_time_limit(5m)
  access_test.run(with_server, set_up_customer)
}

test "no sequence of requests breaks a rule" (seed: request_search.Seed) with scenarios {
  request_search.run(with_server, seed, set_up_customer)
}
