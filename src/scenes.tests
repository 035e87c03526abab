// The steps that scenes share. A scene runs the real server on a simulated network, disk and clock.
//
// A step that sends a request takes the client who sends it, and returns the reply. One that takes
// a member's name logs in as them, which writes to the disk, and expects to succeed.
import json { Json }
import server/scenarios { Reply, TestClient, anonymous, as_user, becomes_true, wait }
import ./catalog { Name, Variety }
import ./deal { Miss }
import ./entry { Entry, Sticks }
import ./main
import ./samples { offering, sample_catalog, wishing }

// A scene begins on 1 March 2027, just after 09:00.
pub fn with_server(scene: fn()) {
  settings = ["CURATOR_NAME=curator", "CURATOR_PASSWORD=curator password"]
  scenarios.run(main.main, settings: settings, scene)
}

// Runs a scene once these members have entered the exchange "winter", and it has been dealt.
pub fn after_deal(entrants: [Entrant], scene: fn()) {
  with_server(() => {
    close_and_deal(open_with(entrants))
    scene()
  })
}

// ## Who enters

pub type Entrant = (Str, Entry)

pub fn cox_and_fiesta() -> Entry { offering([("cox", 1), ("fiesta", 2)]) }

// Bo is dealt Ann's cox, with her fiesta as its partner.
pub fn one_donor() -> List<Entrant> { [("ann", cox_and_fiesta()), ("bo", wishing(["cox"]))] }

// Bo is dealt Ann's cox, with Cy's fiesta as its partner.
pub fn two_donors(bo: Entry = wishing(["cox"])) -> List<Entrant> {
  [("ann", offering([("cox", 1)])), ("cy", offering([("fiesta", 1)])), ("bo", bo)]
}

// Bo is dealt the same, but Ann and Di both have cox to spare.
pub fn with_spare_cox() -> List<Entrant> {
  [
    ("ann", offering([("cox", 3)])),
    ("di", offering([("cox", 2)])),
    ("cy", offering([("fiesta", 1)])),
    ("bo", wishing(["cox"])),
  ]
}

// Bo and Eve both wish for falstaff, which needs no partner. Di offers one stick.
pub fn falstaff_for_two(from_ann: Sticks) -> List<Entrant> {
  [
    ("ann", offering([("falstaff", from_ann)])),
    ("di", offering([("falstaff", 1)])),
    ("bo", wishing(["falstaff"])),
    ("eve", wishing(["falstaff"])),
  ]
}

// ## Accounts

pub fn sign_up(name: Str) -> TestClient { sign_in_at("/join", name) }

pub fn log_in(name: Str) -> TestClient { sign_in_at("/login", name) }

fn sign_in_at(path: Str, name: Str) -> TestClient {
  as_user(name).with_login(anonymous().post(path, "name={name}&password={name}+password", :form))
}

// Deletes the account. Its rows go, and the shares are mended, a moment later.
pub fn leave(name: Str) { expect log_in(name).delete("/me").status() == 204 }

pub fn leave_and_wait(name: Str) {
  leave(name)
  wait(1s)
}

// ## Up to the deal

pub const entry_path = "/exchanges/winter/entry"

pub fn save_variety(client: TestClient, name: Str, variety: Variety) -> Reply {
  client.put("/varieties/{name}", json.encode(variety))
}

pub fn save_samples(curator: TestClient, names: [Name]) {
  for name, variety in sample_catalog() {
    if names.has(name) { expect save_variety(curator, name, variety).status() == 200 }
  }
}

pub fn set_closing_time(client: TestClient, closes_at: Str, exchange: Str = "winter") -> Reply {
  client.put("/exchanges/{exchange}", json.object().put("closes_at", closes_at).finish())
}

// It closes tomorrow.
pub fn open_exchange(curator: TestClient, exchange: Str = "winter") {
  expect set_closing_time(curator, "2027-03-02T09:00:00Z", exchange).status() == 200
}

pub fn send_entry(member: TestClient, body: Str, exchange: Str = "winter") -> Reply {
  member.put("/exchanges/{exchange}/entry", body)
}

// Each member has an address of their own, such as "bo Farm".
pub fn enter(member: TestClient, entry: Entry, exchange: Str = "winter") -> Reply {
  send_entry(member, json.encode(Entry { ..entry, ship_to: "{member.name} Farm" }), exchange)
}

// Opens the exchange "winter", has these members join and enter it, and returns the curator. The
// tables have cox, fiesta and each other sample that an entry names.
pub fn open_with(entrants: [Entrant]) -> TestClient {
  curator = log_in("curator")
  save_samples(curator, entrants.flat_map(((_, entry)) => named_in(entry)) + ["cox", "fiesta"])
  open_exchange(curator)
  for (name, entry) in entrants { expect enter(sign_up(name), entry).status() == 200 }
  curator
}

fn named_in(entry: Entry) -> List<Name> {
  trees: List<Name> =
    entry.trees.filter_map(tree => if tree is :variety(name) { copy name } else { none })
  trees + entry.offers.keys() + entry.wishes.map(wish => wish.variety)
}

pub fn close(client: TestClient, exchange: Str = "winter") -> Reply {
  client.post("/exchanges/{exchange}/close", "")
}

data SeenExchange { name: Text, status: Text }
data SeenExchanges is Json { exchanges: List<SeenExchange> }

pub fn status_of_exchange(client: TestClient, exchange: Str = "winter") -> Text? {
  seen = json.decode<SeenExchanges>(client.get("/exchanges").body)
  seen.exchanges.first_where(it => it.name == exchange)?.status
}

pub fn wait_for_deal(client: TestClient, exchange: Str = "winter", limit: Duration = 1m) {
  expect becomes_true(limit, () => status_of_exchange(client, exchange) == "dealt")
}

pub fn close_and_deal(curator: TestClient, exchange: Str = "winter") {
  expect close(curator, exchange).status() == 202
  wait_for_deal(curator, exchange)
}

// ## After the deal

pub fn post_wood(
  donor: TestClient,
  recipient: Str,
  varieties: [Name],
  exchange: Str = "winter",
) -> Reply {
  donor.post("/exchanges/{exchange}/posted", json.encode(SeenPosted { recipient, varieties }))
}

pub fn send_supply(
  donor: TestClient,
  variety: Str,
  sticks: Int,
  confirm: Bool = false,
  exchange: Str = "winter",
) -> Reply {
  plain = json.object().put("sticks", sticks)
  body = if confirm { plain.put("confirm", true) } else { plain }
  donor.put("/exchanges/{exchange}/supply/{variety}", body.finish())
}

pub fn confirm_supply(donor: TestClient, variety: Str, sticks: Int) -> Reply {
  send_supply(donor, variety, sticks, confirm: true)
}

pub fn send_release(client: TestClient, donor: Str, exchange: Str = "winter") -> Reply {
  client.post("/exchanges/{exchange}/release", json.object().put("donor", donor).finish())
}

pub fn release_as_curator(donor: Str, exchange: Str = "winter") {
  reply = send_release(log_in("curator"), donor, exchange)
  expect reply.status() == 204 and reply.body == ""
}

// ## What a member reads

pub const share_path = "/exchanges/winter/share"
pub const packing_path = "/exchanges/winter/packing-list"

pub data SeenCutting {
  variety: Name,
  donor: Text?,
  partner_of: Name?,
  replaces: Name?,
  status: Text,
  stranded: Bool,
}

pub data SeenShare { turn: Int, cuttings: List<SeenCutting>, missed: List<Miss> }
pub data SeenPosted { recipient: Text, varieties: List<Name> }

pub SeenShare is Json
pub SeenPosted is Json

pub fn read_share(member: TestClient, exchange: Str = "winter") -> SeenShare {
  json.decode_strict<SeenShare>(member.get("/exchanges/{exchange}/share").body)
}

// Each cutting with its status and donor, as in "cox:due:ann". A "+" marks a partner, and what it
// replaces follows a "/".
pub fn SeenShare.described(self) -> Text {
  @cuttings
    .map(cutting => {
      mark = if cutting.partner_of is none { "" } else { "+" }
      replaced = if cutting.replaces is some(first) { "/{first}" } else { "" }
      "{mark}{cutting.variety}{replaced}:{cutting.status}:{cutting.donor else "null"}"
        + if cutting.stranded { ":stranded" } else { "" }
    })
    .join(" ")
}

pub fn share_of(name: Str, exchange: Str = "winter") -> Text {
  read_share(log_in(name), exchange).described()
}

pub fn misses_of(name: Str) -> Text {
  read_share(log_in(name)).missed.map(miss => "{miss.variety}:{miss.reason.name}").join(" ")
}

pub fn in_order_of_turn(members: [Str]) -> List<Text> {
  members.map(name => (read_share(log_in(name)).turn, copy name)).sorted().map(((_, name)) => name)
}

pub fn packing_list_of(name: Str, exchange: Str = "winter") -> Text {
  log_in(name).get("/exchanges/{exchange}/packing-list").body
}

pub const nothing_to_pack = `{"sticks":{},"parcels":[],"posted":[]}`

pub const cox_posted =
  `{"sticks":{},"parcels":[],"posted":[{"recipient":"bo","varieties":["cox"]}]}`

pub fn only_for_bo(name: Str) -> Text {
  "\{\"sticks\":\{\"{name}\":1},\"parcels\":[\{\"recipient\":\"bo\",\"ship_to\":\"bo Farm\",\"varieties\":[\"{name}\"]}],\"posted\":[]}"
}

// Bo's `cuttings` after the deal of `one_donor()`, just as they're sent.
pub const cox_with_partner = `[{"variety":"cox","donor":"ann","partner_of":null,"replaces":null,"status":"due","stranded":false},{"variety":"fiesta","donor":"ann","partner_of":"cox","replaces":null,"status":"due","stranded":false}]`
