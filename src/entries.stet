// The routes for a member's own entry, which can be changed until the exchange closes.
import error
import unicode
import server/http { Request, Response, SignedIn }
import server/private_rows { Private }
import server/verbs { Verbs }
import ./access
import ./catalog { Name }
import ./entry { Entry }
import ./state { database, State }

pub fn add_routes(edit router: http.Router<Text>) {
  router.read("GET /exchanges/:exchange/entry", show)

  // allow(mass-assignment): a member sets every field of their own entry.
  router.write("PUT /exchanges/:exchange/entry", save)
  router.write("DELETE /exchanges/:exchange/entry", withdraw)
}

fn show(caller: SignedIn<Text>, request: Request, exchange: Name) -> Entry {
  database.read(request, state => access.own_entry(state, caller, exchange))
}

fn save(caller: SignedIn<Text>, request: Request, exchange: Name, entry: Entry) -> Response {
  require_printable(entry.ship_to)
  database.write(request, caller, (state, tx) => {
    state.require_open(exchange, tx.now)
    require_listed_names(state, entry)
    state.entries.put((exchange, tx.user_id), Private(tx.user_id, entry))
    http.json_of(200, entry)
  })
}

fn withdraw(caller: SignedIn<Text>, request: Request, exchange: Name) -> Response {
  database.write(request, caller, (state, tx) => {
    state.require_open(exchange, tx.now)
    if not state.entries.has((exchange, tx.user_id)) { fail error.not_found() }
    state.entries.remove((exchange, tx.user_id))
    http.empty(204)
  })
}

// An address goes to a donor's screen. This isn't part of its type, since addresses that were
// saved before this rule still have to be read.
fn require_printable(ship_to: Str) {
  if ship_to.chars.any(char => is_control(char) and char is not '\n' | '\r') {
    refusal = error.bad_request("can't have control characters other than line breaks")
    fail error.with_field(refusal, "ship_to")
  }
}

// Unicode's category leaves out the embeddings, overrides and isolates, which can reverse text.
fn is_control(char: Char) -> Bool {
  unicode.category(char) is :control or char is '\u{202a}'..='\u{202e}' | '\u{2066}'..='\u{2069}'
}

// Catches a misspelled name now, while the member can still correct it.
fn require_listed_names(state: State, entry: Entry) {
  species = listed_species(state)
  for i, tree in entry.trees {
    is_listed = match tree {
      :variety(name) => state.varieties.has(name)
      :species(name) => species.has(name)
    }

    if not is_listed { fail unlisted("trees[{i}]") }
  }

  for name, _ in entry.offers {
    if not state.varieties.has(name) { fail unlisted("offers.{name}") }
  }

  for i, wish in entry.wishes {
    if not state.varieties.has(wish.variety) { fail unlisted("wishes[{i}].variety") }
  }
}

fn listed_species(state: State) -> Set<Text> {
  var species = Set<Text>()
  for row in state.varieties.all() {
    variety = row.value()
    species.add(variety.species)
    for stock in variety.grafts_onto { species.add(stock) }
  }

  species
}

fn unlisted(field: Str) -> error.Error {
  error.with_field(error.bad_request("isn't in the curator's tables", code: "unlisted"), field)
}
