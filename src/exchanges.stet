// The routes for exchanges. The curator opens one each winter, and says when it closes.
import error
import json { Json }
import server/http { Request, Response, SignedIn, Staff }
import server/verbs { Verbs }
import ./catalog { Name }
import ./closing
import ./state { database, Exchange, Status }

pub fn add_routes(edit router: http.Router<Text>) {
  router.read("GET /exchanges", list)
  router.write("PUT /exchanges/:exchange", schedule)
  router.write("POST /exchanges/:exchange/close", close_early)
}

data ExchangeView is Json { name: Text, closes_at: Moment, status: Status }

fn view(name: Str, exchange: Exchange, now: Moment) -> ExchangeView {
  ExchangeView { name, closes_at: exchange.closes_at, status: exchange.status(now) }
}

data ExchangeList is Json { exchanges: List<ExchangeView> }

fn list(_: SignedIn<Text>, request: Request) -> ExchangeList {
  now = Clock.now()
  database.read(request, state => ExchangeList {
    exchanges: state.exchanges.all().to_list().map(((name, exchange)) => view(name, exchange, now)),
  })
}

// RFC 3339 has four digits for a year, and times are shown in UTC.
const start_of_year_10000 = Moment.from_seconds(253_402_300_800)

type ClosingTime = Moment where it < start_of_year_10000, "can't be after the year 9999 in UTC"

data Schedule is Json { closes_at: ClosingTime }

// Opens an exchange, or moves the closing time of one that's still open.
fn schedule(curator: Staff<Text>, request: Request, exchange: Name, wanted: Schedule) -> Response {
  database.write(request, curator, (state, tx) => {
    if state.exchanges.has(exchange) { state.require_open(exchange, tx.now) }

    // A closing can't be undone, so a mistyped year mustn't cause one.
    if wanted.closes_at <= tx.now {
      fail error.with_field(error.bad_request("must be in the future"), "closes_at")
    }

    scheduled = Exchange { closes_at: wanted.closes_at }
    state.exchanges.put(exchange, scheduled)
    http.json_of(200, view(exchange, scheduled, tx.now))
  })
}

// This answers once the entries are sealed. The deal follows in the background.
fn close_early(curator: Staff<Text>, request: Request, exchange: Name) -> Response {
  database.write(request, curator, (state, tx) => {
    state.require_open(exchange, tx.now)
    closed = Exchange { closes_at: tx.now }
    state.exchanges.put(exchange, closed)
    closing.seal(edit state, edit tx, exchange)
    http.json_of(202, view(exchange, closed, tx.now))
  })
}
