// A share as it stands. That differs from the saved one between a donor's leaving and the mending
// that follows, so whatever shows, packs, posts or mends a share gets it from here.
import server/members { Members }
import ./catalog { Catalog, LastSpecies }
import ./deal { Cutting, Share }
import ./entry { Entry }
import ./older_data
import ./saved_promises { places_left, saved_order, saved_tables }
import ./state { State }
import ./withholding

// What the shares of one exchange all go by. It holds nothing private.
pub type DealtExchange {
  pub readonly order: List<Text>,  // The members' ids, by place.
  pub readonly tables: Frozen<Catalog>,
  is_tableless: Bool,
  last_species: Frozen<LastSpecies>?,
  has_left: List<Bool>,  // By place.
}

// It's this exchange as it's saved.
pub spec fn DealtExchange.is_of(self, state: State, exchange: Str) -> Bool {
  @order == saved_order(state, exchange)
    and identical(@tables, Frozen.of(saved_tables(state, exchange)))
    and identical(@last_species, state.last_species.row(exchange))
}

// It also knows just who has left.
pub spec fn DealtExchange.is_current(self, state: State, members: Members, exchange: Str) -> Bool {
  @is_of(state, exchange) and @has_left == places_left(state, members, exchange)
}

// One member's share with the statuses that it has now, and their entry as it's counted.
pub data Standing { entry: Entry, share: Share }

// The exchange as its members see it, in which a donor has left as soon as their account has gone.
// This fails with 404 or 409 if there's no such exchange, or it hasn't been dealt.
pub fn DealtExchange.new(state: State, members: Members, exchange: Str) -> DealtExchange {
  read_exchange(state, exchange, member => members.get(member) is none)
}

// The exchange as a mending finds it, in which only a forgotten leaver's cuttings are lost already.
// Any other leaver's are still due, so that the mending can replace them.
pub fn DealtExchange.before_mending(state: State, exchange: Str) -> DealtExchange {
  read_exchange(
    state,
    exchange,
    member => older_data.may_be_forgotten_leaver(state, exchange, member),
  )
}

fn read_exchange(state: State, exchange: Str, has_left: fn(Str) -> Bool) -> DealtExchange {
  order = state.order_of_turns(exchange)
  DealtExchange {
    tables: state.dealt_tables.get(exchange) else older_data.stand_in_tables(state),
    is_tableless: older_data.is_tableless(state, exchange),
    last_species: state.last_species.get(exchange),
    has_left: order.map(member => has_left(member)),
    order,
  }
}

// The caller reads the member's two rows, by way of access.stet.
pub fn DealtExchange.standing(self, take sent: Entry, take saved: Share) -> Standing {
  entry = sent.as_counted(@tables, @last_species)
  cuttings = withholding.as_they_stand(@tables, entry, saved.cuttings, @has_left)
  Standing { entry, share: Share { ..saved, cuttings } }
}

pub fn DealtExchange.stranded(self, standing: Standing) -> List<Cutting> {
  cuttings = standing.share.cuttings
  if @is_tableless and older_data.has_lost_no_variety(cuttings) { return [] }
  withholding.stranded(@tables, standing.entry, cuttings)
}
