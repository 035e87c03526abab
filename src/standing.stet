// A share as it stands. That differs from the saved one between a donor's leaving and the mending
// that follows, so whatever shows, packs, posts or mends a share gets it from here.
import server/members { Members }
import ./catalog { Catalog, LastSpecies }
import ./deal { Cutting, Share }
import ./entry { Entry }
import ./saved_promises { places_left, saved_order, saved_tables }
import ./state { State }
import ./withholding

// What the shares of one exchange all go by. It holds nothing private.
pub type DealtExchange {
  pub readonly order: List<Text>,  // The members' ids, by place.
  pub readonly tables: Frozen<Catalog>,
  has_own_tables: Bool,
  last_species: Frozen<LastSpecies>?,
  has_left: List<Bool>,  // By place.
}

pub spec fn DealtExchange.is_of(self, state: State, exchange: Str) -> Bool {
  @order == saved_order(state, exchange)
    and identical(@tables, Frozen.of(saved_tables(state, exchange)))
    and identical(@last_species, state.last_species.row(exchange))
}

pub spec fn DealtExchange.is_current(self, state: State, members: Members, exchange: Str) -> Bool {
  @is_of(state, exchange) and @has_left == places_left(state, members, exchange)
}

// One member's share with the statuses that it has now, and their entry as it's counted.
pub data Standing { entry: Entry, share: Share }

// The exchange as its members see it, in which a donor has left as soon as their account has gone.
// This fails with 404 or 409 if there's no such exchange, or it hasn't been dealt.
pub fn DealtExchange.new(state: State, members: Members, exchange: Str) -> DealtExchange {
  read_exchange(state, exchange, member => members.get(member) is none)
}

// The exchange as a mending finds it. A leaver whose rows remain doesn't count as gone yet, since
// the mending has to find their cuttings due in order to replace them.
//
// Earlier versions deleted a leaver's rows without mending the others' shares. Those losses stay.
pub fn DealtExchange.before_mending(state: State, exchange: Str) -> DealtExchange {
  read_exchange(state, exchange, member => not state.entries.has((exchange, member)))
}

fn read_exchange(state: State, exchange: Str, has_left: fn(Str) -> Bool) -> DealtExchange {
  order = state.order_of_turns(exchange)
  DealtExchange {
    tables: state.tables_of(exchange),
    has_own_tables: state.dealt_tables.has(exchange),
    last_species: state.last_species.get(exchange),
    has_left: order.map(member => has_left(member)),
    order,
  }
}

// The caller reads the member's two rows, by way of access.stet.
pub fn DealtExchange.standing(self, take sent: Entry, take saved: Share) -> Standing {
  entry = sent.as_counted(@tables, @last_species)
  cuttings = withholding.as_they_stand(@tables, entry, saved.cuttings, @has_left)
  Standing { entry, share: Share { ..saved, cuttings } }
}

pub fn DealtExchange.stranded(self, standing: Standing) -> List<Cutting> {
  cuttings = standing.share.cuttings

  // The deal checked a whole share by the right tables, so today's don't overrule it.
  is_whole = cuttings.all(cutting => cutting.is_coming() and cutting.replaces is none)
  if is_whole and not @has_own_tables { return [] }
  withholding.stranded(@tables, standing.entry, cuttings)
}
