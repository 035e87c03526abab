// The routes for the curator's tables, which every member may read.
import error
import json { Json }
import server/http { Request, Response, SignedIn, Staff }
import server/verbs { Verbs }
import ./access
import ./catalog { Catalog, LastSpecies, Name, Variety }
import ./saved_promises { has_tree, is_valid, is_valid_exchange, species_of }
import ./state { database, State }

pub fn add_routes(edit router: http.Router<Text>) {
  router.read("GET /varieties", list)

  // allow(mass-assignment): the curator sets every field of a variety.
  router.write("PUT /varieties/:name", save)
  router.write("DELETE /varieties/:name", delete)
}

data VarietyList is Json { varieties: Catalog }

fn list(_: SignedIn<Text>, request: Request) -> VarietyList {
  database.read(request, state => VarietyList { varieties: state.varieties.all().to_map() })
}

fn save(curator: Staff<Text>, request: Request, name: Name, variety: Variety) -> Response {
  database.write(request, curator, (state, tx) => {
    state.require_not_dealing(tx.now)
    state.varieties.put(name, variety)
    http.json_of(200, variety)
  })
}

fn delete(curator: Staff<Text>, request: Request, name: Name) -> Response {
  database.write(request, curator, (state, tx) => {
    state.require_not_dealing(tx.now)
    remove_variety(edit state, tx.now, name)
    http.empty(204)
  })
}

// Each open exchange keeps the species of a deleted variety, so that its trees still take grafts.
// It keeps just those that its entries name, or every deletion would make the store grow.
fn remove_variety(edit state: State, now: Moment, name: Name) {
  // No tree in an open exchange loses its species.
  claim if succeeds {
    every exchange: Text, member: Text, tree: Name {
      if is_open(state, exchange, now) and has_tree(state, exchange, member, tree) {
        species_of(state, exchange, tree) == species_of(old state, exchange, tree)
      }
    }
  }

  claim changes_only_tables(old state, state, now)
  claim if is_valid(old state) { is_valid(state) }

  species = error.found(state.varieties.get(name)).species
  exchanges = state.exchanges.all().keys()
  for done, exchange in exchanges {
    invariant changes_only_tables(old state, state, now)
    invariant identical(state.varieties, old state.varieties)
    invariant every other: Text, member: Text, tree: Name {
      if is_open(state, other, now) and has_tree(state, other, member, tree) {
        state.last_species.row(other)?.get(tree)
          == if tree == name and exchanges[..done].has(other) {
            some(species)
          } else {
            (old state).last_species.row(other)?.get(tree)
          }
      }
    }

    if state.exchanges.get(exchange)?.status(now) != :open { continue }

    grown = access.varieties_grown(state, exchange)
    var kept: LastSpecies = if state.last_species.get(exchange) is some(known) {
      copy known
    } else {
      Map()
    }

    kept[name] = species
    kept.retain((variety, _) => grown.has(variety))
    state.last_species.put(exchange, Frozen.of(kept))
  }

  state.varieties.remove(name)
  prove every exchange: Text {
    if is_valid_exchange(old state, exchange) { is_valid_exchange(state, exchange) }
  } by {
    cases is_open(state, exchange, now)
  }
}

spec fn is_open(state: State, exchange: Str, now: Moment) -> Bool {
  state.exchanges.row(exchange)?.status(now) == :open
}

// An exchange that has closed doesn't hear of the change.
spec fn changes_only_tables(before: State, after: State, now: Moment) -> Bool {
  identical(after, State { ..before, varieties: after.varieties, last_species: after.last_species })
    and every exchange: Text {
      is_open(before, exchange, now)
        or identical(after.last_species.row(exchange), before.last_species.row(exchange))
    }
}
