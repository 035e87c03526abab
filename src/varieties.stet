// The routes for the curator's tables, which every member may read.
import error
import json { Json }
import server/http { Request, Response, SignedIn, Staff }
import server/verbs { Verbs }
import ./access
import ./catalog { Catalog, LastSpecies, Name, Variety }
import ./state { database, State }

pub fn add_routes(edit router: http.Router<Text>) {
  router.read("GET /varieties", list)

  // allow(mass-assignment): the curator sets every field of a variety.
  router.write("PUT /varieties/:name", save)
  router.write("DELETE /varieties/:name", delete)
}

data VarietyList is Json { varieties: Catalog }

fn list(_: SignedIn<Text>, request: Request) -> VarietyList {
  database.read(request, state => VarietyList { varieties: state.varieties.all().to_map() })
}

fn save(curator: Staff<Text>, request: Request, name: Name, variety: Variety) -> Response {
  database.write(request, curator, (state, tx) => {
    state.require_not_dealing(tx.now)
    state.varieties.put(name, variety)
    http.json_of(200, variety)
  })
}

fn delete(curator: Staff<Text>, request: Request, name: Name) -> Response {
  database.write(request, curator, (state, tx) => {
    state.require_not_dealing(tx.now)
    keep_species(edit state, tx.now, name, error.found(state.varieties.get(name)).species)
    state.varieties.remove(name)
    http.empty(204)
  })
}

// Each open exchange keeps the species of a deleted variety, so that its trees still take grafts.
// It keeps just those that its entries name, or every deletion would make the store grow.
fn keep_species(edit state: State, now: Moment, name: Name, species: Name) {
  for exchange in state.exchanges.all().keys() {
    if state.exchanges.get(exchange)?.status(now) != :open { continue }

    grown = access.varieties_grown(state, exchange)
    var kept: LastSpecies = copy state.last_species_in(exchange)
    kept[name] = species
    kept.retain((variety, _) => grown.has(variety))
    state.last_species.put(exchange, Frozen.of(kept))
  }
}
