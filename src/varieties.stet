// The routes for the curator's tables, which every member may read.
import error
import json { Json }
import server/http { Request, Response, SignedIn, Staff }
import server/verbs { Verbs }
import ./catalog { Catalog, Name, Variety }
import ./state { database }

pub fn add_routes(edit router: http.Router<Text>) {
  router.read("GET /varieties", list)

  // allow(mass-assignment): the curator sets every field of a variety.
  router.write("PUT /varieties/:name", save)
  router.write("DELETE /varieties/:name", delete)
}

data VarietyList is Json { varieties: Catalog }

fn list(_: SignedIn<Text>, request: Request) -> VarietyList {
  database.read(request, state => VarietyList { varieties: state.varieties.all().to_map() })
}

fn save(curator: Staff<Text>, request: Request, name: Name, variety: Variety) -> Response {
  database.write(request, curator, (state, tx) => {
    state.require_not_dealing(tx.now)
    state.varieties.put(name, variety)
    http.json_of(200, variety)
  })
}

fn delete(curator: Staff<Text>, request: Request, name: Name) -> Response {
  database.write(request, curator, (state, tx) => {
    state.require_not_dealing(tx.now)
    if not state.varieties.has(name) { fail error.not_found() }
    state.varieties.remove(name)
    http.empty(204)
  })
}
