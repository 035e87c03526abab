// Who may see what. Handlers look inside private rows only through these functions.
import error
import server/http
import server/private_rows
import ./entry { Entry }
import ./state { State }

pub fn own_entry(state: State, caller: http.SignedIn<Text>, exchange: Str) -> Entry {
  claim before private_rows.read_as(owner) { owner == caller.id }

  stored = error.found(state.entries.get((exchange, caller.id)))
  error.found(stored.read(private_rows.read_as(caller.id)))
}
