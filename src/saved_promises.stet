// What the saved rows promise each member. The deal knows a member by their place in the order of
// turns, and these know them by their id, as the routes do. They're only for claims.
import server/private_rows { Private }
import ./entry { Entry }
import ./state { State }

spec fn inside<T: Copy>(row: Private<T>?) -> T? {
  stored = try row
  stored.read(private_rows.read_as(stored.owner))
}

pub spec fn saved_entry(state: State, exchange: Str, member: Str) -> Entry? {
  inside(state.entries.row((exchange, member)))
}
