// What becomes of data that earlier versions saved. Two kinds need care, and the rest of the code
// calls them by the names below.
import ./catalog { Catalog }
import ./deal { Cutting }
import ./state { State }

// ## Tableless deals
// A tableless deal is one from before each deal saved the tables that it used. Today's tables stand
// in for those, although the curator may have changed or deleted any variety since. The deal went
// by the right ones, so a share isn't judged again until it loses a variety.

pub fn is_tableless(state: State, exchange: Str) -> Bool { not state.dealt_tables.has(exchange) }

pub fn stand_in_tables(state: State) -> Frozen<Catalog> {
  Frozen.of(state.varieties.all().to_map())
}

pub fn has_lost_no_variety(cuttings: [Cutting]) -> Bool {
  cuttings.all(cutting => cutting.is_coming() and cutting.replaces is none)
}

// ## Forgotten leavers
// A forgotten leaver is one whose rows were deleted before there was any mending. Their cuttings
// are still saved as due, and so are those that need them, though members have been shown that
// they're lost or withheld. Those losses stay, so a mending saves them and doesn't replace them.

// This is also true of any other leaver whose rows have gone, but nothing is due from them.
pub fn may_be_forgotten_leaver(state: State, exchange: Str, member: Str) -> Bool {
  not state.entries.has((exchange, member))
}
