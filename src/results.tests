import ./samples { sample_catalog, wishing }

test "without its own tables, a share that's whole has nothing stranded" {
  var state = State {}
  entry = wishing(["cox"])
  cox = Cutting { variety: "cox", donor: 0, status: :posted }
  fiesta = Cutting { variety: "fiesta", donor: 1, partner_of: "cox" }

  // The curator has deleted every variety since the deal.
  expect stranded_in(state, "winter", entry, [cox, fiesta], [cox, fiesta]) == []
  expect stranded_in(state, "winter", entry, [cox, fiesta], [cox]) == [cox]

  state.dealt_tables.put("winter", Frozen.of(sample_catalog()))
  expect stranded_in(state, "winter", entry, [cox, fiesta], [cox, fiesta]) == []
}
