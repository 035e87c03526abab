import ./samples { sample_catalog, wishing }

// These may be today's tables, for an exchange that an earlier version dealt.
test "if the tables have lost a variety, it's withheld only once one of the member's donors leaves" {
  entry = wishing([], :variety("cox"))
  dealt = [
    Cutting { variety: "deleted", donor: 0 },
    Cutting { variety: "fiesta", donor: 0 },
    Cutting { variety: "discovery", donor: 1 },
  ]

  expect as_they_stand(sample_catalog(), entry, dealt, [false, false, true]) == dealt
  expect as_they_stand(sample_catalog(), entry, dealt, [false, true, false]).map(it => it.status)
    == [:withheld, :due, :lost]
}

test "a posted cutting with no pollinator is stranded, unless that check was waived" {
  posted = [Cutting { variety: "cox", donor: 0, status: :posted }]
  expect stranded(sample_catalog(), wishing(["cox"]), posted) == posted
  expect stranded(sample_catalog(), wishing(["cox"], waive: [:pollinator]), posted) == []
  expect stranded(sample_catalog(), wishing(["cox"], :variety("fiesta")), posted) == []
}
