import ./samples { sample_catalog, wishing }

test "a posted cutting with no pollinator is stranded, unless that check was waived" {
  posted = [Cutting { variety: "cox", donor: 0, status: :posted }]
  expect stranded(sample_catalog(), wishing(["cox"]), posted) == posted
  expect stranded(sample_catalog(), wishing(["cox"], waive: [:pollinator]), posted) == []
  expect stranded(sample_catalog(), wishing(["cox"], :variety("fiesta")), posted) == []
}
