import ./entry { Wish }
import ./samples { sample_catalog }

// These may be today's tables, for an exchange that an earlier version dealt.
test "if the tables have lost a variety, it's withheld only once one of the member's donors leaves" {
  entry = Entry { ship_to: "the hall", zone: 6, trees: [:variety("cox")] }
  dealt = [
    Cutting { variety: "deleted", donor: 0 },
    Cutting { variety: "fiesta", donor: 0 },
    Cutting { variety: "discovery", donor: 1 },
  ]

  expect still_coming(sample_catalog(), entry, dealt, [false, false, true]) == dealt
  expect still_coming(sample_catalog(), entry, dealt, [false, true, false]) == dealt[1..2]
}

test "a posted cutting with no pollinator is stranded, unless that check was waived" {
  posted = [Cutting { variety: "cox", donor: 0, status: :posted }]
  entry = Entry { ship_to: "the hall", zone: 6, trees: [:species("apple")] }
  waived = Entry { ..entry, wishes: [Wish { variety: "cox", waive: [:pollinator] }] }
  expect stranded(sample_catalog(), entry, posted) == posted
  expect stranded(sample_catalog(), waived, posted) == []
  expect stranded(sample_catalog(), Entry { ..entry, trees: [:variety("fiesta")] }, posted) == []
}
