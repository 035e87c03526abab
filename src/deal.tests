import ./entry { Check, MaxCuttings, Sticks, Tree }
import ./samples { offering, rootstock, sample_catalog, wishing }

// Deals, and describes each share but the donor's. A "+" marks a partner.
fn dealt(offers: List<(Name, Sticks)>, members: [Entry]) -> List<Text> {
  shares = deal(sample_catalog(), members + [offering(offers)])
  shares[..members.size].map(share => {
    cuttings = share.cuttings.map(cutting => {
      if cutting.partner_of is none { "{cutting.variety}" } else { "+{cutting.variety}" }
    })

    (cuttings + share.missed.map(miss => "{miss.variety}:{miss.reason.name}")).join(" ")
  })
}

const every_check: List<Check> = [:hardiness, :graft, :pollinator]

expect deal(sample_catalog(), []) == []

test "turns go back and forth" {
  names: List<Name> = ["bramley", "comice", "cox", "discovery", "elstar", "late", "tender"]
  anyone = wishing(names, waive: every_check)
  shares = dealt(names.map(name => (name, 1)), [anyone, anyone, anyone])
  expect shares[0].starts_with("bramley late tender comice:no_wood")
  expect shares[1].starts_with("comice elstar bramley:no_wood")
  expect shares[2].starts_with("cox discovery bramley:no_wood")
}

test "a wish that fails a check is passed over, and the turn goes to the next wish" {
  picky = wishing(["deleted", "tender", "comice", "late", "bramley", "elstar"], :variety("cox"))
  offers: List<(Name, Sticks)> = [("tender", 1), ("comice", 1), ("late", 1), ("elstar", 1)]
  expect dealt(offers, [picky, wishing(["elstar"], :variety("cox"))]) == [
    "elstar deleted:unlisted tender:too_cold comice:incompatible late:no_pollinator bramley:no_wood",
    "elstar:no_wood",
  ]
}

test "a waiver lifts only its own check" {
  for (waived, reason) in [
    (Check.hardiness, "incompatible"),
    (Check.graft, "too_cold"),
    (Check.pollinator, "too_cold"),
  ] {
    expect dealt([("tender", 1)], [wishing(["tender"], :species("plum"), [waived])])
      == ["tender:{reason}"]
  }

  expect dealt([("tender", 1)], [wishing(["tender"], :species("plum"), [:hardiness, :graft])])
    == ["tender:no_pollinator"]
  expect dealt([("tender", 1)], [wishing(["tender"], :species("plum"), every_check)]) == ["tender"]
}

test "no partner is added for a wish that doesn't need one" {
  offers: List<(Name, Sticks)> = [("cox", 9), ("elstar", 9), ("victoria", 9)]
  members = [
    wishing(["cox"], :variety("discovery")),
    wishing(["victoria"], :species("plum")),
    wishing(["cox"], waive: [:pollinator]),
  ]

  expect dealt(offers, members) == ["cox", "victoria", "cox"]
}

test "a tree of the same variety is no pollinator" {
  expect dealt([("cox", 1)], [wishing(["cox"], :variety("cox"))]) == ["cox:no_pollinator"]
}

test "a partner is another of the member's wishes, or else the most plentiful that suits" {
  offers: List<(Name, Sticks)> = [("cox", 2), ("discovery", 2), ("elstar", 3), ("tender", 9)]
  expect dealt(offers, [wishing(["cox", "discovery"]), wishing(["cox"])])
    == ["cox +discovery", "cox +elstar"]
}

test "when the partners run out, the wish's own stick stays for someone who can use it" {
  needy = wishing(["cox"])
  expect dealt([("cox", 3), ("elstar", 1)], [needy, needy, wishing(["cox"], :variety("elstar"))])
    == ["cox +elstar", "cox:no_pollinator", "cox"]
}

test "a triploid that was passed over is granted once a later wish can pollinate it" {
  offers: List<(Name, Sticks)> = [("bramley", 1), ("cox", 1), ("elstar", 1)]
  expect dealt(offers, [wishing(["bramley"])]) == ["bramley:no_pollinator"]
  expect dealt(offers, [wishing(["bramley", "cox"])]) == ["cox +elstar bramley"]
}

test "a cutting that may not survive isn't counted on as a pollinator" {
  hopeful = Entry {
    ..wishing([]),
    wishes: [Wish { variety: "tender", waive: every_check }, Wish { variety: "cox" }],
  }

  expect dealt([("tender", 1), ("cox", 1)], [hopeful]) == ["tender cox:no_pollinator"]
}

fn with_room(max_cuttings: MaxCuttings, entry: Entry) -> Entry { Entry { ..entry, max_cuttings } }

test "once a member is full, the others carry on in the same order" {
  names: List<Name> = ["bramley", "comice", "cox", "discovery", "elstar", "late", "tender"]
  anyone = wishing(names, waive: every_check)
  shares = dealt(names.map(name => (name, 1)), [anyone, with_room(1, anyone), anyone])
  expect shares[0].starts_with("bramley elstar late comice:no_wood")
  expect shares[1].starts_with("comice bramley:no_room cox:no_room")
  expect shares[2].starts_with("cox discovery tender bramley:no_wood")
}

test "the wood that a full member leaves goes to another, whichever has the earlier turn" {
  offers: List<(Name, Sticks)> = [("cox", 2), ("elstar", 1)]
  eve = wishing(["cox", "elstar"], waive: [:pollinator])
  expect dealt(offers, [with_room(1, eve), eve]) == ["cox elstar:no_room", "cox elstar"]
  expect dealt(offers, [eve, with_room(1, eve)]) == ["cox elstar", "cox elstar:no_room"]
}

test "a full member misses a wish for want of room, unless it could never have been granted" {
  picky = wishing(["deleted", "tender", "comice", "late", "bramley", "elstar"], :variety("cox"))
  expect dealt([("late", 1), ("elstar", 1)], [with_room(1, picky)])
    == ["elstar deleted:unlisted tender:too_cold comice:incompatible late:no_room bramley:no_room"]
}

test "a pair that doesn't fit is passed over, and its wood stays for someone else" {
  offers: List<(Name, Sticks)> = [("cox", 1), ("elstar", 1), ("victoria", 1)]
  bo = Entry { ..wishing(["cox", "victoria"]), trees: [rootstock, :species("plum")] }
  eve = wishing(["cox"])
  expect dealt(offers, [with_room(1, bo), eve]) == ["victoria cox:no_room", "cox +elstar"]
  expect dealt(offers, [with_room(2, bo), eve]) == ["cox +elstar victoria:no_room", "cox:no_wood"]
  expect dealt(offers, [with_room(3, bo), eve]) == ["cox +elstar victoria", "cox:no_wood"]
}

test "with room for one more, only a wish that could have come with a partner is no_room" {
  bo = with_room(1, wishing(["cox", "late", "discovery"]))
  expect dealt([("cox", 1), ("elstar", 1), ("late", 1)], [bo])
    == ["cox:no_room late:no_pollinator discovery:no_wood"]
}

test "a wish that waives the pollinator check needs room only for itself" {
  bo = with_room(1, wishing(["cox", "elstar"], waive: [:pollinator]))
  expect dealt([("cox", 1), ("elstar", 1)], [bo]) == ["cox elstar:no_room"]
}

test "neither a tree nor a partner pollinates a variety of its own pollen group" {
  bo = wishing(["bing"], each(Tree.species("cherry"), Tree.variety("lambert")))
  offers: List<(Name, Sticks)> = [("bing", 1), ("lambert", 5)]
  expect dealt(offers + [("van", 1)], [bo]) == ["bing +van"]
  expect dealt(offers + [("wild", 1)], [bo]) == ["bing +wild"]
  expect dealt(offers, [bo]) == ["bing:no_pollinator"]
}

test "a self-fertile cutting needs no pollinator, and isn't one for the rest of its group" {
  bo = wishing(["stella", "bing"], :species("cherry"))
  expect dealt([("bing", 1), ("stella", 1)], [bo]) == ["stella bing:no_pollinator"]
}
