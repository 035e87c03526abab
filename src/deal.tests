import ./catalog { Variety }
import ./entry { Check, MaxCuttings, Sticks, Tree }
import ./samples { cherry, sample_catalog }

fn donor(offers: List<(Name, Sticks)>) -> Entry {
  Entry { ship_to: "the hall", zone: 6, offers: Map.of_pairs(offers) }
}

fn member(tree: Tree, wishes: [Name], waive: List<Check> = []) -> Entry {
  Entry {
    ship_to: "the hall",
    zone: 6,
    trees: [tree],
    wishes: wishes.map(variety => Wish { variety, waive }),
  }
}

// Deals, and describes each share but the donor's. A "+" marks a partner.
fn dealt(offers: List<(Name, Sticks)>, members: [Entry]) -> List<Text> {
  dealt_by(sample_catalog(), offers, members)
}

fn dealt_by(catalog: Catalog, offers: List<(Name, Sticks)>, members: [Entry]) -> List<Text> {
  shares = deal(catalog, members + [donor(offers)])
  shares[..members.size].map(share => {
    cuttings = share.cuttings.map(cutting => {
      if cutting.partner_of is none { "{cutting.variety}" } else { "+{cutting.variety}" }
    })

    (cuttings + share.missed.map(miss => "{miss.variety}:{miss.reason.name}")).join(" ")
  })
}

const rootstock: Tree = :species("apple")
const every_check: List<Check> = [:hardiness, :graft, :pollinator]

expect deal(sample_catalog(), []) == []

test "turns go back and forth" {
  names: List<Name> = ["bramley", "comice", "cox", "discovery", "fiesta", "late", "tender"]
  anyone = member(rootstock, names, every_check)
  shares = dealt(names.map(name => (name, 1)), [anyone, anyone, anyone])
  expect shares[0].starts_with("bramley late tender comice:no_wood")
  expect shares[1].starts_with("comice fiesta bramley:no_wood")
  expect shares[2].starts_with("cox discovery bramley:no_wood")
}

test "a wish that fails a check is passed over, and the turn goes to the next wish" {
  picky = member(:variety("cox"), ["deleted", "tender", "comice", "late", "bramley", "fiesta"])
  offers: List<(Name, Sticks)> = [("tender", 1), ("comice", 1), ("late", 1), ("fiesta", 1)]
  expect dealt(offers, [picky, member(:variety("cox"), ["fiesta"])]) == [
    "fiesta deleted:unlisted tender:too_cold comice:incompatible late:no_pollinator bramley:no_wood",
    "fiesta:no_wood",
  ]
}

test "a waiver lifts only its own check" {
  for (waived, reason) in [
    (Check.hardiness, "incompatible"),
    (Check.graft, "too_cold"),
    (Check.pollinator, "too_cold"),
  ] {
    expect dealt([("tender", 1)], [member(:species("plum"), ["tender"], [waived])])
      == ["tender:{reason}"]
  }

  expect dealt([("tender", 1)], [member(:species("plum"), ["tender"], [:hardiness, :graft])])
    == ["tender:no_pollinator"]
  expect dealt([("tender", 1)], [member(:species("plum"), ["tender"], every_check)]) == ["tender"]
}

test "no partner is added for a wish that doesn't need one" {
  offers: List<(Name, Sticks)> = [("cox", 9), ("fiesta", 9), ("victoria", 9)]
  members = [
    member(:variety("discovery"), ["cox"]),
    member(:species("plum"), ["victoria"]),
    member(rootstock, ["cox"], [:pollinator]),
  ]

  expect dealt(offers, members) == ["cox", "victoria", "cox"]
}

test "a tree of the same variety is no pollinator" {
  expect dealt([("cox", 1)], [member(:variety("cox"), ["cox"])]) == ["cox:no_pollinator"]
}

test "a partner is another of the member's wishes, or else the most plentiful that suits" {
  offers: List<(Name, Sticks)> = [("cox", 2), ("discovery", 2), ("fiesta", 3), ("tender", 9)]
  expect dealt(offers, [member(rootstock, ["cox", "discovery"]), member(rootstock, ["cox"])])
    == ["cox +discovery", "cox +fiesta"]
}

test "when the partners run out, the wish's own stick stays for someone who can use it" {
  needy = member(rootstock, ["cox"])
  expect dealt([("cox", 3), ("fiesta", 1)], [needy, needy, member(:variety("fiesta"), ["cox"])])
    == ["cox +fiesta", "cox:no_pollinator", "cox"]
}

test "a triploid that was passed over is granted once a later wish can pollinate it" {
  offers: List<(Name, Sticks)> = [("bramley", 1), ("cox", 1), ("fiesta", 1)]
  expect dealt(offers, [member(rootstock, ["bramley"])]) == ["bramley:no_pollinator"]
  expect dealt(offers, [member(rootstock, ["bramley", "cox"])]) == ["cox +fiesta bramley"]
}

test "a cutting that may not survive isn't counted on as a pollinator" {
  hopeful = Entry {
    ..member(rootstock, []),
    wishes: [Wish { variety: "tender", waive: every_check }, Wish { variety: "cox" }],
  }

  expect dealt([("tender", 1), ("cox", 1)], [hopeful]) == ["tender cox:no_pollinator"]
}

fn with_room(max_cuttings: MaxCuttings, entry: Entry) -> Entry { Entry { ..entry, max_cuttings } }

test "once a member is full, the others carry on in the same order" {
  names: List<Name> = ["bramley", "comice", "cox", "discovery", "fiesta", "late", "tender"]
  anyone = member(rootstock, names, every_check)
  shares = dealt(names.map(name => (name, 1)), [anyone, with_room(1, anyone), anyone])
  expect shares[0].starts_with("bramley fiesta late comice:no_wood")
  expect shares[1].starts_with("comice bramley:no_room cox:no_room")
  expect shares[2].starts_with("cox discovery tender bramley:no_wood")
}

test "the wood that a full member leaves goes to another, whichever has the earlier turn" {
  offers: List<(Name, Sticks)> = [("cox", 2), ("fiesta", 1)]
  eve = member(rootstock, ["cox", "fiesta"], [:pollinator])
  expect dealt(offers, [with_room(1, eve), eve]) == ["cox fiesta:no_room", "cox fiesta"]
  expect dealt(offers, [eve, with_room(1, eve)]) == ["cox fiesta", "cox fiesta:no_room"]
}

test "a full member misses a wish for want of room, unless it could never have been granted" {
  picky = member(:variety("cox"), ["deleted", "tender", "comice", "late", "bramley", "fiesta"])
  expect dealt([("late", 1), ("fiesta", 1)], [with_room(1, picky)])
    == ["fiesta deleted:unlisted tender:too_cold comice:incompatible late:no_room bramley:no_room"]
}

test "a pair that doesn't fit is passed over, and its wood stays for someone else" {
  offers: List<(Name, Sticks)> = [("cox", 1), ("fiesta", 1), ("victoria", 1)]
  bo = Entry { ..member(rootstock, ["cox", "victoria"]), trees: [rootstock, :species("plum")] }
  eve = member(rootstock, ["cox"])
  expect dealt(offers, [with_room(1, bo), eve]) == ["victoria cox:no_room", "cox +fiesta"]
  expect dealt(offers, [with_room(2, bo), eve]) == ["cox +fiesta victoria:no_room", "cox:no_wood"]
  expect dealt(offers, [with_room(3, bo), eve]) == ["cox +fiesta victoria", "cox:no_wood"]
}

test "with room for one more, only a wish that could have come with a partner is no_room" {
  bo = with_room(1, member(rootstock, ["cox", "late", "discovery"]))
  expect dealt([("cox", 1), ("fiesta", 1), ("late", 1)], [bo])
    == ["cox:no_room late:no_pollinator discovery:no_wood"]
}

test "a wish that waives the pollinator check needs room only for itself" {
  bo = with_room(1, member(rootstock, ["cox", "fiesta"], [:pollinator]))
  expect dealt([("cox", 1), ("fiesta", 1)], [bo]) == ["cox fiesta:no_room"]
}

fn cherries() -> Catalog {
  Map.of_pairs([
    ("bing", cherry("s3-s4")),
    ("lambert", cherry("s3-s4")),
    ("stella", Variety { ..cherry("s3-s4"), is_self_fertile: true }),
    ("van", cherry("s1-s3")),
    ("wild", cherry(none)),
  ])
}

test "neither a tree nor a partner pollinates a variety of its own pollen group" {
  bo = member(each(Tree.species("cherry"), Tree.variety("lambert")), ["bing"])
  offers: List<(Name, Sticks)> = [("bing", 1), ("lambert", 5)]
  expect dealt_by(cherries(), offers + [("van", 1)], [bo]) == ["bing +van"]
  expect dealt_by(cherries(), offers + [("wild", 1)], [bo]) == ["bing +wild"]
  expect dealt_by(cherries(), offers, [bo]) == ["bing:no_pollinator"]
}

test "a self-fertile cutting needs no pollinator, and isn't one for the rest of its group" {
  bo = member(:species("cherry"), ["stella", "bing"])
  expect dealt_by(cherries(), [("bing", 1), ("stella", 1)], [bo]) == ["stella bing:no_pollinator"]
}
