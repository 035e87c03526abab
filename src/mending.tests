import ./deal { Miss }
import ./entry { Wish }
import ./samples { sample_catalog, wishing }

// The share is at place 0, and the spare wood at place 3. These two donors have none to spare.
const stays = 1
const leaves = 2

fn dealt(variety: Name, donor: Place, partner_of: Name? = none) -> Cutting {
  Cutting { variety, donor, partner_of }
}

fn mend_one(share: Share, spare: List<(Name, Size)>, wishes: [Wish] = []) -> Share {
  entry = Entry { ..wishing([]), wishes }
  kept = share.cuttings.filter(cutting => cutting.donor == stays)
  wood: List<Map<Name, Size>> = [
    Map(),
    Map.of(kept, cutting => (cutting.variety, 1)),
    Map(),
    Map.of_pairs(spare),
  ]
  shares = [share] + List.filled(3, Share {})
  mend(sample_catalog(), [entry, entry, none, entry], wood, shares, true)[0]
}

fn statuses(cuttings: [Cutting], spare: List<(Name, Size)>) -> Text {
  described(mend_one(Share { cuttings }, spare).cuttings)
}

fn described(cuttings: [Cutting]) -> Text {
  cuttings.map(cutting => "{cutting.variety}:{cutting.status.name}").join(" ")
}

test "a swap is the highest wish that passes every check, and that's no longer missed" {
  missed = ["tender", "elstar"].map(variety => Miss { variety, reason: :no_wood })
  share = Share { cuttings: [dealt("cox", stays), dealt("discovery", leaves, "cox")], missed }
  wishes = [Wish { variety: "tender", waive: [:hardiness] }, Wish { variety: "elstar" }]
  mended = mend_one(share, [("tender", 9), ("gala", 5), ("elstar", 1)], wishes)
  expect mended.cuttings[1] == Cutting { ..dealt("elstar", 3, "cox"), replaces: "discovery" }
  expect mended.missed == missed[..1]
}

test "a swap isn't one of the share's cuttings, even a lost one" {
  lost = Cutting { ..dealt("gala", leaves), status: :lost }
  expect statuses([dealt("cox", stays), dealt("discovery", leaves, "cox"), lost], [("gala", 5)])
    == "cox:withheld discovery:lost gala:lost"
}

test "a posted wish gets a new partner, and a partner whose wish is lost isn't swapped" {
  posted = Cutting { ..dealt("cox", leaves), status: :posted }
  partner = dealt("discovery", leaves, "cox")
  expect statuses([posted, partner], [("gala", 5)]) == "cox:posted gala:due"
  expect statuses([dealt("cox", leaves), partner], [("gala", 5)]) == "cox:lost discovery:lost"
}

test "a swap withholds what only the old partner pollinated" {
  cuttings = [
    dealt("bramley", stays),
    dealt("falstaff", leaves, "bramley"),
    dealt("discovery", stays),
  ]
  expect statuses(cuttings, [("scrumptious", 1)])
    == "bramley:due scrumptious:due discovery:withheld"
}

test "a triploid's new partner may count on a cutting that it pollinates in turn" {
  cuttings = [dealt("bramley", stays), dealt("falstaff", leaves, "bramley"), dealt("cox", stays)]
  expect statuses(cuttings, [("gala", 1)]) == "bramley:due gala:due cox:due"
}

test "a partner that would be withheld gives way to the next choice" {
  cuttings = [
    dealt("cox", leaves),
    dealt("discovery", stays, "cox"),
    dealt("bramley", stays),
    dealt("elstar", leaves, "bramley"),
  ]

  spare: List<(Name, Size)> = each([("gala", 9), ("falstaff", 1)], [("elstar", 9), ("falstaff", 1)])
  expect statuses(cuttings, spare) == "cox:lost discovery:withheld bramley:due falstaff:due"
}

test "a swap that would be withheld leaves its variety for the next partner" {
  cuttings = [
    dealt("bramley", stays),
    dealt("falstaff", leaves, "bramley"),
    dealt("cox", stays),
    dealt("discovery", leaves, "cox"),
  ]

  expect statuses(cuttings, [("gala", 1)]) == "bramley:withheld falstaff:lost cox:due gala:due"
}

// ## Trying again

// Bo has the first turn and Eve the second. The donors are at places 2 to 4.
fn mend_two(
  bo: [Cutting],
  eve: [Cutting],
  wood: List<(Name, Size)>,
  is_wood_fresh: Bool = true,
) -> List<Text> {
  entry = wishing([])
  shares = [Share { cuttings: bo }, Share { cuttings: eve }] + List.filled(3, Share {})
  kept: Map<Name, Size> =
    Map.of((bo + eve).filter(cutting => cutting.donor == keeper), it => (it.variety, 1))
  unposted: List<Map<Name, Size>> = [Map(), Map(), Map(), kept, Map.of_pairs(wood)]
  mend(sample_catalog(), [entry, entry, none, entry, entry], unposted, shares, is_wood_fresh)[..2]
    .map(share => described(share.cuttings))
}

// This donor has just one stick of each variety that they were asked for.
const keeper = 3

test "freed wood replaces nothing once it's stale" {
  bo = [dealt("cox", leaves), dealt("gala", keeper, "cox")]
  eve = [dealt("cox", keeper), dealt("elstar", leaves, "cox")]
  expect mend_two(bo, eve, [], is_wood_fresh: false)
    == ["cox:lost gala:withheld", "cox:withheld elstar:lost"]
}

test "a withheld cutting doesn't come back once its stick has gone to another" {
  bo = [dealt("elstar", leaves), dealt("gala", keeper, "elstar")]
  eve = [
    dealt("cox", leaves),
    dealt("gala", leaves, "cox"),
    dealt("bramley", leaves),
    dealt("elstar", keeper, "bramley"),
  ]
  expect mend_two(bo, eve, [("cox", 1)])
    == ["elstar:lost gala:withheld", "cox:due gala:due bramley:lost elstar:withheld"]
}

test "what an earlier mending withheld doesn't come back with the rest" {
  earlier = Cutting { ..dealt("bramley", 4), status: :withheld }
  bo = [dealt("cox", leaves), dealt("falstaff", keeper, "cox"), earlier]
  eve = [dealt("discovery", leaves), dealt("cox", keeper, "discovery")]
  expect mend_two(bo, eve, [("bramley", 1)])[0] == "cox:due falstaff:due bramley:withheld"
}

test "a swap stays when the first partner's wood is freed, which another pair may then have" {
  bo = [
    dealt("cox", 4),
    dealt("gala", leaves, "cox"),
    dealt("elstar", keeper),
    dealt("scrumptious", leaves, "elstar"),
  ]

  eve = [dealt("bramley", leaves), dealt("gala", keeper, "bramley")]
  expect mend_two(bo, eve, [("cox", 1), ("discovery", 1)])[0]
    == "cox:due discovery:due elstar:due gala:due"
}
