// Mends the shares once donors have run short or left. Like the deal, it's a pure function.
import ./catalog { Catalog, Name }
import ./deal { Cutting, Share }
import ./entry { Entry }
import ./replacements
import ./stock { Place, Spare }
import ./withholding

// Each list is in the order of turns. `unposted` is the most that can be due from each donor. A
// member who has left has no entry, no wood and an empty share.
pub fn mend(
  catalog: Catalog,
  entries: [Entry?],
  unposted: [Map<Name, Size>],
  shares: [Share],
  is_wood_fresh: Bool,
) -> List<Share> {
  // Each due cutting has to get its stick afresh, and those that don't have fallen through. So
  // those whose pair is posted come first, and then the earliest turns.
  var spare = Spare(unposted), mended = shares.map(share => with_nothing_due(share))
  for is_pair_posted in [true, false] {
    for place, share in shares {
      reserve(edit spare, share.cuttings, is_pair_posted, edit mended[place].cuttings)
    }
  }

  for place, share in shares {
    if mended[place] == share { continue }
    entry = entries[place] else panic("a member who has cuttings has an entry")
    mend_share(catalog, edit spare, place, entry, share, is_wood_fresh, edit mended[place])
  }

  mended
}

fn with_nothing_due(share: Share) -> Share {
  cuttings = share.cuttings.map(cutting => {
    if cutting.status is :due { Cutting { ..cutting, status: :lost } } else { cutting }
  })

  Share { ..share, cuttings }
}

// Makes cuttings due again as they were `before`, if their donors have the wood.
fn reserve(edit spare: Spare, before: [Cutting], is_pair_posted: Bool, edit cuttings: [Cutting]) {
  for at, cutting in before {
    if cutting.status is :due
        and before.any(other => other.status is :posted and other.is_paired_with(cutting))
          == is_pair_posted
        and spare.take_stick(cutting.donor, cutting.variety) {
      cuttings[at].status = :due
    }
  }
}

// The wood of a cutting that's withheld is spare for the shares that follow.
fn mend_share(
  catalog: Catalog,
  edit spare: Spare,
  place: Place,
  entry: Entry,
  before: Share,
  is_wood_fresh: Bool,
  edit share: Share,
) {
  cuttings = if is_wood_fresh {
    replacements.replace_fallen(catalog, spare, place, entry, before.cuttings, share.cuttings)
  } else {
    withholding.withhold(catalog, entry, share.cuttings)
  }

  spare.release(share.cuttings)
  spare.reserve(cuttings)
  share.missed.retain(miss => cuttings.all(cutting => cutting.variety != miss.variety))
  share.cuttings = cuttings
}
