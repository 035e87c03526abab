// Finds spare wood for the cuttings of one share that have fallen through.
import ./catalog { Catalog, Name }
import ./deal { Cutting }
import ./entry { Entry }
import ./orchard { Orchard }
import ./stock { Place, Spare }
import ./withholding

// `cuttings` are as they were `before`, except that some are lost. The result is the mended share.
// It has each variety once, so no two of its replacements need the same stick.
pub fn replace_fallen(
  catalog: Catalog,
  spare: Spare,
  place: Place,
  entry: Entry,
  before: [Cutting],
  cuttings: [Cutting],
) -> List<Cutting> {
  passed = List.filled_by(cuttings.size, at => {
    cutting = cuttings[at]
    if cutting == before[at] { return cutting }
    donor = spare.best_donor(cutting.variety, place) else return cutting
    Cutting { ..cutting, donor, status: :due }
  })

  // The same varieties are coming, so today's tables mustn't overrule an older deal's.
  if every at, cutting in passed { cutting.status == before[at].status } { return passed }

  // These are the partners that fell through, and whose wishes are still coming.
  partners = List.filled_by(passed.size, at => at).filter(at => {
    cuttings[at] != before[at]
      and passed.any(wish => wish.is_coming() and passed[at].partner_of == wish.variety)
  })

  offered = with_swaps(catalog, spare, place, entry, passed, partners)

  // A replacement that would be withheld at once isn't made.
  coming = withholding.safe_to_send(catalog, entry, offered, [])
  made = List.filled_by(cuttings.size, at => {
    if coming.has(offered[at]) { offered[at] } else { cuttings[at] }
  })

  withholding.withhold(catalog, entry, made)
}

// The choices may count on a cutting that turns out to have lost its pair, or on a partner that has
// a new donor but no pollinator. They're then made again without it.
//
// No other pollinator can fail a swap, since two cuttings that thrive and have pollen pollinate
// each other or neither does.
fn with_swaps(
  catalog: Catalog,
  spare: Spare,
  place: Place,
  entry: Entry,
  passed: [Cutting],
  partners: [Int],
) -> List<Cutting> {
  if partners.is_empty() { return passed }

  // This is by row of the catalog, and has none of the varieties that the share has already.
  var choice = catalog.map((name, _) => spare.sticks_for(name, place))
  for cutting in passed {
    if catalog.position(cutting.variety) is some(row) { choice[row] = 0 }
  }

  trees = Orchard(catalog, entry)
  var counted_on = passed.filter(cutting => cutting.is_coming())
  loop {
    var orchard = copy trees, sticks = copy choice, offered = copy passed
    for cutting in counted_on {
      if catalog.position(cutting.variety) is some(row) { orchard.graft(catalog, row) }
    }

    for at in partners {
      if counted_on.has(passed[at]) { continue }
      wanted = catalog.position(passed[at].partner_of else continue) else continue
      row = deal.find_partner(catalog, entry.wishes, orchard, wanted, other => sticks[other])
        else continue

      variety = catalog.key_at(row)
      offered[at] = Cutting {
        ..passed[at],
        variety,
        donor: spare.best_donor(variety, place) else panic("a partner has wood to spare"),
        status: :due,
        replaces: passed[at].replaces else passed[at].variety,
      }

      orchard.graft(catalog, row)
      sticks[row] = 0
    }

    reliable = counted_on.filter(cutting => {
      has_pair = offered.all(other => other.is_coming() or not other.is_paired_with(cutting))
      is_needy = partners.any(at => passed[at] == cutting)
        and needs_pollinator(catalog, entry, orchard, cutting.variety)
      cutting.status is :posted or (has_pair and not is_needy)
    })

    if reliable.size == counted_on.size { return offered }
    counted_on = reliable
  }
}

fn needs_pollinator(catalog: Catalog, entry: Entry, orchard: Orchard, name: Name) -> Bool {
  is_pollinated = catalog.position(name) is some(row) and orchard.is_pollinated[row]
  not is_pollinated and not withholding.waives_pollinator(entry, name)
}
