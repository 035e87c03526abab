// Finds spare wood for the cuttings of one share that have fallen through.
import ./catalog { Catalog, Name }
import ./deal { Cutting }
import ./entry { Entry }
import ./orchard { Orchard }
import ./promises {
  has_each_variety_once, has_fit_swaps, has_no_own_wood, has_received, is_being_mended, is_fit_swap,
  is_kept_or_withheld, is_mended_from, keeps_promises,
}
import ./stock { Place, Spare }
import ./withholding

// `cuttings` are what this mending has made so far of those `before` it. It replaces those that it
// has lost, and brings back those that it has withheld, if it can. The result has each variety
// once, so no two of its replacements need the same stick.
pub fn replace_fallen(
  catalog: Catalog,
  spare: Spare,
  place: Place,
  entry: Entry,
  before: [Cutting],
  cuttings: [Cutting],
) -> List<Cutting> {
  proved require is_being_mended(catalog, place, entry, before, cuttings)
  claim is_being_mended(catalog, place, entry, before, result)
  claim if keeps_promises(catalog, place, entry, before) {
    keeps_promises(catalog, place, entry, result)
  }

  claim every i, was in before {
    if is_kept_or_withheld(was, cuttings[i]) { is_kept_or_withheld(was, result[i]) }
  }

  passed = List.filled_by(cuttings.size, at => {
    cutting = cuttings[at]
    match (before[at].status, cutting.status) {
      (:due, :lost) => {
        donor = spare.best_donor(cutting.variety, place) else return cutting
        Cutting { ..cutting, donor, status: :due }
      }
      (:due, :withheld) if spare.has_stick(cutting.donor, cutting.variety) => Cutting {
        ..cutting,
        status: :due,
      }
      else => cutting
    }
  })

  prove every i, was in cuttings {
    passed[i] == was
      or (before[i].status is :due
        and passed[i] == Cutting { ..was, status: :due, donor: passed[i].donor }
        and (passed[i].donor == was.donor or (was.status is :lost and passed[i].donor != place)))
  }

  prove is_being_mended(catalog, place, entry, before, passed)

  // The same varieties are coming, so today's tables mustn't overrule an older deal's.
  if every at, cutting in passed {
    cutting.status == before[at].status and cutting.variety == before[at].variety
  } {
    return passed
  }

  // These are the partners that fell through, and whose wishes are still coming.
  partners = List.filled_by(passed.size, at => at).filter(at => {
    before[at].status is :due
      and cuttings[at].status is :lost
      and passed.any(wish => wish.is_coming() and passed[at].partner_of == wish.variety)
  })

  offered = with_swaps(catalog, spare, place, entry, passed, partners)

  // A replacement that would be withheld at once isn't made.
  checked = withholding.withhold(catalog, entry, offered)
  made = List.filled_by(cuttings.size, at => {
    if checked[at].is_coming() { offered[at] } else { cuttings[at] }
  })

  prove every i, was in before {
    if is_kept_or_withheld(was, cuttings[i]) { is_kept_or_withheld(was, made[i]) }
  }

  prove is_mended_from(before, made)
  prove has_fit_swaps(catalog, entry, before, made)
  prove is_being_mended(catalog, place, entry, before, made)
  prove if has_each_variety_once(before) { has_each_variety_once(made) }
  withholding.withhold(catalog, entry, made)
}

// The choices may count on a cutting that turns out to have lost its pair, or on a partner that has
// a new donor but no pollinator. They're then made again without it.
//
// No other pollinator can fail a swap, since two cuttings that thrive and have pollen pollinate
// each other or neither does.
fn with_swaps(
  catalog: Catalog,
  spare: Spare,
  place: Place,
  entry: Entry,
  passed: [Cutting],
  partners: [Int],
) -> List<Cutting> {
  claim has_swaps_at(catalog, place, entry, passed, partners, result)

  if partners.is_empty() { return passed }

  // This is by row of the catalog, and has none of the varieties that the share has already.
  var choice = catalog.map((name, _) => spare.sticks_for(name, place))
  for cutting in passed {
    if catalog.position(cutting.variety) is some(row) { choice[row] = 0 }
  }

  prove every row in 0..catalog.size {
    if choice[row] > 0 { not has_received(passed, catalog.key_at(row)) }
  }

  trees = Orchard(catalog, entry)
  var counted_on = passed.filter(cutting => cutting.is_coming())
  loop {
    var orchard = copy trees, sticks = copy choice, offered = copy passed
    for cutting in counted_on {
      if catalog.position(cutting.variety) is some(row) { orchard.graft(catalog, row) }
    }

    for at in partners {
      invariant sticks.size == catalog.size and every row in 0..catalog.size {
        name = catalog.key_at(row)
        if sticks[row] > 0 {
          not has_received(passed, name) and not has_received(offered, name)
        }
      }

      if counted_on.has(passed[at]) { continue }
      wanted = catalog.position(passed[at].partner_of else continue) else continue
      row = deal.find_partner(catalog, entry.wishes, orchard, wanted, other => sticks[other])
        else continue

      variety = catalog.key_at(row)
      offered[at] = Cutting {
        ..passed[at],
        variety,
        donor: spare.best_donor(variety, place) else panic("a partner has wood to spare"),
        status: :due,
        replaces: passed[at].replaces else passed[at].variety,
      }

      orchard.graft(catalog, row)
      sticks[row] = 0
    }

    reliable = counted_on.filter(cutting => {
      has_pair = withholding.has_its_pair(offered, cutting)
      is_needy = partners.any(at => passed[at] == cutting)
        and needs_pollinator(catalog, entry, orchard, cutting.variety)
      cutting.status is :posted or (has_pair and not is_needy)
    })

    if reliable.size == counted_on.size { return offered }
    counted_on = reliable
  }
}

// Only the cuttings at these positions have changed, each to a fit variety that no other has.
spec fn has_swaps_at(
  catalog: Catalog,
  place: Int,
  entry: Entry,
  before: [Cutting],
  positions: [Int],
  after: [Cutting],
) -> Bool {
  before.size == after.size and every i, now in after {
    now == before[i]
      or (positions.has(i)
        and now.status is :due
        and now.donor != place
        and is_fit_swap(catalog, entry, before[i], now)
        and not has_received(before, now.variety)
        and every j, other in after { j == i or other.variety != now.variety })
  }
}

fn needs_pollinator(catalog: Catalog, entry: Entry, orchard: Orchard, name: Name) -> Bool {
  is_pollinated = catalog.position(name) is some(row) and orchard.is_pollinated[row]
  not is_pollinated and not withholding.waives_pollinator(entry, name)
}
