// Replaces the cuttings of one share that have fallen through, by README.md's three steps.
//
// In this file, `before` is the share as the mending found it. So a cutting that was due then, and
// is lost or withheld now, was dropped by this mending. No other is ever brought back.
import ./catalog { Catalog }
import ./deal { Cutting }
import ./entry { Entry }
import ./promises {
  has_each_variety_once, has_fit_swaps, is_being_mended, is_kept_or_withheld, is_mended_from,
  keeps_promises,
}
import ./stock { Place, Spare }
import ./swaps
import ./withholding

// `cuttings` are what the mending has made of the share so far. The result has each variety once,
// so no two of its replacements need the same stick.
pub fn replace_fallen(
  catalog: Catalog,
  spare: Spare,
  place: Place,
  entry: Entry,
  before: [Cutting],
  cuttings: [Cutting],
) -> List<Cutting> {
  proved require is_being_mended(catalog, place, entry, before, cuttings)
  claim is_being_mended(catalog, place, entry, before, result)
  claim if keeps_promises(catalog, place, entry, before) {
    keeps_promises(catalog, place, entry, result)
  }

  claim every i, was in before {
    if is_kept_or_withheld(was, cuttings[i]) { is_kept_or_withheld(was, result[i]) }
  }

  var proposed = copy cuttings
  bring_back_withheld(spare, before, edit proposed)

  // Step 1: a lost cutting passes to another donor.
  pass_to_other_donors(spare, place, before, edit proposed)
  prove is_being_mended(catalog, place, entry, before, proposed)

  // No variety has gone, so there's nothing to check. A tableless deal relies on this
  // (older_data.stet).
  if differs_only_in_donors(before, proposed) { return proposed }

  // Step 2: failing that, a partner whose wish is still coming is swapped.
  partners = partners_to_replace(before, cuttings, proposed)
  swaps.swap_partners(catalog, spare, place, entry, partners, edit proposed)

  // Step 3: the rest stay lost, and whatever needs them is withheld.
  replaced = without_failures(catalog, entry, cuttings, proposed)
  prove every i, was in before {
    if is_kept_or_withheld(was, cuttings[i]) { is_kept_or_withheld(was, replaced[i]) }
  }

  prove is_mended_from(before, replaced)
  prove has_fit_swaps(catalog, entry, before, replaced)
  prove is_being_mended(catalog, place, entry, before, replaced)
  prove if has_each_variety_once(before) { has_each_variety_once(replaced) }
  withholding.withhold(catalog, entry, replaced)
}

// An earlier try at this share may have withheld a cutting. It gets another chance, but only from
// its own donor.
fn bring_back_withheld(spare: Spare, before: [Cutting], edit cuttings: [Cutting]) {
  require before.size == cuttings.size
  claim every i, was in old cuttings {
    cuttings[i] == was
      or (before[i].status is :due
        and was.status is :withheld
        and cuttings[i] == Cutting { ..was, status: :due })
  }

  for at, edit cutting in cuttings {
    if before[at].status is not :due or cutting.status is not :withheld { continue }
    if spare.has_stick(cutting.donor, cutting.variety) { cutting.status = :due }
  }
}

fn pass_to_other_donors(spare: Spare, place: Place, before: [Cutting], edit cuttings: [Cutting]) {
  require before.size == cuttings.size
  claim every i, was in old cuttings {
    cuttings[i] == was
      or (has_fallen(before[i], was)
        and cuttings[i] == Cutting { ..was, status: :due, donor: cuttings[i].donor }
        and cuttings[i].donor != place)
  }

  for at, edit cutting in cuttings {
    if not has_fallen(before[at], cutting) { continue }
    cutting.donor = spare.best_donor(cutting.variety, place) else continue
    cutting.status = :due
  }
}

fn has_fallen(before: Cutting, now: Cutting) -> Bool {
  before.status is :due and now.status is :lost
}

fn differs_only_in_donors(before: [Cutting], now: [Cutting]) -> Bool {
  every at, cutting in now {
    cutting.status == before[at].status and cutting.variety == before[at].variety
  }
}

// The positions of the partners that have fallen through, and whose wishes would be coming.
fn partners_to_replace(before: [Cutting], cuttings: [Cutting], proposed: [Cutting]) -> List<Int> {
  List.filled_by(cuttings.size, at => at).filter(at => {
    has_fallen(before[at], cuttings[at])
      and proposed.any(wish => wish.is_coming() and cuttings[at].partner_of == wish.variety)
  })
}

// A replacement that would be withheld at once isn't made, so that cutting stays as it was.
fn without_failures(
  catalog: Catalog,
  entry: Entry,
  cuttings: [Cutting],
  proposed: [Cutting],
) -> List<Cutting> {
  require cuttings.size == proposed.size
  claim result.size == proposed.size
  claim every i, cutting in result { cutting == proposed[i] or cutting == cuttings[i] }

  var checked = withholding.withhold(catalog, entry, proposed)
  for at, edit cutting in checked {
    if not cutting.is_coming() { cutting = cuttings[at] }
  }

  checked
}
