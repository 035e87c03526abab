// Step 2 of replacing a share's cuttings, which swaps partners for other varieties.
import ./catalog { Catalog, Name }
import ./deal { Cutting }
import ./entry { Entry }
import ./orchard { Orchard }
import ./promises { has_compatible_tree, has_received, is_fit_swap, survives_winter }
import ./stock { Place, Spare }
import ./withholding

// `partners` has the positions of those that fell through. One that step 1 has passed on is swapped
// only if it would have no pollinator.
//
// A new partner may count on the pollen of a cutting that turns out to have lost its pair, or of a
// passed-on partner with no pollinator. All the swaps are then chosen again without that pollen. No
// other pollinator can fail a swap, since two cuttings that thrive and have pollen pollinate each
// other or neither does.
pub fn swap_partners(
  catalog: Catalog,
  spare: Spare,
  place: Place,
  entry: Entry,
  partners: [Int],
  edit cuttings: List<Cutting>,
) {
  claim has_swaps_at(catalog, place, entry, old cuttings, partners, cuttings)

  if partners.is_empty() { return }

  (trees, wood) = (Orchard(catalog, entry), wood_for_swaps(catalog, spare, place, cuttings))
  var pollen_from = cuttings.filter(cutting => cutting.is_coming())
  loop {
    var orchard = with_grafts(catalog, trees, pollen_from)
    to_swap = partners.filter(at => not pollen_from.has(cuttings[at]))
    swapped = choose_swaps(catalog, spare, place, entry, cuttings, to_swap, wood, edit orchard)

    still_coming = pollen_from.filter(cutting => {
      is_barren_partner = partners.any(at => cuttings[at] == cutting)
        and needs_pollinator(catalog, entry, orchard, cutting.variety)
      cutting.status is :posted
        or (withholding.has_its_pair(swapped, cutting) and not is_barren_partner)
    })

    if still_coming.size == pollen_from.size {
      cuttings = swapped
      return
    }

    pollen_from = still_coming
  }
}

// The spare sticks by row of the catalog, with none of the varieties that the share has already.
fn wood_for_swaps(catalog: Catalog, spare: Spare, place: Place, cuttings: [Cutting]) -> List<Int> {
  claim is_new_to(cuttings, catalog, result)

  var wood = catalog.map((name, _) => spare.sticks_for(name, place))
  for cutting in cuttings {
    if catalog.position(cutting.variety) is some(row) { wood[row] = 0 }
  }

  wood
}

fn with_grafts(catalog: Catalog, trees: Orchard, cuttings: [Cutting]) -> Orchard {
  claim result.is_hardy == trees.is_hardy and result.is_graftable == trees.is_graftable

  var orchard = copy trees
  for cutting in cuttings {
    if catalog.position(cutting.variety) is some(row) { orchard.graft(catalog, row) }
  }

  orchard
}

// Finds a new partner for each of these positions as the deal would, and grafts it in the orchard.
fn choose_swaps(
  catalog: Catalog,
  spare: Spare,
  place: Place,
  entry: Entry,
  cuttings: [Cutting],
  positions: [Int],
  wood: [Int],
  edit orchard: Orchard,
) -> List<Cutting> {
  proved require is_new_to(cuttings, catalog, wood) and knows_what_thrives(catalog, entry, orchard)
  claim has_swaps_at(catalog, place, entry, cuttings, positions, result)

  var swapped = copy cuttings, wood_left = copy wood
  for at in positions {
    invariant is_new_to(cuttings, catalog, wood_left) and is_new_to(swapped, catalog, wood_left)

    old_partner = cuttings[at]
    wanted = catalog.position(old_partner.partner_of else continue) else continue
    row = deal.find_partner(catalog, entry.wishes, orchard, wanted, other => wood_left[other])
      else continue

    variety = catalog.key_at(row)
    swapped[at] = Cutting {
      ..old_partner,
      variety,
      donor: spare.best_donor(variety, place) else panic("a partner has wood to spare"),
      status: :due,
      replaces: old_partner.replaces else old_partner.variety,
    }

    orchard.graft(catalog, row)
    wood_left[row] = 0
  }

  swapped
}

fn needs_pollinator(catalog: Catalog, entry: Entry, orchard: Orchard, name: Name) -> Bool {
  is_pollinated = catalog.position(name) is some(row) and orchard.is_pollinated[row]
  not is_pollinated and not withholding.waives_pollinator(entry, name)
}

// ## What the claims above say

// Only the cuttings at these positions have changed, each to a fit variety that no other has.
pub spec fn has_swaps_at(
  catalog: Catalog,
  place: Int,
  entry: Entry,
  before: [Cutting],
  positions: [Int],
  after: [Cutting],
) -> Bool {
  before.size == after.size and every i, now in after {
    now == before[i]
      or (positions.has(i)
        and now.status is :due
        and now.donor != place
        and is_fit_swap(catalog, entry, before[i], now)
        and not has_received(before, now.variety)
        and every j, other in after { j == i or other.variety != now.variety })
  }
}

// There's wood in a row only if none of these cuttings is of its variety.
spec fn is_new_to(cuttings: [Cutting], catalog: Catalog, wood: [Int]) -> Bool {
  wood.size == catalog.size and every row in 0..catalog.size {
    if wood[row] > 0 { not has_received(cuttings, catalog.key_at(row)) }
  }
}

spec fn knows_what_thrives(catalog: Catalog, entry: Entry, orchard: Orchard) -> Bool {
  orchard.is_hardy.size == catalog.size
    and orchard.is_graftable.size == catalog.size
    and every row in 0..catalog.size {
      name = catalog.key_at(row)
      orchard.is_hardy[row] == survives_winter(catalog, entry, name)
        and orchard.is_graftable[row] == has_compatible_tree(catalog, entry, name)
    }
}
