// Decides which of a member's cuttings are still sent once donors have left. Like the deal, it's a
// pure function of the tables and the member's entry.
import ./catalog { Catalog, Name }
import ./deal { Cutting }
import ./entry { Entry }

// `has_left` says, for each place in the order of turns, whether that member has gone.
pub fn still_due(
  catalog: Catalog,
  entry: Entry,
  dealt: [Cutting],
  has_left: [Bool],
) -> List<Cutting> {
  var due = dealt.filter(cutting => not has_left[cutting.donor])

  // The deal has checked a whole share, and by the right tables even if they weren't kept.
  if due.size == dealt.size { return due }

  // One withholding may cause another, so this goes on until a pass finds none.
  loop {
    sources = pollen_sources(catalog, entry, due)
    kept = due.filter(cutting => {
      has_its_pair(dealt, due, cutting)
        and (waives_pollinator(entry, cutting.variety)
          or is_pollinated_by(catalog, sources, cutting.variety))
    })

    if kept.size == due.size { return due }
    due = kept
  }
}

fn has_its_pair(dealt: [Cutting], due: [Cutting], cutting: Cutting) -> Bool {
  dealt.all(other => {
    is_pair = other.partner_of == cutting.variety or cutting.partner_of == other.variety
    not is_pair or due.has(other)
  })
}

fn waives_pollinator(entry: Entry, name: Name) -> Bool {
  entry.wishes.any(wish => wish.waive.has(:pollinator) and wish.variety == name)
}

// The catalog's rows for the member's named trees, and for those cuttings that would thrive. An
// Orchard works out every variety in the tables, which is too slow for each parcel of a list.
fn pollen_sources(catalog: Catalog, entry: Entry, cuttings: [Cutting]) -> List<Int> {
  var stocks = Set<Name>(), sources = List<Int>()
  for tree in entry.trees {
    match tree {
      :species(species) => stocks.add(species)
      :variety(name) => if catalog.position(name) is some(row) {
        stocks.add(catalog.value_at(row).species)
        sources.push(row)
      }
    }
  }

  for cutting in cuttings {
    row = catalog.position(cutting.variety) else continue
    variety = catalog.value_at(row)
    if variety.coldest_zone <= entry.zone and variety.grafts_onto.any(stock => stocks.has(stock)) {
      sources.push(row)
    }
  }

  sources
}

fn is_pollinated_by(catalog: Catalog, sources: [Int], name: Name) -> Bool {
  row = catalog.position(name) else return false
  variety = catalog.value_at(row)
  variety.is_self_fertile
    or sources.any(source => source != row and catalog.value_at(source).pollinates(variety))
}
