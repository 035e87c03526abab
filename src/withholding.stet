// Decides which of a member's cuttings are still sent once others have fallen through. Like the
// deal, it's a pure function of the tables and the member's entry.
import ./catalog { Catalog, Name }
import ./deal { Cutting }
import ./entry { Entry }
import ./promises {
  can_pollinate, grows_species, has_all_it_needs, has_pollinator, is_lost, is_safe_as_saved,
  is_safe_to_send, is_sent, is_stranded, only_drops, thrives,
}

// The cuttings that are posted, or still due. `has_left` says, for each place in the order of
// turns, whether that member has gone.
pub fn still_coming(
  catalog: Catalog,
  entry: Entry,
  dealt: [Cutting],
  has_left: [Bool],
) -> List<Cutting> {
  claim result == dealt.filter(cutting => is_sent(catalog, entry, dealt, has_left, cutting))

  claim every cutting in dealt { cutting.status is not :posted or result.has(cutting) }

  // Nothing is sent without its pair or a pollinator, or by a donor who has left.
  claim if is_safe_as_saved(catalog, entry, dealt)
      or any cutting in dealt { is_lost(has_left, cutting) } {
    is_safe_to_send(catalog, entry, dealt, has_left, result)
  }

  // The deal or the last mending has checked the share as it's saved, and by the right tables even
  // if they weren't kept.
  if not dealt.any(cutting => has_lost_donor(has_left, cutting)) {
    return dealt.filter(cutting => cutting.is_coming())
  }

  coming = safe_to_send(catalog, entry, dealt, has_left)
  prove every cutting in dealt {
    coming.has(cutting) == is_sent(catalog, entry, dealt, has_left, cutting)
  }

  coming
}

// The cuttings, with the statuses that they have now that these members have left.
pub fn as_they_stand(
  catalog: Catalog,
  entry: Entry,
  dealt: [Cutting],
  has_left: [Bool],
) -> List<Cutting> {
  claim only_drops(dealt, result)
  claim if is_safe_as_saved(catalog, entry, dealt) { is_safe_as_saved(catalog, entry, result) }

  with_statuses(dealt, has_left, still_coming(catalog, entry, dealt, has_left))
}

// The cuttings, with those withheld that need one that isn't coming.
pub fn withhold(catalog: Catalog, entry: Entry, cuttings: [Cutting]) -> List<Cutting> {
  claim only_drops(cuttings, result) and is_safe_as_saved(catalog, entry, result)
  claim every i, was in cuttings { result[i] == was or result[i].status is :withheld }

  // No more is withheld than is needed.
  claim every sent: List<Cutting> {
    if is_safe_to_send(catalog, entry, cuttings, [], sent) {
      every i, cutting in cuttings {
        if sent.has(cutting) { result[i] == cutting }
      }
    }
  }

  with_statuses(cuttings, [], safe_to_send(catalog, entry, cuttings, []))
}

fn with_statuses(dealt: [Cutting], has_left: [Bool], coming: [Cutting]) -> List<Cutting> {
  claim only_drops(dealt, result)
  claim every i, cutting in dealt {
    (result[i] == cutting) == (cutting.status is not :due or coming.has(cutting))
  }

  claim every i, was in dealt {
    result[i] == was or (result[i].status is :lost) == is_lost(has_left, was)
  }

  claim every catalog: Catalog, entry: Entry {
    if is_safe_to_send(catalog, entry, dealt, has_left, coming) {
      is_safe_as_saved(catalog, entry, result)
    }
  }

  dealt.map(cutting => {
    if cutting.status is not :due or coming.has(cutting) { return cutting }
    Cutting { ..cutting, status: if has_lost_donor(has_left, cutting) { :lost } else { :withheld } }
  })
}

fn has_lost_donor(has_left: [Bool], cutting: Cutting) -> Bool {
  cutting.status is :due and has_left.get(cutting.donor) == true
}

// The most of these cuttings that can be sent, with their pairs and their pollinators.
pub fn safe_to_send(
  catalog: Catalog,
  entry: Entry,
  dealt: [Cutting],
  has_left: [Bool],
) -> List<Cutting> {
  claim result == dealt.filter(cutting => result.has(cutting))
  claim is_safe_to_send(catalog, entry, dealt, has_left, result)
  claim every cutting in dealt { cutting.status is not :posted or result.has(cutting) }
  claim every sent: List<Cutting> {
    if is_safe_to_send(catalog, entry, dealt, has_left, sent) {
      every cutting in sent { result.has(cutting) }
    }
  }

  var due = dealt.filter(cutting => cutting.is_coming() and not has_lost_donor(has_left, cutting))

  // One withholding may cause another, so this goes on until a pass finds none.
  loop {
    invariant due == dealt.filter(cutting => due.has(cutting))
    invariant every sent: List<Cutting> {
      if is_safe_to_send(catalog, entry, dealt, has_left, sent) {
        every cutting in sent { due.has(cutting) }
      }
    }

    kept = without_needy(catalog, entry, dealt, due)
    if kept.size == due.size { return due }

    prove kept == due.filter(cutting => kept.has(cutting))
    proof filters_twice(dealt, due, kept)
    due = kept
  }
}

proof fn filters_twice(all: [Cutting], some_of: [Cutting], fewer: [Cutting]) {
  require every cutting in fewer { some_of.has(cutting) }
  claim all.filter(cutting => some_of.has(cutting)).filter(cutting => fewer.has(cutting))
    == all.filter(cutting => fewer.has(cutting))
}

fn without_needy(
  catalog: Catalog,
  entry: Entry,
  dealt: [Cutting],
  due: [Cutting],
) -> List<Cutting> {
  claim result == due.filter(cutting => {
    cutting.status is :posted or has_all_it_needs(catalog, entry, dealt, due, cutting)
  })

  sources = pollen_sources(catalog, entry, due)
  prove every name: Name {
    if has_pollinator(catalog, entry, due, name) { is_pollinated_by(catalog, sources, name) }
  }

  prove every name: Name {
    if is_pollinated_by(catalog, sources, name) { has_pollinator(catalog, entry, due, name) }
  }

  due.filter(cutting => {
    cutting.status is :posted
      or (has_its_pair(dealt, due, cutting)
        and (waives_pollinator(entry, cutting.variety)
          or is_pollinated_by(catalog, sources, cutting.variety)))
  })
}

// The posted cuttings that would have been withheld for want of a pollinator.
pub fn stranded(catalog: Catalog, entry: Entry, coming: [Cutting]) -> List<Cutting> {
  claim result == coming.filter(cutting => is_stranded(catalog, entry, coming, cutting))

  sources = pollen_sources(catalog, entry, coming)

  // The sources say just what the promise does.
  prove every name: Name {
    if is_pollinated_by(catalog, sources, name) { has_pollinator(catalog, entry, coming, name) }
  }

  prove every name: Name {
    if has_pollinator(catalog, entry, coming, name) { is_pollinated_by(catalog, sources, name) }
  }

  coming.filter(cutting => {
    cutting.status is :posted
      and not waives_pollinator(entry, cutting.variety)
      and not is_pollinated_by(catalog, sources, cutting.variety)
  })
}

fn has_its_pair(dealt: [Cutting], due: [Cutting], cutting: Cutting) -> Bool {
  dealt.all(other => not other.is_paired_with(cutting) or due.has(other))
}

pub fn waives_pollinator(entry: Entry, name: Name) -> Bool {
  entry.wishes.any(wish => wish.waive.has(:pollinator) and wish.variety == name)
}

// The catalog's rows for the member's named trees, and for those cuttings that would thrive. An
// Orchard works out every variety in the tables, which is too slow for each parcel of a list.
fn pollen_sources(catalog: Catalog, entry: Entry, cuttings: [Cutting]) -> List<Int> {
  claim every row in result { 0 <= row < catalog.size }
  claim every row in 0..catalog.size {
    name = catalog.key_at(row)
    result.has(row)
      == (entry.trees.has(:variety(name))
        or (thrives(catalog, entry, name) and any cutting in cuttings { cutting.variety == name }))
  }

  var stocks = Set<Name>(), sources = List<Int>()
  for at, tree in entry.trees {
    invariant every species: Name {
      stocks.has(species) == grows_species(catalog, entry.trees[..at], species)
    }

    invariant every row in 0..catalog.size {
      sources.has(row) == entry.trees[..at].has(:variety(catalog.key_at(row)))
    }

    match tree {
      :species(species) => stocks.add(species)
      :variety(name) => if catalog.position(name) is some(row) {
        stocks.add(catalog.value_at(row).species)
        sources.push(row)
      }
    }
  }

  for at, cutting in cuttings {
    invariant every row in 0..catalog.size {
      name = catalog.key_at(row)
      sources.has(row)
        == (entry.trees.has(:variety(name))
          or (thrives(catalog, entry, name)
            and any earlier in cuttings[..at] { earlier.variety == name }))
    }

    row = catalog.position(cutting.variety) else continue
    variety = catalog.value_at(row)
    if variety.coldest_zone <= entry.zone and variety.grafts_onto.any(stock => stocks.has(stock)) {
      sources.push(row)
    }
  }

  sources
}

fn is_pollinated_by(catalog: Catalog, sources: [Int], name: Name) -> Bool {
  proved require every source in sources { 0 <= source < catalog.size }
  claim result
    == ((catalog.get(name) is some(own) and own.is_self_fertile)
      or any source in sources { can_pollinate(catalog, catalog.key_at(source), name) })

  row = catalog.position(name) else return false
  variety = catalog.value_at(row)
  variety.is_self_fertile
    or sources.any(source => source != row and catalog.value_at(source).pollinates(variety))
}
