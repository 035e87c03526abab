// Decides which of a member's cuttings are still sent once others have fallen through. Like the
// deal, it's a pure function of the tables and the member's entry. Each public function here takes
// all of a share's cuttings, whatever their status. Those that are due or posted are `coming`.
import ./catalog { Catalog, Name }
import ./deal { Cutting }
import ./entry { Entry }
import ./promises {
  can_pollinate, grows_species, has_all_it_needs, has_pollinator, is_live, is_lost,
  is_safe_as_saved, is_safe_to_send, is_sent, is_stranded, only_drops, thrives,
}

// The saved cuttings, with the statuses that they have now. `has_left` says, for each place in the
// order of turns, whether that member has gone.
pub fn as_they_stand(
  catalog: Catalog,
  entry: Entry,
  saved: [Cutting],
  has_left: [Bool],
) -> List<Cutting> {
  spec coming = result.filter(cutting => is_live(cutting))
  claim only_drops(saved, result)
  claim coming == saved.filter(cutting => is_sent(catalog, entry, saved, has_left, cutting))
  claim every i, was in saved {
    is_live(result[i]) == is_sent(catalog, entry, saved, has_left, was)
  }

  claim every i, was in saved {
    if was.status is :due { (result[i].status is :lost) == is_lost(has_left, was) }
  }

  // Nothing is sent without its pair or a pollinator, or by a donor who has left.
  claim if is_safe_as_saved(catalog, entry, saved)
      or any cutting in saved { is_lost(has_left, cutting) } {
    is_safe_to_send(catalog, entry, saved, has_left, coming)
      and is_safe_as_saved(catalog, entry, result)
  }

  // The share was checked when it was saved. A tableless deal relies on this (older_data.stet).
  if not saved.any(cutting => has_lost_donor(has_left, cutting)) { return saved }

  with_losses = saved.map(cutting => {
    if has_lost_donor(has_left, cutting) { Cutting { ..cutting, status: :lost } } else { cutting }
  })

  now = withhold(catalog, entry, with_losses)
  proof keeps_what_is_sent(catalog, entry, saved, has_left, with_losses, now)
  proof filters_alike(catalog, entry, saved, has_left, now, saved.size)
  now
}

fn has_lost_donor(has_left: [Bool], cutting: Cutting) -> Bool {
  cutting.status is :due and has_left.get(cutting.donor) == true
}

// The cuttings, with those withheld that need one that isn't coming.
pub fn withhold(catalog: Catalog, entry: Entry, cuttings: [Cutting]) -> List<Cutting> {
  claim only_withholds(cuttings, result) and is_safe_as_saved(catalog, entry, result)
  claim withholds_no_more_than_needed(catalog, entry, cuttings, result)

  // One withholding may cause another, so this goes on until a pass finds none.
  var checked = copy cuttings
  loop {
    invariant only_withholds(cuttings, checked)
    invariant withholds_no_more_than_needed(catalog, entry, cuttings, checked)

    is_needy = needy_ones(catalog, entry, checked)
    if not is_needy.has(true) { return checked }
    for at, edit cutting in checked {
      if is_needy[at] { cutting.status = :withheld }
    }
  }
}

// Whether each cutting is due, but lacks its pair or a pollinator.
fn needy_ones(catalog: Catalog, entry: Entry, cuttings: [Cutting]) -> List<Bool> {
  spec live = cuttings.filter(cutting => is_live(cutting))
  claim result.size == cuttings.size and every i, cutting in cuttings {
    result[i]
      == (cutting.status is :due and not has_all_it_needs(catalog, entry, cuttings, live, cutting))
  }

  coming = cuttings.filter(cutting => cutting.is_coming())
  prove coming == live
  sources = pollen_sources(catalog, entry, coming)
  cuttings.map(cutting => {
    if cutting.status is not :due { return false }
    name = cutting.variety
    not has_its_pair(cuttings, cutting)
      or not (waives_pollinator(entry, name) or is_pollinated_by(catalog, sources, name))
  })
}

// The posted cuttings that would have been withheld for want of a pollinator.
pub fn stranded(catalog: Catalog, entry: Entry, cuttings: [Cutting]) -> List<Cutting> {
  spec live = cuttings.filter(cutting => is_live(cutting))
  claim result == cuttings.filter(cutting => is_stranded(catalog, entry, live, cutting))

  coming = cuttings.filter(cutting => cutting.is_coming())
  prove coming == live
  sources = pollen_sources(catalog, entry, coming)

  cuttings.filter(cutting => {
    cutting.status is :posted
      and not waives_pollinator(entry, cutting.variety)
      and not is_pollinated_by(catalog, sources, cutting.variety)
  })
}

pub fn has_its_pair(cuttings: [Cutting], cutting: Cutting) -> Bool {
  cuttings.all(other => other.is_coming() or not other.is_paired_with(cutting))
}

pub fn waives_pollinator(entry: Entry, name: Name) -> Bool {
  entry.wishes.any(wish => wish.waive.has(:pollinator) and wish.variety == name)
}

// The catalog's rows for the member's named trees, and for those cuttings that would thrive. An
// Orchard works out every variety in the tables, which is too slow for each parcel of a list.
fn pollen_sources(catalog: Catalog, entry: Entry, cuttings: [Cutting]) -> List<Int> {
  claim every row in result { 0 <= row < catalog.size }
  claim every row in 0..catalog.size {
    name = catalog.key_at(row)
    result.has(row)
      == (entry.trees.has(:variety(name))
        or (thrives(catalog, entry, name) and any cutting in cuttings { cutting.variety == name }))
  }

  // The sources say just what the promise does.
  claim every name: Name {
    is_pollinated_by(catalog, result, name) == has_pollinator(catalog, entry, cuttings, name)
  }

  var stocks = Set<Name>(), sources = List<Int>()
  for at, tree in entry.trees {
    invariant every species: Name {
      stocks.has(species) == grows_species(catalog, entry.trees[..at], species)
    }

    invariant every row in 0..catalog.size {
      sources.has(row) == entry.trees[..at].has(:variety(catalog.key_at(row)))
    }

    match tree {
      :species(species) => stocks.add(species)
      :variety(name) => if catalog.position(name) is some(row) {
        stocks.add(catalog.value_at(row).species)
        sources.push(row)
      }
    }
  }

  for at, cutting in cuttings {
    invariant every row in 0..catalog.size {
      name = catalog.key_at(row)
      sources.has(row)
        == (entry.trees.has(:variety(name))
          or (thrives(catalog, entry, name)
            and any earlier in cuttings[..at] { earlier.variety == name }))
    }

    row = catalog.position(cutting.variety) else continue
    variety = catalog.value_at(row)
    if variety.coldest_zone <= entry.zone and variety.grafts_onto.any(stock => stocks.has(stock)) {
      sources.push(row)
    }
  }

  prove every name: Name {
    if has_pollinator(catalog, entry, cuttings, name) { is_pollinated_by(catalog, sources, name) }
  }

  prove every name: Name {
    if is_pollinated_by(catalog, sources, name) { has_pollinator(catalog, entry, cuttings, name) }
  }

  sources
}

fn is_pollinated_by(catalog: Catalog, sources: [Int], name: Name) -> Bool {
  proved require every source in sources { 0 <= source < catalog.size }
  claim result
    == ((catalog.get(name) is some(own) and own.is_self_fertile)
      or any source in sources { can_pollinate(catalog, catalog.key_at(source), name) })

  row = catalog.position(name) else return false
  variety = catalog.value_at(row)
  variety.is_self_fertile
    or sources.any(source => source != row and catalog.value_at(source).pollinates(variety))
}

// ## What the claims above say, and why they hold

spec fn only_withholds(before: [Cutting], after: [Cutting]) -> Bool {
  only_drops(before, after)
    and every i, was in before { after[i] == was or after[i].status is :withheld }
}

// Each cutting that there's any safe way to send is as it was.
spec fn withholds_no_more_than_needed(
  catalog: Catalog,
  entry: Entry,
  before: [Cutting],
  after: [Cutting],
) -> Bool {
  before.size == after.size and every sent: List<Cutting> {
    if is_safe_to_send(catalog, entry, before, [], sent) {
      every i, cutting in before {
        if sent.has(cutting) { after[i] == cutting }
      }
    }
  }
}

// Marking the leavers' cuttings as lost, and then withholding, leaves just those that can be sent.
proof fn keeps_what_is_sent(
  catalog: Catalog,
  entry: Entry,
  saved: [Cutting],
  has_left: [Bool],
  with_losses: [Cutting],
  now: List<Cutting>,
) {
  require any cutting in saved { is_lost(has_left, cutting) }
  require with_losses.size == saved.size and every i, was in saved {
    with_losses[i] == if is_lost(has_left, was) { Cutting { ..was, status: :lost } } else { was }
  }

  require only_withholds(with_losses, now), is_safe_as_saved(catalog, entry, now)
  require withholds_no_more_than_needed(catalog, entry, with_losses, now)
  claim every i, was in saved {
    is_live(now[i]) == is_sent(catalog, entry, saved, has_left, was)
  }

  coming = now.filter(cutting => is_live(cutting))
  prove only_drops(saved, now)
  prove is_safe_to_send(catalog, entry, saved, has_left, coming)

  // So whatever is left is sent, since `coming` is one safe way to send it.
  prove every i, was in saved {
    if is_live(now[i]) {
      coming.has(was) and is_sent(catalog, entry, saved, has_left, was)
    }
  }

  // Any other safe way avoids the losses, so `withhold` has kept all of it.
  prove every sent: List<Cutting> {
    if is_safe_to_send(catalog, entry, saved, has_left, sent) {
      is_safe_to_send(catalog, entry, with_losses, [], sent)
    }
  }
}

proof fn filters_alike(
  catalog: Catalog,
  entry: Entry,
  saved: [Cutting],
  has_left: [Bool],
  now: [Cutting],
  end: Int,
) {
  require only_drops(saved, now), 0 <= end <= saved.size
  require every i, was in saved {
    is_live(now[i]) == is_sent(catalog, entry, saved, has_left, was)
  }

  claim now[..end].filter(cutting => is_live(cutting))
    == saved[..end].filter(cutting => is_sent(catalog, entry, saved, has_left, cutting))

  if end > 0 { filters_alike(catalog, entry, saved, has_left, now, end - 1) }
}
