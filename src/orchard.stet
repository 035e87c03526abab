// One member's orchard during the deal: which varieties would grow there, and which would be
// pollinated. The deal asks about every variety at each search for a partner, so the answers are
// kept in lists, by row of the catalog.
import ./catalog { Catalog, Name }
import ./deal { Cutting }
import ./entry { Entry }
import ./promises {
  can_pollinate, grows_species, has_compatible_tree, has_pollinator, is_pollinated_already,
  survives_winter,
}

pub type Orchard {
  pub readonly is_hardy: List<Bool>,
  pub readonly is_graftable: List<Bool>,
  pub readonly is_pollinated: List<Bool>,
}

// These lists say just what is true of this member, once they have these cuttings.
pub spec fn Orchard.is_right(self, catalog: Catalog, entry: Entry, cuttings: [Cutting]) -> Bool {
  @is_hardy.size == catalog.size
    and @is_graftable.size == catalog.size
    and @is_pollinated.size == catalog.size
    and every row in 0..catalog.size {
      name = catalog.key_at(row)
      @is_hardy[row] == survives_winter(catalog, entry, name)
        and @is_graftable[row] == has_compatible_tree(catalog, entry, name)
        and @is_pollinated[row] == has_pollinator(catalog, entry, cuttings, name)
    }
}

// A tree whose variety isn't in the tables counts for nothing, so see `Entry.as_counted`.
pub fn Orchard.new(catalog: Catalog, entry: Entry) -> Orchard {
  claim result.is_right(catalog, entry, [])

  var stocks = Set<Name>(), is_pollinated = catalog.map((_, variety) => variety.is_self_fertile)
  for at, tree in entry.trees {
    invariant every species: Name {
      stocks.has(species) == grows_species(catalog, entry.trees[..at], species)
    }

    invariant is_pollinated.size == catalog.size
    invariant every row in 0..catalog.size {
      is_pollinated[row] == is_pollinated_already(catalog, entry.trees[..at], catalog.key_at(row))
    }

    match tree {
      :species(species) => stocks.add(species)
      :variety(name) => if catalog.position(name) is some(row) {
        stocks.add(catalog.value_at(row).species)
        spread_pollen(edit is_pollinated, catalog, row)
      }
    }
  }

  Orchard {
    is_hardy: catalog.map((_, variety) => variety.coldest_zone <= entry.zone),
    is_graftable: catalog.map((_, variety) => variety.grafts_onto.any(stock => stocks.has(stock))),
    is_pollinated,
  }
}

fn spread_pollen(edit is_pollinated: [Bool], catalog: Catalog, source: Int) {
  require is_pollinated.size == catalog.size
  claim every row in 0..catalog.size {
    is_pollinated[row]
      == ((old is_pollinated)[row]
        or can_pollinate(catalog, catalog.key_at(source), catalog.key_at(row)))
  }

  variety = catalog.value_at(source)
  for row in 0..catalog.size {
    if not is_pollinated[row] and row != source and variety.pollinates(catalog.value_at(row)) {
      is_pollinated[row] = true
    }
  }
}

// A cutting that only came because a check was waived may die, so nothing relies on its pollen.
fn Orchard.would_thrive(self, row: Int) -> Bool { @is_hardy[row] and @is_graftable[row] }

pub fn Orchard.graft(edit self, catalog: Catalog, row: Int) {
  if @would_thrive(row) { spread_pollen(edit @is_pollinated, catalog, row) }
}

// Whether `partner` would pollinate `wanted` here, and pass every check itself.
pub fn Orchard.suits_as_partner(self, catalog: Catalog, partner: Int, wanted: Int) -> Bool {
  @would_pollinate(catalog, partner, wanted)
    and (@is_pollinated[partner] or @would_pollinate(catalog, wanted, partner))
}

fn Orchard.would_pollinate(self, catalog: Catalog, source: Int, target: Int) -> Bool {
  source != target
    and @would_thrive(source)
    and catalog.value_at(source).pollinates(catalog.value_at(target))
}
