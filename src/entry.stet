// What one member privately hands in for an exchange.
import json { Json }
import ./catalog { Catalog, LastSpecies, Name, Zone }
import ./promises

// A tree that's known only by its species, such as a rootstock, can be grafted onto. It doesn't
// count as a pollinator, since nobody knows when it blossoms.
pub type Tree = variety(Name) | species(Name)

pub type Check = hardiness | graft | pollinator

pub type Waivers = List<Check> where it.size <= 3, "can list at most 3 checks"
pub data Wish { variety: Name, waive: Waivers = [] }

pub type Sticks = Int where 1 <= it <= 1_000
pub type MaxCuttings = Int where 1 <= it <= 100
pub type Address = Text where not it.is_blank() and it.size <= 500, "must be 1 to 500 bytes of text"
pub type Trees = List<Tree> where it.size <= 200, "can list at most 200 trees"
pub type Offers = Map<Name, Sticks> where it.size <= 200, "can list at most 200 varieties"

pub type Wishes = List<Wish>
  where it.size <= 50 and is_each_once(it), "can list at most 50 varieties, each once"

fn is_each_once(wishes: [Wish]) -> Bool {
  Set.of(wishes.map(wish => wish.variety)).size == wishes.size
}

pub data Entry {
  ship_to: Address,
  zone: Zone,
  trees: Trees = [],
  offers: Offers = Map(),
  wishes: Wishes = [],                // The most wanted comes first.
  max_cuttings: MaxCuttings? = none,  // Partners count too.
}

pub Entry is Json

pub fn Entry.has_room_for(self, cuttings: Int) -> Bool {
  cuttings <= (@max_cuttings else return true)
}

// The entry as the deal and mending go by it. A tree whose variety has been deleted, and not saved
// again, is known only by its species.
pub fn Entry.as_counted(take self, catalog: Catalog, last_species: Frozen<LastSpecies>?) -> Entry {
  claim identical(result, promises.as_counted(catalog, last_species, old self))

  kept = last_species else return self
  trees = @trees.map(tree => {
    :variety(name) = tree else return tree
    species = kept.get(name) else return tree
    if catalog.has(name) { tree } else { :species(species) }
  })

  Entry { ..self, trees }
}

pub const max_entries = 500  // in one exchange
