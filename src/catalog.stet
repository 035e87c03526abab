// The curator's tables of hardiness, graft compatibility and blossom times. A variety's row holds
// its line of all three, so none of them can be missing.
import json { Json }

// A variety or a species. There's only one way to spell a name, so that "Cox" can't be taken for a
// pollinator of "cox".
pub type Name = Text
  where 1 <= it.size <= 48 and it.bytes.all(byte => byte is 'a'..='z' | '0'..='9' | '-'),
    "must be 1 to 48 lower-case letters, digits or hyphens"

// A USDA hardiness zone. Zone 1 has the coldest winters.
pub type Zone = Int where 1 <= it <= 13

// A day of the year in the curator's reference orchard.
pub type Day = Int where 1 <= it <= 366

pub data Blossom { first_day: Day, last_day: Day }
  where first_day <= last_day, "can't end before it begins"

pub type Stocks = List<Name> where 1 <= it.size <= 8, "must list 1 to 8 species"

pub data Variety {
  species: Name,
  coldest_zone: Zone,
  grafts_onto: Stocks,  // The species of tree that its wood takes on.
  blossom: Blossom,
  is_self_fertile: Bool,
  has_pollen: Bool,  // This is false for a triploid, which can't pollinate other varieties.
  pollen_group: Name? = none,  // The varieties in a group reject each other's pollen.
}

pub Variety is Json

pub const max_varieties = 2_000

// The tables as the deal reads them. It refers to a variety by its row, which is its position here.
pub type Catalog = Map<Name, Variety>

// The species that each of some varieties had when the curator last deleted it.
pub type LastSpecies = Map<Name, Name>

// Whether one variety can pollinate another. The caller makes sure that they aren't the same one.
pub fn Variety.pollinates(self, other: Variety) -> Bool {
  @has_pollen
    and @blossom.first_day <= other.blossom.last_day
    and other.blossom.first_day <= @blossom.last_day
    and @species == other.species
    and (@pollen_group is none or @pollen_group != other.pollen_group)
}
