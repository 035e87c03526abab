// The varieties and entries that the tests share. A name means the same variety in every test.
import ./catalog { Blossom, Catalog, Day, Name, Variety }
import ./entry { Check, Entry, Sticks, Tree, Wish }

// An ordinary apple, which needs a pollinator and can be one.
pub fn apple(first_day: Day = 120, last_day: Day = 130) -> Variety {
  Variety {
    species: "apple",
    coldest_zone: 5,
    grafts_onto: ["apple"],
    blossom: Blossom { first_day, last_day },
    is_self_fertile: false,
    has_pollen: true,
  }
}

// A variety like `apple()`, but of this species.
pub fn fruit(species: Name) -> Variety { Variety { ..apple(), species, grafts_onto: [species] } }

fn self_fertile(variety: Variety) -> Variety { Variety { ..variety, is_self_fertile: true } }

fn cherry(pollen_group: Name?) -> Variety { Variety { ..fruit("cherry"), pollen_group } }

// These are in order of name, as the store would list them.
pub fn sample_catalog() -> Catalog {
  Map.of_pairs([
    ("bing", cherry("s3-s4")),
    ("bramley", Variety { ..apple(122, 132), has_pollen: false }),
    ("comice", Variety { ..fruit("pear"), grafts_onto: ["pear", "quince"] }),
    ("cox", apple()),
    ("coxx", apple()),               // The curator has misspelled this one, and will delete it.
    ("discovery", apple(112, 120)),  // It shares one day with cox, and none with bramley.
    ("elstar", apple(124, 134)),
    ("falstaff", self_fertile(apple())),
    ("fiesta", apple()),
    ("gala", apple()),
    ("greensleeves", self_fertile(apple(140, 150))),  // It's too late to be a partner of cox.
    ("lambert", cherry("s3-s4")),
    ("late", apple(135, 145)),  // It just misses elstar.
    ("rare", apple(135, 145)),
    ("scrumptious", self_fertile(apple(125, 140))),
    ("stella", self_fertile(cherry("s3-s4"))),
    ("tender", Variety { ..apple(), coldest_zone: 8 }),  // It's too cold for it in a sample entry.
    ("van", cherry("s1-s3")),
    ("victoria", self_fertile(fruit("plum"))),
    ("wild", cherry(none)),
  ])
}

pub const rootstock: Tree = :species("apple")

// An entry with no trees, offers or wishes.
pub fn blank_entry() -> Entry { Entry { ship_to: "the hall", zone: 7 } }

pub fn offering(sticks: [(Name, Sticks)]) -> Entry {
  Entry { ..blank_entry(), offers: Map.of(sticks, offer => offer) }
}

pub fn offering_one_each(varieties: [Name]) -> Entry { offering(varieties.map(name => (name, 1))) }

// The entry of a member who has one tree, and waives the same checks for each wish.
pub fn wishing(wanted: [Name], tree: Tree = rootstock, waive: [Check] = []) -> Entry {
  Entry { ..blank_entry(), trees: [tree], wishes: wanted.map(variety => Wish { variety, waive }) }
}
