// Sample data that the tests share.
import ./catalog { Blossom, Catalog, Day, Name, Variety }

// An ordinary apple, which needs a pollinator and can be one.
pub fn apple(first_day: Day, last_day: Day) -> Variety {
  Variety {
    species: "apple",
    coldest_zone: 4,
    grafts_onto: ["apple"],
    blossom: Blossom { first_day, last_day },
    is_self_fertile: false,
    has_pollen: true,
  }
}

pub fn cherry(pollen_group: Name?) -> Variety {
  Variety { ..apple(120, 130), species: "cherry", grafts_onto: ["cherry"], pollen_group }
}

pub fn sample_catalog() -> Catalog {
  pear = Variety { ..apple(120, 130), species: "pear", grafts_onto: ["pear", "quince"] }
  Map.of_pairs([
    ("bramley", Variety { ..apple(122, 132), has_pollen: false }),
    ("comice", pear),
    ("cox", apple(120, 130)),
    ("discovery", apple(112, 120)),  // It shares one day with cox, and none with bramley.
    ("fiesta", apple(124, 134)),
    ("late", apple(135, 145)),  // It just misses fiesta.
    ("tender", Variety { ..apple(120, 130), coldest_zone: 7 }),
    ("victoria", Variety { ..pear, species: "plum", grafts_onto: ["plum"], is_self_fertile: true }),
  ])
}
