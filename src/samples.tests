// Sample data that the tests share.
import ./catalog { Blossom, Day, Variety }

// An ordinary apple, which needs a pollinator and can be one.
pub fn apple(first_day: Day, last_day: Day) -> Variety {
  Variety {
    species: "apple",
    coldest_zone: 4,
    grafts_onto: ["apple"],
    blossom: Blossom { first_day, last_day },
    is_self_fertile: false,
    has_pollen: true,
  }
}
