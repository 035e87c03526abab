// The wood that's still on offer during the deal.
import ./catalog { Catalog }
import ./entry { Entry }

// A member's position in the order of turns, from 0.
pub type Place = Size

// The sticks of one variety that each donor has left, and their sum.
type Pile { sticks: Map<Place, Size> = Map(), total: Size = 0 }

pub type Stock { piles: List<Pile> }  // by row of the catalog

pub fn Stock.new(catalog: Catalog, entries: [Entry]) -> Stock {
  Stock { piles: catalog.map((name, _) => pile_of(name, entries)) }
}

fn pile_of(name: Str, entries: [Entry]) -> Pile {
  var pile = Pile {}
  for donor, entry in entries {
    sticks = entry.offers.get(name) else continue
    pile.sticks[donor] = sticks
    pile.total += sticks
  }

  pile
}

// How many sticks could go to this member. Nobody is sent their own wood.
pub fn Stock.sticks_for(self, row: Int, recipient: Place) -> Int {
  pile = @piles[row]
  pile.total - (pile.sticks.get(recipient) else 0)
}

// Takes a stick from whoever has the most left, or the earliest of those, and returns that donor.
pub fn Stock.take_stick(edit self, row: Int, recipient: Place) -> Place {
  edit pile = @piles[row]
  var chosen: Place? = none, most = 0
  for donor, sticks in pile.sticks {
    if donor != recipient and sticks > most {
      chosen = donor
      most = sticks
    }
  }

  donor = chosen else panic("the caller has found that there's a stick for this member")
  pile.sticks[donor] -= 1
  pile.total -= 1
  donor
}
