// The wood that's still on offer during the deal, and what's spare after it.
import ./catalog { Catalog, Name }
import ./deal { Cutting }
import ./entry { Entry }
import ./promises { sticks_asked, sticks_held, sticks_offered }

// A member's position in the order of turns, from 0.
pub type Place = Size

// The sticks of one variety that each donor has left, and their sum.
type Pile { sticks: Map<Place, Size> = Map(), total: Size = 0 }
  claim @total == @sticks.values().sum()

// Nobody is sent their own wood.
fn Pile.sticks_for(self, recipient: Place) -> Int { @total - (@sticks.get(recipient) else 0) }

// Whoever else has the most left, or the earliest of those.
fn Pile.best_donor(self, recipient: Place) -> Place? {
  claim result != recipient

  var chosen: Place? = none, most = 0
  for donor, sticks in @sticks {
    if donor != recipient and sticks > most {
      chosen = donor
      most = sticks
    }
  }

  chosen
}

pub type Stock { piles: List<Pile> }  // by row of the catalog

pub spec fn Stock.left_in_row(self, row: Int, donor: Place) -> Int {
  if 0 <= row < @piles.size { @piles[row].sticks.get(donor) else 0 } else { 0 }
}

pub spec fn Stock.left(self, catalog: Catalog, donor: Place, name: Name) -> Int {
  if catalog.position(name) is some(row) { @left_in_row(row, donor) } else { 0 }
}

// Nobody but this member has a stick of it left.
pub spec fn Stock.is_out_of_row(self, row: Int, recipient: Int) -> Bool {
  every donor: Place { donor == recipient or @left_in_row(row, donor) == 0 }
}

pub spec fn Stock.is_out_of(self, catalog: Catalog, name: Name, recipient: Int) -> Bool {
  every donor: Place { donor == recipient or @left(catalog, donor, name) == 0 }
}

pub fn Stock.new(catalog: Catalog, entries: [Entry]) -> Stock {
  claim every donor: Place, name: Name {
    result.left(catalog, donor, name)
      == if catalog.has(name) { sticks_offered(entries, donor, name) } else { 0 }
  }

  Stock { piles: catalog.map((name, _) => pile_of(name, entries)) }
}

fn pile_of(name: Name, entries: [Entry]) -> Pile {
  claim every donor: Place {
    (result.sticks.get(donor) else 0) == sticks_offered(entries, donor, name)
  }

  var pile = Pile {}
  for donor, entry in entries {
    sticks = entry.offers.get(name) else continue
    pile.sticks[donor] = sticks
    pile.total += sticks
  }

  pile
}

// How many sticks could go to this member.
pub fn Stock.sticks_for(self, row: Int, recipient: Place) -> Int {
  claim if result <= 0 { @is_out_of_row(row, recipient) }

  @piles[row].sticks_for(recipient)
}

// Takes a stick for this member, and returns its donor.
pub fn Stock.take_stick(edit self, row: Int, recipient: Place) -> Place {
  claim result != recipient
  claim every other_row: Int, donor: Place {
    taken = if other_row == row and donor == result { 1 } else { 0 }
    @left_in_row(other_row, donor) == (old self).left_in_row(other_row, donor) - taken
  }

  edit pile = @piles[row]
  giver = pile.best_donor(recipient) else panic("the caller has found a stick for this member")
  pile.sticks[giver] -= 1
  pile.total -= 1
  giver
}

// This goes by name, since a tableless deal may have a variety that today's tables lack.
pub type Spare { piles: Map<Name, Pile> }

pub spec fn Spare.left(self, donor: Place, name: Name) -> Int {
  if @piles.get(name) is some(pile) { pile.sticks.get(donor) else 0 } else { 0 }
}

// `wood` has each donor's sticks, in the order of turns.
pub fn Spare.new(wood: [Map<Name, Size>]) -> Spare {
  claim every donor: Place, name: Name {
    result.left(donor, name) == sticks_held(wood, donor, name)
  }

  var spare = Spare { piles: Map() }
  for donor, own in wood {
    invariant every other: Place, name: Name {
      spare.left(other, name) == sticks_held(wood[..donor], other, name)
    }

    for variety, sticks in own {
      invariant every other: Place, name: Name {
        spare.left(other, name)
          == if other == donor and _rest.has(name) {
            0
          } else {
            sticks_held(wood[..donor + 1], other, name)
          }
      }

      spare.add(donor, variety, sticks)
    }
  }

  spare
}

fn Spare.add(edit self, donor: Place, name: Name, sticks: Size) {
  claim every other: Place, variety: Name {
    added = if other == donor and variety == name { sticks } else { 0 }
    @left(other, variety) == (old self).left(other, variety) + added
  }

  edit pile = @piles.get_or_insert(name, Pile {})
  pile.sticks.get_or_insert(donor, 0) += sticks
  pile.total += sticks
}

pub fn Spare.sticks_for(self, name: Name, recipient: Place) -> Int {
  (@piles.get(name) else return 0).sticks_for(recipient)
}

pub fn Spare.best_donor(self, name: Name, recipient: Place) -> Place? {
  claim result != recipient

  (try @piles.get(name)).best_donor(recipient)
}

pub fn Spare.has_stick(self, donor: Place, name: Name) -> Bool {
  (@piles.get(name)?.sticks.get(donor) else 0) > 0
}

// Returns false if this donor has none.
pub fn Spare.take_stick(edit self, donor: Place, name: Name) -> Bool {
  claim result == ((old self).left(donor, name) > 0)
  claim every other: Place, variety: Name {
    taken = if result and other == donor and variety == name { 1 } else { 0 }
    @left(other, variety) == (old self).left(other, variety) - taken
  }

  edit pile = @piles.get(name) else return false
  if (pile.sticks.get(donor) else 0) == 0 { return false }
  pile.sticks[donor] -= 1
  pile.total -= 1
  true
}

// Takes a stick for each of these that's due.
pub fn Spare.take_sticks(edit self, cuttings: [Cutting]) {
  claim every donor: Place, name: Name {
    @left(donor, name) == (old self).left(donor, name) - sticks_asked(cuttings, donor, name)
  }

  for cutting in cuttings {
    if cutting.status is :due and not @take_stick(cutting.donor, cutting.variety) {
      panic("the caller has found a stick for each")
    }
  }
}

// Puts back the stick of each of these that's due.
pub fn Spare.put_back_sticks(edit self, cuttings: [Cutting]) {
  claim every donor: Place, name: Name {
    @left(donor, name) == (old self).left(donor, name) + sticks_asked(cuttings, donor, name)
  }

  for cutting in cuttings {
    if cutting.status is :due { @add(cutting.donor, cutting.variety, 1) }
  }
}
