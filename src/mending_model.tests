// A slow, plain version of what follows the deal, which calls none of the real code. It keeps every
// share, even a leaver's, and counts afresh for each question.
import random
import ./catalog { Catalog, Name }
import ./deal { Cutting, CuttingStatus, Share }
import ./deal_model { Model, names, plain_deal, plain_due }
import ./entry { Entry }

// Members are known by their place in the order of turns.
pub data Club {
  catalog: Catalog,
  entries: List<Entry>,
  shares: List<Share>,
  supplies: Map<(Int, Name), Int> = Map(),
  gone: List<Int> = [],
  is_wood_stale: Bool = false,
}

pub fn Club.new(catalog: Catalog, entries: [Entry]) -> Club {
  Club { catalog, entries, shares: plain_deal(catalog, entries) }
}

pub fn Club.present(self) -> List<Int> {
  List.filled_by(@entries.size, place => place).filter(place => not @gone.has(place))
}

// Where each of these cuttings is, as a place and a position in that share, in order of turn.
fn Club.find(self, wanted: fn(Int, Cutting) -> Bool) -> List<(Int, Int)> {
  var found = List<(Int, Int)>()
  for place, share in @shares {
    for at, cutting in share.cuttings {
      if wanted(place, cutting) { found.push((place, at)) }
    }
  }

  found
}

// Nothing is due to a member who has left, but what was posted to them stays posted.
fn Club.sticks(self, status: CuttingStatus, donor: Int, name: Name) -> List<(Int, Int)> {
  @find((place, cutting) => {
    (cutting.status, cutting.donor, cutting.variety) == (status, donor, name)
      and (status is :posted or not @gone.has(place))
  })
}

pub fn Club.spare(self, donor: Int, name: Name) -> Int {
  supply = @supplies.get((donor, name)) else @entries[donor].offers.get(name) else 0
  supply - @sticks(:posted, donor, name).size - @sticks(:due, donor, name).size
}

fn Club.is_pollinated(self, place: Int, cuttings: [Cutting], name: Name) -> Bool {
  coming = Share { cuttings: cuttings.filter(cutting => cutting.status is :due | :posted) }
  Model { catalog: @catalog, entries: [@entries[place]], shares: [coming] }.is_pollinated(0, name)
}

pub fn Club.is_stranded(self, place: Int, cutting: Cutting) -> Bool {
  name = cutting.variety
  cutting.status is :posted
    and not @is_pollinated(place, @shares[place].cuttings, name)
    and not @entries[place].wishes.any(wish => wish.variety == name and wish.waive.has(:pollinator))
}

// ## Steps

pub type Step =
  | post(donor: Int, recipient: Int, varieties: List<Name>)
  | supply(donor: Int, variety: Name, sticks: Int)
  | leave(place: Int)

// Returns the status of the reply.
pub fn Club.take_step(edit self, step: Step) -> Int {
  match step {
    :post(donor, recipient, varieties) => @post(donor, recipient, varieties)
    :supply(donor, variety, sticks) => @set_supply(donor, variety, sticks)
    :leave(place) => {
      @gone.push(place)
      @mend(@find((other, it) => it.status is :due and it.donor == place and not @gone.has(other)))
      204
    }
  }
}

fn Club.post(edit self, donor: Int, recipient: Int, varieties: [Name]) -> Int {
  found = @find((place, it) => {
    place == recipient
      and it.donor == donor
      and it.status is :due | :posted
      and varieties.has(it.variety)
  })

  if @gone.has(recipient) or found.size < Set.of(varieties).size { return 409 }
  for (place, at) in found { @shares[place].cuttings[at].status = :posted }
  200
}

fn Club.set_supply(edit self, donor: Int, name: Name, sticks: Int) -> Int {
  offered = @entries[donor].offers.get(name) else return 404
  if sticks < @sticks(:posted, donor, name).size or sticks > offered { return 400 }

  @supplies[(donor, name)] = sticks
  first_to_fall = @sticks(:due, donor, name).sorted_by(((place, at)) => {
    cuttings = @shares[place].cuttings
    is_pair_posted = cuttings.any(other => {
      other.status is :posted
        and (other.partner_of == name or cuttings[at].partner_of == other.variety)
    })

    (is_pair_posted, -place)
  })

  @mend(first_to_fall[..max(-@spare(donor, name), 0)])
  200
}

fn Club.mend(edit self, fallen: [(Int, Int)]) {
  for (place, at) in fallen { @shares[place].cuttings[at].status = :lost }
  for place in 0..@shares.size {
    positions = fallen.filter(((other, _)) => other == place).map(((_, at)) => at).sorted()
    if positions.is_empty() { continue }
    @shares[place].cuttings = @withheld(place, @best_replacements(place, positions))
  }
}

// Tries every choice of replacements, from the best down, until none of them would be withheld.
fn Club.best_replacements(self, place: Int, fallen: [Int]) -> List<Cutting> {
  lost = @shares[place].cuttings
  if @is_wood_stale { return lost }

  var choices = List.filled(1, lost)
  for at in fallen {
    options = @from_spare_wood(place, lost[at]) + [lost[at]]
    choices = choices.flat_map(choice => options.map(option => {
      choice[..at] + [option] + choice[at + 1..]
    }))
  }

  choices.first_where(choice => {
    mended = @withheld(place, choice)
    fallen.all(at => mended[at] == choice[at])
  }) else panic("the last choice replaces nothing")
}

fn Club.spares(self, place: Int, name: Name) -> List<Int> {
  List.filled_by(@entries.size, donor => {
    if donor == place or @gone.has(donor) { 0 } else { @spare(donor, name) }
  })
}

// This cutting from the donor who has the most spare, if anyone has any.
fn Club.from_spare_wood(self, place: Int, cutting: Cutting) -> List<Cutting> {
  spares = @spares(place, cutting.variety)
  donor = spares.find_where(sticks => sticks > 0 and sticks == spares.max()) else return []
  [Cutting { ..cutting, donor, status: :due }]
}

fn Club.withheld(self, place: Int, cuttings: [Cutting]) -> List<Cutting> {
  coming = plain_due(@catalog, @entries[place], cuttings, [])
  cuttings.map(it => if it.status is :due and not coming.has(it) {
    Cutting { ..it, status: :withheld }
  } else {
    it
  })
}

// Most steps are about a cutting that was dealt, and some of them are refused.
pub fn Club.draw_step(self, edit rng: random.Rng) -> Step {
  present = @present()
  (someone, any_name) = (present[rng.below(present.size)], names[rng.below(names.size)])
  dealt = @find((_, cutting) => not @gone.has(cutting.donor))
  (recipient, cutting) = if dealt.is_empty() or rng.chance(0.1) {
    (rng.below(@entries.size), Cutting { variety: any_name, donor: someone })
  } else {
    (place, at) = dealt[rng.below(dealt.size)]
    (place, @shares[place].cuttings[at])
  }

  match rng.below(10) {
    0..=1 => :leave(someone)
    2..=4 => :post(cutting.donor, recipient, [cutting.variety, any_name][..rng.between(1, 2)])
    else => :supply(cutting.donor, cutting.variety, [0, 0, 0, 1, 1, 2, 3][rng.below(7)])
  }
}
