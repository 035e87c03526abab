// A slow, plain version of what follows the deal, which calls none of the real code. It keeps every
// share, even a leaver's, and counts afresh for each question.
import random
import ./catalog { Catalog, Name }
import ./deal { Cutting, CuttingStatus, Share }
import ./deal_model { Model, names, plain_deal, plain_coming }
import ./entry { Entry }

// Members are known by their place in the order of turns.
pub data Club {
  catalog: Catalog,
  entries: List<Entry>,
  shares: List<Share>,
  supplies: Map<(Int, Name), Int> = Map(),
  gone: List<Int> = [],
  is_wood_stale: Bool = false,
}

pub fn Club.new(catalog: Catalog, entries: [Entry]) -> Club {
  Club { catalog, entries, shares: plain_deal(catalog, entries) }
}

pub fn Club.present(self) -> List<Int> {
  List.filled_by(@entries.size, place => place).filter(place => not @gone.has(place))
}

// Where each of these cuttings is, as a place and a position in that share, in order of turn.
fn Club.find(self, wanted: fn(Int, Cutting) -> Bool) -> List<(Int, Int)> {
  var found = List<(Int, Int)>()
  for place, share in @shares {
    for at, cutting in share.cuttings {
      if wanted(place, cutting) { found.push((place, at)) }
    }
  }

  found
}

// Nothing is due to a member who has left, but what was posted to them stays posted.
fn Club.sticks(self, status: CuttingStatus, donor: Int, name: Name) -> List<(Int, Int)> {
  @find((place, cutting) => {
    (cutting.status, cutting.donor, cutting.variety) == (status, donor, name)
      and (status is :posted or not @gone.has(place))
  })
}

pub fn Club.spare(self, donor: Int, name: Name) -> Int {
  supply = @supplies.get((donor, name)) else @entries[donor].offers.get(name) else 0
  supply - @sticks(:posted, donor, name).size - @sticks(:due, donor, name).size
}

// One member's orchard, with those of these cuttings that are coming.
fn Club.orchard(self, place: Int, cuttings: [Cutting]) -> Model {
  coming = Share { cuttings: cuttings.filter(cutting => cutting.status is :due | :posted) }
  Model { catalog: @catalog, entries: [@entries[place]], shares: [coming] }
}

pub fn Club.is_stranded(self, place: Int, cutting: Cutting) -> Bool {
  name = cutting.variety
  cutting.status is :posted
    and not @orchard(place, @shares[place].cuttings).is_pollinated(0, name)
    and not @entries[place].wishes.any(wish => wish.variety == name and wish.waive.has(:pollinator))
}

// ## Steps

pub type Step =
  | post(donor: Int, recipient: Int, varieties: List<Name>)
  | supply(donor: Int, variety: Name, sticks: Int, is_confirmed: Bool)
  | release(donor: Int)
  | leave(place: Int)

// Returns the status of the reply.
pub fn Club.take_step(edit self, step: Step) -> Int {
  match step {
    :post(donor, recipient, varieties) => @post(donor, recipient, varieties)
    :supply(donor, variety, sticks, is_confirmed) =>
      @set_supply(donor, variety, sticks, is_confirmed)
    :release(donor) => {
      for name in names {
        @supplies[(donor, name)] = @sticks(:posted, donor, name).size
      }

      @mend(@due_from(donor))
      204
    }
    :leave(place) => {
      @gone.push(place)
      @mend(@due_from(place))
      204
    }
  }
}

fn Club.due_from(self, donor: Int) -> List<(Int, Int)> {
  @find((place, it) => it.status is :due and it.donor == donor and not @gone.has(place))
}

fn Club.post(edit self, donor: Int, recipient: Int, varieties: [Name]) -> Int {
  found = @find((place, it) => {
    place == recipient
      and it.donor == donor
      and it.status is :due | :posted
      and varieties.has(it.variety)
  })

  if @gone.has(recipient) or found.size < Set.of(varieties).size { return 409 }
  for (place, at) in found { @shares[place].cuttings[at].status = :posted }
  200
}

fn Club.set_supply(edit self, donor: Int, name: Name, sticks: Int, is_confirmed: Bool) -> Int {
  offered = @entries[donor].offers.get(name) else return 404
  (posted, due) = (@sticks(:posted, donor, name).size, @sticks(:due, donor, name).size)
  if sticks < posted or sticks > offered { return 400 }
  if sticks < posted + due and not is_confirmed { return 409 }

  @supplies[(donor, name)] = sticks
  first_to_fall = @sticks(:due, donor, name).sorted_by(((place, at)) => {
    cuttings = @shares[place].cuttings
    is_pair_posted = cuttings.any(other => {
      other.status is :posted
        and (other.partner_of == name or cuttings[at].partner_of == other.variety)
    })

    (is_pair_posted, -place)
  })

  @mend(first_to_fall[..max(-@spare(donor, name), 0)])
  200
}

fn Club.mend(edit self, fallen: [(Int, Int)]) {
  was_due = @find((_, cutting) => cutting.status is :due)
  for (place, at) in fallen { @shares[place].cuttings[at].status = :lost }
  loop {
    before = copy @shares
    for place in 0..@shares.size {
      @mend_share(place, was_due.filter(((other, _)) => other == place).map(((_, at)) => at))
    }

    if @shares == before { return }
  }
}

// `was_due` has the positions of the cuttings that were due when this mending began.
fn Club.mend_share(edit self, place: Int, was_due: [Int]) {
  var hoped = copy @shares[place].cuttings
  fallen = was_due.filter(at => hoped[at].status is :lost)
  if fallen.is_empty() { return }

  for at in was_due {
    if hoped[at].status is :withheld and @spare(hoped[at].donor, hoped[at].variety) > 0 {
      hoped[at].status = :due
    }
  }

  cuttings = @withheld(place, @replaced(place, hoped, fallen))
  missed = @shares[place].missed.filter(miss => not cuttings.any(it => it.variety == miss.variety))
  @shares[place] = Share { cuttings, missed }
}

// Follows README.md's three steps. If a replacement would be withheld, it starts again without that
// one.
fn Club.replaced(self, place: Int, lost: List<Cutting>, fallen: [Int]) -> List<Cutting> {
  if @is_wood_stale { return lost }

  var refused = List<Cutting>()
  loop {
    var cuttings = copy lost
    for at in fallen {
      cuttings[at] =
        @from_spare_wood(place, lost[at]).first_where(it => not refused.has(it)) else continue
    }

    for at in fallen {
      orchard = @orchard(place, cuttings)
      has_wish = orchard.shares[0].cuttings.any(wish => lost[at].partner_of == wish.variety)
      if cuttings[at].status is :due or not has_wish { continue }
      cuttings[at] = @swaps(place, lost[at]).first_where(swap => {
        orchard.is_pollinated(0, swap.variety)
          and (lost + cuttings).all(other => other.variety != swap.variety)
          and not refused.has(swap)
      }) else continue
    }

    // A wish may stand once its partner has been chosen again.
    mended = @withheld(place, cuttings)
    failures = fallen.filter(at => mended[at] != cuttings[at]).map(at => cuttings[at])
    refused.push(failures.min_by(cutting => cutting.partner_of is none) else return cuttings)
  }
}

// What could take this cutting's place if it's a partner, in the deal's order of preference.
fn Club.swaps(self, place: Int, old_one: Cutting) -> List<Cutting> {
  wish = old_one.partner_of else return []
  (orchard, wishes) = (@orchard(place, []), @entries[place].wishes)
  @catalog.keys()
    .filter(name => orchard.thrives(0, name) and orchard.pollinates(name, wish))
    .sorted_by(name => {
      (wishes.find_where(it => it.variety == name) else wishes.size, -@spares(place, name).sum())
    })
    .flat_map(variety => {
      replaces = old_one.replaces else old_one.variety
      @from_spare_wood(place, Cutting { ..old_one, variety, replaces })
    })
}

fn Club.spares(self, place: Int, name: Name) -> List<Int> {
  List.filled_by(@entries.size, donor => {
    if donor == place or @gone.has(donor) { 0 } else { @spare(donor, name) }
  })
}

// This cutting from the donor who has the most spare, if anyone has any.
fn Club.from_spare_wood(self, place: Int, cutting: Cutting) -> List<Cutting> {
  spares = @spares(place, cutting.variety)
  donor = spares.find_where(sticks => sticks > 0 and sticks == spares.max()) else return []
  [Cutting { ..cutting, donor, status: :due }]
}

fn Club.withheld(self, place: Int, cuttings: [Cutting]) -> List<Cutting> {
  coming = plain_coming(@catalog, @entries[place], cuttings, [])
  cuttings.map(it => if it.status is :due and not coming.has(it) {
    Cutting { ..it, status: :withheld }
  } else {
    it
  })
}

// Whether there's any way to make good a cutting that this share has lost since it was `before`,
// from the wood that's spare now. Unlike mending, this has no order of preference.
pub fn Club.could_replace_a_loss(self, place: Int, before: [Cutting]) -> Bool {
  now = @shares[place].cuttings
  dropped = List.filled_by(now.size, at => at).filter(at => before[at].status is :due)
  lost = dropped.filter(at => now[at].status is :lost)

  // More cuttings never leave one with less than it needs, so they're all tried together.
  var most = copy now
  for at in dropped {
    has_own_stick = now[at].status is :withheld and @spare(now[at].donor, now[at].variety) > 0
    has_any_stick = lost.has(at) and @spares(place, now[at].variety).sum() > 0
    if has_own_stick or has_any_stick { most[at].status = :due }
  }

  lost.any(at => {
    swaps = @swaps(place, now[at]).filter(swap => now.all(it => it.variety != swap.variety))
    ([most[at]] + swaps).any(choice => {
      var tried = copy most
      tried[at] = choice
      @withheld(place, tried)[at].status is :due
    })
  })
}

// Most steps are about a cutting that was dealt, and some of them are refused.
pub fn Club.draw_step(self, edit rng: random.Rng) -> Step {
  present = @present()
  (someone, any_name) = (present[rng.below(present.size)], names[rng.below(names.size)])
  dealt = @find((_, cutting) => not @gone.has(cutting.donor))
  (recipient, cutting) = if dealt.is_empty() or rng.chance(0.1) {
    (rng.below(@entries.size), Cutting { variety: any_name, donor: someone })
  } else {
    (place, at) = dealt[rng.below(dealt.size)]
    (place, @shares[place].cuttings[at])
  }

  match rng.below(11) {
    0..=1 => :leave(someone)
    2..=4 => :post(cutting.donor, recipient, [cutting.variety, any_name][..rng.between(1, 2)])
    5 => :release(rng.below(@entries.size))
    else => {
      sticks = [0, 0, 0, 1, 1, 2, 3][rng.below(7)]
      :supply(cutting.donor, cutting.variety, sticks, rng.chance(0.85))
    }
  }
}
