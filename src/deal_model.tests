// Compares the deal with a slow, plain version, which calls none of its code. The plain version
// remembers only the cuttings so far, and works everything else out afresh for each question.
import random
import ./catalog { Blossom, Catalog, Name, Variety }
import ./deal { Cutting, Miss, Obstacle, Share }
import ./entry { Check, Entry, Tree, Wish }
import ./samples { blank_entry }
import ./withholding

pub data Model { catalog: Catalog, entries: List<Entry>, shares: List<Share> }

fn Model.is_hardy(self, place: Int, name: Name) -> Bool {
  @entries[place].zone >= @catalog[name].coldest_zone
}

fn Model.is_graftable(self, place: Int, name: Name) -> Bool {
  stocks = @catalog[name].grafts_onto
  @entries[place].trees.any(tree => match tree {
    :species(species) => stocks.has(species)
    :variety(grown) => @catalog.has(grown) and stocks.has(@catalog[grown].species)
  })
}

pub fn Model.thrives(self, place: Int, name: Name) -> Bool {
  @is_hardy(place, name) and @is_graftable(place, name)
}

pub fn Model.pollinates(self, source: Name, target: Name) -> Bool {
  (a, b) = (@catalog.get(source) else return false, @catalog[target])
  if a.pollen_group is some(group) and b.pollen_group == group { return false }

  shared_days =
    min(a.blossom.last_day, b.blossom.last_day) - max(a.blossom.first_day, b.blossom.first_day) + 1
  source != target and a.species == b.species and a.has_pollen and shared_days >= 1
}

// Whether `name` would be pollinated if the member also got `extra`.
pub fn Model.is_pollinated(self, place: Int, name: Name, extra: List<Name> = []) -> Bool {
  cuttings = @shares[place].cuttings.map(cutting => cutting.variety) + extra
  @catalog[name].is_self_fertile
    or @entries[place].trees.any(tree => tree is :variety(grown) and @pollinates(grown, name))
    or cuttings.any(other => @thrives(place, other) and @pollinates(other, name))
}

fn Model.spare(self, donor: Int, name: Name, place: Int) -> Int {
  if donor == place { return 0 }
  asked = @shares.sum(share => share.cuttings.count(c => c.donor == donor and c.variety == name))
  (@entries[donor].offers.get(name) else 0) - asked
}

fn Model.spares(self, name: Name, place: Int) -> List<Int> {
  List.filled_by(@entries.size, donor => @spare(donor, name, place))
}

fn Model.partner(self, place: Int, wanted: Name) -> Name? {
  suitable = @catalog.keys().filter(name => {
    @spares(name, place).sum() > 0
      and @is_pollinated(place, wanted, [name])
      and @is_pollinated(place, name, [wanted])
  })

  for wish in @entries[place].wishes {
    if suitable.has(wish.variety) { return wish.variety }
  }

  suitable.sorted_by(name => -@spares(name, place).sum()).first()
}

fn Model.needs_partner(self, place: Int, wish: Wish) -> Bool {
  not wish.waive.has(:pollinator) and not @is_pollinated(place, wish.variety)
}

fn Model.obstacle(self, place: Int, wish: Wish) -> Obstacle? {
  name = wish.variety
  if not @catalog.has(name) { return :unlisted }
  if not (@is_hardy(place, name) or wish.waive.has(:hardiness)) { return :too_cold }
  if not (@is_graftable(place, name) or wish.waive.has(:graft)) { return :incompatible }
  if @entries[place].max_cuttings == @shares[place].cuttings.size { return :no_room }
  if @spares(name, place).sum() == 0 { return :no_wood }
  if @needs_partner(place, wish) and @partner(place, name) is none { return :no_pollinator }

  is_last_cutting = @entries[place].max_cuttings == @shares[place].cuttings.size + 1
  if is_last_cutting and @needs_partner(place, wish) { return :no_room }
  none
}

fn Model.open_wishes(self, place: Int) -> List<Wish> {
  @entries[place].wishes.filter(wish => @shares[place].cuttings.all(c => c.variety != wish.variety))
}

fn Model.give(edit self, place: Int, variety: Name, partner_of: Name?) {
  spares = @spares(variety, place)
  donor = spares.find_where(sticks => sticks == spares.max()) else panic("there are entries")
  @shares[place].cuttings.push(Cutting { variety, donor, partner_of })
}

fn Model.take_turn(edit self, place: Int) {
  wishes = @open_wishes(place)
  wish = wishes.first_where(each_wish => @obstacle(place, each_wish) is none) else {
    // The reasons are those of the member's first empty turn.
    if @shares[place].missed.is_empty() {
      @shares[place].missed = wishes.map(missed => Miss {
        variety: missed.variety,
        reason: @obstacle(place, missed) else panic("none can be granted"),
      })
    }

    return
  }

  partner = if @needs_partner(place, wish) { @partner(place, wish.variety) } else { none }
  @give(place, wish.variety, none)
  if partner is some(name) { @give(place, name, wish.variety) }
}

// Nobody drops out here: everyone has a turn in every round.
pub fn plain_deal(catalog: Catalog, entries: [Entry]) -> List<Share> {
  var model = Model { catalog, entries, shares: List.filled(entries.size, Share {}) }
  for round in 0..=names.size {
    for turn in 0..entries.size {
      model.take_turn(if round % 2 == 0 { turn } else { entries.size - 1 - turn })
    }
  }

  model.shares
}

// ## After donors have left

// Whether the member could be sent just `parcel`, out of all their `saved` cuttings.
fn is_safe_to_send(catalog: Catalog, entry: Entry, saved: [Cutting], parcel: [Cutting]) -> Bool {
  model = Model { catalog, entries: [entry], shares: [Share { cuttings: parcel }] }
  sent = parcel.map(cutting => cutting.variety)
  unposted = parcel.filter(cutting => cutting.status is :due).map(cutting => cutting.variety)
  saved.all(c => if c.partner_of is some(wish) and (unposted.has(wish) or unposted.has(c.variety)) {
    sent.has(wish) == sent.has(c.variety)
  } else {
    true
  })
    and unposted.all(name => {
      model.is_pollinated(0, name)
        or entry.wishes.any(wish => wish.variety == name and wish.waive.has(:pollinator))
    })
}

// Tries every choice of the cuttings that could still come, and returns the largest that's
// safe. `gone` has the places of those who have left.
pub fn plain_coming(
  catalog: Catalog,
  entry: Entry,
  saved: [Cutting],
  gone: [Int],
) -> List<Cutting> {
  var choices: List<List<Cutting>> = [[]]
  for cutting in saved {
    if cutting.status is :posted or (cutting.status is :due and not gone.has(cutting.donor)) {
      choices += choices.map(choice => choice + [cutting])
    }
  }

  safe = choices.filter(choice => is_safe_to_send(catalog, entry, saved, choice))
  safe.max_by(choice => choice.size) else panic("it's safe to send nothing")
}

// ## Small, crowded worlds

// The last of these is never in the tables.
pub const names: List<Name> = ["a", "b", "c", "d", "e", "f", "g", "deleted"]

const pollen_groups: List<Name> = ["s1", "s2"]

fn draw_species(edit rng: random.Rng) -> Name {
  if rng.chance(0.75) { "apple" } else { "pear" }
}

pub fn draw_variety(edit rng: random.Rng) -> Variety {
  (species, first_day) = (draw_species(edit rng), rng.between(1, 5))
  Variety {
    species,
    coldest_zone: rng.between(3, 5),
    grafts_onto: [species, draw_species(edit rng)],
    blossom: Blossom { first_day, last_day: first_day + rng.below(3) },
    is_self_fertile: rng.chance(0.15),
    has_pollen: rng.chance(0.75),
    pollen_group: if rng.chance(0.4) { pollen_groups[rng.below(2)] } else { none },
  }
}

fn draw_tree(edit rng: random.Rng) -> Tree {
  if rng.chance(0.5) { :species(draw_species(edit rng)) } else { :variety(names[rng.below(8)]) }
}

pub fn draw_entry(edit rng: random.Rng) -> Entry {
  (offered, wanted) = (rng.sample(names, rng.below(6)), rng.sample(names, rng.below(7)))
  Entry {
    ..blank_entry(),
    zone: rng.between(4, 6),
    trees: List.filled_by(rng.below(4), _ => draw_tree(edit rng)),
    offers: Map.of(offered, name => (name, rng.between(1, 3))),
    wishes: wanted.map(variety => Wish { variety, waive: Check.all.filter(_ => rng.chance(0.15)) }),
  }
}

pub fn draw_world(edit rng: random.Rng) -> (Catalog, List<Entry>) {
  catalog = Map.of(names[..7], name => (name, draw_variety(edit rng)))
  (catalog, List.filled_by(rng.between(1, 6), _ => draw_entry(edit rng)))
}

// Gives about half of the entries a limit that's low enough to reach.
pub fn maybe_limited(edit rng: random.Rng, entry: Entry) -> Entry {
  if rng.chance(0.5) { entry } else { Entry { ..entry, max_cuttings: rng.between(1, 4) } }
}

// Returns the shares of the world that this seed gives.
fn compare(seed: Int, has_limits: Bool) -> List<Share> {
  var rng = random.new(seed)
  (catalog, drawn) = draw_world(edit rng)
  entries = if has_limits { drawn.map(entry => maybe_limited(edit rng, entry)) } else { drawn }
  shares = deal.deal(catalog, entries)
  expect shares == plain_deal(catalog, entries)
  shares
}

test "the deal agrees with the plain version" (seed: Int) { _ = compare(seed, each(false, true)) }

test "they agree in 2,000 worlds, which have many partners and every kind of miss" {
  has_limits = each(false, true)
  var partners = 0, reasons = Set<Obstacle>()
  for seed in 0..2_000 {
    for share in compare(seed, has_limits) {
      partners += share.cuttings.count(cutting => cutting.partner_of is not none)
      for miss in share.missed { reasons.add(miss.reason) }
    }
  }

  expect partners > 500
  expect reasons == Set.of(Obstacle.all.filter(reason => has_limits or reason is not :no_room))
}

test "a limit that leaves room for just what a member would get changes no cutting" {
  for seed in 0..2_000 {
    var rng = random.new(seed)
    (catalog, entries) = draw_world(edit rng)
    unlimited = deal.deal(catalog, entries).map(share => share.cuttings)
    snug = List.filled_by(entries.size, place => {
      Entry { ..entries[place], max_cuttings: max(unlimited[place].size, 1) }
    })

    expect deal.deal(catalog, snug).map(share => share.cuttings) == unlimited
  }
}

test "they agree on what's still due in 10,000 worlds that donors have left" {
  var withheld = 0, unpaired = 0
  for seed in 0..10_000 {
    var rng = random.new(seed)
    (catalog, entries) = draw_world(edit rng)
    gone = List.filled_by(entries.size, place => place).filter(_ => rng.chance(0.3))
    has_left = List.filled_by(entries.size, place => gone.has(place))
    for place, share in deal.deal(catalog, entries) {
      standing = withholding.as_they_stand(catalog, entries[place], share.cuttings, has_left)
      due = standing.filter(cutting => cutting.status is :due)
      expect due == plain_coming(catalog, entries[place], share.cuttings, gone)

      for cutting in share.cuttings.filter(c => not gone.has(c.donor) and not due.has(c)) {
        withheld += 1
        is_paired = share.cuttings.any(other => other.partner_of == cutting.variety)
        if not is_paired and cutting.partner_of is none { unpaired += 1 }
      }
    }
  }

  expect withheld > 1_000 and unpaired > 200
}
