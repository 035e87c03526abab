// Deals out the cuttings. This is a pure function of the curator's tables and the entries.
import ./catalog { Catalog, Name }
import ./entry { Entry, Wish }
import ./orchard { Orchard }
import ./promises {
  blames_room_fairly, grants_highest_first, is_within_room, lacks_room, has_each_variety_once,
  has_no_own_wood, has_only_needed_partners, is_all_due, is_owed, is_partner_for,
  is_wished_or_paired, keeps_within_offers, needs_partner, passes_checks, ranks_above, sticks_asked,
  sticks_offered, sticks_with, total_asked, wastes_no_wood,
}
import ./stock { Place, Stock }

// A cutting is dealt as `due`, and any other status is final once it's saved. It's lost if it fell
// through, and withheld if it needs one that isn't coming.
pub type CuttingStatus = due | posted | withheld | lost

// One stick. If it came to pollinate a wish, `partner_of` is that wish's variety. If it has been
// swapped in since the deal, `replaces` is the variety first dealt.
pub data Cutting {
  variety: Name,
  donor: Place,
  partner_of: Name? = none,
  status: CuttingStatus = :due,
  replaces: Name? = none,
}

pub fn Cutting.is_coming(self) -> Bool { @status is :due | :posted }

pub fn Cutting.is_paired_with(self, other: Cutting) -> Bool {
  @partner_of == other.variety or other.partner_of == @variety
}

pub type Obstacle = unlisted | too_cold | incompatible | no_wood | no_pollinator | no_room
pub data Miss { variety: Name, reason: Obstacle }

// What one member comes away with: their cuttings in the order dealt, and the wishes that remain.
pub data Share { cuttings: List<Cutting> = [], missed: List<Miss> = [] }

// What one donor has to pack of a member's cuttings, or has posted. It's by name, since the order
// dealt would tell them how the member ranked their wishes.
pub fn varieties_from(cuttings: [Cutting], donor: Place, status: CuttingStatus) -> List<Name> {
  claim result.is_sorted()
  claim every name: Name {
    result.count_of(name) == sticks_with(status, cuttings, donor, name)
  }

  cuttings
    .filter(cutting => cutting.donor == donor and cutting.status == status)
    .map(cutting => cutting.variety)
    .sorted()
}

// `entries` are in the order of the first round, and the result has a share for each.
pub fn deal(catalog: Catalog, entries: [Entry]) -> List<Share> {
  claim result.size == entries.size
  claim every i, share in result { passes_checks(catalog, entries[i], share.cuttings) }
  claim every i, share in result { is_wished_or_paired(catalog, entries[i], share.cuttings) }
  claim every i, share in result {
    has_only_needed_partners(catalog, entries[i], share.cuttings)
  }

  claim every share in result { has_each_variety_once(share.cuttings) }
  claim every i, share in result { has_no_own_wood(i, share.cuttings) }
  claim every share in result { is_all_due(share.cuttings) }
  claim every i, share in result { is_within_room(entries[i], share.cuttings) }
  claim every i, share in result { blames_room_fairly(entries[i], share) }
  claim keeps_within_offers(entries, result)
  claim wastes_no_wood(catalog, entries, result)
  claim grants_highest_first(catalog, entries, result)

  var stock = Stock(catalog, entries), orchards = entries.map(entry => Orchard(catalog, entry))
  var shares = List.filled(entries.size, Share {})
  var playing = List<Place>.filled_by(entries.size, place => place)
  while not playing.is_empty() {
    invariant is_consistent(catalog, entries, stock, orchards, shares)
    invariant every i, share in shares {
      playing.has(i) or is_done(catalog, stock, i, entries[i], share)
    }

    // A member who gets nothing drops out, since their orchard is as it was and no wood is added.
    var served = List<Place>()
    for turn, place in playing {
      invariant is_consistent(catalog, entries, stock, orchards, shares)
      invariant every i, share in shares {
        served.has(i) or playing[turn..].has(i) or is_done(catalog, stock, i, entries[i], share)
      }

      entry = entries[place]
      if take_turn(catalog, edit stock, place, entry, edit orchards[place], edit shares[place]) {
        served.push(place)
      }
    }

    playing = served.reversed()
  }

  shares
}

// Grants the highest wish that can be granted now. If there's none, it notes why and returns false.
// A wish that was passed over is tried again, since a later cutting may be its pollinator.
fn take_turn(
  catalog: Catalog,
  edit stock: Stock,
  place: Place,
  entry: Entry,
  edit orchard: Orchard,
  edit share: Share,
) -> Bool {
  proved require is_sound(catalog, place, entry, orchard, share)
  claim is_sound(catalog, place, entry, orchard, share)
  claim every donor: Place, name: Name {
    sticks_asked(share.cuttings, donor, name) + stock.left(catalog, donor, name)
      == sticks_asked(old share.cuttings, donor, name) + (old stock).left(catalog, donor, name)
  }

  claim every donor: Place, name: Name {
    stock.left(catalog, donor, name) <= (old stock).left(catalog, donor, name)
  }

  claim if is_by_rank(catalog, old stock, place, entry, old share) {
    is_by_rank(catalog, stock, place, entry, share)
  }

  claim result or is_done(catalog, stock, place, entry, share)

  var missed = List<Miss>()
  for rank, wish in entry.wishes {
    invariant every higher in entry.wishes[..rank] {
      is_blocked(catalog, stock, place, entry, share.cuttings, higher)
    }

    if share.cuttings.any(cutting => cutting.variety == wish.variety) { continue }
    match consider(catalog, stock, place, entry, orchard, share.cuttings.size, wish) {
      :blocked(reason) => missed.push(Miss { variety: wish.variety, reason })
      :granted(row, partner) => {
        share.cuttings.push(Cutting { variety: wish.variety, donor: stock.take_stick(row, place) })
        orchard.graft(catalog, row)
        if partner is some(partner_row) {
          share.cuttings.push(Cutting {
            variety: catalog.key_at(partner_row),
            donor: stock.take_stick(partner_row, place),
            partner_of: wish.variety,
          })

          orchard.graft(catalog, partner_row)
        }

        // Every higher wish was blocked, and taking wood can't unblock one.
        prove every name: Name {
          if (old stock).is_out_of(catalog, name, place) { stock.is_out_of(catalog, name, place) }
        }

        prove every higher in entry.wishes[..rank] {
          is_blocked(catalog, stock, place, entry, old share.cuttings, higher)
        }

        return true
      }
    }
  }

  share.missed = missed
  false
}

type Verdict = granted(row: Int, partner: Int?) | blocked(Obstacle)

// `held` is how many cuttings the member has so far.
fn consider(
  catalog: Catalog,
  stock: Stock,
  place: Place,
  entry: Entry,
  orchard: Orchard,
  held: Size,
  wish: Wish,
) -> Verdict {
  row = catalog.position(wish.variety) else return :blocked(:unlisted)
  if not orchard.is_hardy[row] and not wish.waive.has(:hardiness) { return :blocked(:too_cold) }
  if not orchard.is_graftable[row] and not wish.waive.has(:graft) { return :blocked(:incompatible) }
  if not entry.has_room_for(held + 1) { return :blocked(:no_room) }
  if stock.sticks_for(row, place) <= 0 { return :blocked(:no_wood) }
  if orchard.is_pollinated[row] or wish.waive.has(:pollinator) { return :granted(row, none) }

  partner =
    find_partner(catalog, entry.wishes, orchard, row, other => stock.sticks_for(other, place))
  if partner is none { return :blocked(:no_pollinator) }

  // A pair is never split, so it needs room for both.
  if entry.has_room_for(held + 2) { :granted(row, partner) } else { :blocked(:no_room) }
}

// Prefers the member's own wishes, in their order. Failing that it takes the most plentiful
// variety, which is the least likely to be missed by someone else.
pub fn find_partner(
  catalog: Catalog,
  wishes: [Wish],
  orchard: Orchard,
  wanted: Int,
  sticks_in_row: fn(Int) -> Int,
) -> Int? {
  claim if result is some(row) {
    0 <= row < catalog.size
      and orchard.suits_as_partner(catalog, row, wanted)
      and sticks_in_row(row) > 0
  }

  claim if result is none {
    every row in 0..catalog.size {
      if orchard.suits_as_partner(catalog, row, wanted) { sticks_in_row(row) <= 0 }
    }
  }

  for wish in wishes {
    row = catalog.position(wish.variety) else continue
    if orchard.suits_as_partner(catalog, row, wanted) and sticks_in_row(row) > 0 { return row }
  }

  var best: Int? = none, most = 0
  for row in 0..catalog.size {
    invariant most >= 0 and (best is not none or most == 0)

    invariant best is not none or every earlier in 0..row {
      if orchard.suits_as_partner(catalog, earlier, wanted) { sticks_in_row(earlier) <= 0 }
    }

    if not orchard.suits_as_partner(catalog, row, wanted) { continue }
    sticks = sticks_in_row(row)
    if sticks > most {
      best = row
      most = sticks
    }
  }

  best
}

// ## What holds between turns

// Each share keeps the promises so far, and every stick is either in a share or still in stock.
spec fn is_consistent(
  catalog: Catalog,
  entries: [Entry],
  stock: Stock,
  orchards: [Orchard],
  shares: [Share],
) -> Bool {
  shares.size == entries.size
    and orchards.size == entries.size
    and (every i, share in shares { is_sound(catalog, i, entries[i], orchards[i], share) })
    and (every i, share in shares { is_by_rank(catalog, stock, i, entries[i], share) })
    and every donor: Place, name: Name {
      offered = if catalog.has(name) { sticks_offered(entries, donor, name) } else { 0 }
      total_asked(shares, donor, name) + stock.left(catalog, donor, name) == offered
    }
}

spec fn is_sound(
  catalog: Catalog,
  place: Int,
  entry: Entry,
  orchard: Orchard,
  share: Share,
) -> Bool {
  orchard.is_right(catalog, entry, share.cuttings)
    and passes_checks(catalog, entry, share.cuttings)
    and is_wished_or_paired(catalog, entry, share.cuttings)
    and has_only_needed_partners(catalog, entry, share.cuttings)
    and has_each_variety_once(share.cuttings)
    and has_no_own_wood(place, share.cuttings)
    and is_all_due(share.cuttings)
    and is_within_room(entry, share.cuttings)
    and blames_room_fairly(entry, share)
}

// None of this member's wishes can be granted.
spec fn is_done(catalog: Catalog, stock: Stock, place: Int, entry: Entry, share: Share) -> Bool {
  every wish in entry.wishes {
    is_blocked(catalog, stock, place, entry, share.cuttings, wish)
  }
}

// Each wish that this member was granted was the highest that could be.
spec fn is_by_rank(catalog: Catalog, stock: Stock, place: Int, entry: Entry, share: Share) -> Bool {
  every i, cutting in share.cuttings {
    every rank, wish in entry.wishes {
      if cutting.partner_of is none and ranks_above(entry, rank, cutting.variety) {
        is_blocked(catalog, stock, place, entry, share.cuttings[..i], wish)
      }
    }
  }
}

// This is `is_out_of_reach`, for the wood that's in stock.
spec fn is_blocked(
  catalog: Catalog,
  stock: Stock,
  place: Int,
  entry: Entry,
  cuttings: [Cutting],
  wish: Wish,
) -> Bool {
  not is_owed(catalog, entry, cuttings, wish)
    or lacks_room(catalog, entry, cuttings, wish)
    or stock.is_out_of(catalog, wish.variety, place)
    or (needs_partner(catalog, entry, cuttings, wish) and every partner: Name {
      if is_partner_for(catalog, entry, cuttings, partner, wish.variety) {
        stock.is_out_of(catalog, partner, place)
      }
    })
}
