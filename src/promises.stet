// What the deal promises each member, in terms of the curator's tables and that member's entry.
// These definitions are only for claims, and share no code with the deal that they judge.
import ./catalog { Catalog, LastSpecies, Name }
import ./deal { Cutting, CuttingStatus, Share }
import ./entry { Check, Entry, Tree, Wish }
import ./stock { Place }

// A tree whose variety was deleted, and not saved again, is an unnamed tree of its last species.
spec fn counted_tree(catalog: Catalog, last_species: Frozen<LastSpecies>?, tree: Tree) -> Tree {
  if tree is :variety(name) and not catalog.has(name) and last_species?.get(name) is some(species) {
    :species(species)
  } else {
    tree
  }
}

// The promises below are made of this entry, and not of the one that was sent.
pub spec fn as_counted(
  catalog: Catalog,
  last_species: Frozen<LastSpecies>?,
  entry: Entry,
) -> Entry {
  opaque

  claim identical(result, Entry { ..entry, trees: result.trees })

  Entry { ..entry, trees: entry.trees.map(tree => counted_tree(catalog, last_species, tree)) }
}

pub proof fn counts_alike(
  catalog: Catalog,
  one: Frozen<LastSpecies>?,
  other: Frozen<LastSpecies>?,
  entry: Entry,
) {
  require one == other
  claim identical(as_counted(catalog, one, entry), as_counted(catalog, other, entry)) by {
    prove entry.trees.map(tree => counted_tree(catalog, one, tree))
      == entry.trees.map(tree => counted_tree(catalog, other, tree))
  }
}

pub spec fn has_waived(entry: Entry, name: Name, check: Check) -> Bool {
  any wish in entry.wishes { wish.variety == name and wish.waive.has(check) }
}

pub spec fn survives_winter(catalog: Catalog, entry: Entry, name: Name) -> Bool {
  catalog.get(name) is some(variety) and variety.coldest_zone <= entry.zone
}

pub spec fn is_of_species(catalog: Catalog, tree: Tree, species: Name) -> Bool {
  match tree {
    :species(own) => own == species
    :variety(name) => catalog.get(name) is some(variety) and variety.species == species
  }
}

pub spec fn grows_species(catalog: Catalog, trees: [Tree], species: Name) -> Bool {
  any tree in trees { is_of_species(catalog, tree, species) }
}

pub spec fn has_compatible_tree(catalog: Catalog, entry: Entry, name: Name) -> Bool {
  catalog.get(name) is some(variety)
    and any species in variety.grafts_onto { grows_species(catalog, entry.trees, species) }
}

pub spec fn thrives(catalog: Catalog, entry: Entry, name: Name) -> Bool {
  survives_winter(catalog, entry, name) and has_compatible_tree(catalog, entry, name)
}

pub spec fn share_a_pollen_group(catalog: Catalog, one: Name, other: Name) -> Bool {
  catalog.get(one)?.pollen_group is some(group) and catalog.get(other)?.pollen_group == group
}

pub spec fn can_pollinate(catalog: Catalog, source: Name, target: Name) -> Bool {
  source != target
    and not share_a_pollen_group(catalog, source, target)
    and catalog.get(source) is some(a)
    and catalog.get(target) is some(b)
    and a.has_pollen
    and a.species == b.species
    and max(a.blossom.first_day, b.blossom.first_day) <= min(a.blossom.last_day, b.blossom.last_day)
}

pub spec fn is_pollinated_already(catalog: Catalog, trees: [Tree], name: Name) -> Bool {
  (catalog.get(name) is some(variety) and variety.is_self_fertile) or any tree in trees {
    tree is :variety(grown) and can_pollinate(catalog, grown, name)
  }
}

pub spec fn has_pollinator(
  catalog: Catalog,
  entry: Entry,
  cuttings: [Cutting],
  name: Name,
) -> Bool {
  is_pollinated_already(catalog, entry.trees, name) or any other in cuttings {
    thrives(catalog, entry, other.variety) and can_pollinate(catalog, other.variety, name)
  }
}

// Every cutting passes each check that the member didn't waive for that variety.
pub spec fn passes_checks(catalog: Catalog, entry: Entry, cuttings: [Cutting]) -> Bool {
  every cutting in cuttings {
    name = cutting.variety
    (survives_winter(catalog, entry, name) or has_waived(entry, name, :hardiness))
      and (has_compatible_tree(catalog, entry, name) or has_waived(entry, name, :graft))
      and (has_pollinator(catalog, entry, cuttings, name) or has_waived(entry, name, :pollinator))
  }
}

// Every cutting was wished for, or comes right after the one that it's there to pollinate.
pub spec fn is_wished_or_paired(catalog: Catalog, entry: Entry, cuttings: [Cutting]) -> Bool {
  every i, cutting in cuttings {
    match cutting.partner_of {
      none => any wish in entry.wishes { wish.variety == cutting.variety }
      some(wanted) => i > 0
        and cuttings[i - 1].variety == wanted
        and can_pollinate(catalog, cutting.variety, wanted)
    }
  }
}

// Whether `partner` would pollinate `wanted` beside these cuttings, and pass every check itself.
pub spec fn is_partner_for(
  catalog: Catalog,
  entry: Entry,
  cuttings: [Cutting],
  partner: Name,
  wanted: Name,
) -> Bool {
  can_pollinate(catalog, partner, wanted)
    and thrives(catalog, entry, partner)
    and (has_pollinator(catalog, entry, cuttings, partner)
      or (thrives(catalog, entry, wanted) and can_pollinate(catalog, wanted, partner)))
}

pub spec fn needs_partner(catalog: Catalog, entry: Entry, cuttings: [Cutting], wish: Wish) -> Bool {
  not wish.waive.has(:pollinator) and not has_pollinator(catalog, entry, cuttings, wish.variety)
}

// A partner follows a wish that needed one, given the cuttings before it, and never another
// partner.
pub spec fn has_only_needed_partners(catalog: Catalog, entry: Entry, cuttings: [Cutting]) -> Bool {
  every i, cutting in cuttings {
    if cutting.partner_of is some(wanted) {
      i > 0
        and cuttings[i - 1].partner_of is none
        and is_partner_for(catalog, entry, cuttings[..i - 1], cutting.variety, wanted)
        and any wish in entry.wishes {
          wish.variety == wanted and needs_partner(catalog, entry, cuttings[..i - 1], wish)
        }
    }
  }
}

pub spec fn has_each_variety_once(cuttings: [Cutting]) -> Bool {
  every i, cutting in cuttings {
    every earlier in 0..i { cuttings[earlier].variety != cutting.variety }
  }
}

pub spec fn has_no_own_wood(place: Int, cuttings: [Cutting]) -> Bool {
  every cutting in cuttings { cutting.donor != place }
}

pub spec fn is_all_due(cuttings: [Cutting]) -> Bool {
  every cutting in cuttings { cutting.status is :due }
}

// Every cutting counts, whatever its status.
pub spec fn is_within_room(entry: Entry, cuttings: [Cutting]) -> Bool {
  if entry.max_cuttings is some(limit) { cuttings.size <= limit }
}

// This wish, with its partner if it needs one, would take the member past their limit.
pub spec fn lacks_room(catalog: Catalog, entry: Entry, cuttings: [Cutting], wish: Wish) -> Bool {
  needed = if needs_partner(catalog, entry, cuttings, wish) { 2 } else { 1 }
  entry.max_cuttings is some(limit) and cuttings.size + needed > limit
}

// Nobody is told that they had no room unless they set a limit, and a pair wouldn't fit.
pub spec fn blames_room_fairly(entry: Entry, share: Share) -> Bool {
  every miss in share.missed {
    if miss.reason is :no_room {
      entry.max_cuttings is some(limit) and share.cuttings.size >= limit - 1
    }
  }
}

pub spec fn has_received(cuttings: [Cutting], name: Name) -> Bool {
  any cutting in cuttings { cutting.variety == name }
}

// The member lacks this wish, though it passes their checks for hardiness and grafting.
pub spec fn is_owed(catalog: Catalog, entry: Entry, cuttings: [Cutting], wish: Wish) -> Bool {
  name = wish.variety
  catalog.has(name)
    and not has_received(cuttings, name)
    and (survives_winter(catalog, entry, name) or wish.waive.has(:hardiness))
    and (has_compatible_tree(catalog, entry, name) or wish.waive.has(:graft))
}

pub spec fn sticks_offered(entries: [Entry], donor: Int, name: Name) -> Int {
  if 0 <= donor < entries.size { entries[donor].offers.get(name) else 0 } else { 0 }
}

pub spec fn sticks_with(status: CuttingStatus, cuttings: [Cutting], donor: Int, name: Name) -> Int {
  cuttings.count(cutting => {
    cutting.status == status and cutting.donor == donor and cutting.variety == name
  })
}

pub spec fn sticks_asked(cuttings: [Cutting], donor: Int, name: Name) -> Int {
  sticks_with(:due, cuttings, donor, name)
}

pub spec fn total_asked(shares: [Share], donor: Int, name: Name) -> Int {
  shares.sum(share => sticks_asked(share.cuttings, donor, name))
}

// No donor is asked for more sticks of a variety than they offered.
pub spec fn keeps_within_offers(entries: [Entry], shares: [Share]) -> Bool {
  every donor: Place, name: Name {
    total_asked(shares, donor, name) <= sticks_offered(entries, donor, name)
  }
}

// Every stick of this variety that the other members offered has been dealt.
pub spec fn is_all_dealt(entries: [Entry], shares: [Share], place: Int, name: Name) -> Bool {
  every donor: Place {
    donor == place or total_asked(shares, donor, name) == sticks_offered(entries, donor, name)
  }
}

// A member who has these cuttings can't be granted this wish from the wood that `shares` leave
// over. If they're owed it and have room, it has run out, or else it needs a partner and each one
// that suits has.
pub spec fn is_out_of_reach(
  catalog: Catalog,
  entries: [Entry],
  shares: [Share],
  place: Int,
  cuttings: [Cutting],
  wish: Wish,
) -> Bool {
  entry = entries.get(place) else return false
  not is_owed(catalog, entry, cuttings, wish)
    or lacks_room(catalog, entry, cuttings, wish)
    or is_all_dealt(entries, shares, place, wish.variety)
    or (needs_partner(catalog, entry, cuttings, wish) and every partner: Name {
      if is_partner_for(catalog, entry, cuttings, partner, wish.variety) {
        is_all_dealt(entries, shares, place, partner)
      }
    })
}

// No wish could still be granted from the wood that's left over, with a partner or without.
pub spec fn wastes_no_wood(catalog: Catalog, entries: [Entry], shares: [Share]) -> Bool {
  shares.size == entries.size and every place, share in shares {
    every wish in entries[place].wishes {
      is_out_of_reach(catalog, entries, shares, place, share.cuttings, wish)
    }
  }
}

// Whether the member ranks their wish at `rank` above this variety.
pub spec fn ranks_above(entry: Entry, rank: Int, name: Name) -> Bool {
  every at, wish in entry.wishes { at > rank or wish.variety != name }
}

// When a wish was granted, no higher one could have been from the wood that's left over.
pub spec fn grants_highest_first(catalog: Catalog, entries: [Entry], shares: [Share]) -> Bool {
  shares.size == entries.size and every place, share in shares {
    every i, cutting in share.cuttings {
      every rank, wish in entries[place].wishes {
        if cutting.partner_of is none and ranks_above(entries[place], rank, cutting.variety) {
          is_out_of_reach(catalog, entries, shares, place, share.cuttings[..i], wish)
        }
      }
    }
  }
}

// ## After the deal
// `saved` is all of one member's saved cuttings, and `has_left` says which places' members have
// gone.

// It was posted or due when its share was saved.
pub spec fn is_live(cutting: Cutting) -> Bool { cutting.status is not :withheld | :lost }

pub spec fn is_lost(has_left: [Bool], cutting: Cutting) -> Bool {
  cutting.status is :due and has_left.get(cutting.donor) == true
}

pub spec fn are_a_pair(one: Cutting, other: Cutting) -> Bool {
  one.partner_of == other.variety or other.partner_of == one.variety
}

// Among those that are `sent`, this cutting has its pair, and a pollinator unless that was waived.
pub spec fn has_all_it_needs(
  catalog: Catalog,
  entry: Entry,
  saved: [Cutting],
  sent: [Cutting],
  cutting: Cutting,
) -> Bool {
  (every other in saved {
    if are_a_pair(cutting, other) { sent.has(other) }
  })
    and (has_pollinator(catalog, entry, sent, cutting.variety)
      or has_waived(entry, cutting.variety, :pollinator))
}

// It's on its way, though nothing that's `sent` or growing there will pollinate it.
pub spec fn is_stranded(catalog: Catalog, entry: Entry, sent: [Cutting], cutting: Cutting) -> Bool {
  cutting.status is :posted
    and not has_pollinator(catalog, entry, sent, cutting.variety)
    and not has_waived(entry, cutting.variety, :pollinator)
}

pub spec fn is_safe_to_send(
  catalog: Catalog,
  entry: Entry,
  saved: [Cutting],
  has_left: [Bool],
  sent: [Cutting],
) -> Bool {
  every cutting in sent {
    saved.has(cutting)
      and is_live(cutting)
      and not is_lost(has_left, cutting)
      and (cutting.status is :posted or has_all_it_needs(catalog, entry, saved, sent, cutting))
  }
}

// A share is sent as it was saved, unless a donor has left since. Then a cutting is sent if there's
// any safe way.
pub spec fn is_sent(
  catalog: Catalog,
  entry: Entry,
  saved: [Cutting],
  has_left: [Bool],
  cutting: Cutting,
) -> Bool {
  opaque
  (is_live(cutting) and every other in saved { not is_lost(has_left, other) })
    or any sent: List<Cutting> {
      sent.has(cutting) and is_safe_to_send(catalog, entry, saved, has_left, sent)
    }
}

// Each cutting that's saved as due has its pair, and a pollinator unless that was waived.
pub spec fn is_safe_as_saved(catalog: Catalog, entry: Entry, cuttings: [Cutting]) -> Bool {
  every cutting in cuttings {
    if cutting.status is :due {
      (every other in cuttings {
        if are_a_pair(cutting, other) { is_live(other) }
      })
        and (has_waived(entry, cutting.variety, :pollinator)
          or is_pollinated_already(catalog, entry.trees, cutting.variety)
          or any other in cuttings {
            is_live(other)
              and thrives(catalog, entry, other.variety)
              and can_pollinate(catalog, other.variety, cutting.variety)
          })
    }
  }
}

pub spec fn may_be_grown(catalog: Catalog, entry: Entry, cuttings: [Cutting]) -> Bool {
  every cutting in cuttings {
    name = cutting.variety
    (survives_winter(catalog, entry, name) or has_waived(entry, name, :hardiness))
      and (has_compatible_tree(catalog, entry, name) or has_waived(entry, name, :graft))
  }
}

// What holds of a share from the deal on, whatever is posted, lost or replaced.
pub spec fn keeps_promises(
  catalog: Catalog,
  place: Int,
  entry: Entry,
  cuttings: [Cutting],
) -> Bool {
  may_be_grown(catalog, entry, cuttings)
    and is_safe_as_saved(catalog, entry, cuttings)
    and has_each_variety_once(cuttings)
    and has_no_own_wood(place, cuttings)
    and is_within_room(entry, cuttings)
}

// ## Mending
// These compare one member's cuttings `before` and `after` it.

pub spec fn sticks_held(wood: [Map<Name, Size>], donor: Int, name: Name) -> Int {
  if 0 <= donor < wood.size { wood[donor].get(name) else 0 } else { 0 }
}

// These shares ask this cutting's donor for more of its variety than they have.
pub spec fn is_short_of(wood: [Map<Name, Size>], shares: [Share], cutting: Cutting) -> Bool {
  total_asked(shares, cutting.donor, cutting.variety)
    > sticks_held(wood, cutting.donor, cutting.variety)
}

// A cutting whose donor has enough isn't lost or replaced. It may be withheld, but only if another
// in the same share has a donor who's short.
pub spec fn spares_the_rest(
  wood: [Map<Name, Size>],
  shares: [Share],
  before: [Cutting],
  after: [Cutting],
) -> Bool {
  before.size == after.size and every i, was in before {
    after[i] == was
      or is_short_of(wood, shares, was)
      or (after[i] == Cutting { ..was, status: :withheld }
        and any other in before { other.status is :due and is_short_of(wood, shares, other) })
  }
}

// Some that were due may be lost or withheld, and nothing else has changed.
pub spec fn only_drops(before: [Cutting], after: [Cutting]) -> Bool {
  before.size == after.size and every i, was in before {
    after[i] == was
      or (was.status is :due
        and not is_live(after[i])
        and after[i] == Cutting { ..was, status: after[i].status })
  }
}

// Only due cuttings have changed, none was posted, and only partners were swapped.
pub spec fn is_mended_from(before: [Cutting], after: [Cutting]) -> Bool {
  before.size == after.size and every i, was in before {
    now = after[i]
    now == was
      or (was.status is :due
        and now.status is not :posted
        and now.partner_of == was.partner_of
        and (now.variety == was.variety or was.partner_of is not none))
  }
}

// A new variety pollinates its wish, thrives whatever was waived, and names the one first dealt.
pub spec fn is_fit_swap(catalog: Catalog, entry: Entry, was: Cutting, now: Cutting) -> Bool {
  was.partner_of is some(wish)
    and now.partner_of == wish
    and can_pollinate(catalog, now.variety, wish)
    and thrives(catalog, entry, now.variety)
    and now.replaces == (was.replaces else was.variety)
}

pub spec fn has_fit_swaps(
  catalog: Catalog,
  entry: Entry,
  before: [Cutting],
  after: [Cutting],
) -> Bool {
  before.size == after.size and every i, was in before {
    if after[i].variety == was.variety {
      after[i].replaces == was.replaces
    } else {
      is_fit_swap(catalog, entry, was, after[i])
        and every j, other in after { j == i or other.variety != after[i].variety }
    }
  }
}

// What holds from when cuttings fall through, however often their share is tried.
pub spec fn is_being_mended(
  catalog: Catalog,
  place: Int,
  entry: Entry,
  before: [Cutting],
  now: [Cutting],
) -> Bool {
  is_mended_from(before, now)
    and has_fit_swaps(catalog, entry, before, now)
    and every i, was in before {
      (now[i].status is not :lost or now[i].variety == was.variety)
        and (now[i].donor == was.donor or now[i].donor != place)
    }
}

// It hasn't fallen through, though it may have been withheld.
pub spec fn is_kept_or_withheld(was: Cutting, now: Cutting) -> Bool {
  now == was or now == Cutting { ..was, status: :withheld }
}
