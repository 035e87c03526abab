// Mends the shares once donors have less wood than is due. Like the deal, it's a pure function.
import ./catalog { Catalog, Name }
import ./deal { Cutting, Share }
import ./entry { Entry }
import ./promises {
  has_fit_swaps, is_being_mended, is_kept_or_withheld, is_mended_from, is_short_of, keeps_promises,
  only_drops, spares_the_rest, sticks_asked, sticks_held, total_asked,
}
import ./replacements
import ./stock { Place, Spare }
import ./withholding

// Each list is in the order of turns. `unposted` is the most that can be due from each donor. A
// member who has left has no entry, no wood and an empty share.
pub fn mend(
  catalog: Catalog,
  entries: [Entry?],
  unposted: [Map<Name, Size>],
  shares: [Share],
  is_wood_fresh: Bool,
) -> List<Share> {
  require entries.size == shares.size
  claim result.size == shares.size
  claim every donor: Place, name: Name {
    total_asked(result, donor, name) <= sticks_held(unposted, donor, name)
  }

  claim every place, share in shares {
    is_well_mended(catalog, place, entries[place], share, result[place])
  }

  // No wood is taken from one member for another.
  claim every place, share in shares {
    spares_the_rest(unposted, shares, share.cuttings, result[place].cuttings)
  }

  var spare = Spare(unposted)
  var mended = fall_through(edit spare, shares)
  var is_waiting =
    List.filled_by(shares.size, place => mended[place].cuttings != shares[place].cuttings)

  // A share may free the wood that an earlier one needs, so each that still has a loss is tried
  // again. A retry only takes wood, so a share drops out once one has changed nothing.
  var is_retry = false
  while is_waiting.has(true) {
    invariant is_accounted_for(unposted, mended, spare)
    invariant is_on_track(catalog, entries, unposted, shares, mended, is_waiting)

    for place, share in shares {
      invariant is_accounted_for(unposted, mended, spare)
      invariant is_on_track(catalog, entries, unposted, shares, mended, is_waiting)

      if not is_waiting[place] { continue }
      entry = entries[place] else panic("a member who has cuttings has an entry")
      so_far = mended[place]
      mend_share(catalog, edit spare, place, entry, share, is_wood_fresh, edit mended[place])
      is_stuck = is_retry and mended[place] == so_far
      is_waiting[place] = has_new_loss(share, mended[place]) and not is_stuck
    }

    is_retry = true
  }

  mended
}

fn has_new_loss(before: Share, now: Share) -> Bool {
  any at, was in before.cuttings { was.status is :due and now.cuttings[at].status is :lost }
}

// Every stick is either due to someone or spare.
spec fn is_accounted_for(unposted: [Map<Name, Size>], shares: [Share], spare: Spare) -> Bool {
  every donor: Place, name: Name {
    total_asked(shares, donor, name) + spare.left(donor, name) == sticks_held(unposted, donor, name)
  }
}

// Each share is well mended, unless a donor of its was short and it's waiting for another try.
spec fn is_on_track(
  catalog: Catalog,
  entries: [Entry?],
  unposted: [Map<Name, Size>],
  shares: [Share],
  mended: [Share],
  is_waiting: [Bool],
) -> Bool {
  entries.size == shares.size
    and mended.size == shares.size
    and is_waiting.size == shares.size
    and every place, share in shares {
      (before, now) = (share.cuttings, mended[place].cuttings)
      spares_the_rest(unposted, shares, before, now)
        and if is_waiting[place] {
          (any cutting in before {
            cutting.status is :due and is_short_of(unposted, shares, cutting)
          })
            and if entries[place] is some(entry) {
              is_being_mended(catalog, place, entry, before, now)
            }
        } else {
          is_well_mended(catalog, place, entries[place], share, mended[place])
        }
    }
}

pub spec fn is_well_mended(
  catalog: Catalog,
  place: Int,
  entry: Entry?,
  before: Share,
  after: Share,
) -> Bool {
  is_mended_from(before.cuttings, after.cuttings)
    and if entry is some(own) {
      has_fit_swaps(catalog, own, before.cuttings, after.cuttings)
        and if keeps_promises(catalog, place, own, before.cuttings) {
          keeps_promises(catalog, place, own, after.cuttings)
        }
    }
}

// Each due cutting has to get its stick afresh, and those that don't are lost. So those whose pair
// is posted ask first, and then the earliest turns.
fn fall_through(edit spare: Spare, shares: [Share]) -> List<Share> {
  claim result.size == shares.size
  claim every place, share in shares { only_drops(share.cuttings, result[place].cuttings) }
  claim every donor: Place, name: Name {
    total_asked(result, donor, name) + spare.left(donor, name) == (old spare).left(donor, name)
  }

  claim every place, share in shares {
    every i, cutting in share.cuttings {
      (donor, name) = (cutting.donor, cutting.variety)
      result[place].cuttings[i] == cutting
        or total_asked(shares, donor, name) > (old spare).left(donor, name)
    }
  }

  var fallen = shares.map(share => with_nothing_due(share))
  for place, share in shares {
    invariant fallen.size == shares.size

    make_due_again(edit spare, share.cuttings, edit fallen[place], needs_posted_pair: true)
  }

  for place, share in shares {
    invariant every i, each_share in shares { only_drops(each_share.cuttings, fallen[i].cuttings) }

    invariant every done in 0..place {
      has_all_there_is(spare, shares[done].cuttings, fallen[done].cuttings)
    }

    make_due_again(edit spare, share.cuttings, edit fallen[place], needs_posted_pair: false)
  }

  prove every place, share in shares {
    every i, cutting in share.cuttings {
      if fallen[place].cuttings[i] != cutting {
        total_asked(fallen, cutting.donor, cutting.variety)
          < total_asked(shares, cutting.donor, cutting.variety)
      }
    }
  } by {
    a_loss_shows_in_the_total(shares, fallen, place, i)
  }

  fallen
}

spec fn has_all_there_is(spare: Spare, before: [Cutting], after: [Cutting]) -> Bool {
  before.size == after.size and every i, cutting in before {
    after[i] == cutting or spare.left(cutting.donor, cutting.variety) == 0
  }
}

proof fn a_loss_shows_in_the_total(before: [Share], after: [Share], place: Int, at: Int) {
  require before.size == after.size
  require every i, share in before { only_drops(share.cuttings, after[i].cuttings) }
  require 0 <= place < before.size, 0 <= at < before[place].cuttings.size
  require after[place].cuttings[at] != before[place].cuttings[at]

  spec lost = before[place].cuttings[at]
  claim total_asked(after, lost.donor, lost.variety) < total_asked(before, lost.donor, lost.variety)

  prove every i, share in before {
    sticks_asked(after[i].cuttings, lost.donor, lost.variety)
      <= sticks_asked(share.cuttings, lost.donor, lost.variety)
  }

  prove sticks_asked(after[place].cuttings, lost.donor, lost.variety)
    < sticks_asked(before[place].cuttings, lost.donor, lost.variety)
}

fn with_nothing_due(share: Share) -> Share {
  claim only_drops(share.cuttings, result.cuttings)
  claim every donor: Place, name: Name { sticks_asked(result.cuttings, donor, name) == 0 }

  cuttings = share.cuttings.map(cutting => {
    if cutting.status is :due { Cutting { ..cutting, status: :lost } } else { cutting }
  })

  Share { ..share, cuttings }
}

// Makes a share's cuttings due again as they were `before`, if their donors have the wood.
fn make_due_again(
  edit spare: Spare,
  before: [Cutting],
  edit share: Share,
  needs_posted_pair: Bool,
) {
  proved require only_drops(before, share.cuttings)
  claim only_drops(before, share.cuttings)
  claim needs_posted_pair or has_all_there_is(spare, before, share.cuttings)
  claim every donor: Place, name: Name { spare.left(donor, name) <= (old spare).left(donor, name) }
  claim every donor: Place, name: Name {
    sticks_asked(share.cuttings, donor, name) + spare.left(donor, name)
      == sticks_asked(old share.cuttings, donor, name) + (old spare).left(donor, name)
  }

  for at, cutting in before {
    invariant only_drops(before, share.cuttings)
    invariant needs_posted_pair or every i in 0..at {
      share.cuttings[i] == before[i] or spare.left(before[i].donor, before[i].variety) == 0
    }

    if share.cuttings[at].status == cutting.status { continue }
    if needs_posted_pair and not has_posted_pair(before, cutting) { continue }
    if spare.take_stick(cutting.donor, cutting.variety) { share.cuttings[at].status = :due }
  }
}

fn has_posted_pair(cuttings: [Cutting], cutting: Cutting) -> Bool {
  cuttings.any(other => other.status is :posted and other.is_paired_with(cutting))
}

// The wood of a cutting that's withheld is spare for the shares that follow.
fn mend_share(
  catalog: Catalog,
  edit spare: Spare,
  place: Place,
  entry: Entry,
  before: Share,
  is_wood_fresh: Bool,
  edit share: Share,
) {
  proved require is_being_mended(catalog, place, entry, before.cuttings, share.cuttings)
  claim is_being_mended(catalog, place, entry, before.cuttings, share.cuttings)
  claim is_well_mended(catalog, place, entry, before, share)
  claim every i, was in before.cuttings {
    if is_kept_or_withheld(was, (old share).cuttings[i]) {
      is_kept_or_withheld(was, share.cuttings[i])
    }
  }

  claim every donor: Place, name: Name {
    sticks_asked(share.cuttings, donor, name) + spare.left(donor, name)
      == sticks_asked(old share.cuttings, donor, name) + (old spare).left(donor, name)
  }

  cuttings = if is_wood_fresh {
    replacements.replace_fallen(catalog, spare, place, entry, before.cuttings, share.cuttings)
  } else {
    withholding.withhold(catalog, entry, share.cuttings)
  }

  spare.put_back_sticks(share.cuttings)
  spare.take_sticks(cuttings)
  share.missed.retain(miss => cuttings.all(cutting => cutting.variety != miss.variety))
  share.cuttings = cuttings
}
