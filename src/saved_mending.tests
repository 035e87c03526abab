// These take random steps after the deal, and judge the shares that are saved.
import random
import ./bare_store { Store, draw_club, draw_scarce_club }
import ./deal { Cutting, CuttingStatus }
import ./mending_model { Club }

// Takes random steps in the world that this seed gives, and returns the cuttings at the end.
fn compare(seed: Int, has_limits: Bool) -> List<Cutting> {
  var rng = random.new(seed)
  club = draw_club(edit rng, has_limits)
  compare_from(edit rng, club)
}

fn compare_from(edit rng: random.Rng, dealt: Club) -> List<Cutting> {
  var club = copy dealt, store = Store(club)
  for _ in 0..8 {
    if club.present().is_empty() { break }
    if rng.chance(0.03) {
      (club.is_wood_stale, store.now) = (true, Moment.epoch() + 60 * 24h)
    }

    step = club.draw_step(edit rng)
    expect store.take_step(step) == club.take_step(step)
    for place in club.present() {
      expect store.share(place) == club.shares[place]
      expect club.entries[place].offers.all((name, _) => club.spare(place, name) >= 0)
    }
  }

  club.shares.flat_map(share => share.cuttings)
}

test "the saved shares agree with the plain version" (seed: Int) {
  _ = compare(seed, each(false, true))
}

test "they agree in 5,000 worlds, which have cuttings of every kind" {
  set_time_limit(120s)
  has_limits = each(false, true)
  cuttings = List.filled_by(5_000, seed => seed).flat_map(seed => compare(seed, has_limits))
  for status in CuttingStatus.all { expect cuttings.count(it => it.status == status) > 300 }
  expect cuttings.count(cutting => cutting.replaces is not none) > 300
}

test "they agree in 3,000 worlds where wood is scarce" {
  set_time_limit(120s)
  for seed in 0..3_000 {
    var rng = random.new(seed)
    club = draw_scarce_club(edit rng)
    _ = compare_from(edit rng, club)
  }
}

// This judges what the real code saves, without asking how the plain version would mend it.
test "no mending loses a cutting that the wood it leaves spare could replace" {
  set_time_limit(120s)
  for seed in 0..5_000 {
    var rng = random.new(seed)
    var club = if seed % 4 == 0 { draw_club(edit rng, false) } else { draw_scarce_club(edit rng) }
    var store = Store(club)
    for _ in 0..4 {
      if club.present().is_empty() { break }
      (before, step) = (copy club.shares, club.draw_step(edit rng))
      _ = (store.take_step(step), club.take_step(step))

      // The plain version only counts the spare wood here, by the shares that were really saved.
      for (place, share) in store.shares() { club.shares[place] = share }
      for place in club.present() {
        expect not club.could_replace_a_loss(place, before[place].cuttings)
      }
    }
  }
}
