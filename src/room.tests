// What a member's `max_cuttings` does to their share, at the deal and after it.
import server/scenarios { kill, start }
import ./catalog { Name }
import ./entry { Entry, MaxCuttings }
import ./samples { offering, offering_one_each, wishing }
import ./scenes {
  Entrant, after_deal, confirm_supply, leave_and_wait, log_in, misses_of, nothing_to_pack,
  packing_path, share_of, share_path,
}

fn bo_wants(wanted: [Name], max_cuttings: MaxCuttings?) -> Entrant {
  ("bo", Entry { ..wishing(wanted), max_cuttings })
}

test "a member is dealt no more than they have room for" with scenarios {
  limit: MaxCuttings? = each(some(2), some(3), some(100), none)
  wanted: List<Name> = ["scrumptious", "falstaff", "greensleeves"]
  after_deal([("ann", offering_one_each(wanted)), bo_wants(wanted, limit)], () => {
    kill()
    start([])
    sticks = log_in("ann").get(packing_path).json_at("sticks")
    if limit == 2 {
      expect share_of("bo") == "scrumptious:due:ann falstaff:due:ann"
      expect log_in("bo").get(share_path).json_at("missed")
        == `[{"variety":"greensleeves","reason":"no_room"}]`
      expect sticks == `{"falstaff":1,"scrumptious":1}`
    } else {
      expect share_of("bo") == "scrumptious:due:ann falstaff:due:ann greensleeves:due:ann"
      expect misses_of("bo") == ""
      expect sticks == `{"falstaff":1,"greensleeves":1,"scrumptious":1}`
    }
  })
}

// deal.tests tries both orders of turns.
test "the wood that a full member leaves goes to another" with scenarios {
  wanted: List<Name> = ["falstaff", "greensleeves"]
  ann = ("ann", offering([("falstaff", 2), ("greensleeves", 1)]))
  after_deal([ann, bo_wants(wanted, 1), ("eve", wishing(wanted))], () => {
    expect share_of("eve") == "falstaff:due:ann greensleeves:due:ann" and misses_of("eve") == ""
    expect share_of("bo") == "falstaff:due:ann" and misses_of("bo") == "greensleeves:no_room"
  })
}

test "a miss keeps its reason if more room wouldn't have helped" with scenarios {
  limit: MaxCuttings = each(1, 5)
  ann = ("ann", offering_one_each(["falstaff", "greensleeves", "tender", "comice"]))
  bo = bo_wants(["tender", "scrumptious", "falstaff", "comice", "greensleeves"], limit)
  after_deal([ann, bo], () => {
    if limit == 1 {
      expect share_of("bo") == "falstaff:due:ann"
      expect misses_of("bo")
        == "tender:too_cold scrumptious:no_room comice:incompatible greensleeves:no_room"
    } else {
      expect share_of("bo") == "falstaff:due:ann greensleeves:due:ann"
      expect misses_of("bo") == "tender:too_cold scrumptious:no_wood comice:incompatible"
    }
  })
}

test "a partner takes up room, and a full member's partner is still swapped" with scenarios {
  donors = [
    ("ann", offering_one_each(["cox", "greensleeves"])),
    ("cy", offering([("fiesta", 3)])),
    ("di", offering([("gala", 1)])),
  ]

  after_deal(donors + [bo_wants(["cox", "greensleeves"], 2)], () => {
    expect share_of("bo") == "cox:due:ann +fiesta:due:cy"
      and misses_of("bo") == "greensleeves:no_room"
    leave_and_wait("cy")
    expect share_of("bo") == "cox:due:ann +gala/fiesta:due:di"
    expect misses_of("bo") == "greensleeves:no_room"
  })
}

test "a swap may be a wish that there was no room for" with scenarios {
  donors = [("ann", offering_one_each(["cox", "gala"])), ("cy", offering([("fiesta", 1)]))]
  after_deal(donors + [bo_wants(["cox", "fiesta", "gala"], 2)], () => {
    expect share_of("bo") == "cox:due:ann +fiesta:due:cy" and misses_of("bo") == "gala:no_room"
    leave_and_wait("cy")
    expect share_of("bo") == "cox:due:ann +gala/fiesta:due:ann" and misses_of("bo") == ""
  })
}

test "a lost cutting doesn't make room for a missed wish" with scenarios {
  wanted: List<Name> = ["falstaff", "greensleeves"]
  after_deal([("ann", offering_one_each(wanted)), bo_wants(wanted, 1)], () => {
    expect share_of("bo") == "falstaff:due:ann"
    expect confirm_supply(log_in("ann"), "falstaff", 0).body == nothing_to_pack
    expect share_of("bo") == "falstaff:lost:ann" and misses_of("bo") == "greensleeves:no_room"
  })
}
