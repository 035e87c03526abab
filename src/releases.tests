import server/scenarios { anonymous, day, kill, move_clock, set_disk_fault, start }
import ./bare_store { Store, each_step }
import ./deal { Cutting }
import ./entry { Entry }
import ./samples { offering, wishing }
import ./scenes {
  after_deal, close_and_deal, confirm_supply, cox_posted, enter, entry_path, leave_and_wait, log_in,
  nothing_to_pack, only_for_bo, open_exchange, open_with, packing_list_of, post_wood,
  release_as_curator, send_release, send_supply, share_of, sign_up, with_server, with_spare_cox,
}

test "a released donor's cutting passes on, and doesn't go back to them" with scenarios {
  after_deal(with_spare_cox(), () => {
    _ = post_wood(log_in("cy"), "bo", ["fiesta"])
    release_as_curator("ann")
    for _ in 0..2 {
      expect share_of("bo") == "cox:due:di +fiesta:posted:cy"
      expect packing_list_of("di") == only_for_bo("cox")
      expect packing_list_of("ann") == nothing_to_pack
      kill()
      start([])
    }

    expect confirm_supply(log_in("di"), "cox", 0).status() == 200
    expect share_of("bo") == "cox:lost:di +fiesta:posted:cy:stranded"
  })
}

test "a release replaces nothing from 60 days after closing" with scenarios {
  after_deal(with_spare_cox(), () => {
    _ = post_wood(log_in("cy"), "bo", ["fiesta"])
    move_clock(60 * day)
    release_as_curator("ann")
    expect share_of("bo") == "cox:lost:ann +fiesta:posted:cy:stranded"
    expect packing_list_of("di") == nothing_to_pack
  })
}

test "a release leaves what's posted" with scenarios {
  after_deal(with_spare_cox(), () => {
    _ = (post_wood(log_in("cy"), "bo", ["fiesta"]), post_wood(log_in("ann"), "bo", ["cox"]))
    release_as_curator("ann")
    expect share_of("bo") == "cox:posted:ann +fiesta:posted:cy"
    expect packing_list_of("ann") == cox_posted
  })
}

test "only the curator releases, after the deal, and the answer is the same for anyone"
    with scenarios {
  with_server(() => {
    (curator, _) = (open_with(with_spare_cox()), sign_up("eve"))
    early = send_release(curator, "ann")
    expect early.status() == 409 and early.text_at("error") == "not_dealt"
    close_and_deal(curator)

    expect send_release(log_in("bo"), "ann").status() == 403
    expect send_release(anonymous(), "ann").status() == 401
    expect send_release(curator, "ann", "summer").status() == 404
    for name in ["bo", "eve", "zed", "curator", ""] { release_as_curator(name) }
    expect share_of("bo") == "cox:due:ann +fiesta:due:cy"

    for _ in 0..2 {
      release_as_curator("ann")
      expect share_of("bo") == "cox:due:di +fiesta:due:cy"
    }
  })
}

test "a release needs a donor's name, just as it's spelled" with scenarios {
  after_deal(with_spare_cox(), () => {
    release_as_curator("Ann")
    expect share_of("bo") == "cox:due:ann +fiesta:due:cy"

    refusal = log_in("curator").post("/exchanges/winter/release", `{}`)
    expect refusal.status() == 400 and refusal.text_at("field") == "donor"
  })
}

test "a release is for one exchange, and leaving is for all" with scenarios {
  after_deal(with_spare_cox(), () => {
    curator = log_in("curator")
    open_exchange(curator, "second")
    for (name, entry) in with_spare_cox() { _ = enter(log_in(name), entry, "second") }
    close_and_deal(curator, "second")

    release_as_curator("ann")
    expect share_of("bo") == "cox:due:di +fiesta:due:cy"
    expect share_of("bo", "second") == "cox:due:ann +fiesta:due:cy"
    leave_and_wait("ann")
    expect share_of("bo", "second") == "cox:due:di +fiesta:due:cy"
  })
}

test "on a full disk too, a release gets the same answer for anyone" with scenarios {
  after_deal(with_spare_cox(), () => {
    curator = log_in("curator")
    set_disk_fault(:full)
    expect send_release(curator, each("ann", "bo", "zed")).status() == 507
  })
}

test "a released donor keeps their entry and share, and may raise a supply again" with scenarios {
  ann = each("ann", "ann@example.com")
  others = [("di", offering([("falstaff", 2)])), ("bo", wishing(["falstaff"]))]
  after_deal(
    [(ann, Entry { ..wishing(["falstaff"]), offers: Map.of_pairs([("falstaff", 3)]) })] + others,
    () => {
      entry = log_in(ann).get(entry_path).body
      release_as_curator(ann)
      expect log_in(ann).get(entry_path).body == entry
      expect share_of(ann) == "falstaff:due:di" and share_of("bo") == "falstaff:due:di"

      expect send_supply(log_in(ann), "falstaff", 1).body == nothing_to_pack
      _ = confirm_supply(log_in("di"), "falstaff", 0)
      expect share_of("bo") == "falstaff:due:{ann}"
    },
  )
}

fn Store.all_cuttings(self) -> List<Cutting> { @shares().flat_map(((_, share)) => share.cuttings) }

// This judges what the real code saves, without asking how the plain version would mend it.
test "nobody waits for a released donor, and nothing that's posted changes" {
  set_time_limit(120s)
  each_step((before, step, after) => {
    :release(donor) = step else return
    expect after.all_cuttings().all(it => it.status is not :due or it.donor != donor)
    expect after.all_cuttings().filter(it => it.status is :posted)
      == before.all_cuttings().filter(it => it.status is :posted)

    var twice = copy after
    _ = twice.take_step(step)
    expect twice.shares() == after.shares()
  })
}
