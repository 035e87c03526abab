import tasks
import server/scenarios
import ./samples { offering, wishing }
import ./scenes {
  SeenPosted, after_deal, close_and_deal, confirm_supply, leave, log_in, nothing_to_pack,
  only_for_bo, open_with, packing_list_of, post_wood, send_release, share_of, two_donors,
  with_server, with_spare_cox,
}

test "only what's due from the caller can be posted, and each refusal is the same" with scenarios {
  with_server(() => {
    curator = open_with(two_donors())
    early = post_wood(log_in("ann"), "bo", ["cox"])
    expect early.status() == 409 and early.text_at("error") == "not_dealt"
    close_and_deal(curator)

    refusal = post_wood(log_in("ann"), "bo", ["cox", "fiesta"])
    expect refusal.status() == 409 and refusal.text_at("error") == "not_due"
    expect share_of("bo") == "cox:due:ann +fiesta:due:cy"
    for name in ["cy", "zed", "ann", "curator", ""] {
      reply = post_wood(log_in("ann"), name, ["cox"])
      expect reply.status() == 409 and reply.body == refusal.body
    }

    expect post_wood(log_in("ann"), "bo", []).status() == 400
    expect post_wood(log_in("curator"), "bo", ["cox"]).status() == 404

    // Nor can it be once it's withheld, or its recipient has gone.
    leave(each("cy", "bo"))
    expect post_wood(log_in("ann"), "bo", ["cox"]).body == refusal.body
  })
}

fn posted_to(recipient: Str, varieties: [Name]) -> Text {
  json.encode(SeenPosted { recipient, varieties })
}

test "part of a parcel can be posted, to a member of any name" with scenarios {
  bo = each("bo", "Bo", "bo@example.com")
  after_deal([("ann", offering([("cox", 1), ("fiesta", 1)])), (bo, wishing(["cox"]))], () => {
    list = post_wood(log_in("ann"), bo, ["fiesta", "fiesta"])
    expect list.json_at("sticks") == `{"cox":1}`
      and list.json_at("parcels.0.varieties") == `["cox"]`
    expect list.json_at("posted.0") == posted_to(bo, ["fiesta"])
    expect post_wood(log_in("ann"), bo, ["fiesta", "cox"]).json_at("posted.0")
      == posted_to(bo, ["cox", "fiesta"])
  })
}

// ## Races

test "a cutting that's posted as its donor runs short is sent once" with scenarios {
  after_deal(with_spare_cox(), () => {
    ann = log_in("ann")
    (posted, counted) = simulate(
      only: [],
      () => tasks.all(
        () => post_wood(ann, "bo", ["cox"]).status(),
        () => confirm_supply(ann, "cox", 0).status(),
      ),
    )

    expect (posted, counted, share_of("bo"), packing_list_of("di"))
      == if posted == 200 {
        (200, 400, "cox:posted:ann +fiesta:due:cy", nothing_to_pack)
      } else {
        (409, 200, "cox:due:di +fiesta:due:cy", only_for_bo("cox"))
      }
  })
}

test "a cutting that's posted as its donor is released is sent once" with scenarios {
  after_deal(with_spare_cox(), () => {
    (ann, curator) = (log_in("ann"), log_in("curator"))
    (posted, released) = simulate(
      only: [],
      () => tasks.all(
        () => post_wood(ann, "bo", ["cox"]).status(),
        () => send_release(curator, "ann").status(),
      ),
    )

    expect (posted, released, share_of("bo"), packing_list_of("di"))
      == if posted == 200 {
        (200, 204, "cox:posted:ann +fiesta:due:cy", nothing_to_pack)
      } else {
        (409, 204, "cox:due:di +fiesta:due:cy", only_for_bo("cox"))
      }
  })
}
