import server/scenarios { Reply, wait }
import ./bare_store { each_step }
import ./samples { offering, wishing }
import ./scenes {
  after_deal, close_and_deal, confirm_supply, cox_posted, in_order_of_turn, leave, log_in,
  nothing_to_pack, only_for_bo, open_with, post_wood, release_as_curator, send_supply, share_of,
  two_donors, with_server, with_spare_cox,
}

fn is_bad_count(reply: Reply) -> Bool {
  reply.status() == 400 and reply.text_at("field") == "sticks"
}

test "a supply is from the number posted up to the number offered" with scenarios {
  with_server(() => {
    curator = open_with(two_donors())
    early = confirm_supply(log_in("ann"), "cox", 1)
    expect early.status() == 409 and early.text_at("error") == "not_dealt"
    close_and_deal(curator)

    expect is_bad_count(confirm_supply(log_in("ann"), "cox", 2))
      and is_bad_count(confirm_supply(log_in("ann"), "cox", -1))
    expect confirm_supply(log_in("ann"), "fiesta", 0).status() == 404
      and confirm_supply(log_in("curator"), "cox", 0).status() == 404
    expect confirm_supply(log_in("ann"), "cox", 1).body == only_for_bo("cox")

    _ = post_wood(log_in("ann"), "bo", ["cox"])
    expect is_bad_count(confirm_supply(log_in("ann"), "cox", 0))
      and confirm_supply(log_in("ann"), "cox", 1).body == cox_posted

    // Wood that was posted to a member stays spent when they leave.
    leave("bo")
    wait(1m)
    expect is_bad_count(confirm_supply(log_in("ann"), "cox", 0))
      and confirm_supply(log_in("ann"), "cox", 1).body == nothing_to_pack
  })
}

test "a supply that would drop a cutting has to be confirmed, and then the loss stays"
    with scenarios {
  after_deal([("ann", offering([("cox", 5), ("fiesta", 5)])), ("bo", wishing(["cox"]))], () => {
    (ann, path) = (log_in("ann"), "/exchanges/winter/supply/cox")
    for body in [`{"sticks":0}`, `{"sticks":0,"confirm":false}`] {
      refusal = ann.put(path, body)
      expect refusal.status() == 409 and refusal.text_at("error") == "would_drop"
      expect refusal.text_at("message").starts_with("1 ")
      expect share_of("bo") == "cox:due:ann +fiesta:due:ann"
    }

    expect is_bad_count(ann.put(path, `{"sticks":6}`))
    expect ann.put(path, `{"sticks":1}`).status() == 200
    for body in [`{"sticks":0,"confirm":true}`, `{"sticks":5}`] {
      expect ann.put(path, body).status() == 200
      expect share_of("bo") == "cox:lost:ann +fiesta:withheld:ann"
    }
  })
}

test "a loss needs confirming even if it could be replaced, but spare wood just goes"
    with scenarios {
  after_deal(with_spare_cox(), () => {
    ann = log_in("ann")
    refusal = send_supply(ann, "cox", 0)
    expect refusal.status() == 409 and refusal.text_at("error") == "would_drop"
    mistake = ann.put("/exchanges/winter/supply/cox", `{"sticks":0,"confirm":"yes"}`)
    expect mistake.status() == 400 and mistake.text_at("field") == "confirm"
    expect share_of("bo") == "cox:due:ann +fiesta:due:cy"

    list = send_supply(log_in("di"), "cox", 0)
    expect list.status() == 200 and list.body == nothing_to_pack
    release_as_curator("ann")
    expect share_of("bo") == "cox:lost:ann +fiesta:withheld:cy"
  })
}

test "the warning says how many would fall through, and counts those posted" with scenarios {
  wishers = ["bo", "cy", "di", "eve"].map(name => (name, wishing(["falstaff"])))
  after_deal([("ann", offering([("falstaff", 9)]))] + wishers, () => {
    _ = post_wood(log_in("ann"), "bo", ["falstaff"])
    refusal = send_supply(log_in("ann"), "falstaff", 2)
    expect refusal.text_at("message")
      == "2 of the cuttings due from you would fall through, which can't be undone"
  })
}

test "the latest turn falls through first, unless its pair is posted" with scenarios {
  is_pair_posted = each(false, true)
  donors = [("ann", offering([("cox", 2)])), ("cy", offering([("fiesta", 2)]))]
  after_deal(donors + [("bo", wishing(["cox"])), ("eve", wishing(["cox"]))], () => {
    [earlier, later] = in_order_of_turn(["bo", "eve"]) else panic("there are two")
    if is_pair_posted { _ = post_wood(log_in("cy"), later, ["fiesta"]) }
    (keeper, loser) = if is_pair_posted { (later, earlier) } else { (earlier, later) }

    // The loss stays, even if the wood turns up again.
    for count in [1, 2] {
      list = confirm_supply(log_in("ann"), "cox", count)
      expect list.json_at("sticks") == `{"cox":1}` and list.text_at("parcels.0.recipient") == keeper
      expect share_of(loser) == "cox:lost:ann +fiesta:withheld:cy"
      expect share_of(keeper)
        == "cox:due:ann +fiesta:{if is_pair_posted { "posted" } else { "due" }}:cy"
    }
  })
}

// This judges what the real code saves, without asking how the plain version would mend it.
test "a supply changes no share unless it's confirmed, and needn't be if it's harmless" {
  set_time_limit(120s)
  each_step((before, step, _) => {
    :supply(donor, variety, sticks, _) = step else return
    var plain = copy before, confirmed = copy before
    status = plain.take_step(:supply(donor, variety, sticks, false))
    confirmed_status = confirmed.take_step(:supply(donor, variety, sticks, true))

    expect plain.shares() == before.shares()
    expect status == if confirmed.shares() == before.shares() { confirmed_status } else { 409 }
  })
}
