import server/scenarios
import ./entry { Entry }
import ./samples { wishing }
import ./scenes {
  close_and_deal, enter, log_in, nothing_to_pack, one_donor, open_with, packing_path, share_path,
  sign_up, with_server,
}

test "a donor is told what to cut and where it goes, and nobody else gets the addresses"
    with scenarios {
  with_server(() => {
    (curator, ann, bo) = (open_with(one_donor()), log_in("ann"), log_in("bo"))
    (al, dee) = (sign_up("al"), sign_up("dee"))
    _ = enter(al, wishing(["fiesta"], :variety("cox")))
    _ = enter(dee, Entry { ..wishing(["cox"]), trees: [] })
    expect ann.get(packing_path).text_at("error") == "not_dealt"
    close_and_deal(curator)

    list = ann.get(packing_path)
    expect list.int_at("sticks.cox") == 1 and list.int_at("sticks.fiesta") == 2
    expect list.int_at("parcels.size") == 2
    expect list.json_at("parcels.0")
      == `{"recipient":"al","ship_to":"al Farm","varieties":["fiesta"]}`
    expect list.json_at("parcels.1")
      == `{"recipient":"bo","ship_to":"bo Farm","varieties":["cox","fiesta"]}`

    for other in [al, bo, dee] { expect other.get(packing_path).body == nothing_to_pack }
    expect not bo.get(share_path).contains("Farm")
    expect curator.get(packing_path).status() == 404
  })
}
