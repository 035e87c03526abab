import random
import tasks
import server/scenarios {
  TestClient, anonymous, day, kill, move_clock, set_disk_fault, start, wait,
}
import ./entry { Entry }
import ./samples { apple, fruit, offering, offering_one_each, sample_catalog, wishing }
import ./scenes {
  Entrant, close, close_and_deal, cox_with_partner, enter, entry_path, leave_and_wait, log_in,
  misses_of, one_donor, open_exchange, open_with, packing_path, post_wood, read_share, save_samples,
  save_variety, share_of, share_path, sign_up, wait_for_deal, with_server,
}

test "the curator keeps the tables, members read them, and they survive a crash" with scenarios {
  with_server(() => {
    (curator, ann) = (log_in("curator"), sign_up("ann"))
    cox = json.encode(apple())
    expect ann.put("/varieties/cox", cox).status() == 403
    expect curator.put("/varieties/cox", cox).status() == 200

    kill()
    start([])
    expect ann.get("/varieties").json_at("varieties.cox") == cox
    expect anonymous().get("/varieties").status() == 401

    expect ann.delete("/varieties/cox").status() == 403
    expect curator.delete("/varieties/cox").status() == 204
    expect curator.delete("/varieties/cox").status() == 404
    expect ann.get("/varieties").json_at("varieties") == `{}`
  })
}

test "a variety that makes no sense is refused" with scenarios {
  with_server(() => {
    curator = log_in("curator")
    cox = json.encode(apple())
    expect curator.put("/varieties/Cox", cox).status() == 404
    expect curator.put("/varieties/cox", cox.replace("130", "119")).status() == 400
    expect curator.put("/varieties/cox", cox.replace(`:5,`, `:14,`)).status() == 400
    expect curator.put("/varieties/cox", cox.replace(`["apple"]`, "[]")).status() == 400
  })
}

test "a pollen group is spelled like other names, and shown only if there is one" with scenarios {
  with_server(() => {
    curator = log_in("curator")
    bing = json.encode(sample_catalog()["bing"])
    expect curator.put("/varieties/bing", bing.replace("s3-s4", "S3 S4")).text_at("field")
      == "pollen_group"
    expect save_variety(curator, "wild", fruit("cherry")).status() == 200
    expect not curator.get("/varieties").contains("pollen_group")
    expect curator.put("/varieties/bing", bing).status() == 200

    kill()
    start([])
    expect curator.get("/varieties").text_at("varieties.bing.pollen_group") == "s3-s4"
  })
}

// ## During a closing

// Closes the exchange, by the curator or by the clock, and takes a step before it can be dealt.
fn while_closed(curator: TestClient, is_by_clock: Bool, step: fn()) {
  // The job that watches the clock may not write anything until the step is over.
  set_disk_fault(:slow(500ms), optional: is_by_clock)
  _ = tasks.all(
    () => if is_by_clock { move_clock(day) } else { _ = close(curator) },
    () => {
      wait(100ms)
      step()
    },
  )

  set_disk_fault(:ok)
}

test "the tables can't be edited from an exchange's closing until its deal" with scenarios {
  (is_by_clock, method) = (each(false, true), each("PUT", "DELETE"))
  with_server(() => {
    (curator, bo) = (open_with(one_donor()), log_in("bo"))
    tables = curator.get("/varieties").body
    body = if method == "PUT" { json.encode(apple(1, 9)) } else { "" }
    while_closed(curator, is_by_clock, () => {
      refusal = curator.call(method, "/varieties/cox", body)
      expect refusal.status() == 409 and refusal.text_at("error") == "dealing"
    })

    wait_for_deal(bo)
    expect curator.get("/varieties").body == tables
    expect bo.get(share_path).json_at("cuttings") == cox_with_partner
    expect curator.call(method, "/varieties/cox", body).status()
      == if method == "PUT" { 200 } else { 204 }
  })
}

// ## Deleted varieties

// Bo's one tree is a coxx, which the curator deletes once everyone has entered. Returns the
// curator.
fn delete_bos_tree(wanted: [Name], donors: [Entrant]) -> TestClient {
  curator = open_with(donors + [("bo", wishing(wanted, :variety("coxx")))])
  expect curator.delete("/varieties/coxx").status() == 204
  curator
}

test "a tree whose variety was deleted takes grafts, but nothing else of it counts" with scenarios {
  with_server(() => {
    curator =
      delete_bos_tree(["falstaff", "coxx"], [("ann", offering([("falstaff", 1), ("coxx", 1)]))])
    kill()
    start([])
    bo = log_in("bo")
    refusal = bo.put(entry_path, bo.get(entry_path).body)
    expect refusal.text_at("error") == "unlisted" and refusal.text_at("field") == "trees[0]"

    close_and_deal(curator)
    expect share_of("bo") == "falstaff:due:ann" and misses_of("bo") == "coxx:unlisted"
    expect bo.get(entry_path).json_at("trees") == `[{"variety":"coxx"}]`
  })
}

fn gala_and_partners() -> List<Entrant> {
  [
    ("ann", offering([("gala", 1)])),
    ("cy", offering([("fiesta", 3)])),
    ("di", offering([("discovery", 1)])),
  ]
}

test "a tree whose variety was deleted pollinates nothing, and takes a swap" with scenarios {
  is_saved_after_the_deal = each(false, true)
  with_server(() => {
    curator = delete_bos_tree(["gala"], gala_and_partners())
    close_and_deal(curator)
    expect share_of("bo") == "gala:due:ann +fiesta:due:cy"

    if is_saved_after_the_deal { _ = save_variety(curator, "coxx", fruit("cherry")) }

    leave_and_wait("cy")
    expect share_of("bo") == "gala:due:ann +discovery/fiesta:due:di"
    _ = post_wood(log_in("ann"), "bo", ["gala"])
    expect share_of("bo") == "gala:posted:ann +discovery/fiesta:due:di"
  })
}

test "a tree whose variety was deleted counts even before a leaver's share is mended"
    with scenarios {
  with_server(() => {
    curator = delete_bos_tree(
      ["gala", "fiesta", "bramley"],
      [("ann", offering([("gala", 1), ("fiesta", 1)])), ("cy", offering([("bramley", 1)]))],
    )

    close_and_deal(curator)
    (ann, bo, cy) = (log_in("ann"), log_in("bo"), log_in("cy"))
    set_disk_fault(:slow(500ms))
    expect cy.delete("/me").status() == 204
    expect read_share(bo).described() == "gala:due:ann +fiesta:due:ann bramley:lost:null"
    expect ann.get(packing_path).json_at("sticks") == `{"fiesta":1,"gala":1}`
  })
}

test "a variety that's saved again before closing counts again" with scenarios {
  with_server(() => {
    curator = delete_bos_tree(["gala"], gala_and_partners())
    save_samples(curator, ["coxx"])
    close_and_deal(curator)
    expect share_of("bo") == "gala:due:ann"
  })
}

test "a variety that's deleted twice leaves its trees the species that it had last" with scenarios {
  with_server(() => {
    curator = delete_bos_tree(["falstaff"], [("ann", offering([("falstaff", 1)]))])
    _ = save_variety(curator, "coxx", Variety { ..apple(), species: "pear" })
    expect curator.delete("/varieties/coxx").status() == 204
    close_and_deal(curator)
    expect share_of("bo") == "" and misses_of("bo") == "falstaff:incompatible"
  })
}

// Two exchanges close in turn, amid the curator's edits. Bo wishes for a self-fertile variety of
// each species, and has to get those of the species that his trees' varieties last had before
// closing.
test "whatever the curator saves or deletes, a tree takes grafts of its last species" (seed: Int)
    with scenarios {
  var rng = random.new(seed)
  species: List<Name> = ["apple", "pear", "plum"]
  trees: List<Name> = ["a", "b", "c"]
  of_species = species.map(name => Variety { ..fruit(name), is_self_fertile: true })

  with_server(() => {
    (curator, ann, bo) = (log_in("curator"), sign_up("ann"), sign_up("bo"))
    var last_had = Map<Name, Name>()
    for i, tree in trees {
      _ = save_variety(curator, species[i], of_species[i])
      _ = save_variety(curator, tree, of_species[i])
      last_had[tree] = species[i]
    }

    exchanges = ["winter", "winter-2"]
    grown = exchanges.map(_ => rng.sample(trees, rng.between(1, 2)))
    for i, exchange in exchanges {
      open_exchange(curator, exchange)
      _ = enter(ann, offering_one_each(species), exchange)
      entry = Entry { ..wishing(species), trees: grown[i].map(name => :variety(name)) }
      expect enter(bo, entry, exchange).status() == 200
    }

    for i, exchange in exchanges {
      for _ in 0..rng.below(8) {
        (tree, kind) = (trees[rng.below(3)], rng.below(3))
        if rng.chance(0.6) {
          _ = curator.delete("/varieties/{tree}")
        } else {
          expect save_variety(curator, tree, of_species[kind]).status() == 200
          last_had[tree] = species[kind]
        }
      }

      close_and_deal(curator, exchange)
      expect read_share(bo, exchange).cuttings.map(cutting => cutting.variety)
        == species.filter(name => grown[i].any(tree => last_had[tree] == name))
    }
  })
}
