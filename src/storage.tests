// The store mustn't grow with the number of requests that anyone sends.
import server/scenarios { TestClient, anonymous, as_user, stored_rows, wait }
import ./catalog { Name }
import ./samples { apple, wishing }
import ./scenes {
  after_deal, cox_and_fiesta, enter, entry_path, log_in, one_donor, open_with, post_wood,
  save_variety, send_supply, with_server, with_spare_cox,
}

test "saving an entry again takes no more room, even under a new idempotency key" with scenarios {
  with_server(() => {
    (_, ann) = (open_with(one_donor()), log_in("ann"))
    rows = stored_rows().size
    for i in 0..20 {
      expect enter(ann.with_header("idempotency-key", "key-{i}"), cox_and_fiesta()).status() == 200
    }

    expect stored_rows().size == rows
  })
}

test "posting again or setting a supply again takes no more room" with scenarios {
  after_deal(with_spare_cox(), () => {
    ann = log_in("ann")
    _ = send_supply(ann, "cox", 3)
    rows = stored_rows().size
    for i in 0..20 {
      expect post_wood(ann, "bo", ["cox"]).status() == 200
      expect send_supply(ann, "cox", 1 + i % 3).status() == 200
    }

    expect stored_rows().size == rows
  })
}

test "deleting one variety after another takes no more room" with scenarios {
  with_server(() => {
    curator = open_with([])
    sizes = List.filled_by(20, i => {
      name: Name = "name-{i.zero_pad(2)}"
      _ = save_variety(curator, name, apple())
      if i % 2 == 0 { _ = enter(curator, wishing([], :variety(name))) }
      expect curator.delete("/varieties/{name}").status() == 204
      (stored_rows().size, stored_rows("last_species").sum(row => row.value.size))
    })

    expect sizes.all(size => size == sizes[0]) and sizes[0].1 > 0
  })
}

// Each write that a member can make before the deal.
type Errand = enter | withdraw | log_in_and_out | join_and_leave

// Every request has an idempotency key that hasn't been used before.
fn run_errand(member: TestClient, errand: Errand, key: Str) {
  keyed = member.with_header("idempotency-key", key)
  match errand {
    :enter => expect enter(keyed, wishing(["cox"])).status() == 200
    :withdraw => expect keyed.delete(entry_path).status() is 204 | 404
    :log_in_and_out | :join_and_leave => {
      (path, name) = if errand is :log_in_and_out {
        ("/login", member.name)
      } else {
        ("/join", key)
      }

      login = anonymous()
        .with_header("idempotency-key", "{key}-in")
        .post(path, "name={name}&password={name}+password", :form)
      visitor = as_user(name).with_login(login).with_header("idempotency-key", "{key}-out")
      gone = if errand is :log_in_and_out {
        visitor.post("/logout", "")
      } else {
        visitor.delete("/me")
      }

      expect gone.status() == 204
    }
  }
}

test "the store grows only by accounts, sessions and entries that are still there" (
  errands: List<Errand>,
) with scenarios {
  with_server(() => {
    (_, ann) = (open_with(one_donor()), log_in("ann"))
    tables = stored_rows().map(row => row.table).sorted()
    for i, errand in errands { run_errand(ann, errand, "errand{i}") }

    expect enter(ann, cox_and_fiesta()).status() == 200
    wait(1m)
    expect stored_rows().map(row => row.table).sorted() == tables
  })
}
