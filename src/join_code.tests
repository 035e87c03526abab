import tasks
import server/scenarios {
  Reply, TestClient, anonymous, checkpoint, count_writes_containing, start, stored_rows, wait,
}
import ./scenes { log_in, with_server }

fn with_join_code(scenario: fn()) {
  with_server(() => {
    start(["JOIN_CODE=pippin-2027"])
    scenario()
  })
}

// `code` is JSON, or none to leave the field out.
fn join_with(name: Str, code: Str?, caller: TestClient = anonymous()) -> Reply {
  field = if code is some(value) { ",\"code\":{value}" } else { "" }
  caller.post("/join", "\{\"name\":\"{name}\",\"password\":\"{name} password\"{field}}")
}

const right_code = `"pippin-2027"`

test "a missing or wrong code makes no account, and doesn't show whether the name is taken"
    with scenarios {
  with_join_code(() => {
    rows = stored_rows()
    for code in [
      none,
      some(`"pippin"`),
      some(`""`),
      some(`"Pippin-2027"`),
      some(`"pippin-2027 "`),
      some(`"pippin-2027\u0000"`),
      some("null"),
      some("2027"),
      some(`["pippin-2027"]`),
    ] {
      refusal = join_with("eve", code)
      expect refusal.status() == 403 and refusal.text_at("error") == "bad_code"
      expect join_with("curator", code).body == refusal.body
    }

    expect stored_rows() == rows
    expect anonymous().post("/login", "name=eve&password=eve+password", :form).status() == 401
  })
}

test "the right code joins, logging in needs none, and the code goes nowhere" with scenarios {
  with_server(() => {
    since = checkpoint()
    start(["JOIN_CODE=pippin-2027"])
    replies = [
      join_with("eve", right_code),
      anonymous().post("/join", "name=flo&password=flo+password&code=pippin-2027", :form),
      join_with("eve", right_code),
      join_with("", right_code),
      join_with("gus", `"pippin-2027x"`),
      log_in("eve").get("/exchanges"),
    ]

    expect replies.map(reply => reply.status()) == [200, 200, 409, 400, 403, 200]
    expect replies.all(reply => not reply.contains("pippin"))
    expect since.places_reached("pippin") == [] and not since.output().contains("pippin")
    expect count_writes_containing("pippin") == 0
  })
}

test "only wrong guesses are limited, even if they come together" with scenarios {
  with_join_code(() => {
    for i in 0..40 { expect join_with("member{i}", right_code).status() == 200 }

    statuses = tasks.map_index(50, i => join_with("eve", "\"guess-{i}\"").status())
    expect statuses.sorted() == List.filled(30, 403) + List.filled(20, 429)
    expect join_with("eve", right_code).status() == 429
    expect log_in("member0").get("/exchanges").status() == 200

    wait(3m)
    expect join_with("eve", right_code).status() == 200
  })
}

fn through_proxy(address: Str) -> TestClient {
  anonymous()
    .with_host("wood.example")
    .with_header("x-forwarded-for", address)
    .with_header("x-forwarded-proto", "https")
}

test "behind a proxy, a stranger's guesses lock a member out unless the server is told of it"
    with scenarios {
  is_told = each(true, false)
  with_server(() => {
    variables: List<Text> = ["JOIN_CODE=pippin-2027", "HOSTS=wood.example"]
    start(if is_told { variables + ["STET_BEHIND_PROXY=https"] } else { variables })

    (stranger, member) = (through_proxy("203.0.113.9"), through_proxy("198.51.100.7"))
    statuses = List.filled_by(31, _ => join_with("eve", `"guess"`, stranger).status())
    expect statuses == List.filled(30, 403) + [429]
    expect join_with("ann", right_code, member).status() == if is_told { 200 } else { 429 }
  })
}

test "with no join code, a code that's sent is ignored" with scenarios {
  with_server(() => expect join_with("eve", `"pippin"`).status() == 200)
}
