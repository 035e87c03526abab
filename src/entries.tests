import json
import server/scenarios { Reply, TestClient, anonymous, day, kill, start, wait }
import ./samples { wishing }
import ./scenes {
  close_and_deal, entry_path, log_in, open_with, packing_path, send_entry, sign_up, two_donors,
  with_server,
}

// `fields` is the JSON of the entry's trees, offers and wishes, so it can leave some out.
fn enter_fields(member: TestClient, fields: Str) -> Reply {
  send_entry(member, "\{\"ship_to\":\"the hall\",\"zone\":6,{fields}}")
}

const wants_cox = `"trees":[{"species":"apple"}],"wishes":[{"variety":"cox"}]`

test "a member can replace or withdraw an entry until closing" with scenarios {
  with_server(() => {
    ann = sign_up("ann")
    expect enter_fields(ann, wants_cox).status() == 404
    _ = open_with([])
    expect enter_fields(ann, wants_cox).status() == 200
    expect ann.delete(entry_path).status() == 204
    expect ann.get(entry_path).status() == 404
    expect ann.delete(entry_path).status() == 404
    expect enter_fields(ann, wants_cox).status() == 200
    expect enter_fields(ann, `"offers":{"cox":1,"fiesta":2}`).status() == 200

    wait(day)
    expect enter_fields(ann, wants_cox).text_at("error") == "closed"
    expect ann.delete(entry_path).text_at("error") == "closed"
    saved = ann.get(entry_path)
    expect saved.int_at("offers.fiesta") == 2 and saved.int_at("wishes.size") == 0
  })
}

test "a mistake in an entry is refused, and its field is named" with scenarios {
  with_server(() => {
    _ = open_with([])
    ann = sign_up("ann")
    for (fields, field) in [
      (`"trees":[{"variety":"cox"},{"variety":"cocks"}]`, "trees[1]"),
      (`"trees":[{"species":"aple"}]`, "trees[0]"),
      (`"offers":{"cocks":1}`, "offers.cocks"),
      (`"offers":{"cox":0}`, "offers.cox"),
      (`"wishes":[{"variety":"cocks"}]`, "wishes[0].variety"),
      (`"wishes":[{"variety":"cox"},{"variety":"cox"}]`, "wishes"),
      (`"wishes":[{"variety":"cox","waive":["all"]}]`, "wishes[0].waive[0]"),
    ] {
      reply = enter_fields(ann, fields)
      expect reply.status() == 400 and reply.text_at("field") == field
    }
  })
}

fn with_max_cuttings(value: Str) -> Text { "{wants_cox},\"max_cuttings\":{value}" }

test "an entry shows its max_cuttings just if it has one, also after a restart" with scenarios {
  value = each("1", "2", "100", "null")
  with_server(() => {
    _ = open_with([])
    bo = sign_up("bo")
    plain = enter_fields(bo, wants_cox).body
    expect not plain.contains("max_cuttings")

    _ = enter_fields(bo, with_max_cuttings("7"))
    saved = enter_fields(bo, with_max_cuttings(value))
    expect if value == "null" {
      saved.body == plain
    } else {
      saved.json_at("max_cuttings") == value
    }

    kill()
    start([])
    expect bo.get(entry_path).body == saved.body
  })
}

test "max_cuttings is a whole number from 1 to 100" with scenarios {
  with_server(() => {
    _ = open_with([])
    bo = sign_up("bo")
    _ = enter_fields(bo, with_max_cuttings("2"))
    for value in ["0", "101", "-1", "1.5", `"2"`, `""`, "true", "[2]", `{}`, "9".repeat(30)] {
      refusal = enter_fields(bo, with_max_cuttings(value))
      expect refusal.status() == 400 and refusal.text_at("field") == "max_cuttings"
      expect bo.get(entry_path).int_at("max_cuttings") == 2
    }
  })
}

fn enter_from(member: TestClient, ship_to: Str) -> Reply {
  send_entry(member, json.object().put("ship_to", ship_to).put("zone", 6).finish())
}

test "an address may have line breaks, but not an escape character" with scenarios {
  with_server(() => {
    _ = open_with([])
    ann = sign_up("ann")
    expect enter_from(ann, "1 Lane\r\nTown").status() == 200

    refusal = enter_from(ann, "1 Lane\u{1b}[2J")
    expect refusal.status() == 400 and refusal.text_at("field") == "ship_to"
    expect ann.get(entry_path).text_at("ship_to") == "1 Lane\r\nTown"
  })
}

test "an address can't reverse the text on a donor's screen" with scenarios {
  with_server(() => {
    _ = open_with([])
    ann = sign_up("ann")
    _ = enter_from(ann, "12 Lane")
    for mark in ["\u{202e}", "\u{202a}", "\u{2066}", "\u{2069}"] {
      refusal = enter_from(ann, "12 {mark}enaL")
      expect refusal.status() == 400 and refusal.text_at("field") == "ship_to"
      expect ann.get(entry_path).text_at("ship_to") == "12 Lane"
    }
  })
}

test "an address in any script reaches the donor as it was sent" with scenarios {
  ship_to: Text = each("12 רחוב הגפן\u{200f}", "Østre Allé 1\r\nOslo")
  with_server(() => {
    curator = open_with(two_donors())
    _ = send_entry(log_in("bo"), json.encode(Entry { ..wishing(["cox"]), ship_to }))
    close_and_deal(curator)
    expect log_in("ann").get(packing_path).text_at("parcels.0.ship_to") == ship_to
  })
}

// These are Unicode's explicit directional formatting characters (UAX #9), whose effect runs on
// past the text that they're in. Its three implicit marks have no such effect.
const embeddings_and_overrides = "\u{202a}\u{202b}\u{202c}\u{202d}\u{202e}"
const isolates = "\u{2066}\u{2067}\u{2068}\u{2069}"

// A name and an address are the only free text that one member sends to another. Neither may hold a
// control character, but for an address's line breaks, and an address may hold anything else.
fn try_in_free_text(chars: [Char]) {
  _ = open_with([])
  ann = sign_up("ann")
  for char in chars {
    is_control = unicode.category(char).label == "Cc"
      or (embeddings_and_overrides + isolates).contains("{char}")
    for text in ["{char}lane", "la{char}ne", "lane{char}"] {
      reply = enter_from(ann, text)
      if is_control and char is not '\n' | '\r' {
        expect reply.status() == 400 and reply.text_at("field") == "ship_to"
      } else {
        expect reply.text_at("ship_to") == text
      }
    }

    if is_control {
      login = json.object().put("name", "b{char}o").put("password", "bo password").finish()
      expect anonymous().post("/join", login).status() == 400
    }
  }
}

test "every control character is kept out of what other members see" with scenarios {
  with_server(() => try_in_free_text(List.filled_by(256, code => Char(u8(code)))))
}

test "every character that takes over the direction of text is kept out, and no other"
    with scenarios {
  chars = List.filled_by(128, i => Char.of(u32(0x2000 + i)) else panic("it's punctuation"))
  with_server(() => try_in_free_text(chars + ['\u{61c}']))
}

test "an address is refused only for a control character" (chars: List<Char>) with scenarios {
  with_server(() => try_in_free_text(chars))
}
