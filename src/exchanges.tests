import random
import time
import server/scenarios { day, wait }
import ./scenes { log_in, set_closing_time, sign_up, status_of_exchange, with_server }

test "the curator can move a closing time until it has passed" with scenarios {
  with_server(() => {
    (curator, ann) = (log_in("curator"), sign_up("ann"))
    expect set_closing_time(ann, "2027-03-02T09:00:00Z").status() == 403
    expect set_closing_time(curator, "2026-03-02T09:00:00Z").status() == 400
    expect set_closing_time(curator, "2027-03-02T09:00:00Z").status() == 200
    expect set_closing_time(curator, "2027-03-03T09:00:00Z").status() == 200

    wait(day)
    expect status_of_exchange(ann) == "open"
    wait(day + 1m)
    expect status_of_exchange(ann) == "dealt"
    expect set_closing_time(curator, "2027-03-09T09:00:00Z").text_at("error") == "closed"
  })
}

test "an exchange closes on time, even if that's between two milliseconds" with scenarios {
  with_server(() => {
    curator = log_in("curator")
    _ = set_closing_time(curator, "2027-03-01T09:10:00.0009Z")
    wait(9m)
    expect status_of_exchange(curator) == "open"
    wait(62s)
    expect status_of_exchange(curator) == "dealt"
  })
}

test "a closing time can't be after the year 9999 in UTC" with scenarios {
  with_server(() => {
    curator = log_in("curator")
    refusal = set_closing_time(curator, "9999-12-31T23:00:00-05:00")
    expect refusal.status() == 400 and refusal.text_at("field") == "closes_at"
    expect set_closing_time(curator, "9999-12-31T23:00:00Z").status() == 200
  })
}

// These are on the last day that can be written, at any offset from UTC.
test "a closing time is accepted just if it can be shown as RFC 3339" (seed: Int) with scenarios {
  var rng = random.new(seed)
  with_server(() => {
    curator = log_in("curator")
    for _ in 0..20 {
      (hour, hours_off) = (rng.between(18, 23), rng.between(0, 6))
      clock = "{hour}:{["00:00", "59:59", "59:59.999999"][rng.below(3)]}"
      sign = if rng.chance(0.75) { "-" } else { "+" }
      closes_at = "9999-12-31T{clock}{sign}{hours_off.zero_pad(2)}:00"

      reply = set_closing_time(curator, closes_at)
      if sign == "-" and hour + hours_off >= 24 {
        expect reply.status() == 400 and reply.text_at("field") == "closes_at"
      } else {
        shown = curator.get("/exchanges").text_at("exchanges.0.closes_at")
        expect reply.status() == 200
          and time.parse(shown) is some(moment)
          and moment == time.parse(closes_at)
      }
    }
  })
}
