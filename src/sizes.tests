// What the size that a report offers does to its answer.
import json
import server/scenarios { Reply, power_loss, start }
import ./report { Report }
import ./scenes {
  admin, crash, engineer, invited, laptop, put_dump, reason_for, remaining_for, reports_in,
  request_one_more, send, set_largest, set_limit, sized, used_bytes, with_full_store, with_limit,
}

with scenarios

// The limit and the largest size.
fn settings_in(reply: Reply) -> (Int, Int) {
  (reply.int_at("limit_bytes"), reply.int_at("max_dump_bytes"))
}

fn is_declined(reply: Reply, status: Int, reason: Str) -> Bool {
  reply.status() == status
    and reply.json_at("dump_wanted") == "false"
    and reply.text_at("reason") == reason
}

// Sends a report with this in place of its size, which a Report might not hold.
fn send_with_size(report: Report, size: Int?) -> Reply {
  field = if size is some(bytes) { ",\"dump_bytes\":{bytes}" } else { "" }
  laptop().post("/reports", json.encode(report).replace(",\"dump_bytes\":10", field))
}

test "a dump over the largest size is counted, but displaces nothing" {
  with_full_store(a => {
    expect settings_in(set_largest(40)) == (100, 40)
    for bytes in [90, 41] {
      expect is_declined(send(sized(crash("{bytes}", "b"), bytes)), 201, "too_large")
    }

    expect a.held() == a.dumps
    answer = send(sized(crash("40", "b"), 40))
    expect answer.text_at("reason") == "first_dump" and a.held() == a.dumps[4..]
    expect reports_in(answer.text_at("group")) == 3 and used_bytes() == 100
  })
}

test "a new largest size changes no earlier answer, dump or invitation, and is saved" {
  with_full_store(a => {
    _ = set_largest(40)
    large = sized(crash("90", "b"), 90)
    b = send(large).text_at("group")
    _ = send(sized(crash("41", "b"), 41))
    path = invited(sized(crash("40", "b"), 40))

    expect settings_in(set_largest(90)) == (100, 90)
    expect is_declined(send(large), 200, "too_large") and reports_in(b) == 3
    expect settings_in(set_largest(5)) == (100, 5) and a.held() == a.dumps[4..]
    expect reason_for(sized(crash("40", "b"), 40)) == "first_dump"
    expect put_dump(path, "x".repeat(40)).status() == 204
    expect settings_in(set_limit(200)) == (200, 5)
    power_loss()
    start([])
    expect settings_in(engineer().get("/storage")) == (200, 5)
  })
}

test "the limit and the largest size change together, or not at all" {
  with_full_store(a => {
    refused = admin().put("/storage", `{"limit_bytes":5,"max_dump_bytes":5}`)
    expect refused.status() == 409 and refused.text_at("error") == "limit_too_low"
    for bad in [
      `{}`,
      `{"max_dump_bytes":0}`,
      `{"max_dump_bytes":1125899906842625}`,
      `{"limit_bytes":50,"max_dump_bytes":0}`,
      `{"limit_bytes":null,"max_dump_bytes":5}`,
      `{"limit_bytes":50,"max_dump_bytes":null}`,
    ] {
      expect admin().put("/storage", bad).status() == 400
    }

    expect engineer().put("/storage", `{"max_dump_bytes":5}`).status() == 403
    expect settings_in(engineer().get("/storage")) == (100, 1125899906842624)
    expect a.held() == a.dumps

    expect settings_in(admin().put("/storage", `{"limit_bytes":50,"max_dump_bytes":1}`)) == (50, 1)
    expect a.held() == a.dumps[5..]
    expect settings_in(set_largest(1125899906842624)) == (50, 1125899906842624)
  })
}

test "a crash that left no dump is counted once, and takes nothing" {
  with_full_store(a => {
    answer = send_with_size(crash("0", "b"), 0)
    expect is_declined(answer, 201, "no_dump")
    b = answer.text_at("group")
    listed = engineer().get("/groups")
    expect listed.text_at("groups.1.id") == b and a.held() == a.dumps
    expect listed.int_at("groups.1.reports") == 1 and listed.int_at("groups.1.dumps") == 0

    expect is_declined(send_with_size(crash("0", "b"), 0), 200, "no_dump")
    reused = send_with_size(crash("0", "b"), 10)
    expect reused.status() == 409 and reused.text_at("error") == "id_reused"
    for size in [some(-1), none] {
      expect send_with_size(crash("bad", "b"), size).status() == 400
    }

    expect reports_in(b) == 1
    expect reason_for(crash("10", "b")) == "first_dump"
  })
}

test "a request brings neither a dump over the largest size nor an empty one" {
  with_full_store(a => {
    _ = set_largest(10)
    request_one_more(a.id)
    expect reason_for(sized(crash("11", "a"), 11)) == "too_large"
    expect is_declined(send_with_size(crash("0", "a"), 0), 201, "no_dump")
    expect reports_in(a.id) == 12 and a.held() == a.dumps and remaining_for(a.id) == 1
  })
}

type Small = Int where -2 <= it <= 4
type Largest = Int where 1 <= it <= 3

// A size near 0, or near the bound on a report.
data Offered { is_near_bound: Bool, by: Small }

fn Offered.bytes(self) -> Int {
  if @is_near_bound { 1125899906842624 - @by } else { @by }
}

// Each report has a new model and there's room for all, so only its size can count against it.
test "every size from 0 to the bound is counted once, and only one in range takes room" (
  largest: Largest,
  offers: [Offered; 6],
) {
  with_limit(100, () => {
    _ = set_largest(largest)
    group = send(sized(crash("first", "a"), 1)).text_at("group")
    var counted = 1, used = 1
    for at, offered in offers {
      bytes = offered.bytes()
      replies = List.filled_by(2, _ => send_with_size(crash("{at}", "a", "m{at}"), bytes))
      is_valid = 0 <= bytes <= 1125899906842624
      expect replies.map(it => it.status()) == if is_valid { [201, 200] } else { [400, 400] }
      if is_valid { counted += 1 }
      if 1 <= bytes <= largest { used += bytes }
      expect reports_in(group) == counted and used_bytes() == used
    }
  })
}
