import tasks
import server/scenarios { anonymous, becomes_true, move_clock, power_loss, start }
import ../scenes {
  client, crash, engineer, laptop, put_dump, reason_for, reports_in, send, set_limit, used_bytes,
  with_limit, with_server, withdraw,
}

with scenarios

test "a report is recognized when it comes again, even after a power failure" {
  with_server(() => {
    expect send(crash("1", "draw")).status() == 201
    power_loss()
    start([])
    expect send(crash("1", "draw")).status() == 200
    expect send(crash("2", "draw")).status() == 201
  })
}

test "each laptop has its own ids" {
  with_server(() => {
    expect send(crash("1", "draw")).status() == 201
    expect client("lap2").post("/reports", json.encode(crash("1", "draw"))).status() == 201
  })
}

test "an id can't be used for another crash" {
  with_server(() => {
    first = crash("1", "draw")
    expect send(first).status() == 201
    others = [
      crash("1", "paint"),
      crash("1", "draw", model: "pro"),
      crash("1", "draw", build: "2"),
      Report { ..first, dump_bytes: 11 },
    ]

    for other in others { expect send(other).text_at("error") == "id_reused" }
  })
}

test "a malformed report is refused, and doesn't use up its id" {
  with_server(() => {
    good = json.encode(crash("1", "draw"))
    for bad in ["\{}", good.replace("air", ""), good.replace("10", "-1")] {
      expect laptop().post("/reports", bad).status() == 400
    }

    expect laptop().post("/reports", good).status() == 201
  })
}

test "a report needs a known token" {
  with_server(() => {
    for stranger in [anonymous(), client("eve")] {
      expect stranger.post("/reports", json.encode(crash("1", "draw"))).status() == 401
    }
  })
}

test "a dump is invited only for a model or a build that its group lacks" {
  with_limit(1000, () => {
    expect reason_for(crash("1", "draw", "air", "1")) == "first_dump"
    expect reason_for(crash("2", "draw", "air", "1")) == "nothing_new"
    expect reason_for(crash("3", "draw", "pro", "1")) == "new_model"
    expect reason_for(crash("4", "draw", "pro", "2")) == "new_build"
    expect reason_for(crash("5", "draw", "air", "2")) == "nothing_new"
    expect reason_for(crash("6", "paint", "air", "1")) == "first_dump"
    expect used_bytes() == 40
    expect engineer().get("/groups").int_at("groups.0.reports") == 5
  })
}

test "a repeat gets the first answer, and reserves nothing more" {
  with_limit(10, () => {
    (invited, declined) = (send(crash("1", "draw")), send(crash("2", "paint")))
    expect invited.json_at("dump_wanted") == "true" and declined.json_at("dump_wanted") == "false"
    _ = set_limit(100)
    expect send(crash("1", "draw")).body == invited.body
    expect send(crash("2", "paint")).body == declined.body
    expect used_bytes() == 10
  })
}

test "a repeat under the same idempotency key gets the first reply, even once that's out of date" {
  with_limit(100, () => {
    report = crash("1", "draw", "air", "b1")
    keyed = laptop().with_header("idempotency-key", "report-0123456789")
    first = keyed.post("/reports", json.encode(report))
    expect first.status() == 201 and first.text_at("reason") == "first_dump"
    path = "/dumps/{first.text_at("dump_id")}"
    expect withdraw(laptop(), path).status() == 204

    again = keyed.post("/reports", json.encode(report))
    expect again.status() == 201 and again.body == first.body
    expect put_dump(path).status() == 404
    unkeyed = send(report)
    expect unkeyed.status() == 200 and unkeyed.text_at("reason") == "invitation_closed"
    expect reports_in(first.text_at("group")) == 1 and used_bytes() == 0
  })
}

test "an invitation lapses after six hours, which frees its room for the next report" {
  with_limit(10, () => {
    _ = send(crash("1", "draw"))
    move_clock(6h - 1m)
    expect reason_for(crash("1", "draw")) == "first_dump"
    move_clock(1m)
    expect reason_for(crash("1", "draw")) == "invitation_closed"
    expect becomes_true(10s, () => used_bytes() == 0)
    expect reason_for(crash("2", "draw")) == "first_dump"
  })
}

test "when several laptops want the last room, only one gets it" {
  with_limit(19, () => {
    reasons = simulate(only: [], () => tasks.map_index(3, i => reason_for(crash("{i}", "f{i}"))))
    expect reasons.sorted() == ["first_dump", "no_room", "no_room"]
    expect used_bytes() == 10
  })
}
