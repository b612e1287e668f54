// What a laptop's correction of its dump's size does, and when it's refused.
import json
import tasks
import server/scenarios { Reply, move_clock, power_loss, start, wait }
import ./report { Report }
import ./scenes {
  admin, all_builds, begin_upload, client, correct, crash, dump_files, engineer, invited,
  is_refused, laptop, paths_in, put_dump, put_slowly, reason_for, remaining_for, reports_in,
  request_one_more, retire, send, send_more, set_largest, size_path, sized, used_bytes,
  with_full_store, with_limit, withdraw,
}

with scenarios

fn estimate() -> Report { sized(crash("estimate", "a", "air", "b1"), 40) }

// Runs a scene on a limit of 100, with an invitation for 40. It's given the dump's path.
fn with_estimate(scene: fn(Str)) { with_limit(100, () => scene(invited(estimate()))) }

fn put_bytes(path: Str, bytes: Int) -> Reply { put_dump(path, "x".repeat(bytes)) }

test "a corrected invitation changes only in size, and takes a dump of just that size" {
  with_estimate(path => {
    listed = engineer().get("/invitations").json_at("invitations.0")
    reply = correct(path, 25)
    expect reply.status() == 200 and reply.int_at("bytes") == 25 and used_bytes() == 25
    expect reply.body == listed.replace(`"bytes":40`, `"bytes":25`)
    expect engineer().get("/invitations").json_at("invitations") == "[{reply.body}]"

    expect put_bytes(path, 40).status() == 413
    expect is_refused(put_bytes(path, 24), 400, "wrong_size")
    expect put_bytes(path, 25).status() == 204 and engineer().get(path).body == "x".repeat(25)
    expect all_builds() == ["b1 1 1 25"]
  })
}

test "a size can be corrected again and again, and the last correction is saved" {
  with_estimate(path => {
    for bytes in [30, 30, 45] {
      expect correct(path, bytes).status() == 200 and used_bytes() == bytes
    }

    power_loss()
    start([])
    expect put_bytes(path, 45).status() == 204 and used_bytes() == 45
  })
}

test "room that a correction gives up is free at once" {
  with_estimate(path => {
    expect correct(path, 10).status() == 200
    other = client("lap2").post("/reports", json.encode(sized(crash("90", "b"), 90)))
    expect other.text_at("reason") == "first_dump" and used_bytes() == 100
    expect is_refused(correct(path, 40), 409, "no_room")
  })
}

test "a repeat of the report still has to give the original size" {
  with_estimate(path => {
    expect correct(path, 25).status() == 200
    repeat = send(estimate())
    expect repeat.status() == 200 and repeat.text_at("reason") == "first_dump"
    expect "/dumps/{repeat.text_at("dump_id")}" == path
    expect is_refused(send(sized(estimate(), 25)), 409, "id_reused")
    expect reports_in(repeat.text_at("group")) == 1 and used_bytes() == 25
  })
}

test "nobody else can correct an invitation, and its laptop has to send just a valid size" {
  with_estimate(path => {
    unknown = correct("/dumps/unknown", 25)
    expect unknown.status() == 404
    for other in [client("lap2"), engineer(), admin()] {
      reply = other.put(size_path(path), `{"dump_bytes":25}`)
      expect reply.status() == 404 and reply.body == unknown.body
    }

    for bytes in [0, -1, 1125899906842625] { expect correct(path, bytes).status() == 400 }
    for bad in [`{"dump_bytes":null}`, `{}`, `{"dump_bytes":25,"model":"pro"}`] {
      expect laptop().put(size_path(path), bad).status() == 400
    }

    expect used_bytes() == 40
  })
}

test "a dump that has been uploaded can't be corrected" {
  with_estimate(path => {
    expect put_bytes(path, 40).status() == 204
    expect correct(path, 25).status() == 404 and used_bytes() == 40
  })
}

test "an invitation that was withdrawn or has lapsed can't be corrected" {
  is_withdrawn = each(true, false)
  with_estimate(path => {
    if is_withdrawn { expect withdraw(laptop(), path).status() == 204 } else { move_clock(6h) }
    expect correct(path, 25).status() == 404 and used_bytes() == 0
    expect paths_in(engineer().get("/invitations")).is_empty()
  })
}

test "a corrected invitation still answers its request" {
  with_estimate(first => {
    expect put_bytes(first, 40).status() == 204
    a = send(estimate()).text_at("group")
    request_one_more(a)
    again = Report { ..estimate(), id: "again", dump_bytes: 30 }
    expect reason_for(again) == "requested"
    path = invited(again)
    expect correct(path, 20).status() == 200 and remaining_for(a) == 1

    expect put_bytes(path, 20).status() == 204
    listed = engineer().get("/groups/{a}/dumps")
    expect listed.int_at("dumps.0.bytes") == 20 and listed.json_at("dumps.0.is_extra") == "true"
    expect engineer().get("/groups/{a}/requests").int_at("requests.size") == 0
    expect reports_in(a) == 2 and used_bytes() == 60
  })
}

test "a correction grows only into free room, even if there are dumps to spare" {
  with_full_store(a => {
    path = invited(sized(crash("15", "b"), 15))
    expect a.held() == a.dumps[2..] and used_bytes() == 95
    for bytes in [21, 1125899906842624] {
      expect is_refused(correct(path, bytes), 409, "no_room") and used_bytes() == 95
    }

    expect correct(path, 20).status() == 200 and used_bytes() == 100
    expect put_bytes(path, 20).status() == 204 and a.held() == a.dumps[2..]
  })
}

test "a lapsed invitation doesn't stand in the way of a correction" {
  with_estimate(_ => {
    move_clock(1h)
    path = invited(crash("later", "b"))
    expect is_refused(correct(path, 100), 409, "no_room")
    move_clock(5h)
    expect correct(path, 100).status() == 200 and used_bytes() == 100
  })
}

test "the largest size holds back only a correction that grows" {
  with_estimate(path => {
    _ = set_largest(50)
    for bytes in [51, 101] {
      expect is_refused(correct(path, bytes), 409, "too_large") and used_bytes() == 40
    }

    expect correct(path, 50).status() == 200
    _ = set_largest(20)
    for bytes in [50, 30] { expect correct(path, bytes).status() == 200 }
    expect is_refused(correct(path, 31), 409, "too_large")
    expect put_bytes(path, 30).status() == 204
  })
}

test "an invitation can still be corrected once its build is retired" {
  with_estimate(path => {
    expect retire("b1").status() == 200
    for bytes in [25, 45] { expect correct(path, bytes).status() == 200 }
    expect put_bytes(path, 45).status() == 204
  })
}

test "of corrections and a report that want the same room at once, just one gets it" {
  with_estimate(first => {
    second = invited(sized(crash("second", "b"), 40))
    (a, b, c) = simulate(
      only: [],
      () => tasks.all(
        () => correct(first, 60).status() == 200,
        () => correct(second, 60).status() == 200,
        () => reason_for(sized(crash("third", "c"), 20)) == "first_dump",
      ),
    )

    expect [a, b, c].count(has_won => has_won) == 1 and used_bytes() == 100
  })
}

test "whatever fails, an acknowledged correction stands, and any other can be sent again" {
  with_estimate(path => {
    first = simulate(() => correct(path, 25))
    bytes = engineer().get("/invitations").int_at("invitations.0.bytes")
    expect used_bytes() == bytes
    expect bytes == 25 or (bytes == 40 and first.end is not :status(200))
    expect correct(path, 25).status() == 200 and put_bytes(path, 25).status() == 204
  })
}

test "an upload that may no longer fit is cut off at once, and can be sent again" {
  (framing, chunk_head) = each(("content-length: 40", ""), ("transfer-encoding: chunked", "28\r\n"))
  with_estimate(path => {
    begin_upload(path, framing, chunk_head + "x".repeat(30))
    expect correct(path, 25).status() == 200
    reply = send_more("")
    expect reply.body.starts_with("HTTP/1.1 413") and dump_files() == 0 and used_bytes() == 25
    expect reply.contains(put_bytes(path, 40).json_at("error"))
    expect put_bytes(path, 25).status() == 204
  })
}

test "an upload goes on through corrections that it fits, and those that are refused" {
  with_estimate(path => {
    begin_upload(path, "content-length: 25", "x".repeat(20))
    for bytes in [40, 45, 25, 25] { expect correct(path, bytes).status() == 200 }
    expect correct(path, 101).status() == 409
    expect admin().put(size_path(path), `{"dump_bytes":1}`).status() == 404
    wait(5s)
    expect send_more("x".repeat(5)).body.starts_with("HTTP/1.1 204")
    expect engineer().get(path).body == "x".repeat(25)
  })
}

test "an upload has to match the size that its invitation has when it ends" {
  with_estimate(path => {
    begin_upload(path, "content-length: 40", "x".repeat(30))
    expect correct(path, 45).status() == 200
    expect send_more("x".repeat(10)).contains("wrong_size")
    expect put_bytes(path, 45).status() == 204
  })
}

test "an upload that has waited goes by the size when its turn comes" {
  (sent, corrected, status) = each((45, 45, 204), (40, 25, 413))
  with_estimate(path => {
    (first, second, _) = tasks.all(
      () => put_slowly(path, 30s),
      () => {
        wait(10s)
        put_bytes(path, sent)
      },
      () => {
        wait(20s)
        expect correct(path, corrected).status() == 200
      },
    )

    expect is_refused(first, 400, "wrong_size") and second.status() == status
  })
}

test "an upload that has waited for another under the same key gets that one's reply" {
  with_estimate(path => {
    sender = laptop().with_header("idempotency-key", "upload-0123456789").with_slow_body(10s)
    expect tasks.map_index(2, _ => sender.put(path, "x".repeat(40), :text).status()) == [204, 204]
  })
}

type Lag = Int where 0 <= it <= 12

test "of an upload and a correction to another size at once, exactly one succeeds" (
  lag: Lag,
  is_larger: Bool,
) {
  bytes = if is_larger { 45 } else { 25 }
  with_estimate(path => {
    (upload, correction) = simulate(
      only: [],
      () => tasks.all(
        () => put_bytes(path, 40),
        () => {
          wait(1ms * lag)
          correct(path, bytes)
        },
      ),
    )
    if correction.status() == 200 {
      expect upload.status() == 413 or is_refused(upload, 400, "wrong_size")
      expect used_bytes() == bytes and put_bytes(path, bytes).status() == 204
    } else {
      expect correction.status() == 404 and upload.status() == 204
      expect engineer().get(path).body == "x".repeat(40) and used_bytes() == 40
    }
  })
}

test "whatever fails, an upload doesn't go on once it no longer fits" {
  with_estimate(path => {
    ((_, ended), (is_corrected, settled)) = tasks.all(
      () => (put_slowly(path, 5m), Clock.now()),
      () => {
        wait(1s)
        _ = simulate(() => correct(path, 5))
        (used_bytes() == 5, Clock.now())
      },
    )

    expect not is_corrected or ended < settled + 2s
  })
}
