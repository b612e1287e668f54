import tasks
import server/scenarios {
  becomes_true, connect_to, write, count_files_containing, move_clock, power_loss, start, wait,
}
import ../scenes {
  admin, client, crash, dump_count, dump_files, engineer, group_with, invited, is_held, laptop,
  lose_dump_files, put_dump, put_slowly, reason_for, send, stored, used_bytes, with_limit, withdraw,
}

with scenarios

test "an engineer downloads what the laptop sent, even after a power failure" {
  with_limit(10, () => {
    path = invited(crash("1", "draw"))
    expect engineer().get(path).status() == 404
    bytes: List<u8> = [0, 255, 13, 10, 128, 1, 2, 3, 4, 0]
    expect laptop().call_with_bytes("PUT", path, bytes).status() == 204
    power_loss()
    start([])
    expect engineer().get(path).bytes() == bytes
    expect laptop().get(path).status() == 403
    expect used_bytes() == 10
  })
}

test "a group's dumps are listed with the newest first, and still count as held" {
  with_limit(100, () => {
    for build in ["1", "2"] {
      _ = put_dump(invited(crash(build, "draw", "air", build)))
      wait(1s)
    }

    group = engineer().get("/groups").text_at("groups.0.id")
    listed = engineer().get("/groups/{group}/dumps")
    expect listed.text_at("dumps.0.build") == "2" and listed.text_at("dumps.1.build") == "1"
    expect listed.text_at("dumps.0.sha256")
      == "84d89877f0d4041efb6bf91a16f0248f2fd573e6af05c19f96bedb9f882f7882"
    expect reason_for(crash("3", "draw", "air", "1")) == "nothing_new"
    expect reason_for(crash("1", "draw", "air", "1")) == "already_uploaded"
  })
}

test "only the invited laptop can upload, and only once" {
  with_limit(10, () => {
    path = invited(crash("1", "draw"))
    expect client("lap2").put(path, "0123456789", :text).status() == 404
    expect put_dump("/dumps/other").status() == 404
    expect put_dump(path).status() == 204
    expect put_dump(path, "9876543210").text_at("error") == "already_uploaded"
    expect engineer().get(path).body == "0123456789"
  })
}

test "a dump of the wrong size isn't kept, and the laptop can try again" {
  with_limit(100, () => {
    path = invited(crash("1", "draw"))
    expect put_dump(path, "too short").text_at("error") == "wrong_size"
    expect put_dump(path, "").text_at("error") == "wrong_size"
    expect put_dump(path, "a bit long!").status() == 413
    expect becomes_true(1m, () => count_files_containing("too short") == 0)
    expect put_dump(path).status() == 204
  })
}

test "an upload that outlasts its invitation is refused, since the room may be another's" {
  with_limit(10, () => {
    path = invited(crash("1", "draw"))
    move_clock(6h - 10s)
    expect put_slowly(path, 30s).status() == 404
    wait(2s)  // for the job that frees the room
    expect used_bytes() == 0 and dump_count() == 0
  })
}

test "of two uploads at once, one is kept whole" {
  with_limit(10, () => {
    path = invited(crash("1", "draw"))
    statuses =
      simulate(only: [], () => tasks.map_index(2, i => put_dump(path, "{i}".repeat(10)).status()))
    expect statuses.sorted() == [204, 409]
    expect engineer().get(path).body == "{statuses.find(204) else panic("one won")}".repeat(10)
    expect used_bytes() == 10
  })
}

test "a dump that's sent several times at once takes its room on the disk only once" {
  with_limit(10, () => {
    path = invited(crash("1", "draw"))
    (statuses, files) = tasks.all(
      () => tasks.map_index(3, _ => put_slowly(path, 30s).status()),
      () => {
        wait(20s)
        dump_files()
      },
    )

    expect files == 1
    expect statuses.sorted() == [204, 409, 409]
  })
}

test "an upload gives up its room on the disk when its invitation lapses" {
  with_limit(10, () => {
    path = invited(crash("1", "draw"))
    move_clock(6h - 10s)
    (late, files) = tasks.all(
      () => put_slowly(path, 50s),
      () => {
        wait(20s)
        _ = stored(crash("2", "paint"))
        dump_files()
      },
    )

    expect files == 1
    expect late.text_at("error") == "invitation_closed"
  })
}

test "a retry takes over from an upload that has gone silent" {
  with_limit(10, () => {
    path = invited(crash("1", "draw"))
    connect_to("dropped", scenarios.port)
    head = "PUT {path} HTTP/1.1\r\nhost: localhost\r\ncontent-length: 10\r\n"
    _ = write("dropped", "{head}authorization: Bearer [REDACTED]\r\n\r\n987", 1s)
    expect dump_files() == 1
    expect laptop().with_timeout(2m).put(path, "0123456789", :text).status() == 204
    expect engineer().get(path).body == "0123456789" and dump_files() == 1
  })
}

test "an upload waits for no other dump's, nor for another laptop's try at its own" {
  with_limit(20, () => {
    (slow, quick) = (invited(crash("1", "draw")), invited(crash("2", "paint")))
    _ = tasks.all(
      () => put_slowly(slow, 30s),
      () => client("lap2").with_slow_body(30s).put(quick, "0123456789", :text),
      () => {
        wait(1s)
        expect laptop().with_timeout(1s).put(quick, "0123456789", :text).status() == 204
      },
    )
  })
}

type Tens = Int where 0 <= it <= 5

// An upload of one of two dumps. Its times are in tens of seconds.
data Attempt { is_second: Bool, starts: Tens, takes: Tens }

// The invitations lapse or are withdrawn after 47 s. Nothing starts, ends or closes just as the
// disk is looked at.
fn expect_room_for_each_file(attempts: [Attempt], is_withdrawn: Bool) {
  with_limit(20, () => {
    paths = [invited(crash("1", "draw")), invited(crash("2", "paint"))]
    if not is_withdrawn { move_clock(6h - 47s) }
    (statuses, _, _) = tasks.all(
      () => tasks.map(attempts, attempt => {
        wait(10s * attempt.starts)
        put_slowly(paths[if attempt.is_second { 1 } else { 0 }], 10s * attempt.takes).status()
      }),
      () => for _ in 0..10 {
        wait(4s)
        expect dump_files() * 10 <= used_bytes()
        wait(6s)
      },
      () => if is_withdrawn {
        wait(47s)
        for path in paths {
          expect withdraw(admin(), path).status() == if is_held(path) { 404 } else { 204 }
        }
      },
    )

    // A dump is stored once if all its uploads could end in time, and never if none could.
    for at, path in paths {
      own = attempts.filter(it => it.is_second == (at == 1))
      if own.all(it => it.starts + it.takes > 4) {
        expect not is_held(path)
      } else if own.all(it => it.starts + it.takes <= 4) {
        expect engineer().get(path).body == "0123456789"
      }
    }

    expect statuses.count(it => it == 204) == dump_count()
    expect statuses.all(status => [204, 404, 409].has(status))
  })
}

test "however uploads overlap, each file on the disk has room under the limit" (
  attempts: [Attempt; 4],
) {
  expect_room_for_each_file(attempts, is_withdrawn: false)
}

test "however uploads overlap, none keeps its file once its invitation is withdrawn" (
  attempts: [Attempt; 4],
) {
  expect_room_for_each_file(attempts, is_withdrawn: true)
}

test "an upload that was stored is acknowledged, even if its dump is deleted at once" {
  with_limit(10, () => {
    path = invited(crash("1", "draw"))
    (upload, deletions) = simulate(
      only: [],
      () => tasks.all(
        () => put_dump(path),
        () => List.filled_by(10, _ => admin().delete(path).status()),
      ),
    )

    expect upload.status() == 204 and deletions.has(204)
  })
}

test "whatever fails, an acknowledged dump is kept, and any other can be sent again" {
  with_limit(10, () => {
    path = invited(crash("1", "draw"))
    first = simulate(() => put_dump(path))
    status = put_dump(path).status()
    expect status == 409 or (status == 204 and first.end is not :status(204))
    expect engineer().get(path).body == "0123456789"
    expect used_bytes() == 10
  })
}

test "a group's first dump displaces another's second, whose file is deleted" {
  with_limit(20, () => {
    older = invited(crash("1", "draw"))
    _ = put_dump(older, "displaced!")
    wait(1s)
    newer = stored(crash("2", "draw", "pro"))
    expect count_files_containing("displaced!") == 1
    first = stored(crash("3", "paint"))
    expect not is_held(older) and is_held(newer) and is_held(first) and used_bytes() == 20
    expect becomes_true(1m, () => count_files_containing("displaced!") == 0)
    expect reason_for(crash("1", "draw")) == "invitation_closed"
  })
}

test "a group's only dump makes way for neither a second nor a first" {
  with_limit(20, () => {
    paths = [stored(crash("1", "draw")), stored(crash("2", "paint"))]
    expect reason_for(crash("3", "draw", "pro")) == "no_room"
    expect reason_for(crash("4", "print")) == "no_room"
    expect paths.all(path => is_held(path))
  })
}

test "whatever fails, a dump is displaced only together with the invitation that it makes way for" {
  with_limit(20, () => {
    _ = stored(crash("1", "draw"))
    newer = stored(crash("2", "draw", "pro"))
    _ = simulate(() => send(crash("3", "paint")))
    expect used_bytes() == 20
    expect reason_for(crash("3", "paint")) == "first_dump"
    expect used_bytes() == 20 and dump_count() == 1 and is_held(newer)
  })
}

test "the administrator can delete even an only dump, and its group then needs a first again" {
  with_limit(10, () => {
    path = stored(crash("1", "draw"))
    for other in [laptop(), engineer()] { expect other.delete(path).status() == 403 }
    expect admin().delete(path).status() == 204
    expect admin().delete(path).status() == 404
    expect not is_held(path) and used_bytes() == 0
    expect reason_for(crash("2", "draw")) == "first_dump"
  })
}

test "a download of a dump that's being removed gets all of it or a 404" {
  with_limit(10, () => {
    path = stored(crash("1", "draw"))
    replies = simulate(only: [], () => {
      tasks.map_index(2, i => if i == 0 { admin().delete(path) } else { engineer().get(path) })
    })

    expect replies[0].status() == 204
    expect replies[1].status() == 404 or replies[1].body == "0123456789"
  })
}

test "a dump whose file is lost fails to download, and counts as held until it's deleted" {
  with_limit(100, () => {
    a = group_with([crash("1", "a", "air", "b1")])
    lose_dump_files()
    expect engineer().get(a.dumps[0]).status() == 503
    expect engineer().get("/groups/{a.id}/dumps").int_at("dumps.size") == 1
    expect reason_for(crash("2", "a", "air", "b1")) == "nothing_new"
    expect admin().delete(a.dumps[0]).status() == 204
    expect reason_for(crash("3", "a", "air", "b1")) == "first_dump"
  })
}

test "resuming a download takes both Range and If-Range" {
  with_limit(100, () => {
    path = stored(crash("1", "a", "air", "b1"))
    whole = engineer().with_header("range", "bytes=4-").get(path)
    expect whole.status() == 200 and whole.body == "0123456789"

    resumed = [engineer(), laptop()].map(by => {
      by.with_header("range", "bytes=4-").with_header("if-range", whole.header("etag")).get(path)
    })

    expect resumed[0].status() == 206 and resumed[0].body == "456789"
    expect resumed[1].status() == 403
  })
}
