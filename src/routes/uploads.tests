import tasks
import server/scenarios { becomes_true, count_files_containing, move_clock, wait }
import ../scenes {
  admin, begin_upload, client, crash, dump_count, dump_files, engineer, invited, is_held, laptop,
  put_dump, put_slowly, stored, used_bytes, with_limit, withdraw,
}

with scenarios

test "only the invited laptop can upload, and only once" {
  with_limit(10, () => {
    path = invited(crash("1", "draw"))
    expect client("lap2").put(path, "0123456789", :text).status() == 404
    expect put_dump("/dumps/other").status() == 404
    expect put_dump(path).status() == 204
    expect put_dump(path, "9876543210").text_at("error") == "already_uploaded"
    expect engineer().get(path).body == "0123456789"
  })
}

test "a dump of the wrong size isn't kept, and the laptop can try again" {
  with_limit(100, () => {
    path = invited(crash("1", "draw"))
    expect put_dump(path, "too short").text_at("error") == "wrong_size"
    expect put_dump(path, "").text_at("error") == "wrong_size"
    expect put_dump(path, "a bit long!").status() == 413
    expect becomes_true(1m, () => count_files_containing("too short") == 0)
    expect put_dump(path).status() == 204
  })
}

test "an upload that outlasts its invitation is refused, since the room may be another's" {
  with_limit(10, () => {
    path = invited(crash("1", "draw"))
    move_clock(6h - 10s)
    expect put_slowly(path, 30s).status() == 404
    wait(2s)  // for the job that frees the room
    expect used_bytes() == 0 and dump_count() == 0
  })
}

test "of two uploads at once, one is kept whole" {
  with_limit(10, () => {
    path = invited(crash("1", "draw"))
    statuses =
      simulate(only: [], () => tasks.map_index(2, i => put_dump(path, "{i}".repeat(10)).status()))
    expect statuses.sorted() == [204, 409]
    expect engineer().get(path).body == "{statuses.find(204) else panic("one won")}".repeat(10)
    expect used_bytes() == 10
  })
}

test "a dump that's sent several times at once takes its room on the disk only once" {
  with_limit(10, () => {
    path = invited(crash("1", "draw"))
    (statuses, files) = tasks.all(
      () => tasks.map_index(3, _ => put_slowly(path, 30s).status()),
      () => {
        wait(20s)
        dump_files()
      },
    )

    expect files == 1
    expect statuses.sorted() == [204, 409, 409]
  })
}

test "an upload gives up its room on the disk when its invitation lapses" {
  with_limit(10, () => {
    path = invited(crash("1", "draw"))
    move_clock(6h - 10s)
    (late, files) = tasks.all(
      () => put_slowly(path, 50s),
      () => {
        wait(20s)
        _ = stored(crash("2", "paint"))
        dump_files()
      },
    )

    expect files == 1
    expect late.text_at("error") == "invitation_closed"
  })
}

test "a retry takes over from an upload that has gone silent" {
  with_limit(10, () => {
    path = invited(crash("1", "draw"))
    begin_upload(path, "content-length: 10", "987")
    expect laptop().with_timeout(2m).put(path, "0123456789", :text).status() == 204
    expect engineer().get(path).body == "0123456789" and dump_files() == 1
  })
}

test "an upload waits for no other dump's, nor for another laptop's try at its own" {
  with_limit(20, () => {
    (slow, quick) = (invited(crash("1", "draw")), invited(crash("2", "paint")))
    _ = tasks.all(
      () => put_slowly(slow, 30s),
      () => client("lap2").with_slow_body(30s).put(quick, "0123456789", :text),
      () => {
        wait(1s)
        expect laptop().with_timeout(1s).put(quick, "0123456789", :text).status() == 204
      },
    )
  })
}

type Tens = Int where 0 <= it <= 5

// An upload of one of two dumps. Its times are in tens of seconds.
data Attempt { is_second: Bool, starts: Tens, takes: Tens }

// The invitations lapse or are withdrawn after 47 s. Nothing starts, ends or closes just as the
// disk is looked at.
fn expect_room_for_each_file(attempts: [Attempt], is_withdrawn: Bool) {
  with_limit(20, () => {
    paths = [invited(crash("1", "draw")), invited(crash("2", "paint"))]
    if not is_withdrawn { move_clock(6h - 47s) }
    (statuses, _, _) = tasks.all(
      () => tasks.map(attempts, attempt => {
        wait(10s * attempt.starts)
        put_slowly(paths[if attempt.is_second { 1 } else { 0 }], 10s * attempt.takes).status()
      }),
      () => for _ in 0..10 {
        wait(4s)
        expect dump_files() * 10 <= used_bytes()
        wait(6s)
      },
      () => if is_withdrawn {
        wait(47s)
        for path in paths {
          expect withdraw(admin(), path).status() == if is_held(path) { 404 } else { 204 }
        }
      },
    )

    // A dump is stored once if all its uploads could end in time, and never if none could.
    for at, path in paths {
      own = attempts.filter(it => it.is_second == (at == 1))
      if own.all(it => it.starts + it.takes > 4) {
        expect not is_held(path)
      } else if own.all(it => it.starts + it.takes <= 4) {
        expect engineer().get(path).body == "0123456789"
      }
    }

    expect statuses.count(it => it == 204) == dump_count()
    expect statuses.all(status => [204, 404, 409].has(status))
  })
}

test "however uploads overlap, each file on the disk has room under the limit" (
  attempts: [Attempt; 4],
) {
  expect_room_for_each_file(attempts, is_withdrawn: false)
}

test "however uploads overlap, none keeps its file once its invitation is withdrawn" (
  attempts: [Attempt; 4],
) {
  expect_room_for_each_file(attempts, is_withdrawn: true)
}

test "an upload that was stored is acknowledged, even if its dump is deleted at once" {
  with_limit(10, () => {
    path = invited(crash("1", "draw"))
    (upload, deletions) = simulate(
      only: [],
      () => tasks.all(
        () => put_dump(path),
        () => List.filled_by(10, _ => admin().delete(path).status()),
      ),
    )

    expect upload.status() == 204 and deletions.has(204)
  })
}

test "whatever fails, an acknowledged dump is kept, and any other can be sent again" {
  with_limit(10, () => {
    path = invited(crash("1", "draw"))
    first = simulate(() => put_dump(path))
    status = put_dump(path).status()
    expect status == 409 or (status == 204 and first.end is not :status(204))
    expect engineer().get(path).body == "0123456789"
    expect used_bytes() == 10
  })
}
