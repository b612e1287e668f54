import json
import tasks
import server/scenarios { kill, move_clock, power_loss, start, wait }
import ../scenes {
  admin, begin_upload, client, crash, dump_files, engineer, invited, is_held, is_refused, laptop,
  merge_groups, paths_in, put_dump, put_slowly, reason_for, remaining_for, reports_in,
  request_one_more, send, send_more, set_limit, sized, used_bytes, with_full_store, with_limit,
  withdraw,
}

with scenarios

test "engineers see whose invitations are open, and which group each is for now" {
  with_full_store(a => {
    answer = send(sized(crash("90", "b"), 90))
    expect a.held().size == 1
    expected = json.object()
      .put("id", answer.text_at("dump_id"))
      .put("group", answer.text_at("group"))
      .put("laptop", "lap1")
      .put("model", "air")
      .put("build", "1")
      .put("bytes", 90)
      .put("expires_at", answer.text_at("expires_at"))
      .finish()
    expect engineer().get("/invitations").json_at("invitations") == "[{expected}]"
    expect laptop().get("/invitations").status() == 403

    expect merge_groups(answer.text_at("group"), a.id).status() == 200
    expect engineer().get("/invitations").text_at("invitations.0.group") == a.id
  })
}

test "invitations are paged with the soonest to lapse first, and leave the list as they lapse" {
  with_limit(100, () => {
    // The clock is set back, so each lapses an hour before the one before it.
    paths = List
      .filled_by(5, i => {
        move_clock(-1h)
        invited(crash("{i}", "f{i}"))
      })
      .reversed()

    first = engineer().get("/invitations?limit=2")
    second = "/invitations?limit=2&from={first.text_at("next")}"
    expect paths_in(first) == paths[..2] and paths_in(engineer().get(second)) == paths[2..4]

    move_clock(8h)  // The job hasn't yet released the three that this lapses.
    expect paths_in(engineer().get("/invitations")) == paths[3..]
    expect paths_in(engineer().get(second)) == paths[3..]
    expect withdraw(admin(), paths[2]).status() == 404
  })
}

test "the administrator withdraws an invitation, which frees its room and its group for good" {
  with_full_store(a => {
    wrong = sized(crash("90", "b"), 90)
    path = invited(wrong)
    for other in [client("lap2"), engineer()] { expect withdraw(other, path).status() == 404 }
    expect withdraw(admin(), "/dumps/unknown").status() == 404 and used_bytes() == 100

    expect withdraw(admin(), path).status() == 204 and used_bytes() == 10
    power_loss()
    start([])
    expect used_bytes() == 10 and a.held() == a.dumps[9..]
    expect paths_in(engineer().get("/invitations")).is_empty()
    expect withdraw(admin(), path).status() == 404
    expect is_refused(put_dump(path, "x".repeat(90)), 404, "invitation_closed")
    repeat = send(wrong)
    expect repeat.status() == 200 and repeat.text_at("reason") == "invitation_closed"
    expect reason_for(crash("10", "b")) == "first_dump"
    expect reports_in(repeat.text_at("group")) == 2
  })
}

test "a laptop withdraws its own invitation, which doesn't use up a request" {
  with_full_store(a => {
    _ = set_limit(200)
    request_one_more(a.id)
    expect reason_for(crash("lost", "a")) == "requested"
    expect withdraw(laptop(), invited(crash("lost", "a"))).status() == 204
    expect remaining_for(a.id) == 1

    expect reason_for(crash("kept", "a")) == "requested"
    path = invited(crash("kept", "a"))
    expect put_dump(path).status() == 204
    for by in [laptop(), admin()] { expect withdraw(by, path).status() == 404 }
    expect engineer().get(path).body == "0123456789" and used_bytes() == 110
  })
}

test "an upload that's still arriving is cut off when its invitation is withdrawn" {
  with_limit(100, () => {
    path = invited(sized(crash("1", "b"), 100))
    begin_upload(path, "content-length: 100", "")
    for size in [60, 1, 1] { expect send_more("x".repeat(size), 10s).end is :gave_up }

    expect dump_files() == 1

    expect withdraw(admin(), path).status() == 204
    reply = send_more("")
    expect reply.body.starts_with("HTTP/1.1 404") and reply.contains("invitation_closed")
    expect dump_files() == 0 and used_bytes() == 0
  })
}

type Lag = Int where 0 <= it <= 12

test "of an upload and a withdrawal at once, exactly one succeeds" (lag: Lag) {
  with_limit(10, () => {
    path = invited(crash("1", "draw"))
    (upload, withdrawal) = simulate(
      only: [],
      () => tasks.all(
        () => put_dump(path),
        () => {
          wait(1ms * lag)
          withdraw(admin(), path)
        },
      ),
    )
    if withdrawal.status() == 204 {
      expect is_refused(upload, 404, "invitation_closed")
        and not is_held(path)
        and used_bytes() == 0
        and dump_files() == 0
    } else {
      expect withdrawal.status() == 404 and upload.status() == 204
      expect engineer().get(path).body == "0123456789" and used_bytes() == 10
    }
  })
}

test "of two withdrawals at once, one frees the room" {
  with_limit(20, () => {
    (path, _) = (invited(crash("1", "draw")), invited(crash("2", "paint")))
    statuses = simulate(only: [], () => {
      tasks.map([laptop(), admin()], by => withdraw(by, path).status())
    })

    expect statuses.sorted() == [204, 404] and used_bytes() == 10
  })
}

test "whatever fails, an acknowledged withdrawal stands, and any other can be sent again" {
  with_limit(10, () => {
    path = invited(crash("1", "draw"))
    first = simulate(() => withdraw(laptop(), path))
    status = withdraw(laptop(), path).status()
    expect status == 404 or (status == 204 and first.end is not :status(204))
    expect is_refused(put_dump(path), 404, "invitation_closed") and used_bytes() == 0
  })
}

test "an upload that's waiting for its turn is cut off too" {
  with_limit(10, () => {
    path = invited(crash("1", "draw"))
    began = Clock.now()
    (replies, _) = tasks.all(
      () => tasks.map([50s, 50s, 50s], over => put_slowly(path, over)),
      () => {
        wait(20s)
        expect withdraw(laptop(), path).status() == 204
      },
    )

    expect replies.all(reply => is_refused(reply, 404, "invitation_closed")) and dump_files() == 0
    expect Clock.now() - began < 21s
  })
}

// A torn power loss can lose the store's own mark on an unfinished file, which it then never
// deletes. That's so of any upload, withdrawn or not.
test "whatever fails, an upload doesn't go on once its invitation is withdrawn" {
  with_limit(10, () => {
    path = invited(crash("1", "draw"))
    ((_, ended), (is_withdrawn, settled)) = tasks.all(
      () => (put_slowly(path, 5m), Clock.now()),
      () => {
        wait(1s)
        _ = simulate(except: [:torn_power_loss], () => withdraw(admin(), path))
        (used_bytes() == 0, Clock.now())
      },
    )

    expect not is_withdrawn or ended < settled + 2s

    // If the disk refused to delete its file, the store does so when it next starts.
    kill()
    start([])
    expect dump_files() * 10 <= used_bytes()
  })
}
