import tasks
import server/scenarios { becomes_true, count_files_containing, power_loss, start, wait }
import ../scenes {
  admin, crash, dump_count, engineer, group_with, invited, is_held, laptop, lose_dump_files,
  put_dump, reason_for, send, stored, used_bytes, with_limit,
}

with scenarios

test "an engineer downloads what the laptop sent, even after a power failure" {
  with_limit(10, () => {
    path = invited(crash("1", "draw"))
    expect engineer().get(path).status() == 404
    bytes: List<u8> = [0, 255, 13, 10, 128, 1, 2, 3, 4, 0]
    expect laptop().call_with_bytes("PUT", path, bytes).status() == 204
    power_loss()
    start([])
    expect engineer().get(path).bytes() == bytes
    expect laptop().get(path).status() == 403
    expect used_bytes() == 10
  })
}

test "a group's dumps are listed with the newest first, and still count as held" {
  with_limit(100, () => {
    for build in ["1", "2"] {
      _ = put_dump(invited(crash(build, "draw", "air", build)))
      wait(1s)
    }

    group = engineer().get("/groups").text_at("groups.0.id")
    listed = engineer().get("/groups/{group}/dumps")
    expect listed.text_at("dumps.0.build") == "2" and listed.text_at("dumps.1.build") == "1"
    expect listed.text_at("dumps.0.sha256")
      == "84d89877f0d4041efb6bf91a16f0248f2fd573e6af05c19f96bedb9f882f7882"
    expect reason_for(crash("3", "draw", "air", "1")) == "nothing_new"
    expect reason_for(crash("1", "draw", "air", "1")) == "already_uploaded"
  })
}

test "a group's first dump displaces another's second, whose file is deleted" {
  with_limit(20, () => {
    older = invited(crash("1", "draw"))
    _ = put_dump(older, "displaced!")
    wait(1s)
    newer = stored(crash("2", "draw", "pro"))
    expect count_files_containing("displaced!") == 1
    first = stored(crash("3", "paint"))
    expect not is_held(older) and is_held(newer) and is_held(first) and used_bytes() == 20
    expect becomes_true(1m, () => count_files_containing("displaced!") == 0)
    expect reason_for(crash("1", "draw")) == "invitation_closed"
  })
}

test "a group's only dump makes way for neither a second nor a first" {
  with_limit(20, () => {
    paths = [stored(crash("1", "draw")), stored(crash("2", "paint"))]
    expect reason_for(crash("3", "draw", "pro")) == "no_room"
    expect reason_for(crash("4", "print")) == "no_room"
    expect paths.all(path => is_held(path))
  })
}

test "whatever fails, a dump is displaced only together with the invitation that it makes way for" {
  with_limit(20, () => {
    _ = stored(crash("1", "draw"))
    newer = stored(crash("2", "draw", "pro"))
    _ = simulate(() => send(crash("3", "paint")))
    expect used_bytes() == 20
    expect reason_for(crash("3", "paint")) == "first_dump"
    expect used_bytes() == 20 and dump_count() == 1 and is_held(newer)
  })
}

test "the administrator can delete even an only dump, and its group then needs a first again" {
  with_limit(10, () => {
    path = stored(crash("1", "draw"))
    for other in [laptop(), engineer()] { expect other.delete(path).status() == 403 }
    expect admin().delete(path).status() == 204
    expect admin().delete(path).status() == 404
    expect not is_held(path) and used_bytes() == 0
    expect reason_for(crash("2", "draw")) == "first_dump"
  })
}

test "a download of a dump that's being removed gets all of it or a 404" {
  with_limit(10, () => {
    path = stored(crash("1", "draw"))
    replies = simulate(only: [], () => {
      tasks.map_index(2, i => if i == 0 { admin().delete(path) } else { engineer().get(path) })
    })

    expect replies[0].status() == 204
    expect replies[1].status() == 404 or replies[1].body == "0123456789"
  })
}

test "a dump whose file is lost fails to download, and counts as held until it's deleted" {
  with_limit(100, () => {
    a = group_with([crash("1", "a", "air", "b1")])
    lose_dump_files()
    expect engineer().get(a.dumps[0]).status() == 503
    expect engineer().get("/groups/{a.id}/dumps").int_at("dumps.size") == 1
    expect reason_for(crash("2", "a", "air", "b1")) == "nothing_new"
    expect admin().delete(a.dumps[0]).status() == 204
    expect reason_for(crash("3", "a", "air", "b1")) == "first_dump"
  })
}

test "resuming a download takes both Range and If-Range" {
  with_limit(100, () => {
    path = stored(crash("1", "a", "air", "b1"))
    whole = engineer().with_header("range", "bytes=4-").get(path)
    expect whole.status() == 200 and whole.body == "0123456789"

    resumed = [engineer(), laptop()].map(by => {
      by.with_header("range", "bytes=4-").with_header("if-range", whole.header("etag")).get(path)
    })

    expect resumed[0].status() == 206 and resumed[0].body == "456789"
    expect resumed[1].status() == 403
  })
}
