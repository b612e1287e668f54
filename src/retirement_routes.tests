// What callers see when the administrator retires or restores a build, or makes a dry run.
import tasks
import server/scenarios { main_host, power_loss, start, wait }
import ./scenes {
  admin, all_builds, builds_of, crash, dry_run, dump_files, engineer, group_with, invited, is_held,
  laptop, merge_groups, of_models, put_dump, reason_for, remaining_for, reports_in,
  request_one_more, restore, retire, retired_builds, send, set_largest, sized, stored, used_bytes,
  with_full_store, with_limit, with_three_groups,
}

with scenarios

fn totals(reply: scenarios.Reply) -> (Int, Int, Int) {
  expect reply.status() == 200
  (reply.int_at("dumps_deleted"), reply.int_at("bytes_freed"), reply.int_at("groups_emptied"))
}

test "only the administrator retires or restores, and only a build that's listed" {
  with_three_groups(_ => {
    expect totals(retire("b2")) == (1, 10, 0)
    (builds, used) = (engineer().get("/builds").body, used_bytes())
    for path in ["/builds/retire", "/builds/restore"] {
      for by in [engineer(), laptop()] {
        for body in [`{"build":"b1"}`, `{"build":"b2"}`] {
          expect by.post(path, body).status() == 403
        }
      }

      for name in ["b9", "b", "b".repeat(200)] {
        expect admin().post(path, "\{\"build\":\"{name}\"}").status() == 404
      }

      for body in [`{"build":""}`, `{}`, `{"build":null}`, "\{\"build\":\"{"b".repeat(201)}\"}"] {
        expect admin().post(path, body).status() == 400
      }
    }

    power_loss()
    start([])
    expect engineer().get("/builds").body == builds and used_bytes() == used
    expect retired_builds() == ["b2"]
  })
}

test "a report of a retired build is counted and declined, after no_dump and too_large" {
  with_three_groups(groups => {
    _ = (retire("b1"), set_largest(10))
    declined = send(crash("c6", "c", "max", "b1"))
    expect declined.status() == 201 and declined.json_at("dump_wanted") == "false"
    expect declined.text_at("reason") == "retired_build"
    expect reason_for(sized(crash("c7", "c", "air", "b1"), 0)) == "no_dump"
    expect reports_in(groups.c.id) == 7 and all_builds()[0] == "b1 11 1 10"
    expect reason_for(crash("c9", "c", "air", "b2")) == "first_dump" and used_bytes() == 30
    expect reason_for(sized(crash("c8", "c", "air", "b1"), 11)) == "too_large"
    expect reason_for(crash("a4", "a", "air", "b1")) == "retired_build"
    expect reason_for(crash("d1", "d", "air", "b1")) == "retired_build"
  })
}

test "a report of a retired build displaces nothing" {
  with_full_store(a => {
    _ = send(sized(crash("empty", "b", build: "old"), 0))
    _ = retire("old")
    expect reason_for(crash("first", "b", build: "old")) == "retired_build"
    expect a.held() == a.dumps and used_bytes() == 100
  })
}

test "a request for a retired build waits until the build is restored" {
  with_three_groups(groups => {
    wanted = `{"count":1,"build":"b1"}`
    expect engineer().post("/groups/{groups.c.id}/requests", wanted).status() == 201
    expect totals(retire("b1")) == (4, 40, 0) and groups.c.held() == groups.c.dumps[1..]
    declined = crash("c6", "c", "air", "b1")
    expect reason_for(declined) == "retired_build" and remaining_for(groups.c.id) == 1

    for _ in 0..2 { expect restore("b1").status() == 204 }
    power_loss()
    start([])
    expect retired_builds().is_empty()
    expect send(declined).status() == 200 and reason_for(declined) == "retired_build"
    expect reason_for(crash("c7", "c", "air", "b1")) == "requested" and used_bytes() == 40
  })
}

test "an invitation that has gone out outlasts its build's retirement" {
  with_three_groups(_ => {
    report = crash("d1", "d", "air", "b1")
    path = invited(report)
    expect totals(retire("b1")) == (5, 50, 1) and used_bytes() == 30
    expect invited(report) == path and put_dump(path).status() == 204
    expect engineer().get(path).body == "0123456789"
    expect totals(retire("b1")) == (1, 10, 1) and used_bytes() == 20
  })
}

test "retiring deletes a build's dumps, apart from a live group's last" {
  with_three_groups(groups => {
    expect totals(retire("b1")) == (5, 50, 1)
    wait(1h)  // long enough for the files of removed dumps to be deleted
    expect dump_files() == 2
    power_loss()
    start([])
    expect groups.a.held() == groups.a.dumps[2..] and groups.b.held() == groups.b.dumps[1..]
    expect groups.c.held().is_empty() and reports_in(groups.c.id) == 5
    expect retired_builds() == ["b1"] and all_builds() == ["b1 9 1 10", "b2 3 1 10"]
    expect used_bytes() == 20

    expect restore("b1").status() == 204 and used_bytes() == 20
    expect reason_for(crash("c1", "c", "air", "b1")) == "invitation_closed"
  })
}

test "a kept dump goes once its group has another, and an invitation isn't enough" {
  with_three_groups(groups => {
    expect totals(retire("b1")) == (5, 50, 1)
    report = crash("b5", "b", "pro", "b2")
    expect reason_for(report) == "new_build" and totals(retire("b1")) == (0, 0, 0)
    path = stored(report)
    expect totals(retire("b1")) == (1, 10, 0)
    expect groups.b.held().is_empty() and is_held(path) and used_bytes() == 20
  })
}

test "a merged group is live by either's reports, and retiring clears every retired build" {
  with_three_groups(groups => {
    expect merge_groups(groups.c.id, groups.b.id).status() == 200
    expect totals(retire("b1")) == (5, 50, 0)
    expect groups.b.held().is_empty() and groups.c.held() == groups.c.dumps[1..]
    expect totals(retire("b2")) == (2, 20, 2)
    expect all_builds() == ["b1 9 0 0", "b2 3 0 0"] and used_bytes() == 0
    expect builds_of(groups.c.id) == ["b1 7", "b2 2"]
  })
}

test "a live group keeps the dump that was stored last, even over an extra, and it can be displaced" {
  with_limit(30, () => {
    first_invited = invited(crash("1", "a"))
    group = send(sized(crash("2", "a", build: "2"), 0)).text_at("group")
    request_one_more(group)
    extra = stored(crash("3", "a"))
    expect put_dump(first_invited).status() == 204
    expect totals(retire("1")) == (1, 10, 0) and is_held(first_invited) and not is_held(extra)

    wait(1s)
    expect reason_for(crash("4", "a", build: "2")) == "new_build"
    newer = stored(crash("4", "a", build: "2"))
    expect reason_for(sized(crash("5", "b", build: "2"), 20)) == "first_dump"
    expect not is_held(first_invited) and is_held(newer)
  })
}

test "a dry run gives the reply that retiring would, and changes nothing" {
  with_three_groups(groups => {
    builds = engineer().get("/builds").body
    expect totals(dry_run("b1")) == (5, 50, 1) and dry_run("b9").status() == 404
    expect engineer().post("/builds/retire", `{"build":"b1","dry_run":true}`).status() == 403
    for unclear in [`"dry_run":null`, `"dry_run":"true"`, `"dryrun":true`] {
      expect admin().post("/builds/retire", "\{\"build\":\"b1\",{unclear}}").status() == 400
    }

    wait(1h)
    expect engineer().get("/builds").body == builds and used_bytes() == 70
    for group in [groups.a, groups.b, groups.c] { expect group.held() == group.dumps }

    expect totals(admin().post("/builds/retire", `{"build":"b1","dry_run":false}`)) == (5, 50, 1)
    expect totals(dry_run("b2")) == (2, 20, 2) and retired_builds() == ["b1"]
  })
}

test "whatever fails, repeating a retirement finishes it, even under the same idempotency key" {
  with_limit(100, () => {
    a = group_with(of_models("a", ["air", "pro"], "b1"))
    request_one_more(a.id)
    keyed = admin().with_header("idempotency-key", "retire-b1-0123456789")
    first = simulate(() => keyed.post("/builds/retire", `{"build":"b1"}`))
    left = a.held()
    if left != a.dumps { expect retired_builds() == ["b1"] }
    if first.end is :status(200) { expect left == a.dumps[1..] }

    again = keyed.post("/builds/retire", `{"build":"b1"}`)
    expect totals(again) == (left.size - 1, 10 * (left.size - 1), 0)
    expect a.held() == a.dumps[1..] and used_bytes() == 10 and all_builds() == ["b1 2 1 10"]
  })
}

test "two retirements at once delete each dump once" {
  with_limit(100, () => {
    _ = group_with(of_models("a", ["air", "pro"], "b1"))
    both = simulate(only: [], () => tasks.map_index(2, _ => totals(retire("b1"))))
    expect both.sorted() == [(0, 0, 0), (2, 20, 1)] and used_bytes() == 0
  })
}

test "reports that race a retirement are counted, and one that makes its group live in time saves a dump" {
  with_limit(100, () => {
    a = group_with(of_models("a", ["air", "pro"], "b1"))
    (deleted, old_build, _) = simulate(
      only: [],
      () => tasks.all(
        () => totals(retire("b1")),
        () => reason_for(crash("old", "a", "max", "b1")),
        () => reason_for(sized(crash("new", "a", "air", "b2"), 0)),
      ),
    )

    if deleted == (1, 10, 0) {
      expect a.held() == a.dumps[1..]
    } else {
      expect deleted == (2, 20, 1) and a.held().is_empty()
    }

    expect builds_of(a.id) == ["b1 3", "b2 1"]
    invitations = engineer().get("/invitations").int_at("invitations.size")
    expect (old_build, invitations) is ("retired_build", 0) | ("new_model", 1)
  })
}

// Each group keeps a dump, so a batch edits rows as well as removing them.
test "several batches of dumps can be retired while the disk is too full for reports" {
  set_time_limit(120s)
  with_limit(6_000, () => {
    for i in 0..300 {
      for build in ["old", "new"] {
        _ = put_dump(invited(crash("{build}{i}", "f{i}", build: build)))
      }
    }

    // Reports go on until they've used the room that the journal already has.
    main_host().edit_disk(disk => disk.free_bytes = 0)
    var sent = 0
    while send(crash("{sent}", "f0", build: "new")).status() != 507 { sent += 1 }
    expect totals(retire("old")) == (300, 3_000, 0) and used_bytes() == 3_000
  })
}
