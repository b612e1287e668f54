import tasks
import server/scenarios { power_loss, start }
import ../scenes {
  admin, all_builds, builds_of, crash, engineer, laptop, merge_groups, reason_for, send,
  set_largest, sized, with_limit, with_server, with_three_groups,
}

with scenarios

test "a group's reports are counted by build, and a repeat isn't" {
  with_three_groups(groups => {
    expect send(crash("a1", "a", "air", "b1")).status() == 200
    expect send(crash("a1", "a", "air", "b3")).text_at("error") == "id_reused"
    power_loss()
    start([])
    expect builds_of(groups.a.id) == ["b1 2", "b2 1"]
    expect builds_of(groups.b.id) == ["b1 2", "b2 2"]
    expect builds_of(groups.b.id, limit: 1) == ["b1 2", "b2 2"]
    expect engineer().get("/groups/nothing/builds").status() == 404
    expect laptop().get("/groups/{groups.b.id}/builds").status() == 403
  })
}

test "a report counts under its build whatever is decided about its dump" {
  with_limit(10, () => {
    _ = set_largest(10)
    reports = [
      crash("1", "a"),
      crash("2", "a"),
      crash("3", "a", "pro"),
      sized(crash("4", "a"), 0),
      sized(crash("5", "a"), 11),
    ]
    expect reports.map(report => reason_for(report))
      == ["first_dump", "nothing_new", "no_room", "no_dump", "too_large"]
    expect builds_of(send(reports[0]).text_at("group")) == ["1 5"]
  })
}

test "a merge adds the counts by build together, which either id then shows" {
  with_three_groups(groups => {
    expect merge_groups(groups.c.id, groups.b.id).status() == 200
    for id in [groups.b.id, groups.c.id] { expect builds_of(id) == ["b1 7", "b2 2"] }
    expect send(crash("c1", "c", "air", "b1")).status() == 200
    expect send(crash("c6", "c", "air", "b3")).status() == 201
    expect merge_groups(groups.b.id, groups.a.id).status() == 200
    expect builds_of(groups.c.id) == ["b1 9", "b2 3", "b3 1"]
  })
}

test "a report that's sent twice during a merge counts once under its build" {
  with_server(() => {
    (a, b) = (send(crash("1", "a")).text_at("group"), send(crash("2", "b")).text_at("group"))
    statuses = simulate(only: [], () => tasks.map_index(3, i => {
      if i == 0 { merge_groups(a, b).status() } else { send(crash("3", "a")).status() }
    }))

    expect statuses.sorted() == [200, 200, 201] and builds_of(a) == ["1 3"]
  })
}

test "each build is listed with its reports, and the dumps and bytes that are stored" {
  with_three_groups(groups => {
    expect send(crash("a1", "a", "air", "b1")).status() == 200
    expect all_builds() == ["b1 9 6 60", "b2 3 1 10"]
    expect laptop().get("/builds").status() == 403

    expect reason_for(crash("a4", "a", "air", "b0")) == "new_build"
    expect admin().delete(groups.a.dumps[2]).status() == 204
    expect merge_groups(groups.c.id, groups.b.id).status() == 200
    expect all_builds(limit: 1) == ["b0 1 0 0", "b1 9 6 60", "b2 3 0 0"]
  })
}

test "builds are paged in byte order of the name, whatever is in it" {
  with_limit(100, () => {
    names = [
      "\0",
      " &%",
      "10",
      "9",
      "B",
      "b",
      "b\0",
      "b\0a",
      "b 1",
      "b1",
      "z".repeat(200),
      "é",
      "\u{ffff}",
      "😀",
    ]
    for at, name in reverse names { _ = send(crash("{at}", "a", build: name)) }
    group = engineer().get("/groups").text_at("groups.0.id")
    for limit in [1, 7, 200] {
      expect all_builds(limit) == names.map(name => "{name} 1 0 0")
      expect builds_of(group, limit) == names.map(name => "{name} 1")
    }

    for cursor in ["nonsense", "ff", "61".repeat(10_000)] {
      expect engineer().get("/builds?from={cursor}").body == engineer().get("/builds").body
    }
  })
}
