import tasks
import server/scenarios { power_loss, start }
import ../shelf { Invitation, Sample, Shelf }
import ../scenes {
  admin, all_builds, all_pages, builds_of, crash, engineer, laptop, merge_groups, reason_for, send,
  set_largest, sized, with_limit, with_server, with_three_groups,
}

with scenarios

test "a group's reports are counted by build, and a repeat isn't" {
  with_three_groups(groups => {
    expect send(crash("a1", "a", "air", "b1")).status() == 200
    expect send(crash("a1", "a", "air", "b3")).text_at("error") == "id_reused"
    power_loss()
    start([])
    expect builds_of(groups.a.id) == ["b1 2", "b2 1"]
    expect builds_of(groups.b.id) == ["b1 2", "b2 2"]
    expect builds_of(groups.b.id, limit: 1) == ["b1 2", "b2 2"]
    expect engineer().get("/groups/nothing/builds").status() == 404
    expect laptop().get("/groups/{groups.b.id}/builds").status() == 403
  })
}

test "a report counts under its build whatever is decided about its dump" {
  with_limit(10, () => {
    _ = set_largest(10)
    reports = [
      crash("1", "a"),
      crash("2", "a"),
      crash("3", "a", "pro"),
      sized(crash("4", "a"), 0),
      sized(crash("5", "a"), 11),
    ]
    expect reports.map(report => reason_for(report))
      == ["first_dump", "nothing_new", "no_room", "no_dump", "too_large"]
    expect builds_of(send(reports[0]).text_at("group")) == ["1 5"]
  })
}

test "a merge adds the counts by build together, which either id then shows" {
  with_three_groups(groups => {
    expect merge_groups(groups.c.id, groups.b.id).status() == 200
    for id in [groups.b.id, groups.c.id] { expect builds_of(id) == ["b1 7", "b2 2"] }
    expect send(crash("c1", "c", "air", "b1")).status() == 200
    expect send(crash("c6", "c", "air", "b3")).status() == 201
    expect merge_groups(groups.b.id, groups.a.id).status() == 200
    expect builds_of(groups.c.id) == ["b1 9", "b2 3", "b3 1"]
  })
}

test "a report that's sent twice during a merge counts once under its build" {
  with_server(() => {
    (a, b) = (send(crash("1", "a")).text_at("group"), send(crash("2", "b")).text_at("group"))
    statuses = simulate(only: [], () => tasks.map_index(3, i => {
      if i == 0 { merge_groups(a, b).status() } else { send(crash("3", "a")).status() }
    }))

    expect statuses.sorted() == [200, 200, 201] and builds_of(a) == ["1 3"]
  })
}

test "each build is listed with its reports, and the dumps and bytes that are stored" {
  with_three_groups(groups => {
    expect send(crash("a1", "a", "air", "b1")).status() == 200
    expect all_builds() == ["b1 9 6 60", "b2 3 1 10"]
    expect laptop().get("/builds").status() == 403

    expect reason_for(crash("a4", "a", "air", "b0")) == "new_build"
    expect admin().delete(groups.a.dumps[2]).status() == 204
    expect merge_groups(groups.c.id, groups.b.id).status() == 200
    expect all_builds(limit: 1) == ["b0 1 0 0", "b1 9 6 60", "b2 3 0 0"]
  })
}

test "builds are paged in byte order of the name, whatever is in it" {
  with_limit(100, () => {
    names = [
      "\0",
      " &%",
      "10",
      "9",
      "B",
      "b",
      "b\0",
      "b\0a",
      "b 1",
      "b1",
      "z".repeat(200),
      "é",
      "\u{ffff}",
      "😀",
    ]
    for at, name in reverse names { _ = send(crash("{at}", "a", build: name)) }
    group = engineer().get("/groups").text_at("groups.0.id")
    for limit in [1, 7, 200] {
      expect all_builds(limit) == names.map(name => "{name} 1 0 0")
      expect builds_of(group, limit) == names.map(name => "{name} 1")
    }

    for cursor in ["nonsense", "ff", "61".repeat(10_000)] {
      expect engineer().get("/builds?from={cursor}").body == engineer().get("/builds").body
    }
  })
}

fn groups_of(build: Str, limit: Int = 50) -> List<Text> {
  all_pages("/groups?build={build}&", "groups", ["title", "build_reports", "reports"], limit)
}

test "a build's groups are listed by their reports of that build" {
  with_three_groups(_ => {
    expect send(crash("a3", "a", "air", "b2")).status() == 200
    for limit in [1, 2, 50] { expect groups_of("b2", limit) == ["b 2 4", "a 1 3"] }
    expect groups_of("b1") == ["c 5 5", "b 2 4", "a 2 3"]
    for unknown in ["b9", "b", "", "b".repeat(10_000)] { expect groups_of(unknown).is_empty() }
    expect laptop().get("/groups?build=b2").status() == 403
    expect not engineer().get("/groups").contains("build_reports")

    first = engineer().get("/groups?build=b1").body
    others = ["/groups?limit=1", "/groups?build=b2&limit=1"]
    for cursor in others.map(path => engineer().get(path).text_at("next")) + ["ff"] {
      expect engineer().get("/groups?build=b1&from={cursor}").body == first
    }
  })
}

type Few = Int where 0 <= it <= 2

test "groups that tie for a build are in the order of the whole list, in pages of any size" (
  counts: [(Few, Few); 6],
  limit: Few,
) {
  with_server(() => {
    for site, (of_b1, of_b2) in counts {
      for at in 0..of_b1 + of_b2 {
        _ = send(crash("{site}-{at}", "{site}", build: if at < of_b1 { "b1" } else { "b2" }))
      }
    }

    whole = all_pages("/groups?", "groups", ["title"]).filter_map(title => title.to_int())
    expected = whole.filter(site => counts[site].0 > 0).sorted_by(site => -counts[site].0)
    expect groups_of("b1", limit + 1)
      == expected.map(site => "{site} {counts[site].0} {counts[site].0 + counts[site].1}")
  })
}

test "a build with no counted report is listed while it has an open invitation, or is retired" {
  now = Moment.epoch()
  var state = State { shelf: Shelf(limit: 2) }
  for (build, expires_at) in [("b1", now + 1h), ("b2", now + 2h)] {
    sample = Sample { group: "a", laptop: "lap1", model: "air", build, bytes: 1 }
    state.shelf.invite(build, Invitation { sample, need: :new_build, expires_at })
  }

  state.retired.put("b3", Retired {})
  expect [0h, 1h, 2h].map(later => build_from(state, "b1", now + later) else "")
    == ["b1", "b2", "b3"]
  expect build_from(state, "b4", now) is none
}
