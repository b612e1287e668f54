import json
import tasks
import time
import server/scenarios { kill, start, wait }
import ../report { Report }
import ../scenes {
  crash, engineer, invited, is_held, laptop, merge_groups, put_dump, reason_for, send, sized,
  stored, with_limit, with_server,
}

with scenarios

fn with_calls(id: Str, calls: List<Text>) -> Report { Report { ..crash(id, ""), calls } }

fn group_of(report: Report) -> Text { send(report).text_at("group") }

test "reports that differ only in generic calls, model or build share a group" {
  with_server(() => {
    group = group_of(crash("1", "draw"))
    expect group_of(with_calls("2", ["abort", "draw", "memcpy", "main", "_start"])) == group
    expect group_of(crash("3", "draw", model: "pro", build: "2")) == group
    expect group_of(crash("4", "paint")) != group

    shown = engineer().get("/groups/{group}")
    expect shown.int_at("reports") == 3 and shown.text_at("title") == "draw"
    expect engineer().get("/groups/{group}/signatures").json_at("signatures")
      == `[{"calls":["draw","main"],"reports":3}]`
  })
}

test "reports with no calls left are counted together" {
  with_server(() => {
    group = group_of(with_calls("1", []))
    expect group_of(with_calls("2", ["abort", "raise"])) == group
    expect engineer().get("/groups/{group}").int_at("reports") == 2
  })
}

fn recursion(id: Str, call: Str, depth: Size) -> Report {
  with_calls(id, List.filled(depth, Text(call)) + ["main"])
}

test "recursions of different depths make different groups, and one over 1 MiB isn't counted" {
  with_limit(100, () => {
    answers = [500, 501].map(depth => send(recursion("{depth}", "walk", depth)))
    expect answers[0].text_at("group") != answers[1].text_at("group")
    expect answers.all(answer => answer.text_at("reason") == "first_dump")

    long_name = "x".repeat(18)
    expect send(recursion("deep", long_name, 60_000)).status() == 413
    expect engineer().get("/groups").int_at("groups.size") == 2
    expect send(recursion("deep", long_name, 100)).status() == 201
  })
}

fn title_of(report: Report) -> Text {
  engineer().get("/groups/{group_of(report)}").text_at("title")
}

test "a title is the innermost call that isn't generic, cut to 200 bytes between characters" {
  with_limit(100, () => {
    expect title_of(with_calls("1", ["abort", "x".repeat(199) + "é"])) == "x".repeat(199)
    expect title_of(with_calls("2", ["x".repeat(201)])) == "x".repeat(200)
    expect title_of(with_calls("3", ["abort"])) == ""
  })
}

fn time_at(reply: scenarios.Reply, field: Str) -> Moment {
  time.parse(reply.text_at(field)) else panic("the field is a time")
}

// When the group was first and last seen.
fn times_of(group: Str) -> (Moment, Moment) {
  shown = engineer().get("/groups/{group}")
  (time_at(shown, "first_seen"), time_at(shown, "last_seen"))
}

test "a group's times are those of its first and last new reports, also after a merge" {
  with_limit(100, () => {
    var sent_at = List<Moment>(), groups = List<Text>()
    for report in [crash("1", "a"), crash("2", "b"), crash("3", "a"), crash("1", "a")] {
      sent_at.push(Moment.from_ms(Clock.now().ms()))  // The store keeps whole milliseconds.
      groups.push(group_of(report))
      wait(1s)
    }

    (first, last) = times_of(groups[0])
    expect sent_at[0] <= first < sent_at[1] and sent_at[2] <= last < sent_at[3]
    expect merge_groups(groups[0], groups[1]).status() == 200
    expect times_of(groups[1]) == (first, last)
  })
}

test "a new list of generic calls applies to new reports, and not to repeats" {
  with_server(() => {
    first = with_calls("1", ["log_fatal", "draw", "main"])
    (logged, plain) = (group_of(first), group_of(crash("2", "draw")))
    kill()
    start(["GENERIC_CALLS=log_*, oops"])
    expect group_of(first) == logged
    expect group_of(with_calls("3", first.calls)) == plain
    expect group_of(with_calls("4", ["abort", "draw", "main"])) != plain
    expect engineer().get("/groups/{logged}").int_at("reports") == 1
  })
}

test "groups are listed in pages, with the most reported first" {
  with_server(() => {
    for i, call in ["a", "b", "b", "b", "c", "c"] { _ = send(crash("{i}", call)) }
    first = engineer().get("/groups?limit=2")
    expect first.text_at("groups.0.title") == "b" and first.text_at("groups.1.title") == "c"
    second = engineer().get("/groups?limit=2&from={first.text_at("next")}")
    expect second.int_at("groups.size") == 1 and second.text_at("groups.0.title") == "a"
    expect engineer().get("/groups/nothing").status() == 404
    expect laptop().get("/groups").status() == 403
  })
}

test "a page has 50 groups by default, and a limit out of range or a repeated name is refused" {
  with_limit(100, () => {
    for i in 0..51 { _ = send(sized(crash("{i}", "f{i}"), 0)) }
    first = engineer().get("/groups")
    last = engineer().get("/groups?from={first.text_at("next")}")
    expect first.int_at("groups.size") == 50 and last.int_at("groups.size") == 1
    expect not first.contains(last.text_at("groups.0.id"))
    expect json.parse(last.body).at("next").opt_text() is none
    for query in ["limit=0", "limit=201", "build=b1&build=b2"] {
      expect engineer().get("/groups?{query}").status() == 400
    }
  })
}

test "a report that's sent several times at once is counted once" {
  with_server(() => {
    statuses = simulate(only: [], () => tasks.map_index(3, _ => send(crash("1", "draw")).status()))
    expect statuses.sorted() == [200, 200, 201]
    expect engineer().get("/groups").int_at("groups.0.reports") == 1
  })
}

test "whatever fails, an acknowledged report is kept and a retry doesn't count it twice" {
  with_server(() => {
    replies = simulate(() => tasks.map_index(2, i => send(crash("{i}", "draw"))))
    for i, reply in replies {
      status = send(crash("{i}", "draw")).status()
      expect status == 200 or (status == 201 and reply.end is not :status(201))
    }

    expect engineer().get("/groups").int_at("groups.0.reports") == 2
  })
}

test "a merged group has both groups' reports, dumps, invitations and requests" {
  with_limit(100, () => {
    (draw, paint) = (crash("1", "draw"), crash("2", "paint", "pro"))
    _ = (stored(draw), stored(paint))
    (source, target) = (group_of(draw), group_of(paint))
    first_seen = engineer().get("/groups/{source}").text_at("first_seen")
    promised = invited(crash("3", "draw", "max"))
    _ = engineer().post("/groups/{source}/requests", `{"count":1,"model":"pro"}`)

    merged = merge_groups(source, target)
    expect merged.int_at("reports") == 3 and merged.int_at("dumps") == 2
    expect merged.text_at("first_seen") == first_seen
    expect engineer().get("/groups").int_at("groups.size") == 1
    expect engineer().get("/groups/{target}/signatures").int_at("signatures.size") == 2
    expect reason_for(crash("4", "paint", "air")) == "nothing_new"
    expect reason_for(crash("5", "paint", "max")) == "nothing_new"
    expect reason_for(crash("6", "paint", "pro")) == "requested"
    expect put_dump(promised).status() == 204
    expect engineer().get("/groups/{target}/dumps").int_at("dumps.size") == 3
  })
}

test "repeats, new reports and old ids all follow a chain of merges" {
  with_server(() => {
    (a, b, c) = (group_of(crash("a", "a")), group_of(crash("b", "b")), group_of(crash("c", "c")))
    expect merge_groups(a, b).status() == 200
    expect merge_groups(a, c).text_at("error") == "already_merged"
    expect merge_groups(b, c).status() == 200
    expect group_of(crash("a", "a")) == c and group_of(crash("new", "a")) == c
    expect engineer().get("/groups/{a}").text_at("id") == c
    for (source, target) in [(a, b), (c, a), (c, c)] {
      expect merge_groups(source, target).int_at("reports") == 4
    }

    expect merge_groups(c, "nothing").status() == 404 and merge_groups("nothing", c).status() == 404
    expect laptop().post("/groups/{a}/merge", `{"into":"x"}`).status() == 403
  })
}

test "two only dumps that are merged leave one to spare" {
  with_limit(20, () => {
    (older, newer) = (stored(crash("1", "draw")), stored(crash("2", "paint")))
    _ = merge_groups(group_of(crash("1", "draw")), group_of(crash("2", "paint")))
    expect reason_for(crash("3", "print")) == "first_dump"
    expect not is_held(older) and is_held(newer)
  })
}

test "opposite merges, a report and an upload at the same time lose nothing" {
  with_limit(100, () => {
    path = invited(crash("1", "draw"))
    (a, b) = (group_of(crash("1", "draw")), group_of(crash("2", "paint")))
    statuses = simulate(only: [], () => tasks.map_index(4, i => match i {
      0 => merge_groups(a, b).status()
      1 => merge_groups(b, a).status()
      2 => send(crash("3", "draw")).status()
      else => put_dump(path).status()
    }))

    expect statuses == [200, 200, 201, 204]
    groups = engineer().get("/groups")
    expect groups.int_at("groups.size") == 1
    expect groups.int_at("groups.0.reports") == 3 and groups.int_at("groups.0.dumps") == 1
  })
}
