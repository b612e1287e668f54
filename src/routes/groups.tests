import tasks
import server/scenarios { kill, start }
import ../report { Report }
import ../scenes { crash, engineer, laptop, send, with_server }

with scenarios

fn with_calls(id: Str, calls: List<Text>) -> Report { Report { ..crash(id, ""), calls } }

fn group_of(report: Report) -> Text { send(report).text_at("group") }

test "reports that differ only in generic calls, model or build share a group" {
  with_server(() => {
    group = group_of(crash("1", "draw"))
    expect group_of(with_calls("2", ["abort", "draw", "memcpy", "main", "_start"])) == group
    expect group_of(crash("3", "draw", model: "pro", build: "2")) == group
    expect group_of(crash("4", "paint")) != group

    shown = engineer().get("/groups/{group}")
    expect shown.int_at("reports") == 3 and shown.text_at("title") == "draw"
    expect engineer().get("/groups/{group}/signatures").json_at("signatures")
      == `[{"calls":["draw","main"],"reports":3}]`
  })
}

test "reports with no calls left are counted together" {
  with_server(() => {
    group = group_of(with_calls("1", []))
    expect group_of(with_calls("2", ["abort", "raise"])) == group
    expect engineer().get("/groups/{group}").int_at("reports") == 2
  })
}

test "a new list of generic calls applies to new reports, and not to repeats" {
  with_server(() => {
    first = with_calls("1", ["log_fatal", "draw", "main"])
    (logged, plain) = (group_of(first), group_of(crash("2", "draw")))
    kill()
    start(["GENERIC_CALLS=log_*, oops"])
    expect group_of(first) == logged
    expect group_of(with_calls("3", first.calls)) == plain
    expect group_of(with_calls("4", ["abort", "draw", "main"])) != plain
    expect engineer().get("/groups/{logged}").int_at("reports") == 1
  })
}

test "groups are listed in pages, with the most reported first" {
  with_server(() => {
    for i, call in ["a", "b", "b", "b", "c", "c"] { _ = send(crash("{i}", call)) }
    first = engineer().get("/groups?limit=2")
    expect first.text_at("groups.0.title") == "b" and first.text_at("groups.1.title") == "c"
    second = engineer().get("/groups?limit=2&from={first.text_at("next")}")
    expect second.int_at("groups.size") == 1 and second.text_at("groups.0.title") == "a"
    expect engineer().get("/groups/nothing").status() == 404
    expect laptop().get("/groups").status() == 403
  })
}

test "a report that's sent several times at once is counted once" {
  with_server(() => {
    statuses = simulate(only: [], () => tasks.map_index(3, _ => send(crash("1", "draw")).status()))
    expect statuses.sorted() == [200, 200, 201]
    expect engineer().get("/groups").int_at("groups.0.reports") == 1
  })
}

test "whatever fails, an acknowledged report is kept and a retry doesn't count it twice" {
  with_server(() => {
    replies = simulate(() => tasks.map_index(2, i => send(crash("{i}", "draw"))))
    for i, reply in replies {
      status = send(crash("{i}", "draw")).status()
      expect status == 200 or (status == 201 and reply.end is not :status(201))
    }

    expect engineer().get("/groups").int_at("groups.0.reports") == 2
  })
}
