import tasks
import server/scenarios { Reply, becomes_true, move_clock }
import ../scenes {
  admin, all_pages, crash, dump_count, engineer, group_with, invited, is_held, laptop, merge_groups,
  of_models, put_dump, reason_for, remaining_for, reports_in, send, set_limit, sized, stored,
  used_bytes, with_limit,
}

with scenarios

// The path for the requests of the group with the most reports.
fn requests_path() -> Text {
  "/groups/{engineer().get("/groups").text_at("groups.0.id")}/requests"
}

fn ask(body: Str) -> Reply { engineer().post(requests_path(), body) }

test "a request brings that many more dumps, though they add no variety" {
  with_limit(100, () => {
    _ = stored(crash("1", "draw"))
    expect ask(`{"count":2}`).status() == 201
    _ = stored(crash("2", "draw"))
    expect engineer().get(requests_path()).int_at("requests.0.remaining") == 1
    _ = stored(crash("3", "draw"))
    expect engineer().get(requests_path()).int_at("requests.size") == 0
    expect reason_for(crash("4", "draw")) == "nothing_new"
  })
}

test "a request can name a model and a build, and applies to its own group alone" {
  with_limit(100, () => {
    for report in [
      crash("1", "draw", "air", "1"),
      crash("2", "draw", "pro", "2"),
      crash("3", "paint", "air", "2"),
    ] {
      _ = send(report)
    }

    _ = ask(`{"count":1,"model":"air","build":"2"}`)
    expect reason_for(crash("4", "paint", "air", "2")) == "nothing_new"
    expect reason_for(crash("5", "draw", "air", "1")) == "nothing_new"
    expect reason_for(crash("6", "draw", "pro", "2")) == "nothing_new"
    expect reason_for(crash("7", "draw", "air", "2")) == "requested"
  })
}

test "one extra is promised to one laptop at a time, and is offered again if that lapses" {
  with_limit(100, () => {
    _ = stored(crash("first", "draw"))
    _ = ask(`{"count":1}`)
    reasons = simulate(only: [], () => tasks.map_index(2, i => reason_for(crash("{i}", "draw"))))
    expect reasons.sorted() == ["nothing_new", "requested"]
    move_clock(6h)
    expect becomes_true(10s, () => used_bytes() == 10)
    expect reason_for(crash("last", "draw")) == "requested"
  })
}

test "a canceled request invites no more, but its invitation still stands" {
  with_limit(100, () => {
    _ = stored(crash("1", "draw"))
    path = "/requests/{ask(`{"count":5}`).text_at("id")}"
    promised = invited(crash("2", "draw"))
    expect laptop().delete(path).status() == 403
    expect engineer().delete(path).status() == 204 and engineer().delete(path).status() == 404
    expect reason_for(crash("3", "draw")) == "nothing_new"
    expect put_dump(promised).status() == 204
  })
}

test "a request has to be an engineer's, for a group that exists, and within the quotas" {
  with_limit(100, () => {
    _ = send(crash("1", "draw"))
    path = requests_path()
    expect laptop().post(path, `{"count":1}`).status() == 403
    expect engineer().post("/groups/nothing/requests", `{"count":1}`).status() == 404
    expect ask(`{"count":0}`).status() == 400 and ask(`{"count":1001}`).status() == 400
    for _ in 0..100 {
      expect engineer().post(path, `{"count":1000}`).status() == 201
    }

    expect ask(`{"count":1}`).text_at("error") == "too_many_requests"
  })
}

fn request_ids(group: Str) -> List<Text> {
  all_pages("/groups/{group}/requests?", "requests", ["id"])
}

test "a merge keeps every request, even past the quota, and the oldest is still served first" {
  with_limit(100, () => {
    (a, b) = (group_with([crash("a", "a")]), group_with([crash("b", "b")]))
    made = [a.id, b.id].flat_map(group => List.filled_by(60, _ => {
      engineer().post("/groups/{group}/requests", `{"count":1}`).text_at("id")
    }))

    expect merge_groups(a.id, b.id).status() == 200 and request_ids(b.id) == made
    refused = ask(`{"count":1}`)
    expect refused.status() == 409 and refused.text_at("error") == "too_many_requests"
    expect reason_for(crash("more", "b")) == "requested"
    _ = stored(crash("more", "b"))
    expect request_ids(b.id) == made[1..]
  })
}

test "an extra displaces any spare dump, but never an only one or another extra" {
  with_limit(60, () => {
    ordinary = stored(crash("f1", "fill"))
    _ = ask(`{"count":2}`)
    others_extras = [stored(crash("f2", "fill")), stored(crash("f3", "fill"))]
    (spare, only) = (stored(crash("1", "paint")), stored(crash("2", "paint", "pro")))
    for id in ["3", "4", "5", "9"] { _ = send(crash(id, "draw")) }
    _ = put_dump(invited(crash("3", "draw")))
    _ = ask(`{"count":3}`)
    extras = [stored(crash("6", "draw")), stored(crash("7", "draw"))]
    expect reason_for(crash("8", "draw")) == "no_room"
    expect not is_held(spare) and is_held(only) and extras.all(path => is_held(path))
    expect not is_held(ordinary) and others_extras.all(path => is_held(path))
  })
}

test "an extra makes way for another group's first dump, but not for its second" {
  with_limit(40, () => {
    ordinary = stored(crash("1", "draw"))
    _ = ask(`{"count":4}`)
    expect admin().delete(ordinary).status() == 204
    extras = ["2", "3", "4", "5"].map(id => stored(crash(id, "draw")))
    _ = stored(crash("6", "paint"))
    expect extras.map(path => is_held(path)) == [false, true, true, true]
    expect reason_for(crash("7", "paint", "pro")) == "no_room"
  })
}

test "a request waits for room, and doesn't take it from its own group" {
  with_limit(30, () => {
    a = group_with(of_models("a", ["air", "pro", "mini"]))
    _ = ask(`{"count":3}`)
    for at, model in ["air", "air", "air", "max"] {
      expect reason_for(crash("{at}", "a", model)) == "no_room"
    }

    expect a.held() == a.dumps and reports_in(a.id) == 7 and remaining_for(a.id) == 3
    _ = set_limit(40)
    expect reason_for(crash("next", "a")) == "requested"
    expect is_held(stored(crash("next", "a"))) and a.held() == a.dumps
  })
}

test "a request finds room among the other groups, and its own still gives way to a new one" {
  with_limit(80, () => {
    a = group_with(of_models("a", ["air", "pro", "mini", "max"]))
    b = group_with(["b1", "b2", "b3"].map(build => crash(build, "b", build: build)))
    c = group_with(of_models("c", ["air"]))
    _ = ask(`{"count":3}`)
    for sent in 1..=2 {
      expect reason_for(crash("{sent}", "a")) == "requested"
      expect is_held(stored(crash("{sent}", "a"))) and b.held() == b.dumps[sent..]
    }

    expect reason_for(crash("3", "a")) == "no_room" and remaining_for(a.id) == 1
    expect a.held() == a.dumps and b.held() == b.dumps[2..] and c.held() == c.dumps
    expect engineer().get("/groups/{a.id}").int_at("dumps") == 6
    expect reason_for(crash("new", "d")) == "first_dump"
    expect a.held() == a.dumps[1..] and dump_count() == 7
  })
}

test "a request displaces nothing if the other groups can't give all that it needs" {
  with_limit(60, () => {
    a = group_with(of_models("a", ["air", "pro", "mini", "max"]))
    b = group_with(of_models("b", ["air", "pro"]))
    _ = ask(`{"count":1}`)
    expect reason_for(sized(crash("large", "a"), 11)) == "no_room" and dump_count() == 6
    expect reason_for(crash("small", "a")) == "requested"
    expect a.held() == a.dumps and b.held() == b.dumps[1..]
  })
}
