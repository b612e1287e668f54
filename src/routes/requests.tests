import tasks
import server/scenarios { Reply, becomes_true, move_clock }
import ../scenes {
  crash, engineer, invited, is_held, laptop, put_dump, reason_for, send, stored, used_bytes,
  with_limit,
}

with scenarios

// The path for the requests of the group with the most reports.
fn requests_path() -> Text {
  "/groups/{engineer().get("/groups").text_at("groups.0.id")}/requests"
}

fn ask(body: Str) -> Reply { engineer().post(requests_path(), body) }

test "a request brings that many more dumps, though they add no variety" {
  with_limit(100, () => {
    _ = stored(crash("1", "draw"))
    expect ask(`{"count":2}`).status() == 201
    _ = stored(crash("2", "draw"))
    expect engineer().get(requests_path()).int_at("requests.0.remaining") == 1
    _ = stored(crash("3", "draw"))
    expect engineer().get(requests_path()).int_at("requests.size") == 0
    expect reason_for(crash("4", "draw")) == "nothing_new"
  })
}

test "a request can name a model and a build, and applies to its own group alone" {
  with_limit(100, () => {
    for report in [
      crash("1", "draw", "air", "1"),
      crash("2", "draw", "pro", "2"),
      crash("3", "paint", "air", "2"),
    ] {
      _ = send(report)
    }

    _ = ask(`{"count":1,"model":"air","build":"2"}`)
    expect reason_for(crash("4", "paint", "air", "2")) == "nothing_new"
    expect reason_for(crash("5", "draw", "air", "1")) == "nothing_new"
    expect reason_for(crash("6", "draw", "pro", "2")) == "nothing_new"
    expect reason_for(crash("7", "draw", "air", "2")) == "requested"
  })
}

test "one extra is promised to one laptop at a time, and is offered again if that lapses" {
  with_limit(100, () => {
    _ = stored(crash("first", "draw"))
    _ = ask(`{"count":1}`)
    reasons = simulate(only: [], () => tasks.map_index(2, i => reason_for(crash("{i}", "draw"))))
    expect reasons.sorted() == ["nothing_new", "requested"]
    move_clock(6h)
    expect becomes_true(10s, () => used_bytes() == 10)
    expect reason_for(crash("last", "draw")) == "requested"
  })
}

test "a canceled request invites no more, but its invitation still stands" {
  with_limit(100, () => {
    _ = stored(crash("1", "draw"))
    path = "/requests/{ask(`{"count":5}`).text_at("id")}"
    promised = invited(crash("2", "draw"))
    expect laptop().delete(path).status() == 403
    expect engineer().delete(path).status() == 204 and engineer().delete(path).status() == 404
    expect reason_for(crash("3", "draw")) == "nothing_new"
    expect put_dump(promised).status() == 204
  })
}

test "a request has to be an engineer's, for a group that exists, and within the quotas" {
  with_limit(100, () => {
    _ = send(crash("1", "draw"))
    path = requests_path()
    expect laptop().post(path, `{"count":1}`).status() == 403
    expect engineer().post("/groups/nothing/requests", `{"count":1}`).status() == 404
    expect ask(`{"count":0}`).status() == 400 and ask(`{"count":1001}`).status() == 400
    for _ in 0..100 {
      expect engineer().post(path, `{"count":1000}`).status() == 201
    }

    expect ask(`{"count":1}`).text_at("error") == "too_many_requests"
  })
}

test "an extra displaces any spare dump, but never an only one or another extra" {
  with_limit(30, () => {
    (spare, only) = (stored(crash("1", "paint")), stored(crash("2", "paint", "pro")))
    for id in ["3", "4", "5"] { _ = send(crash(id, "draw")) }
    _ = put_dump(invited(crash("3", "draw")))
    _ = ask(`{"count":3}`)
    extras = [stored(crash("6", "draw")), stored(crash("7", "draw"))]
    expect reason_for(crash("8", "draw")) == "no_room"
    expect not is_held(spare) and is_held(only) and extras.all(path => is_held(path))
  })
}

test "an extra makes way for another group's first dump, but not for its second" {
  with_limit(40, () => {
    ordinary = stored(crash("1", "draw"))
    _ = ask(`{"count":4}`)
    extras = ["2", "3", "4", "5"].map(id => stored(crash(id, "draw")))
    expect not is_held(ordinary)
    _ = stored(crash("6", "paint"))
    expect extras.map(path => is_held(path)) == [false, true, true, true]
    expect reason_for(crash("7", "paint", "pro")) == "no_room"
  })
}
