import server/scenarios
import ../scenes {
  crash, dump_count, engineer, is_held, stored, laptop, reason_for, send, set_limit, with_limit,
  with_server,
}

with scenarios

test "no dump is invited until the administrator sets a limit" {
  with_server(() => {
    expect reason_for(crash("1", "draw")) == "no_room"
    for other in [laptop(), engineer()] {
      expect other.put("/storage", `{"limit_bytes":10}`).status() == 403
    }

    expect set_limit(-1).status() == 400 and set_limit((1 << 50) + 1).status() == 400
    expect set_limit(10).int_at("limit_bytes") == 10
    expect reason_for(crash("2", "draw")) == "first_dump"
  })
}

test "the limit can't go below what has been promised" {
  with_limit(100, () => {
    _ = send(crash("1", "draw"))
    expect set_limit(9).text_at("error") == "limit_too_low"
    expect engineer().get("/storage").int_at("limit_bytes") == 100
    expect set_limit(10).status() == 200
  })
}

test "a lower limit displaces spare dumps, and is refused if that isn't enough" {
  with_limit(100, () => {
    [only, older, newer] = [crash("1", "paint"), crash("2", "draw"), crash("3", "draw", "pro")].map(
      report => stored(report)
    ) else panic("there are three")
    expect set_limit(19).text_at("error") == "limit_too_low"
    expect dump_count() == 3
    expect set_limit(20).int_at("used_bytes") == 20
    expect is_held(only) and not is_held(older) and is_held(newer)
  })
}
