import server/scenarios
import ../scenes { crash, engineer, laptop, reason_for, send, set_limit, with_limit, with_server }

with scenarios

test "no dump is invited until the administrator sets a limit" {
  with_server(() => {
    expect reason_for(crash("1", "draw")) == "no_room"
    for other in [laptop(), engineer()] {
      expect other.put("/storage", `{"limit_bytes":10}`).status() == 403
    }

    expect set_limit(-1).status() == 400 and set_limit((1 << 50) + 1).status() == 400
    expect set_limit(10).int_at("limit_bytes") == 10
    expect reason_for(crash("2", "draw")) == "first_dump"
  })
}

test "the limit can't go below what has been promised" {
  with_limit(100, () => {
    _ = send(crash("1", "draw"))
    expect set_limit(9).text_at("error") == "limit_too_low"
    expect engineer().get("/storage").int_at("limit_bytes") == 100
    expect set_limit(10).status() == 200
  })
}
