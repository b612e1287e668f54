import server/scenarios { power_loss, start }
import ./scenes {
  admin, all_builds, crash, engineer, invited, is_held, laptop, put_dump, reason_for, remaining_for,
  reports_in, restore, retire, retired_builds, send, set_largest, sized, used_bytes,
  with_full_group, with_three_groups,
}

with scenarios

test "only the administrator retires or restores, and only a build that's listed" {
  with_three_groups(_ => {
    expect retire("b2").status() == 204
    (builds, used) = (engineer().get("/builds").body, used_bytes())
    for path in ["/builds/retire", "/builds/restore"] {
      for by in [engineer(), laptop()] {
        for body in [`{"build":"b1"}`, `{"build":"b2"}`] {
          expect by.post(path, body).status() == 403
        }
      }

      for name in ["b9", "b", "b".repeat(200)] {
        expect admin().post(path, "\{\"build\":\"{name}\"}").status() == 404
      }

      for body in [`{"build":""}`, `{}`, `{"build":null}`, "\{\"build\":\"{"b".repeat(201)}\"}"] {
        expect admin().post(path, body).status() == 400
      }
    }

    power_loss()
    start([])
    expect engineer().get("/builds").body == builds and used_bytes() == used
    expect retired_builds() == ["b2"]
  })
}

test "a report of a retired build is counted and declined, after no_dump and too_large" {
  with_three_groups(groups => {
    _ = (retire("b1"), set_largest(10))
    declined = send(crash("c6", "c", "max", "b1"))
    expect declined.status() == 201 and declined.json_at("dump_wanted") == "false"
    expect declined.text_at("reason") == "retired_build"
    expect reason_for(sized(crash("c7", "c", "air", "b1"), 0)) == "no_dump"
    expect reports_in(groups.c.id) == 7 and all_builds()[0].starts_with("b1 11 ")
    expect reason_for(sized(crash("c8", "c", "air", "b1"), 11)) == "too_large"
    expect reason_for(crash("a4", "a", "air", "b1")) == "retired_build"
    expect reason_for(crash("d1", "d", "air", "b1")) == "retired_build"
  })
}

test "a report of a retired build displaces nothing" {
  with_full_group(a => {
    _ = send(sized(crash("empty", "b", build: "old"), 0))
    _ = retire("old")
    expect reason_for(crash("first", "b", build: "old")) == "retired_build"
    expect a.held() == a.dumps and used_bytes() == 100
  })
}

test "a request for a retired build waits until the build is restored" {
  with_three_groups(groups => {
    wanted = `{"count":1,"build":"b1"}`
    expect engineer().post("/groups/{groups.c.id}/requests", wanted).status() == 201
    _ = retire("b1")
    declined = crash("c6", "c", "air", "b1")
    expect reason_for(declined) == "retired_build" and remaining_for(groups.c.id) == 1

    for _ in 0..2 { expect restore("b1").status() == 204 }
    power_loss()
    start([])
    expect retired_builds().is_empty()
    expect send(declined).status() == 200 and reason_for(declined) == "retired_build"
    expect reason_for(crash("c7", "c", "air", "b1")) == "requested"
  })
}

test "an invitation that has gone out outlasts its build's retirement" {
  with_three_groups(_ => {
    report = crash("d1", "d", "air", "b1")
    path = invited(report)
    _ = retire("b1")
    expect invited(report) == path and put_dump(path).status() == 204
    expect engineer().get(path).body == "0123456789"
  })
}
