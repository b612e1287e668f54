// These tests find every route by themselves, including any that's added later.
import json
import server/access_test { Customer }
import server/request_search
import server/scenarios { anonymous }
import server/two_worlds
import ./scenes { admin, client, crash, engineer, invited, laptop, put_dump, send, with_limit }

with scenarios

// The set-up runs twice, and takes 30 bytes each time, so any further dump has to displace one.
fn with_small_store(scene: fn()) { with_limit(60, scene) }

// The whole team shares its data, so this only leaves something for each route to work on.
fn set_up_team(name: Str) -> Customer {
  group = send(crash("{name}-1", name)).text_at("group")
  _ = put_dump(invited(crash("{name}-1", name)))
  _ = send(crash("{name}-2", name, "pro"))
  other = send(crash("{name}-3", "{name}_too")).text_at("group")
  _ = scenes.merge_groups(other, group)
  _ = engineer().post("/groups/{group}/requests", `{"count":1}`)
  Customer {
    people: [admin(), engineer(), laptop()],
    refused: [
      (laptop(), "GET /*"),
      (laptop(), "DELETE /* except /invitations/:id"),
      (laptop(), "POST PUT /* except /reports /dumps/:id /invitations/:id/size"),
      (engineer(), "PUT /storage"),
      (engineer(), "DELETE /dumps/:id"),
      (engineer(), "POST /builds/*"),
    ],
  }
}

test "each route refuses strangers, and the roles that may not use it" {
  set_time_limit(5m)
  access_test.run(with_small_store, set_up_team, [:shared("/*")])
}

// This fails if a generated request breaks a rule in state.stet, causes a panic or gets a 500.
test "no sequence of requests breaks a rule" (seed: request_search.Seed) {
  request_search.run(with_small_store, seed, set_up_team)
}

// The engineer stands as the secret's owner, since no laptop can read a dump, not even its own.
test "nothing that a laptop or a stranger is told depends on what's in a dump" {
  set_time_limit(5m)
  two_worlds.run(with_small_store, worlds => {
    path = invited(crash("1", "draw"))
    _ = worlds.secretly_either(
      owner: engineer(),
      outsiders: [laptop(), client("lap2"), anonymous()],
      () => put_dump(path, "password-1"),
      () => put_dump(path, "password-2"),
    )

    for sender in [laptop(), client("lap2")] {
      _ = sender.put(path, "password-1", :text)
      _ = sender.post("/reports", json.encode(crash("1", "draw")))
    }

    worlds.also_get([path])
  })
}
