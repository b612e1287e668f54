// Calls whose query has a name that their route doesn't take.
import server/scenarios { anonymous }
import ./scenes { admin, crash, dry_run, engineer, is_held, retired_builds, stored, with_limit }

with scenarios

test "a dry run that's asked for in the URL is refused, after the caller's role" {
  with_limit(100, () => {
    dump = stored(crash("1", "a", build: "b1"))
    body = `{"build":"b1"}`
    for query in ["dry_run=true", "dry_run", "limit=5"] {
      expect admin().post("/builds/retire?{query}", body).status() == 400
    }

    expect engineer().post("/builds/retire?dry_run=true", body).status() == 403
    expect anonymous().post("/builds/retire?dry_run=true", body).status() == 401
    expect dry_run("b1").body == `{"dumps_deleted":1,"bytes_freed":10,"groups_emptied":1}`
    expect retired_builds().is_empty() and is_held(dump)
  })
}

test "an option or a filter that a route doesn't have is refused, and not ignored" {
  with_limit(100, () => {
    dumps = ["air", "pro"].map(model => stored(crash(model, "a", model, "b1")))
    group = engineer().get("/groups?build=b1&limit=1&from=").text_at("groups.0.id")
    expect admin().put("/storage?dry_run=true", `{"limit_bytes":10}`).status() == 400
    expect admin().delete("{dumps[0]}?dry_run=true").status() == 400
    expect engineer().post("/groups/{group}/requests?model=pro", `{"count":1}`).status() == 400
    expect engineer().get("/groups?bulid=b1").status() == 400
    expect engineer().get("/groups?build=b1&model=air").status() == 400
    expect engineer().get("/groups/{group}/dumps?build=b1").status() == 400

    expect engineer().get("/storage").int_at("limit_bytes") == 100
    expect dumps.all(path => is_held(path))
    expect engineer().get("/groups/{group}/requests").int_at("requests.size") == 0
    expect anonymous().get("/healthz?probe=1").status() == 200
  })
}
