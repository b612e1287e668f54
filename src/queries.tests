// Calls whose query has a name that their route doesn't take.
import json
import server/scenarios { anonymous }
import ./scenes {
  admin, crash, dry_run, engineer, invited, is_held, laptop, retired_builds, size_path, stored,
  with_limit, with_three_groups, ThreeGroups,
}

with scenarios

test "a dry run that's asked for in the URL is refused, after the caller's role" {
  with_limit(100, () => {
    dump = stored(crash("1", "a", build: "b1"))
    body = `{"build":"b1"}`
    for query in ["dry_run=true", "dry_run", "limit=5"] {
      expect admin().post("/builds/retire?{query}", body).status() == 400
    }

    expect engineer().post("/builds/retire?dry_run=true", body).status() == 403
    expect anonymous().post("/builds/retire?dry_run=true", body).status() == 401
    expect dry_run("b1").body == `{"dumps_deleted":1,"bytes_freed":10,"groups_emptied":1}`
    expect retired_builds().is_empty() and is_held(dump)
  })
}

test "an option or a filter that a route doesn't have is refused, and not ignored" {
  with_limit(100, () => {
    dumps = ["air", "pro"].map(model => stored(crash(model, "a", model, "b1")))
    group = engineer().get("/groups?build=b1&limit=1&from=").text_at("groups.0.id")
    expect admin().put("/storage?dry_run=true", `{"limit_bytes":10}`).status() == 400
    expect admin().delete("{dumps[0]}?dry_run=true").status() == 400
    expect engineer().post("/groups/{group}/requests?model=pro", `{"count":1}`).status() == 400
    expect engineer().get("/groups?bulid=b1").status() == 400
    expect engineer().get("/groups?build=b1&model=air").status() == 400
    expect engineer().get("/groups/{group}/dumps?build=b1").status() == 400

    expect engineer().get("/storage").int_at("limit_bytes") == 100
    expect dumps.all(path => is_held(path))
    expect engineer().get("/groups/{group}/requests").int_at("requests.size") == 0
    expect anonymous().get("/healthz?probe=1").status() == 200
  })
}

// A call that succeeds as it is, for this role or a higher one. `takes` has its query's names.
data GoodCall { role: Int, method: Text, path: Text, body: Text = "", takes: List<Text> = [] }

fn reading(path: Str, take takes: List<Text> = []) -> GoodCall {
  GoodCall { role: 1, method: "GET", path, takes }
}

fn writing(role: Int, method: Str, path: Str, body: Str = "") -> GoodCall {
  GoodCall { role, method, path, body }
}

fn GoodCall.sent_by(self, by: scenarios.TestClient, query: Str) -> scenarios.Reply {
  by.call(@method, "{@path}?{query}", @body)
}

fn call_of_each_route(groups: ThreeGroups) -> List<GoodCall> {
  group = "/groups/{groups.a.id}"
  (due, other_due) = (invited(crash("d", "d")), invited(crash("e", "e")))
  request = engineer().post("{group}/requests", `{"count":1}`).text_at("id")
  lists = ["/builds", "/invitations"].map(path => Text(path))
    + ["signatures", "builds", "dumps", "requests"].map(list => "{group}/{list}")
  lists.map(path => reading(path, ["limit", "from"])) + [
    reading("/groups", ["limit", "from", "build"]),
    reading(group),
    reading(groups.a.dumps[0]),
    reading("/storage"),
    writing(0, "POST", "/reports", json.encode(crash("f", "f"))),
    writing(0, "PUT", size_path(due), `{"dump_bytes":5}`),
    writing(0, "PUT", due, "01234"),
    writing(0, "DELETE", other_due.replace("/dumps/", "/invitations/")),
    writing(1, "POST", "{group}/requests", `{"count":1}`),
    writing(1, "DELETE", "/requests/{request}"),
    writing(1, "POST", "{group}/merge", json.object().put("into", groups.b.id).finish()),
    writing(2, "DELETE", groups.a.dumps[0]),
    writing(2, "PUT", "/storage", `{"limit_bytes":200}`),
    writing(2, "POST", "/builds/retire", `{"build":"b1"}`),
    writing(2, "POST", "/builds/restore", `{"build":"b1"}`),
  ]
}

test "every route takes just its own names, and a call with any other changes nothing" (
  drawn: Text,
  value: Text?,
  comes_first: Bool,
) {
  set_time_limit(120s)
  with_three_groups(groups => {
    (calls, callers) = (call_of_each_route(groups), [laptop(), engineer(), admin()])
    reads = calls.filter(call => call.method == "GET")
    for call in calls {
      before = reads.map(it => engineer().get(it.path).body)
      own = call.takes.map(name => "{name}=1").join("&")
      for name in ["x{drawn}"[..], "limit", "from", "build", "Limit", "dry_run"] {
        if call.takes.has(name) { continue }
        pair = name.percent_encode() + (value.map(it => "={it.percent_encode()}") else "")
        query = if comes_first { "{pair}&{own}" } else { "{own}&{pair}" }
        expect call.sent_by(callers[call.role], query).status() == 400
        expect call.sent_by(anonymous(), query).status() == 401
        if call.role > 0 {
          expect call.sent_by(callers[call.role - 1], query).status() == 403
        }
      }

      expect reads.map(it => engineer().get(it.path).body) == before
      expect call.sent_by(callers[call.role], own).status() is 200..=204
    }
  })
}

test "a name is judged once it's decoded, even if it's empty or isn't text" {
  with_limit(100, () => {
    for query in ["=1", "%ff", "%", "limit+=1", "limit%3D1", "?limit=1", "limit[]=1"] {
      expect engineer().get("/groups?{query}").status() == 400
    }

    for query in ["", "&", "%6cimit=1", "build=a%26b=c", "build=a?b=c"] {
      for method in ["GET", "HEAD"] {
        expect engineer().call(method, "/groups?{query}", "").status() == 200
      }
    }

    expect engineer().get("/nothing?x=1").status() == 404
    expect engineer().delete("/groups?x=1").status() == 405
  })
}
