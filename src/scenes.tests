// Helpers for the tests that run the real server on a simulated network, disk and clock.
import json
import server/scenarios { Reply, TestClient, as_user, connect_to, main_host, wait, write_bytes }
import ./main
import ./report { Report }

const tokens = """
  lap1 0 [REDACTED]
  lap2 0 lap2-0123456789abcdef
  erin 1 erin-0123456789abcdef
  ada 2 ada-0123456789abcdef

  """

pub fn with_server(scene: fn()) {
  scenarios.run(main.main, settings: ["TOKENS=tokens"], files: [("tokens", tokens)], scene)
}

pub fn client(name: Str) -> TestClient {
  as_user(name).with_header("authorization", "Bearer {name}-0123456789abcdef")
}

pub fn laptop() -> TestClient { client("lap1") }
pub fn engineer() -> TestClient { client("erin") }
pub fn admin() -> TestClient { client("ada") }

// A report of a crash in the function `call`, with a dump of 10 bytes.
pub fn crash(id: Str, call: Str, model: Str = "air", build: Str = "1") -> Report {
  Report { id, model, build, calls: [call, "main"], dump_bytes: 10 }
}

pub fn sized(report: Report, dump_bytes: Int) -> Report { Report { ..report, dump_bytes } }

pub fn send(report: Report) -> Reply { laptop().post("/reports", json.encode(report)) }

pub fn reason_for(report: Report) -> Text { send(report).text_at("reason") }

pub fn is_refused(reply: Reply, status: Int, code: Str) -> Bool {
  reply.status() == status and reply.text_at("error") == code
}

pub fn set_limit(bytes: Int) -> Reply { admin().put("/storage", "\{\"limit_bytes\":{bytes}}") }

pub fn set_largest(bytes: Int) -> Reply { admin().put("/storage", "\{\"max_dump_bytes\":{bytes}}") }

pub fn used_bytes() -> Int { engineer().get("/storage").int_at("used_bytes") }

// Runs a scene on a server that has room for this many bytes.
pub fn with_limit(bytes: Int, scene: fn()) {
  with_server(() => {
    expect set_limit(bytes).status() == 200
    scene()
  })
}

// Sends a report whose dump has to be invited, and returns the dump's path.
pub fn invited(report: Report) -> Text { "/dumps/{send(report).text_at("dump_id")}" }

pub fn put_dump(path: Str, contents: Str = "0123456789") -> Reply {
  laptop().put(path, contents, :text)
}

pub fn put_slowly(path: Str, over: Duration) -> Reply {
  laptop().with_slow_body(over).put(path, "0123456789", :text)
}

// Begins an upload on a connection that stays open. `framing` is the header that says where its
// body ends.
pub fn begin_upload(path: Str, framing: Str, first_part: Str) {
  connect_to("slow", scenarios.port)
  head = "PUT {path} HTTP/1.1\r\nhost: localhost\r\nauthorization: Bearer [REDACTED]"
  expect send_more("{head}\r\n{framing}\r\n\r\n{first_part}").end is :gave_up
  expect dump_files() == 1
}

// Goes on with that upload, and waits this long for a reply.
pub fn send_more(text: Str, timeout: Duration = 100ms) -> Reply {
  write_bytes("slow", text, timeout)
}

// The names that begin with a hyphen are the store's own.
fn is_dump_file(path: Str) -> Bool { path.contains("/blobs/") and not path.contains("/blobs/-") }

// How many dumps are on the disk, whether whole or still arriving.
pub fn dump_files() -> Int {
  main_host().edit_disk(disk => disk.files.count((path, _) => is_dump_file(path)))
}

pub fn lose_dump_files() {
  main_host().edit_disk(disk => disk.files.retain((path, _) => not is_dump_file(path)))
}

pub fn dump_count() -> Int { engineer().get("/storage").int_at("dumps") }

// Sends a report and uploads its dump, and returns the dump's path.
pub fn stored(report: Report, contents: Str = "0123456789") -> Text {
  path = invited(report)
  expect put_dump(path, contents).status() == 204
  wait(1s)  // so that the next dump is newer
  path
}

pub fn is_held(path: Str) -> Bool { engineer().get(path).status() == 200 }

pub fn merge_groups(source: Str, target: Str) -> Reply {
  engineer().post("/groups/{source}/merge", json.object().put("into", target).finish())
}

pub fn reports_in(group: Str) -> Int { engineer().get("/groups/{group}").int_at("reports") }

pub fn request_one_more(group: Str) {
  expect engineer().post("/groups/{group}/requests", `{"count":1}`).status() == 201
}

// How many dumps the group's oldest request still needs.
pub fn remaining_for(group: Str) -> Int {
  engineer().get("/groups/{group}/requests").int_at("requests.0.remaining")
}

// Withdraws the invitation for the dump at this path.
pub fn withdraw(by: TestClient, path: Str) -> Reply {
  by.delete(path.replace("/dumps/", "/invitations/"))
}

// Where to correct the size of the dump at this path.
pub fn size_path(path: Str) -> Text { "{path.replace("/dumps/", "/invitations/")}/size" }

pub fn correct(path: Str, bytes: Int) -> Reply {
  laptop().put(size_path(path), json.object().put("dump_bytes", bytes).finish())
}

// The path of each dump on a page of GET /invitations.
pub fn paths_in(page: Reply) -> List<Text> {
  List.filled_by(page.int_at("invitations.size"), at => {
    "/dumps/{page.text_at("invitations.{at}.id")}"
  })
}

// `dumps` has the paths of those that it was given, with the oldest first, and `contents` has what
// was uploaded to each.
pub data StoredGroup { id: Text, dumps: List<Text>, contents: List<Text> }

// The positions of the dumps that are gone. Each of the others has to download with its own bytes.
pub fn StoredGroup.gone(self) -> List<Int> {
  var positions = List<Int>()
  for at, path in @dumps {
    reply = engineer().get(path)
    if reply.status() == 404 {
      positions.push(at)
    } else {
      expect reply.status() == 200 and reply.body == @contents[at]
    }
  }

  positions
}

// The paths of the dumps that are left.
pub fn StoredGroup.held(self) -> List<Text> {
  gone = @gone().map(at => @dumps[at])
  @dumps.filter(path => not gone.has(path))
}

// Stores a dump for each of these reports, which are of one crash. Each holds its report's id.
pub fn group_with(reports: [Report]) -> StoredGroup {
  contents = reports.map(report => report.id.pad_end(report.dump_bytes, '.'))
  dumps = List.filled_by(reports.size, at => stored(reports[at], contents[at]))
  StoredGroup { id: send(reports[0]).text_at("group"), dumps, contents }
}

// A report of the crash in `call` from each of these models.
pub fn of_models(call: Str, models: [Str], build: Str = "1") -> List<Report> {
  models.map(model => crash("{call}-{model}", call, model, build))
}

// Runs a scene on a limit of 100, which the group of "a" fills with dumps of the models m0 to m9.
pub fn with_full_store(scene: fn(StoredGroup)) {
  with_limit(100, () => scene(group_with(List.filled_by(10, i => crash("a{i}", "a", "m{i}")))))
}

pub data ThreeGroups { a: StoredGroup, b: StoredGroup, c: StoredGroup }

// Runs a scene on a limit of 100, with 70 in use. Each group has dumps of an air and a pro on b1.
// "a" also has a dump of b2, "b" two reports of b2 with no dump, and "c" three more reports of b1.
pub fn with_three_groups(scene: fn(ThreeGroups)) {
  with_limit(100, () => {
    a = group_with([
      crash("a1", "a", "air", "b1"),
      crash("a2", "a", "pro", "b1"),
      crash("a3", "a", "air", "b2"),
    ])
    b = group_with([crash("b1", "b", "air", "b1"), crash("b2", "b", "pro", "b1")])
    for id in ["b3", "b4"] {
      expect reason_for(sized(crash(id, "b", "air", "b2"), 0)) == "no_dump"
    }

    c = group_with([crash("c1", "c", "air", "b1"), crash("c2", "c", "pro", "b1")])
    for id in ["c3", "c4", "c5"] {
      expect reason_for(crash(id, "c", "air", "b1")) == "nothing_new"
    }

    expect used_bytes() == 70
    scene(ThreeGroups { a, b, c })
  })
}

// Follows a list to its end in pages of this size, and gives these fields of each item, with spaces
// between them. `path` ends in `?` or `&`.
pub fn all_pages(path: Str, list: Str, fields: [Str], limit: Int = 50) -> List<Text> {
  var items = List<Text>(), from = ""
  loop {
    page = engineer().get("{path}limit={limit}&from={from}")
    size = page.int_at("{list}.size")
    for at in 0..size {
      items.push(fields.map(field => page.text_at("{list}.{at}.{field}")).join(" "))
    }

    from = json.parse(page.body).at("next").opt_text() else return items
    expect size == limit
  }
}

pub fn builds_of(group: Str, limit: Int = 50) -> List<Text> {
  all_pages("/groups/{group}/builds?", "builds", ["build", "reports"], limit)
}

// Each build's name, reports, dumps and bytes.
pub fn all_builds(limit: Int = 50) -> List<Text> {
  all_pages("/builds?", "builds", ["build", "reports", "dumps", "bytes"], limit)
}

pub fn retire(build: Str) -> Reply {
  admin().post("/builds/retire", json.object().put("build", build).finish())
}

pub fn restore(build: Str) -> Reply {
  admin().post("/builds/restore", json.object().put("build", build).finish())
}

pub fn retired_builds() -> List<Text> {
  all_pages("/builds?", "builds", ["retired", "build"]).filter_map(it => it.strip_prefix("true "))
}

pub fn dry_run(build: Str) -> Reply {
  admin().post("/builds/retire", json.object().put("build", build).put("dry_run", true).finish())
}
