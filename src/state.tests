// These tests break each rule in `State.rules` on purpose. The routes never do, so nothing else
// would notice if a rule were weakened or removed.
import server/attachments { fake_file }
import ./shelf { Holding, Invitation }
import ./signature { Signature }
import ./tally { BuildCount }

const epoch = Moment.epoch()

fn receipt(signature: Str = "a") -> Receipt {
  Receipt { fingerprint: [0; 32], signature, decision: :declined(:no_room) }
}

fn count(edit state: State, signature: Str = "a") {
  _ = state.tally.count(signature, Signature { calls: [] }, "1", epoch)
}

const first_sample = Sample { group: "a", laptop: "lap1", model: "air", build: "1", bytes: 1 }

fn invite(edit state: State, id: Str) {
  invite_sample(edit state, id, Sample { ..first_sample, build: id })
}

fn invite_sample(edit state: State, id: Str, sample: Sample) {
  state.shelf.invite(id, Invitation { sample, need: :new_build, expires_at: epoch + 1h })
}

fn upload(edit state: State, id: Str) { expect state.shelf.store(id, fake_file("x"), epoch) }

// The groups "a", "b" and "c" have one report each. "a" has the dumps "1" and "2", and there's room
// for one more.
fn two_dumps() -> State {
  var state = State { shelf: Shelf(limit: 3) }
  for group in ["a", "b", "c"] {
    count(edit state, group)
    state.receipts.insert(("lap1", group), receipt(group))
  }

  for id in ["1", "2"] {
    invite(edit state, id)
    upload(edit state, id)
  }

  state
}

// The same, with an invitation for a third.
fn one_invited() -> State {
  var state = two_dumps()
  invite(edit state, "3")
  state
}

data Change { before: State, by: Text = "lap1", role: Int = 0, now: Moment = epoch }

// Returns the first rule that this edit breaks, or "".
fn Change.rule_broken_by(self, make_edit: fn(edit State)) -> Text {
  var after = copy @before, tx = saved_state.fake_tx(@by, @now, @role)
  make_edit(edit after)
  saved_state.run_rules(@before, after, edit tx)
  if tx.broken_rule is some(broken) { "{broken.text()}" } else { "" }
}

fn rule_broken_by(make_edit: fn(edit State)) -> Text {
  Change { before: two_dumps() }.rule_broken_by(make_edit)
}

test "a report is counted with its receipt, and not without" {
  expect rule_broken_by(state => {
    count(edit state)
    state.receipts.insert(("lap1", "2"), receipt())
  }) == ""

  expect rule_broken_by(state => count(edit state)).contains("each of its reports once")
  expect rule_broken_by(state => state.receipts.insert(("lap1", "2"), receipt()))
    .contains("each of its reports once")
  expect rule_broken_by(state => state.receipts.remove(("lap1", "a"))).contains("never forgotten")
  expect rule_broken_by(state => state.tally.groups.remove("a")).contains("sum of its buckets")
}

fn move_count(edit state: State, from: (Text, Text), to: (Text, Text)) {
  reports = state.tally.by_build.get(from)?.reports else 0
  state.tally.by_build.remove(from)
  had = state.tally.by_build.get(to)?.reports else 0
  state.tally.by_build.put(to, BuildCount { reports: had + reports })
}

test "a count by build only rises with a report, and only moves in a merge" {
  expect rule_broken_by(state => state.tally.by_build.put(("a", "2"), BuildCount { reports: 1 }))
    .contains("under one build")
  expect rule_broken_by(state => {
    count(edit state)
    state.receipts.insert(("lap1", "2"), receipt())
    state.tally.by_build.put(("a", "1"), BuildCount { reports: 1 })
  }).contains("under one build")

  for to in [("a", "2"), ("b", "1")] {
    expect rule_broken_by(state => move_count(edit state, ("a", "1"), to)).contains("never falls")
  }

  expect rule_broken_by(state => {
    state.merge("a", "b")
    state.tally.by_build.put(("b", "1"), BuildCount { reports: 1 })
    state.tally.by_build.put(("b", "2"), BuildCount { reports: 1 })
  }).contains("never falls")
}

test "room can't be taken past the limit, or without being counted" {
  expect rule_broken_by(state => invite(edit state, "3")) == ""
  expect rule_broken_by(state => state.shelf.used = 1).contains("adds up")
  expect rule_broken_by(state => state.shelf.limit = 4).contains("only the administrator")
  expect rule_broken_by(state => {
    state.shelf.limit = 4
    for id in ["3", "4"] { invite(edit state, id) }
    state.shelf.limit = 3
  }).contains("never exceeded")
}

test "only the administrator sets the largest size, which only holds back new invitations" {
  var change = Change { before: one_invited(), role: engineer_role }
  expect change.rule_broken_by(state => state.shelf.largest_dump = 2).contains("the administrator")
  (change.before.shelf.limit, change.before.shelf.largest_dump) = (9, 2)
  (largest, larger) = (
    Sample { ..first_sample, build: "4", bytes: 2 },
    Sample { ..first_sample, build: "4", bytes: 3 },
  )

  expect change.rule_broken_by(state => invite_sample(edit state, "4", largest)) == ""
  expect change
    .rule_broken_by(state => invite_sample(edit state, "4", larger))
    .contains("largest size")
  invite_sample(edit change.before, "4", larger)
  expect change.rule_broken_by(state => state.merge("a", "b")) == ""
}

test "only the administrator retires or restores a build, which only holds back new invitations" {
  var change = Change { before: one_invited(), role: engineer_role }
  change.before.shelf.limit = 9
  expect change.rule_broken_by(state => state.retired.put("4", Retired {})).contains("retires or")
  for build in ["3", "4"] { change.before.retired.put(build, Retired {}) }
  expect change.rule_broken_by(state => state.retired.remove("4")).contains("retires or")
  expect change.rule_broken_by(state => invite(edit state, "4")).contains("of a retired build")
  expect change.rule_broken_by(state => invite(edit state, "5")) == ""
  expect change.rule_broken_by(state => upload(edit state, "3")) == ""
  expect change.rule_broken_by(state => state.merge("a", "b")) == ""
}

fn displace_for(edit state: State, ids: [Str], group: Str = "b") {
  state.shelf.discard("1")
  for id in ids {
    invite_sample(edit state, id, Sample { ..first_sample, group, build: id })
  }
}

test "a dump can't be displaced for another of its own group" {
  expect rule_broken_by(state => displace_for(edit state, ["3", "4"], "a"))
    .contains("its own group")
}

test "a dump can't be displaced if it would fit in the room that's left, even exactly" {
  expect rule_broken_by(state => displace_for(edit state, ["3", "4"])) == ""
  expect rule_broken_by(state => displace_for(edit state, ["3"])).contains("a dump that fits")
  expect rule_broken_by(state => displace_for(edit state, [])).contains("a dump that fits")
}

test "a group's last dump stays, unless the administrator deletes it" {
  expect rule_broken_by(state => for id in ["1", "2"] { state.shelf.discard(id) })
    .contains("only dump")
  expect rule_broken_by(state => state.shelf.delete("1")).contains("only the administrator")
  expect rule_broken_by(state => state.shelf.holdings.put("a", Holding {})).contains("a holding")
}

test "a deletion excuses only the dump that's deleted" {
  var change = Change { before: two_dumps(), role: administrator_role }
  expect change.rule_broken_by(state => state.shelf.delete("1")) == ""
  expect change.rule_broken_by(state => delete_and_discard(edit state)).contains("only dump")
  invite(edit change.before, "3")
  upload(edit change.before, "3")
  expect change.rule_broken_by(state => delete_and_discard(edit state)).contains("a dump that fits")
}

fn delete_and_discard(edit state: State) {
  state.shelf.delete("1")
  state.shelf.discard("2")
}

fn delete_retired(edit state: State, ids: [Str]) {
  for id in ids { state.shelf.delete_retired(id) }
}

test "retiring takes only retired builds' dumps, and a group's last only if it isn't live" {
  var change = Change { before: two_dumps(), role: administrator_role }
  change.before.retired.put("1", Retired {})
  expect change.rule_broken_by(state => delete_retired(edit state, ["1"])) == ""
  expect change
    .rule_broken_by(state => delete_retired(edit state, ["2"]))
    .contains("retiring deletes")
  expect change
    .rule_broken_by(state => {
      delete_retired(edit state, ["1"])
      state.shelf.discard("2")
    })
    .contains("retiring deletes")
  expect change.rule_broken_by(state => state.shelf.discard("1")).contains("a dump that fits")
  expect Change { ..copy change, role: engineer_role }
    .rule_broken_by(state => delete_retired(edit state, ["1"]))
    .contains("only the administrator")

  change.before.retired.put("2", Retired {})
  expect change.rule_broken_by(state => delete_retired(edit state, ["1", "2"])) == ""
  if each(true, false) {
    change.before.extras.requests.insert("r", request)
  } else {
    change.before.tally.by_build.put(("a", "3"), BuildCount { reports: 1 })
  }

  expect change
    .rule_broken_by(state => delete_retired(edit state, ["1", "2"]))
    .contains("a live group's last")
}

test "not even the administrator can rewrite a stored dump" {
  change = Change { before: two_dumps(), role: administrator_role }
  expect change
    .rule_broken_by(state => {
      _ = state.shelf.dumps.update("1", dump => match each(0..5) {
        0 => dump.file = fake_file("y")
        1 => dump.sample.model = "pro"
        2 => dump.sample.laptop = "lap2"
        3 => dump.sample.build = "9"
        else => dump.stored_at = epoch + 1s
      })
    })
    .contains("only a merge changes it")
}

test "dumps and invitations only change groups in a merge, and go where their reports do" {
  change = Change { before: one_invited() }
  expect change.rule_broken_by(state => state.merge("a", "b")) == ""
  expect change.rule_broken_by(state => state.shelf.merge("a", "b")).contains("a dump comes from")
  expect change
    .rule_broken_by(state => {
      state.tally.merge("a", "b")
      state.shelf.merge("a", "c")
    })
    .contains("a dump comes from")

  expect change
    .rule_broken_by(state => {
      _ = state.shelf.invitations.update("3", invitation => { invitation.sample.group = "b" })
    })
    .contains("an invitation stands")
}

test "a dump is only stored by its invited laptop, in time" {
  expect Change { before: one_invited() }.rule_broken_by(state => upload(edit state, "3")) == ""
  for change in [
    Change { before: one_invited(), by: "lap2" },
    Change { before: one_invited(), now: epoch + 1h },
  ] {
    expect change.rule_broken_by(state => upload(edit state, "3")).contains("invited laptop")
  }

  expect rule_broken_by(state => {
    invite(edit state, "3")
    upload(edit state, "3")
  }).contains("invited laptop")
}

test "only its laptop or the administrator withdraws an invitation before it lapses" {
  open = Change { before: one_invited(), now: epoch + 1h - 1ms }
  for change in [
    copy open,
    Change { ..copy open, by: "ada", role: administrator_role },
    Change { ..copy open, by: "", now: epoch + 1h },
  ] {
    expect change.rule_broken_by(state => state.shelf.release("3")) == ""
  }

  for change in [
    Change { ..copy open, by: "lap2" },
    Change { ..copy open, by: "erin", role: engineer_role },
    Change { ..copy open, by: "" },
  ] {
    expect change.rule_broken_by(state => state.shelf.release("3")).contains("invitation stands")
  }
}

test "an invitation can't be rewritten, even by its laptop" {
  expect Change { before: one_invited() }
    .rule_broken_by(state => {
      _ = state.shelf.invitations.update("3", invitation => { invitation.sample.laptop = "lap2" })
    })
    .contains("an invitation stands")
}

// The invitation "3" has room to grow, beside another invitation and a request.
fn correctable() -> Change {
  var change = requested(["4"])
  invite(edit change.before, "3")
  change
}

test "only its laptop corrects an invitation, while it's open, and only its size changes" {
  expect correctable().rule_broken_by(state => state.shelf.resize("3", 2)) == ""
  for change in [
    Change { ..correctable(), by: "lap2" },
    Change { ..correctable(), by: "ada", role: administrator_role },
    Change { ..correctable(), now: epoch + 1h },
  ] {
    expect change.rule_broken_by(state => state.shelf.resize("3", 2)).contains("invitation stands")
  }

  expect correctable()
    .rule_broken_by(state => {
      state.shelf.resize("3", 2)
      _ = state.shelf.invitations.update("3", invitation => match each(0..3) {
        0 => invitation.expires_at = epoch + 2h
        1 => invitation.need = :first_dump
        else => invitation.sample.request = "r"
      })
    })
    .contains("invitation stands")
}

test "a correction can't touch a dump, a count, a request or another invitation" {
  expect Change { ..correctable(), role: administrator_role }
    .rule_broken_by(state => {
      state.shelf.resize("3", 2)
      match each(0..5) {
        0 => state.shelf.delete("1")
        1 => state.extras.requests.remove("r")
        2 => state.shelf.release("4")
        3 => state.shelf.resize("4", 2)
        else => {
          count(edit state)
          state.receipts.insert(("lap1", "2"), receipt())
        }
      }
    })
    .contains("touches nothing else")
}

test "an invitation can't grow past the limit or the largest size, but can always shrink" {
  var change = correctable()
  expect change.rule_broken_by(state => state.shelf.resize("3", 7)).contains("never exceeded")
  change.before.shelf.largest_dump = 2
  expect change.rule_broken_by(state => state.shelf.resize("3", 2)) == ""
  expect change.rule_broken_by(state => state.shelf.resize("3", 3)).contains("largest size")
  change.before.shelf.resize("3", 4)
  expect change.rule_broken_by(state => state.shelf.resize("3", 3)) == ""
  expect change.rule_broken_by(state => state.shelf.resize("3", 5)).contains("largest size")
}

test "not even the administrator can remove a dump along with an invitation" {
  expect Change { before: one_invited(), role: administrator_role }
    .rule_broken_by(state => {
      state.shelf.release("3")
      state.shelf.delete("1")
    })
    .contains("touches no dump")
}

test "a dump that nobody requested has to bring a new model or build" {
  for sample in [Sample { ..first_sample, model: "pro" }, Sample { ..first_sample, group: "b" }] {
    expect rule_broken_by(state => invite_sample(edit state, "3", sample)) == ""
  }

  expect rule_broken_by(state => invite_sample(edit state, "3", first_sample))
    .contains("adds variety")
}

const request = ExtraRequest {
  group: "a",
  engineer: "erin",
  model: "air",
  build: "1",
  remaining: 2,
}

const extra = Sample { ..first_sample, request: "r" }

// The request "r" needs two dumps, and these have been invited for it.
fn requested(invited: [Str]) -> Change {
  var before = two_dumps()
  before.shelf.limit = 9
  before.extras.requests.insert("r", request)
  for id in invited { invite_sample(edit before, id, extra) }
  Change { before }
}

test "an extra has to match a request that hasn't been promised all that it needs" {
  expect requested(["3"]).rule_broken_by(state => invite_sample(edit state, "4", extra)) == ""
  expect requested(["3", "4"])
    .rule_broken_by(state => invite_sample(edit state, "5", extra))
    .contains("matches a request")
  for other in [
    Sample { ..extra, group: "b" },
    Sample { ..extra, model: "pro" },
    Sample { ..extra, build: "2" },
    Sample { ..extra, request: "unknown" },
  ] {
    expect requested([])
      .rule_broken_by(state => invite_sample(edit state, "3", other))
      .contains("matches a request")
  }
}

fn upload_and_count_once(edit state: State, ids: [Str]) {
  for id in ids { upload(edit state, id) }
  state.extras.count_upload("r")
}

test "every extra that's uploaded counts toward its request" {
  change = requested(["3", "4"])
  expect change.rule_broken_by(state => upload_and_count_once(edit state, ["3"])) == ""
  expect change.rule_broken_by(state => upload(edit state, "3")).contains("counts toward")
  expect change
    .rule_broken_by(state => upload_and_count_once(edit state, ["3", "4"]))
    .contains("counts toward")
}

test "only an engineer makes a request, and it can't be raised, widened or moved" {
  expect rule_broken_by(state => state.extras.requests.insert("r", request))
    .contains("only an engineer")
  change = Change { before: two_dumps(), role: engineer_role }
  expect change.rule_broken_by(state => state.extras.requests.insert("r", request)) == ""
  for other in [
    ExtraRequest { ..request, remaining: 3 },
    ExtraRequest { ..request, model: none },
    ExtraRequest { ..request, group: "b" },
  ] {
    expect requested([])
      .rule_broken_by(state => state.extras.requests.put("r", other))
      .contains("only counts down")
  }
}
