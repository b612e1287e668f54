// These tests break each rule in `State.rules` on purpose. The routes never do, so nothing else
// would notice if a rule were weakened or removed.
import server/attachments { fake_file }
import ./shelf { Holding, Invitation }
import ./signature { Signature }

const epoch = Moment.epoch()

fn receipt() -> Receipt {
  Receipt { fingerprint: [0; 32], signature: "a", decision: :declined(:no_room) }
}

fn count(edit state: State) { _ = state.tally.count("a", Signature { calls: [] }, epoch) }

fn invite(edit state: State, id: Str) {
  sample = Sample { group: "a", laptop: "lap1", model: "air", build: id, bytes: 1 }
  state.shelf.invite(id, Invitation { sample, need: :new_build, expires_at: epoch })
}

// Returns the rule that this edit breaks, or "", when it's made by someone who isn't the
// administrator.
fn rule_broken_by(make_edit: fn(edit State)) -> Text { rule_broken_as(0, make_edit) }

// It starts from one group, which has one report and the dumps "1" and "2".
fn rule_broken_as(role: Int, make_edit: fn(edit State)) -> Text {
  var before = State { shelf: Shelf(limit: 3) }
  count(edit before)
  before.receipts.insert(("lap1", "1"), receipt())
  for id in ["1", "2"] {
    invite(edit before, id)
    expect before.shelf.store(id, fake_file("x"), epoch)
  }

  var after = copy before, tx = saved_state.fake_tx("lap1", epoch, role)
  make_edit(edit after)
  saved_state.run_rules(before, after, edit tx)
  if tx.broken_rule is some(broken) { "{broken.text()}" } else { "" }
}

test "a report is counted with its receipt, and not without" {
  expect rule_broken_by(state => {
    count(edit state)
    state.receipts.insert(("lap1", "2"), receipt())
  }) == ""

  expect rule_broken_by(state => count(edit state)).contains("each of its reports once")
  expect rule_broken_by(state => state.receipts.insert(("lap1", "2"), receipt()))
    .contains("each of its reports once")
  expect rule_broken_by(state => state.receipts.remove(("lap1", "1"))).contains("never forgotten")
  expect rule_broken_by(state => state.tally.groups.remove("a")).contains("sum of its buckets")
}

test "room can't be taken past the limit, or without being counted" {
  expect rule_broken_by(state => invite(edit state, "3")) == ""
  expect rule_broken_by(state => state.shelf.used = 1).contains("adds up")
  expect rule_broken_by(state => state.shelf.limit = 4).contains("only the administrator")
  expect rule_broken_by(state => {
    state.shelf.limit = 4
    for id in ["3", "4"] { invite(edit state, id) }
    state.shelf.limit = 3
  }).contains("never exceeded")
}

fn displace_for(edit state: State, ids: [Str]) {
  state.shelf.discard("1")
  for id in ids { invite(edit state, id) }
}

test "a dump can't be displaced if it would fit in the room that's left, even exactly" {
  expect rule_broken_by(state => displace_for(edit state, ["3", "4"])) == ""
  expect rule_broken_by(state => displace_for(edit state, ["3"])).contains("a dump that fits")
  expect rule_broken_by(state => displace_for(edit state, [])).contains("a dump that fits")
}

test "a group's last dump stays, unless the administrator deletes it" {
  expect rule_broken_by(state => for id in ["1", "2"] { state.shelf.discard(id) })
    .contains("only dump")
  expect rule_broken_by(state => state.shelf.delete("1")).contains("only the administrator")
  expect rule_broken_by(state => state.shelf.holdings.put("a", Holding {})).contains("a holding")
}

test "a deletion excuses only the dump that's deleted" {
  expect rule_broken_as(administrator_role, state => state.shelf.delete("1")) == ""
  expect rule_broken_as(administrator_role, state => {
    state.shelf.delete("1")
    state.shelf.discard("2")
  }).contains("only dump")

  expect rule_broken_as(administrator_role, state => {
    invite(edit state, "3")
    expect state.shelf.store("3", fake_file("x"), epoch)
    state.shelf.delete("1")
    state.shelf.discard("2")
  }).contains("a dump that fits")
}
