// Which dumps go when they differ in size. Each scene starts from a store that's exactly full.
import tasks
import server/scenarios { power_loss, start, wait }
import ./report { Report }
import ./scenes {
  StoredGroup, admin, crash, dump_count, engineer, group_with, invited, merge_groups, put_dump,
  reason_for, reports_in, send, set_limit, used_bytes, with_limit, withdraw,
}

with scenarios

// A report whose name is both its id and its model, so that its dump adds variety.
fn new_model(name: Str, call: Str, bytes: Int) -> Report {
  Report { ..crash(name, call, name), dump_bytes: bytes }
}

// Reports of the crash in `call`, with dumps of these sizes. Their names follow those in the store.
fn of_sizes(call: Str, sizes: [Int]) -> List<Report> {
  first = dump_count()
  List.filled_by(sizes.size, at => new_model("dump{first + at}", call, sizes[at]))
}

// All that an engineer is told about each of a group's dumps, with the oldest first.
fn listed(group: Str) -> List<Text> {
  reply = engineer().get("/groups/{group}/dumps")
  List.filled_by(reply.int_at("dumps.size"), at => reply.json_at("dumps.{at}")).reversed()
}

test "small dumps stay if a larger one makes all the room, and are still there after a restart" {
  with_limit(96, () => {
    a = group_with(of_sizes("a", [8, 8, 8, 64, 8]))
    before = listed(a.id)
    expect reason_for(new_model("new", "b", 32)) == "first_dump"
    expect a.gone() == [3] and used_bytes() == 64
    wait(1h)  // long enough for the files of removed dumps to be deleted
    power_loss()
    start([])
    expect a.gone() == [3] and used_bytes() == 64
    expect listed(a.id) == before[..3] + before[4..]
  })
}

test "a lower limit also leaves the dumps that fit" {
  with_limit(96, () => {
    a = group_with(of_sizes("a", [8, 8, 8, 64, 8]))
    expect set_limit(40).status() == 200
    expect a.gone() == [3] and used_bytes() == 32
  })
}

test "a dump that fits exactly stays" {
  with_limit(96, () => {
    a = group_with(of_sizes("a", [8, 16, 64, 8]))
    expect reason_for(new_model("new", "b", 64)) == "first_dump"
    expect a.gone() == [2] and used_bytes() == 96
  })
}

test "if only one of two fits, the one that was chosen later stays" {
  with_limit(96, () => {
    a = group_with(of_sizes("a", [8, 16, 64, 8]))
    expect reason_for(new_model("new", "b", 65)) == "first_dump"
    expect a.gone() == [0, 2] and used_bytes() == 89
  })
}

test "the group with the most dumps loses none if another's makes all the room" {
  with_limit(104, () => {
    a = group_with(of_sizes("a", [8, 8, 8, 8]))
    b = group_with(of_sizes("b", [64, 8]))
    expect reason_for(new_model("new", "c", 40)) == "first_dump"
    expect a.gone().is_empty() and b.gone() == [0] and used_bytes() == 80
  })
}

test "a group's second dump also leaves the dumps that fit" {
  with_limit(104, () => {
    a = group_with(of_sizes("a", [8, 8, 64, 8, 8]))
    b = group_with(of_sizes("b", [8]))
    expect reason_for(new_model("new", "b", 32)) == "new_model"
    expect a.gone() == [2] and b.gone().is_empty() and used_bytes() == 72
  })
}

// Stores ordinary dumps, and then requested extras, in one group.
fn group_with_extras(ordinary: [Int], extras: [Int]) -> StoredGroup {
  a = group_with(of_sizes("a", ordinary))
  expect engineer().post("/groups/{a.id}/requests", "\{\"count\":{extras.size}}").status() == 201
  more = group_with(of_sizes("a", extras))
  StoredGroup { id: a.id, dumps: a.dumps + more.dumps, contents: a.contents + more.contents }
}

test "an ordinary dump is chosen before an extra, but may stay while the extra goes" {
  (offered, displaced, used) = each((32, 1, 48), (8, 0, 80))
  with_limit(80, () => {
    a = group_with_extras([8], [64, 8])
    expect reason_for(new_model("new", "b", offered)) == "first_dump"
    expect a.gone() == [displaced] and used_bytes() == used
  })
}

test "an extra that stays is still an extra, and as old as it was" {
  with_limit(88, () => {
    a = group_with_extras([8], [8, 64, 8])
    before = listed(a.id)
    expect before[1].contains(`"is_extra":true`)
    expect reason_for(new_model("new", "b", 32)) == "first_dump"
    expect listed(a.id) == before[..2] + before[3..]
    expect set_limit(40).status() == 200
    expect a.gone() == [0, 1, 2]
  })
}

test "a report that's one byte too large displaces nothing" {
  with_limit(24, () => {
    a = group_with(of_sizes("a", [8, 8, 8]))
    expect reason_for(new_model("large", "b", 17)) == "no_room"
    expect a.gone().is_empty() and used_bytes() == 24
    expect reason_for(new_model("small", "b", 16)) == "first_dump"
    expect a.gone() == [0, 1] and used_bytes() == 24
  })
}

test "a dump that stays downloads while a report and a lower limit make room at once" {
  with_limit(96, () => {
    a = group_with(of_sizes("a", [8, 8, 8, 64, 8]))
    replies = simulate(only: [], () => tasks.map_index(3, i => match i {
      0 => send(new_model("new", "b", 32))
      1 => set_limit(64)
      else => engineer().get(a.dumps[0])
    }))

    expect replies[0].text_at("reason") == "first_dump" and replies[1].status() == 200
    expect replies[2].body == a.contents[0]
    expect a.gone() == [3] and used_bytes() == 64
  })
}

test "a dump that had no room is invited as soon as anything makes some" {
  with_limit(70, () => {
    (a, b) = (group_with(of_sizes("a", [8, 12, 20])), group_with(of_sizes("b", [20])))
    due = invited(new_model("due", "a", 10))
    for name in ["first", "again"] { expect reason_for(new_model(name, "c", 21)) == "no_room" }
    change = match each(0..5) {
      0 => put_dump(due)
      1 => withdraw(admin(), due)
      2 => merge_groups(b.id, a.id)
      3 => admin().delete(a.dumps[2])
      else => set_limit(71)
    }

    expect change.status() < 300 and reason_for(new_model("later", "c", 21)) == "first_dump"
  })
}

test "of reports that arrive at once, the one that there's room for is invited" {
  with_limit(24, () => {
    a = group_with(of_sizes("a", [8, 8, 8]))
    replies = simulate(only: [], () => tasks.map_index(3, i => send(new_model("{i}", "b", 18 - i))))
    expect replies.map(it => it.text_at("reason")) == ["no_room", "no_room", "first_dump"]
    expect a.gone() == [0, 1] and reports_in(replies[0].text_at("group")) == 3
  })
}
