// Which dumps go when they differ in size. Each scene starts from a store that's exactly full.
import tasks
import server/scenarios { power_loss, start, wait }
import ./report { Report }
import ./scenes {
  admin, crash, dump_count, engineer, invited, merge_groups, put_dump, reason_for, reports_in, send,
  set_limit, used_bytes, with_limit, withdraw,
}

with scenarios

data Upload { group: Text, path: Text, contents: Text }

// A report whose name is both its id and its model, so that its dump adds variety.
fn new_model(name: Str, call: Str, bytes: Int) -> Report {
  Report { ..crash(name, call, name), dump_bytes: bytes }
}

// Stores dumps of these sizes in the group of `call`, with the oldest first.
fn hold(call: Str, sizes: [Int]) -> List<Upload> {
  sizes.map(size => {
    name = "dump{dump_count()}"
    report = new_model(name, call, size)
    (path, contents) = (invited(report), name.pad_end(size, '.'))
    expect put_dump(path, contents).status() == 204
    wait(1s)
    Upload { group: send(report).text_at("group"), path, contents }
  })
}

// The positions of the dumps that are gone. Each of the others has to download with its own bytes.
fn gone(uploads: [Upload]) -> List<Int> {
  var positions = List<Int>()
  for at, upload in uploads {
    reply = engineer().get(upload.path)
    if reply.status() == 404 { positions.push(at) } else { expect reply.body == upload.contents }
  }

  positions
}

// All that an engineer is told about each of a group's dumps, with the oldest first.
fn listed(group: Str) -> List<Text> {
  reply = engineer().get("/groups/{group}/dumps")
  List.filled_by(reply.int_at("dumps.size"), at => reply.json_at("dumps.{at}")).reversed()
}

test "small dumps stay if a larger one makes all the room, and are still there after a restart" {
  with_limit(96, () => {
    held = hold("a", [8, 8, 8, 64, 8])
    before = listed(held[0].group)
    expect reason_for(new_model("new", "b", 32)) == "first_dump"
    expect gone(held) == [3] and used_bytes() == 64
    wait(1h)  // long enough for the files of removed dumps to be deleted
    power_loss()
    start([])
    expect gone(held) == [3] and used_bytes() == 64
    expect listed(held[0].group) == before[..3] + before[4..]
  })
}

test "a lower limit also leaves the dumps that fit" {
  with_limit(96, () => {
    held = hold("a", [8, 8, 8, 64, 8])
    expect set_limit(40).status() == 200
    expect gone(held) == [3] and used_bytes() == 32
  })
}

test "a dump that fits exactly stays" {
  with_limit(96, () => {
    held = hold("a", [8, 16, 64, 8])
    expect reason_for(new_model("new", "b", 64)) == "first_dump"
    expect gone(held) == [2] and used_bytes() == 96
  })
}

test "if only one of two fits, the one that was chosen later stays" {
  with_limit(96, () => {
    held = hold("a", [8, 16, 64, 8])
    expect reason_for(new_model("new", "b", 65)) == "first_dump"
    expect gone(held) == [0, 2] and used_bytes() == 89
  })
}

test "the group with the most dumps loses none if another's makes all the room" {
  with_limit(104, () => {
    held = hold("a", [8, 8, 8, 8]) + hold("b", [64, 8])
    expect reason_for(new_model("new", "c", 40)) == "first_dump"
    expect gone(held) == [4] and used_bytes() == 80
  })
}

test "a group's second dump also leaves the dumps that fit" {
  with_limit(104, () => {
    held = hold("a", [8, 8, 64, 8, 8]) + hold("b", [8])
    expect reason_for(new_model("new", "b", 32)) == "new_model"
    expect gone(held) == [2] and used_bytes() == 72
  })
}

// Stores ordinary dumps, and then requested extras, in one group.
fn hold_with_extras(ordinary: [Int], extras: [Int]) -> List<Upload> {
  held = hold("a", ordinary)
  request = engineer().post("/groups/{held[0].group}/requests", "\{\"count\":{extras.size}}")
  expect request.status() == 201
  held + hold("a", extras)
}

test "an ordinary dump is chosen before an extra, but may stay while the extra goes" {
  (offered, displaced, used) = each((32, 1, 48), (8, 0, 80))
  with_limit(80, () => {
    held = hold_with_extras([8], [64, 8])
    expect reason_for(new_model("new", "b", offered)) == "first_dump"
    expect gone(held) == [displaced] and used_bytes() == used
  })
}

test "an extra that stays is still an extra, and as old as it was" {
  with_limit(88, () => {
    held = hold_with_extras([8], [8, 64, 8])
    before = listed(held[0].group)
    expect before[1].contains(`"is_extra":true`)
    expect reason_for(new_model("new", "b", 32)) == "first_dump"
    expect listed(held[0].group) == before[..2] + before[3..]
    expect set_limit(40).status() == 200
    expect gone(held) == [0, 1, 2]
  })
}

test "a report that's one byte too large displaces nothing" {
  with_limit(24, () => {
    held = hold("a", [8, 8, 8])
    expect reason_for(new_model("large", "b", 17)) == "no_room"
    expect gone(held).is_empty() and used_bytes() == 24
    expect reason_for(new_model("small", "b", 16)) == "first_dump"
    expect gone(held) == [0, 1] and used_bytes() == 24
  })
}

test "a dump that stays downloads while a report and a lower limit make room at once" {
  with_limit(96, () => {
    held = hold("a", [8, 8, 8, 64, 8])
    replies = simulate(only: [], () => tasks.map_index(3, i => match i {
      0 => send(new_model("new", "b", 32))
      1 => set_limit(64)
      else => engineer().get(held[0].path)
    }))

    expect replies[0].text_at("reason") == "first_dump" and replies[1].status() == 200
    expect replies[2].body == held[0].contents
    expect gone(held) == [3] and used_bytes() == 64
  })
}

test "a dump that had no room is invited as soon as anything makes some" {
  with_limit(70, () => {
    (a, b) = (hold("a", [8, 12, 20]), hold("b", [20]))
    due = invited(new_model("due", "a", 10))
    for name in ["first", "again"] { expect reason_for(new_model(name, "c", 21)) == "no_room" }
    change = match each(0..5) {
      0 => put_dump(due)
      1 => withdraw(admin(), due)
      2 => merge_groups(b[0].group, a[0].group)
      3 => admin().delete(a[2].path)
      else => set_limit(71)
    }

    expect change.status() < 300 and reason_for(new_model("later", "c", 21)) == "first_dump"
  })
}

test "of reports that arrive at once, the one that there's room for is invited" {
  with_limit(24, () => {
    held = hold("a", [8, 8, 8])
    replies = simulate(only: [], () => tasks.map_index(3, i => send(new_model("{i}", "b", 18 - i))))
    expect replies.map(it => it.text_at("reason")) == ["no_room", "no_room", "first_dump"]
    expect gone(held) == [0, 1] and reports_in(replies[0].text_at("group")) == 3
  })
}
