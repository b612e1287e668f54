import server/attachments { fake_file }
import ./shelf { Invitation }

// Builds a shelf from dumps that are written as "group model build", with the oldest first. Each
// takes one byte, and has its text as its id.
fn shelf_of(dumps: [Str]) -> Shelf {
  var shelf = Shelf { limit: dumps.size }
  for at, id in dumps {
    [group, model, build, ..] = id.words().list() else panic("a dump has three words")
    sample = Sample { group, laptop: "lap1", model, build, bytes: 1 }
    now = Moment.from_seconds(at)
    shelf.invite(id, Invitation { sample, need: :first_dump, expires_at: now })
    expect shelf.store(id, fake_file("x"), now)
  }

  shelf
}

fn left_after(dumps: [Str], target: Int, pressure: Pressure = utmost) -> (Room, List<Text>) {
  var shelf = shelf_of(dumps)
  room = shrink(edit shelf, target, pressure)
  (room, shelf.dumps.all().keys())
}

test "the group with the most dumps gives way first, with its oldest" {
  dumps = ["a air 1", "a air 2", "b air 1", "b air 2", "b air 3", "b air 4"]
  expect left_after(dumps, 6).1.size == 6
  expect left_after(dumps, 4) == (:made, ["a air 1", "a air 2", "b air 3", "b air 4"])
  expect left_after(dumps, 2) == (:made, ["a air 2", "b air 4"])
}

test "a group keeps its last dump of a model, and then of a build" {
  dumps = ["a max 1", "a air 2", "a air 3", "a pro 3"]
  expect left_after(dumps, 3).1 == ["a air 2", "a max 1", "a pro 3"]
  expect left_after(["a max 1", "a air 2", "a air 3", "a pro 1"], 3).1
    == ["a air 3", "a max 1", "a pro 1"]
}

test "if too few are spare, none is displaced" {
  dumps = ["a air 1", "b air 1", "b air 2"]
  for target in [1, 0, -1] {
    expect left_after(dumps, target) == (:too_few_spare, dumps.map(id => id))
  }

  expect left_after([], -1).0 == :too_few_spare
}

test "a group's second only displaces another's third" {
  expect left_after(["a air 1", "a air 2"], 1, pressure_for(:new_model, 1)).0 == :too_few_spare
  expect left_after(["a air 1", "a air 2", "a air 3"], 2, pressure_for(:new_model, 1)).0 == :made
}

test "an invitation doesn't make a group's only dump spare" {
  var shelf = shelf_of(["a air 1"])
  shelf.limit = 2
  sample = Sample { group: "a", laptop: "lap1", model: "pro", build: "1", bytes: 1 }
  shelf.invite("next", Invitation { sample, need: :new_model, expires_at: Moment.epoch() })
  expect shrink(edit shelf, 1, utmost) == :too_few_spare
}

test "at most a thousand dumps are displaced at once" {
  set_time_limit(120s)
  ids = List.filled_by(1_002, i => "a air {i}")
  var shelf = shelf_of(ids.map(id => id[..]))
  expect shrink(edit shelf, 1, utmost) == :too_many_steps and shelf.used == 1_002
  expect shrink(edit shelf, 2, utmost) == :made and shelf.used == 2
}
