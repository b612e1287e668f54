import ./pressure { pressure_for }
import ./shelf { Invitation }
import ./shelves { add_dump }

// Builds a shelf from dumps that are written as "group model build", with the oldest first. Each
// takes one byte, and has its text as its id.
fn shelf_of(dumps: [Str]) -> Shelf {
  var shelf = Shelf(limit: dumps.size)
  for id in dumps {
    [group, model, build, ..] = id.words().list() else panic("a dump has three words")
    add_dump(edit shelf, id, Sample { group, laptop: "lap1", model, build, bytes: 1 })
  }

  shelf
}

fn left_after(dumps: [Str], target: Int, pressure: Pressure = utmost) -> (Verdict, List<Text>) {
  var shelf = shelf_of(dumps)
  verdict = shrink(edit shelf, target, pressure)
  (verdict, shelf.dumps.all().keys())
}

test "the group with the most dumps gives way first, with its oldest" {
  dumps = ["a air 1", "a air 2", "b air 1", "b air 2", "b air 3", "b air 4"]
  expect left_after(dumps, 6).1.size == 6
  expect left_after(dumps, 4) == (:fits, ["a air 1", "a air 2", "b air 3", "b air 4"])
  expect left_after(dumps, 2) == (:fits, ["a air 2", "b air 4"])
}

test "a group keeps its last dump of a model, and then of a build" {
  dumps = ["a max 1", "a air 2", "a air 3", "a pro 3"]
  expect left_after(dumps, 3).1 == ["a air 2", "a max 1", "a pro 3"]
  expect left_after(["a max 1", "a air 2", "a air 3", "a pro 1"], 3).1
    == ["a air 3", "a max 1", "a pro 1"]
}

test "a choice is among a group's 32 oldest dumps" {
  (unlike, gone) = each((31, "a air 1 older"), (32, "a m0 1"))
  dumps = List.filled_by(unlike, i => "a m{i} 1") + ["a air 1 older", "a air 1 newer"]
  left = left_after(dumps.map(id => id[..]), dumps.size - 1).1
  expect dumps.filter(id => not left.has(id)) == [gone]
}

test "if too few are spare, none is displaced" {
  dumps = ["a air 1", "b air 1", "b air 2"]
  for target in [1, 0, -1] {
    expect left_after(dumps, target) == (:too_few_spare, dumps.map(id => id))
  }

  expect left_after([], -1).0 == :too_few_spare
}

test "a group's second only displaces another's third" {
  expect left_after(["a air 1", "a air 2"], 1, pressure_for(:new_model, "b", 1)).0 == :too_few_spare
  expect left_after(["a air 1", "a air 2", "a air 3"], 2, pressure_for(:new_model, "b", 1)).0
    == :fits
}

test "an invitation doesn't make a group's only dump spare" {
  var shelf = shelf_of(["a air 1"])
  shelf.limit = 2
  sample = Sample { group: "a", laptop: "lap1", model: "pro", build: "1", bytes: 1 }
  shelf.invite("next", Invitation { sample, need: :new_model, expires_at: Moment.epoch() })
  expect shrink(edit shelf, 1, utmost) == :too_few_spare
}

test "at most a thousand dumps are displaced at once" {
  set_time_limit(120s)
  ids = List.filled_by(1_002, i => "a air {i}")
  var shelf = shelf_of(ids.map(id => id[..]))
  for _ in 0..2 {
    expect shrink(edit shelf, 1, utmost) == :too_many_steps and shelf.used == 1_002
  }

  expect shrink(edit shelf, 2, utmost) == :fits and shelf.used == 2
}

test "if the thousand are all that can be spared, smaller steps wouldn't help" {
  set_time_limit(120s)
  ids = List.filled_by(1_001, i => "a air {i}")
  expect left_after(ids.map(id => id[..]), 0).0 == :too_few_spare
}

test "the thousand are the dumps that are chosen, even if most of them then stay" {
  set_time_limit(120s)
  var shelf = Shelf(limit: 3_001)
  for at, bytes in List.filled(1_000, 1) + [2_000, 1] {
    sample = Sample { group: "a", laptop: "lap1", model: "air", build: "{at}", bytes }
    add_dump(edit shelf, "{at}", sample)
  }

  expect shrink(edit shelf, 1_001, utmost) == :too_many_steps and shelf.used == 3_001
  shelf.delete("0")
  expect shrink(edit shelf, 1_000, utmost) == :fits and shelf.used == 1_000
  expect not shelf.dumps.has("1000")
}

type Few = Int where 0 <= it < 3
type Small = Int where 1 <= it <= 9
type Shortfall = Int where 0 <= it <= 30

data Drawn { group: Few, bytes: Small, is_extra: Bool }
data DrawnPressure { share: Few, takes_extras: Bool, exempt: Few? }

fn DrawnPressure.pressure(self) -> Pressure {
  Pressure { leave: @share + 1, takes_extras: @takes_extras, exempt: @exempt.map(it => "{it}") }
}

// The rule in NOTES.md, for dumps of different models, with the oldest first. Returns the positions
// of those that go, or none if there can't be room.
fn plainly_displaced(dumps: [Drawn], shortfall: Int, pressure: Pressure) -> List<Int>? {
  var unchosen = List.filled_by(dumps.size, at => at), chosen = List<Int>()
  while chosen.sum(at => dumps[at].bytes) < shortfall {
    spare = unchosen.filter_map(at => {
      (group, is_extra) = (dumps[at].group, dumps[at].is_extra)
      held = unchosen.count(other => dumps[other].group == group)
      if held > 1 and pressure.exempt != "{group}" {
        some((not is_extra, held, group, -at))
      } else {
        none
      }
    })

    (is_ordinary, held, _, newness) = try spare.max()
    if held <= pressure.leave or not (is_ordinary or pressure.takes_extras) { return none }
    chosen.push(-newness)
    unchosen.retain(at => at != -newness)
  }

  var going = copy chosen
  for candidate in reverse chosen {
    others = going.filter(at => at != candidate)
    if others.sum(at => dumps[at].bytes) >= shortfall { going = others }
  }

  going
}

test "dumps of any sizes go just as a plain version of the rule says" (
  dumps: [Drawn; 10],
  shortfall: Shortfall,
  drawn: DrawnPressure,
  earlier: List<DrawnPressure>,
  has_failed_before: Bool,
) {
  var shelf = Shelf(limit: dumps.sum(it => it.bytes))
  for at, dump in dumps {
    sample = Sample {
      group: "{dump.group}",
      laptop: "lap1",
      model: "{at}",
      build: "1",
      bytes: dump.bytes,
      request: if dump.is_extra { "request" } else { none },
    }

    add_dump(edit shelf, "{at}", sample)
  }

  before = shelf.dumps.all().to_list()
  pressure = drawn.pressure()

  // Searches that have failed are remembered, which mustn't change the answer.
  if has_failed_before { expect shrink(edit shelf, 0, pressure) == :too_few_spare }
  for other in earlier {
    expect shrink(edit shelf, 0, other.pressure()) == :too_few_spare
  }

  expected = plainly_displaced(dumps, shortfall, pressure)
  verdict = shrink(edit shelf, shelf.used - shortfall, pressure)
  expect verdict == if expected is none { :too_few_spare } else { :fits }
  gone = (expected else []).map(at => "{at}")
  expect shelf.dumps.all().to_list() == before.filter(((id, _)) => not gone.has(id))
}
