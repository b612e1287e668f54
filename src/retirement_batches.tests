// What happens between one batch and the next, and to dumps that were stored at the same moment.
import ./retirement { Totals, candidates, delete_batch, rehearse }
import ./shelf { Sample, Shelf }
import ./shelves { add_dump }
import ./signature { Signature }
import ./state { Retired, State }

fn report(edit state: State, group: Str, build: Str) {
  _ = state.tally.count(group, Signature { calls: [] }, build, Moment.epoch())
}

// Counts a report, and returns the sample of its dump.
fn reported(edit state: State, group: Str, build: Str = "old", bytes: Int = 1) -> Sample {
  report(edit state, group, build)
  Sample { group, laptop: "lap1", model: "air", build, bytes }
}

// The group "a" has the dumps "0", "1" and so on, which were stored at these seconds.
fn retired_with(seconds: [Int]) -> State {
  var state = State { shelf: Shelf(limit: 9) }
  for at, second in seconds {
    sample = reported(edit state, "a")
    add_dump(edit state.shelf, "{at}", sample, second)
  }

  state.retired.put("old", Retired {})
  state
}

fn held(state: State) -> List<Text> { state.shelf.dumps.all().keys() }

test "of dumps that were stored at the same moment, the one with the greatest id is kept" {
  var state = retired_with([1, 2, 2, 1])
  report(edit state, "a", "new")
  ids = if each(true, false) { candidates(state) } else { candidates(state).reversed() }
  expect delete_batch(edit state, ids) == Totals { dumps_deleted: 3, bytes_freed: 3 }
  expect held(state) == ["2"]
}

test "a later batch goes by what has happened since the first" {
  var state = retired_with([4, 3, 2, 1])
  ids = candidates(state)
  expect delete_batch(edit state, ids[..2]).dumps_deleted == 2
  left: List<Text> = match each(0..5) {
    0 => {
      report(edit state, "a", "new")
      ["0"]
    }
    1 => {
      state.retired.remove("old")
      ["0", "1"]
    }
    2 => {
      report(edit state, "a", "new")
      state.shelf.delete("0")
      ["1"]
    }
    3 => {
      report(edit state, "b", "new")
      state.merge("a", "b")
      ["0"]
    }
    else => {
      report(edit state, "a", "new")
      sample = reported(edit state, "a")
      add_dump(edit state.shelf, "4", sample, 5)
      ["4"]
    }
  }

  expect delete_batch(edit state, ids[2..]).groups_emptied == 0 and held(state) == left
}

type Few = Int where 0 <= it < 3

data Drawn { group: Few, build: Few, second: Few, bytes: Few }

test "a dry run gives the totals that retiring then does, in batches of any size" (
  dumps: [Drawn; 7],
  retired_before: Few?,
  batch: Few,
) {
  var state = State { shelf: Shelf(limit: 99) }
  for at, dump in dumps {
    sample = reported(edit state, "{dump.group}", "{dump.build}", dump.bytes + 1)
    add_dump(edit state.shelf, "{at}", sample, dump.second)
  }

  for group in ["0", "1"] { report(edit state, group, "new") }
  if retired_before is some(build) { state.retired.put("{build}", Retired {}) }
  planned = rehearse(state, "0")
  state.retired.put("0", Retired {})
  var totals = Totals {}
  for ids in candidates(state).chunks(batch + 1) {
    totals = totals.plus(delete_batch(edit state, ids))
  }

  expect planned == totals
}
