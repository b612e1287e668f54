// Chooses the dumps that make way when the shelf is full.
import ./shelf { DumpId, Sample, Shelf }
import ./variety { Need }

// Every other writer waits while dumps are displaced, and these two bound that work.
pub const max_displaced = 1_000
const oldest_considered = 32

// How hard to press for room. A group gives up a dump only if it has more than `leave`.
pub data Pressure { leave: Int, takes_extras: Bool = false } where leave >= 1

// Takes any dump but a group's only one.
pub const utmost = Pressure { leave: 1, takes_extras: true }

pub fn pressure_for(need: Need, samples_held: Int) -> Pressure {
  match need {
    :first_dump => utmost
    :requested => Pressure { leave: 1 }

    // A group that gives way is left with at least as many as the group that it gives way to, so
    // two groups never take turns at displacing each other.
    :new_model | :new_build => Pressure { leave: samples_held + 1 }
  }
}

pub type Room = made | too_few_spare | too_many_steps

// Each dump is either as it was, or gone from a group that still has its share.
spec fn is_fair(before: Shelf, after: Shelf, pressure: Pressure) -> Bool {
  every id: DumpId {
    if before.dumps.row(id) is some(dump) and after.dumps.row(id) is none {
      after.dumps_in(dump.sample.group) >= pressure.leave
    } else {
      identical(after.dumps.row(id), before.dumps.row(id))
    }
  }
}

// Displaces dumps until at most `target` bytes are in use. If it can't get there, it displaces
// none.
pub fn shrink(edit shelf: Shelf, target: Int, pressure: Pressure) -> Room {
  claim if result is :made { shelf.used <= target } else { identical(shelf, old shelf) }
  claim if old shelf.used <= target { result is :made and identical(shelf, old shelf) }
  claim is_fair(old shelf, shelf, pressure)
  claim if (old shelf).is_within_limit() { shelf.is_within_limit() }
  claim shelf.limit == old shelf.limit and shelf.deletions == old shelf.deletions

  if shelf.used <= target { return :made }
  if target < 0 { return :too_few_spare }

  var trial = copy shelf
  for _ in 0..max_displaced {
    invariant is_fair(shelf, trial, pressure)
    invariant if shelf.is_within_limit() { trial.is_within_limit() }
    invariant trial.limit == shelf.limit and trial.deletions == shelf.deletions

    trial.discard(next_to_go(trial, pressure) else return :too_few_spare)
    if trial.used <= target {
      shelf = trial
      return :made
    }
  }

  :too_many_steps
}

// The group with the most dumps gives up the one that adds least variety, or the oldest of those.
// No extra goes while any group has another dump to spare.
fn next_to_go(shelf: Shelf, pressure: Pressure) -> DumpId? {
  claim if result is some(chosen) {
    shelf.dumps.row(chosen) is some(row) and shelf.dumps_in(row.sample.group) > pressure.leave
  }

  group = try shelf.holdings.all_by(it => it.crowding).reversed().limit(1).keys().first()
  oldest = shelf.dumps.all_by(it => it.turn).under(group).limit(oldest_considered).to_list()
  (id, dump) = try oldest.min_by(((_, each)) => worth(shelf, each.sample))
  if shelf.dump_count(dump.sample.group) <= pressure.leave { return none }
  if dump.sample.is_extra() and not pressure.takes_extras { return none }
  id
}

// In order of weight: whether it's an extra, its group's only dump of that model, and its only one
// of that build.
fn worth(shelf: Shelf, sample: Sample) -> (Bool, Bool, Bool) {
  (
    sample.is_extra(),
    shelf.dumps.count_by(it => it.model, (sample.group, sample.model)) == 1,
    shelf.dumps.count_by(it => it.build, (sample.group, sample.build)) == 1,
  )
}
