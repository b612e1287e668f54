// Chooses the dumps that make way when the shelf is full.
import ./shelf { DumpId, Sample, Shelf }
import ./variety { Need }

// Every other writer waits while dumps are displaced, and these two bound that work.
pub const max_displaced = 1_000
const oldest_considered = 32

// How hard to press for room. A group gives up a dump only if it has more than `leave`.
pub data Pressure { leave: Int, takes_extras: Bool = false } where leave >= 1

// Takes any dump but a group's only one.
pub const utmost = Pressure { leave: 1, takes_extras: true }

pub fn pressure_for(need: Need, samples_held: Int) -> Pressure {
  match need {
    :first_dump => utmost
    :requested => Pressure { leave: 1 }

    // A group that gives way is left with at least as many as the group that it gives way to, so
    // two groups never take turns at displacing each other.
    :new_model | :new_build => Pressure { leave: samples_held + 1 }
  }
}

pub type Room = made | too_few_spare | too_many_steps

// Displaces dumps until at most `target` bytes are in use. If it can't get there, it displaces
// none.
pub fn shrink(edit shelf: Shelf, target: Int, pressure: Pressure) -> Room {
  if shelf.used <= target { return :made }
  if target < 0 { return :too_few_spare }

  var trial = copy shelf
  for _ in 0..max_displaced {
    trial.discard(next_to_go(trial, pressure) else return :too_few_spare)
    if trial.used <= target {
      shelf = trial
      return :made
    }
  }

  :too_many_steps
}

// The group with the most dumps gives up the one that adds least variety, or the oldest of those.
// No extra goes while any group has another dump to spare.
fn next_to_go(shelf: Shelf, pressure: Pressure) -> DumpId? {
  group = try shelf.holdings.all_by(it => it.crowding).reversed().limit(1).keys().first()
  oldest = shelf.dumps.all_by(it => it.turn).under(group).limit(oldest_considered).to_list()
  (id, dump) = try oldest.min_by(((_, each)) => worth(shelf, each.sample))
  if shelf.dump_count(dump.sample.group) <= pressure.leave { return none }
  if dump.sample.is_extra() and not pressure.takes_extras { return none }
  id
}

// In order of weight: whether it's an extra, its group's only dump of that model, and its only one
// of that build.
fn worth(shelf: Shelf, sample: Sample) -> (Bool, Bool, Bool) {
  (
    sample.is_extra(),
    shelf.dumps.count_by(it => it.model, (sample.group, sample.model)) == 1,
    shelf.dumps.count_by(it => it.build, (sample.group, sample.build)) == 1,
  )
}
