// Chooses the dumps that make way when the shelf is full.
import ./shelf { DumpId, Sample, Shelf, counts_are_of_rows, max_count }
import ./tally { GroupId }
import ./variety { Need }

// Every other writer waits while dumps are displaced, and these two bound that work.
pub const max_chosen = 1_000
const oldest_considered = 32

// How hard to press for room. A group gives up a dump only if it has more than `leave`, and isn't
// `exempt`.
pub data Pressure { leave: Int, takes_extras: Bool = false, exempt: GroupId? = none }
  where leave >= 1

// A table's key can't have an optional in it.
pub type PressureKey = (Int, Bool, Bool, GroupId)

fn Pressure.key(self) -> PressureKey { (@leave, @takes_extras, @exempt is none, @exempt else "") }

// Takes any dump but a group's only one.
pub const utmost = Pressure { leave: 1, takes_extras: true }

pub fn pressure_for(need: Need, group: GroupId, samples_held: Int) -> Pressure {
  match need {
    :first_dump => utmost
    :requested => Pressure { leave: 1, exempt: group }

    // A group that gives way is left with at least as many as the group that it gives way to, so
    // two groups never take turns at displacing each other, and none gives way to itself.
    :new_model | :new_build => Pressure { leave: samples_held + 1 }
  }
}

pub type Room = made | too_few_spare | too_many_steps

// How far a search got before it gave up: the size of all that it chose, and whether more was
// spare. The choices don't depend on how much room is wanted, so any search for more would end
// there too.
pub data Reach { bytes: Int, has_more: Bool }

fn Reach.refusal(self) -> Room {
  if @has_more { :too_many_steps } else { :too_few_spare }
}

// A dump that's chosen to make way, though it may yet stay.
data Candidate { id: DumpId, sample: Sample }

// Whether the pressure allows this dump to go, if no other does.
spec fn may_take(shelf: Shelf, sample: Sample, pressure: Pressure) -> Bool {
  min(shelf.dumps_in(sample.group), max_count) > pressure.leave
    and (sample.request is none or pressure.takes_extras)
    and pressure.exempt != sample.group
}

// Each dump is either as it was, or was free to go and has left its group its share.
pub spec fn is_fair(before: Shelf, after: Shelf, pressure: Pressure) -> Bool {
  every id: DumpId {
    if before.dumps.row(id) is some(dump) and after.dumps.row(id) is none {
      after.dumps_in(dump.sample.group) >= pressure.leave
        and may_take(before, dump.sample, pressure)
    } else {
      identical(after.dumps.row(id), before.dumps.row(id))
    }
  }
}

pub spec fn none_gone_fits(before: Shelf, after: Shelf, room: Int) -> Bool {
  every id: DumpId {
    if before.dumps.row(id) is some(dump) and after.dumps.row(id) is none {
      dump.sample.bytes > room
    }
  }
}

// These dumps are all stored, and their groups would keep their shares even if they all went.
spec fn can_spare(shelf: Shelf, chosen: [Candidate], pressure: Pressure) -> Bool {
  every each in chosen {
    shelf.dumps.row(each.id)?.sample == each.sample
      and may_take(shelf, each.sample, pressure)
      and shelf.dumps_in(each.sample.group) - count_in(chosen, each.sample.group) >= pressure.leave
  }
}

spec fn count_in(chosen: [Candidate], group: GroupId) -> Int {
  chosen.count(it => it.sample.group == group)
}

// Whether any dump may be displaced under this pressure. An extra only counts under the utmost,
// since the code uses no other that takes extras.
pub spec fn has_spare(shelf: Shelf, pressure: Pressure) -> Bool {
  any id: DumpId {
    shelf.dumps.row(id) is some(dump)
      and may_take(shelf, dump.sample, pressure)
      and (dump.sample.request is none or pressure == utmost)
  }
}

// More than `target` bytes are still in use after some fair choice of dumps that goes as far as it
// may: it leaves none to spare, or takes a thousand.
pub spec fn can_fall_short(shelf: Shelf, target: Int, pressure: Pressure) -> Bool {
  target < 0 or any rest: Shelf { falls_short(shelf, rest, target, pressure) }
}

spec fn falls_short(shelf: Shelf, rest: Shelf, target: Int, pressure: Pressure) -> Bool {
  is_fair(shelf, rest, pressure)
    and shelf.used - shelf.stored_bytes() + rest.stored_bytes() > target
    and (not has_spare(rest, pressure) or rest.dumps.size() == shelf.dumps.size() - 1_000)
}

// A fair choice of a thousand dumps can leave another to spare.
spec fn can_go_further(shelf: Shelf) -> Bool {
  any rest: Shelf { stops_early(shelf, rest) }
}

spec fn stops_early(shelf: Shelf, rest: Shelf) -> Bool {
  is_fair(shelf, rest, utmost)
    and rest.dumps.size() == shelf.dumps.size() - 1_000
    and has_spare(rest, utmost)
}

// Each reach that's remembered is one that a search could have now.
pub spec fn has_true_reaches(shelf: Shelf) -> Bool {
  every pressure: Pressure {
    if shelf.reaches.row(pressure.key()) is some(reach) { can_reach(shelf, pressure, reach) }
  }
}

spec fn can_reach(shelf: Shelf, pressure: Pressure, reach: Reach) -> Bool {
  any rest: Shelf { gives_up_at(shelf, rest, pressure, reach) }
}

// `rest` is what a fair choice of that size leaves, and the choice goes as far as it may.
spec fn gives_up_at(shelf: Shelf, rest: Shelf, pressure: Pressure, reach: Reach) -> Bool {
  is_fair(shelf, rest, pressure)
    and shelf.stored_bytes() - rest.stored_bytes() == reach.bytes
    and if reach.has_more {
      rest.dumps.size() == shelf.dumps.size() - 1_000
        and (pressure != utmost or has_spare(rest, utmost))
    } else {
      not shelf.has_true_holdings() or not has_spare(rest, pressure)
    }
}

// Displaces dumps until at most `target` bytes are in use. If it can't get there, it displaces
// none.
pub fn shrink(edit shelf: Shelf, target: Int, pressure: Pressure) -> Room {
  claim if result is :made { shelf.used <= target } else { shelf.is_same_as(old shelf) }
  claim if old shelf.used <= target { result is :made and identical(shelf, old shelf) }
  claim if (old shelf).has_true_holdings() { shelf.has_true_holdings() }
  claim if has_true_reaches(old shelf) { has_true_reaches(shelf) }
  claim if (old shelf).has_true_holdings() and has_true_reaches(old shelf) {
    result is :made or can_fall_short(old shelf, target, pressure)
  }

  // The administrator is only told to take smaller steps if more than one step's worth is spare.
  claim if result is :too_many_steps and pressure == utmost and has_true_reaches(old shelf) {
    can_go_further(old shelf)
  }

  claim is_fair(old shelf, shelf, pressure)
  claim none_gone_fits(old shelf, shelf, target - shelf.used)
  claim if (old shelf).is_within_limit() { shelf.is_within_limit() }
  claim shelf.limit == old shelf.limit and shelf.deletions == old shelf.deletions
  claim identical(shelf.invitations, old shelf.invitations)

  if shelf.used <= target { return :made }
  if target < 0 { return :too_few_spare }

  // A search that fails displaces nothing, so each report of a burst would repeat it.
  if shelf.reaches.get(pressure.key()) is some(known) and shelf.used - known.bytes > target {
    return known.refusal()
  }

  chosen = match choose(shelf, target, pressure) {
    :enough(dumps) => dumps
    :short(reach) => {
      shelf.reaches.put(pressure.key(), reach)
      return reach.refusal()
    }
  }

  // A later choice may have made room for earlier ones, so each stays if it still fits.
  var left_over = target - shelf.used + chosen.sum(it => it.sample.bytes)
  for at, each in reverse chosen {
    invariant left_over >= 0
    invariant shelf.used + left_over == target + chosen[..at].sum(it => it.sample.bytes)
    invariant every group: GroupId {
      shelf.dumps_in(group) >= (old shelf).dumps_in(group) - count_in(chosen[at..], group)
    }

    invariant is_fair(old shelf, shelf, pressure) and none_gone_fits(old shelf, shelf, left_over)
    invariant if (old shelf).is_within_limit() { shelf.is_within_limit() }
    invariant if (old shelf).has_true_holdings() { shelf.has_true_holdings() }
    invariant if has_true_reaches(old shelf) { has_true_reaches(shelf) }
    invariant shelf.limit == old shelf.limit and shelf.deletions == old shelf.deletions

    if each.sample.bytes <= left_over {
      left_over -= each.sample.bytes
    } else {
      prove count_in(chosen[at + 1..], each.sample.group) < count_in(chosen, each.sample.group)
      prove shelf.dumps_in(each.sample.group) > pressure.leave
      shelf.discard(each.id)
    }
  }

  :made
}

type Choice = enough(List<Candidate>) | short(Reach)

// Chooses dumps, one after another, until at most `target` bytes would be in use without them.
fn choose(shelf: Shelf, target: Int, pressure: Pressure) -> Choice {
  claim if result is :enough(dumps) {
    shelf.used - dumps.sum(it => it.sample.bytes) <= target and can_spare(shelf, dumps, pressure)
  }

  claim if result is :short(reach) {
    shelf.used - reach.bytes > target and can_reach(shelf, pressure, reach)
  }

  var trial = copy shelf, chosen = List<Candidate>()
  while trial.used > target {
    invariant trial.used == shelf.used - chosen.sum(it => it.sample.bytes)
    invariant every group: GroupId {
      trial.dumps_in(group) == shelf.dumps_in(group) - count_in(chosen, group)
    }

    invariant is_fair(shelf, trial, pressure) and can_spare(shelf, chosen, pressure)
    invariant trial.used - trial.stored_bytes() == shelf.used - shelf.stored_bytes()
    invariant trial.dumps.size() == shelf.dumps.size() - chosen.size and chosen.size <= max_chosen
    invariant if shelf.has_true_holdings() { trial.has_true_holdings() }

    found = next_to_choose(trial, pressure)
    if found is some(next) and chosen.size < max_chosen {
      // allow(lost-edit): this is a dry run, so that a dump that stays is never touched.
      trial.discard(next.id)
      chosen.push(next)
    } else {
      reach = Reach { bytes: shelf.used - trial.used, has_more: found is not none }
      prove gives_up_at(shelf, trial, pressure, reach)
      return :short(reach)
    }
  }

  :enough(chosen)
}

// The group with the most dumps offers the one that adds least variety, or the oldest of those. No
// extra is chosen while any group has another dump to spare.
fn next_to_choose(shelf: Shelf, pressure: Pressure) -> Candidate? {
  claim if result is some(next) {
    shelf.dumps.row(next.id)?.sample == next.sample and may_take(shelf, next.sample, pressure)
  }

  claim if shelf.has_true_holdings() and has_spare(shelf, pressure) { result is not none }

  group = try most_crowded(shelf, pressure.exempt)
  oldest = shelf.dumps.all_by(it => it.turn).under(group).limit(oldest_considered).to_list()

  // If the group has an ordinary dump, one of those comes first.
  prove every (_, each) in oldest { each.sample.group == group }
  prove every other: DumpId {
    if shelf.dumps.row(other) is some(held) and held.sample.group == group {
      oldest.size > 0 and (held.sample.request is not none or oldest[0].1.sample.request is none)
    }
  }

  proof counts_are_of_rows(shelf, group)
  prove every other: DumpId {
    if shelf.dumps.row(other) is some(held) and held.sample.request is none {
      shelf.ordinary_in(held.sample.group) > 0
    }
  } by {
    if shelf.dumps.row(other) is some(held) { counts_are_of_rows(shelf, held.sample.group) }
  }

  (id, dump) = try oldest.min_by(((_, each)) => worth(shelf, each.sample))
  prove if oldest[0].1.sample.request is none { dump.sample.request is none }
  if shelf.dump_count(dump.sample.group) <= pressure.leave { return none }
  if dump.sample.is_extra() and not pressure.takes_extras { return none }
  Candidate { id, sample: dump.sample }
}

// The group that gives way next. If any has an ordinary dump to spare, so has this one.
fn most_crowded(shelf: Shelf, exempt: GroupId?) -> GroupId? {
  claim result is none or result != exempt
  claim every other: GroupId {
    if shelf.holdings.row(other) is some(holding) and holding.dumps > 1 and exempt != other {
      result is some(group)
        and shelf.holdings.row(group) is some(top)
        and top.dumps > 1
        and if holding.extras < holding.dumps {
          top.extras < top.dumps and top.dumps >= holding.dumps
        }
    }
  }

  crowded = shelf.holdings.all_by(it => it.crowding).reversed().limit(2).keys()

  // The store's claims don't say that a walk gives each entry once.
  if crowded is [first, second] and first == second { panic("a group has one key in the index") }
  crowded.first_where(group => exempt != group)
}

// In order of weight: whether it's an extra, its group's only dump of that model, and its only one
// of that build.
fn worth(shelf: Shelf, sample: Sample) -> (Bool, Bool, Bool) {
  (
    sample.is_extra(),
    shelf.dumps.count_by(it => it.model, (sample.group, sample.model)) == 1,
    shelf.dumps.count_by(it => it.build, (sample.group, sample.build)) == 1,
  )
}
