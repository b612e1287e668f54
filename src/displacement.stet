// Chooses the dumps that make way when the shelf is full.
part proofs/displacement_terms

import ./failed_searches { Reach }
import ./pressure { Pressure, utmost }
import ./shelf { DumpId, Sample, Shelf, counts_are_of_rows, max_count }
import ./tally { GroupId }

// Every other writer waits while dumps are displaced, and these two bound that work.
pub const max_chosen = 1_000
const oldest_considered = 32

// Whether what's held now fits in the target, and if not, why.
pub type Verdict = fits | too_few_spare | too_many_steps

// Displaces dumps until at most `target` bytes are in use. If it can't get there, it displaces
// none.
pub fn shrink(edit shelf: Shelf, target: Int, pressure: Pressure) -> Verdict {
  claim if result is :fits { shelf.used <= target } else { shelf.is_same_as(old shelf) }
  claim if old shelf.used <= target { result is :fits and identical(shelf, old shelf) }
  claim if (old shelf).has_true_holdings() { shelf.has_true_holdings() }
  claim if has_true_reaches(old shelf) { has_true_reaches(shelf) }
  claim if (old shelf).has_true_holdings() and has_true_reaches(old shelf) {
    result is :fits or can_fall_short(old shelf, target, pressure)
  }

  // The administrator is only told to take smaller steps if more than one step's worth is spare.
  claim if result is :too_many_steps and pressure == utmost and has_true_reaches(old shelf) {
    can_go_further(old shelf)
  }

  claim is_fair(old shelf, shelf, pressure)
  claim none_gone_fits(old shelf, shelf, target - shelf.used)
  claim if (old shelf).is_within_limit() { shelf.is_within_limit() }
  claim shelf.limit == old shelf.limit and shelf.deletions == old shelf.deletions
  claim identical(shelf.invitations, old shelf.invitations)

  if shelf.used <= target { return :fits }
  if target < 0 { return :too_few_spare }
  if shelf.failed_searches.recall(pressure) is some(known) and shelf.used - known.bytes > target {
    return refusal_at(known)
  }

  chosen = match choose(shelf, target, pressure) {
    :enough(dumps) => dumps
    :short(reach) => {
      shelf.failed_searches.remember(pressure, reach)
      return refusal_at(reach)
    }
  }

  // A later choice may have made room for earlier ones, so each stays if it still fits.
  var left_over = target - shelf.used + chosen.sum(it => it.sample.bytes)
  for at, each in reverse chosen {
    invariant left_over >= 0
    invariant shelf.used + left_over == target + chosen[..at].sum(it => it.sample.bytes)
    invariant every group: GroupId {
      shelf.dumps_in(group) >= (old shelf).dumps_in(group) - count_in(chosen[at..], group)
    }

    invariant is_fair(old shelf, shelf, pressure) and none_gone_fits(old shelf, shelf, left_over)
    invariant if (old shelf).is_within_limit() { shelf.is_within_limit() }
    invariant if (old shelf).has_true_holdings() { shelf.has_true_holdings() }
    invariant if has_true_reaches(old shelf) { has_true_reaches(shelf) }
    invariant shelf.limit == old shelf.limit and shelf.deletions == old shelf.deletions

    if each.sample.bytes <= left_over {
      left_over -= each.sample.bytes
    } else {
      prove count_in(chosen[at + 1..], each.sample.group) < count_in(chosen, each.sample.group)
      prove shelf.dumps_in(each.sample.group) > pressure.leave
      shelf.discard(each.id)
    }
  }

  :fits
}

fn refusal_at(reach: Reach) -> Verdict {
  if reach.has_more { :too_many_steps } else { :too_few_spare }
}

// A dump that's chosen to make way, though it may yet stay.
data Candidate { id: DumpId, sample: Sample }

type Choice = enough(List<Candidate>) | short(Reach)

// Chooses dumps, one after another, until at most `target` bytes would be in use without them.
fn choose(shelf: Shelf, target: Int, pressure: Pressure) -> Choice {
  claim if result is :enough(dumps) {
    shelf.used - dumps.sum(it => it.sample.bytes) <= target and can_spare(shelf, dumps, pressure)
  }

  claim if result is :short(reach) {
    shelf.used - reach.bytes > target and can_reach(shelf, pressure, reach)
  }

  var trial = copy shelf, chosen = List<Candidate>()
  while trial.used > target {
    invariant trial.used == shelf.used - chosen.sum(it => it.sample.bytes)
    invariant every group: GroupId {
      trial.dumps_in(group) == shelf.dumps_in(group) - count_in(chosen, group)
    }

    invariant is_fair(shelf, trial, pressure) and can_spare(shelf, chosen, pressure)
    invariant trial.used - trial.stored_bytes() == shelf.used - shelf.stored_bytes()
    invariant trial.dumps.size() == shelf.dumps.size() - chosen.size and chosen.size <= max_chosen
    invariant if shelf.has_true_holdings() { trial.has_true_holdings() }

    found = next_to_choose(trial, pressure)
    if found is some(next) and chosen.size < max_chosen {
      // allow(lost-edit): this is a dry run, so that a dump that stays is never touched.
      trial.discard(next.id)
      chosen.push(next)
    } else {
      reach = Reach { bytes: shelf.used - trial.used, has_more: found is not none }
      prove gives_up_at(shelf, trial, pressure, reach)
      return :short(reach)
    }
  }

  :enough(chosen)
}

// The group with the most dumps offers the one that adds least variety, or the oldest of those. No
// extra is chosen while any group has another dump to spare.
fn next_to_choose(shelf: Shelf, pressure: Pressure) -> Candidate? {
  claim if result is some(next) {
    shelf.dumps.row(next.id)?.sample == next.sample and may_take(shelf, next.sample, pressure)
  }

  claim if shelf.has_true_holdings() and has_spare(shelf, pressure) { result is not none }

  group = try most_crowded(shelf, pressure.exempt)
  oldest = shelf.dumps.all_by(it => it.turn).under(group).limit(oldest_considered).to_list()

  // If the group has an ordinary dump, one of those comes first.
  prove every (_, each) in oldest { each.sample.group == group }
  prove every other: DumpId {
    if shelf.dumps.row(other) is some(held) and held.sample.group == group {
      oldest.size > 0 and (held.sample.request is not none or oldest[0].1.sample.request is none)
    }
  }

  proof counts_are_of_rows(shelf, group)
  prove every other: DumpId {
    if shelf.dumps.row(other) is some(held) and held.sample.request is none {
      shelf.ordinary_in(held.sample.group) > 0
    }
  } by {
    if shelf.dumps.row(other) is some(held) { counts_are_of_rows(shelf, held.sample.group) }
  }

  (id, dump) = try oldest.min_by(((_, each)) => worth(shelf, each.sample))
  prove if oldest[0].1.sample.request is none { dump.sample.request is none }
  if shelf.dump_count(dump.sample.group) <= pressure.leave { return none }
  if dump.sample.is_extra() and not pressure.takes_extras { return none }
  Candidate { id, sample: dump.sample }
}

// The group that gives way next. If any has an ordinary dump to spare, so has this one.
fn most_crowded(shelf: Shelf, exempt: GroupId?) -> GroupId? {
  claim result is none or result != exempt
  claim every other: GroupId {
    if shelf.holdings.row(other) is some(holding) and holding.dumps > 1 and exempt != other {
      result is some(group)
        and shelf.holdings.row(group) is some(top)
        and top.dumps > 1
        and if holding.extras < holding.dumps {
          top.extras < top.dumps and top.dumps >= holding.dumps
        }
    }
  }

  crowded = shelf.holdings.all_by(it => it.crowding).reversed().limit(2).keys()

  // The store's claims don't say that a walk gives each entry once.
  if crowded is [first, second] and first == second { panic("a group has one key in the index") }
  crowded.first_where(group => exempt != group)
}

// In order of weight: whether it's an extra, its group's only dump of that model, and its only one
// of that build.
fn worth(shelf: Shelf, sample: Sample) -> (Bool, Bool, Bool) {
  (
    sample.is_extra(),
    shelf.dumps.count_by(it => it.model, (sample.group, sample.model)) == 1,
    shelf.dumps.count_by(it => it.build, (sample.group, sample.build)) == 1,
  )
}
