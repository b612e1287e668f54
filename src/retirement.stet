// Deletes the dumps of retired builds.
import json { Json }
import ./displacement { has_true_reaches }
import ./shelf { Dump, DumpId }
import ./state { Retired, State }
import ./tally { GroupId }

// Every other writer waits for a change.
pub const max_per_change = 250

// What retiring deleted, or would. `groups_emptied` counts the groups that lost their last dump.
pub data Totals { dumps_deleted: Int = 0, bytes_freed: Int = 0, groups_emptied: Int = 0 }
pub Totals is Json

pub fn Totals.plus(self, more: Totals) -> Totals {
  Totals {
    dumps_deleted: @dumps_deleted + more.dumps_deleted,
    bytes_freed: @bytes_freed + more.bytes_freed,
    groups_emptied: @groups_emptied + more.groups_emptied,
  }
}

// The stored dumps of all retired builds. The oldest come first, so that a group that becomes live
// partway through still has its newest, and so that a batch never has far to look for a better one.
pub fn candidates(state: State) -> List<DumpId> {
  claim every id: DumpId {
    if state.shelf.dumps.row(id) is some(dump)
        and state.retired.row(dump.sample.build) is not none {
      result.has(id)
    }
  }

  builds = state.retired.all().keys()
  var ids = List<DumpId>()
  for done, build in builds {
    invariant every id: DumpId {
      if state.shelf.dumps.row(id) is some(dump) and builds[..done].has(dump.sample.build) {
        ids.has(id)
      }
    }

    ids.append(state.shelf.dumps.all_with_key(it => it.build_alone, build).keys())
  }

  ids.sorted_by(id => (stored_at(state, id), id[..]))
}

fn stored_at(state: State, id: DumpId) -> Moment {
  state.shelf.dumps.read(id, dump => dump.stored_at) else panic("the dump was just listed")
}

// Whether `other` is in the same group as the dump `id`, and is newer or not of a retired build.
spec fn is_better(state: State, other: DumpId, id: DumpId, dump: Dump) -> Bool {
  state.shelf.dumps.row(other) is some(held)
    and held.sample.group == dump.sample.group
    and (state.retired.row(held.sample.build) is none
      or held.stored_at > dump.stored_at
      or (held.stored_at == dump.stored_at and other > id))
}

spec fn may_go(state: State, id: DumpId, dump: Dump) -> Bool {
  state.retired.row(dump.sample.build) is not none
    and (not state.counts_as_live(dump.sample.group)
      or any other: DumpId { is_better(state, other, id, dump) })
}

// Each dump is either as it was, or gone. One that's gone was free to go, judging by those that
// are left.
spec fn lost_only_what_may_go(before: State, after: State) -> Bool {
  every id: DumpId {
    if before.shelf.dumps.row(id) is some(dump) and after.shelf.dumps.row(id) is none {
      may_go(after, id, dump)
    } else {
      identical(after.shelf.dumps.row(id), before.shelf.dumps.row(id))
    }
  }
}

spec fn has_none_to_go(state: State, ids: [DumpId]) -> Bool {
  every id in ids {
    if state.shelf.dumps.row(id) is some(dump) { not may_go(state, id, dump) }
  }
}

// Deletes those of these dumps that can go. Anything may have changed since they were listed.
pub fn delete_batch(edit state: State, ids: [DumpId]) -> Totals {
  claim lost_only_what_may_go(old state, state) and has_none_to_go(state, ids)
  claim result.dumps_deleted == (old state).shelf.dumps.size() - state.shelf.dumps.size()
  claim result.bytes_freed == (old state).shelf.stored_bytes() - state.shelf.stored_bytes()
  claim identical(state, State { ..old state, shelf: state.shelf })
  claim identical(state.shelf.invitations, old state.shelf.invitations)

  // The proofs of `State.rules` rest on these.
  claim state.shelf.retired_deletions > old state.shelf.retired_deletions
    or identical(state.shelf, old state.shelf)
  claim if (old state).shelf.is_within_limit() { state.shelf.is_within_limit() }
  claim if (old state).shelf.has_true_holdings() { state.shelf.has_true_holdings() }
  claim if has_true_reaches((old state).shelf) { has_true_reaches(state.shelf) }

  var totals = Totals {}
  for done, id in ids {
    invariant lost_only_what_may_go(old state, state) and has_none_to_go(state, ids[..done])
    invariant totals.dumps_deleted == (old state).shelf.dumps.size() - state.shelf.dumps.size()
    invariant totals.bytes_freed == (old state).shelf.stored_bytes() - state.shelf.stored_bytes()
    invariant state.shelf.retired_deletions > old state.shelf.retired_deletions
      or identical(state.shelf, old state.shelf)
    invariant if (old state).shelf.is_within_limit() { state.shelf.is_within_limit() }
    invariant if (old state).shelf.has_true_holdings() { state.shelf.has_true_holdings() }
    invariant if has_true_reaches((old state).shelf) { has_true_reaches(state.shelf) }

    dump = state.shelf.dumps.get(id) else continue
    (group, build) = (dump.sample.group, dump.sample.build)
    if not state.retired.has(build) { continue }
    if not has_better(state, id, dump) and state.is_live(group) { continue }
    state.shelf.delete_retired(id)
    totals.dumps_deleted += 1
    totals.bytes_freed += dump.sample.bytes
    if state.shelf.dump_count(group) == 0 { totals.groups_emptied += 1 }
  }

  totals
}

// What retiring this build would delete. It only counts, since each deletion from a copy of the
// tables would be slower than the last.
pub fn rehearse(state: State, build: Str) -> Totals {
  var trial = copy state

  // allow(lost-edit): this is a dry run.
  trial.retired.put(build, Retired {})
  var totals = Totals {}, dumps_left = Map<GroupId, Int>()
  for id in candidates(trial) {
    sample = trial.shelf.dumps.get(id)?.sample else panic("the dump was just listed")
    edit left =
      dumps_left.get_or_insert_by(sample.group, () => trial.shelf.dump_count(sample.group))

    // The oldest come first, so if a group is down to one, that's its newest.
    if left == 1 and trial.is_live(sample.group) { continue }
    left -= 1
    totals.dumps_deleted += 1
    totals.bytes_freed += sample.bytes
    if left == 0 { totals.groups_emptied += 1 }
  }

  totals
}

// Whether this dump's group has one that's newer, or whose build isn't retired.
fn has_better(state: State, id: DumpId, dump: Dump) -> Bool {
  claim result == any other_id: DumpId { is_better(state, other_id, id, dump) }

  for row in state.shelf.dumps.all_with_key(it => it.group, dump.sample.group) {
    other = row.value()
    if not state.retired.has(other.sample.build) { return true }
    if (other.stored_at, row.key()) > (dump.stored_at, id) { return true }
  }

  false
}
