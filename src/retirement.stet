// Deletes the dumps of retired builds.
import json { Json }
import ./shelf { Dump, DumpId }
import ./state { Retired, State }

// Every other writer waits for a change.
pub const max_per_change = 250

// `groups_emptied` counts the groups that lost their last dump.
pub data Cleared { dumps_deleted: Int = 0, bytes_freed: Int = 0, groups_emptied: Int = 0 }
pub Cleared is Json

pub fn Cleared.plus(self, more: Cleared) -> Cleared {
  Cleared {
    dumps_deleted: @dumps_deleted + more.dumps_deleted,
    bytes_freed: @bytes_freed + more.bytes_freed,
    groups_emptied: @groups_emptied + more.groups_emptied,
  }
}

// The stored dumps of all retired builds. The oldest come first, so that a group that becomes live
// partway through still has its newest, and so that `clear` never has far to look for a better one.
pub fn candidates(state: State) -> List<DumpId> {
  var found = List<(Moment, DumpId)>()
  for build in state.retired.all().keys() {
    for row in state.shelf.dumps.all_with_key(it => it.build_alone, build) {
      found.push((row.read(dump => dump.stored_at), row.key()))
    }
  }

  found.sort()
  found.map(((_, id)) => id)
}

// Deletes those of these dumps that can go. Anything may have changed since they were listed.
pub fn clear(edit state: State, ids: [DumpId]) -> Cleared {
  var cleared = Cleared {}
  for id in ids {
    dump = state.shelf.dumps.get(id) else continue
    (group, build) = (dump.sample.group, dump.sample.build)
    if not state.retired.has(build) { continue }
    if not has_better(state, id, dump) and state.is_live(group) { continue }
    state.shelf.clear(id)
    cleared.dumps_deleted += 1
    cleared.bytes_freed += dump.sample.bytes
    if state.shelf.dump_count(group) == 0 { cleared.groups_emptied += 1 }
  }

  cleared
}

// What retiring this build would delete. It does just that to a copy, so the two can't disagree.
pub fn rehearse(state: State, build: Str) -> Cleared {
  var trial = copy state

  // allow(lost-edit): this is a dry run.
  trial.retired.put(build, Retired {})
  ids = candidates(trial)
  clear(edit trial, ids)
}

// Whether this dump's group has one that's newer, or whose build isn't retired.
fn has_better(state: State, id: DumpId, dump: Dump) -> Bool {
  for row in state.shelf.dumps.all_with_key(it => it.group, dump.sample.group) {
    other = row.value()
    if not state.retired.has(other.sample.build) { return true }
    if (other.stored_at, row.key()) > (dump.stored_at, id) { return true }
  }

  false
}
