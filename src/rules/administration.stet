// The checks on retiring, and on the changes that take a higher role than a laptop's.
part of state

// Rule 11: retiring, the one way to delete many dumps at once, takes none that's still needed.
inline fn check_retiring(before: State, after: State, edit tx: Tx) {
  retiring_keeps_needed_dumps = tx.keeps_rule(
    "retiring deletes only dumps of retired builds, and never a live group's last",
    retired_dumps_may_go(before.shelf, after),
  )
  proved require retiring_keeps_needed_dumps
}

fn retired_dumps_may_go(before: Shelf, after: State) -> Bool {
  if after.shelf.retired_deletions == before.retired_deletions { return true }
  after.shelf.dumps.all_changes(before.dumps, (_, old_dump, new_dump) => {
    if new_dump is not none { return true }
    gone = old_dump?.sample else return true
    after.retired.has(gone.build)
      and (after.shelf.dump_count(gone.group) > 0 or not after.is_live(gone.group))
  })
}

// Rule 13: who may make which change. `download` in routes/dumps.stet checks who may read a dump.
fn check_roles(before: State, after: State, edit tx: Tx) {
  tx.guard_rule(
    "only an engineer requests a dump",
    tx.role >= engineer_role
      or after.extras.requests.all_changes(before.extras.requests, (_, was, _) => was is not none),
  )

  is_administrator = tx.role >= administrator_role
  tx.guard_rule(
    "only the administrator sets the limit or the largest size",
    is_administrator or has_same_limits(before.shelf, after.shelf),
  )
  tx.guard_rule(
    "only the administrator deletes a dump",
    is_administrator or has_deleted_none(before.shelf, after.shelf),
  )
  tx.guard_rule(
    "only the administrator retires or restores a build",
    is_administrator or after.retired.all_changes(before.retired, (_, _, _) => false),
  )
}

fn has_same_limits(before: Shelf, after: Shelf) -> Bool {
  after.limit == before.limit and after.largest_dump == before.largest_dump
}

fn has_deleted_none(before: Shelf, after: Shelf) -> Bool {
  after.deletions == before.deletions and after.retired_deletions == before.retired_deletions
}
