// The checks on the storage limit, and on the dumps that are displaced to keep to it.
part of state

// Rule 2: stored dumps and outstanding invitations together never exceed the limit.
// routes/uploads.stet holds an upload that's still arriving to its invitation.
inline fn check_limit_holds(before: State, after: State, edit tx: Tx) {
  tx.guard_rule("the room in use adds up", room_adds_up(before.shelf, after.shelf))
  tx.guard_rule("the limit is never exceeded", after.shelf.used <= after.shelf.limit)
  if not tx.skips_proof {
    proved require if before.shelf.is_within_limit() { after.shelf.is_within_limit() }
  }
}

pub proof fn new_state_is_within_limit() { claim State {}.shelf.is_within_limit() }

fn room_adds_up(before: Shelf, after: Shelf) -> Bool {
  stored = after.dumps.total_change(before.dumps, it => it.sample.bytes)
  invited = after.invitations.total_change(before.invitations, it => it.sample.bytes)
  stored + invited == after.used - before.used
}

// Rule 3: a group's only dump is never displaced.
inline fn check_only_dumps_stay(before: State, after: State, edit tx: Tx) {
  keeps_only_dumps = tx.keeps_rule(
    "a group's only dump is never displaced",
    groups_keep_a_dump(before.shelf, after.shelf),
  )
  proved require keeps_only_dumps

  // The holdings say which groups have a dump to spare.
  tx.guard_rule("a holding counts its group's dumps", holdings_add_up(before.shelf, after.shelf))
  if not tx.skips_proof {
    proved require if before.shelf.has_true_holdings() { after.shelf.has_true_holdings() }
  }
}

pub proof fn new_state_has_true_holdings() { claim State {}.shelf.has_true_holdings() }

fn groups_keep_a_dump(before: Shelf, after: Shelf) -> Bool {
  all_displaced(before, after, gone => after.dump_count(gone.group) > 0)
}

// Tests each dump that a change has removed, apart from the one that the administrator deleted. A
// batch of retiring answers to `retired_dumps_may_go` instead, for all that it removes.
inline fn all_displaced(before: Shelf, after: Shelf, rule: fn(Sample) -> Bool) -> Bool {
  if after.retired_deletions != before.retired_deletions { return true }
  deleted = after.deleted_since(before)
  after.dumps.all_changes(before.dumps, (id, old_dump, new_dump) => {
    gone = old_dump else return true
    new_dump is not none or deleted == id or rule(gone.sample)
  })
}

fn holdings_add_up(before: Shelf, after: Shelf) -> Bool {
  after.dumps.totals_match(
    before.dumps,
    key: dump => dump.sample.group,
    amount: _ => 1,
    totals: after.holdings,
    totals_before: before.holdings,
    total: holding => holding.dumps,
  )
}

// Rule 4: no dump is displaced for nothing.
inline fn check_dumps_that_fit_stay(before: State, after: State, edit tx: Tx) {
  keeps_dumps_that_fit = tx.keeps_rule(
    "a dump that fits is never displaced",
    displaced_dumps_are_too_large(before.shelf, after.shelf),
  )
  proved require keeps_dumps_that_fit
}

fn displaced_dumps_are_too_large(before: Shelf, after: Shelf) -> Bool {
  all_displaced(before, after, gone => gone.bytes > after.limit - after.used)
}

// Rule 5: no report displaces a dump of its own group.
inline fn check_own_dumps_stay(before: State, after: State, edit tx: Tx) {
  keeps_own_dumps = tx.keeps_rule(
    "an invitation costs its own group no dump",
    invitations_spare_their_groups(before.shelf, after.shelf),
  )
  proved require keeps_own_dumps
}

fn invitations_spare_their_groups(before: Shelf, after: Shelf) -> Bool {
  after.invitations.all_changes(before.invitations, (_, was, new_invitation) => {
    group = new_invitation?.sample.group else return true
    was is not none or after.dumps.all_old_rows(before.dumps, dump => dump.sample.group != group)
  })
}
