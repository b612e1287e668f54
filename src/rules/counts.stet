// The check that no report is lost or counted twice.
part of state

// Rule 1: every distinct report is counted once, and every new one once under its build.
inline fn check_reports_count_once(before: State, after: State, edit tx: Tx) {
  keeps_receipts = tx.keeps_rule(
    "a report is never forgotten or rewritten",
    after.receipts.all_old_rows(before.receipts, _ => false),
  )
  proved require keeps_receipts

  counts_in_buckets =
    tx.keeps_rule("a bucket counts each of its reports once", buckets_add_up(before, after))
  proved require counts_in_buckets

  tx.guard_rule(
    "a group's count is the sum of its buckets'",
    groups_add_up(before.tally, after.tally),
  )
  if not tx.skips_proof {
    proved require if before.tally.adds_up() { after.tally.adds_up() }
  }

  counts_under_builds =
    tx.keeps_rule("each new report counts under one build", builds_add_up(before, after))
  proved require counts_under_builds

  keeps_build_counts = tx.keeps_rule(
    "a count by build never falls, and only a merge moves it",
    build_counts_stand(before.tally, after.tally),
  )
  proved require keeps_build_counts
}

pub proof fn new_state_adds_up() { claim State {}.tally.adds_up() }

fn buckets_add_up(before: State, after: State) -> Bool {
  after.receipts.totals_match(
    before.receipts,
    key: receipt => receipt.signature,
    amount: _ => 1,
    totals: after.tally.buckets,
    totals_before: before.tally.buckets,
    total: bucket => bucket.reports,
  )
}

fn groups_add_up(before: Tally, after: Tally) -> Bool {
  after.buckets.totals_match(
    before.buckets,
    key: bucket => bucket.group,
    amount: bucket => bucket.reports,
    totals: after.groups,
    totals_before: before.groups,
    total: group => group.reports,
  )
}

fn builds_add_up(before: State, after: State) -> Bool {
  after.tally.by_build.total_change(before.tally.by_build, count => count.reports)
    == after.receipts.total_change(before.receipts, _ => 1)
}

fn build_counts_stand(before: Tally, after: Tally) -> Bool {
  after.by_build.all_changes(before.by_build, (key, old_count, new_count) => {
    was = old_count else return true
    if new_count is some(count) { return count.reports >= was.reports }

    (source, build) = key
    target = after.group_of(source) else return false
    had = before.by_build.get((target, build))?.reports else 0
    has = after.by_build.get((target, build))?.reports else 0
    may_move(after, source, target) and has - had >= was.reports
  })
}
