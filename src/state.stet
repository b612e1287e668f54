// The stored data, and the rules that every change to it has to pass.
import server/saved_state { Tx }
import server/store
import ./access { administrator_role, engineer_role }
import ./displacement { has_true_reaches }
import ./extras { ExtraRequest, Extras, RequestId }
import ./report { Fingerprint }
import ./shelf { Dump, DumpId, Invitation, Sample, Shelf }
import ./signature { SignatureId }
import ./tally { GroupId, Tally }

// Why a report's dump isn't wanted.
pub type Refusal =
  | nothing_new
  | no_room
  | already_uploaded
  | invitation_closed
  | too_large
  | no_dump
  | retired_build

pub type Decision = invited(DumpId) | declined(Refusal)

// What's remembered of a report, so that it's recognized if it comes again.
pub data Receipt { fingerprint: Fingerprint, signature: SignatureId, decision: Decision }

// Marks a build that's no longer tested.
pub data Retired {}

pub type State {
  // By the laptop's name and the report's id. They're kept for good, so they're on disk.
  pub receipts: store.Table<(Text, Text), Receipt, store.OnDisk> = store.Table(),
  pub tally: Tally = Tally {},
  pub shelf: Shelf = Shelf(),
  pub extras: Extras = Extras {},
  pub retired: store.Table<Text, Retired> = store.Table(),  // By the build's name.
}

pub State is store.Tables

// All that `source` has goes to `target`, otherwise unchanged, and no other group's is touched.
pub fn State.merge(edit self, source: GroupId, target: GroupId) {
  require source != target and @tally.group_of(source) == source
  claim @tally.has_merged_groups(old @tally, source, target)
  claim @tally.has_merged_buckets(old @tally, source, target)
  claim @tally.has_merged_counts(old @tally, source, target)
  claim @shelf.has_merged_dumps(old @shelf, source, target)
  claim @shelf.has_merged_invitations(old @shelf, source, target)
  claim @extras.has_merged_requests(old @extras, source, target)

  @tally.merge(source, target)
  @shelf.merge(source, target)
  @extras.merge(source, target)
}

pub spec fn State.counts_as_live(self, group: GroupId) -> Bool {
  (any id: RequestId { @extras.requests.row(id)?.group == group }) or any build: Text {
    @tally.reports_of(group, build) > 0 and @retired.row(build) is none
  }
}

// Whether engineers may still need a dump of this group.
pub fn State.is_live(self, group: GroupId) -> Bool {
  claim result == @counts_as_live(group)

  if @extras.requests.count_by(it => it.group, group) > 0 { return true }
  for row in @tally.by_build.all().under(group) {
    if not @retired.has(row.key().1) { return true }
  }

  false
}

pub const database = saved_state.Database<State>.new()

pub State is saved_state.Stored {
  keeps_files = true

  fn rules(before: State, after: State, edit tx: Tx) {
    // A new field won't compile until it's listed here.
    State { receipts, tally, shelf, extras, retired } = after

    // Every distinct report is counted once.
    receipts_stay = receipts.all_old_rows(before.receipts, _ => false)
    kept_receipts = tx.keeps_rule("a report is never forgotten or rewritten", receipts_stay)
    proved require kept_receipts
    kept_buckets =
      tx.keeps_rule("a bucket counts each of its reports once", buckets_add_up(before, after))
    proved require kept_buckets
    tx.guard_rule("a group's count is the sum of its buckets'", groups_add_up(before.tally, tally))
    if not tx.skips_proof {
      proved require if before.tally.adds_up() { tally.adds_up() }
    }

    // Every new report counts once under its build.
    kept_builds =
      tx.keeps_rule("each new report counts under one build", builds_add_up(before, after))
    proved require kept_builds
    kept_counts = tx.keeps_rule(
      "a count by build never falls, and only a merge moves it",
      build_counts_stand(before.tally, tally),
    )
    proved require kept_counts

    // Stored dumps and outstanding invitations together never exceed the limit.
    tx.guard_rule("the room in use adds up", room_adds_up(before.shelf, shelf))
    tx.guard_rule("the limit is never exceeded", shelf.used <= shelf.limit)
    if not tx.skips_proof {
      proved require if before.shelf.is_within_limit() { shelf.is_within_limit() }
    }

    // A group's only dump is never displaced.
    one_is_left = groups_keep_a_dump(before.shelf, shelf)
    kept_dump = tx.keeps_rule("a group's only dump is never displaced", one_is_left)
    proved require kept_dump
    tx.guard_rule("a holding counts its group's dumps", holdings_add_up(before.shelf, shelf))
    if not tx.skips_proof {
      proved require if before.shelf.has_true_holdings() { shelf.has_true_holdings() }
    }

    // No dump is declined because of a search for room that's out of date.
    if not tx.skips_proof {
      proved require if has_true_reaches(before.shelf) { has_true_reaches(shelf) }
    }

    // A dump is what its invited laptop sent, and stays in its group.
    kept_dumps = tx.keeps_rule(
      "a dump comes from its invited laptop, and only a merge changes it",
      dumps_are_as_sent(before.shelf, after, tx.user_id, tx.now),
    )
    proved require kept_dumps

    // Only its laptop or the administrator ends an invitation early, and that costs no dump.
    is_administrator = tx.role >= administrator_role
    kept_invitations = tx.keeps_rule(
      "an invitation stands until it's used, lapses or is withdrawn, but for a merge or a correction",
      invitations_stand(before.shelf, after, tx.user_id, is_administrator, tx.now),
    )
    proved require kept_invitations
    all_stay = withdrawals_spare_dumps(before.shelf, shelf)
    kept_stored = tx.keeps_rule("withdrawing an invitation touches no dump", all_stay)
    proved require kept_stored

    // A correction changes one invitation's size, and nothing else.
    kept_others =
      tx.keeps_rule("a correction touches nothing else", corrections_stand_alone(before, after))
    proved require kept_others

    // A dump is only asked for if it adds variety, or an engineer requested it.
    kept_wanted = tx.keeps_rule(
      "an invitation adds variety, or matches a request that still needs it",
      invitations_are_wanted(before, after),
    )
    proved require kept_wanted
    kept_uploads =
      tx.keeps_rule("an upload counts toward its request", uploads_are_counted(before, after))
    proved require kept_uploads
    kept_requests = tx.keeps_rule(
      "a request only counts down, or moves in a merge",
      requests_stand(before.extras, after),
    )
    proved require kept_requests

    // No invitation goes out or grows for a dump that's too large. None goes out for a retired
    // build.
    none_too_large = invitations_are_small_enough(before.shelf, shelf)
    kept_sizes = tx.keeps_rule("no dump over the largest size is invited", none_too_large)
    proved require kept_sizes
    none_retired = invitations_avoid_retired_builds(before.shelf, after)
    kept_retired = tx.keeps_rule("no dump of a retired build is invited", none_retired)
    proved require kept_retired

    // No dump is displaced for nothing.
    none_would_fit = displaced_dumps_are_too_large(before.shelf, shelf)
    kept_fitting = tx.keeps_rule("a dump that fits is never displaced", none_would_fit)
    proved require kept_fitting

    // No report displaces a dump of its own group.
    own_stay = invitations_spare_their_groups(before.shelf, shelf)
    kept_own = tx.keeps_rule("an invitation costs its own group no dump", own_stay)
    proved require kept_own

    // Retiring is the one way to delete many dumps at once.
    kept_live = tx.keeps_rule(
      "retiring deletes only dumps of retired builds, and never a live group's last",
      retired_dumps_may_go(before.shelf, after),
    )
    proved require kept_live

    tx.guard_rule(
      "only an engineer requests a dump",
      tx.role >= engineer_role
        or extras.requests.all_changes(before.extras.requests, (_, was, _) => was is not none),
    )

    tx.guard_rule(
      "only the administrator sets the limit or the largest size",
      is_administrator
        or (shelf.limit == before.shelf.limit and shelf.largest_dump == before.shelf.largest_dump),
    )
    tx.guard_rule(
      "only the administrator deletes a dump",
      is_administrator
        or (shelf.deletions == before.shelf.deletions
          and shelf.retired_deletions == before.shelf.retired_deletions),
    )
    tx.guard_rule(
      "only the administrator retires or restores a build",
      is_administrator or retired.all_changes(before.retired, (_, _, _) => false),
    )
  }
}

pub proof fn new_state_is_within_limit() { claim State {}.shelf.is_within_limit() }
pub proof fn new_state_adds_up() { claim State {}.tally.adds_up() }
pub proof fn new_state_has_true_holdings() { claim State {}.shelf.has_true_holdings() }
pub proof fn new_state_has_true_reaches() { claim has_true_reaches(State {}.shelf) }

fn buckets_add_up(before: State, after: State) -> Bool {
  after.receipts.totals_match(
    before.receipts,
    key: receipt => receipt.signature,
    amount: _ => 1,
    totals: after.tally.buckets,
    totals_before: before.tally.buckets,
    total: bucket => bucket.reports,
  )
}

fn groups_add_up(before: Tally, after: Tally) -> Bool {
  after.buckets.totals_match(
    before.buckets,
    key: bucket => bucket.group,
    amount: bucket => bucket.reports,
    totals: after.groups,
    totals_before: before.groups,
    total: group => group.reports,
  )
}

fn builds_add_up(before: State, after: State) -> Bool {
  after.tally.by_build.total_change(before.tally.by_build, count => count.reports)
    == after.receipts.total_change(before.receipts, _ => 1)
}

fn build_counts_stand(before: Tally, after: Tally) -> Bool {
  after.by_build.all_changes(before.by_build, (key, old_count, new_count) => {
    was = old_count else return true
    if new_count is some(count) { return count.reports >= was.reports }

    (source, build) = key
    target = after.group_of(source) else return false
    had = before.by_build.get((target, build))?.reports else 0
    has = after.by_build.get((target, build))?.reports else 0
    may_move(after, source, target) and has - had >= was.reports
  })
}

fn room_adds_up(before: Shelf, after: Shelf) -> Bool {
  stored = after.dumps.total_change(before.dumps, it => it.sample.bytes)
  invited = after.invitations.total_change(before.invitations, it => it.sample.bytes)
  stored + invited == after.used - before.used
}

// Tests each dump that a change has removed, apart from the one that the administrator deleted. A
// batch of retiring answers to `retired_dumps_may_go` instead, for all that it removes.
inline fn all_displaced(before: Shelf, after: Shelf, rule: fn(Sample) -> Bool) -> Bool {
  if after.retired_deletions != before.retired_deletions { return true }
  deleted = after.deleted_since(before)
  after.dumps.all_changes(before.dumps, (id, old_dump, new_dump) => {
    gone = old_dump else return true
    new_dump is not none or deleted == id or rule(gone.sample)
  })
}

fn groups_keep_a_dump(before: Shelf, after: Shelf) -> Bool {
  all_displaced(before, after, gone => after.dump_count(gone.group) > 0)
}

fn displaced_dumps_are_too_large(before: Shelf, after: Shelf) -> Bool {
  all_displaced(before, after, gone => gone.bytes > after.limit - after.used)
}

fn invitations_spare_their_groups(before: Shelf, after: Shelf) -> Bool {
  after.invitations.all_changes(before.invitations, (_, was, new_invitation) => {
    group = new_invitation?.sample.group else return true
    was is not none or after.dumps.all_old_rows(before.dumps, dump => dump.sample.group != group)
  })
}

fn retired_dumps_may_go(before: Shelf, after: State) -> Bool {
  if after.shelf.retired_deletions == before.retired_deletions { return true }
  after.shelf.dumps.all_changes(before.dumps, (_, old_dump, new_dump) => {
    if new_dump is not none { return true }
    gone = old_dump?.sample else return true
    after.retired.has(gone.build)
      and (after.shelf.dump_count(gone.group) > 0 or not after.is_live(gone.group))
  })
}

// Whether something may go from one group to the other. A merged group is gone, and its id stands
// for the one that it joined.
fn may_move(after: Tally, from: GroupId, to: GroupId) -> Bool {
  from == to or (not after.groups.has(from) and after.group_of(from) == to)
}

fn dumps_are_as_sent(before: Shelf, after: State, sender: Str, now: Moment) -> Bool {
  after.shelf.dumps.all_changes(before.dumps, (id, old_dump, new_dump) => {
    dump = new_dump else return true
    if old_dump is some(was) {
      return dump == Dump { ..was, sample: Sample { ..was.sample, group: dump.sample.group } }
        and may_move(after.tally, was.sample.group, dump.sample.group)
    }

    invitation = before.invitations.get(id) else return false
    dump.sample == invitation.sample
      and dump.sample.laptop == sender
      and now < invitation.expires_at
      and not after.shelf.invitations.has(id)
  })
}

fn invitations_stand(
  before: Shelf,
  after: State,
  caller: Str,
  is_administrator: Bool,
  now: Moment,
) -> Bool {
  after.shelf.invitations.all_changes(before.invitations, (id, old_invitation, new_invitation) => {
    was = old_invitation else return true
    invitation = new_invitation else {
      may_withdraw = is_administrator or caller == was.sample.laptop or now >= was.expires_at
      return after.shelf.dumps.has(id) or may_withdraw
    }

    (group, bytes) = (invitation.sample.group, invitation.sample.bytes)
    if bytes != was.sample.bytes {
      return invitation == Invitation { ..was, sample: Sample { ..was.sample, bytes } }
        and caller == was.sample.laptop
        and now < was.expires_at
    }

    invitation == Invitation { ..was, sample: Sample { ..was.sample, group } }
      and may_move(after.tally, was.sample.group, group)
  })
}

fn withdrawals_spare_dumps(before: Shelf, after: Shelf) -> Bool {
  none_withdrawn = after.invitations.all_changes(before.invitations, (id, was, invitation) => {
    was is none or invitation is not none or after.dumps.has(id)
  })

  none_withdrawn or after.dumps.all_old_rows(before.dumps, _ => false)
}

fn corrections_stand_alone(before: State, after: State) -> Bool {
  (invitations, invitations_before) = (after.shelf.invitations, before.shelf.invitations)
  invitations.all_changes(invitations_before, (id, old_invitation, new_invitation) => {
    was = old_invitation else return true
    invitation = new_invitation else return true
    if invitation.sample.bytes == was.sample.bytes { return true }
    invitations.all_changes(invitations_before, (other_id, _, _) => other_id == id)
      and after.shelf.dumps.all_changes(before.shelf.dumps, (_, _, _) => false)
      and after.extras.requests.all_changes(before.extras.requests, (_, _, _) => false)
      and after.tally.groups.all_changes(before.tally.groups, (_, _, _) => false)
      and after.tally.buckets.all_changes(before.tally.buckets, (_, _, _) => false)
      and after.tally.by_build.all_changes(before.tally.by_build, (_, _, _) => false)
  })
}

fn invitations_are_wanted(before: State, after: State) -> Bool {
  after.shelf.invitations.all_changes(before.shelf.invitations, (_, was, new_invitation) => {
    invitation = new_invitation else return true
    if was is not none { return true }
    sample = invitation.sample
    id = sample.request else {
      coverage = before.shelf.coverage(sample)
      return not coverage.has_model or not coverage.has_build
    }

    request = after.extras.requests.get(id) else return false
    request.group == sample.group
      and (request.model else sample.model) == sample.model
      and (request.build else sample.build) == sample.build
      and after.shelf.invitations.count_by(it => it.request, id) <= request.remaining
  })
}

fn invitations_are_small_enough(before: Shelf, after: Shelf) -> Bool {
  after.invitations.all_changes(before.invitations, (_, was, new_invitation) => {
    bytes = new_invitation?.sample.bytes else return true
    bytes <= after.largest_dump or (was is some(earlier) and bytes <= earlier.sample.bytes)
  })
}

fn invitations_avoid_retired_builds(before: Shelf, after: State) -> Bool {
  after.shelf.invitations.all_changes(before.invitations, (_, was, new_invitation) => {
    invitation = new_invitation else return true
    was is not none or not after.retired.has(invitation.sample.build)
  })
}

// Each takes one off what its request still needs, so a change can't store two for the same one.
fn uploads_are_counted(before: State, after: State) -> Bool {
  (dumps, dumps_before) = (after.shelf.dumps, before.shelf.dumps)
  dumps.all_changes(dumps_before, (id, was, dump) => {
    if was is not none { return true }
    request_id = dump?.sample.request else return true
    request = before.extras.requests.get(request_id) else return true
    (after.extras.requests.get(request_id)?.remaining else 0) == request.remaining - 1
      and dumps.all_changes(dumps_before, (other_id, other_was, other) => {
        other_id == id or other_was is not none or other?.sample.request != request_id
      })
  })
}

fn requests_stand(before: Extras, after: State) -> Bool {
  after.extras.requests.all_changes(before.requests, (_, old_request, new_request) => {
    was = old_request else return true
    request = new_request else return true
    request == ExtraRequest { ..was, group: request.group, remaining: request.remaining }
      and request.remaining <= was.remaining
      and may_move(after.tally, was.group, request.group)
  })
}

fn holdings_add_up(before: Shelf, after: Shelf) -> Bool {
  after.dumps.totals_match(
    before.dumps,
    key: dump => dump.sample.group,
    amount: _ => 1,
    totals: after.holdings,
    totals_before: before.holdings,
    total: holding => holding.dumps,
  )
}
