// The stored data, and the rules that every change to it has to pass.
import server/saved_state { Tx }
import server/store
import ./access { administrator_role }
import ./extras { Extras }
import ./report { Fingerprint }
import ./shelf { Dump, DumpId, Invitation, Sample, Shelf }
import ./signature { SignatureId }
import ./tally { GroupId, Tally }

// Why a report's dump isn't wanted.
pub type Refusal = nothing_new | no_room | already_uploaded | invitation_closed

pub type Decision = invited(DumpId) | declined(Refusal)

// What's remembered of a report, so that it's recognized if it comes again.
pub data Receipt { fingerprint: Fingerprint, signature: SignatureId, decision: Decision }

pub type State {
  // By the laptop's name and the report's id. They're kept for good, so they're on disk.
  pub receipts: store.Table<(Text, Text), Receipt, store.OnDisk> = store.Table(),
  pub tally: Tally = Tally {},
  pub shelf: Shelf = Shelf(),
  pub extras: Extras = Extras {},
}

pub State is store.Tables

// All that `source` has goes to `target`, otherwise unchanged, and no other group's is touched.
pub fn State.merge(edit self, source: GroupId, target: GroupId) {
  require source != target and @tally.group_of(source) == source
  claim @tally.has_merged_groups(old @tally, source, target)
  claim @tally.has_merged_buckets(old @tally, source, target)
  claim @shelf.has_merged_dumps(old @shelf, source, target)
  claim @shelf.has_merged_invitations(old @shelf, source, target)
  claim @extras.has_merged_requests(old @extras, source, target)

  @tally.merge(source, target)
  @shelf.merge(source, target)
  @extras.merge(source, target)
}

pub const database = saved_state.Database<State>.new()

pub State is saved_state.Stored {
  keeps_files = true

  fn rules(before: State, after: State, edit tx: Tx) {
    // A new field won't compile until it's listed here.
    State { receipts, tally, shelf, extras: _ } = after

    // Every distinct report is counted once.
    receipts_stay = receipts.all_old_rows(before.receipts, _ => false)
    kept_receipts = tx.keeps_rule("a report is never forgotten or rewritten", receipts_stay)
    proved require kept_receipts
    kept_buckets =
      tx.keeps_rule("a bucket counts each of its reports once", buckets_add_up(before, after))
    proved require kept_buckets
    tx.guard_rule("a group's count is the sum of its buckets'", groups_add_up(before.tally, tally))
    if not tx.skips_proof {
      proved require if before.tally.adds_up() { tally.adds_up() }
    }

    // Stored dumps and outstanding invitations together never exceed the limit.
    tx.guard_rule("the room in use adds up", room_adds_up(before.shelf, shelf))
    tx.guard_rule("the limit is never exceeded", shelf.used <= shelf.limit)
    if not tx.skips_proof {
      proved require if before.shelf.is_within_limit() { shelf.is_within_limit() }
    }

    // A group's only dump is never displaced.
    one_is_left = groups_keep_a_dump(before.shelf, shelf)
    kept_dump = tx.keeps_rule("a group's only dump is never displaced", one_is_left)
    proved require kept_dump
    tx.guard_rule("a holding counts its group's dumps", holdings_add_up(before.shelf, shelf))

    // A dump is what its invited laptop sent, and stays in its group.
    kept_dumps = tx.keeps_rule(
      "a dump comes from its invited laptop, and only a merge changes it",
      dumps_are_as_sent(before.shelf, after, tx.user_id, tx.now),
    )
    proved require kept_dumps
    kept_invitations = tx.keeps_rule(
      "an invitation stands until it's used or lapses, and only a merge changes it",
      invitations_stand(before.shelf, after, tx.now),
    )
    proved require kept_invitations

    // No dump is displaced for nothing.
    none_would_fit = displaced_dumps_are_too_large(before.shelf, shelf)
    kept_fitting = tx.keeps_rule("a dump that fits is never displaced", none_would_fit)
    proved require kept_fitting

    is_administrator = tx.role >= administrator_role
    tx.guard_rule(
      "only the administrator sets the limit",
      is_administrator or shelf.limit == before.shelf.limit,
    )
    tx.guard_rule(
      "only the administrator deletes a dump",
      is_administrator or shelf.deletions == before.shelf.deletions,
    )
  }
}

pub proof fn new_state_is_within_limit() { claim State {}.shelf.is_within_limit() }
pub proof fn new_state_adds_up() { claim State {}.tally.adds_up() }

fn buckets_add_up(before: State, after: State) -> Bool {
  after.receipts.totals_match(
    before.receipts,
    key: receipt => receipt.signature,
    amount: _ => 1,
    totals: after.tally.buckets,
    totals_before: before.tally.buckets,
    total: bucket => bucket.reports,
  )
}

fn groups_add_up(before: Tally, after: Tally) -> Bool {
  after.buckets.totals_match(
    before.buckets,
    key: bucket => bucket.group,
    amount: bucket => bucket.reports,
    totals: after.groups,
    totals_before: before.groups,
    total: group => group.reports,
  )
}

fn room_adds_up(before: Shelf, after: Shelf) -> Bool {
  stored = after.dumps.total_change(before.dumps, it => it.sample.bytes)
  invited = after.invitations.total_change(before.invitations, it => it.sample.bytes)
  stored + invited == after.used - before.used
}

// Tests each dump that a change has removed, apart from the one that the administrator deleted.
inline fn all_displaced(before: Shelf, after: Shelf, rule: fn(Sample) -> Bool) -> Bool {
  deleted = after.deleted_since(before)
  after.dumps.all_changes(before.dumps, (id, old_dump, new_dump) => {
    gone = old_dump else return true
    new_dump is not none or deleted == id or rule(gone.sample)
  })
}

fn groups_keep_a_dump(before: Shelf, after: Shelf) -> Bool {
  all_displaced(before, after, gone => after.dump_count(gone.group) > 0)
}

fn displaced_dumps_are_too_large(before: Shelf, after: Shelf) -> Bool {
  all_displaced(before, after, gone => gone.bytes > after.limit - after.used)
}

// Whether something may go from one group to the other. A merged group is gone, and its id stands
// for the one that it joined.
fn may_move(after: Tally, from: GroupId, to: GroupId) -> Bool {
  from == to or (not after.groups.has(from) and after.group_of(from) == to)
}

fn dumps_are_as_sent(before: Shelf, after: State, sender: Str, now: Moment) -> Bool {
  after.shelf.dumps.all_changes(before.dumps, (id, old_dump, new_dump) => {
    dump = new_dump else return true
    if old_dump is some(was) {
      return dump == Dump { ..was, sample: Sample { ..was.sample, group: dump.sample.group } }
        and may_move(after.tally, was.sample.group, dump.sample.group)
    }

    invitation = before.invitations.get(id) else return false
    dump.sample == invitation.sample
      and dump.sample.laptop == sender
      and now < invitation.expires_at
      and not after.shelf.invitations.has(id)
  })
}

fn invitations_stand(before: Shelf, after: State, now: Moment) -> Bool {
  after.shelf.invitations.all_changes(before.invitations, (id, old_invitation, new_invitation) => {
    was = old_invitation else return true
    invitation = new_invitation else return after.shelf.dumps.has(id) or now >= was.expires_at
    group = invitation.sample.group
    invitation == Invitation { ..was, sample: Sample { ..was.sample, group } }
      and may_move(after.tally, was.sample.group, group)
  })
}

fn holdings_add_up(before: Shelf, after: Shelf) -> Bool {
  after.dumps.totals_match(
    before.dumps,
    key: dump => dump.sample.group,
    amount: _ => 1,
    totals: after.holdings,
    totals_before: before.holdings,
    total: holding => holding.dumps,
  )
}
