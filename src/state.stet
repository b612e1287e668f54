// The stored data, and the rules that every change to it has to pass.
import server/saved_state { Tx }
import server/store
import ./access { administrator_role }
import ./extras { Extras }
import ./report { Fingerprint }
import ./shelf { DumpId, Shelf }
import ./signature { SignatureId }
import ./tally { GroupId, Tally }

// Why a report's dump isn't wanted.
pub type Refusal = nothing_new | no_room | already_uploaded | invitation_closed

pub type Decision = invited(DumpId) | declined(Refusal)

// What's remembered of a report, so that it's recognized if it comes again.
pub data Receipt { fingerprint: Fingerprint, signature: SignatureId, decision: Decision }

pub type State {
  // By the laptop's name and the report's id. They're kept for good, so they're on disk.
  pub receipts: store.Table<(Text, Text), Receipt, store.OnDisk> = store.Table(),
  pub tally: Tally = Tally {},
  pub shelf: Shelf = Shelf {},
  pub extras: Extras = Extras {},
}

pub State is store.Tables

pub fn State.merge(edit self, source: GroupId, target: GroupId) {
  require source != target

  @tally.merge(source, target)
  @shelf.merge(source, target)
  @extras.merge(source, target)
}

pub const database = saved_state.Database<State>.new()

pub State is saved_state.Stored {
  keeps_files = true

  fn rules(before: State, after: State, edit tx: Tx) {
    // A new field won't compile until it's listed here.
    State { receipts: _, tally: _, shelf, extras: _ } = after
    counting_rules(before, after, edit tx)
    limit_rules(before.shelf, shelf, edit tx)
    displacement_rules(before.shelf, shelf, edit tx)
  }
}

// Every distinct report is counted once.
fn counting_rules(before: State, after: State, edit tx: Tx) {
  receipts_stay = after.receipts.all_old_rows(before.receipts, _ => false)
  tx.guard_rule("a report is never forgotten or rewritten", receipts_stay)

  buckets_add_up = after.receipts.totals_match(
    before.receipts,
    key: receipt => receipt.signature,
    amount: _ => 1,
    totals: after.tally.buckets,
    totals_before: before.tally.buckets,
    total: bucket => bucket.reports,
  )

  tx.guard_rule("a bucket counts each of its reports once", buckets_add_up)

  groups_add_up = after.tally.buckets.totals_match(
    before.tally.buckets,
    key: bucket => bucket.group,
    amount: bucket => bucket.reports,
    totals: after.tally.groups,
    totals_before: before.tally.groups,
    total: group => group.reports,
  )

  tx.guard_rule("a group's count is the sum of its buckets'", groups_add_up)
}

// Stored dumps and outstanding invitations together never exceed the limit.
fn limit_rules(before: Shelf, after: Shelf, edit tx: Tx) {
  invited = after.invitations.total_change(before.invitations, it => it.sample.bytes)
  stored = after.dumps.total_change(before.dumps, it => it.sample.bytes)
  tx.guard_rule("the room in use adds up", stored + invited == after.used - before.used)
  tx.guard_rule("the limit is never exceeded", after.used <= after.limit)

  is_allowed = after.limit == before.limit or tx.role >= administrator_role
  tx.guard_rule("only the administrator sets the limit", is_allowed)
}

// A group's only dump is never displaced.
fn displacement_rules(before: Shelf, after: Shelf, edit tx: Tx) {
  one_is_left = after.dumps.all_changes(before.dumps, (_, old_dump, new_dump) => {
    gone = old_dump else return true
    new_dump is not none or after.dump_count(gone.sample.group) > 0
  })

  is_deletion = after.deletions != before.deletions
  tx.guard_rule("a group's only dump is never displaced", one_is_left or is_deletion)
  tx.guard_rule(
    "only the administrator deletes a dump",
    not is_deletion or tx.role >= administrator_role,
  )

  holdings_add_up = after.dumps.totals_match(
    before.dumps,
    key: dump => dump.sample.group,
    amount: _ => 1,
    totals: after.holdings,
    totals_before: before.holdings,
    total: holding => holding.dumps,
  )

  tx.guard_rule("a holding counts its group's dumps", holdings_add_up)
}
