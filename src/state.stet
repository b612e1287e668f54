// The stored data, and the rules that every change to it has to pass.
part rules/counts, rules/room, rules/inviting, rules/changes, rules/administration

import server/saved_state { Tx }
import server/store
import ./access { administrator_role, engineer_role }
import ./displacement { has_true_reaches }
import ./extras { ExtraRequest, Extras, RequestId }
import ./report { Fingerprint }
import ./shelf { Dump, DumpId, Invitation, Sample, Shelf }
import ./signature { SignatureId }
import ./tally { GroupId, Tally }

// Why a report's dump isn't wanted.
pub type Refusal =
  | nothing_new
  | no_room
  | already_uploaded
  | invitation_closed
  | too_large
  | no_dump
  | retired_build

pub type Decision = invited(DumpId) | declined(Refusal)

// What's remembered of a report, so that it's recognized if it comes again.
pub data Receipt { fingerprint: Fingerprint, signature: SignatureId, decision: Decision }

// Marks a build that's no longer tested.
pub data Retired {}

pub type State {
  // By the laptop's name and the report's id. They're kept for good, so they're on disk.
  pub receipts: store.Table<(Text, Text), Receipt, store.OnDisk> = store.Table(),
  pub tally: Tally = Tally {},
  pub shelf: Shelf = Shelf(),
  pub extras: Extras = Extras {},
  pub retired: store.Table<Text, Retired> = store.Table(),  // By the build's name.
}

pub State is store.Tables

// All that `source` has goes to `target`, otherwise unchanged, and no other group's is touched.
pub fn State.merge(edit self, source: GroupId, target: GroupId) {
  require source != target and @tally.group_of(source) == source
  claim @tally.has_merged_groups(old @tally, source, target)
  claim @tally.has_merged_buckets(old @tally, source, target)
  claim @tally.has_merged_counts(old @tally, source, target)
  claim @shelf.has_merged_dumps(old @shelf, source, target)
  claim @shelf.has_merged_invitations(old @shelf, source, target)
  claim @extras.has_merged_requests(old @extras, source, target)

  @tally.merge(source, target)
  @shelf.merge(source, target)
  @extras.merge(source, target)
}

pub spec fn State.counts_as_live(self, group: GroupId) -> Bool {
  (any id: RequestId { @extras.requests.row(id)?.group == group }) or any build: Text {
    @tally.reports_of(group, build) > 0 and @retired.row(build) is none
  }
}

// Whether engineers may still need a dump of this group.
pub fn State.is_live(self, group: GroupId) -> Bool {
  claim result == @counts_as_live(group)

  if @extras.requests.count_by(it => it.group, group) > 0 { return true }
  for row in @tally.by_build.all().under(group) {
    if not @retired.has(row.key().1) { return true }
  }

  false
}

pub const database = saved_state.Database<State>.new()

pub State is saved_state.Stored {
  keeps_files = true

  // These are the rules in NOTES.md, by number. 12 and 14 are about calls that save nothing, so see
  // `rehearse` in retirement.stet for the first, and queries.stet for the second.
  fn rules(before: State, after: State, edit tx: Tx) {
    // A new field won't compile until it's listed here, as a reminder to give it rules.
    State { receipts: _, tally: _, shelf: _, extras: _, retired: _ } = after

    check_reports_count_once(before, after, edit tx)   // 1
    check_limit_holds(before, after, edit tx)          // 2
    check_only_dumps_stay(before, after, edit tx)      // 3
    check_dumps_that_fit_stay(before, after, edit tx)  // 4
    check_own_dumps_stay(before, after, edit tx)       // 5
    check_what_is_invited(before, after, edit tx)      // 6
    check_requests(before, after, edit tx)             // 7
    check_dumps_are_as_sent(before, after, edit tx)    // 8
    check_invitations_stand(before, after, edit tx)    // 9
    check_corrections(before, after, edit tx)          // 10
    check_retiring(before, after, edit tx)             // 11
    check_roles(before, after, edit tx)                // 13

    // No dump is declined because of a search for room that's out of date. Keep this one here: the
    // checks above are only left to each route to prove if this function has such a line itself.
    if not tx.skips_proof {
      proved require if has_true_reaches(before.shelf) { has_true_reaches(after.shelf) }
    }
  }
}

pub proof fn new_state_has_true_reaches() { claim has_true_reaches(State {}.shelf) }
