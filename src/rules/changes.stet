// The checks on how a dump or an invitation may change once it exists.
part of state

// Rule 8: a dump is what its invited laptop sent, and only a merge moves it.
inline fn check_dumps_are_as_sent(before: State, after: State, edit tx: Tx) {
  keeps_dumps_as_sent = tx.keeps_rule(
    "a dump comes from its invited laptop, and only a merge changes it",
    dumps_are_as_sent(before.shelf, after, tx.user_id, tx.now),
  )
  proved require keeps_dumps_as_sent
}

fn dumps_are_as_sent(before: Shelf, after: State, sender: Str, now: Moment) -> Bool {
  after.shelf.dumps.all_changes(before.dumps, (id, old_dump, new_dump) => {
    dump = new_dump else return true
    if old_dump is some(was) {
      return dump == Dump { ..was, sample: Sample { ..was.sample, group: dump.sample.group } }
        and may_move(after.tally, was.sample.group, dump.sample.group)
    }

    invitation = before.invitations.get(id) else return false
    dump.sample == invitation.sample
      and dump.sample.laptop == sender
      and now < invitation.expires_at
      and not after.shelf.invitations.has(id)
  })
}

// Whether something may go from one group to the other. A merged group is gone, and its id stands
// for the one that it joined.
fn may_move(after: Tally, from: GroupId, to: GroupId) -> Bool {
  from == to or (not after.groups.has(from) and after.group_of(from) == to)
}

// Rule 9: only its laptop or the administrator ends an invitation early, and that costs no dump.
inline fn check_invitations_stand(before: State, after: State, edit tx: Tx) {
  keeps_invitations = tx.keeps_rule(
    "an invitation stands until it's used, lapses or is withdrawn, but for a merge or a correction",
    invitations_stand(before.shelf, after, tx.user_id, tx.role >= administrator_role, tx.now),
  )
  proved require keeps_invitations

  withdrawal_keeps_dumps = tx.keeps_rule(
    "withdrawing an invitation touches no dump",
    withdrawals_spare_dumps(before.shelf, after.shelf),
  )
  proved require withdrawal_keeps_dumps
}

fn invitations_stand(
  before: Shelf,
  after: State,
  caller: Str,
  is_administrator: Bool,
  now: Moment,
) -> Bool {
  after.shelf.invitations.all_changes(before.invitations, (id, old_invitation, new_invitation) => {
    was = old_invitation else return true
    invitation = new_invitation else {
      may_withdraw = is_administrator or caller == was.sample.laptop or now >= was.expires_at
      return after.shelf.dumps.has(id) or may_withdraw
    }

    (group, bytes) = (invitation.sample.group, invitation.sample.bytes)
    if bytes != was.sample.bytes {
      return invitation == Invitation { ..was, sample: Sample { ..was.sample, bytes } }
        and caller == was.sample.laptop
        and now < was.expires_at
    }

    invitation == Invitation { ..was, sample: Sample { ..was.sample, group } }
      and may_move(after.tally, was.sample.group, group)
  })
}

fn withdrawals_spare_dumps(before: Shelf, after: Shelf) -> Bool {
  none_withdrawn = after.invitations.all_changes(before.invitations, (id, was, invitation) => {
    was is none or invitation is not none or after.dumps.has(id)
  })

  none_withdrawn or after.dumps.all_old_rows(before.dumps, _ => false)
}

// Rule 10: a correction changes one invitation's size, and nothing else. Rule 9's check says who
// may make one, and rule 6's holds it to the largest size.
inline fn check_corrections(before: State, after: State, edit tx: Tx) {
  corrects_only_a_size =
    tx.keeps_rule("a correction touches nothing else", corrections_stand_alone(before, after))
  proved require corrects_only_a_size
}

fn corrections_stand_alone(before: State, after: State) -> Bool {
  (invitations, invitations_before) = (after.shelf.invitations, before.shelf.invitations)
  invitations.all_changes(invitations_before, (id, old_invitation, new_invitation) => {
    was = old_invitation else return true
    invitation = new_invitation else return true
    if invitation.sample.bytes == was.sample.bytes { return true }
    invitations.all_changes(invitations_before, (other_id, _, _) => other_id == id)
      and after.shelf.dumps.all_changes(before.shelf.dumps, (_, _, _) => false)
      and after.extras.requests.all_changes(before.extras.requests, (_, _, _) => false)
      and after.tally.groups.all_changes(before.tally.groups, (_, _, _) => false)
      and after.tally.buckets.all_changes(before.tally.buckets, (_, _, _) => false)
      and after.tally.by_build.all_changes(before.tally.by_build, (_, _, _) => false)
  })
}
