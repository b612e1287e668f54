// The checks on which dumps are invited, and on the requests that bring extras.
part of state

// Rule 6: a dump is only invited if it adds variety or was requested, and never if it's too large
// or of a retired build. An invitation's type rules out an empty one.
inline fn check_what_is_invited(before: State, after: State, edit tx: Tx) {
  invites_only_wanted = tx.keeps_rule(
    "an invitation adds variety, or matches a request that still needs it",
    invitations_are_wanted(before, after),
  )
  proved require invites_only_wanted

  invites_none_too_large = tx.keeps_rule(
    "no dump over the largest size is invited",
    invitations_are_small_enough(before.shelf, after.shelf),
  )
  proved require invites_none_too_large

  invites_none_retired = tx.keeps_rule(
    "no dump of a retired build is invited",
    invitations_avoid_retired_builds(before.shelf, after),
  )
  proved require invites_none_retired
}

fn invitations_are_wanted(before: State, after: State) -> Bool {
  after.shelf.invitations.all_changes(before.shelf.invitations, (_, was, new_invitation) => {
    invitation = new_invitation else return true
    if was is not none { return true }
    sample = invitation.sample
    id = sample.request else {
      coverage = before.shelf.coverage(sample)
      return not coverage.has_model or not coverage.has_build
    }

    request = after.extras.requests.get(id) else return false
    request.group == sample.group
      and (request.model else sample.model) == sample.model
      and (request.build else sample.build) == sample.build
      and after.shelf.invitations.count_by(it => it.request, id) <= request.remaining
  })
}

fn invitations_are_small_enough(before: Shelf, after: Shelf) -> Bool {
  after.invitations.all_changes(before.invitations, (_, was, new_invitation) => {
    bytes = new_invitation?.sample.bytes else return true
    bytes <= after.largest_dump or (was is some(earlier) and bytes <= earlier.sample.bytes)
  })
}

fn invitations_avoid_retired_builds(before: Shelf, after: State) -> Bool {
  after.shelf.invitations.all_changes(before.invitations, (_, was, new_invitation) => {
    invitation = new_invitation else return true
    was is not none or not after.retired.has(invitation.sample.build)
  })
}

// Rule 7: a request brings only dumps that match it, and no more than it asked for. Rule 6's check
// holds each invitation to what its request still needs, and these keep that number right.
inline fn check_requests(before: State, after: State, edit tx: Tx) {
  counts_uploads =
    tx.keeps_rule("an upload counts toward its request", uploads_are_counted(before, after))
  proved require counts_uploads

  raises_no_request = tx.keeps_rule(
    "a request only counts down, or moves in a merge",
    requests_stand(before.extras, after),
  )
  proved require raises_no_request
}

// Each takes one off what its request still needs, so a change can't store two for the same one.
fn uploads_are_counted(before: State, after: State) -> Bool {
  (dumps, dumps_before) = (after.shelf.dumps, before.shelf.dumps)
  dumps.all_changes(dumps_before, (id, was, dump) => {
    if was is not none { return true }
    request_id = dump?.sample.request else return true
    request = before.extras.requests.get(request_id) else return true
    (after.extras.requests.get(request_id)?.remaining else 0) == request.remaining - 1
      and dumps.all_changes(dumps_before, (other_id, other_was, other) => {
        other_id == id or other_was is not none or other?.sample.request != request_id
      })
  })
}

fn requests_stand(before: Extras, after: State) -> Bool {
  after.extras.requests.all_changes(before.requests, (_, old_request, new_request) => {
    was = old_request else return true
    request = new_request else return true
    request == ExtraRequest { ..was, group: request.group, remaining: request.remaining }
      and request.remaining <= was.remaining
      and may_move(after.tally, was.group, request.group)
  })
}
