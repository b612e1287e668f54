// What can follow an invitation: its upload, a withdrawal or a correction of its size.
import error
import server/attachments
import server/saved_state { Tx }
import ./access { administrator_role }
import ./report { DumpSize }
import ./shelf { DumpId, Invitation, Sample, Shelf }
import ./state { State }

// The invitation with this id, if it's open and the caller's. Someone else's is treated just as an
// unknown id is, unless `may_be_anyones`.
fn find_open(
  shelf: Shelf,
  id: Str,
  caller: Str,
  now: Moment,
  may_be_anyones: Bool = false,
) -> Invitation? {
  invitation = try shelf.invitations.get(id)
  is_allowed = may_be_anyones or invitation.sample.laptop == caller
  if is_allowed and invitation.is_open(now) { invitation } else { none }
}

// The claims use this and not `find_open`, so that a slip in that fails the proofs.
spec fn is_open_and_callers(invitation: Invitation, tx: Tx) -> Bool {
  invitation.sample.laptop == tx.user_id and tx.now < invitation.expires_at
}

// Fails unless this laptop may upload this dump now.
pub fn invitation_to_upload(shelf: Shelf, id: Str, laptop: Str, now: Moment) -> Invitation {
  if shelf.dumps.get(id) is some(dump) and dump.sample.laptop == laptop {
    fail error.conflict("The dump has been uploaded.", code: "already_uploaded")
  }

  find_open(shelf, id, laptop, now)
    else fail error.new(404, "You have no open invitation with this id.", code: "invitation_closed")
}

// Stores the dump of an open invitation.
pub fn store_dump(edit state: State, tx: Tx, id: DumpId, take file: attachments.File) {
  // The laptop can't be refused if it was invited, is in time and sends the size that's reserved.
  claim if (old state).shelf.invitations.row(id) is some(due)
      and (old state).shelf.dumps.row(id) is none
      and is_open_and_callers(due, tx)
      and due.sample.bytes == (old file).blob.size {
    succeeds
  }

  claim if succeeds { state.shelf.dumps.row(id)?.file == old file }

  request = invitation_to_upload(state.shelf, id, tx.user_id, tx.now).sample.request
  if not state.shelf.store(id, file, tx.now) {
    fail error.bad_request("The dump isn't the size that's reserved for it.", code: "wrong_size")
  }

  if request is some(request_id) { state.extras.count_upload(request_id) }
}

// Ends an open invitation as if it had lapsed.
pub fn withdraw_invitation(edit state: State, tx: Tx, id: DumpId) {
  claim succeeds
    == ((old state).shelf.invitations.row(id) is some(due)
      and tx.now < due.expires_at
      and (due.sample.laptop == tx.user_id or tx.role >= administrator_role))

  // Just that invitation goes, and just its room is freed.
  claim if succeeds {
    was = (old state).shelf
    state.shelf.invitations.row(id) is none
      and state.shelf.invitations.differs_only_at(was.invitations, id)
      and was.invitations.row(id)?.sample.bytes == was.used - state.shelf.used
  }

  claim identical(state.shelf.dumps, old state.shelf.dumps)
  claim identical(state.tally, old state.tally) and identical(state.extras, old state.extras)

  may_be_anyones = tx.role >= administrator_role
  _ = error.found(find_open(state.shelf, id, tx.user_id, tx.now, may_be_anyones))
  state.shelf.release(id)
}

// Sets the size of the caller's open invitation, and returns the invitation. It only grows into
// free room, since a correction displaces nothing.
pub fn correct_size(edit state: State, tx: Tx, id: DumpId, bytes: DumpSize) -> Invitation {
  spec was = (old state).shelf
  claim succeeds
    == (was.invitations.row(id) is some(due)
      and is_open_and_callers(due, tx)
      and (bytes <= due.sample.bytes
        or (bytes <= was.largest_dump and was.used - due.sample.bytes + bytes <= was.limit)))

  // Just that invitation's size changes, and the room in use by as much.
  claim if succeeds {
    was.invitations.row(id) is some(due)
      and result == Invitation { ..due, sample: Sample { ..due.sample, bytes } }
      and state.shelf.invitations.row(id) == result
      and state.shelf.invitations.differs_only_at(was.invitations, id)
      and state.shelf.used == was.used - due.sample.bytes + bytes
  } else {
    identical(state, old state)
  }

  // It costs nobody a dump, a count or a request, and never overfills the store.
  claim identical(state.shelf.dumps, was.dumps)
  claim identical(state, State { ..old state, shelf: state.shelf })
  claim if was.is_within_limit() { state.shelf.is_within_limit() }

  invitation = error.found(find_open(state.shelf, id, tx.user_id, tx.now))
  growth = bytes - invitation.sample.bytes
  if growth > 0 {
    if bytes > state.shelf.largest_dump {
      fail error.conflict("That's over the largest size of a dump.", code: "too_large")
    }

    if state.shelf.used + growth > state.shelf.limit {
      fail error.conflict("There's too little free room for that size.", code: "no_room")
    }
  }

  state.shelf.resize(id, bytes)
  state.shelf.invitations.get(id) else panic("the invitation was just resized")
}
