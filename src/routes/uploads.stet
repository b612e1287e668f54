// The route by which laptops upload dumps. An invitation reserves room for one copy of one size. So
// its uploads take turns, and are cut off once it lapses, is withdrawn or becomes too small.
import error
import tasks
import server/attachments
import server/http { Request, SignedIn }
import server/rules
import server/slots
import server/verbs { Verbs }
import ../follow_ups { invitation_to_upload, store_dump }
import ../intake { invitation_lifetime }
import ../report { max_bytes }
import ../shelf { Shelf }
import ../state { database }

// Each upload is also held to the size that its invitation reserves.
const upload_limits = http.Options {
  max_body: max_bytes,
  stream_body: true,
  time_limit: invitation_lifetime,
}

pub fn add_routes(edit router: http.Router<Text>) {
  router.with(upload_limits, group => group.write_stream("PUT /dumps/:id", upload))
}

fn upload(laptop: SignedIn<Text>, edit out: http.Stream, id: Str, request: Request) {
  in_turn_while_open(laptop, id, request, () => {
    allowed = allowed_bytes(id, request)
    while_it_fits(id, allowed, () => receive(laptop, edit out, id, request, allowed))
  })
}

// Waits for the dump's other uploads, and then does the work. Either is cut off once the invitation
// lapses or is withdrawn.
fn in_turn_while_open(
  laptop: SignedIn<Text>,
  id: Str,
  request: Request,
  work: fn() fails error.Error,
) {
  now = Clock.now()
  invitation =
    database.read(request, state => invitation_to_upload(state.shelf, id, laptop.id, now))
  tasks.limit_waits(invitation.expires_at - now, () => {
    tasks.cancel_when(
      () => slots.run_when_free("upload of {id}", () => 1, forever, work)
        else fail error.unavailable("the wait for another upload of this dump was cut short"),
      () => {
        _ = wait_until(id, shelf => not shelf.invitations.has(id) and not shelf.dumps.has(id))
      },
    )
  }) catch e {
    // If the invitation has closed meanwhile, a retry won't help.
    if e.had_no_effect() {
      _ = invitation_to_upload(database.state().shelf, id, laptop.id, Clock.now())
    }

    fail e
  }
}

// The most that an upload may send, now that its turn has come.
fn allowed_bytes(id: Str, request: Request) -> Int {
  reserved = room_for(database.state().shelf, id)
  min(reserved, request.header("content-length")?.to_int() else reserved)
}

// A stored dump counts too, so that a repeat under its idempotency key gets the first reply.
fn room_for(shelf: Shelf, id: Str) -> Int {
  shelf.invitations.get(id)?.sample.bytes else shelf.dumps.get(id)?.sample.bytes else 0
}

// Does the work, but cuts it off once the invitation is corrected to less than `bytes`.
fn while_it_fits(id: Str, bytes: Int, work: fn() fails error.Error) {
  var is_cut_off = false
  tasks.cancel_when_with(edit is_cut_off, work, has_shrunk => {
    has_shrunk =
      wait_until(id, shelf => shelf.invitations.get(id) is some(due) and due.sample.bytes < bytes)
  }) catch e {
    if is_cut_off and e.had_no_effect() {
      fail error.new(413, "The dump's size was lowered while it was arriving.")
    }

    fail e
  }
}

fn receive(laptop: SignedIn<Text>, edit out: http.Stream, id: Str, request: Request, allowed: Int) {
  attachments.receive(
    request,
    rules.caller(laptop),
    database.upload_folder(),
    allowed,
    edit out,
    database,
    // This runs before the body is read and again after it, since the invitation may have closed.
    (state, tx) => invitation_to_upload(state.shelf, id, tx.user_id, tx.now).sample.laptop,
    (state, tx, file) => {
      store_dump(edit state, tx, id, file)
      http.empty(204)
    },
  )
}

// Wakes an invitation's uploads. With `database.watch`, every upload would wake whenever the room
// in use changed, and a thousand of them would slow down reports.
const changes = tasks.Notify.new()

// Call this once an invitation has been corrected or withdrawn, to cut off its uploads at once.
pub fn recheck(id: Str) { changes.derive_from_text(id).wake_all() }

// Returns true once it has happened, or false if the task is canceled. It also looks each second,
// since a change whose request was cut short may be saved and wake nobody.
fn wait_until(id: Str, has_happened: nonblocking fn(Shelf) -> Bool) -> Bool {
  while tasks.may_wait() {
    if changes.derive_from_text(id).wait_until(1s, () => has_happened(database.state().shelf)) {
      return true
    }
  }

  false
}
