// The routes by which invitations are listed, corrected, and taken back before they lapse.
import json { Json }
import tasks
import server/http { Request, Response, SignedIn }
import server/verbs { Verbs }
import ../access { Engineer }
import ../follow_ups { correct_size, withdraw_invitation }
import ../lapsing
import ../report { DumpSize }
import ../shelf { DumpId, Invitation, Shelf }
import ../state { database }
import ./paging { WantedPage }

pub fn add_routes(edit router: http.Router<Text>) {
  router.read("GET /invitations", list)
  router.write("PUT /invitations/:id/size", correct)
  router.write("DELETE /invitations/:id", delete)
}

data InvitationView is Json {
  id: Text,
  group: Text,
  laptop: Text,
  model: Text,
  build: Text,
  bytes: Int,
  expires_at: Moment,
}

fn view(id: DumpId, invitation: Invitation) -> InvitationView {
  sample = invitation.sample
  InvitationView {
    id,
    group: sample.group,
    laptop: sample.laptop,
    model: sample.model,
    build: sample.build,
    bytes: sample.bytes,
    expires_at: invitation.expires_at,
  }
}

data Invitations is Json { invitations: List<InvitationView>, next: Text? }

// The soonest to lapse comes first. One that has lapsed is left out, even if the job is behind.
fn list(_: Engineer, request: Request, wanted: WantedPage) -> Invitations {
  now = Clock.now()
  database.read(request, state => {
    rows = state.shelf.invitations.all_by(it => it.expires.index).after(now)
    page = rows.page(wanted.from, wanted.limit, (id, invitation) => some(view(id, invitation)))
    Invitations { invitations: page.items, next: page.next }
  })
}

// Wakes an invitation's uploads. With `database.watch`, every upload would wake whenever the room
// in use changed, and a thousand of them would slow down reports.
const changes = tasks.Notify.new()

data Correction is Json { dump_bytes: DumpSize }

fn correct(laptop: SignedIn<Text>, request: Request, id: Str, correction: Correction) -> Response {
  lapsing.catch_up()
  response = database.write(request, laptop, (state, tx) => {
    http.json_of(200, view(id, correct_size(edit state, tx, id, correction.dump_bytes)))
  })

  changes.derive_from_text(id).wake_all()
  response
}

fn delete(caller: SignedIn<Text>, request: Request, id: Str) -> Response {
  response = database.write(request, caller, (state, tx) => {
    withdraw_invitation(edit state, tx, id)
    http.empty(204)
  })

  changes.derive_from_text(id).wake_all()
  response
}

// Returns once the invitation is gone and has left no dump, or the task is canceled.
pub fn wait_until_withdrawn(id: Str) {
  _ = wait_for_change(id, shelf => not shelf.invitations.has(id) and not shelf.dumps.has(id))
}

// Returns true once the invitation reserves less than `bytes`, or false if the task is canceled.
pub fn wait_until_smaller(id: Str, bytes: Int) -> Bool {
  wait_for_change(id, shelf => shelf.invitations.get(id) is some(due) and due.sample.bytes < bytes)
}

// It also looks each second, since a change whose request was cut short may be saved and wake
// nobody.
fn wait_for_change(id: Str, has_happened: nonblocking fn(Shelf) -> Bool) -> Bool {
  while tasks.may_wait() {
    if changes.derive_from_text(id).wait_until(1s, () => has_happened(database.state().shelf)) {
      return true
    }
  }

  false
}
