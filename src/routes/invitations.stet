// The routes by which invitations are listed, corrected, and taken back before they lapse.
import json { Json }
import server/http { Request, Response, SignedIn }
import server/verbs { Verbs }
import ../access { Engineer }
import ../follow_ups { correct_size, withdraw_invitation }
import ../lapsing
import ../report { DumpSize }
import ../shelf { DumpId, Invitation }
import ../state { database }
import ./paging { WantedPage }
import ./uploads

pub fn add_routes(edit router: http.Router<Text>) {
  router.read("GET /invitations", list)
  router.write("PUT /invitations/:id/size", correct)
  router.write("DELETE /invitations/:id", delete)
}

data InvitationView is Json {
  id: Text,
  group: Text,
  laptop: Text,
  model: Text,
  build: Text,
  bytes: Int,
  expires_at: Moment,
}

fn view(id: DumpId, invitation: Invitation) -> InvitationView {
  sample = invitation.sample
  InvitationView {
    id,
    group: sample.group,
    laptop: sample.laptop,
    model: sample.model,
    build: sample.build,
    bytes: sample.bytes,
    expires_at: invitation.expires_at,
  }
}

data Invitations is Json { invitations: List<InvitationView>, next: Text? }

// The soonest to lapse comes first. One that has lapsed is left out, even if the job is behind.
fn list(_: Engineer, request: Request, wanted: WantedPage) -> Invitations {
  now = Clock.now()
  database.read(request, state => {
    rows = state.shelf.invitations.all_by(it => it.expires.index).after(now)
    page = rows.page(wanted.from, wanted.limit, (id, invitation) => some(view(id, invitation)))
    Invitations { invitations: page.items, next: page.next }
  })
}

data Correction is Json { dump_bytes: DumpSize }

fn correct(laptop: SignedIn<Text>, request: Request, id: Str, correction: Correction) -> Response {
  lapsing.catch_up()
  response = database.write(request, laptop, (state, tx) => {
    http.json_of(200, view(id, correct_size(edit state, tx, id, correction.dump_bytes)))
  })

  uploads.recheck(id)
  response
}

fn delete(caller: SignedIn<Text>, request: Request, id: Str) -> Response {
  response = database.write(request, caller, (state, tx) => {
    withdraw_invitation(edit state, tx, id)
    http.empty(204)
  })

  uploads.recheck(id)
  response
}
