// The routes by which laptops upload dumps, and engineers download them.
import error
import json { Json }
import tasks
import server/attachments
import server/http { Request, Response, SignedIn }
import server/rules
import server/slots
import server/verbs { Verbs }
import ../access { Administrator, Engineer, engineer_role }
import ../follow_ups { invitation_to_upload, store_dump }
import ../intake { invitation_lifetime }
import ../report { max_bytes }
import ../shelf { Dump, DumpId, Shelf }
import ../state { database }
import ./groups { find_group }
import ./invitations { wait_until_smaller, wait_until_withdrawn }
import ./paging { WantedPage }

// Each upload is also held to the size that its invitation reserves.
const upload_limits = http.Options {
  max_body: max_bytes,
  stream_body: true,
  time_limit: invitation_lifetime,
}

pub fn add_routes(edit router: http.Router<Text>) {
  router.with(upload_limits, group => group.write_stream("PUT /dumps/:id", upload))
  router.stream("GET /dumps/:id", download)
  router.write("DELETE /dumps/:id", delete)
  router.read("GET /groups/:id/dumps", list)
}

// An invitation reserves room for one copy, until it lapses or is withdrawn. So its uploads take
// turns, and are cut off then.
fn upload(laptop: SignedIn<Text>, edit out: http.Stream, id: Str, request: Request) {
  now = Clock.now()
  invitation =
    database.read(request, state => invitation_to_upload(state.shelf, id, laptop.id, now))
  tasks.limit_waits(invitation.expires_at - now, () => {
    tasks.cancel_when(
      () => slots.run_when_free("upload of {id}", () => 1, forever, () => {
        receive_while_it_fits(laptop, edit out, id, request)
      }) else fail error.unavailable("the wait for another upload of this dump was cut short"),
      () => wait_until_withdrawn(id),
    )
  }) catch e {
    // If the invitation has closed meanwhile, a retry won't help.
    if e.had_no_effect() {
      _ = invitation_to_upload(database.state().shelf, id, laptop.id, Clock.now())
    }

    fail e
  }
}

// The size may have been corrected while the upload waited for its turn, and may be again while it
// arrives. It's cut off once its file could be larger than the room that's reserved.
fn receive_while_it_fits(laptop: SignedIn<Text>, edit out: http.Stream, id: Str, request: Request) {
  reserved = room_for(database.state().shelf, id)
  allowed = min(reserved, request.header("content-length")?.to_int() else reserved)
  var is_cut_off = false
  tasks.cancel_when_with(
    edit is_cut_off,
    () => receive(laptop, edit out, id, request, allowed),
    has_shrunk => has_shrunk = wait_until_smaller(id, allowed),
  ) catch e {
    if is_cut_off and e.had_no_effect() {
      fail error.new(413, "The dump's size was lowered while it was arriving.")
    }

    fail e
  }
}

// A stored dump counts too, so that a repeat under its idempotency key gets the first reply.
fn room_for(shelf: Shelf, id: Str) -> Int {
  shelf.invitations.get(id)?.sample.bytes else shelf.dumps.get(id)?.sample.bytes else 0
}

fn receive(laptop: SignedIn<Text>, edit out: http.Stream, id: Str, request: Request, allowed: Int) {
  attachments.receive(
    request,
    rules.caller(laptop),
    database.upload_folder(),
    allowed,
    edit out,
    database,
    // This runs before the body is read and again after it, since the invitation may have closed.
    (state, tx) => invitation_to_upload(state.shelf, id, tx.user_id, tx.now).sample.laptop,
    (state, tx, file) => {
      store_dump(edit state, tx, id, file)
      http.empty(204)
    },
  )
}

fn download(engineer: Engineer, edit out: http.Stream, id: Str, request: Request) {
  claim before attachments.send(_, _, _, _, _, _) { engineer.caller.role >= engineer_role }
  claim never uses files except [attachments.send]

  // The router has already refused a lower role, but a proof can't see that.
  if engineer.caller.role < engineer_role { fail error.forbidden() }
  file = database.read(request, state => error.found(state.shelf.dumps.get(id)).file)
  attachments.send(
    request,
    database.upload_folder(),
    file,
    "application/octet-stream",
    "{id}.dump",
    edit out,
  ) catch e {
    // It may have been displaced or deleted since it was looked up, and then a retry won't help.
    if not database.state().shelf.dumps.has(id) { fail error.not_found() }
    fail e
  }
}

// Nothing displaces a group's only dump, so this is the way to free the room of a crash that has
// been fixed.
fn delete(admin: Administrator, request: Request, id: Str) -> Response {
  database.write(request, admin.caller, (state, _) => {
    if not state.shelf.dumps.has(id) { fail error.not_found() }
    state.shelf.delete(id)
    http.empty(204)
  })
}

data DumpView is Json {
  id: Text,
  laptop: Text,
  model: Text,
  build: Text,
  bytes: Int,
  sha256: Text,
  is_extra: Bool,
  stored_at: Moment,
}

fn view(id: DumpId, dump: Dump) -> DumpView {
  sample = dump.sample
  DumpView {
    id,
    laptop: sample.laptop,
    model: sample.model,
    build: sample.build,
    bytes: sample.bytes,
    sha256: dump.file.sha256,
    is_extra: sample.is_extra(),
    stored_at: dump.stored_at,
  }
}

data Dumps is Json { dumps: List<DumpView>, next: Text? }

// The one that was invited last comes first.
fn list(_: Engineer, request: Request, id: Str, wanted: WantedPage) -> Dumps {
  database.read(request, state => {
    rows = state.shelf.dumps.all_with_key(it => it.group, find_group(state, id)).reversed()
    page = rows.page(wanted.from, wanted.limit, (dump_id, dump) => some(view(dump_id, dump)))
    Dumps { dumps: page.items, next: page.next }
  })
}
