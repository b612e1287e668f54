// The routes by which stored dumps are listed, downloaded and deleted.
import error
import json { Json }
import server/attachments
import server/http { Request, Response }
import server/verbs { Verbs }
import ../access { Administrator, Engineer, engineer_role }
import ../shelf { Dump, DumpId }
import ../state { database }
import ./groups { find_group }
import ./paging { WantedPage }

pub fn add_routes(edit router: http.Router<Text>) {
  router.stream("GET /dumps/:id", download)
  router.write("DELETE /dumps/:id", delete)
  router.read("GET /groups/:id/dumps", list)
}

fn download(engineer: Engineer, edit out: http.Stream, id: Str, request: Request) {
  claim before attachments.send(_, _, _, _, _, _) { engineer.caller.role >= engineer_role }
  claim never uses files except [attachments.send]

  // The router has already refused a lower role, but a proof can't see that.
  if engineer.caller.role < engineer_role { fail error.forbidden() }
  file = database.read(request, state => error.found(state.shelf.dumps.get(id)).file)
  attachments.send(
    request,
    database.upload_folder(),
    file,
    "application/octet-stream",
    "{id}.dump",
    edit out,
  ) catch e {
    // It may have been displaced or deleted since it was looked up, and then a retry won't help.
    if not database.state().shelf.dumps.has(id) { fail error.not_found() }
    fail e
  }
}

// Nothing displaces a group's only dump, so this is the way to free the room of a crash that has
// been fixed.
fn delete(admin: Administrator, request: Request, id: Str) -> Response {
  database.write(request, admin.caller, (state, _) => {
    if not state.shelf.dumps.has(id) { fail error.not_found() }
    state.shelf.delete(id)
    http.empty(204)
  })
}

data DumpView is Json {
  id: Text,
  laptop: Text,
  model: Text,
  build: Text,
  bytes: Int,
  sha256: Text,
  is_extra: Bool,
  stored_at: Moment,
}

fn view(id: DumpId, dump: Dump) -> DumpView {
  sample = dump.sample
  DumpView {
    id,
    laptop: sample.laptop,
    model: sample.model,
    build: sample.build,
    bytes: sample.bytes,
    sha256: dump.file.sha256,
    is_extra: sample.is_extra(),
    stored_at: dump.stored_at,
  }
}

data Dumps is Json { dumps: List<DumpView>, next: Text? }

// The one that was invited last comes first.
fn list(_: Engineer, request: Request, id: Str, wanted: WantedPage) -> Dumps {
  database.read(request, state => {
    rows = state.shelf.dumps.all_with_key(it => it.group, find_group(state, id)).reversed()
    page = rows.page(wanted.from, wanted.limit, (dump_id, dump) => some(view(dump_id, dump)))
    Dumps { dumps: page.items, next: page.next }
  })
}
