// Starts the crash dump sampling store. NOTES.md lists the rules that must always hold, and
// `State.rules` in state.stet enforces those about stored data.

import cores
import settings
import system
import server/attachments
import server/auth
import server/config
import server/http
import server/saved_state
import server/saved_state_disk
import server/slots
import server/store
import ./lapsing
import ./queries
import ./routes/builds
import ./routes/dumps
import ./routes/groups
import ./routes/invitations
import ./routes/reports
import ./routes/requests
import ./routes/storage
import ./routes/uploads
import ./signature { GenericCalls, usual_generic_calls }
import ./state { database }

// The administrator's limit is the only one on dumps, so no laptop has a quota of its own.
const store_options = saved_state.Options {
  files: attachments.Options {
    max_bytes_per_owner: system.no_limit,
    max_files_per_owner: system.no_limit,
  },
}

fn add_routes(edit router: http.Router<Text>) {
  // Apart from the store's own rows, a download is the only way for a route to read a file.
  claim never uses files except [
    dumps.download,
    attachments.receive,
    saved_state.Store,
    store.DiskReads,
  ]

  reports.add_routes(edit router)
  groups.add_routes(edit router)
  builds.add_routes(edit router)
  uploads.add_routes(edit router)
  dumps.add_routes(edit router)
  invitations.add_routes(edit router)
  requests.add_routes(edit router)
  storage.add_routes(edit router)
  lapsing.add_job(edit router)
  router.health("/healthz", () => true)
}

pub fn main() {
  system.private_file_modes()  // Dumps hold whatever was in a laptop's memory.
  host = settings.host("HOST") else "127.0.0.1"
  port = settings.port("PORT") else 8080
  tokens_file = settings.path("TOKENS") else fail settings.invalid("TOKENS", "is required")
  tokens = config.tokens_from_file(tokens_file)
  generic = GenericCalls {
    patterns: settings.list("GENERIC_CALLS") else usual_generic_calls.patterns,
  }

  http_config = http.Config { max_body: 65_536, logged_params: ["id"] }

  // Check the settings first, since opening the data may upgrade it, and that can't be undone.
  http_config.validate(host)
  with slots.Slots = slots.SlotTable.new(),
      saved_state.Store = saved_state_disk.open(database, store_options),
      settings.Given = settings.give(generic) {
    cores.each(config.core_count(port), _ => {
      http.serve(
        host,
        port,
        http_config,
        request => auth.by_token(request.bearer(), tokens),
        http.coded_errors,
        add_routes,
        store: database.upkeep(),
        order: queries.KnownNamesOnly {},
      )
    })
  }
}
