// The routes by which engineers see what each build has brought, and the administrator retires one.
import error
import json { Json }
import system
import server/http { Request, Response }
import server/rules
import server/verbs { Verbs }
import ../access { Administrator, Engineer }
import ../report { Label }
import ../retirement { Totals, candidates, delete_batch, max_per_change, rehearse }
import ../state { database, Retired, State }
import ./groups { find_group }
import ./paging { WantedPage, cursor_of, place_in }

// Retiring takes time and memory in step with the dumps, so any limit would fail on some store. It
// holds nobody up, since its reads share the core and each of its changes is small.
const retiring_limits = http.Options { time_limit: forever, memory: system.no_limit }

pub fn add_routes(edit router: http.Router<Text>) {
  router.read("GET /builds", list)
  router.read("GET /groups/:id/builds", list_of_group)
  router.any_cpu(unlimited => {
    unlimited.with(retiring_limits, group => group.write("POST /builds/retire", retire))
  })

  router.write("POST /builds/restore", restore)
}

// The first build from this name on that's retired, or has a report, a dump or an open invitation.
// In data from before there were counts by build, one may have those last two and no report.
fn build_from(state: State, name: Str, now: Moment) -> Text? {
  var firsts = state.retired.all().from(name).limit(1).keys()
  for row in state.tally.by_build.all_by(it => it.build).from(name).limit(1) {
    firsts.push(row.walk_key())
  }

  for row in state.shelf.dumps.all_by(it => it.build_alone).from(name).limit(1) {
    firsts.push(row.walk_key())
  }

  for row in state.shelf.invitations.all_by(it => it.build_alone).from(name) {
    if row.value().is_open(now) {
      firsts.push(row.walk_key())
      break
    }
  }

  firsts.min()
}

fn check_listed(state: State, build: Str, now: Moment) {
  if build_from(state, build, now) != build { fail error.not_found() }
}

data BuildView is Json { build: Text, retired: Bool, reports: Int, dumps: Int, bytes: Int }

fn view(state: State, build: Str) -> BuildView {
  BuildView {
    build,
    retired: state.retired.has(build),
    reports: state.tally.by_build.sum_by(it => it.build, build),
    dumps: state.shelf.dumps.count_by(it => it.build_alone, build),
    bytes: state.shelf.dumps.sum_by(it => it.build_alone, build),
  }
}

data Builds is Json { builds: List<BuildView>, next: Text? }

fn name_in(cursor: Str) -> Text? { Label.of(try place_in(cursor)) }

fn list(_: Engineer, request: Request, wanted: WantedPage) -> Builds {
  now = Clock.now()
  database.read(request, state => {
    var last = name_in(wanted.from) else "", builds = List<BuildView>()

    // No name lies between one and itself followed by a zero byte.
    while build_from(state, "{last}\0", now) is some(build) {
      if builds.size == wanted.limit { return Builds { builds, next: cursor_of(last) } }
      builds.push(view(state, build))
      last = build
    }

    Builds { builds, next: none }
  })
}

data CountView is Json { build: Text, reports: Int }
data Counts is Json { builds: List<CountView>, next: Text? }

fn list_of_group(_: Engineer, request: Request, id: Str, wanted: WantedPage) -> Counts {
  database.read(request, state => {
    rows = state.tally.by_build.all().under(find_group(state, id))
    page = rows.page(wanted.from, wanted.limit, (key, count) => {
      some(CountView { build: key.1, reports: count.reports })
    })

    Counts { builds: page.items, next: page.next }
  })
}

data Retiring is Json { build: Label, dry_run: Bool = false }

// This takes many changes, and a repeat has to finish what's left. So none of them is a
// `database.write`, which an idempotency key would skip.
fn retire(admin: Administrator, request: Request, wanted: Retiring) -> Totals {
  if wanted.dry_run {
    now = Clock.now()
    return database.read(request, state => {
      check_listed(state, wanted.build, now)
      rehearse(state, wanted.build)
    })
  }

  by = rules.caller(admin.caller)
  database.change(by, (state, tx) => {
    check_listed(state, wanted.build, tx.now)
    tx.allow_when_full()  // Retiring is how a full disk is freed.
    state.retired.put(wanted.build, Retired {})
  })

  ids = database.read(request, state => candidates(state))
  var totals = Totals {}
  for batch in ids.chunks(max_per_change) {
    totals = totals.plus(database.change(by, (state, _) => delete_batch(edit state, batch)))
  }

  totals
}

data Restoring is Json { build: Label }

fn restore(admin: Administrator, request: Request, wanted: Restoring) -> Response {
  database.write(request, admin.caller, (state, tx) => {
    check_listed(state, wanted.build, tx.now)
    state.retired.remove(wanted.build)
    http.empty(204)
  })
}
