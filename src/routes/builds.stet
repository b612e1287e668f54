// The routes by which engineers see what each build has brought.
import json { Json }
import server/http { Request }
import server/verbs { Verbs }
import ../access { Engineer }
import ../report { Label }
import ../state { database, State }
import ./groups { find_group }
import ./paging { WantedPage, cursor_of, place_in }

pub fn add_routes(edit router: http.Router<Text>) {
  router.read("GET /builds", list)
  router.read("GET /groups/:id/builds", list_of_group)
}

// The first build after this name that has a report, a dump or an open invitation. In data from
// before there were counts by build, one may have those last two and no report.
fn build_after(state: State, name: Str, now: Moment) -> Text? {
  var firsts = List<Text>()
  for row in state.tally.by_build.all_by(it => it.build).after(name).limit(1) {
    firsts.push(row.walk_key())
  }

  for row in state.shelf.dumps.all_by(it => it.build_alone).after(name).limit(1) {
    firsts.push(row.walk_key())
  }

  for row in state.shelf.invitations.all_by(it => it.build_alone).after(name) {
    if row.value().is_open(now) {
      firsts.push(row.walk_key())
      break
    }
  }

  firsts.min()
}

data BuildView is Json { build: Text, reports: Int, dumps: Int, bytes: Int }

fn view(state: State, build: Str) -> BuildView {
  BuildView {
    build,
    reports: state.tally.by_build.sum_by(it => it.build, build),
    dumps: state.shelf.dumps.count_by(it => it.build_alone, build),
    bytes: state.shelf.dumps.sum_by(it => it.build_alone, build),
  }
}

data Builds is Json { builds: List<BuildView>, next: Text? }

fn name_in(cursor: Str) -> Text? { Label.of(try place_in(cursor)) }

fn list(_: Engineer, request: Request, wanted: WantedPage) -> Builds {
  now = Clock.now()
  database.read(request, state => {
    var last = name_in(wanted.from) else "", builds = List<BuildView>()
    while build_after(state, last, now) is some(build) {
      if builds.size == wanted.limit { return Builds { builds, next: cursor_of(last) } }
      builds.push(view(state, build))
      last = build
    }

    Builds { builds, next: none }
  })
}

data CountView is Json { build: Text, reports: Int }
data Counts is Json { builds: List<CountView>, next: Text? }

fn list_of_group(_: Engineer, request: Request, id: Str, wanted: WantedPage) -> Counts {
  database.read(request, state => {
    rows = state.tally.by_build.all().under(find_group(state, id))
    page = rows.page(wanted.from, wanted.limit, (key, count) => {
      some(CountView { build: key.1, reports: count.reports })
    })

    Counts { builds: page.items, next: page.next }
  })
}
