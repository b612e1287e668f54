// The routes by which engineers see what each build has brought.
import json { Json }
import server/http { Request }
import server/verbs { Verbs }
import ../access { Engineer }
import ../state { database }
import ./groups { find_group }
import ./paging { WantedPage }

pub fn add_routes(edit router: http.Router<Text>) {
  router.read("GET /groups/:id/builds", list_of_group)
}

data CountView is Json { build: Text, reports: Int }
data Counts is Json { builds: List<CountView>, next: Text? }

fn list_of_group(_: Engineer, request: Request, id: Str, wanted: WantedPage) -> Counts {
  database.read(request, state => {
    rows = state.tally.by_build.all().under(find_group(state, id))
    page = rows.page(wanted.from, wanted.limit, (key, count) => {
      some(CountView { build: key.1, reports: count.reports })
    })

    Counts { builds: page.items, next: page.next }
  })
}
