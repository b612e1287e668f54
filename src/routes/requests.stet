// The routes by which engineers request extra dumps.
import error
import json { Json }
import server/http { Request, Response }
import server/verbs { Verbs }
import ../access { Engineer }
import ../extras { ExtraCount, ExtraRequest, RequestId, max_requests_per_group }
import ../report { Label }
import ../state { database }
import ./groups { find_group }
import ./paging { WantedPage }

pub fn add_routes(edit router: http.Router<Text>) {
  router.write("POST /groups/:id/requests", add)
  router.read("GET /groups/:id/requests", list)
  router.write("DELETE /requests/:id", cancel)
}

data RequestView is Json { id: Text, engineer: Text, model: Text?, build: Text?, remaining: Int }

fn view(id: RequestId, asked: ExtraRequest) -> RequestView {
  RequestView {
    id,
    engineer: asked.engineer,
    model: asked.model,
    build: asked.build,
    remaining: asked.remaining,
  }
}

data NewRequest is Json { count: ExtraCount, model: Label?, build: Label? }

fn add(engineer: Engineer, request: Request, id: Str, new: NewRequest) -> Response {
  database.write(request, engineer.caller, (state, tx) => {
    group = find_group(state, id)
    if state.extras.requests.count_by(it => it.group, group) >= max_requests_per_group {
      fail error.conflict("The group has too many open requests.", code: "too_many_requests")
    }

    request_id = tx.new_id()
    asked = ExtraRequest {
      group,
      engineer: tx.user_id,
      model: new.model,
      build: new.build,
      remaining: new.count,
    }

    state.extras.requests.insert(request_id, asked)
    http.json_of(201, view(request_id, asked))
  })
}

data Requests is Json { requests: List<RequestView>, next: Text? }

fn list(_: Engineer, request: Request, id: Str, wanted: WantedPage) -> Requests {
  database.read(request, state => {
    rows = state.extras.requests.all_with_key(it => it.group, find_group(state, id))
    page =
      rows.page(wanted.from, wanted.limit, (request_id, asked) => some(view(request_id, asked)))
    Requests { requests: page.items, next: page.next }
  })
}

fn cancel(engineer: Engineer, request: Request, id: Str) -> Response {
  database.write(request, engineer.caller, (state, _) => {
    if not state.extras.requests.has(id) { fail error.not_found() }
    state.extras.requests.remove(id)
    http.empty(204)
  })
}
