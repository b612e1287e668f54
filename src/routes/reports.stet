// The route by which laptops report crashes.
import error
import json { Json }
import server/http { Request, Response, SignedIn }
import server/verbs { Verbs }
import ../report { Report }
import ../state { database, Receipt }

// A stack overflow leaves a very long list of calls.
const report_limits = http.Options { max_body: 1 << 20, cpu: 2s }

pub fn add_routes(edit router: http.Router<Text>) {
  router.with(report_limits, group => group.write("POST /reports", receive))
}

fn receive(laptop: SignedIn<Text>, request: Request, report: Report) -> Response {
  fingerprint = report.fingerprint()
  database.write(request, laptop, (state, tx) => {
    key = (tx.user_id, report.id)
    if state.receipts.get(key) is some(receipt) {
      if receipt.fingerprint != fingerprint {
        fail error.conflict("Another report has this id.", code: "id_reused")
      }

      return http.empty(200)
    }

    state.receipts.insert(key, Receipt { fingerprint })
    http.empty(201)
  })
}
