// The route by which laptops report crashes.
import json { Json }
import settings
import server/http { Request, Response, SignedIn }
import server/verbs { Verbs }
import ../intake { Crash }
import ../report { Report }
import ../signature { GenericCalls }
import ../state { database }

// A stack overflow leaves a very long list of calls.
const report_limits = http.Options { max_body: 1 << 20, cpu: 2s }

pub fn add_routes(edit router: http.Router<Text>) {
  router.with(report_limits, group => group.write("POST /reports", receive))
}

data Answer is Json { group: Text }

fn receive(laptop: SignedIn<Text>, request: Request, report: Report) -> Response {
  crash = Crash(report, settings.Given<GenericCalls>.get())
  database.write(request, laptop, (state, tx) => {
    outcome = intake.record(edit state, tx.user_id, crash, tx.now)
    http.json_of(if outcome.is_repeat { 200 } else { 201 }, Answer { group: outcome.group })
  })
}
