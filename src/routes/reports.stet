// The route by which laptops report crashes.
import json { Json }
import settings
import server/http { Request, Response, SignedIn }
import server/verbs { Verbs }
import ../intake { Crash, Outcome }
import ../lapsing
import ../report { Report }
import ../signature { GenericCalls }
import ../state { database, Refusal, State }

// A stack overflow leaves a very long list of calls.
const report_limits = http.Options { max_body: 1 << 20, cpu: 2s }

pub fn add_routes(edit router: http.Router<Text>) {
  router.with(report_limits, group => group.write("POST /reports", receive))
}

fn receive(laptop: SignedIn<Text>, request: Request, report: Report) -> Response {
  crash = Crash(report, settings.Given<GenericCalls>.get())
  lapsing.catch_up()
  database.write(request, laptop, (state, tx) => {
    outcome = intake.record(edit state, edit tx, crash)
    http.json_of(if outcome.is_repeat { 200 } else { 201 }, answer(state, outcome, tx.now))
  })
}

data Answer is Json {
  group: Text,
  dump_wanted: Bool,
  reason: Text,
  dump_id: Text? = none,
  expires_at: Moment? = none,
}

// A repeat is only shown its invitation for as long as that can be used.
fn answer(state: State, outcome: Outcome, now: Moment) -> Answer {
  group = outcome.group
  match outcome.decision {
    :declined(refusal) => declined(group, refusal)
    :invited(id) => if state.shelf.invitations.get(id) is some(invitation)
        and invitation.is_open(now) {
      Answer {
        group,
        dump_wanted: true,
        reason: invitation.need.name,
        dump_id: id,
        expires_at: invitation.expires_at,
      }
    } else if state.shelf.dumps.has(id) {
      declined(group, :already_uploaded)
    } else {
      declined(group, :invitation_closed)
    }
  }
}

fn declined(group: Str, refusal: Refusal) -> Answer {
  Answer { group, dump_wanted: false, reason: refusal.name }
}
