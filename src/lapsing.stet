// Frees the room of invitations that have lapsed, because their dumps didn't arrive in time.
import server/http
import server/jobs
import server/rules
import server/saved_state { Tx }
import ./shelf { DumpId, Shelf }
import ./state { database, State }

// Every other writer waits for a change.
const max_per_change = 250

pub fn add_job(edit router: http.Router<Text>) {
  router.background(() => {
    jobs.when_due(
      database,
      state => state.shelf.invitations.times(it => it.expires),
      release_if_lapsed,
    )
  })
}

// The job can be behind, as after a restart. So call this before a change whose answer depends on
// the invitations. It saves nothing unless one has lapsed.
pub fn catch_up() {
  while not lapsed(database.state().shelf, Clock.now()).is_empty() {
    released = database.change(rules.no_caller(), (state, tx) => {
      ids = lapsed(state.shelf, tx.now)
      spec was = copy state.shelf.invitations
      for id in ids {
        invariant every key: DumpId {
          if state.shelf.invitations.row(key) is some(kept) { was.row(key) == kept }
        }

        release_if_lapsed(edit state, edit tx, id)
      }

      ids.size
    })

    if released < max_per_change { return }
  }
}

fn lapsed(shelf: Shelf, now: Moment) -> List<DumpId> {
  shelf.invitations.all_by(it => it.expires.index).through(now).limit(max_per_change).keys()
}

// If the clock has just been set back, the invitation is open again, and the job tries it later.
fn release_if_lapsed(edit state: State, edit tx: Tx, id: Str) {
  if state.shelf.invitations.get(id) is some(invitation) and not invitation.is_open(tx.now) {
    state.shelf.release(id)
  }
}
