// What happens to a report when it arrives.
import error
import server/saved_state { Tx }
import ./displacement { pressure_for, shrink }
import ./report { Fingerprint, Report }
import ./signature { GenericCalls, Signature, SignatureId, signature_of }
import ./shelf { Invitation, Sample }
import ./state { Decision, Receipt, State }
import ./tally { GroupId }
import ./variety { need_for }

// An upload has to finish within this time.
pub const invitation_lifetime = 6h

// A report with its hashes, which are worked out before the change so that no other writer waits
// for them.
pub data Crash {
  report: Report,
  fingerprint: Fingerprint,
  signature: Signature,
  signature_id: SignatureId,
}

pub fn Crash.new(take report: Report, generic: GenericCalls) -> Crash {
  signature = signature_of(report.calls, generic)
  Crash { fingerprint: report.fingerprint(), signature_id: signature.id(), signature, report }
}

pub data Outcome { group: GroupId, decision: Decision, is_repeat: Bool }

// Counts a new report and decides on its dump. A repeat changes nothing, and gets the decision that
// was made the first time.
pub fn record(edit state: State, edit tx: Tx, crash: Crash) -> Outcome {
  report = crash.report
  key = (tx.user_id, report.id)
  if state.receipts.get(key) is some(receipt) {
    if receipt.fingerprint != crash.fingerprint {
      fail error.conflict("Another report has this id.", code: "id_reused")
    }

    group = state.tally.group_of(receipt.signature) else panic("a receipt's bucket exists")
    return Outcome { group, decision: receipt.decision, is_repeat: true }
  }

  group = state.tally.count(crash.signature_id, crash.signature, tx.now)
  sample = Sample {
    group,
    laptop: tx.user_id,
    model: report.model,
    build: report.build,
    bytes: report.dump_bytes,
  }

  decision = decide(edit state, edit tx, sample)
  receipt = Receipt { fingerprint: crash.fingerprint, signature: crash.signature_id, decision }
  state.receipts.insert(key, receipt)
  Outcome { group, decision, is_repeat: false }
}

fn decide(edit state: State, edit tx: Tx, take sample: Sample) -> Decision {
  coverage = state.shelf.coverage(sample)
  need = need_for(coverage) else return :declined(:nothing_new)
  target = state.shelf.limit - sample.bytes
  if shrink(edit state.shelf, target, pressure_for(coverage.samples)) is not :made {
    return :declined(:no_room)
  }

  id = tx.new_id()
  state.shelf.invite(id, Invitation { sample, need, expires_at: tx.now + invitation_lifetime })
  :invited(id)
}
