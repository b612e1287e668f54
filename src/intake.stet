// What happens to a report when it arrives.
import error
import ./report { Fingerprint, Report }
import ./signature { GenericCalls, Signature, SignatureId, signature_of }
import ./state { Receipt, State }
import ./tally { GroupId }

// A report with its hashes, which are worked out before the change so that no other writer waits
// for them.
pub data Crash {
  report: Report,
  fingerprint: Fingerprint,
  signature: Signature,
  signature_id: SignatureId,
}

pub fn Crash.new(take report: Report, generic: GenericCalls) -> Crash {
  signature = signature_of(report.calls, generic)
  Crash { fingerprint: report.fingerprint(), signature_id: signature.id(), signature, report }
}

pub data Outcome { group: GroupId, is_repeat: Bool }

pub fn record(edit state: State, laptop: Str, crash: Crash, now: Moment) -> Outcome {
  key = (laptop, crash.report.id)
  if state.receipts.get(key) is some(receipt) {
    if receipt.fingerprint != crash.fingerprint {
      fail error.conflict("Another report has this id.", code: "id_reused")
    }

    group = state.tally.group_of(receipt.signature) else panic("a receipt's bucket exists")
    return Outcome { group, is_repeat: true }
  }

  group = state.tally.count(crash.signature_id, crash.signature, now)
  receipt = Receipt { fingerprint: crash.fingerprint, signature: crash.signature_id }
  state.receipts.insert(key, receipt)
  Outcome { group, is_repeat: false }
}
