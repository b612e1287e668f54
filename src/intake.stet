// Counts each report, and decides whether to invite its dump.
part proofs/intake_terms

import error
import server/saved_state { Tx }
import ./displacement { can_fall_short, has_true_reaches, is_fair, none_gone_fits, shrink }
import ./extras { RequestId }
import ./pressure { Pressure, pressure_for, utmost }
import ./report { Fingerprint, Report }
import ./signature { GenericCalls, Signature, SignatureId, signature_of }
import ./shelf { DumpId, Invitation, Sample, Shelf, counts_are_of_rows }
import ./state { Decision, Receipt, Refusal, State }
import ./tally { GroupId, Tally }
import ./variety { need_for }

// An upload has to finish within this time.
pub const invitation_lifetime = 6h

// A report with its hashes, which are worked out before the change so that no other writer waits
// for them.
pub data Crash {
  report: Report,
  fingerprint: Fingerprint,
  signature: Signature,
  signature_id: SignatureId,
}

pub fn Crash.new(take report: Report, generic: GenericCalls) -> Crash {
  signature = signature_of(report.calls, generic)
  Crash { fingerprint: report.fingerprint(), signature_id: signature.id(), signature, report }
}

pub data Outcome { group: GroupId, decision: Decision, is_repeat: Bool }

// Counts a new report and decides on its dump. A repeat changes nothing, and gets the decision that
// was made the first time.
pub fn record(edit state: State, edit tx: Tx, crash: Crash) -> Outcome {
  spec was = old state
  spec name = ((old tx).user_id, crash.report.id)
  spec is_known = was.receipts.row(name) is not none

  // Counting.
  claim if is_known { identical(state, was) } else { succeeds }
  claim if succeeds { result.is_repeat == is_known }
  claim if succeeds and not is_known {
    state.receipts.row(name) is not none
      and has_counted_once(was.tally, state.tally, result.group, crash.report.build)
  }

  // Declining or inviting.
  claim if not is_eligible(was, crash.report) { shrink never called }
  claim if succeeds and not is_known and not is_eligible(was, crash.report) {
    is_declined_outright(was, state, crash.report, result.decision)
  }

  claim if succeeds and not is_known and is_eligible(was, crash.report) {
    is_decided_by_need(was, state, crash.report, result)
  }

  claim if succeeds and not is_known and result.decision is :invited(id) {
    has_added_invitation(was.shelf, state.shelf, id)
      and state.shelf.invitations.row(id)?.sample is some(due)
      and due.laptop == (old tx).user_id
      and is_sample_of(was, due, result.group, crash.report)
  }

  // Displacing.
  claim if succeeds and not is_known { takes_its_due(was, state.shelf, crash.report, result) }
  claim if succeeds { has_spared_group(was.shelf, state.shelf, result.group) }

  // The proofs of `State.rules` rest on these. It touches only its own receipt and bucket, and
  // displaces only spare dumps that no longer fit.
  spec bucket = crash.signature_id
  claim state.receipts.differs_only_at(was.receipts, name)
  claim state.tally.buckets.differs_only_at(was.tally.buckets, bucket)
  claim if not is_known {
    counted = was.tally.buckets.row(bucket)?.reports else 0
    state.receipts.row(name)?.signature == bucket
      and state.tally.buckets.row(bucket)?.reports == counted + 1
  }

  claim if was.tally.adds_up() { state.tally.adds_up() }
  claim if was.shelf.has_true_holdings() { state.shelf.has_true_holdings() }
  claim if has_true_reaches(was.shelf) { has_true_reaches(state.shelf) }
  claim is_fair(was.shelf, state.shelf, utmost)
  claim none_gone_fits(was.shelf, state.shelf, state.shelf.limit - state.shelf.used)
  claim if was.shelf.is_within_limit() { state.shelf.is_within_limit() }

  report = crash.report
  key = (tx.user_id, report.id)
  if state.receipts.get(key) is some(receipt) {
    if receipt.fingerprint != crash.fingerprint {
      fail error.conflict("Another report has this id.", code: "id_reused")
    }

    group = state.tally.group_of(receipt.signature) else panic("a receipt's bucket exists")
    return Outcome { group, decision: receipt.decision, is_repeat: true }
  }

  group = state.tally.count(crash.signature_id, crash.signature, report.build, tx.now)

  // The claim on buckets is slow to prove without this.
  prove state.tally.buckets.differs_only_at(was.tally.buckets, bucket)
  proof counts_are_of_rows(state.shelf, group)
  decision = decide(edit state, edit tx, group, report)
  receipt = Receipt { fingerprint: crash.fingerprint, signature: crash.signature_id, decision }
  state.receipts.insert(key, receipt)
  Outcome { group, decision, is_repeat: false }
}

fn decide(edit state: State, edit tx: Tx, group: GroupId, report: Report) -> Decision {
  if report.dump_bytes == 0 { return :declined(:no_dump) }
  if report.dump_bytes > state.shelf.largest_dump { return :declined(:too_large) }
  if state.retired.has(report.build) { return :declined(:retired_build) }

  sample = Sample {
    group,
    laptop: tx.user_id,
    model: report.model,
    build: report.build,
    bytes: report.dump_bytes,
    request: request_for(state, group, report),
  }

  invite_if_needed(edit state, edit tx, sample)
}

// Finds the oldest request that this report's dump would answer, and that isn't already waiting for
// all the dumps that it needs.
fn request_for(state: State, group: GroupId, report: Report) -> RequestId? {
  claim if result is some(found) {
    would_answer(state, found, group, report)
  } else {
    every other: RequestId { not would_answer(state, other, group, report) }
  }

  for row in state.extras.requests.all_with_key(it => it.group, group) {
    (id, request) = (row.key(), row.value())
    promised = state.shelf.invitations.count_by(it => it.request, id)
    if promised < request.remaining and request.accepts(report.model, report.build) { return id }
  }

  none
}

// Invites the dump if its group needs it, and there is room or room can be made.
fn invite_if_needed(edit state: State, edit tx: Tx, sample: Sample) -> Decision {
  spec is_wanted =
    sample.is_extra() or (old state).shelf.lacks(sample.group, sample.model, sample.build)
  spec fits = (old state).shelf.used + sample.bytes <= (old state).shelf.limit
  claim if result is :invited(_) { is_wanted } else { state.shelf.is_same_as(old state.shelf) }
  claim if is_wanted and fits {
    result is :invited(_) and identical(state.shelf.dumps, old state.shelf.dumps)
  }

  spec due = due_pressure((old state).shelf, sample.group, sample.is_extra())
  claim is_fair((old state).shelf, state.shelf, due)
  claim if result is :declined(:no_room)
      and (old state).shelf.has_true_holdings()
      and has_true_reaches((old state).shelf) {
    can_fall_short((old state).shelf, (old state).shelf.limit - sample.bytes, due)
  }

  coverage = state.shelf.coverage(sample)
  need = need_for(coverage, sample.is_extra()) else return :declined(:nothing_new)
  target = state.shelf.limit - sample.bytes
  pressure = pressure_for(need, sample.group, coverage.samples)
  if shrink(edit state.shelf, target, pressure) is not :fits { return :declined(:no_room) }

  id = tx.new_id()
  state.shelf.invite(id, Invitation { sample, need, expires_at: tx.now + invitation_lifetime })
  :invited(id)
}
