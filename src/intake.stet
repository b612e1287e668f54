// Counts each report, and decides whether to invite its dump.
import error
import server/saved_state { Tx }
import ./displacement { can_fall_short, has_true_reaches, is_fair, none_gone_fits, shrink }
import ./extras { RequestId }
import ./pressure { Pressure, pressure_for, utmost }
import ./report { Fingerprint, Report }
import ./signature { GenericCalls, Signature, SignatureId, signature_of }
import ./shelf { DumpId, Invitation, Sample, Shelf, counts_are_of_rows }
import ./state { Decision, Receipt, Refusal, State }
import ./tally { GroupId }
import ./variety { need_for }

// An upload has to finish within this time.
pub const invitation_lifetime = 6h

// A report with its hashes, which are worked out before the change so that no other writer waits
// for them.
pub data Crash {
  report: Report,
  fingerprint: Fingerprint,
  signature: Signature,
  signature_id: SignatureId,
}

pub fn Crash.new(take report: Report, generic: GenericCalls) -> Crash {
  signature = signature_of(report.calls, generic)
  Crash { fingerprint: report.fingerprint(), signature_id: signature.id(), signature, report }
}

pub data Outcome { group: GroupId, decision: Decision, is_repeat: Bool }

// Counts a new report and decides on its dump. A repeat changes nothing, and gets the decision that
// was made the first time.
pub fn record(edit state: State, edit tx: Tx, crash: Crash) -> Outcome {
  spec name = ((old tx).user_id, crash.report.id)
  spec is_known = (old state).receipts.row(name) is not none
  claim if is_known { identical(state, old state) } else { succeeds }
  claim if succeeds { result.is_repeat == is_known }
  claim if succeeds and not is_known {
    state.receipts.row(name) is not none
      and state.tally.reports_in(result.group) == (old state).tally.reports_in(result.group) + 1
  }

  // It also adds one under its group and build, and changes no other count by build.
  claim if succeeds and not is_known {
    (was, build) = ((old state).tally, crash.report.build)
    state.tally.reports_of(result.group, build) == was.reports_of(result.group, build) + 1
      and state.tally.by_build.differs_only_at(was.by_build, (result.group, build))
  }

  // A dump that's empty, too large or of a retired build is declined whatever its group needs, with
  // no search for room.
  spec is_in_range = 0 < crash.report.dump_bytes <= (old state).shelf.largest_dump
  spec is_eligible = is_in_range and (old state).retired.row(crash.report.build) is none
  claim if not is_eligible { shrink never called }
  claim if succeeds and not is_known and not is_eligible {
    refusal: Refusal = if is_in_range {
      :retired_build
    } else if crash.report.dump_bytes == 0 {
      :no_dump
    } else {
      :too_large
    }

    result.decision == :declined(refusal)
      and identical(state.shelf, (old state).shelf)
      and identical(state.extras, (old state).extras)
  }

  // Any other is invited if it's wanted and fits, and only if it's wanted.
  claim if succeeds and not is_known and is_eligible {
    (was, offered) = (old state, crash.report)
    is_requested = any id: RequestId { would_answer(was, id, result.group, offered) }
    is_wanted = is_requested or was.shelf.lacks(result.group, offered.model, offered.build)
    fits = was.shelf.used + offered.dump_bytes <= was.shelf.limit
    if result.decision is :invited(_) {
      is_wanted and (not fits or identical(state.shelf.dumps, was.shelf.dumps))
    } else {
      result.decision == :declined(if is_wanted { :no_room } else { :nothing_new })
        and not (is_wanted and fits)
        and state.shelf.is_same_as(was.shelf)
    }
  }

  // In a full store it takes no more than its due, and gets `no_room` only if that can be too
  // little.
  claim if succeeds and not is_known {
    was = old state
    is_requested = any id: RequestId { would_answer(was, id, result.group, crash.report) }
    pressure = due_pressure(was.shelf, result.group, is_requested)
    is_fair(was.shelf, state.shelf, pressure)
      and if result.decision is :declined(:no_room)
          and was.shelf.has_true_holdings()
          and has_true_reaches(was.shelf) {
            can_fall_short(was.shelf, was.shelf.limit - crash.report.dump_bytes, pressure)
          }
  }

  // Whatever is decided, the report's own group keeps every dump that it has.
  claim if succeeds {
    every id: DumpId {
      if (old state).shelf.dumps.row(id)?.sample.group == result.group {
        identical(state.shelf.dumps.row(id), (old state).shelf.dumps.row(id))
      }
    }
  }

  // The invitation is for this laptop and this dump, and is an extra just if a request needs it.
  claim if succeeds and not is_known and result.decision is :invited(id) {
    (was, offered) = (old state, crash.report)
    was.shelf.invitations.row(id) is none
      and state.shelf.invitations.differs_only_at(was.shelf.invitations, id)
      and state.shelf.invitations.row(id)?.sample is some(due)
      and due.group == result.group
      and due.laptop == (old tx).user_id
      and due.model == offered.model
      and due.build == offered.build
      and due.bytes == offered.dump_bytes
      and if due.request is some(request) {
        would_answer(was, request, result.group, offered)
      } else {
        every request: RequestId { not would_answer(was, request, result.group, offered) }
      }
  }

  // The proofs of `State.rules` rest on these. It touches only its own receipt and bucket, and
  // displaces only spare dumps that no longer fit.
  spec bucket = crash.signature_id
  claim state.receipts.differs_only_at((old state).receipts, name)
  claim state.tally.buckets.differs_only_at((old state).tally.buckets, bucket)
  claim if not is_known {
    counted = (old state).tally.buckets.row(bucket)?.reports else 0
    state.receipts.row(name)?.signature == bucket
      and state.tally.buckets.row(bucket)?.reports == counted + 1
  }

  claim if (old state).tally.adds_up() { state.tally.adds_up() }
  claim if (old state).shelf.has_true_holdings() { state.shelf.has_true_holdings() }
  claim if has_true_reaches((old state).shelf) { has_true_reaches(state.shelf) }
  claim is_fair((old state).shelf, state.shelf, utmost)
  claim none_gone_fits((old state).shelf, state.shelf, state.shelf.limit - state.shelf.used)
  claim if (old state).shelf.is_within_limit() { state.shelf.is_within_limit() }

  report = crash.report
  key = (tx.user_id, report.id)
  if state.receipts.get(key) is some(receipt) {
    if receipt.fingerprint != crash.fingerprint {
      fail error.conflict("Another report has this id.", code: "id_reused")
    }

    group = state.tally.group_of(receipt.signature) else panic("a receipt's bucket exists")
    return Outcome { group, decision: receipt.decision, is_repeat: true }
  }

  group = state.tally.count(crash.signature_id, crash.signature, report.build, tx.now)

  // The claim on buckets is slow to prove without this.
  prove state.tally.buckets.differs_only_at((old state).tally.buckets, bucket)
  proof counts_are_of_rows(state.shelf, group)
  decision: Decision = if report.dump_bytes == 0 {
    :declined(:no_dump)
  } else if report.dump_bytes > state.shelf.largest_dump {
    :declined(:too_large)
  } else if state.retired.has(report.build) {
    :declined(:retired_build)
  } else {
    sample = Sample {
      group,
      laptop: tx.user_id,
      model: report.model,
      build: report.build,
      bytes: report.dump_bytes,
      request: request_for(state, group, report),
    }

    decide(edit state, edit tx, sample)
  }

  receipt = Receipt { fingerprint: crash.fingerprint, signature: crash.signature_id, decision }
  state.receipts.insert(key, receipt)
  Outcome { group, decision, is_repeat: false }
}

// What NOTES.md lets a wanted dump displace. Only a group's first may take extras, one that nobody
// requested has to leave each group with as many as its own will have, and one that's requested has
// to leave its own group alone.
spec fn due_pressure(shelf: Shelf, group: GroupId, is_requested: Bool) -> Pressure {
  held = shelf.samples_in(group)
  Pressure {
    leave: if is_requested { 1 } else { held + 1 },
    takes_extras: held == 0,
    exempt: if is_requested and held > 0 { group } else { none },
  }
}

// Whether this report's dump matches the request, which needs more than it has been promised.
spec fn would_answer(state: State, id: RequestId, group: GroupId, report: Report) -> Bool {
  state.extras.requests.row(id) is some(request)
    and request.group == group
    and (request.model is none or request.model == report.model)
    and (request.build is none or request.build == report.build)
    and state.shelf.invitations.rows_with(it => it.request, id).size() < request.remaining
}

// Finds the oldest request that this report's dump would answer, and that isn't already waiting for
// all the dumps that it needs.
fn request_for(state: State, group: GroupId, report: Report) -> RequestId? {
  claim if result is some(found) {
    would_answer(state, found, group, report)
  } else {
    every other: RequestId { not would_answer(state, other, group, report) }
  }

  for row in state.extras.requests.all_with_key(it => it.group, group) {
    (id, request) = (row.key(), row.value())
    promised = state.shelf.invitations.count_by(it => it.request, id)
    if promised < request.remaining and request.accepts(report.model, report.build) { return id }
  }

  none
}

fn decide(edit state: State, edit tx: Tx, sample: Sample) -> Decision {
  spec is_wanted =
    sample.is_extra() or (old state).shelf.lacks(sample.group, sample.model, sample.build)
  spec fits = (old state).shelf.used + sample.bytes <= (old state).shelf.limit
  claim if result is :invited(_) { is_wanted } else { state.shelf.is_same_as(old state.shelf) }
  claim if is_wanted and fits {
    result is :invited(_) and identical(state.shelf.dumps, old state.shelf.dumps)
  }

  spec due = due_pressure((old state).shelf, sample.group, sample.is_extra())
  claim is_fair((old state).shelf, state.shelf, due)
  claim if result is :declined(:no_room)
      and (old state).shelf.has_true_holdings()
      and has_true_reaches((old state).shelf) {
    can_fall_short((old state).shelf, (old state).shelf.limit - sample.bytes, due)
  }

  coverage = state.shelf.coverage(sample)
  need = need_for(coverage, sample.is_extra()) else return :declined(:nothing_new)
  target = state.shelf.limit - sample.bytes
  pressure = pressure_for(need, sample.group, coverage.samples)
  if shrink(edit state.shelf, target, pressure) is not :fits { return :declined(:no_room) }

  id = tx.new_id()
  state.shelf.invite(id, Invitation { sample, need, expires_at: tx.now + invitation_lifetime })
  :invited(id)
}
