// The terms in which claims say what a report does to the counts, the invitations and the dumps.
part of intake

// There's one more in the group, and one more under its build. No other count by build has changed.
spec fn has_counted_once(before: Tally, after: Tally, group: GroupId, build: Text) -> Bool {
  after.reports_in(group) == before.reports_in(group) + 1
    and after.reports_of(group, build) == before.reports_of(group, build) + 1
    and after.by_build.differs_only_at(before.by_build, (group, build))
}

spec fn is_in_range(state: State, report: Report) -> Bool {
  0 < report.dump_bytes <= state.shelf.largest_dump
}

// The dump isn't empty, too large or of a retired build.
spec fn is_eligible(state: State, report: Report) -> Bool {
  is_in_range(state, report) and state.retired.row(report.build) is none
}

// A dump that isn't eligible is declined, whatever its group needs.
spec fn is_declined_outright(
  before: State,
  after: State,
  report: Report,
  decision: Decision,
) -> Bool {
  refusal: Refusal = if is_in_range(before, report) {
    :retired_build
  } else if report.dump_bytes == 0 {
    :no_dump
  } else {
    :too_large
  }

  decision == :declined(refusal)
    and identical(after.shelf, before.shelf)
    and identical(after.extras, before.extras)
}

// Any other is invited if it's wanted and fits, and only if it's wanted.
spec fn is_decided_by_need(before: State, after: State, report: Report, outcome: Outcome) -> Bool {
  is_wanted = is_requested(before, outcome.group, report)
    or before.shelf.lacks(outcome.group, report.model, report.build)
  fits = before.shelf.used + report.dump_bytes <= before.shelf.limit
  if outcome.decision is :invited(_) {
    is_wanted and (not fits or identical(after.shelf.dumps, before.shelf.dumps))
  } else {
    outcome.decision == :declined(if is_wanted { :no_room } else { :nothing_new })
      and not (is_wanted and fits)
      and after.shelf.is_same_as(before.shelf)
  }
}

spec fn is_requested(state: State, group: GroupId, report: Report) -> Bool {
  any id: RequestId { would_answer(state, id, group, report) }
}

// Whether this report's dump matches the request, which needs more than it has been promised.
spec fn would_answer(state: State, id: RequestId, group: GroupId, report: Report) -> Bool {
  state.extras.requests.row(id) is some(request)
    and request.group == group
    and (request.model is none or request.model == report.model)
    and (request.build is none or request.build == report.build)
    and state.shelf.invitations.rows_with(it => it.request, id).size() < request.remaining
}

spec fn has_added_invitation(before: Shelf, after: Shelf, id: DumpId) -> Bool {
  before.invitations.row(id) is none and after.invitations.differs_only_at(before.invitations, id)
}

// The sample describes this report's dump, and is an extra just if a request needs it.
spec fn is_sample_of(state: State, sample: Sample, group: GroupId, report: Report) -> Bool {
  sample.group == group
    and sample.model == report.model
    and sample.build == report.build
    and sample.bytes == report.dump_bytes
    and if sample.request is some(request) {
      would_answer(state, request, group, report)
    } else {
      not is_requested(state, group, report)
    }
}

// In a full store a report takes no more than its due, and gets `no_room` only if that can be too
// little.
spec fn takes_its_due(before: State, after: Shelf, report: Report, outcome: Outcome) -> Bool {
  was = before.shelf
  pressure = due_pressure(was, outcome.group, is_requested(before, outcome.group, report))
  is_fair(was, after, pressure)
    and if outcome.decision is :declined(:no_room)
        and was.has_true_holdings()
        and has_true_reaches(was) {
          can_fall_short(was, was.limit - report.dump_bytes, pressure)
        }
}

// What NOTES.md lets a wanted dump displace. Only a group's first may take extras, one that nobody
// requested has to leave each group with as many as its own will have, and one that's requested has
// to leave its own group alone.
spec fn due_pressure(shelf: Shelf, group: GroupId, is_extra: Bool) -> Pressure {
  held = shelf.samples_in(group)
  Pressure {
    leave: if is_extra { 1 } else { held + 1 },
    takes_extras: held == 0,
    exempt: if is_extra and held > 0 { group } else { none },
  }
}

// The group still has every dump that it had.
spec fn has_spared_group(before: Shelf, after: Shelf, group: GroupId) -> Bool {
  every id: DumpId {
    if before.dumps.row(id)?.sample.group == group {
      identical(after.dumps.row(id), before.dumps.row(id))
    }
  }
}
