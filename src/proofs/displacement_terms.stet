// The terms in which claims say what may be displaced, and when a search for room may give up.
part of displacement

// Whether the pressure allows this dump to go, if no other does.
spec fn may_take(shelf: Shelf, sample: Sample, pressure: Pressure) -> Bool {
  min(shelf.dumps_in(sample.group), max_count) > pressure.leave
    and (sample.request is none or pressure.takes_extras)
    and pressure.exempt != sample.group
}

// Each dump is either as it was, or was free to go and has left its group its share.
pub spec fn is_fair(before: Shelf, after: Shelf, pressure: Pressure) -> Bool {
  every id: DumpId {
    if before.dumps.row(id) is some(dump) and after.dumps.row(id) is none {
      after.dumps_in(dump.sample.group) >= pressure.leave
        and may_take(before, dump.sample, pressure)
    } else {
      identical(after.dumps.row(id), before.dumps.row(id))
    }
  }
}

pub spec fn none_gone_fits(before: Shelf, after: Shelf, room: Int) -> Bool {
  every id: DumpId {
    if before.dumps.row(id) is some(dump) and after.dumps.row(id) is none {
      dump.sample.bytes > room
    }
  }
}

// These dumps are all stored, and their groups would keep their shares even if they all went.
spec fn can_spare(shelf: Shelf, chosen: [Candidate], pressure: Pressure) -> Bool {
  every each in chosen {
    shelf.dumps.row(each.id)?.sample == each.sample
      and may_take(shelf, each.sample, pressure)
      and shelf.dumps_in(each.sample.group) - count_in(chosen, each.sample.group) >= pressure.leave
  }
}

spec fn count_in(chosen: [Candidate], group: GroupId) -> Int {
  chosen.count(it => it.sample.group == group)
}

// Whether any dump may be displaced under this pressure. An extra only counts under the utmost,
// since the code uses no other that takes extras.
pub spec fn has_spare(shelf: Shelf, pressure: Pressure) -> Bool {
  any id: DumpId {
    shelf.dumps.row(id) is some(dump)
      and may_take(shelf, dump.sample, pressure)
      and (dump.sample.request is none or pressure == utmost)
  }
}

// NOTES.md's limit on one search. It isn't `max_chosen`, so that a slip in that fails the proofs.
spec fn promised_choices() -> Int { 1_000 }

// Describes a failed search. It made a fair choice of dumps, which leaves `rest`, and went as far
// as it may: it used all its choices, or left no dump to spare.
spec fn gives_up_at(shelf: Shelf, rest: Shelf, pressure: Pressure, reach: Reach) -> Bool {
  is_fair(shelf, rest, pressure)
    and shelf.stored_bytes() - rest.stored_bytes() == reach.bytes
    and if reach.has_more {
      rest.dumps.size() == shelf.dumps.size() - promised_choices()
        and (pressure != utmost or has_spare(rest, utmost))
    } else {
      not shelf.has_true_holdings() or not has_spare(rest, pressure)
    }
}

spec fn can_reach(shelf: Shelf, pressure: Pressure, reach: Reach) -> Bool {
  any rest: Shelf { gives_up_at(shelf, rest, pressure, reach) }
}

// A search can give up with more than `target` bytes still in use.
pub spec fn can_fall_short(shelf: Shelf, target: Int, pressure: Pressure) -> Bool {
  target < 0 or any reach: Reach {
    can_reach(shelf, pressure, reach) and shelf.used - reach.bytes > target
  }
}

// A search under the utmost pressure can use all its choices, and leave another dump to spare.
spec fn can_go_further(shelf: Shelf) -> Bool {
  any reach: Reach { can_reach(shelf, utmost, reach) and reach.has_more }
}

// Each reach that's remembered is one that a search could have now.
pub spec fn has_true_reaches(shelf: Shelf) -> Bool {
  every pressure: Pressure {
    if shelf.failed_searches.recall(pressure) is some(reach) { can_reach(shelf, pressure, reach) }
  }
}
