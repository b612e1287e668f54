// Remembers the searches for room that have failed. Such a search displaces nothing, so each report
// of a burst would otherwise repeat it.
import server/store
import ./pressure { Pressure }
import ./tally { GroupId }

// How far a search got before it gave up: the size of all that it chose, and whether more was
// spare. The choices depend only on the pressure and the stored dumps, and not on how much room is
// wanted, so any search for more would end there too.
pub data Reach { bytes: Int, has_more: Bool }

// A Pressure without its optional, which a table's key can't have.
data PressureKey { leave: Int, takes_extras: Bool, has_exempt: Bool, exempt: GroupId }
PressureKey is Ordered

fn key_of(pressure: Pressure) -> PressureKey {
  PressureKey {
    leave: pressure.leave,
    takes_extras: pressure.takes_extras,
    has_exempt: pressure.exempt is not none,
    exempt: pressure.exempt else "",
  }
}

pub type FailedSearches { reaches: store.Table<PressureKey, Reach, store.Unsaved> = store.Table() }
pub FailedSearches is store.Tables { may edit }

pub fn FailedSearches.new() -> FailedSearches { FailedSearches {} }

pub fn FailedSearches.recall(self, pressure: Pressure) -> Reach? { @reaches.get(key_of(pressure)) }

pub fn FailedSearches.remember(edit self, pressure: Pressure, reach: Reach) {
  @reaches.put(key_of(pressure), reach)
}

// Call this whenever the stored dumps change, since a search might then get further.
pub fn FailedSearches.forget_all(edit self) { @reaches.clear() }
