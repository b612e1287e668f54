// Says which dumps a search for room may take.
import ./tally { GroupId }
import ./variety { Need }

// How hard to press for room. A group gives up a dump only if it has more than `leave`, and isn't
// `exempt`.
pub data Pressure { leave: Int, takes_extras: Bool = false, exempt: GroupId? = none }
  where leave >= 1

// Takes any dump but a group's only one.
pub const utmost = Pressure { leave: 1, takes_extras: true }

pub fn pressure_for(need: Need, group: GroupId, samples_held: Int) -> Pressure {
  match need {
    :first_dump => utmost
    :requested => Pressure { leave: 1, exempt: group }

    // A group that gives way is left with at least as many as the group that it gives way to, so
    // two groups never take turns at displacing each other, and none gives way to itself.
    :new_model | :new_build => Pressure { leave: samples_held + 1 }
  }
}
