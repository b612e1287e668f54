// Decides whether a group needs a dump.

// What a group holds, in dumps and invitations, compared with a dump that's on offer.
pub data Coverage { samples: Int, has_model: Bool, has_build: Bool }

// Why a dump is wanted.
pub type Need = first_dump | requested | new_model | new_build

pub fn need_for(coverage: Coverage, is_requested: Bool) -> Need? {
  if coverage.samples == 0 { return :first_dump }
  if is_requested { return :requested }
  if not coverage.has_model { return :new_model }
  if not coverage.has_build { return :new_build }
  none
}
