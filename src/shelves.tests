// A helper for the tests that build a Shelf by hand, with no server.
import server/attachments { fake_file }
import ./shelf { Invitation, Sample, Shelf }

// Invites a dump and stores it. Unless it's given a time, it's newer than those already there.
pub fn add_dump(edit shelf: Shelf, id: Str, sample: Sample, second: Int? = none) {
  now = Moment.from_seconds(second else shelf.dumps.size())
  shelf.invite(id, Invitation { sample, need: :first_dump, expires_at: now })
  expect shelf.store(id, fake_file("x".repeat(sample.bytes)), now)
}
