// What a laptop says about one crash.
import json { Json }
import sha256

pub type Label = Text where 1 <= it.size <= 200

// Sizes stop at a pebibyte, which any JSON reader can hold exactly.
pub const max_bytes = 1 << 50

pub type ByteCount = Int where 0 <= it <= max_bytes
pub type DumpSize = Int where 1 <= it <= max_bytes

// The laptop chooses `id`, and sends the same one when it retries. `calls` has the innermost call
// first, and is empty if the stack couldn't be read. `dump_bytes` is 0 if there's no dump.
pub data Report { id: Label, model: Label, build: Label, calls: List<Text>, dump_bytes: ByteCount }
pub Report is Json

pub type Fingerprint = [u8; 32]

// Tells a retry from another crash that reuses an id. Fingerprints are saved, so this lists the
// fields, and one that's added to Report won't change them.
pub fn Report.fingerprint(self) -> Fingerprint {
  sha256.sha256(json.encode((@model, @build, @calls, @dump_bytes)))
}
