// Reduces a report's calls to those that say where it crashed.
import codec
import json
import sha256

// The calls that turn up in all sorts of crashes. A pattern is a function's whole name, or the
// start of one followed by `*`.
pub data GenericCalls { patterns: List<Text> }

pub const usual_generic_calls = GenericCalls {
  patterns: [
    "abort",
    "raise",
    "panic",
    "__assert*",
    "__stack_chk_fail",
    "__pthread_kill*",
    "pthread_kill",
    "_sigtramp",
    "__restore_rt",
    "__cxa_throw",
    "std::terminate",
    "malloc",
    "calloc",
    "realloc",
    "free",
    "memcpy",
    "memmove",
    "memset",
    "strlen",
    "start_thread",
    "__libc_start_*",
    "_start",
  ],
}

fn GenericCalls.has(self, call: Str) -> Bool {
  @patterns.any(pattern => {
    if pattern.strip_suffix("*") is some(start) { call.starts_with(start) } else { call == pattern }
  })
}

// Reports with the same signature belong to the same group.
pub data Signature { calls: List<Text> }

pub type SignatureId = Text

pub fn signature_of(calls: [Text], generic: GenericCalls) -> Signature {
  claim result.calls == calls.filter(call => not generic.has(call))

  Signature { calls: calls.filter(call => not generic.has(call)) }
}

// The calls are hashed as JSON, so that ["ab", "c"] and ["a", "bc"] differ.
pub fn Signature.id(self) -> SignatureId { codec.hex(sha256.sha256(json.encode(@calls))[..16]) }
