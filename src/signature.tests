const generic = GenericCalls { patterns: ["abort", "__assert*"] }

fn id_of(calls: List<Text>) -> SignatureId { signature_of(calls, generic).id() }

test "a pattern is a whole name, unless it ends in a star" {
  expect generic.has("abort") and generic.has("__assert") and generic.has("__assert_fail")
  expect not generic.has("abort_upload") and not generic.has("Abort") and not generic.has("")
  expect not generic.has("my__assert")
}

test "a generic call makes no difference, wherever it is" (inner: List<Text>, outer: List<Text>) {
  expect id_of(inner + ["abort"] + outer) == id_of(inner + outer)
}

test "any other call does" (inner: List<Text>, outer: List<Text>) {
  expect id_of(inner + ["draw"] + outer) != id_of(inner + outer)
}

test "the order of the calls matters, and so does where each name ends" {
  expect id_of(["draw", "main"]) != id_of(["main", "draw"])
  expect id_of(["ab", "c"]) != id_of(["a", "bc"])
  expect id_of(["a\",\"b"]) != id_of(["a", "b"])
}

// Ids are saved, so a new way of making them would split every group in two.
test "ids don't change" {
  expect id_of(["draw", "main"]) == "eb941a9c60c7b05a3aeb373fafbba070"
}
