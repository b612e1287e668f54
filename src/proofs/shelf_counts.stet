// Lemmas that tie a group's counts to its rows.
part of shelf

pub proof fn counts_are_of_rows(shelf: Shelf, group: GroupId) {
  spec rows = shelf.dumps.contents().entry_list()
  claim shelf.dumps_in(group) == rows.sum(it => if it.value.sample.group == group { 1 } else { 0 })
  claim 0 <= shelf.ordinary_in(group) <= shelf.dumps_in(group)
  claim (shelf.dumps_in(group) > 0) == any id: DumpId { shelf.dumps.row(id)?.sample.group == group }
  claim (shelf.ordinary_in(group) > 0) == any id: DumpId {
    shelf.dumps.row(id) is some(dump) and dump.sample.group == group and dump.sample.request is none
  }

  prove shelf.ordinary_in(group)
    == rows.sum(it => if it.value.sample.group == group and it.value.sample.request is none {
      1
    } else {
      0
    })

  prove shelf.ordinary_in(group)
    == rows.count(it => it.value.sample.group == group and it.value.sample.request is none)
  prove shelf.dumps_in(group) == rows.sum(it => if it.value.sample.group == group { 1 } else { 0 })
  prove shelf.dumps_in(group) == rows.count(it => it.value.sample.group == group)
  prove every row in rows { shelf.dumps.row(row.key) == row.value }
  prove every id: DumpId {
    if shelf.dumps.row(id) is some(dump) {
      any row in rows { row.value == dump }
    }
  }
}

proof fn index_counts_rows(
  indexed: SpecMap<DumpId, Dump>,
  dumps: SpecMap<DumpId, Dump>,
  group: GroupId,
) {
  require every id: DumpId { indexed.has(id) == (dumps.get(id)?.sample.group == group) }
  decreases dumps.size()
  claim indexed.size()
    == dumps.entry_list().sum(it => if it.value.sample.group == group { 1 } else { 0 })

  if dumps.entry_list().first() is some(first) {
    index_counts_rows(indexed.without(first.key), dumps.without(first.key), group)
  } else if indexed.entry_list().first() is some(stray) {
    // With no dumps left, an entry in the index would break the `require`.
    prove indexed.has(stray.key)
  }
}

// Any dumps that have changed groups since `before` went between these two.
spec fn Shelf.has_moved_counts(self, before: Shelf, source: GroupId, target: GroupId) -> Bool {
  @dumps_in(source) + @dumps_in(target) == before.dumps_in(source) + before.dumps_in(target)
    and @ordinary_in(source) + @ordinary_in(target)
      == before.ordinary_in(source) + before.ordinary_in(target)
    and every other: GroupId {
      other == source
        or other == target
        or (@dumps_in(other) == before.dumps_in(other)
          and @ordinary_in(other) == before.ordinary_in(other))
    }
}
