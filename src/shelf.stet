// The room that dumps and invitations take up under the storage limit.
part proofs/shelf_counts

import server/attachments
import server/store
import ./extras { RequestId }
import ./failed_searches { FailedSearches }
import ./report { ByteCount, DumpSize, Label, max_bytes }
import ./tally { GroupId, after_merge }
import ./variety { Coverage, Need }

// An invitation's id, which its dump keeps.
pub type DumpId = Text

// Describes a dump, whether it's stored or still to come. `request` is the engineer's request that
// it answers.
pub data Sample {
  group: GroupId,
  laptop: Text,
  model: Label,
  build: Label,
  bytes: DumpSize,
  request: RequestId? = none,
}

pub fn Sample.is_extra(self) -> Bool { @request is not none }

pub spec fn Sample.merged(self, source: GroupId, target: GroupId) -> Sample {
  Sample { ..self, group: after_merge(@group, source, target) }
}

pub data Invitation { sample: Sample, need: Need, expires_at: Moment }

pub fn Invitation.is_open(self, now: Moment) -> Bool { now < @expires_at }

pub data InvitationIndexes {
  group: store.Index<GroupId>,
  model: store.Index<(GroupId, Text)>,
  build: store.Index<(GroupId, Text)>,
  build_alone: store.Index<Text>,
  request: store.Index<RequestId>,
  expires: store.Due,
}

pub InvitationIndexes is store.Indexes<DumpId, Invitation> {
  fn add_keys(edit self, _id: DumpId, invitation: Invitation) {
    sample = invitation.sample
    @group.add(sample.group)
    @model.add((sample.group, sample.model))
    @build.add((sample.group, sample.build))
    @build_alone.add(sample.build)
    if sample.request is some(id) { @request.add(id) }
    @expires.add(invitation.expires_at)
  }
}

pub data Dump { sample: Sample, file: attachments.File, stored_at: Moment }
  where file.blob.size == sample.bytes

pub data DumpIndexes {
  group: store.Index<GroupId>,
  model: store.Index<(GroupId, Text)>,
  build: store.Index<(GroupId, Text)>,
  build_alone: store.Index<Text>,             // It also totals each build's bytes.
  turn: store.Index<(GroupId, Int, Moment)>,  // A group's dumps by age, but with its extras last.
}

pub DumpIndexes is store.Indexes<DumpId, Dump> {
  fn add_keys(edit self, _id: DumpId, dump: Dump) {
    sample = dump.sample
    @group.add(sample.group)
    @model.add((sample.group, sample.model))
    @build.add((sample.group, sample.build))
    @build_alone.add_amount(sample.build, sample.bytes)
    @turn.add((sample.group, if sample.is_extra() { 1 } else { 0 }, dump.stored_at))
  }
}

// How many dumps a group has, and how many of those are extras. It's kept so that the group that
// gives way next can be found by an index.
pub data Holding { dumps: Int = 0, extras: Int = 0 }

// The groups that have a dump to spare, by their number of dumps. Those with only extras are
// lowest.
pub data HoldingIndexes { crowding: store.Index<(Int, Int)> }

pub HoldingIndexes is store.Indexes<GroupId, Holding> {
  fn add_keys(edit self, _group: GroupId, holding: Holding) {
    tier = if holding.extras < holding.dumps { 1 } else { 0 }
    if holding.dumps > 1 { @crowding.add((tier, holding.dumps)) }
  }
}

// `used` is the size of all the dumps and invitations. The limit is 0 until it's been set.
// `largest_dump` only bounds invitations as they go out or grow, so a dump that's held may be
// larger. `deletions` counts the dumps that were deleted by id, and `retired_deletions` those that
// retiring deleted. With `last_deleted`, they let the rules tell those from displaced ones.
pub type Shelf {
  pub limit: ByteCount = 0,
  pub largest_dump: DumpSize = max_bytes,
  pub used: ByteCount = 0,
  pub readonly deletions: Int = 0,
  pub readonly last_deleted: DumpId? = none,
  pub readonly retired_deletions: Int = 0,
  pub invitations: store.Table<DumpId, Invitation, store.InMemory, InvitationIndexes> =
    store.Table(),
  pub dumps: store.Table<DumpId, Dump, store.InMemory, DumpIndexes> = store.Table(),
  pub holdings: store.Table<GroupId, Holding, store.InMemory, HoldingIndexes> = store.Table(),

  // These are only true of the dumps as they are. So each method that stores, removes or moves a
  // dump forgets them, or a report could get `no_room` when there now is some.
  pub failed_searches: FailedSearches = FailedSearches(),
}

pub Shelf is store.Tables { retired_deletions as "cleared" }

pub fn Shelf.new(limit: ByteCount = 0) -> Shelf { Shelf { limit } }

// The one dump that a change has deleted, if it has deleted any. If it has deleted several, the
// others count as displaced.
pub fn Shelf.deleted_since(self, before: Shelf) -> DumpId? {
  if @deletions == before.deletions { none } else { @last_deleted }
}

// Nothing that's saved has changed.
pub spec fn Shelf.is_same_as(self, before: Shelf) -> Bool {
  identical(self, Shelf { ..before, failed_searches: @failed_searches })
}

pub spec fn Shelf.stored_bytes(self) -> Int { @dumps.sum(it => it.sample.bytes) }

// The sizes of the rows themselves fit in the limit, and not just the running total.
pub spec fn Shelf.is_within_limit(self) -> Bool {
  @dumps.sum(it => it.sample.bytes) + @invitations.sum(it => it.sample.bytes) == @used
    and @used <= @limit
}

// The store counts rows no further than this.
pub const max_count = 1 << 50

pub fn Shelf.dump_count(self, group: GroupId) -> Int {
  claim result == min(@dumps_in(group), max_count)

  count = @dumps.count_by(it => it.group, group)
  spec indexed = @dumps.rows_with(it => it.group, group)
  prove every id: DumpId { indexed.has(id) == (@dumps.row(id)?.sample.group == group) }
  proof index_counts_rows(indexed, @dumps.contents(), group)
  proof counts_are_of_rows(self, group)
  count
}

pub spec fn Shelf.dumps_in(self, group: GroupId) -> Int {
  @dumps.sum(it => if it.sample.group == group { 1 } else { 0 })
}

// The group's dumps that aren't extras.
pub spec fn Shelf.ordinary_in(self, group: GroupId) -> Int {
  @dumps.sum(it => if it.sample.group == group and it.sample.request is none { 1 } else { 0 })
}

// The counts that lead to a spare dump agree with the dumps themselves.
pub spec fn Shelf.has_true_holdings(self) -> Bool {
  every group: GroupId {
    holding = @holdings.row(group) else Holding {}
    holding.dumps == @dumps_in(group) and holding.dumps - holding.extras == @ordinary_in(group)
  }
}

// The group's dumps and invitations.
pub spec fn Shelf.samples_in(self, group: GroupId) -> Int {
  min(@dumps_in(group), max_count)
    + min(@invitations.rows_with(it => it.group, group).size(), max_count)
}

// These two say what's held in terms of the rows alone, so that a slip in an index can't fool them.
pub spec fn Shelf.holds_model(self, group: GroupId, model: Label) -> Bool {
  any id: DumpId {
    (@dumps.row(id) is some(dump) and dump.sample.group == group and dump.sample.model == model)
      or (@invitations.row(id) is some(due)
        and due.sample.group == group
        and due.sample.model == model)
  }
}

pub spec fn Shelf.holds_build(self, group: GroupId, build: Label) -> Bool {
  any id: DumpId {
    (@dumps.row(id) is some(dump) and dump.sample.group == group and dump.sample.build == build)
      or (@invitations.row(id) is some(due)
        and due.sample.group == group
        and due.sample.build == build)
  }
}

pub spec fn Shelf.lacks(self, group: GroupId, model: Label, build: Label) -> Bool {
  not @holds_model(group, model) or not @holds_build(group, build)
}

// An invitation counts as held, so that a burst of one crash doesn't bring a burst of uploads.
pub fn Shelf.coverage(self, sample: Sample) -> Coverage {
  claim result.has_model == @holds_model(sample.group, sample.model)
  claim result.has_build == @holds_build(sample.group, sample.build)
  claim result.samples == @samples_in(sample.group)
  claim if result.samples == 0 { not result.has_model }

  group = sample.group
  model = (group, sample.model)
  build = (group, sample.build)
  Coverage {
    samples: @dump_count(group) + @invitations.count_by(it => it.group, group),
    has_model: @dumps.count_by(it => it.model, model) > 0
      or @invitations.count_by(it => it.model, model) > 0,
    has_build: @dumps.count_by(it => it.build, build) > 0
      or @invitations.count_by(it => it.build, build) > 0,
  }
}

// Reserves room for a dump.
pub fn Shelf.invite(edit self, id: DumpId, take invitation: Invitation) {
  require @used + invitation.sample.bytes <= @limit

  @used += invitation.sample.bytes
  @invitations.insert(id, invitation)
}

// Changes the room that an invitation reserves.
pub fn Shelf.resize(edit self, id: DumpId, bytes: DumpSize) {
  var invitation = @invitations.get(id) else panic("the invitation is outstanding")
  @used += bytes - invitation.sample.bytes
  invitation.sample.bytes = bytes
  @invitations.put(id, invitation)
}

// Puts a dump in the room that its invitation reserved. Returns false, and changes nothing, if it's
// of another size.
pub fn Shelf.store(edit self, id: DumpId, take file: attachments.File, now: Moment) -> Bool {
  claim if (old self).has_true_holdings() { @has_true_holdings() }

  invitation = @invitations.get(id) else panic("the invitation is outstanding")
  if file.blob.size != invitation.sample.bytes { return false }
  @invitations.remove(id)
  @dumps.insert(id, Dump { sample: invitation.sample, file, stored_at: now })
  @add_to_holding(invitation.sample, 1)
  @failed_searches.forget_all()
  true
}

// Frees the room of an invitation that has lapsed or is withdrawn.
pub fn Shelf.release(edit self, id: DumpId) {
  invitation = @invitations.get(id) else panic("the invitation is outstanding")
  @used -= invitation.sample.bytes
  @invitations.remove(id)
}

// Removes a stored dump. Its file goes once the change is saved.
pub fn Shelf.discard(edit self, id: DumpId) {
  claim if (old self).has_true_holdings() { @has_true_holdings() }

  dump = @dumps.get(id) else panic("the dump is stored")
  @used -= dump.sample.bytes
  @dumps.remove(id)
  proof counts_are_of_rows(self, dump.sample.group)
  @add_to_holding(dump.sample, -1)
  @failed_searches.forget_all()
}

// Removes a dump at the administrator's word, even if it's its group's only one.
pub fn Shelf.delete(edit self, id: DumpId) {
  @discard(id)
  @deletions += 1
  @last_deleted = id
}

// Removes a dump because its build is retired. A change that does this can displace none.
pub fn Shelf.delete_retired(edit self, id: DumpId) {
  @discard(id)
  @retired_deletions += 1
}

// Moves a group's dumps and invitations to another group. They're all kept, even if some are now
// alike, until their room is needed.
pub fn Shelf.merge(edit self, source: GroupId, target: GroupId) {
  require source != target
  claim @has_merged_dumps(old self, source, target)
  claim @has_merged_invitations(old self, source, target)
  claim @limit == old @limit and @used == old @used and @deletions == old @deletions
  claim if (old self).has_true_holdings() { @has_true_holdings() }

  @move_invitations(source, target)
  @move_dumps(source, target)
  @failed_searches.forget_all()
}

// It has the same dumps as `before`. Those of `source` are in `target`, and nothing else about any
// of them has changed.
pub spec fn Shelf.has_merged_dumps(self, before: Shelf, source: GroupId, target: GroupId) -> Bool {
  every id: DumpId {
    if before.dumps.row(id) is some(was) {
      @dumps.row(id) == Dump { ..was, sample: was.sample.merged(source, target) }
    } else {
      @dumps.row(id) is none
    }
  }
}

pub spec fn Shelf.has_merged_invitations(
  self,
  before: Shelf,
  source: GroupId,
  target: GroupId,
) -> Bool {
  every id: DumpId {
    if before.invitations.row(id) is some(was) {
      @invitations.row(id) == Invitation { ..was, sample: was.sample.merged(source, target) }
    } else {
      @invitations.row(id) is none
    }
  }
}

fn Shelf.move_invitations(edit self, source: GroupId, target: GroupId) {
  claim @has_merged_invitations(old self, source, target)

  ids = @invitations.all_with_key(it => it.group, source).keys()
  prove every key: DumpId {
    ids.has(key) == (@invitations.row(key)?.sample.group == source)
  }

  for done, id in ids {
    invariant every key: DumpId {
      if (old @invitations).row(key) is some(was) and ids[..done].has(key) {
        @invitations.row(key) == Invitation { ..was, sample: was.sample.merged(source, target) }
      } else {
        @invitations.row(key) == (old @invitations).row(key)
      }
    }

    _ = @invitations.update(id, invitation => { invitation.sample.group = target })
  }
}

fn Shelf.move_dumps(edit self, source: GroupId, target: GroupId) {
  require source != target
  claim @has_merged_dumps(old self, source, target)
  claim if (old self).has_true_holdings() { @has_true_holdings() }

  ids = @dumps.all_with_key(it => it.group, source).keys()
  prove every key: DumpId { ids.has(key) == (@dumps.row(key)?.sample.group == source) }
  for done, id in ids {
    invariant every key: DumpId {
      if (old @dumps).row(key) is some(was) and ids[..done].has(key) {
        @dumps.row(key) == Dump { ..was, sample: was.sample.merged(source, target) }
      } else {
        @dumps.row(key) == (old @dumps).row(key)
      }
    }

    invariant @has_moved_counts(old self, source, target)

    _ = @dumps.update(id, dump => { dump.sample.group = target })
  }

  prove every key: DumpId { @dumps.row(key)?.sample.group != source }
  proof counts_are_of_rows(self, source)
  moved = @holdings.get(source) else return
  kept = @holdings.get(target) else Holding {}
  @holdings.remove(source)
  @holdings.put(target, Holding {
    dumps: kept.dumps + moved.dumps,
    extras: kept.extras + moved.extras,
  })
}

fn Shelf.add_to_holding(edit self, sample: Sample, change: Int) {
  var holding = @holdings.get(sample.group) else Holding {}
  holding.dumps += change
  if sample.is_extra() { holding.extras += change }
  if holding.dumps == 0 {
    @holdings.remove(sample.group)
  } else {
    @holdings.put(sample.group, holding)
  }
}
