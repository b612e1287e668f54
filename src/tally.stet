// The groups, and how many reports each has had.
import server/store
import ./report { Label }
import ./signature { Signature, SignatureId }

// A group has the id of the signature that it began with.
pub type GroupId = Text

// `title` is the innermost call that isn't generic, cut short if it's long.
pub data Group { title: Text, reports: Int = 0, first_seen: Moment, last_seen: Moment }

// The reports that have one signature. A group has several buckets once others are merged into it.
pub data Bucket { group: GroupId, reports: Int = 0 }

pub data GroupIndexes { reports: store.Index<Int> }

pub GroupIndexes is store.Indexes<GroupId, Group> {
  fn add_keys(edit self, _id: GroupId, group: Group) { @reports.add(group.reports) }
}

pub data BucketIndexes { group: store.Index<GroupId> }

pub BucketIndexes is store.Indexes<SignatureId, Bucket> {
  fn add_keys(edit self, _id: SignatureId, bucket: Bucket) { @group.add(bucket.group) }
}

// How many reports of one build a group has had.
pub data BuildCount { reports: Size } where reports >= 1

// `build` totals each build's reports, and `reports` ranks its groups.
pub data BuildCountIndexes { build: store.Index<Text>, reports: store.Index<(Text, Int)> }

pub BuildCountIndexes is store.Indexes<(GroupId, Text), BuildCount> {
  fn add_keys(edit self, key: (GroupId, Text), count: BuildCount) {
    @build.add_amount(key.1, count.reports)
    @reports.add((key.1, count.reports))
  }
}

// Reports from before there was `by_build` are only in `groups` and `buckets`.
pub data Tally {
  groups: store.Table<GroupId, Group, store.InMemory, GroupIndexes> = store.Table(),
  buckets: store.Table<SignatureId, Bucket, store.InMemory, BucketIndexes> = store.Table(),
  signatures: store.Table<SignatureId, Signature, store.OnDisk> = store.Table(),
  by_build: store.Table<(GroupId, Text), BuildCount, store.InMemory, BuildCountIndexes> =
    store.Table(),
}

pub Tally is store.Tables

const max_title_bytes = 200

// Returns the group that has this signature. That also finds a group by any id that it has had.
pub fn Tally.group_of(self, id: SignatureId) -> GroupId? { @buckets.get(id)?.group }

pub spec fn Tally.reports_in(self, group: GroupId) -> Int { @groups.row(group)?.reports else 0 }

pub spec fn Tally.reports_of(self, group: GroupId, build: Text) -> Int {
  @by_build.row((group, build))?.reports else 0
}

spec fn Tally.in_buckets_of(self, group: GroupId) -> Int {
  @buckets.sum(it => if it.group == group { it.reports } else { 0 })
}

// Each group's count is the sum over its signatures.
pub spec fn Tally.adds_up(self) -> Bool {
  every group: GroupId { @reports_in(group) == @in_buckets_of(group) }
}

// Counts one report, and returns its group.
pub fn Tally.count(
  edit self,
  id: SignatureId,
  signature: Signature,
  build: Label,
  now: Moment,
) -> GroupId {
  claim if succeeds { @reports_in(result) == (old self).reports_in(result) + 1 }
  claim @reports_of(result, build) == (old self).reports_of(result, build) + 1
  claim @by_build.differs_only_at(old @by_build, (result, build))
  claim if (old self).adds_up() { @adds_up() }

  if not @buckets.has(id) {
    title = signature.calls.first()?.first_bytes(max_title_bytes) else ""
    @groups.insert(id, Group { title, first_seen: now, last_seen: now })
    @buckets.insert(id, Bucket { group: id })
    @signatures.insert(id, signature)
  }

  var bucket = @buckets.get(id) else panic("the bucket was just made")
  var group = @groups.get(bucket.group) else panic("a bucket's group exists")
  bucket.reports += 1
  group.reports += 1
  group.last_seen = now
  @buckets.put(id, bucket)
  @groups.put(bucket.group, group)
  @add_to_build(bucket.group, build, 1)
  bucket.group
}

fn Tally.add_to_build(edit self, group: GroupId, build: Str, reports: Int) {
  counted = @by_build.get((group, build))?.reports else 0
  @by_build.put((group, build), BuildCount { reports: counted + reports })
}

// A group's place among those of a build: its reports of that build, all its reports, and its id.
pub type Rank = (Int, Int, GroupId)

// The `limit` highest ranks among a build's groups, or among those that are below `last`.
//
// A group's total isn't in the index, or each report would rewrite a key for every build of its
// group. So this takes one tie at a time. It first tries to sift the tie out of the list of all
// groups, and if that gives up, it sorts the whole tie.
pub fn Tally.ranking(self, build: Label, last: Rank?, limit: Size) -> List<Rank> {
  var ranks = List<Rank>(), most = last?.0 else Int.max_value()
  while ranks.size < limit {
    counts = @by_build.all_by(it => it.reports).under(build).through((build, most))
    [tie] = counts.reversed().limit(1).values() else break
    above_tie: Rank = (tie.reports, Int.max_value(), "")
    bound = if last is some(rank) and rank.0 == tie.reports { rank } else { above_tie }
    wanted = limit - ranks.size
    ranks.append(@sift_tie(build, bound, wanted) else @sort_tie(build, bound, wanted))
    most = tie.reports - 1
  }

  ranks
}

// The `limit` highest ranks below `bound` that have just as many reports of the build. It reads the
// whole tie.
fn Tally.sort_tie(self, build: Label, bound: Rank, limit: Size) -> List<Rank> {
  var ranks = List<Rank>()
  for (id, _) in @by_build.all_with_key(it => it.reports, (build, bound.0)).keys() {
    total = @groups.read(id, group => group.reports) else panic("a count's group exists")
    rank: Rank = (bound.0, total, id)
    if rank < bound { ranks.push(rank) }
  }

  ranks.sort()
  ranks.last_items(limit).reversed()
}

// Picks the same ranks out of the list of all groups, which has them in order, so the pages of a
// large tie read that list once between them. It gives up once it has read as many as the tie has.
fn Tally.sift_tie(self, build: Label, bound: Rank, limit: Size) -> List<Rank>? {
  (reports, last_total, last_id) = bound
  var ranks = List<Rank>(), reads_left = @by_build.count_by(it => it.reports, (build, reports))
  var total = last_total, below: GroupId? = last_id
  loop {
    for row in @groups.all_with_key(it => it.reports, total).before(below).reversed() {
      if ranks.size == limit { return ranks }
      if reads_left == 0 { return none }
      reads_left -= 1
      id = row.key()
      if @by_build.get((id, build))?.reports == reports { ranks.push((reports, total, id)) }
    }

    [next] =
      @groups.all_by(it => it.reports).before(total).reversed().limit(1).values() else return ranks
    (total, below) = (next.reports, none)
  }
}

// Where something that was in `group` belongs, once `source` has been merged into `target`.
pub spec fn after_merge(group: GroupId, source: GroupId, target: GroupId) -> GroupId {
  if group == source { target } else { group }
}

// Moves a group's reports, and all later ones with its signatures, to another group.
pub fn Tally.merge(edit self, source: GroupId, target: GroupId) {
  require source != target
  claim @has_merged_groups(old self, source, target)
  claim @has_merged_buckets(old self, source, target)
  claim @has_merged_counts(old self, source, target)
  claim if (old self).adds_up() { @adds_up() }

  merged = @groups.get(source) else panic("the group to merge exists")
  var group = @groups.get(target) else panic("the group to merge into exists")
  group.reports += merged.reports
  group.first_seen = min(group.first_seen, merged.first_seen)
  group.last_seen = max(group.last_seen, merged.last_seen)
  @groups.put(target, group)
  @groups.remove(source)
  @move_build_counts(source, target)
  ids = @buckets.all_with_key(it => it.group, source).keys()
  prove every key: SignatureId { ids.has(key) == (@buckets.row(key)?.group == source) }
  for done, id in ids {
    invariant every key: SignatureId {
      if (old @buckets).row(key) is some(was) and ids[..done].has(key) {
        @buckets.row(key) == Bucket { ..was, group: target }
      } else {
        @buckets.row(key) == (old @buckets).row(key)
      }
    }

    invariant @in_buckets_of(source) + @in_buckets_of(target)
      == (old self).in_buckets_of(source) + (old self).in_buckets_of(target)
    invariant every other: GroupId {
      other == source or other == target or @in_buckets_of(other) == (old self).in_buckets_of(other)
    }

    _ = @buckets.update(id, bucket => { bucket.group = target })
  }

  // No bucket is left in `source`, so all of its sum has reached `target`.
  prove every key: SignatureId { @buckets.row(key)?.group != source }
  spec rows = @buckets.contents().entry_list()
  prove every row in rows { row.value.group != source }
  prove @in_buckets_of(source)
    == rows.sum(it => if it.value.group == source { it.value.reports } else { 0 })
  prove @in_buckets_of(source) == 0
}

fn Tally.move_build_counts(edit self, source: GroupId, target: GroupId) {
  require source != target
  claim @has_merged_counts(old self, source, target)

  keys = @by_build.all().under(source).keys()
  for done, key in keys {
    invariant @by_build.sum_change(old @by_build, it => it.reports) == 0
    invariant every group: GroupId, build: Text {
      was = (old self).reports_of(group, build)
      @reports_of(group, build)
        == if not keys[..done].has((source, build)) {
          was
        } else if group == source {
          0
        } else if group == target {
          was + (old self).reports_of(source, build)
        } else {
          was
        }
    }

    moved = @by_build.get(key) else panic("the count was just listed")
    @by_build.remove(key)
    @add_to_build(target, key.1, moved.reports)
  }
}

pub spec fn Tally.has_merged_counts(self, before: Tally, source: GroupId, target: GroupId) -> Bool {
  @by_build.sum_change(before.by_build, it => it.reports) == 0
    and every group: GroupId, build: Text {
      moved = if group == target { before.reports_of(source, build) } else { 0 }
      @reports_of(group, build)
        == if group == source { 0 } else { before.reports_of(group, build) + moved }
    }
}

pub spec fn Tally.has_merged_groups(self, before: Tally, source: GroupId, target: GroupId) -> Bool {
  @groups.row(source) is none
    and @groups.row(target)?.reports == before.reports_in(target) + before.reports_in(source)
    and every other: GroupId {
      other == source or other == target or @groups.row(other) == before.groups.row(other)
    }
}

pub spec fn Tally.has_merged_buckets(
  self,
  before: Tally,
  source: GroupId,
  target: GroupId,
) -> Bool {
  every id: SignatureId {
    if before.buckets.row(id) is some(was) {
      @buckets.row(id) == Bucket { ..was, group: after_merge(was.group, source, target) }
    } else {
      @buckets.row(id) is none
    }
  }
}
