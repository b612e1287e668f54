// Engineers' requests for dumps beyond those that add variety.
import server/store
import ./report { Label }
import ./tally { GroupId, after_merge }

pub type RequestId = Text
pub type ExtraCount = Int where 1 <= it <= 1_000

// Each new report is compared with all of its group's requests.
pub const max_requests_per_group = 100

// Asks for `remaining` more dumps, of any model or build that it doesn't name.
pub data ExtraRequest {
  group: GroupId,
  engineer: Text,
  model: Label?,
  build: Label?,
  remaining: ExtraCount,
}

pub fn ExtraRequest.accepts(self, model: Str, build: Str) -> Bool {
  (@model is none or @model == model) and (@build is none or @build == build)
}

pub data RequestIndexes { group: store.Index<GroupId> }

pub RequestIndexes is store.Indexes<RequestId, ExtraRequest> {
  fn add_keys(edit self, _id: RequestId, request: ExtraRequest) { @group.add(request.group) }
}

pub data Extras {
  requests: store.Table<RequestId, ExtraRequest, store.InMemory, RequestIndexes> = store.Table(),
}

pub Extras is store.Tables

// Counts an uploaded dump toward its request, which ends with the last one. That waits for the
// upload, so that an invitation that lapses doesn't use up an extra.
pub fn Extras.count_upload(edit self, id: RequestId) {
  var request = @requests.get(id) else return  // It was canceled after the invitation went out.
  if request.remaining == 1 { return @requests.remove(id) }
  request.remaining -= 1
  @requests.put(id, request)
}

pub fn Extras.merge(edit self, source: GroupId, target: GroupId) {
  claim @has_merged_requests(old self, source, target)

  ids = @requests.all_with_key(it => it.group, source).keys()
  prove every key: RequestId { ids.has(key) == (@requests.row(key)?.group == source) }
  for done, id in ids {
    invariant every key: RequestId {
      if (old @requests).row(key) is some(was) and ids[..done].has(key) {
        @requests.row(key) == ExtraRequest { ..was, group: target }
      } else {
        @requests.row(key) == (old @requests).row(key)
      }
    }

    _ = @requests.update(id, request => { request.group = target })
  }
}

pub spec fn Extras.has_merged_requests(
  self,
  before: Extras,
  source: GroupId,
  target: GroupId,
) -> Bool {
  every id: RequestId {
    if before.requests.row(id) is some(was) {
      @requests.row(id) == ExtraRequest { ..was, group: after_merge(was.group, source, target) }
    } else {
      @requests.row(id) is none
    }
  }
}
