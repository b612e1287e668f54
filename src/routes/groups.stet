// The routes by which engineers look at groups and merge them.
import error
import json { Json }
import server/http { Request, Response }
import server/verbs { Verbs }
import ../access { Engineer }
import ../report { Label }
import ../state { database, State }
import ../tally { GroupId, Rank }
import ./paging { WantedPage, cursor_of, place_in }

pub fn add_routes(edit router: http.Router<Text>) {
  router.read("GET /groups", list)
  router.read("GET /groups/:id", show)
  router.read("GET /groups/:id/signatures", list_signatures)
  router.write("POST /groups/:id/merge", merge)
}

// Finds the group that a path names, or the one that it has been merged into.
pub fn find_group(state: State, id: Str) -> GroupId { error.found(state.tally.group_of(id)) }

data GroupView is Json {
  id: Text,
  title: Text,
  reports: Int,
  build_reports: Int? = none,
  dumps: Int,
  first_seen: Moment,
  last_seen: Moment,
}

fn view(state: State, id: GroupId) -> GroupView {
  group = state.tally.groups.get(id) else panic("a bucket's group exists")
  GroupView {
    id,
    title: group.title,
    reports: group.reports,
    dumps: state.shelf.dump_count(id),
    first_seen: group.first_seen,
    last_seen: group.last_seen,
  }
}

data Groups is Json { groups: List<GroupView>, next: Text? }

data Filter { build: Text? }
Filter is http.Query { null_is_none = false }

// The groups with the most reports come first.
fn list(_: Engineer, request: Request, filter: Filter, wanted: WantedPage) -> Groups {
  database.read(request, state => {
    if filter.build is some(build) { return page_of_build(state, build, wanted) }
    rows = state.tally.groups.all_by(it => it.reports).reversed()
    page = rows.page(wanted.from, wanted.limit, (id, _) => some(view(state, id)))
    Groups { groups: page.items, next: page.next }
  })
}

fn page_of_build(state: State, name: Str, wanted: WantedPage) -> Groups {
  build = Label.of(name) else return Groups { groups: [], next: none }
  ranks = state.tally.ranking(build, rank_in(wanted.from, build), wanted.limit + 1)
  shown = ranks.first_items(wanted.limit)
  Groups {
    groups: shown.map(((reports, _, id)) => GroupView {
      ..view(state, id),
      build_reports: reports,
    }),
    next: if ranks.size > shown.size { cursor_at(build, ranks[shown.size - 1]) } else { none },
  }
}

fn cursor_at(build: Str, rank: Rank) -> Text { cursor_of(json.encode((build, rank))) }

fn rank_in(cursor: Str, build: Str) -> Rank? {
  (of_build, rank) = try json.try_decode<(Text, Rank)>(try place_in(cursor))
  if of_build == build { rank } else { none }
}

fn show(_: Engineer, request: Request, id: Str) -> GroupView {
  database.read(request, state => view(state, find_group(state, id)))
}

data SignatureView is Json { calls: List<Text>, reports: Int }
data Signatures is Json { signatures: List<SignatureView>, next: Text? }

fn list_signatures(_: Engineer, request: Request, id: Str, wanted: WantedPage) -> Signatures {
  database.read(request, state => {
    rows = state.tally.buckets.all_with_key(it => it.group, find_group(state, id))
    page = rows.page(wanted.from, wanted.limit, (key, bucket) => {
      signature = state.tally.signatures.get(key) else panic("a bucket's signature is saved")
      some(SignatureView { calls: signature.calls, reports: bucket.reports })
    })

    Signatures { signatures: page.items, next: page.next }
  })
}

data Merge is Json { into: Text }

fn merge(engineer: Engineer, request: Request, id: Str, wanted: Merge) -> Response {
  database.write(request, engineer.caller, (state, _) => {
    (source, target) = (find_group(state, id), find_group(state, wanted.into))
    if source != target {
      // A merge can't be undone, so an old id mustn't drag along a group that it has since joined.
      if source != id {
        fail error.conflict("The group has been merged into another.", code: "already_merged")
      }

      // allow(slow-guard): its `require` looks up one bucket, far less work than the merge itself.
      state.merge(source, target)
    }

    http.json_of(200, view(state, target))
  })
}
