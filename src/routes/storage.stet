// The routes for the storage limit and the largest size of a dump.
import error
import json { Json }
import server/http { Request, Response }
import server/verbs { Verbs }
import ../access { Administrator, Engineer }
import ../displacement { max_chosen, shrink }
import ../lapsing
import ../pressure { utmost }
import ../report { ByteCount, DumpSize }
import ../shelf { Shelf }
import ../state { database }

pub fn add_routes(edit router: http.Router<Text>) {
  router.read("GET /storage", show)
  router.write("PUT /storage", change_limits)
}

data Storage is Json {
  limit_bytes: Int,
  max_dump_bytes: Int,
  used_bytes: Int,
  dumps: Int,
  invitations: Int,
}

fn view(shelf: Shelf) -> Storage {
  Storage {
    limit_bytes: shelf.limit,
    max_dump_bytes: shelf.largest_dump,
    used_bytes: shelf.used,
    dumps: shelf.dumps.size(),
    invitations: shelf.invitations.size(),
  }
}

fn show(_: Engineer, request: Request) -> Storage {
  database.read(request, state => view(state.shelf))
}

// One that's left out keeps its value.
data NewLimits { limit_bytes: ByteCount?, max_dump_bytes: DumpSize? }
NewLimits is Json { null_is_none = false }

fn change_limits(admin: Administrator, request: Request, new: NewLimits) -> Response {
  if new.limit_bytes is none and new.max_dump_bytes is none {
    fail error.bad_request("Give limit_bytes, max_dump_bytes or both.")
  }

  lapsing.catch_up()
  database.write(request, admin.caller, (state, _) => {
    if new.limit_bytes is some(limit) { apply_limit(edit state.shelf, limit) }
    if new.max_dump_bytes is some(size) { state.shelf.largest_dump = size }
    http.json_of(200, view(state.shelf))
  })
}

fn apply_limit(edit shelf: Shelf, limit: ByteCount) {
  match shrink(edit shelf, limit, utmost) {
    :fits => shelf.limit = limit
    :too_few_spare => fail error.conflict(
      "The invitations and the one dump that each group would keep don't fit in that limit.",
      code: "limit_too_low",
    )
    :too_many_steps => fail error.conflict(
      "The first {max_chosen} spare dumps don't free enough. Smaller steps may get there.",
      code: "step_too_large",
    )
  }
}
