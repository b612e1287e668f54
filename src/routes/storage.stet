// The routes for the storage limit.
import error
import json { Json }
import server/http { Request, Response }
import server/verbs { Verbs }
import ../access { Administrator, Engineer }
import ../displacement { max_chosen, shrink, utmost }
import ../lapsing
import ../shelf { ByteCount, Shelf }
import ../state { database }

pub fn add_routes(edit router: http.Router<Text>) {
  router.read("GET /storage", show)
  router.write("PUT /storage", change_limit)
}

data Storage is Json { limit_bytes: Int, used_bytes: Int, dumps: Int, invitations: Int }

fn view(shelf: Shelf) -> Storage {
  Storage {
    limit_bytes: shelf.limit,
    used_bytes: shelf.used,
    dumps: shelf.dumps.size(),
    invitations: shelf.invitations.size(),
  }
}

fn show(_: Engineer, request: Request) -> Storage {
  database.read(request, state => view(state.shelf))
}

data NewLimit is Json { limit_bytes: ByteCount }

fn change_limit(admin: Administrator, request: Request, new: NewLimit) -> Response {
  lapsing.catch_up()
  database.write(request, admin.caller, (state, _) => {
    match shrink(edit state.shelf, new.limit_bytes, utmost) {
      :made => state.shelf.limit = new.limit_bytes
      :too_few_spare => fail error.conflict(
        "The invitations and the one dump that each group would keep don't fit in that limit.",
        code: "limit_too_low",
      )
      :too_many_steps => fail error.conflict(
        "The first {max_chosen} spare dumps don't free enough. Smaller steps may get there.",
        code: "step_too_large",
      )
    }

    http.json_of(200, view(state.shelf))
  })
}
