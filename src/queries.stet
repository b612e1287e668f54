// Refuses a call whose query has a name that its route doesn't take. The library would ignore the
// name, and so do what the caller didn't ask for.
import error
import url
import server/http

const unfiltered_lists: List<Text> = [
  "/builds",
  "/invitations",
  "/groups/:id/builds",
  "/groups/:id/dumps",
  "/groups/:id/requests",
  "/groups/:id/signatures",
]

// A new route takes no name until it's added here.
fn names_taken(method: Str, pattern: Str) -> List<Text> {
  if method is not "GET" | "HEAD" { return [] }
  if pattern == "/groups" { return ["limit", "from", "build"] }
  if unfiltered_lists.has(pattern) { ["limit", "from"] } else { [] }
}

// The usual order of refusals, with this one just after those for who is calling.
pub data KnownNamesOnly {}

pub KnownNamesOnly is http.Order<Text> {
  fn answer(self, edit arrived: http.Arrived<Text>, steps: http.OrderSteps<Text>) -> http.Response {
    arrived.require_path()
    route = arrived.require_route()
    if arrived.request().target().cut('?').1 is some(query) {
      taken = names_taken(route.method, arrived.pattern(route))
      if url.parse_query(query).first_where(it => not taken.has(it.name)) is some(unknown) {
        arrived.require_caller()
        fail error.with_field(error.bad_request("isn't taken in this route's query"), unknown.name)
      }
    }

    arrived.run(steps, route)
  }
}
