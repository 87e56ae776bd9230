// What routes read from the query string, and the refusal of anything else there.
import error
import format
import url
import server/http
import server/owned

// ## The parameters
// A handler reads some by taking one of these types, whose fields are their names.

// A list's `after` and `limit`.
pub type Paging = owned.Wanted<100>

// A filter is none only if it's left out. Without `null_is_none = false`, one that's sent empty
// would be none too, and a caller who asked for one volume's rows would be given every volume's.
pub data ByVolume { volume_id: Int? = none }
pub ByVolume is http.Query { null_is_none = false }

pub data ByVolumeAndContainer { volume_id: Int? = none, container_id: Int? = none }
pub ByVolumeAndContainer is http.Query { null_is_none = false }

// A Bool would also be read from words such as "1" and "on".
pub type TrueOrFalse = Text where it == "true" or it == "false", "has to be true or false"

pub data Removal is http.Query { files_gone: TrueOrFalse = "false" }

// ## Refusing any others
// The library ignores a parameter that no handler reads. A caller who sends one expects it to do
// something, such as to filter a list, so it's refused before any route runs.

// The router can't be asked what a handler takes, so this lists each one's types from above. A test
// in src/queries.tests fails if a route is listed with one that it doesn't read.
fn parameters_of(route: Str) -> List<Text> {
  match route {
    "GET /attachments" => names<ByVolumeAndContainer> + names<Paging>
    "GET /grants" | "GET /leftovers" => names<ByVolume> + names<Paging>
    "GET /containers" | "GET /hosts" | "GET /operators" | "GET /volumes" => names<Paging>
    "GET /tenants" | "GET /tenants/:id/admins" => names<Paging>
    "DELETE /volumes/:id" => names<Removal>
    else => []
  }
}

const names<T: http.Query>: List<Text> = {
  :record(fields) = format.layout<T, http.InQuery>.shape() else panic("a query is a record")
  fields.map(field => field.name)
}

// The usual order of refusals, and then 400 for a parameter that the route doesn't take.
pub data Strict {}

pub Strict is http.Order<Text> {
  fn answer(self, edit arrived: http.Arrived<Text>, steps: http.OrderSteps<Text>) -> http.Response {
    arrived.require_path()
    route = arrived.require_route()
    arrived.require_caller()
    method: Str = if route.method == "HEAD" { "GET" } else { route.method }
    check_names(arrived.request(), parameters_of("{method} {arrived.pattern(route)}"))
    arrived.run(steps, route)
  }
}

fn check_names(request: http.Request, taken: [Text]) {
  query = request.target().cut('?').1 else return
  for parameter in url.parse_query(query) {
    if not taken.has(parameter.name) {
      fail error.with_field(
        error.bad_request("isn't a query parameter of this route"),
        parameter.name,
      )
    }
  }
}
