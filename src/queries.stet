// The library ignores a query parameter that no handler reads. A caller who sends one expects it to
// do something, such as to filter a list, so this refuses it before any route runs.
import error
import url
import server/http

// The names that each route's handler reads. It's the handler's inputs that check their values.
table parameters_of(route: Str) -> List<Str> {
  "GET /attachments"        => ["after", "limit", "volume_id", "container_id"]
  "GET /grants"             => ["after", "limit", "volume_id"]
  "GET /leftovers"          => ["after", "limit", "volume_id"]
  "GET /containers"         => ["after", "limit"]
  "GET /hosts"              => ["after", "limit"]
  "GET /operators"          => ["after", "limit"]
  "GET /tenants"            => ["after", "limit"]
  "GET /tenants/:id/admins" => ["after", "limit"]
  "GET /volumes"            => ["after", "limit"]
  "DELETE /volumes/:id"     => ["files_gone"]
  else                      => []
}

// The usual order of refusals, and then 400 for a parameter that the route doesn't take.
pub data Strict {}

pub Strict is http.Order<Text> {
  fn answer(self, edit arrived: http.Arrived<Text>, steps: http.OrderSteps<Text>) -> http.Response {
    arrived.require_path()
    route = arrived.require_route()
    arrived.require_caller()
    method: Str = if route.method == "HEAD" { "GET" } else { route.method }
    check_names(arrived.request(), parameters_of("{method} {arrived.pattern(route)}"))
    arrived.run(steps, route)
  }
}

fn check_names(request: http.Request, taken: [Str]) {
  query = request.target().cut('?').1 else return
  for parameter in url.parse_query(query) {
    if not taken.has(parameter.name) {
      fail error.with_field(
        error.bad_request("isn't a query parameter of this route"),
        parameter.name,
      )
    }
  }
}
