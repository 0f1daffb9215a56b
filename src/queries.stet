// The names that each route takes in its query. The server library would ignore any other, so a
// misspelled filter or flag would seem to have worked.
import url
import server/http { Request }
import ./refusals

pub fn check_names(request: Request) {
  query = request.target().cut('?').1 else return
  for param in url.parse_query(query) {
    if not takes(request.method, request.route(), param.name) {
      fail refusals.unknown_name(param.name)
    }
  }
}

// List a name here when a handler begins to read it, from a record that's an `http.Query`.
fn takes(method: Str, route: Str, name: Str) -> Bool {
  match name {
    "from" | "limit" => method is "GET" | "HEAD"
      and route is "/staff" | "/models" | "/units" | "/strands" | "/households" | "/traces"
    "margin_below" => route == "/traces"
    "remove_paths" => method == "PUT" and route == "/models/:id"
    "allow_over_budget" => route is "/units/:id/replacement" | "/units/:id/replacement-check"
    else => false
  }
}
