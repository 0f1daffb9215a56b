// What each route takes in its query. The server library would ignore any other name, so a
// misspelled filter or flag would seem to have worked.
import format
import url
import server/http { InQuery, Request }
import ./refusals

pub type PageSize = Int where 1 <= it <= 200

// `from` is the `next` of the page before.
pub data WantedPage is http.Query { from: Text = "", limit: PageSize = 50 }

pub data MarginFilter { margin_below: Int? }
pub MarginFilter is http.Query { null_is_none = false }

pub data EditOptions is http.Query { remove_paths: Bool = false }
pub data ReplacementOptions is http.Query { allow_over_budget: Bool = false }

// A record's fields are the names that it takes.
const names_in<T: http.Query>: List<Str> = format.names_of<T, InQuery>()

// When a handler begins to take one of the records above, add its route here.
fn takes(method: Str, route: Str, name: Str) -> Bool {
  match (method, route) {
    ("GET" | "HEAD", "/staff" | "/models" | "/units" | "/strands" | "/households") =>
      names_in<WantedPage>.has(name)
    ("GET" | "HEAD", "/traces") =>
      names_in<WantedPage>.has(name) or names_in<MarginFilter>.has(name)
    ("PUT", "/models/:id") => names_in<EditOptions>.has(name)
    ("POST", "/units/:id/replacement" | "/units/:id/replacement-check") =>
      names_in<ReplacementOptions>.has(name)
    else => false
  }
}

pub fn check_names(request: Request) {
  query = request.target().cut('?').1 else return
  for param in url.parse_query(query) {
    if not takes(request.method, request.route(), param.name) {
      fail refusals.unknown_name(param.name)
    }
  }
}
