// One working request for each route that needs a sign-in, for tests of rules that cover them all.
import server/scenarios { Reply, StoredRow, TestClient, checkpoint, start, stored_rows }
import ./catalog { ont_model }
import ./helpers { example, hire, with_server }

pub data Stop { method: Text, path: Text, body: Text }

pub fn Stop.send(self, client: TestClient, query: Str = "") -> Reply {
  client.call(@method, @path + query, @body)
}

fn stop(route: Str, body: Str = "") -> Stop {
  [method, path] = route.words().list() else panic("a route has two words")
  Stop { method, path, body }
}

// These work on the network in README.md's example.
pub const reads: List<Stop> = [
  stop("GET /staff"),
  stop("GET /models"),
  stop("GET /models/olt"),
  stop("GET /units"),
  stop("GET /units/pole-7"),
  stop("GET /units/pole-7/free-ports"),
  stop("GET /strands"),
  stop("GET /strands/feeder"),
  stop("GET /households"),
  stop("GET /households/1042"),
  stop("GET /households/1042/trace"),
  stop("GET /traces"),
  stop("POST /cut-check", `{"strands":["feeder"]}`),
  stop("POST /units/pole-7/replacement-check", `{"model":"1x2"}`),
]

// So do these, if they're sent in this order.
pub fn writes(admin: TestClient) -> List<Stop> {
  ends = `"a":{"unit":"pole-7","port":"out2","connector":"sc-apc"},`
    + `"b":{"unit":"ont-2","port":"pon","connector":"sc-apc"}}`
  [
    stop("POST /staff", `{"name":"eng","password":"a long password","job":"engineer"}`),
    stop("DELETE /staff/{hire(admin, "leaver", "technician")}"),
    stop("POST /models", ont_model().put("id", "spare").finish()),
    stop("PUT /models/spare", ont_model(2500).finish()),
    stop("POST /units", `{"id":"ont-2","model":"spare"}`),
    stop("PATCH /units/ont-2", `{"location":"the school"}`),
    stop("POST /strands", `{"id":"drop-2","loss_cdb":50,` + ends),
    stop("PUT /strands/drop-2", `{"loss_cdb":60,` + ends),
    stop("POST /households", `{"id":"1001","name":"Sita Rai","contact":"ward 4","unit":"ont-2"}`),
    stop("PUT /households/1001", `{"name":"Sita Rai","contact":"ward 5","unit":"ont-2"}`),
    stop("POST /units/pole-7/swap-ports", `{"ports":["out1","out2"]}`),
    stop("POST /units/ont-2/replacement", `{"model":"ont"}`),
    stop("DELETE /households/1001"),
    stop("DELETE /strands/drop-2"),
    stop("DELETE /units/ont-2"),
    stop("DELETE /models/spare"),
  ]
}

// Each of these ends the admin's session.
pub const session_ends: List<Stop> = [
  stop("POST /logout"),
  stop("POST /password", `{"old_password":"admin password","new_password":"other password"}`),
]

pub fn saved_records() -> List<StoredRow> {
  ["models", "units", "strands", "households"].flat_map(name => stored_rows(name))
}

test "the tour has a working request for each route" with scenarios {
  with_server(() => {
    admin = example()
    stops = reads + writes(admin) + session_ends
    for stop in stops {
      expect stop.send(helpers.log_in("admin")).status() is 200 | 201 | 204
    }

    // The server counts its routes as it starts. The other two are /login and /healthz.
    since = checkpoint()
    start([])
    expect since.was_logged("begins routes {stops.size + 2} ")
  })
}
