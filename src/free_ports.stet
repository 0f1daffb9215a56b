// The ports of a unit that a new drop could use, and how much loss it could afford.
import error
import json { Json }
import server/http { Request }
import server/verbs { Verbs }
import ./access { Technician }
import ./equipment { Connectors }
import ./fields { Label }
import ./light { Known, Place }
import ./state { database, State }

// It has no loss if no light leaves by it. Its margin goes by the source's budget alone.
pub data FreePort { port: Label, accepts: Connectors, loss_cdb: Int?, margin_cdb: Int? }
pub FreePort is Json { writes_null = true }

// Returns the ports that hold no strand, in order of name.
pub fn of_unit(state: State, unit: Label) -> List<FreePort> {
  model = error.found(state.model_of(unit))
  names = model.ports.keys().filter(port => state.strand_in(unit, port) is none).sorted()
  var ports = List<FreePort>(), known = Known()
  for port in names {
    level = light.level_out_of(state, Place { unit, port }, edit known)
    ports.push(FreePort {
      port,
      accepts: model.ports[port].accepts,
      loss_cdb: level?.loss_cdb,
      margin_cdb: level?.margin(),
    })
  }

  ports
}

pub fn add_routes(edit router: http.Router<Text>) { router.read("GET /units/:id/free-ports", list) }

data FreePorts is Json { ports: List<FreePort> }

fn list(_: Technician, request: Request, id: Label) -> FreePorts {
  database.read(request, state => FreePorts { ports: of_unit(state, id) })
}
