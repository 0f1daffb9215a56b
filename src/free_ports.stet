// The ports of a unit that a new drop could use, and how much loss it could afford.
import error
import json { Json }
import server/http { Request }
import server/verbs { Verbs }
import ./access { Technician }
import ./equipment { Connectors }
import ./fields { Label }
import ./levels { Known }
import ./light { Place }
import ./specs/true_drop
import ./specs/true_trace
import ./specs/upstream
import ./specs/validity { is_valid, model_of }
import ./state { database, State }

// It has no loss if no light leaves by it. Its margin goes by the source's budget alone.
pub data FreePort { port: Label, accepts: Connectors, loss_cdb: Int?, margin_cdb: Int? }
pub FreePort is Json { writes_null = true }

// Returns the ports that hold no strand, in order of name.
pub fn of_unit(state: State, unit: Label) -> List<FreePort> {
  claim succeeds == (model_of(state, unit) is not none)
  claim if succeeds and model_of(state, unit) is some(found) {
    every port: Label {
      (any free in result { free.port == port })
        == (found.ports.has(port) and true_trace.is_unplugged(state, Place { unit, port }))
    }
  }

  claim if succeeds and is_valid(state) {
    every free in result {
      true_drop.offers(state, Place { unit, port: free.port }, free.loss_cdb, free.margin_cdb)
    }
  }

  model = error.found(state.model_of(unit))
  names = model.ports.keys().filter(port => is_free(state, unit, port)).sorted()
  prove every port: Label {
    names.has(port)
      == (model.ports.has(port) and true_trace.is_unplugged(state, Place { unit, port }))
  }

  var ports = List<FreePort>(), known = Known()
  for done, port in names {
    invariant ports.size == done and every i in 0..done { ports[i].port == names[i] }
    invariant if is_valid(state) {
      upstream.has_true_levels(state, known) and every free in ports {
        true_drop.offers(state, Place { unit, port: free.port }, free.loss_cdb, free.margin_cdb)
      }
    }

    level = levels.level_out_of(state, Place { unit, port }, edit known)
    ports.push(FreePort {
      port,
      accepts: model.ports[port].accepts,
      loss_cdb: level?.loss_cdb,
      margin_cdb: level?.margin(),
    })
  }

  ports
}

fn is_free(state: State, unit: Label, port: Label) -> Bool {
  claim result == true_trace.is_unplugged(state, Place { unit, port })

  state.strand_in(unit, port) is none
}

pub fn add_routes(edit router: http.Router<Text>) { router.read("GET /units/:id/free-ports", list) }

data FreePorts is Json { ports: List<FreePort> }

fn list(_: Technician, request: Request, id: Label) -> FreePorts {
  database.read(request, state => FreePorts { ports: of_unit(state, id) })
}
