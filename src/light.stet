// Single steps of light's way through the installed units and strands. Three modules walk by them:
// traces.stet and levels.stet go back toward the source, and spread.stet goes forward.
import json { Json }
import ./equipment { Model }
import ./fields { Label, Loss }
import ./specs/true_trace
import ./state { End, Household, State }

// A port of an installed unit.
pub data Place { unit: Label, port: Label }

// Light goes from one port to another along a strand, or else by a path inside a unit.
pub data Step { from: Place, to: Place, strand: Label?, loss_cdb: Loss }
pub Step is Json { writes_null = true }

pub fn installed_model(state: State, unit: Label) -> Frozen<Model> {
  state.model_of(unit) else panic("strands and households name only installed units")
}

pub fn place_of(end: End) -> Place { Place { unit: end.unit, port: end.port } }

// The step along the strand that's in this port, from its other end.
pub fn strand_into(state: State, to: Place) -> Step? {
  claim if result is some(step) {
    step.to == to and true_trace.is_along_strand(state, step)
  } else {
    true_trace.is_unplugged(state, to)
  }

  (id, strand) = try state.strand_in(to.unit, to.port)
  from = if place_of(strand.a) == to { place_of(strand.b) } else { place_of(strand.a) }
  Step { from, to, strand: id, loss_cdb: strand.loss_cdb }
}

// The step through a unit of this model that leaves by this port.
pub fn path_into(model: Model, to: Place) -> Step? {
  feed = try model.feed(to.port)
  Step { from: Place { unit: to.unit, port: feed.from }, to, strand: none, loss_cdb: feed.loss_cdb }
}

// The port that a household's light comes in by.
pub fn inlet(state: State, household: Household) -> Place {
  ports = installed_model(state, household.unit).ports.keys()
  [port] = ports else panic("a terminal has one port")
  Place { unit: household.unit, port }
}
