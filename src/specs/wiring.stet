// What's true of the strands at all times. These are written apart from the code that checks a
// request, and `State.rules` has every change prove that it keeps them true.
import ../equipment { Model }
import ../fields { Label }
import ../state { End, State, Strand }

pub spec fn takes(model: Model, port: Label, connector: Label) -> Bool {
  model.ports.get(port) is some(found) and found.accepts.has(connector)
}

// The model has a port for every strand that's plugged into the unit.
pub spec fn takes_ends_at(state: State, unit: Label, model: Model) -> Bool {
  every id: Label {
    if state.strands.row(id) is some(Strand { a, b, .. }) {
      (a.unit != unit or takes(model, a.port, a.connector))
        and (b.unit != unit or takes(model, b.port, b.connector))
    }
  }
}

pub spec fn is_in_accepting_port(state: State, end: End) -> Bool {
  state.units.row(end.unit) is some(unit)
    and state.models.row(unit.model) is some(model)
    and takes(model, end.port, end.connector)
}

pub spec fn all_ends_fit(state: State) -> Bool {
  every id: Label {
    if state.strands.row(id) is some(strand) {
      is_in_accepting_port(state, strand.a) and is_in_accepting_port(state, strand.b)
    }
  }
}

pub spec fn same_port(one: End, other: End) -> Bool {
  one.unit == other.unit and one.port == other.port
}

pub spec fn holds_port_of(strand: Strand, end: End) -> Bool {
  same_port(strand.a, end) or same_port(strand.b, end)
}

// The end's port accepts it, and holds no strand but the one with this id.
pub spec fn is_open_to(state: State, own_id: Label, end: End) -> Bool {
  is_in_accepting_port(state, end) and every id: Label {
    if id != own_id and state.strands.row(id) is some(strand) { not holds_port_of(strand, end) }
  }
}

pub spec fn has_room_for(state: State, id: Label, strand: Strand) -> Bool {
  not same_port(strand.a, strand.b)
    and is_open_to(state, id, strand.a)
    and is_open_to(state, id, strand.b)
}

pub spec fn no_port_is_shared(state: State) -> Bool {
  every id: Label {
    if state.strands.row(id) is some(strand) {
      not same_port(strand.a, strand.b) and every other_id: Label {
        if other_id != id and state.strands.row(other_id) is some(other) {
          not holds_port_of(other, strand.a) and not holds_port_of(other, strand.b)
        }
      }
    }
  }
}
