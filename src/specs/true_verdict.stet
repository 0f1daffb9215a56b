// What makes a replacement check's verdict true, in terms of the stored rows alone.
import ../equipment { Model }
import ../fields { Label, Loss }
import ../fit { KeptPath }
import ../renaming { Renames }
import ../state { End, State }
import ./soundness { carries }
import ./validity { model_of }
import ./wiring

pub spec fn is_plugged(state: State, end: End) -> Bool {
  any id: Label {
    state.strands.row(id) is some(strand) and (strand.a == end or strand.b == end)
  }
}

pub spec fn is_in_use(state: State, unit: Label, port: Label) -> Bool {
  any end: End {
    end.unit == unit and end.port == port and is_plugged(state, end)
  }
}

// The unit, the model and each port that's renamed all exist.
pub spec fn names_are_known(state: State, unit: Label, model: Label, renames: Renames) -> Bool {
  model_of(state, unit) is some(current)
    and state.models.row(model) is not none
    and every port, _ in renames.ports { current.ports.has(port) }
}

// Each strand in the unit gets a port that accepts it.
pub spec fn accepts_all(state: State, unit: Label, new: Model, renames: Renames) -> Bool {
  every end: End {
    if end.unit == unit and is_plugged(state, end) {
      wiring.takes(new, renames.of(end.port), end.connector)
    }
  }
}

// No two of them get the same one.
pub spec fn keeps_apart(state: State, unit: Label, renames: Renames) -> Bool {
  every one: End, other: End {
    if one.unit == unit
        and other.unit == unit
        and one.port != other.port
        and is_plugged(state, one)
        and is_plugged(state, other) {
      renames.of(one.port) != renames.of(other.port)
    }
  }
}

// Light passes between the ports in use wherever it does today.
pub spec fn keeps_paths(
  state: State,
  unit: Label,
  current: Model,
  new: Model,
  renames: Renames,
) -> Bool {
  every from: Label, to: Label, loss: Loss {
    if is_in_use(state, unit, from)
        and is_in_use(state, unit, to)
        and carries(current, from, to, loss) {
      any new_loss: Loss { carries(new, renames.of(from), renames.of(to), new_loss) }
    }
  }
}

pub spec fn could_replace(state: State, unit: Label, model: Label, renames: Renames) -> Bool {
  model_of(state, unit) is some(current)
    and state.models.row(model) is some(new)
    and new.role == current.role
    and accepts_all(state, unit, new, renames)
    and keeps_apart(state, unit, renames)
    and keeps_paths(state, unit, current, new, renames)
}

// The path joins two ports in use, and has these losses in the unit's model and in the new one.
pub spec fn is_kept(
  state: State,
  unit: Label,
  model: Label,
  renames: Renames,
  path: KeptPath,
) -> Bool {
  model_of(state, unit) is some(current)
    and state.models.row(model) is some(new)
    and is_in_use(state, unit, path.from)
    and is_in_use(state, unit, path.to)
    and carries(current, path.from, path.to, path.loss_cdb)
    and carries(new, renames.of(path.from), renames.of(path.to), path.new_loss_cdb)
}

pub spec fn lists_kept_paths(
  state: State,
  unit: Label,
  model: Label,
  renames: Renames,
  paths: [KeptPath],
) -> Bool {
  every path: KeptPath {
    paths.has(path) == is_kept(state, unit, model, renames, path)
  }
}
