// What makes a replacement check's verdict true, in terms of the stored rows alone.
import ../equipment { Model }
import ../fields { Label }
import ../renaming { Renames }
import ../state { End, State }
import ../verdicts { KeptPath }
import ./in_use { is_in_use, is_plugged, keeps_paths }
import ./soundness { carries }
import ./validity { model_of }
import ./wiring

// The unit, the model and each port that's renamed all exist.
pub spec fn names_are_known(state: State, unit: Label, model: Label, renames: Renames) -> Bool {
  model_of(state, unit) is some(current)
    and state.models.row(model) is not none
    and every port, _ in renames.ports { current.ports.has(port) }
}

// Each strand in the unit gets a port that accepts it.
pub spec fn accepts_all(state: State, unit: Label, new: Model, renames: Renames) -> Bool {
  every end: End {
    if end.unit == unit and is_plugged(state, end) {
      wiring.takes(new, renames.of(end.port), end.connector)
    }
  }
}

// No two of them get the same one.
pub spec fn keeps_apart(state: State, unit: Label, renames: Renames) -> Bool {
  every one: End, other: End {
    if one.unit == unit
        and other.unit == unit
        and one.port != other.port
        and is_plugged(state, one)
        and is_plugged(state, other) {
      renames.of(one.port) != renames.of(other.port)
    }
  }
}

pub spec fn could_replace(state: State, unit: Label, model: Label, renames: Renames) -> Bool {
  model_of(state, unit) is some(current)
    and state.models.row(model) is some(new)
    and new.role == current.role
    and accepts_all(state, unit, new, renames)
    and keeps_apart(state, unit, renames)
    and keeps_paths(state, unit, current, new, renames)
}

// The path joins two ports in use, and has these losses in the unit's model and in the new one.
pub spec fn is_kept(
  state: State,
  unit: Label,
  model: Label,
  renames: Renames,
  path: KeptPath,
) -> Bool {
  model_of(state, unit) is some(current)
    and state.models.row(model) is some(new)
    and is_in_use(state, unit, path.from)
    and is_in_use(state, unit, path.to)
    and carries(current, path.from, path.to, path.loss_cdb)
    and carries(new, renames.of(path.from), renames.of(path.to), path.new_loss_cdb)
}

pub spec fn lists_kept_paths(
  state: State,
  unit: Label,
  model: Label,
  renames: Renames,
  paths: [KeptPath],
) -> Bool {
  every path: KeptPath {
    paths.has(path) == is_kept(state, unit, model, renames, path)
  }
}
