// Which models, units, ports and inner paths are in use. Edits of models and replacements both have
// to keep what is.
import ../equipment { Model }
import ../fields { Label }
import ../light { Step }
import ../renaming { Renames }
import ../state { End, State }
import ./soundness { crosses }
import ./true_trace { is_along_strand }

pub spec fn has_units(state: State, id: Label) -> Bool {
  any unit: Label { state.units.row(unit) is some(row) and row.model == id }
}

pub spec fn has_strands(state: State, unit: Label) -> Bool {
  any id: Label {
    state.strands.row(id) is some(strand) and (strand.a.unit == unit or strand.b.unit == unit)
  }
}

pub spec fn has_households(state: State, id: Label) -> Bool {
  any household: Label {
    state.households.row(household) is some(row) and row.unit == id
  }
}

pub spec fn is_plugged(state: State, end: End) -> Bool {
  any id: Label {
    state.strands.row(id) is some(strand) and (strand.a == end or strand.b == end)
  }
}

pub spec fn is_in_use(state: State, unit: Label, port: Label) -> Bool {
  any end: End {
    end.unit == unit and end.port == port and is_plugged(state, end)
  }
}

pub proof fn ends_are_in_use(state: State, step: Step) {
  require is_along_strand(state, step)
  claim is_in_use(state, step.from.unit, step.from.port)
    and is_in_use(state, step.to.unit, step.to.port)
}

// Light passes between the ports in use wherever it does today, in the same direction.
pub spec fn keeps_paths(
  state: State,
  unit: Label,
  current: Model,
  new: Model,
  renames: Renames,
) -> Bool {
  every from: Label, to: Label {
    if is_in_use(state, unit, from) and is_in_use(state, unit, to) and crosses(current, from, to) {
      crosses(new, renames.of(from), renames.of(to))
    }
  }
}
