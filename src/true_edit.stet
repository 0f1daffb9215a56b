// What an edit of a model has to keep, in terms of the stored rows alone.
import ./equipment { Model }
import ./fields { Label, Loss }
import ./soundness { carries }
import ./state { State }
import ./true_verdict { is_in_use }

// Light crosses the unit between two ports in use wherever it does today, in the same direction.
pub spec fn keeps_paths_at(state: State, unit: Label, current: Model, new: Model) -> Bool {
  every from: Label, to: Label, loss: Loss {
    if is_in_use(state, unit, from)
        and is_in_use(state, unit, to)
        and carries(current, from, to, loss) {
      any new_loss: Loss { carries(new, from, to, new_loss) }
    }
  }
}

pub spec fn keeps_paths_in_use(state: State, id: Label, new: Model) -> Bool {
  state.models.row(id) is some(current) and every unit: Label {
    if state.units.row(unit) is some(row) and row.model == id {
      keeps_paths_at(state, unit, current, new)
    }
  }
}
