// What an edit of a model has to keep, in terms of the stored rows alone, and why one that keeps
// it leaves nobody in the dark.
import ../equipment { Model }
import ../fields { Label, Loss }
import ../light { Step }
import ../state { State }
import ./light_paths { Chain, has_light, lights_unit }
import ./soundness { carries }
import ./true_trace { is_along_strand, is_inside_unit }
import ./true_verdict { is_in_use, is_plugged }
import ./validity { model_of }

// Light crosses the unit between two ports in use wherever it does today, in the same direction.
pub spec fn keeps_paths_at(state: State, unit: Label, current: Model, new: Model) -> Bool {
  every from: Label, to: Label, loss: Loss {
    if is_in_use(state, unit, from)
        and is_in_use(state, unit, to)
        and carries(current, from, to, loss) {
      any new_loss: Loss { carries(new, from, to, new_loss) }
    }
  }
}

pub spec fn keeps_paths_in_use(state: State, id: Label, new: Model) -> Bool {
  state.models.row(id) is some(current) and every unit: Label {
    if state.units.row(unit) is some(row) and row.model == id {
      keeps_paths_at(state, unit, current, new)
    }
  }
}

// Only the models differ, and each unit still has its role and its paths in use.
pub spec fn keeps_units_working(state: State, after: State) -> Bool {
  identical(after, State { ..state, models: after.models }) and every unit: Label {
    if model_of(state, unit) is some(current) {
      model_of(after, unit) is some(new)
        and new.role == current.role
        and keeps_paths_at(state, unit, current, new)
    }
  }
}

pub proof fn keeps_light(state: State, after: State, unit: Label) {
  require keeps_units_working(state, after) and has_light(state, unit)
  claim has_light(after, unit)

  prove every chain: Chain {
    if lights_unit(state, unit, chain.steps) { has_light(after, unit) }
  } by {
    path_is_kept(state, after, unit, chain.steps)
  }
}

// The same step, with the loss that it has after the edit.
spec fn revised(after: State, step: Step) -> Step {
  if step.strand is none
      and model_of(after, step.to.unit) is some(new)
      and new.paths.first_where(path => path.exit_for(step.from.port) == step.to.port)
        is some(kept) {
    Step { ..step, loss_cdb: kept.loss_cdb }
  } else {
    step
  }
}

proof fn ends_are_in_use(state: State, step: Step) {
  require is_along_strand(state, step)
  claim is_in_use(state, step.from.unit, step.from.port)
    and is_in_use(state, step.to.unit, step.to.port)
}

proof fn inner_path_is_kept(state: State, after: State, step: Step) {
  require keeps_units_working(state, after) and is_inside_unit(state, step)
  require is_in_use(state, step.from.unit, step.from.port)
    and is_in_use(state, step.to.unit, step.to.port)
  claim is_inside_unit(after, revised(after, step))
}

proof fn path_is_kept(state: State, after: State, unit: Label, steps: [Step]) {
  require keeps_units_working(state, after) and lights_unit(state, unit, steps)
  claim lights_unit(after, unit, steps.map(step => revised(after, step)))

  // An inner path lies between two strands, so both of its ports are in use.
  prove every i in 0..steps.size {
    if i % 2 == 1 { is_inside_unit(after, revised(after, steps[i])) }
  } by {
    ends_are_in_use(state, steps[i - 1])  // the strand that light leaves by
    ends_are_in_use(state, steps[i + 1])  // the strand that it enters by
    inner_path_is_kept(state, after, steps[i])
  }
}
