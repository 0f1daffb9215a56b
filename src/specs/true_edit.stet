// What an edit of a model has to keep, in terms of the stored rows alone, and why one that keeps
// it leaves nobody in the dark.
import ../equipment { Model }
import ../fields { Label }
import ../light { Step }
import ../paths_in_use { Ways }
import ../renaming { Renames }
import ../state { State }
import ./in_use { ends_are_in_use, is_in_use, keeps_paths }
import ./light_paths { Chain, has_light, lights_unit }
import ./true_trace { is_inside_unit }
import ./validity { model_of }
import ./wiring

// An edit can't rename a port.
pub const same_names = Renames { ports: Map() }

// Each unit of the model could keep its strands under the new description.
pub spec fn keeps_ports_in_use(state: State, id: Label, model: Model) -> Bool {
  every unit: Label {
    if state.units.row(unit) is some(row) and row.model == id {
      wiring.takes_ends_at(state, unit, model)
    }
  }
}

pub spec fn keeps_paths_in_use(state: State, id: Label, new: Model) -> Bool {
  state.models.row(id) is some(current) and every unit: Label {
    if state.units.row(unit) is some(row) and row.model == id {
      keeps_paths(state, unit, current, new, same_names)
    }
  }
}

// None of these ways through the unit has a strand at both ends.
pub spec fn are_unused(state: State, unit: Label, ways: Ways) -> Bool {
  every from: Label, to: Label {
    if ways.get(to) == from {
      not (is_in_use(state, unit, from) and is_in_use(state, unit, to))
    }
  }
}

// Only the models differ, and each unit still has its role and its paths in use.
pub spec fn keeps_units_working(state: State, after: State) -> Bool {
  identical(after, State { ..state, models: after.models }) and every unit: Label {
    if model_of(state, unit) is some(current) {
      model_of(after, unit) is some(new)
        and new.role == current.role
        and keeps_paths(state, unit, current, new, same_names)
    }
  }
}

pub proof fn keeps_light(state: State, after: State, unit: Label) {
  require keeps_units_working(state, after) and has_light(state, unit)
  claim has_light(after, unit)

  prove every chain: Chain {
    if lights_unit(state, unit, chain.steps) { has_light(after, unit) }
  } by {
    path_is_kept(state, after, unit, chain.steps)
  }
}

// The same step, with the loss that it has after the edit.
spec fn revised(after: State, step: Step) -> Step {
  if step.strand is none
      and model_of(after, step.to.unit) is some(new)
      and new.paths.first_where(path => path.exit_for(step.from.port) == step.to.port)
        is some(kept) {
    Step { ..step, loss_cdb: kept.loss_cdb }
  } else {
    step
  }
}

proof fn inner_path_is_kept(state: State, after: State, step: Step) {
  require keeps_units_working(state, after) and is_inside_unit(state, step)
  require is_in_use(state, step.from.unit, step.from.port)
    and is_in_use(state, step.to.unit, step.to.port)
  claim is_inside_unit(after, revised(after, step))
}

proof fn path_is_kept(state: State, after: State, unit: Label, steps: [Step]) {
  require keeps_units_working(state, after) and lights_unit(state, unit, steps)
  claim lights_unit(after, unit, steps.map(step => revised(after, step)))

  // An inner path lies between two strands, so both of its ports are in use.
  prove every i in 0..steps.size {
    if i % 2 == 1 { is_inside_unit(after, revised(after, steps[i])) }
  } by {
    ends_are_in_use(state, steps[i - 1])  // the strand that light leaves by
    ends_are_in_use(state, steps[i + 1])  // the strand that it enters by
    inner_path_is_kept(state, after, steps[i])
  }
}
