// All that's true of the stored rows between changes. A new server starts out so, and `State.rules`
// has every change prove that it stays so.
import ../equipment { Model }
import ../fields { Label }
import ../state { State }
import ./soundness
import ./wiring

pub spec fn model_of(state: State, unit: Label) -> Frozen<Model>? {
  if state.units.row(unit) is some(row) { state.models.row(row.model) } else { none }
}

pub spec fn all_units_have_models(state: State) -> Bool {
  every id: Label {
    if state.units.row(id) is some(unit) { state.models.row(unit.model) is not none }
  }
}

pub spec fn is_terminal(state: State, unit: Label) -> Bool {
  model_of(state, unit) is some(model) and model.role is :terminal
}

pub spec fn all_households_have_terminals(state: State) -> Bool {
  every id: Label {
    if state.households.row(id) is some(household) { is_terminal(state, household.unit) }
  }
}

pub spec fn is_valid(state: State) -> Bool {
  soundness.all_models_are_sound(state)
    and all_units_have_models(state)
    and wiring.all_ends_fit(state)
    and wiring.no_port_is_shared(state)
    and all_households_have_terminals(state)
}

pub proof fn new_state_is_valid() { claim is_valid(State {}) }
