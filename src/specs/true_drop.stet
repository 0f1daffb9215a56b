// What makes a free port's loss true, in terms of the stored rows alone, and why a drop from it
// then has that loss and its own.
import ../fields { Budget, Label }
import ../free_ports
import ../light { Place, Step }
import ../state { Household, State }
import ../traces
import ./light_paths { brings_light, Chain, is_lit, lights_unit }
import ./true_level { reaches }
import ./true_trace { budget_at, is_along_strand, is_inside_unit, is_margin, is_source, loss_along }
import ./validity { is_valid }

// Light leaves by the port with this loss, from a source that has this budget.
spec fn leaves(state: State, exit: Place, loss: Int, budget: Budget?) -> Bool {
  if is_source(state, exit.unit) { return loss == 0 and budget == budget_at(state, exit) }
  any inside: Step {
    inside.to == exit
      and is_inside_unit(state, inside)
      and reaches(state, inside.from, loss - inside.loss_cdb, budget)
  }
}

spec fn is_dark(state: State, exit: Place) -> Bool {
  not is_source(state, exit.unit) and every inside: Step {
    if inside.to == exit and is_inside_unit(state, inside) { not is_lit(state, inside.from) }
  }
}

// The port's light has this loss and this margin, or it's dark and has neither.
pub spec fn offers(state: State, exit: Place, loss: Int?, margin: Int?) -> Bool {
  total = loss else return margin is none and is_dark(state, exit)
  any budget: Budget? {
    leaves(state, exit, total, budget) and is_margin(margin, budget, total)
  }
}

// Records have been added, such as a terminal and its drop, and none has been edited or deleted.
spec fn has_grown(state: State, after: State) -> Bool {
  every id: Label {
    (state.models.row(id) is none or identical(after.models.row(id), state.models.row(id)))
      and (state.units.row(id) is none or after.units.row(id) == state.units.row(id))
      and (state.strands.row(id) is none or after.strands.row(id) == state.strands.row(id))
  }
}

// A household whose terminal is joined straight to a lit free port has exactly the loss shown for
// that port, plus the new strand's.
pub proof fn drop_adds_its_loss(state: State, after: State, drop: Step, household: Household) {
  require is_valid(state) and is_valid(after) and has_grown(state, after)
  require is_along_strand(after, drop) and drop.to.unit == household.unit
  claim if free_ports.of_unit(state, drop.from.unit) returns ports
      and traces.trace_household(after, household) returns then {
    every free in ports {
      if free.port == drop.from.port and free.loss_cdb is some(shown) {
        then.loss_cdb is some(loss) and loss == shown + drop.loss_cdb
      }
    }
  }

  prove every shown: Int, budget: Budget? {
    if leaves(state, drop.from, shown, budget) {
      is_lit_with(after, drop.to.unit, shown + drop.loss_cdb)
    }
  } by {
    light_goes_on(state, after, drop, shown, budget)
  }
}

spec fn is_lit_with(state: State, unit: Label, loss: Int) -> Bool {
  any chain: Chain {
    lights_unit(state, unit, chain.steps) and loss_along(chain.steps) == loss
  }
}

proof fn light_goes_on(state: State, after: State, drop: Step, shown: Int, budget: Budget?) {
  require has_grown(state, after) and is_along_strand(after, drop)
  require leaves(state, drop.from, shown, budget)
  claim is_lit_with(after, drop.to.unit, shown + drop.loss_cdb)

  if is_source(state, drop.from.unit) {
    prove lights_unit(after, drop.to.unit, Chain { steps: [drop] }.steps)
  }

  prove every inside: Step, chain: Chain {
    if inside.to == drop.from
        and is_inside_unit(state, inside)
        and brings_light(state, inside.from, chain.steps) {
      is_lit_with(after, drop.to.unit, loss_along(chain.steps) + inside.loss_cdb + drop.loss_cdb)
    }
  } by {
    path_stays(state, after, inside.from, chain.steps)
    longer = Chain { steps: [drop, inside] + chain.steps }
    prove lights_unit(after, drop.to.unit, longer.steps)
  }
}

proof fn path_stays(state: State, after: State, to: Place, steps: [Step]) {
  require has_grown(state, after) and brings_light(state, to, steps)
  claim brings_light(after, to, steps)
}
