// What makes a port's loss and budget true, in terms of the stored rows alone.
import ../budgets { Level }
import ../fields { Budget, Label }
import ../light { Place }
import ../state { State }
import ./light_paths { brings_light, Chain, has_light, is_lit, lights_unit }
import ./true_trace { budget_at, budget_between, loss_along }

// Light comes to the port with this loss, from a source that has this budget.
pub spec fn reaches(state: State, place: Place, loss: Int, budget: Budget?) -> Bool {
  any chain: Chain {
    brings_light(state, place, chain.steps)
      and loss == loss_along(chain.steps)
      and budget == budget_at(state, chain.steps[chain.steps.size - 1].from)
  }
}

// The port's light is `level`, once that has lost `more`. With none, the port is dark.
pub spec fn enters(state: State, place: Place, level: Level?, more: Int) -> Bool {
  if level is some(found) {
    reaches(state, place, found.loss_cdb + more, found.budget_cdb)
  } else {
    not is_lit(state, place)
  }
}

// A household at the terminal has this loss and this margin, or is dark and has neither.
pub spec fn receives(state: State, unit: Label, loss: Int?, margin: Int?) -> Bool {
  total = loss else return margin is none and not has_light(state, unit)
  any chain: Chain {
    lights_unit(state, unit, chain.steps)
      and total == loss_along(chain.steps)
      and true_trace.is_margin(
        margin,
        budget_between(state, chain.steps[chain.steps.size - 1].from, chain.steps[0].to),
        total,
      )
  }
}
