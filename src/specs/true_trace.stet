// What makes a trace true, in terms of the stored rows alone.
import ../fields { Budget, Label }
import ../light { Place, Step }
import ../state { End, State }
import ../traces { Trace }
import ./soundness { carries }
import ./validity { model_of }

pub spec fn is_at(end: End, place: Place) -> Bool {
  end.unit == place.unit and end.port == place.port
}

// The step goes from one end of a recorded strand to the other, and has that strand's loss.
pub spec fn is_along_strand(state: State, step: Step) -> Bool {
  step.strand is some(id)
    and state.strands.row(id) is some(strand)
    and step.loss_cdb == strand.loss_cdb
    and ((is_at(strand.a, step.from) and is_at(strand.b, step.to))
      or (is_at(strand.b, step.from) and is_at(strand.a, step.to)))
}

// The step takes one of its unit's inner paths, in a way that light can, and has that path's loss.
pub spec fn is_inside_unit(state: State, step: Step) -> Bool {
  step.strand is none
    and step.from.unit == step.to.unit
    and model_of(state, step.to.unit) is some(model)
    and carries(model, step.from.port, step.to.port, step.loss_cdb)
}

// Strands and inner paths take turns, with no gap, from `start` back to `end`.
pub spec fn leads_back(state: State, start: Place, steps: [Step], end: Place) -> Bool {
  end == (if steps.is_empty() { start } else { steps[steps.size - 1].from })
    and every i in 0..steps.size {
      steps[i].to == (if i == 0 { start } else { steps[i - 1].from })
        and if i % 2 == 0 {
          is_along_strand(state, steps[i])
        } else {
          is_inside_unit(state, steps[i])
        }
    }
}

pub spec fn is_unplugged(state: State, place: Place) -> Bool {
  every id: Label {
    if state.strands.row(id) is some(strand) {
      not is_at(strand.a, place) and not is_at(strand.b, place)
    }
  }
}

pub spec fn is_dead_end(state: State, place: Place) -> Bool {
  model_of(state, place.unit) is some(model)
    and model.role is not :source
    and every path in model.paths {
      path.to != place.port and not (path.two_way and path.from == place.port)
    }
}

pub spec fn is_source(state: State, unit: Label) -> Bool {
  model_of(state, unit) is some(model) and model.role is :source
}

pub spec fn loss_along(steps: [Step]) -> Int { steps.sum(step => step.loss_cdb) }

pub spec fn budget_at(state: State, place: Place) -> Budget? {
  model_of(state, place.unit)?.budget_cdb
}

// The smaller of the two units' budgets, or the only one given.
pub spec fn budget_between(state: State, source: Place, terminal: Place) -> Budget? {
  match (budget_at(state, source), budget_at(state, terminal)) {
    (some(one), some(other)) => if one < other { one } else { other }
    (some(one), none) => one
    (none, other) => other
  }
}

pub spec fn is_margin(margin: Int?, budget: Budget?, loss: Int) -> Bool {
  if budget is some(most) { margin is some(left) and loss + left == most } else { margin is none }
}

pub spec fn is_true_trace(state: State, start: Place, trace: Trace) -> Bool {
  Trace { status, loss_cdb, budget_cdb, margin_cdb, ends_at, steps } = trace
  leads_back(state, start, steps, ends_at)
    and budget_cdb == (if status is :lit { budget_between(state, ends_at, start) } else { none })
    and is_margin(margin_cdb, budget_cdb, loss_along(steps))
    and match status {
      :lit => is_source(state, ends_at.unit)
        and steps.size % 2 == 1
        and loss_cdb is some(loss)
        and loss == loss_along(steps)
      :unplugged => loss_cdb is none and steps.size % 2 == 0 and is_unplugged(state, ends_at)
      :dead_end => loss_cdb is none and steps.size % 2 == 1 and is_dead_end(state, ends_at)
      :looped => loss_cdb is none
        and steps.size % 2 == 0
        and any step in steps { step.strand is not none and step.to == ends_at }
    }
}
