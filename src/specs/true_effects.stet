// What makes a replacement's list of households true, in terms of the stored rows alone, and why
// the traces then agree with it.
import ../effects { Effect }
import ../fields { Label }
import ../light { Step }
import ../replacements
import ../state { State }
import ../traces { Trace }
import ./light_paths { Chain, has_light, lights_unit }
import ./true_level { receives }
import ./true_replacement { Replacement }
import ./true_trace { is_along_strand }
import ./validity { is_valid }

pub spec fn is_strand_of(step: Step, unit: Label) -> Bool {
  step.strand is not none and (step.from.unit == unit or step.to.unit == unit)
}

// The terminal's light starts at, crosses or ends at the unit.
pub spec fn meets(state: State, terminal: Label, unit: Label) -> Bool {
  any chain: Chain {
    lights_unit(state, terminal, chain.steps)
      and any step in chain.steps { is_strand_of(step, unit) }
  }
}

pub spec fn is_true_effect(today: State, after: State, effect: Effect) -> Bool {
  after.households.row(effect.household) is some(household)
    and receives(today, household.unit, effect.loss_cdb, effect.margin_cdb)
    and receives(after, household.unit, effect.new_loss_cdb, effect.new_margin_cdb)
}

pub spec fn lists_all(today: State, after: State, unit: Label, listed: [Effect]) -> Bool {
  opaque
  (every effect in listed { is_true_effect(today, after, effect) }) and every id: Label {
    (any effect in listed { effect.household == id })
      == (after.households.row(id) is some(household) and meets(after, household.unit, unit))
  }
}

// How far over budget a household with this margin is.
pub spec fn excess(margin: Int?) -> Int {
  if margin is some(left) and left < 0 { -left } else { 0 }
}

pub spec fn harms_nobody(listed: [Effect]) -> Bool {
  every effect in listed {
    effect.loss_cdb is none or excess(effect.new_margin_cdb) <= excess(effect.margin_cdb)
  }
}

// Each item for the household has what its two traces show. If there's none, they show the same.
spec fn foretells(listed: [Effect], id: Label, today: Trace, then: Trace) -> Bool {
  (every effect in listed {
    if effect.household == id {
      effect.loss_cdb == today.loss_cdb
        and effect.margin_cdb == today.margin_cdb
        and effect.new_loss_cdb == then.loss_cdb
        and effect.new_margin_cdb == then.margin_cdb
    }
  })
    and ((any effect in listed { effect.household == id })
      or (then.loss_cdb == today.loss_cdb and then.margin_cdb == today.margin_cdb))
}

// A check foretells every household's trace, even if it finds some harmed. And unless harm is
// allowed, one that fits puts no lit household over budget, or further over.
pub proof fn traces_agree(state: State, change: Replacement, may_harm: Bool, id: Label) {
  require is_valid(state) and change.fits(state)
  claim if state.households.row(id) is some(household) {
    if replacements.assess(
      state, change.unit, change.model, change.renames, may_harm,
    ) returns verdict
        and replacements.replaced(state, change.unit, change.model, change.renames) returns after
        and traces.trace_household(state, household) returns today
        and traces.trace_household(after, household) returns then {
      foretells(verdict.households, id, today, then)
        and if verdict.fits and not may_harm and today.status is :lit {
          excess(then.margin_cdb) <= excess(today.margin_cdb)
        } else {
          true
        }
    }
  }

  if state.households.row(id) is some(household) {
    prove every after: State {
      if change.has_outcome(state, after) { is_valid(after) }
    } by {
      true_replacement.stays_valid(state, change, after)
    }

    prove every after: State, loss: Int?, margin: Int? {
      if change.has_outcome(state, after)
          and not meets(after, household.unit, change.unit)
          and receives(after, household.unit, loss, margin) {
        receives(state, household.unit, loss, margin)
      }
    } by {
      is_untouched(state, change, after, household.unit, loss, margin)
    }
  }
}

proof fn is_untouched(
  state: State,
  change: Replacement,
  after: State,
  terminal: Label,
  loss: Int?,
  margin: Int?,
) {
  require change.fits(state) and change.has_outcome(state, after)
  require not meets(after, terminal, change.unit) and receives(after, terminal, loss, margin)
  claim receives(state, terminal, loss, margin)

  if has_light(state, terminal) { true_replacement.keeps_light(state, change, after, terminal) }
  prove every chain: Chain {
    if lights_unit(after, terminal, chain.steps) {
      lights_unit(state, terminal, chain.steps)
        and chain.steps[0].to.unit != change.unit
        and chain.steps[chain.steps.size - 1].from.unit != change.unit
    }
  } by {
    path_was_there(state, change, after, terminal, chain.steps)
  }
}

proof fn path_was_there(
  state: State,
  change: Replacement,
  after: State,
  terminal: Label,
  steps: [Step],
) {
  require change.has_outcome(state, after) and lights_unit(after, terminal, steps)
  require every step in steps { not is_strand_of(step, change.unit) }
  claim lights_unit(state, terminal, steps)
  claim steps[0].to.unit != change.unit and steps[steps.size - 1].from.unit != change.unit

  prove every i in 0..steps.size {
    if i % 2 == 0 { is_along_strand(state, steps[i]) }
  }
}
