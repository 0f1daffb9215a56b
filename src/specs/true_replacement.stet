// What a replacement does to the stored rows, and why one that fits leaves nobody in the dark.
import ../fields { Label, Loss }
import ../light { Place, Step }
import ../renaming { Renames }
import ../replacements
import ../state { End, State, Strand, Unit }
import ../traces
import ../verdicts { KeptPath }
import ./in_use { ends_are_in_use, is_in_use, is_plugged }
import ./light_paths { Chain, has_light, lights_unit }
import ./soundness { carries }
import ./true_trace { is_along_strand, is_inside_unit }
import ./true_verdict
import ./validity { is_valid, model_of }
import ./wiring

// A replacement, with the paths that its check reported.
pub spec data Replacement { unit: Label, model: Label, renames: Renames, paths: List<KeptPath> }

pub spec fn Replacement.fits(self, state: State) -> Bool {
  true_verdict.could_replace(state, @unit, @model, @renames)
    and true_verdict.lists_kept_paths(state, @unit, @model, @renames, @paths)
}

spec fn Replacement.port(self, unit: Label, port: Label) -> Label {
  if unit == @unit { @renames.of(port) } else { port }
}

spec fn Replacement.end(self, end: End) -> End { End { ..end, port: @port(end.unit, end.port) } }

spec fn Replacement.place(self, place: Place) -> Place {
  Place { ..place, port: @port(place.unit, place.port) }
}

// The step's loss afterward, going by the report.
spec fn Replacement.loss(self, step: Step) -> Loss {
  if step.strand is none
      and step.to.unit == @unit
      and @paths.first_where(path => path.from == step.from.port and path.to == step.to.port)
        is some(kept) {
    kept.new_loss_cdb
  } else {
    step.loss_cdb
  }
}

spec fn Replacement.step(self, step: Step) -> Step {
  Step { ..step, from: @place(step.from), to: @place(step.to), loss_cdb: @loss(step) }
}

// In `after`, the unit has the new model, and its strands are in the renamed ports. That's all.
pub spec fn Replacement.has_outcome(self, state: State, after: State) -> Bool {
  identical(after, State { ..state, units: after.units, strands: after.strands })
    and (every id: Label {
      after.units.row(id) == state.units.row(id)
        .map(row => if id == @unit { Unit { ..row, model: @model } } else { row })
    })
    and every id: Label {
      after.strands.row(id)
        == state.strands.row(id).map(row => Strand { ..row, a: @end(row.a), b: @end(row.b) })
    }
}

// A household that traces as lit today still does after a replacement that's said to fit. Its light
// takes the same way, and its loss changes just as the check reported.
pub proof fn leaves_nobody_dark(
  state: State,
  change: Replacement,
  after: State,
  id: Label,
  may_harm: Bool,
) {
  require is_valid(state) and change.has_outcome(state, after)
  claim if state.households.row(id) is some(household) {
    if replacements.assess(
      state, change.unit, change.model, change.renames, may_harm,
    ) returns verdict
        and traces.trace_household(state, household) returns today
        and traces.trace_household(after, household) returns then {
      if verdict.fits and verdict.paths == change.paths and today.status is :lit {
        then.status is :lit
          and then.steps == today.steps.map(step => change.step(step))
          and then.loss_cdb is some(loss)
          and loss == today.steps.sum(step => change.loss(step))
      }
    }
  }

  if change.fits(state) and state.households.row(id) is some(household) {
    stays_valid(state, change, after)
    prove every chain: Chain {
      if lights_unit(state, household.unit, chain.steps) {
        lights_unit(
          after,
          household.unit,
          Chain { steps: chain.steps.map(step => change.step(step)) }.steps,
        )
      }
    } by {
      path_is_kept(state, change, after, household.unit, chain.steps)
    }

    prove every chain: Chain, other: Chain {
      if other.steps == chain.steps.map(step => change.step(step)) {
        other.steps.sum(step => step.loss_cdb) == chain.steps.sum(step => change.loss(step))
      }
    } by {
      losses_add_up(change, chain.steps, other.steps)
    }
  }
}

proof fn losses_add_up(change: Replacement, steps: [Step], moved: [Step]) {
  require moved == steps.map(step => change.step(step))
  claim moved.sum(step => step.loss_cdb) == steps.sum(step => change.loss(step))
}

pub proof fn keeps_light(state: State, change: Replacement, after: State, unit: Label) {
  require change.fits(state) and change.has_outcome(state, after) and has_light(state, unit)
  claim has_light(after, unit)

  prove every chain: Chain {
    if lights_unit(state, unit, chain.steps) { has_light(after, unit) }
  } by {
    path_is_kept(state, change, after, unit, chain.steps)
  }
}

pub proof fn stays_valid(state: State, change: Replacement, after: State) {
  require is_valid(state) and change.fits(state) and change.has_outcome(state, after)
  claim is_valid(after)

  prove every id: Label {
    if state.strands.row(id) is some(strand) {
      is_plugged(state, strand.a) and is_plugged(state, strand.b)
    }
  }

  prove wiring.all_ends_fit(after)
  prove wiring.no_port_is_shared(after)
}

proof fn inner_path_is_kept(state: State, change: Replacement, after: State, step: Step) {
  require change.fits(state) and change.has_outcome(state, after) and is_inside_unit(state, step)
  require is_in_use(state, step.from.unit, step.from.port)
    and is_in_use(state, step.to.unit, step.to.port)
  claim is_inside_unit(after, change.step(step))

  if step.to.unit == change.unit
      and model_of(state, change.unit) is some(current)
      and state.models.row(change.model) is some(new) {
    (from, to) = (step.from.port, step.to.port)
    prove carries(current, from, to, step.loss_cdb)
    prove every new_loss_cdb: Loss {
      if carries(new, change.renames.of(from), change.renames.of(to), new_loss_cdb) {
        change.paths.has(KeptPath { from, to, loss_cdb: step.loss_cdb, new_loss_cdb })
      }
    }

    prove carries(new, change.renames.of(from), change.renames.of(to), change.loss(step))
  }
}

proof fn path_is_kept(state: State, change: Replacement, after: State, unit: Label, steps: [Step]) {
  require change.fits(state)
    and change.has_outcome(state, after)
    and lights_unit(state, unit, steps)
  claim lights_unit(after, unit, steps.map(step => change.step(step)))

  prove every i in 0..steps.size {
    if i % 2 == 0 { is_along_strand(after, change.step(steps[i])) }
  }

  // An inner path lies between two strands, so both of its ports are in use.
  prove every i in 0..steps.size {
    if i % 2 == 1 { is_inside_unit(after, change.step(steps[i])) }
  } by {
    ends_are_in_use(state, steps[i - 1])  // the strand that light leaves by
    ends_are_in_use(state, steps[i + 1])  // the strand that it enters by
    inner_path_is_kept(state, change, after, steps[i])
  }
}
