// What a cut does to the stored rows, and why its list is just the households that would go dark.
import ../cuts { Cut }
import ../fields { Label }
import ../light { Step }
import ../state { State }
import ../traces
import ./light_paths { Chain, has_light, lights_unit }
import ./validity { is_terminal, is_valid }

pub spec fn names_are_known(state: State, cut: Cut) -> Bool {
  (every id in cut.strands { state.strands.row(id) is not none })
    and every id in cut.units { state.units.row(id) is not none }
}

// The cut names the strand, or a unit that it's plugged into.
pub spec fn severs(state: State, cut: Cut, id: Label) -> Bool {
  state.strands.row(id) is some(strand)
    and (cut.strands.has(id) or cut.units.has(strand.a.unit) or cut.units.has(strand.b.unit))
}

pub spec fn is_severed(state: State, cut: Cut, step: Step) -> Bool {
  step.strand is some(id) and severs(state, cut, id)
}

// The unit's light comes along a strand that the cut severs.
pub spec fn breaks_light_of(state: State, cut: Cut, unit: Label) -> Bool {
  any chain: Chain {
    lights_unit(state, unit, chain.steps)
      and any step in chain.steps { is_severed(state, cut, step) }
  }
}

// `after` is the network once the cut has really happened.
pub spec fn is_outcome(state: State, cut: Cut, after: State) -> Bool {
  identical(after, State { ..state, strands: after.strands }) and every id: Label {
    after.strands.row(id) == if severs(state, cut, id) { none } else { state.strands.row(id) }
  }
}

// A household is listed just when it traces as lit today, and wouldn't after the cut.
pub proof fn lists_who_goes_dark(state: State, cut: Cut, after: State, id: Label) {
  require is_valid(state) and is_outcome(state, cut, after)
  claim if state.households.row(id) is some(household) {
    if cuts.affected(state, cut) returns listed
        and traces.trace_household(state, household) returns today
        and traces.trace_household(after, household) returns then {
      listed.has(id) == (today.status is :lit and then.status is not :lit)
    }
  }

  stays_valid(state, cut, after)
  if state.households.row(id) is some(household) { goes_dark(state, cut, after, household.unit) }
}

proof fn stays_valid(state: State, cut: Cut, after: State) {
  require is_valid(state) and is_outcome(state, cut, after)
  claim is_valid(after)
}

proof fn goes_dark(state: State, cut: Cut, after: State, unit: Label) {
  require is_valid(state) and is_outcome(state, cut, after) and is_terminal(state, unit)
  claim breaks_light_of(state, cut, unit) == (has_light(state, unit) and not has_light(after, unit))

  prove every chain: Chain {
    lights_unit(after, unit, chain.steps)
      == (lights_unit(state, unit, chain.steps)
        and every step in chain.steps { not is_severed(state, cut, step) })
  }

  // There's no second path for the light to take.
  prove every one: Chain, other: Chain {
    if lights_unit(state, unit, one.steps) and lights_unit(state, unit, other.steps) {
      one.steps == other.steps
    }
  } by {
    light_paths.one_path_to_terminal(state, unit, one.steps, other.steps)
  }
}
