// Why a walk back from a port can stop as soon as it reaches one whose answer is known.
import ../budgets { Level }
import ../fields { Budget }
import ../levels { Known }
import ../light { Place, Step }
import ../state { State }
import ../traces { Trace }
import ./light_paths { brings_light, Chain, is_lit }
import ./true_level { enters, reaches }
import ./true_spread { feeds, is_hop }
import ./true_trace { loss_along }
import ./validity { is_valid }

pub spec fn has_true_levels(state: State, known: Known) -> Bool {
  every place: Place {
    if known.get(place) is some(answer) { enters(state, place, answer, 0) }
  }
}

// A port's light can only have come through the port that feeds it.
proof fn comes_through(state: State, from: Place, to: Place, steps: [Step]) {
  require is_valid(state) and feeds(state, from, to) and brings_light(state, to, steps)
  claim steps.size > 2 and brings_light(state, from, steps[2..])

  prove every inside: Step, along: Step {
    if is_hop(state, from, inside, along, to) { steps.size > 2 and steps[2].to == from }
  } by {
    light_paths.follows_light(state, to, [along, inside], from, steps)
  }
}

proof fn lit_together(state: State, from: Place, to: Place) {
  require feeds(state, from, to)
  claim if is_valid(state) { is_lit(state, from) == is_lit(state, to) }

  prove every chain: Chain {
    if is_valid(state) and brings_light(state, to, chain.steps) { is_lit(state, from) }
  } by {
    comes_through(state, from, to, chain.steps)
  }

  prove every chain: Chain, inside: Step, along: Step {
    if is_hop(state, from, inside, along, to) and brings_light(state, from, chain.steps) {
      is_lit(state, to)
    }
  } by {
    prove brings_light(state, to, Chain { steps: [along, inside] + chain.steps }.steps)
  }
}

// A loss of any size, and a source's budget.
spec data Beam { loss: Int, budget: Budget? }

// The light at `to` is just the light at `from`, with this much more loss.
pub spec fn passes(state: State, from: Place, to: Place, loss: Int) -> Bool {
  opaque
  is_lit(state, from) == is_lit(state, to) and every beam: Beam {
    if reaches(state, from, beam.loss, beam.budget) {
      reaches(state, to, beam.loss + loss, beam.budget)
    }
  }
}

pub proof fn hop_passes(state: State, inside: Step, along: Step) {
  require is_hop(state, inside.from, inside, along, along.to)
  claim if is_valid(state) {
    passes(state, inside.from, along.to, inside.loss_cdb + along.loss_cdb)
  }

  lit_together(state, inside.from, along.to)
  prove every chain: Chain {
    if brings_light(state, inside.from, chain.steps) {
      reaches(
        state,
        along.to,
        loss_along(chain.steps) + inside.loss_cdb + along.loss_cdb,
        true_trace.budget_at(state, chain.steps[chain.steps.size - 1].from),
      )
    }
  } by {
    longer = Chain { steps: [along, inside] + chain.steps }
    prove brings_light(state, along.to, longer.steps)
    prove loss_along(longer.steps) == loss_along(chain.steps) + inside.loss_cdb + along.loss_cdb
    prove longer.steps[longer.steps.size - 1] == chain.steps[chain.steps.size - 1]
  }
}

// A walk has come back from `start` to `at`, over parts that lose `lost`. Each port in `way` has
// the loss between it and `start`.
pub spec fn is_walk(
  state: State,
  start: Place,
  way: Map<Place, Int>,
  at: Place,
  lost: Int,
) -> Bool {
  opaque
  passes(state, at, start, lost) and every place: Place {
    if way.get(place) is some(rest) { passes(state, at, place, lost - rest) }
  }
}

pub proof fn walk_goes_on(
  state: State,
  start: Place,
  way: Map<Place, Int>,
  at: Place,
  lost: Int,
  from: Place,
  loss: Int,
) {
  claim if is_walk(state, start, way, at, lost) and passes(state, from, at, loss) {
    is_walk(state, start, way, from, lost + loss)
  }
}

// `level` enters at `start` once it has lost `more`, and at each port in `way` that much sooner.
pub spec fn is_settled(
  state: State,
  start: Place,
  way: Map<Place, Int>,
  level: Level?,
  more: Int,
) -> Bool {
  enters(state, start, level, more) and every place: Place {
    if way.get(place) is some(rest) { enters(state, place, level, more - rest) }
  }
}

pub proof fn walk_ends(
  state: State,
  start: Place,
  way: Map<Place, Int>,
  at: Place,
  lost: Int,
  level: Level?,
) {
  claim if is_walk(state, start, way, at, lost) and enters(state, at, level, 0) {
    is_settled(state, start, way, level, lost)
  }
}

pub proof fn dead_end_is_dark(state: State, along: Step) {
  require true_trace.is_along_strand(state, along) and true_trace.is_dead_end(state, along.from)
  claim not (is_valid(state) and is_lit(state, along.to))

  prove every chain: Chain {
    if is_valid(state) and brings_light(state, along.to, chain.steps) { false }
  } by {
    light_paths.true_trace_finds(
      state,
      along.to,
      Trace { status: :dead_end, loss_cdb: none, ends_at: along.from, steps: [along] },
      chain.steps,
    )
  }
}

// Each of the ports is fed by one of them.
pub spec fn is_circle(state: State, ports: Map<Place, Int>) -> Bool {
  every to: Place {
    if ports.has(to) {
      any from: Place { feeds(state, from, to) and ports.has(from) }
    }
  }
}

// Light that reached a circle would have reached it two steps earlier too, and so on without end.
proof fn never_enters(state: State, ports: Map<Place, Int>, to: Place, steps: [Step]) {
  require is_valid(state) and is_circle(state, ports) and ports.has(to)
  claim not brings_light(state, to, steps)
  decreases steps.size

  prove every from: Place {
    if feeds(state, from, to) and ports.has(from) and brings_light(state, to, steps) { false }
  } by {
    comes_through(state, from, to, steps)
    never_enters(state, ports, from, steps[2..])
  }
}

pub proof fn circle_is_dark(state: State, ports: Map<Place, Int>, place: Place) {
  require is_circle(state, ports) and ports.has(place)
  claim not (is_valid(state) and is_lit(state, place))

  prove every chain: Chain {
    if is_valid(state) { not brings_light(state, place, chain.steps) }
  } by {
    never_enters(state, ports, place, chain.steps)
  }
}
