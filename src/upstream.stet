// Why a walk back from a port can stop as soon as it reaches one whose answer is known.
import ./light { Known, Place, Step, Trace }
import ./light_paths { brings_light, Chain, is_lit }
import ./spread { feeds, is_hop }
import ./state { State }
import ./true_trace
import ./validity { is_valid }

pub spec fn is_right(state: State, known: Known) -> Bool {
  every place: Place {
    if known.get(place) is some(answer) { (answer is not none) == is_lit(state, place) }
  }
}

// A port's light can only have come through the port that feeds it.
proof fn comes_through(state: State, from: Place, to: Place, steps: [Step]) {
  require is_valid(state) and feeds(state, from, to) and brings_light(state, to, steps)
  claim steps.size > 2 and brings_light(state, from, steps[2..])

  prove every inside: Step, along: Step {
    if is_hop(state, from, inside, along, to) { steps.size > 2 and steps[2].to == from }
  } by {
    light_paths.follows_light(state, to, [along, inside], from, steps)
  }
}

pub proof fn lit_together(state: State, from: Place, to: Place) {
  require feeds(state, from, to)
  claim if is_valid(state) { is_lit(state, from) == is_lit(state, to) }

  prove every chain: Chain {
    if is_valid(state) and brings_light(state, to, chain.steps) { is_lit(state, from) }
  } by {
    comes_through(state, from, to, chain.steps)
  }

  prove every chain: Chain, inside: Step, along: Step {
    if is_hop(state, from, inside, along, to) and brings_light(state, from, chain.steps) {
      is_lit(state, to)
    }
  } by {
    prove brings_light(state, to, Chain { steps: [along, inside] + chain.steps }.steps)
  }
}

pub proof fn dead_end_is_dark(state: State, along: Step) {
  require true_trace.is_along_strand(state, along) and true_trace.is_dead_end(state, along.from)
  claim not (is_valid(state) and is_lit(state, along.to))

  prove every chain: Chain {
    if is_valid(state) and brings_light(state, along.to, chain.steps) { false }
  } by {
    light_paths.true_trace_finds(
      state,
      along.to,
      Trace { status: :dead_end, loss_cdb: none, ends_at: along.from, steps: [along] },
      chain.steps,
    )
  }
}

// Each of the ports is fed by one of them.
pub spec fn is_circle(state: State, ports: Map<Place, Int>) -> Bool {
  every to: Place {
    if ports.has(to) {
      any from: Place { feeds(state, from, to) and ports.has(from) }
    }
  }
}

// Light that reached a circle would have reached it two steps earlier too, and so on without end.
proof fn never_enters(state: State, ports: Map<Place, Int>, to: Place, steps: [Step]) {
  require is_valid(state) and is_circle(state, ports) and ports.has(to)
  claim not brings_light(state, to, steps)
  decreases steps.size

  prove every from: Place {
    if feeds(state, from, to) and ports.has(from) and brings_light(state, to, steps) { false }
  } by {
    comes_through(state, from, to, steps)
    never_enters(state, ports, from, steps[2..])
  }
}

pub proof fn circle_is_dark(state: State, ports: Map<Place, Int>, place: Place) {
  require is_circle(state, ports) and ports.has(place)
  claim not (is_valid(state) and is_lit(state, place))

  prove every chain: Chain {
    if is_valid(state) { not brings_light(state, place, chain.steps) }
  } by {
    never_enters(state, ports, place, chain.steps)
  }
}
