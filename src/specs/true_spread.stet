// Why spreading forward from some strands finds just the ports whose light comes along them.
import ../equipment { InnerPath, Model }
import ../fields { Label }
import ../light { Place, Step }
import ../state { State }
import ./light_paths { brings_light, Chain }
import ./true_trace { is_along_strand, is_at, is_inside_unit }
import ./validity { is_valid, model_of }

pub spec fn is_along_any(step: Step, ids: [Label]) -> Bool {
  step.strand is some(id) and ids.has(id)
}

// The port's light comes along one of these strands, somewhere on its way.
pub spec fn is_behind(state: State, ids: [Label], place: Place) -> Bool {
  any chain: Chain {
    brings_light(state, place, chain.steps) and any step in chain.steps { is_along_any(step, ids) }
  }
}

// The port's light comes straight out of one of them.
pub spec fn is_lit_end(state: State, ids: [Label], place: Place) -> Bool {
  any chain: Chain {
    brings_light(state, place, chain.steps) and is_along_any(chain.steps[0], ids)
  }
}

// Light that enters a unit at `from` crosses it, and then a strand, and enters the next at `to`.
pub spec fn is_hop(state: State, from: Place, inside: Step, along: Step, to: Place) -> Bool {
  inside.from == from
    and is_inside_unit(state, inside)
    and along.from == inside.to
    and is_along_strand(state, along)
    and along.to == to
}

pub spec fn feeds(state: State, from: Place, to: Place) -> Bool {
  any inside: Step, along: Step { is_hop(state, from, inside, along, to) }
}

// A strand runs between the two ports.
pub spec fn joins(state: State, from: Place, to: Place) -> Bool {
  any along: Step {
    along.from == from and along.to == to and is_along_strand(state, along)
  }
}

pub spec fn feeds_by(state: State, from: Place, path: InnerPath, to: Place) -> Bool {
  path.exit_for(from.port) is some(port) and joins(state, Place { unit: from.unit, port }, to)
}

pub proof fn feeds_by_a_path(state: State, from: Place, model: Model, to: Place) {
  require model_of(state, from.unit) is some(found) and identical(found.value, model)
  claim feeds(state, from, to) == any path in model.paths { feeds_by(state, from, path, to) }

  if model.paths.first_where(path => feeds_by(state, from, path, to)) is some(path)
      and path.exit_for(from.port) is some(port) {
    inside = Step {
      from,
      to: Place { unit: from.unit, port },
      strand: none,
      loss_cdb: path.loss_cdb,
    }

    prove is_inside_unit(state, inside)
    prove every along: Step {
      if along.from == inside.to and along.to == to and is_along_strand(state, along) {
        is_hop(state, from, inside, along, to)
      }
    }
  }
}

pub spec fn is_end_of(state: State, id: Label, place: Place) -> Bool {
  state.strands.row(id) is some(strand) and (is_at(strand.a, place) or is_at(strand.b, place))
}

pub proof fn lit_end_is_an_end(state: State, ids: [Label], place: Place) {
  require is_valid(state)
  claim is_lit_end(state, ids, place)
    == (light_paths.is_lit(state, place) and any id in ids { is_end_of(state, id, place) })
}

// There's nowhere left to spread to.
pub spec fn is_complete(state: State, ids: [Label], entered: Set<Place>) -> Bool {
  (every place: Place {
    if is_lit_end(state, ids, place) { entered.has(place) }
  })
    and every from: Place, to: Place {
      if entered.has(from) and feeds(state, from, to) { entered.has(to) }
    }
}

proof fn chain_grows(
  state: State,
  ids: [Label],
  from: Place,
  inside: Step,
  along: Step,
  to: Place,
  steps: [Step],
) {
  require is_hop(state, from, inside, along, to) and brings_light(state, from, steps)
  require any step in steps { is_along_any(step, ids) }
  claim is_behind(state, ids, to)

  longer = Chain { steps: [along, inside] + steps }
  prove brings_light(state, to, longer.steps)
  prove any step in longer.steps { is_along_any(step, ids) }
}

pub proof fn stays_behind(state: State, ids: [Label], from: Place, to: Place) {
  require is_behind(state, ids, from) and feeds(state, from, to)
  claim is_behind(state, ids, to)

  prove every chain: Chain, inside: Step, along: Step {
    if is_hop(state, from, inside, along, to)
        and brings_light(state, from, chain.steps)
        and any step in chain.steps { is_along_any(step, ids) } {
      is_behind(state, ids, to)
    }
  } by {
    chain_grows(state, ids, from, inside, along, to, chain.steps)
  }
}

// The spread follows the light from the strand at `crossed` down to the step at `index`.
proof fn spreads_down(
  state: State,
  ids: [Label],
  entered: Set<Place>,
  place: Place,
  steps: [Step],
  crossed: Int,
  index: Int,
) {
  require is_complete(state, ids, entered) and brings_light(state, place, steps)
  require 0 <= index <= crossed < steps.size
    and index % 2 == 0
    and is_along_any(steps[crossed], ids)
  claim entered.has(steps[index].to)
  decreases crossed - index

  prove crossed % 2 == 0

  if index == crossed {
    light_paths.lit_on_the_way(state, place, steps, index)
    rest = Chain { steps: steps[index..] }
    prove brings_light(state, steps[index].to, rest.steps) and is_along_any(rest.steps[0], ids)
    prove is_lit_end(state, ids, steps[index].to)
  } else {
    spreads_down(state, ids, entered, place, steps, crossed, index + 2)
    prove is_hop(state, steps[index + 2].to, steps[index + 1], steps[index], steps[index].to)
    prove feeds(state, steps[index + 2].to, steps[index].to)
  }
}

pub proof fn misses_nothing(state: State, ids: [Label], entered: Set<Place>, place: Place) {
  require is_complete(state, ids, entered) and is_behind(state, ids, place)
  claim entered.has(place)

  prove every chain: Chain {
    if brings_light(state, place, chain.steps)
        and any step in chain.steps { is_along_any(step, ids) } {
      entered.has(place)
    }
  } by {
    if chain.steps.find_where(step => is_along_any(step, ids)) is some(crossed) {
      spreads_down(state, ids, entered, place, chain.steps, crossed, 0)
    }
  }
}
