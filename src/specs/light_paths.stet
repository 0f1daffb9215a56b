// Where light reaches, in terms of the stored rows alone. Nothing here says how to find it.
import ../fields { Label }
import ../light { Place, Step }
import ../state { State }
import ../traces { Trace }
import ./soundness
import ./true_trace { is_along_strand, is_inside_unit, is_source, leads_back }
import ./validity { is_valid, model_of }

// Any number of steps. A plain list would limit it.
pub spec data Chain { steps: List<Step> }

// The steps lead back from a strand in the port at `to`, all the way to a source.
pub spec fn brings_light(state: State, to: Place, steps: [Step]) -> Bool {
  steps.size % 2 == 1
    and leads_back(state, to, steps, steps[steps.size - 1].from)
    and is_source(state, steps[steps.size - 1].from.unit)
}

pub spec fn is_lit(state: State, place: Place) -> Bool {
  any chain: Chain { brings_light(state, place, chain.steps) }
}

pub spec fn lights_unit(state: State, unit: Label, steps: [Step]) -> Bool {
  steps.size > 0 and steps[0].to.unit == unit and brings_light(state, steps[0].to, steps)
}

pub spec fn has_light(state: State, unit: Label) -> Bool {
  any chain: Chain { lights_unit(state, unit, chain.steps) }
}

proof fn one_strand_in(state: State, one: Step, other: Step) {
  require is_valid(state) and one.to == other.to
  require is_along_strand(state, one) and is_along_strand(state, other)
  claim one == other
}

proof fn one_path_in(state: State, one: Step, other: Step) {
  require is_valid(state) and one.to == other.to
  require is_inside_unit(state, one) and is_inside_unit(state, other)
  claim one == other

  if model_of(state, one.to.unit) is some(model) {
    // This is where a trace relies on its models being sound.
    soundness.one_way_in(model, one.to.port)
  }
}

// The way back never forks.
proof fn ways_back_agree(
  state: State,
  start: Place,
  one: [Step],
  end: Place,
  other: [Step],
  other_end: Place,
  count: Int,
) {
  require is_valid(state) and 0 <= count <= one.size and count <= other.size
  require leads_back(state, start, one, end) and leads_back(state, start, other, other_end)
  claim every i in 0..count { one[i] == other[i] }

  if count > 0 {
    ways_back_agree(state, start, one, end, other, other_end, count - 1)

    // A port has one strand, and one inner path that leads to it.
    if count % 2 == 1 {
      one_strand_in(state, one[count - 1], other[count - 1])
    } else {
      one_path_in(state, one[count - 1], other[count - 1])
    }
  }
}

// Every way back from a lit port is the beginning of its light's path, since a source has no paths.
pub proof fn follows_light(state: State, start: Place, steps: [Step], end: Place, lit: [Step]) {
  require is_valid(state)
    and leads_back(state, start, steps, end)
    and brings_light(state, start, lit)
  claim steps.size <= lit.size and every i in 0..steps.size { steps[i] == lit[i] }

  ways_back_agree(state, start, steps, end, lit, lit[lit.size - 1].from, min(steps.size, lit.size))
  if steps.size > lit.size {
    // Its next step would be inside the source.
    prove is_inside_unit(state, steps[lit.size]) and is_source(state, steps[lit.size].to.unit)
  }
}

proof fn one_light_path(state: State, to: Place, one: [Step], other: [Step]) {
  require is_valid(state) and brings_light(state, to, one) and brings_light(state, to, other)
  claim one == other

  // The one is the beginning of the other.
  follows_light(state, to, one, one[one.size - 1].from, other)

  // And the other way round, so they're the same.
  follows_light(state, to, other, other[other.size - 1].from, one)
}

// Each port that the light enters on its way is lit too.
pub proof fn lit_on_the_way(state: State, to: Place, steps: [Step], index: Int) {
  require brings_light(state, to, steps) and 0 <= index < steps.size and index % 2 == 0
  claim brings_light(state, steps[index].to, steps[index..])
}

pub proof fn true_trace_finds(state: State, start: Place, trace: Trace, lit: [Step]) {
  require is_valid(state)
    and true_trace.is_true_trace(state, start, trace)
    and brings_light(state, start, lit)
  claim trace.status is :lit and trace.steps == lit

  steps = trace.steps
  follows_light(state, start, steps, trace.ends_at, lit)
  match trace.status {
    :lit => one_light_path(state, start, steps, lit)
    :unplugged => {
      prove is_along_strand(state, lit[steps.size]) and lit[steps.size].to == trace.ends_at
    }
    :dead_end => if steps.size < lit.size {
      prove is_inside_unit(state, lit[steps.size]) and lit[steps.size].to == trace.ends_at
    }
    // A port that came twice would have two light paths, of different lengths.
    :looped => if steps.find_where(step => step.strand is not none and step.to == trace.ends_at)
        is some(first) {
      lit_on_the_way(state, start, lit, first)
      lit_on_the_way(state, start, lit, steps.size)
      one_light_path(state, trace.ends_at, lit[first..], lit[steps.size..])
    }
  }
}

// A terminal has one port, so all of its light comes in there.
pub proof fn enters_by_only_port(state: State, unit: Label, port: Label, steps: [Step]) {
  require is_valid(state) and lights_unit(state, unit, steps)
  require model_of(state, unit) is some(model) and model.ports.size == 1 and model.ports.has(port)
  claim steps[0].to == Place { unit, port }

  prove is_along_strand(state, steps[0])
}

pub proof fn one_path_to_terminal(state: State, unit: Label, one: [Step], other: [Step]) {
  require is_valid(state) and validity.is_terminal(state, unit)
  require lights_unit(state, unit, one) and lights_unit(state, unit, other)
  claim one == other

  prove is_along_strand(state, one[0])

  enters_by_only_port(state, unit, one[0].to.port, other)
  one_light_path(state, one[0].to, one, other)
}
