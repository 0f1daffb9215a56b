// How much light reaches a port, for callers that ask about many ports at once.
//
// Like a trace, this walks back toward the source. But a trace lists every step, so it has to go
// all the way each time, and thousands of households behind one trunk would each walk all of it.
// This keeps only the totals, so it can stop at the first port that an earlier walk went through.
import ./budgets { Level }
import ./light { inlet, installed_model, path_into, Place, strand_into }
import ./specs/light_paths { brings_light, Chain, lights_unit }
import ./specs/true_drop
import ./specs/true_level
import ./specs/true_spread
import ./specs/upstream
import ./specs/validity { is_valid }
import ./state { Household, State }

// The light that enters at each port that has been walked through, or none if it's dark. It's
// only true of the state that it was filled from.
pub type Known = Map<Place, Level?>

// The loss and the budget that the household's trace would show.
pub fn level_at(state: State, household: Household, edit known: Known) -> Level? {
  claim if is_valid(state) and upstream.has_true_levels(state, old known) {
    true_level.receives(state, household.unit, result?.loss_cdb, result?.margin())
  }

  claim if is_valid(state) and upstream.has_true_levels(state, old known) {
    upstream.has_true_levels(state, known)
  }

  start = inlet(state, household)
  prove every chain: Chain {
    if is_valid(state) and lights_unit(state, household.unit, chain.steps) {
      chain.steps[0].to == start
    }
  } by {
    light_paths.enters_by_only_port(state, household.unit, start.port, chain.steps)
  }

  level = try level_into(state, start, edit known)
  level.received(installed_model(state, household.unit).budget_cdb)
}

// The light that leaves a unit by this port, whether or not it holds a strand.
pub fn level_out_of(state: State, exit: Place, edit known: Known) -> Level? {
  claim if is_valid(state) and upstream.has_true_levels(state, old known) {
    true_drop.offers(state, exit, result?.loss_cdb, result?.margin())
  }

  claim if is_valid(state) and upstream.has_true_levels(state, old known) {
    upstream.has_true_levels(state, known)
  }

  model = installed_model(state, exit.unit)
  if model.role is :source { return Level { loss_cdb: 0, budget_cdb: model.budget_cdb } }

  inside = try path_into(model, exit)
  level_into(state, inside.from, edit known)?.dimmed(inside.loss_cdb)
}

// The light that enters a unit at `start`.
pub fn level_into(state: State, start: Place, edit known: Known) -> Level? {
  claim if is_valid(state) and upstream.has_true_levels(state, old known) {
    (result is not none) == light_paths.is_lit(state, start)
      and true_level.enters(state, start, result, 0)
      and upstream.has_true_levels(state, known)
  }

  (level, way) = walk_back(state, start, known)

  // Each port on the way is nearer the source, so its light is brighter than it is at `start`.
  for place, yet_to_lose in way {
    invariant if is_valid(state) and upstream.has_true_levels(state, old known) {
      upstream.has_true_levels(state, known)
    }

    known[place] = level?.before_losing(yet_to_lose)
  }

  level
}

// Returns the light that enters at `start`, and the ports on the way back that weren't known yet,
// each with the loss between it and `start`.
fn walk_back(state: State, start: Place, known: Known) -> (Level?, Map<Place, Int>) {
  claim if is_valid(state) and upstream.has_true_levels(state, known) {
    upstream.is_settled(state, start, result.1, result.0, 0)
  }

  var way = Map<Place, Int>(), at = start, lost = 0
  loop {
    invariant if is_valid(state) { upstream.is_walk(state, start, way, at, lost) }
    invariant every place: Place {
      if way.has(place) {
        any from: Place {
          true_spread.feeds(state, from, place) and (way.has(from) or from == at)
        }
      }
    }

    if known.get(at) is some(level) {
      proof upstream.walk_ends(state, start, way, at, lost, level)
      return (level?.dimmed(lost), way)
    }

    if way.has(at) {
      proof upstream.circle_is_dark(state, way, at)
      proof upstream.walk_ends(state, start, way, at, lost, none)
      return (none, way)
    }

    way[at] = lost
    prove if is_valid(state) { upstream.is_walk(state, start, way, at, lost) }
    match origin(state, at) {
      :source(level) => {
        proof upstream.walk_ends(state, start, way, at, lost, level)
        return (level.dimmed(lost), way)
      }
      :nowhere => {
        proof upstream.walk_ends(state, start, way, at, lost, none)
        return (none, way)
      }
      :port(from, loss) => {
        proof upstream.walk_goes_on(state, start, way, at, lost, from, loss)
        at = from
        lost += loss
      }
    }
  }
}

// Where light would come from: straight from a source, or through the unit before, by this port and
// with this loss.
type Origin = source(Level) | port(Place, Int) | nowhere

fn origin(state: State, at: Place) -> Origin {
  claim match result {
    :source(level) => true_level.enters(state, at, level, 0)
    :port(from, loss) => true_spread.feeds(state, from, at)
      and (not is_valid(state) or upstream.passes(state, from, at, loss))
    :nowhere => not (is_valid(state) and light_paths.is_lit(state, at))
  }

  along = strand_into(state, at) else return :nowhere
  model = installed_model(state, along.from.unit)
  if model.role is :source {
    prove brings_light(state, at, Chain { steps: [along] }.steps)
    return :source(Level { loss_cdb: along.loss_cdb, budget_cdb: model.budget_cdb })
  }

  inside = path_into(model, along.from) else {
    proof upstream.dead_end_is_dark(state, along)
    return :nowhere
  }

  proof upstream.hop_passes(state, inside, along)
  :port(inside.from, inside.loss_cdb + along.loss_cdb)
}
