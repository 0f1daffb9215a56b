// Follows light through the installed units and strands.
import json { Json }
import ./budgets { Level }
import ./equipment { Model }
import ./fields { Budget, Label, Loss }
import ./light_paths { brings_light, Chain, lights_unit }
import ./spread
import ./state { End, Household, State }
import ./true_drop
import ./true_level
import ./true_trace
import ./upstream
import ./validity { is_valid }

// A port of an installed unit.
pub data Place { unit: Label, port: Label }

// Light goes from one port to another along a strand, or else by a path inside a unit.
pub data Step { from: Place, to: Place, strand: Label?, loss_cdb: Loss }
pub Step is Json { writes_null = true }

// What a trace finds where it ends.
pub type Status =
  | lit        // a source
  | unplugged  // a port with no strand
  | dead_end   // a port that nothing inside its unit leads to
  | looped     // a port that it has already been through

// The steps begin at the household, and go back toward the source. Only a lit path has a loss, and
// it has a budget and a margin if its source or its terminal has a budget.
pub data Trace {
  status: Status,
  loss_cdb: Int?,
  budget_cdb: Budget? = none,
  margin_cdb: Int? = none,
  ends_at: Place,
  steps: List<Step>,
}

pub Trace is Json { writes_null = true }

pub fn trace_household(state: State, household: Household) -> Trace {
  claim any port: Label {
    true_trace.is_true(state, Place { unit: household.unit, port }, result)
  }

  // It misses no source: if any path brings the household light, the trace is that path.
  claim if is_valid(state) {
    (result.status is :lit) == light_paths.has_light(state, household.unit) and every chain: Chain {
      if lights_unit(state, household.unit, chain.steps) { result.steps == chain.steps }
    }
  }

  claim if is_valid(state) {
    true_level.receives(state, household.unit, result.loss_cdb, result.margin_cdb)
      and every loss: Int?, margin: Int? {
        if true_level.receives(state, household.unit, loss, margin) {
          loss == result.loss_cdb and margin == result.margin_cdb
        }
      }
  }

  start = inlet(state, household)
  found = trace(state, start)
  prove every chain: Chain {
    if is_valid(state) and lights_unit(state, household.unit, chain.steps) {
      found.status is :lit and found.steps == chain.steps
    }
  } by {
    light_paths.enters_by_only_port(state, household.unit, start.port, chain.steps)
    light_paths.true_trace_finds(state, start, found, chain.steps)
  }

  found
}

// The port that a household's light comes in by.
fn inlet(state: State, household: Household) -> Place {
  ports = installed_model(state, household.unit).ports.keys()
  [port] = ports else panic("a terminal has one port")
  Place { unit: household.unit, port }
}

// Finds where the light that would enter a unit at `start` comes from.
pub fn trace(state: State, start: Place) -> Trace {
  claim true_trace.is_true(state, start, result)

  // A path never looks better than its worst part.
  claim if result.loss_cdb is some(loss) {
    every step in result.steps { 0 <= step.loss_cdb <= loss }
  }

  var steps = List<Step>(), entered = Set<Place>(), at = start
  loop {
    invariant steps.size % 2 == 0 and true_trace.leads_back(state, start, steps, at)
    invariant every place in entered {
      any step in steps { step.strand is not none and step.to == place }
    }

    if entered.has(at) {
      return Trace { status: :looped, loss_cdb: none, ends_at: at, steps }
    }

    entered.add(at)

    along = strand_into(state, at)
      else return Trace { status: :unplugged, loss_cdb: none, ends_at: at, steps }
    steps.push(along)
    at = along.from

    model = installed_model(state, at.unit)
    if model.role is :source {
      sent = Level { loss_cdb: steps.sum(step => step.loss_cdb), budget_cdb: model.budget_cdb }
      level = sent.received(installed_model(state, start.unit).budget_cdb)
      return Trace {
        status: :lit,
        loss_cdb: level.loss_cdb,
        budget_cdb: level.budget_cdb,
        margin_cdb: level.margin(),
        ends_at: at,
        steps,
      }
    }

    inside = path_into(model, at)
      else return Trace { status: :dead_end, loss_cdb: none, ends_at: at, steps }
    steps.push(inside)
    at = inside.from
  }
}

fn installed_model(state: State, unit: Label) -> Frozen<Model> {
  state.model_of(unit) else panic("strands and households name only installed units")
}

fn place_of(end: End) -> Place { Place { unit: end.unit, port: end.port } }

fn strand_into(state: State, to: Place) -> Step? {
  claim if result is some(step) {
    step.to == to and true_trace.is_along_strand(state, step)
  } else {
    true_trace.is_unplugged(state, to)
  }

  (id, strand) = try state.strand_in(to.unit, to.port)
  from = if place_of(strand.a) == to { place_of(strand.b) } else { place_of(strand.a) }
  Step { from, to, strand: id, loss_cdb: strand.loss_cdb }
}

fn path_into(model: Model, to: Place) -> Step? {
  feed = try model.feed(to.port)
  Step { from: Place { unit: to.unit, port: feed.from }, to, strand: none, loss_cdb: feed.loss_cdb }
}

// Returns the ids of the households whose light comes along any of these strands, in order. It
// works forward from the strands, so it doesn't visit the rest of the network.
pub fn households_behind(state: State, ids: [Label]) -> List<Label> {
  proved require every id in ids { state.strands.row(id) is not none }
  claim if is_valid(state) {
    every id: Label {
      result.has(id)
        == (state.households.row(id) is some(household) and any place: Place {
          place.unit == household.unit and spread.is_behind(state, ids, place)
        })
    }
  }

  var pending = lit_ends(state, ids), entered = Set<Place>(), found = List<Label>()
  loop {
    invariant if is_valid(state) {
      every place: Place {
        if entered.has(place) or pending.has(place) { spread.is_behind(state, ids, place) }
      }
    }

    invariant if is_valid(state) {
      every place: Place {
        if spread.is_lit_end(state, ids, place) { entered.has(place) or pending.has(place) }
      }
    }

    invariant if is_valid(state) {
      every from: Place, to: Place {
        if entered.has(from) and spread.feeds(state, from, to) {
          entered.has(to) or pending.has(to)
        }
      }
    }

    invariant every id: Label {
      found.has(id)
        == (state.households.row(id) is some(household)
          and any place: Place { place.unit == household.unit and entered.has(place) })
    }

    at = pending.pop() else break
    if entered.has(at) { continue }  // One of the strands is behind another.
    entered.add(at)
    found.append(state.households.all_with_key(it => it.unit, at.unit).keys())
    prove every to: Place {
      if is_valid(state) and spread.feeds(state, at, to) { spread.is_behind(state, ids, to) }
    } by {
      spread.stays_behind(state, ids, at, to)
    }

    pending.append(fed_by(state, at))
  }

  prove every place: Place {
    if is_valid(state) and spread.is_behind(state, ids, place) { entered.has(place) }
  } by {
    spread.misses_nothing(state, ids, entered, place)
  }

  found.sorted()
}

// The ports that these strands bring light to.
fn lit_ends(state: State, ids: [Label]) -> List<Place> {
  proved require every id in ids { state.strands.row(id) is not none }
  claim if is_valid(state) {
    every place: Place { result.has(place) == spread.is_lit_end(state, ids, place) }
  }

  var ends = List<Place>(), known = Known()
  for done, id in ids {
    invariant if is_valid(state) { upstream.is_right(state, known) }
    invariant if is_valid(state) {
      every place: Place {
        ends.has(place)
          == (light_paths.is_lit(state, place)
            and any i in 0..done { spread.is_end_of(state, ids[i], place) })
      }
    }

    strand = state.strands.get(id) else panic("callers prove that each strand exists")
    if level_into(state, place_of(strand.a), edit known) is not none {
      ends.push(place_of(strand.a))
    }

    if level_into(state, place_of(strand.b), edit known) is not none {
      ends.push(place_of(strand.b))
    }
  }

  prove every place: Place {
    if is_valid(state) { ends.has(place) == spread.is_lit_end(state, ids, place) }
  } by {
    spread.lit_end_is_an_end(state, ids, place)
  }

  ends
}

// The light that enters at each port that has been walked through, or none if it's dark. Ports
// share much of their way back, and with this no stretch is walked twice.
pub type Known = Map<Place, Level?>

// The loss and the budget that the household's trace would show.
pub fn level_at(state: State, household: Household, edit known: Known) -> Level? {
  claim if is_valid(state) and upstream.is_right(state, old known) {
    true_level.receives(state, household.unit, result?.loss_cdb, result?.margin())
  }

  claim if is_valid(state) and upstream.is_right(state, old known) {
    upstream.is_right(state, known)
  }

  start = inlet(state, household)
  prove every chain: Chain {
    if is_valid(state) and lights_unit(state, household.unit, chain.steps) {
      chain.steps[0].to == start
    }
  } by {
    light_paths.enters_by_only_port(state, household.unit, start.port, chain.steps)
  }

  level = try level_into(state, start, edit known)
  level.received(installed_model(state, household.unit).budget_cdb)
}

// The light that leaves a unit by this port, whether or not it holds a strand.
pub fn level_out_of(state: State, exit: Place, edit known: Known) -> Level? {
  claim if is_valid(state) and upstream.is_right(state, old known) {
    true_drop.offers(state, exit, result?.loss_cdb, result?.margin())
  }

  claim if is_valid(state) and upstream.is_right(state, old known) {
    upstream.is_right(state, known)
  }

  model = installed_model(state, exit.unit)
  if model.role is :source { return Level { loss_cdb: 0, budget_cdb: model.budget_cdb } }

  inside = try path_into(model, exit)
  level_into(state, inside.from, edit known)?.dimmed(inside.loss_cdb)
}

// The light that enters a unit at `start`.
fn level_into(state: State, start: Place, edit known: Known) -> Level? {
  claim if is_valid(state) and upstream.is_right(state, old known) {
    (result is not none) == light_paths.is_lit(state, start)
      and true_level.enters(state, start, result, 0)
      and upstream.is_right(state, known)
  }

  (level, way) = walk_back(state, start, known)
  for place, yet_to_lose in way {
    invariant if is_valid(state) and upstream.is_right(state, old known) {
      upstream.is_right(state, known)
    }

    known[place] = level?.dimmed(-yet_to_lose)
  }

  level
}

// Returns the light that enters at `start`, and the ports on the way back that weren't known yet,
// each with the loss between it and `start`.
fn walk_back(state: State, start: Place, known: Known) -> (Level?, Map<Place, Int>) {
  claim if is_valid(state) and upstream.is_right(state, known) {
    upstream.is_settled(state, start, result.1, result.0, 0)
  }

  var way = Map<Place, Int>(), at = start, lost = 0
  loop {
    invariant if is_valid(state) { upstream.is_walk(state, start, way, at, lost) }
    invariant every place: Place {
      if way.has(place) {
        any from: Place {
          spread.feeds(state, from, place) and (way.has(from) or from == at)
        }
      }
    }

    if known.get(at) is some(level) {
      proof upstream.walk_ends(state, start, way, at, lost, level)
      return (level?.dimmed(lost), way)
    }

    if way.has(at) {
      proof upstream.circle_is_dark(state, way, at)
      proof upstream.walk_ends(state, start, way, at, lost, none)
      return (none, way)
    }

    way[at] = lost
    prove upstream.passes(state, at, at, 0)
    prove if is_valid(state) { upstream.is_walk(state, start, way, at, lost) }
    match origin(state, at) {
      :source(level) => {
        proof upstream.walk_ends(state, start, way, at, lost, level)
        return (level.dimmed(lost), way)
      }
      :nowhere => {
        proof upstream.walk_ends(state, start, way, at, lost, none)
        return (none, way)
      }
      :port(from, loss) => {
        proof upstream.walk_goes_on(state, start, way, at, lost, from, loss)
        at = from
        lost += loss
      }
    }
  }
}

// Where light would come from: straight from a source, or through the unit before, by this port and
// with this loss.
type Origin = source(Level) | port(Place, Int) | nowhere

fn origin(state: State, at: Place) -> Origin {
  claim match result {
    :source(level) => true_level.enters(state, at, level, 0)
    :port(from, loss) => spread.feeds(state, from, at)
      and (not is_valid(state) or upstream.passes(state, from, at, loss))
    :nowhere => not (is_valid(state) and light_paths.is_lit(state, at))
  }

  along = strand_into(state, at) else return :nowhere
  model = installed_model(state, along.from.unit)
  if model.role is :source {
    prove brings_light(state, at, Chain { steps: [along] }.steps)
    return :source(Level { loss_cdb: along.loss_cdb, budget_cdb: model.budget_cdb })
  }

  inside = path_into(model, along.from) else {
    proof upstream.dead_end_is_dark(state, along)
    return :nowhere
  }

  proof upstream.hop_passes(state, inside, along)
  :port(inside.from, inside.loss_cdb + along.loss_cdb)
}

// The ports that light enters next, after it has entered a unit at `at`.
fn fed_by(state: State, at: Place) -> List<Place> {
  claim if is_valid(state) {
    every to: Place { result.has(to) == spread.feeds(state, at, to) }
  }

  var fed = List<Place>()
  model = installed_model(state, at.unit)
  for done, path in model.paths {
    invariant if is_valid(state) {
      every to: Place {
        fed.has(to) == any i in 0..done { spread.feeds_by(state, at, model.paths[i], to) }
      }
    }

    port = path.exit_for(at.port) else continue
    if far_end(state, Place { unit: at.unit, port }) is some(to) { fed.push(to) }
  }

  prove every to: Place {
    if is_valid(state) { fed.has(to) == spread.feeds(state, at, to) }
  } by {
    spread.feeds_by_a_path(state, at, model.value, to)
  }

  fed
}

fn far_end(state: State, near: Place) -> Place? {
  claim if is_valid(state) {
    every far: Place { (result == far) == spread.joins(state, near, far) }
  }

  step = try strand_into(state, near)
  prove true_trace.is_along_strand(state, Step { ..step, from: near, to: step.from })
  step.from
}
