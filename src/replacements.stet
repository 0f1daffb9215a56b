// Replacing an installed unit with one of another model.
import error
import json { Json }
import server/http { Request, Response }
import server/verbs { Verbs }
import ./access { Technician }
import ./effects { Effect }
import ./fields { Label }
import ./fit { Fit }
import ./queries { ReplacementOptions }
import ./refusals
import ./renaming { Renames, rerouted }
import ./specs/in_use { is_in_use, is_plugged }
import ./specs/light_paths { has_light }
import ./specs/true_effects
import ./specs/true_fit
import ./specs/true_replacement { Replacement }
import ./specs/true_verdict
import ./specs/validity
import ./state { database, End, State }
import ./verdicts { Harmed, Problem, Verdict }

pub fn assess(
  state: State,
  unit: Label,
  model: Label,
  renames: Renames,
  may_harm: Bool,
) -> Verdict {
  claim succeeds == true_verdict.names_are_known(state, unit, model, renames)
  claim if succeeds and validity.is_valid(state) {
    result.fits
        == (true_verdict.could_replace(state, unit, model, renames)
          and (may_harm or true_effects.harms_nobody(result.households)))
      and true_verdict.lists_kept_paths(state, unit, model, renames, result.paths)
  }

  claim if succeeds and validity.is_valid(state) {
    if true_verdict.could_replace(state, unit, model, renames) {
      true_effects.lists_all(state, replaced(state, unit, model, renames), unit, result.households)
    } else {
      result.households.is_empty()
    }
  }

  Fit { problems, paths } = assess_wiring(state, unit, model, renames)
  if not problems.is_empty() {
    return Verdict { fits: false, problems, paths, households: [] }
  }

  after = replaced(state, unit, model, renames)
  prove if validity.is_valid(state) { validity.is_valid(after) } by {
    true_replacement.stays_valid(state, Replacement { unit, model, renames, paths }, after)
  }

  households = effects.around(state, after, unit)
  harms = if may_harm { [] } else { budget_problems(households) }
  Verdict { fits: harms.is_empty(), problems: harms, paths, households }
}

fn budget_problems(households: [Effect]) -> List<Problem> {
  households
    .filter(effect => effect.is_harmful())
    .map(effect => Problem.over_budget(Harmed { household: effect.household }))
}

// Judges the role, the ports and the paths, and leaves the households out.
fn assess_wiring(state: State, unit: Label, model: Label, renames: Renames) -> Fit {
  claim succeeds == true_verdict.names_are_known(state, unit, model, renames)

  // If it fits, each strand in the unit gets a port that accepts it, and no two get the same one.
  // The next claim says more, but only of a valid state. `State.rules` needs this one, since it
  // proves each rule about strands without assuming the others.
  claim if succeeds and result.problems.is_empty() {
    state.models.row(model) is some(found)
      and found.role == validity.model_of(state, unit)?.role
      and true_verdict.accepts_all(state, unit, found, renames)
      and true_verdict.keeps_apart(state, unit, renames)
  }

  claim if succeeds and validity.is_valid(state) {
    result.problems.is_empty() == true_verdict.could_replace(state, unit, model, renames)
      and true_verdict.lists_kept_paths(state, unit, model, renames, result.paths)
  }

  current = error.found(state.model_of(unit))
  new = state.models.get(model) else fail refusals.unknown_model(model)
  for port, _ in renames.ports {
    if not current.ports.has(port) { fail refusals.unknown_port(unit, port) }
  }

  ends = state.ends_at(unit).map(((_, end)) => end)
  prove every end: End {
    (end.unit == unit and is_plugged(state, end)) == ends.has(end)
  }

  prove every port: Label {
    is_in_use(state, unit, port) == ends.any(end => end.port == port)
  }

  prove if validity.is_valid(state) {
    true_fit.has_ports_for(new, ends, renames)
      == (true_verdict.accepts_all(state, unit, new, renames)
        and true_verdict.keeps_apart(state, unit, renames))
  }

  prove if validity.is_valid(state) {
    (every end in ends { true_fit.keeps_feed(current, new, ends, renames, end.port) })
      == in_use.keeps_paths(state, unit, current, new, renames)
  } by {
    true_fit.feeds_are_all_paths(state, unit, current, new, ends, renames)
  }

  fit.judge(current, new, ends, renames)
}

// The unit keeps its id, its location and its households, and its strands move to the new ports.
pub fn replace_unit(
  edit state: State,
  unit: Label,
  model: Label,
  renames: Renames,
  may_harm: Bool,
) -> Verdict {
  // A replacement is made just when the check says that it fits.
  claim if validity.is_valid(old state) {
    succeeds
      == (true_verdict.names_are_known(old state, unit, model, renames)
        and assess(old state, unit, model, renames, may_harm).fits)
  }

  // It does and reports just what the check tried out, so all that `assess` claims is true of it.
  claim if succeeds {
    identical(state, replaced(old state, unit, model, renames))
      and result == assess(old state, unit, model, renames, may_harm)
  }

  // `replaced` is code, so this says from the rows alone what changes and what doesn't.
  claim if succeeds {
    Replacement { unit, model, renames, paths: result.paths }.has_outcome(old state, state)
  }

  claim if fails { identical(state, old state) }

  // Nobody is left in the dark.
  claim if validity.is_valid(old state) {
    every id: Label {
      if has_light(old state, id) { has_light(state, id) }
    }
  }

  verdict = assess(state, unit, model, renames, may_harm)
  if not verdict.fits { fail refusals.does_not_fit() }

  change_model(edit state, unit, model, renames)

  spec change = Replacement { unit, model, renames, paths: verdict.paths }
  prove every id: Label {
    if validity.is_valid(old state) and has_light(old state, id) { has_light(state, id) }
  } by {
    true_replacement.keeps_light(old state, change, state, id)
  }

  verdict
}

// The network as it would be. A copy shares the rows that it doesn't change, so this is cheap.
pub fn replaced(state: State, unit: Label, model: Label, renames: Renames) -> State {
  var after = copy state
  change_model(edit after, unit, model, renames)
  after
}

fn change_model(edit state: State, unit: Label, model: Label, renames: Renames) {
  move_strands(edit state, unit, renames)
  _ = state.units.update(unit, row => { row.model = model })
}

fn move_strands(edit state: State, unit: Label, renames: Renames) {
  claim identical(state, State { ..old state, strands: state.strands })
  claim every id: Label {
    state.strands.row(id)
      == (old state).strands.row(id).map(strand => rerouted(strand, unit, renames))
  }

  ids = state.strands.all_with_key(it => it.unit, unit).keys()
  for done, id in ids {
    invariant every key: Label {
      state.strands.row(key)
        == if ids[..done].has(key) {
          (old state).strands.row(key).map(strand => rerouted(strand, unit, renames))
        } else {
          (old state).strands.row(key)
        }
    }

    _ = state.strands.update(id, strand => { strand = rerouted(strand, unit, renames) })
  }
}

pub fn add_routes(edit router: http.Router<Text>) {
  // This has room to rename every port of the largest model.
  router.with(http.Options { max_body: 400_000 }, group => {
    group.read("POST /units/:id/replacement-check", check_replacement)

    // Judging 20,000 households takes half of the second that a change gets by default.
    group.with(
      http.Options { cpu: 5s },
      slow => slow.write("POST /units/:id/replacement", make_replacement),
    )
  })
}

data Proposal is Json { model: Label, ports: Map<Label, Label> = Map() }

fn check_replacement(
  _: Technician,
  request: Request,
  id: Label,
  proposal: Proposal,
  options: ReplacementOptions,
) -> Verdict {
  renames = Renames { ports: proposal.ports }
  database.read(request, state => {
    assess(state, id, proposal.model, renames, may_harm: options.allow_over_budget)
  })
}

fn make_replacement(
  technician: Technician,
  request: Request,
  id: Label,
  proposal: Proposal,
  options: ReplacementOptions,
) -> Response {
  claim before replace_unit(_, _, _, _, may_harm) { may_harm == options.allow_over_budget }

  renames = Renames { ports: proposal.ports }
  database.write(request, technician.caller, (state, _) => {
    verdict =
      replace_unit(edit state, id, proposal.model, renames, may_harm: options.allow_over_budget)
    http.json_of(200, verdict)
  })
}
