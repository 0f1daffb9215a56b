// Replacing an installed unit with one of another model.
import error
import json { Json }
import server/http { Request, Response }
import server/verbs { Verbs }
import ./access { Technician }
import ./fields { Label }
import ./fit { Renames, Verdict }
import ./refusals
import ./state { database, End, State, Strand }

pub fn assess(state: State, unit: Label, model: Label, renames: Renames) -> Verdict {
  current = error.found(state.model_of(unit))
  new = state.models.get(model) else fail refusals.unknown_model(model)
  for port, _ in renames.ports {
    if not current.ports.has(port) { fail refusals.unknown_port(unit, port) }
  }

  fit.judge(current, new, state.ends_at(unit).map(((_, end)) => end), renames)
}

// The unit keeps its id, its location and its households, and its strands move to the new ports.
pub fn replace_unit(edit state: State, unit: Label, model: Label, renames: Renames) -> Verdict {
  verdict = assess(state, unit, model, renames)
  if not verdict.fits { fail refusals.does_not_fit() }

  for (id, strand) in state.strands.all_with_key(it => it.unit, unit).to_list() {
    (a, b) = (moved(strand.a, unit, renames), moved(strand.b, unit, renames))
    state.strands.put(id, Strand { ..strand, a, b })
  }

  _ = state.units.update(unit, row => { row.model = model })
  verdict
}

fn moved(end: End, unit: Label, renames: Renames) -> End {
  if end.unit == unit { End { ..end, port: renames.of(end.port) } } else { end }
}

pub fn add_routes(edit router: http.Router<Text>) {
  // This has room to rename every port of the largest model.
  router.with(http.Options { max_body: 400_000 }, group => {
    group.read("POST /units/:id/replacement-check", check_replacement)
    group.write("POST /units/:id/replacement", make_replacement)
  })
}

data Proposal is Json { model: Label, ports: Map<Label, Label> = Map() }

fn check_replacement(_: Technician, request: Request, id: Label, proposal: Proposal) -> Verdict {
  database.read(request, state => assess(state, id, proposal.model, Renames {
    ports: proposal.ports,
  }))
}

fn make_replacement(
  technician: Technician,
  request: Request,
  id: Label,
  proposal: Proposal,
) -> Response {
  database.write(request, technician.caller, (state, _) => {
    http.json_of(200, replace_unit(edit state, id, proposal.model, Renames {
      ports: proposal.ports,
    }))
  })
}
