// Replacing an installed unit with one of another model.
import error
import json { Json }
import server/http { Request }
import server/verbs { Verbs }
import ./access { Technician }
import ./fields { Label }
import ./fit { Renames, Verdict }
import ./refusals
import ./state { database, State }

pub fn assess(state: State, unit: Label, model: Label, renames: Renames) -> Verdict {
  current = error.found(state.model_of(unit))
  new = state.models.get(model) else fail refusals.unknown_model(model)
  for port, _ in renames.ports {
    if not current.ports.has(port) { fail refusals.unknown_port(unit, port) }
  }

  fit.judge(current, new, state.ends_at(unit).map(((_, end)) => end), renames)
}

pub fn add_routes(edit router: http.Router<Text>) {
  // This has room to rename every port of the largest model.
  router.with(http.Options { max_body: 400_000 }, group => {
    group.read("POST /units/:id/replacement-check", check_replacement)
  })
}

data Proposal is Json { model: Label, ports: Map<Label, Label> = Map() }

fn check_replacement(_: Technician, request: Request, id: Label, proposal: Proposal) -> Verdict {
  database.read(request, state => assess(state, id, proposal.model, Renames {
    ports: proposal.ports,
  }))
}
