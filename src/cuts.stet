// Who would lose their light if some strands were cut, or some units failed.
import error
import json { Json }
import server/http { Request }
import server/verbs { Verbs }
import ./access { Technician }
import ./fields { Label }
import ./households { HouseholdRecord }
import ./light
import ./refusals
import ./state { database, State }

// A cable holds many strands, and a fallen pole takes units with it, so a cut can name several.
pub data Cut is Json { strands: List<Label> = [], units: List<Label> = [] }

// A mistyped id is refused, since an empty list would say that the cut is harmless.
pub fn affected(state: State, cut: Cut) -> List<Label> {
  var ids = Set.of(cut.strands)
  for unit in Set.of(cut.units) {
    if not state.units.has(unit) { fail refusals.unknown_unit(unit) }
    for (id, _) in state.ends_at(unit) { ids.add(id) }
  }

  strands = ids.keys()
  for id in strands {
    if not state.strands.has(id) { fail refusals.unknown_strand(id) }
  }

  light.households_behind(state, strands)
}

pub fn add_routes(edit router: http.Router<Text>) { router.read("POST /cut-check", check_cut) }

data Affected is Json { households: List<HouseholdRecord> }

fn check_cut(_: Technician, request: Request, cut: Cut) -> Affected {
  error.check(
    not (cut.strands.is_empty() and cut.units.is_empty()),
    "Name a strand or a unit.",
    code: "empty_cut",
  )
  database.read(request, state => {
    Affected {
      households: affected(state, cut).map(id => {
        households.record(id, state.households.get(id) else panic("it has just been found"))
      }),
    }
  })
}
