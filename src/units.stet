// Installed units, and their routes.
import error
import format { Flat }
import json { Json }
import server/http { Created, Reply, Request, Response }
import server/verbs { Verbs }
import ./access { Technician }
import ./fields { Label, Remark }
import ./paging { Listing }
import ./queries { WantedPage }
import ./refusals
import ./specs/in_use { has_households, has_strands }
import ./state { database, State, Unit }
import ./trail

pub fn install(edit state: State, id: Label, take unit: Unit) {
  claim succeeds
    == ((old state).units.row(id) is none and (old state).models.row(old unit.model) is not none)
  claim if succeeds { state.units.row(id) == old unit }

  if state.units.has(id) { fail refusals.id_taken(id) }
  if not state.models.has(unit.model) { fail refusals.unknown_model(unit.model) }
  state.units.insert(id, unit)
}

pub fn remove(edit state: State, id: Label) {
  claim succeeds
    == ((old state).units.row(id) is not none
      and not has_strands(old state, id)
      and not has_households(old state, id))
  claim if succeeds { state.units.row(id) is none }

  if not state.units.has(id) { fail error.not_found() }
  if state.strands.count_by(it => it.unit, id) > 0 { fail refusals.unit_has_strands() }
  if state.households.count_by(it => it.unit, id) > 0 { fail refusals.unit_has_households() }
  state.units.remove(id)
}

pub fn add_routes(edit router: http.Router<Text>) {
  router.read("GET /units", list)
  router.read("GET /units/:id", show)
  router.write("POST /units", create)
  router.write("PATCH /units/:id", move)
  router.write("DELETE /units/:id", delete)
}

data UnitRecord is Json { id: Label, model: Label, location: Remark = "" }

fn record(id: Label, unit: Unit) -> UnitRecord {
  UnitRecord { id, model: unit.model, location: unit.location }
}

fn list(_: Technician, request: Request, wanted: WantedPage) -> Listing<UnitRecord> {
  database.read(request, state => {
    paging.listing(
      state.units.all().page(wanted.from, wanted.limit, (id, unit) => record(id, unit))
    )
  })
}

// `strands` says which strand is in each port that's in use.
pub data UnitDetails is Json { unit: Flat<UnitRecord>, strands: Map<Text, Text> }

pub fn details(state: State, id: Label) -> UnitDetails {
  unit = error.found(state.units.get(id))
  var strands = Map<Text, Text>()
  for (strand, end) in state.ends_at(id) { strands[end.port] = strand }
  UnitDetails { unit: Flat(record(id, unit)), strands }
}

fn show(_: Technician, request: Request, id: Label) -> UnitDetails {
  database.read(request, state => details(state, id))
}

fn create(technician: Technician, request: Request, new: UnitRecord) -> Response {
  database.write(request, technician.caller, (state, tx) => {
    install(edit state, new.id, Unit { model: new.model, location: new.location })
    trail.added(edit tx, :unit, new.id)
    Created(new).respond()
  })
}

data Move is Json { location: Remark }

fn move(technician: Technician, request: Request, id: Label, to: Move) -> Response {
  database.write(request, technician.caller, (state, _) => {
    unit = Unit { ..error.found(state.units.get(id)), location: to.location }
    state.units.put(id, unit)
    http.json_of(200, record(id, unit))
  })
}

fn delete(technician: Technician, request: Request, id: Label) -> Response {
  database.write(request, technician.caller, (state, _) => {
    remove(edit state, id)
    http.empty(204)
  })
}
